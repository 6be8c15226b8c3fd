// Runs generated histories through the real commands, and compares every search with a plain model
// that keeps each document's latest words and knows nothing of segments.
import server/scenarios { run_command }
import ./commands { lines_of, ok, with_index }
import ./samples { Word, text_of }

type Id = p | q | r | s

type Step =
  | add(Id, List<Word>)
  | add_two(Id, List<Word>, Id, List<Word>)
  | withdraw(Id)
  | merge(all: Bool)
  | merge_a_little(steps: u8)

type Model { texts: Map<Id, List<Word>> = Map(), withdrawn: Set<Id> = Set() }

fn Model.add(edit self, documents: [(Id, List<Word>)]) {
  var lines = ""
  for (id, words) in documents {
    lines += lines_of([(id.name, text_of(words))])
    if not @withdrawn.has(id) { @texts[id] = words }
  }

  expect run_command("ix add -", input: lines).exit_code == 0
}

fn Model.take_step(edit self, step: Step) {
  match step {
    :add(id, words) => @add([(id, words)])
    :add_two(id, words, other, other_words) => @add([(id, words), (other, other_words)])
    :withdraw(id) => {
      if @texts.swap_remove(id) is not none { @withdrawn.add(id) }
      expect run_command("ix withdraw {id.name}").exit_code
        == if @withdrawn.has(id) { 0 } else { 2 }
    }
    :merge(all) => _ = ok(if all { "merge --all" } else { "merge" })
    :merge_a_little(steps) => _ = ok("merge --all --step-bytes 1 --steps {1 + steps % 8}")
  }
}

// What `search --context 0` has to print.
fn Model.passages(self, sought: [Word]) -> Text {
  var output = ""
  for id in Id.all {
    words = @texts.get(id) else continue
    for at in 0..words.size {
      if not words[at..].starts_with(sought) { continue }
      offset = words[..at].sum(word => word.name.size + 1)
      before = if at > 0 { "…" } else { "" }
      after = if at + sought.size < words.size { "…" } else { "" }
      output += "{id.name}\t{offset}\t{before}«{text_of(sought)}»{after}\n"
    }
  }

  output
}

fn Model.check(self, sought: [Word]) {
  result = run_command("ix search --context 0 '{text_of(sought)}'")
  expect result.stdout == @passages(sought) and result.stderr == ""
}

test "after any history, a search finds what the latest texts have" (
  steps: List<Step>,
  sought: [Word; 2],
) with scenarios {
  set_time_limit(120s)
  with_index(() => {
    var model = Model {}
    for step in steps + [:merge(true), :merge(true)] {
      model.take_step(step)
      model.check(sought)
      model.check(sought[..1])
    }

    for word in Word.all { model.check([word]) }

    // These phrases are as long as the texts, and all but one of each three end in a wrong word.
    for _, words in model.texts {
      for last in Word.all {
        model.check(words.first_items(max(words.size - 1, 0)) + [last])
      }
    }

    for id in Id.all {
      expect run_command("ix show {id.name}").stdout == text_of(model.texts.get(id) else [])
    }
  })
}
