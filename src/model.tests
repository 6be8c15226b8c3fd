// Runs generated histories through the real commands, and compares every search with a plain model
// that keeps each document's latest words, date and status, and knows nothing of segments.
import server/scenarios { CommandResult, run_command }
import ./commands { add, line, ok, with_index }
import ./samples { Word, text_of }

type Id = p | q | r | s

// In order of time.
table Day | written: Str {
  first   | "0001-01-01"
  eve     | "2019-12-31"
  leap    | "2020-02-29"
  last    | "9999-12-31"
}

type Status = active | withdrawn

type Line =
  | text(List<Word>)
  | dated_text(List<Word>, Day)
  | date(Day)
  | status(Status, List<Word>?, Day?)

type Step =
  | add(Id, List<Word>)
  | add_two(Id, List<Word>, Id, List<Word>)
  | date(Id, Day)
  | status(Id, Status)
  | add_lines([(Id, Line); 3])
  | withdraw(Id)
  | merge(all: Bool)
  | merge_a_little(steps: u8)

type Model {
  texts: Map<Id, List<Word>> = Map(),
  dates: Map<Id, Day> = Map(),
  withdrawn: Set<Id> = Set(),
}

// Takes the lines one at a time, and keeps none of them if one is refused.
fn Model.add(edit self, lines: [(Id, Line)]) {
  var next = copy self, input = "", is_refused = false, ids = Set<Id>()
  var left_out = Set<Id>(), called_active = Set<Id>()
  for (id, given) in lines {
    (words, day, status): (List<Word>?, Day?, Status?) = match given {
      :text(text) => (text, none, none)
      :dated_text(text, date) => (text, date, none)
      :date(date) => (none, date, none)
      :status(stated, text, date) => (text, date, stated)
    }

    input += line(id.name, words.map(text => text_of(text)), day?.written, status?.name)
    if @withdrawn.has(id) {
      if words is not none or day is not none { left_out.add(id) }
      if status is some(:active) { called_active.add(id) }
      if status is some(:withdrawn) { called_active.swap_remove(id) }
      continue
    }

    ids.add(id)
    if words is some(text) { next.texts[id] = text }
    if day is some(date) { next.dates[id] = date }
    if status is some(:active) { next.withdrawn.swap_remove(id) }
    if status is some(:withdrawn) { next.withdrawn.add(id) }
    if not next.texts.has(id) { is_refused = true }
  }

  result = run_command("ix add -", input: input)
  expect result.exit_code == if is_refused { 2 } else { 0 }
  if is_refused { return }
  next.texts.retain((id, _) => not next.withdrawn.has(id))
  taken_out = ids.count(id => next.withdrawn.has(id))
  amended = ids.count(id => @texts.has(id) and next.texts.has(id))
  counts = "{ids.size - amended - taken_out} new, {amended} amended"
  expect result.stdout
    == if taken_out == 0 { "{counts}\n" } else { "{counts}, {taken_out} withdrawn\n" }

  named = Id.all.filter(id => left_out.has(id) or called_active.has(id))
  expect result.stderr
    == named.map(id => "patents: left out {id.name}, which was withdrawn\n").join("")
  self = next
}

fn Model.take_step(edit self, step: Step) {
  match step {
    :add(id, words) => @add([(id, :text(words))])
    :add_two(id, words, other, other_words) =>
      @add([(id, :text(words)), (other, :text(other_words))])
    :date(id, day) => @add([(id, :date(day))])
    :status(id, status) => @add([(id, :status(status, none, none))])
    :add_lines(lines) => @add(lines)
    :withdraw(id) => {
      if @texts.swap_remove(id) is not none { @withdrawn.add(id) }
      expect run_command("ix withdraw {id.name}").exit_code
        == if @withdrawn.has(id) { 0 } else { 2 }
    }
    :merge(all) => _ = ok(if all { "merge --all" } else { "merge" })
    :merge_a_little(steps) => _ = ok("merge --all --step-bytes 1 --steps {1 + steps % 8}")
  }
}

// What `search --context 0` has to print for one document, with `label` at the start of each line.
fn Model.passages(self, id: Id, label: Str, sought: [Word]) -> Text {
  var output = ""
  words = @texts.get(id) else return ""
  for at in 0..words.size {
    if not words[at..].starts_with(sought) { continue }
    offset = words[..at].sum(word => word.name.size + 1)
    before = if at > 0 { "…" } else { "" }
    after = if at + sought.size < words.size { "…" } else { "" }
    output += "{label}\t{offset}\t{before}«{text_of(sought)}»{after}\n"
  }

  output
}

fn Model.check(self, sought: [Word]) {
  result = run_command("ix search --context 0 '{text_of(sought)}'")
  expect result.stdout == Id.all.map(id => @passages(id, id.name, sought)).join("")
  expect result.stderr == ""
}

data Options { before: Day?, since: Day?, prior_to: Id?, limit: u8? }

fn Model.check_dated(self, sought: [Word], options: Options) {
  var command = "ix search --context 0 '{text_of(sought)}'", days = copy Day.all[..]
  if options.before is some(end) {
    command += " --before {end.written}"
    days.retain(day => Int(day) < Int(end))
  }

  if options.since is some(start) {
    command += " --since {start.written}"
    days.retain(day => Int(day) >= Int(start))
  }

  if options.prior_to is some(id) {
    command += " --prior-to {id.name}"
    if not @texts.has(id) or not @dates.has(id) {
      expect run_command(command) is CommandResult { exit_code: 2, stdout: "", .. }
      return
    }

    days.retain(day => Int(day) < Int(@dates[id]))
  }

  if command.ends_with("'") { command += " --by-date" }
  var listed = List<Text>()
  for day in days.map(day => some(day)) + [none] {
    for id in Id.all.filter(id => @dates.get(id) == day) {
      listed.push(@passages(id, "{id.name}\t{day?.written else "undated"}", sought))
    }
  }

  listed.retain(lines => not lines.is_empty())
  if options.limit is some(limit) {
    command += " --limit {1 + limit % 3}"
    listed.truncate(1 + limit % 3)
  }

  expect run_command(command)
    == CommandResult { stdout: listed.join(""), exit_code: Int(listed.is_empty()) }
}

// Every text that has a word is in one of these searches.
fn Model.check_every_date(self) {
  for word in Word.all {
    @check_dated([word], Options { before: none, since: none, prior_to: none, limit: none })
  }
}

fn Model.check_shown(self) {
  for id in Id.all {
    expect run_command("ix show {id.name}").stdout == text_of(@texts.get(id) else [])
    expect run_command("ix show {id.name} --date").stdout
      == if @texts.has(id) { "{@dates.get(id)?.written else "undated"}\n" } else { "" }
  }
}

test "after any history, a search finds what the latest texts and dates have" (
  steps: List<Step>,
  sought: [Word; 2],
  options: Options,
) with scenarios {
  set_time_limit(120s)
  with_index(() => {
    var model = Model {}
    for step in steps + [:merge(true), :merge(true)] {
      model.take_step(step)
      model.check(sought)
      model.check(sought[..1])
      model.check_every_date()
      model.check_dated(sought[..1], options)
    }

    for word in Word.all { model.check([word]) }

    // These phrases are as long as the texts, and all but one of each three end in a wrong word.
    for _, words in model.texts {
      for last in Word.all {
        model.check(words.first_items(max(words.size - 1, 0)) + [last])
      }
    }

    model.check_shown()
  })
}

// A history's batches are short, and often refused. These are longer, and begin with an id in each
// state: r is new, and s is withdrawn.
test "a batch of any lines does what they would one at a time" (lines: List<(Id, Line)>)
    with scenarios {
  set_time_limit(120s)
  with_index(() => {
    var model = Model {}
    model.add([(:p, :text([:a])), (:q, :text([:a, :b])), (:s, :text([:a]))])
    model.take_step(:date(:q, :leap))
    model.take_step(:status(:s, :withdrawn))
    model.add(lines)
    model.check_every_date()
    model.check_shown()
    expect ok("status").lines()[0].ends_with(", {model.withdrawn.size} withdrawn")
  })
}
