import ./samples { Piece, written }
import ./symbols

fn lines(text: Str, starts: [Size], length: Size, context: Size) -> List<Text> {
  found = passages(text, :spelled_out, starts, length, context)
  found.map(passage => "{passage.offset} {passage.line}")
}

test "a passage has the words around its match, and shows where it was cut" {
  text = "(One) two, three four five."
  expect lines(text, [1, 3, 5], 1, 1)
    == ["1 («One») two…", "11 …two, «three» four…", "22 …four «five»."]
  expect lines(text, [2], 3, 1) == ["6 (One) «two, three four» five."]
  expect lines(text, [2], 2, 0) == ["6 …«two, three»…"]
}

test "offsets count bytes" { expect lines("é 半導体", [3], 2, 9) == ["6 é 半«導体»"] }

test "a passage is one line, and safe to print" {
  expect lines("\n a\r\n\tb \u{1b}[2J\n", [1], 2, 9) == ["2 «a b» [2J"]
}

test "no control character or line separator reaches a passage" {
  for code in List.filled_by(0x20, n => n)
      + List.filled_by(0x21, n => 0x7f + n)
      + [0x2028, 0x2029] {
    c = try Char.of(u32(code))
    expect lines("a{c}b", [1], 1, 9) == ["0 «a» b"]
  }
}

test "the marked words are the match's" (text: Text, pick: u8, context: u8) {
  all = words.list(text, :as_filed)
  if all.is_empty() { return }
  at = pick % all.size
  passage = passages(text, :as_filed, [at + 1], 1, context % 3)[0]
  expect words.list(text[passage.offset..], :as_filed)[0] == all[at]
}

test "a match or a passage takes in all of a symbol that it has part of" {
  expect lines("a ㍿ b", [2, 3, 5], 1, 0) == ["2 …«㍿»…", "2 …«㍿»…", "2 …«㍿»…"]
  expect lines("a ½ b ½ c", [4], 1, 1) == ["5 …½ «b» ½…"]
  expect lines("x ท\u{e33} y", [2, 3], 1, 0) == ["2 …«ท\u{e33}»…", "5 …«\u{e33}»…"]
}

test "a passage isn't cut where a symbol has brought in the remaining words" {
  expect lines("(㍿)", [each(1, 2, 3, 4)], 1, 0) == ["1 («㍿»)"]
  expect lines("(½ b ½)", [3], 1, 1) == ["4 (½ «b» ½)"]
}

// Works out each word's bytes from a table of where every byte of the spelled-out text came from.
fn spans_by_table(text: Str) -> List<Span> {
  var spelled = "", origins = List<Span>(), start: Size = 0, spans = List<Span>()
  for c in text.chars {
    reading = symbols.spell_out("{c}")
    spelled.add(reading)
    origins.grow_by(reading.size, Span { start, end: start + c.utf8_size() })
    start += c.utf8_size()
  }

  words.each_span(spelled, :as_filed, span => {
    spans.push(Span { start: origins[span.start].start, end: origins[span.end - 1].end })
    true
  })

  spans
}

fn check_every_passage(text: Str, length: Size, context: Size) {
  spans = spans_by_table(text)
  expect spans.size == words.list(text, :spelled_out).size
  var expected = List<Text>()
  for first in 0..spans.size - length + 1 {
    (start, end) = (spans[first].start, spans[first + length - 1].end)
    left = spans[max(first - context, 0)].start
    right = spans[min(first + length + context, spans.size) - 1].end
    before = if spans.any(span => span.start < left) {
      "…{text[left..start]}"
    } else {
      Text(text[..start])
    }

    after = if spans.any(span => span.end > right) {
      "{text[end..right]}…"
    } else {
      Text(text[end..])
    }

    expected.push("{start} {on_one_line("{before}«{text[start..end]}»{after}")}")
    expect lines(text, [first + 1], length, context) == expected[first..]
  }

  expect lines(text, List.filled_by(expected.size, first => first + 1), length, context) == expected
}

test "passages keep to the filed text, whatever symbols it has" (
  pieces: List<Piece>,
  any_text: Text,
  length: u8,
  context: u8,
) {
  for text in [written(pieces), any_text] { check_every_passage(text, 1 + length % 3, context % 3) }
}

test "a long text has the same spans wherever its pieces end" (
  pieces: List<Piece>,
  any_text: Text,
  shift: u8,
) {
  for unit in [written(pieces), any_text] {
    text = " ".repeat(shift) + unit.repeat(2000 / (unit.size + 1) + 1)
    expect words_until_past(text, :spelled_out, text.size * 9) == spans_by_table(text)
    for rules in Rules.all {
      expect words_until_past(text, rules, text.size * 9).size == words.list(text, rules).size
    }
  }
}
