fn lines(text: Str, starts: [Size], length: Size, context: Size) -> List<Text> {
  passages(text, starts, length, context).map(passage => "{passage.offset} {passage.line}")
}

test "a passage has the words around its match, and shows where it was cut" {
  text = "(One) two, three four five."
  expect lines(text, [1, 3, 5], 1, 1)
    == ["1 («One») two…", "11 …two, «three» four…", "22 …four «five»."]
  expect lines(text, [2], 3, 1) == ["6 (One) «two, three four» five."]
  expect lines(text, [2], 2, 0) == ["6 …«two, three»…"]
}

test "offsets count bytes" { expect lines("é 半導体", [3], 2, 9) == ["6 é 半«導体»"] }

test "a passage is one line, and safe to print" {
  expect lines("\n a\r\n\tb \u{1b}[2J\n", [1], 2, 9) == ["2 «a b» [2J"]
}

test "no control character or line separator reaches a passage" {
  for code in List.filled_by(0x20, n => n)
      + List.filled_by(0x21, n => 0x7f + n)
      + [0x2028, 0x2029] {
    c = try Char.of(u32(code))
    expect lines("a{c}b", [1], 1, 9) == ["0 «a» b"]
  }
}

test "the marked words are the match's" (text: Text, pick: u8, context: u8) {
  all = words.list(text, :as_filed)
  if all.is_empty() { return }
  at = pick % all.size
  passage = passages(text, [at + 1], 1, context % 3)[0]
  expect words.list(text[passage.offset..], :as_filed)[0] == all[at]
}
