test "a symbol is followed by a space, and a fraction has one on each side" {
  expect spell_out("80℃for") == "80°C for"
  expect spell_out("5㎜") == "5mm " and spell_out("№5") == "No 5"
  expect spell_out("1½in") == "1 1\u{2044}2 in"
}

test "other characters get no space" {
  expect spell_out("10⁶ ﬁne，H₂O") == "106 fine,H2O"
  expect spell_out("80°C+€5") == "80°C+€5"
}

test "the marks on names stay as they are" {
  expect spell_out("A™ B℠ CⒶⓇⓩ") == "A™ B℠ CⒶⓇⓩ"
  expect spell_out("⒵⓪") == "(z) 0"  // These are on either side of the circled letters.
}

test "the table leaves out no character" {
  set_time_limit(120s)
  for code in 0..0x11_0000 {
    c = Char.of(u32(code)) else continue
    expect readings.get(c) == reading_of(c) and is_symbol(c) == readings.has(c)
  }
}

test "a text that has been spelled out has nothing left to spell out" {
  for _, reading in readings { expect spell_out(reading) == reading }
}
