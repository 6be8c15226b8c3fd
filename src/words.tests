import crc

fn joined_by(rules: Rules, text: Str) -> Text {
  list(text, rules).map(word => word.utf8_lossy()).join("|")
}

// For a text that has the same words by both rules.
fn joined(text: Str) -> Text {
  expect list(text, :as_filed) == list(text, :spelled_out)
  joined_by(:spelled_out, text)
}

test "only the new rules spell out a symbol" {
  for (text, as_filed, spelled_out) in [
    ("80℃for", "80|for", "80|c|for"),
    ("№5 5㎜", "5|5", "no|5|5mm"),
    ("1½in", "11\u{2044}2in", "1|1|2|in"),
    ("\u{2fa6}属", "属", "金|属"),
    ("ท\u{e33}", "ท|\u{e4d}\u{e32}", "ท\u{e4d}|\u{e32}"),
    ("ໜ ゟ", "ຫນ|より", "ຫ|ນ|よ|り"),
  ] {
    expect joined_by(:as_filed, text) == as_filed and joined_by(:spelled_out, text) == spelled_out
  }
}

test "the marks on names are punctuation" { expect joined("a™b℠cⒶdⓩe") == "a|b|c|d|e" }

test "look-alikes that have no compatibility form differ" {
  expect joined("\u{2ed1}") != joined("長")
}

test "case and punctuation don't count" {
  expect joined("A heat-sink,\n(FIG. 3b).") == "a|heat|sink|fig|3b"
  expect joined(" ... ") == ""
  expect joined("one—two\u{a0}three\u{200b}four") == "one|two|three|four"
}

test "the ways to type a word are one word" {
  expect joined("ﬁlter H₂O Straße ＬＥＤ") == "filter|h2o|strasse|led"
  expect joined("5 \u{b5}m") == joined("5 \u{3bc}m")
  expect joined("cafe\u{301}") == joined("CAF\u{c9}")
  expect joined("semi\u{ad}conductor") == "semiconductor"
}

test "accents count" { expect joined("résumé") != joined("resume") }

test "in a script without spaces, each character is a word" {
  expect joined("LED半導体x") == "led|半|導|体|x"
  expect joined("ﾃﾞｰﾀ") == joined("データ")
}

test "every script without spaces is split that way, and a letter keeps its marks" {
  expect joined("ひらがな") == "ひ|ら|が|な"
  expect joined("モーター") == "モ|ー|タ|ー"
  expect joined("สิทธิบัตร") == "สิ|ท|ธิ|บั|ต|ร"  // Thai
  expect joined("ສິດທິບັດ") == "ສິ|ດ|ທິ|ບັ|ດ"     // Lao
  expect joined("ប៉ាតង់") == "ប៉ា|ត|ង់"         // Khmer
  expect joined("မူပိုင်") == "မူ|ပို|င်"           // Myanmar
}

test "in other scripts, a word runs to the next space" {
  for word in ["특허", "патент", "πατέντα", "براءة", "פטנט", "पेटेंट"] {
    expect joined("{word} {word}") == "{word}|{word}"
  }
}

test "a very long word has a short spelling, which depends on all of it" {
  sequence = "acgt".repeat(1000)
  expect joined(sequence).size <= max_spelling_size
  expect joined(sequence) == joined(sequence.upper_ascii())
  expect joined("{sequence}a") != joined("{sequence}c")
}

// A segment's keys end a word with a zero byte, and a merge takes the empty word for "none yet".
test "no word is empty or has a control byte" (text: Text, rules: Rules) {
  for word in list(text, rules) { expect not word.is_empty() and word.all(byte => byte >= ' ') }
}

test "a space keeps two texts' words apart" (first: Text, second: Text, rules: Rules) {
  expect list("{first} {second}", rules) == list(first, rules) + list(second, rules)
}

// Sums up how each character in a range is split and spelled, both inside a word and by itself.
fn fingerprint(rules: Rules, first: u32, end: u32) -> u32 {
  var sum: u32 = 0
  for code in first..end {
    c = Char.of(code) else continue
    for word in list("a{c}b {c}", rules) {
      expect not word.is_empty() and word.all(byte => byte >= ' ')
      sum = crc.crc32c(crc.crc32c(sum, word), [0])
    }
  }

  sum
}

// Saved segments hold these spellings, and positions that count these words. So if this fails, even
// because the toolchain has newer Unicode tables, existing indexes would miss some phrases and mark
// the wrong words of others. The numbers may only change with the header in formats.stet.
test "every character is split and spelled as format 1 has it" {
  set_time_limit(120s)
  expect fingerprint(:as_filed, 0, 0x80) == 2129751702
  expect fingerprint(:as_filed, 0x80, 0x1_0000) == 2430874242
  expect fingerprint(:as_filed, 0x1_0000, 0x4_0000) == 1882787157
  expect fingerprint(:as_filed, 0x4_0000, 0x11_0000) == 792689511
}

test "every character is split and spelled as format 2 has it" {
  set_time_limit(120s)
  expect fingerprint(:spelled_out, 0, 0x80) == 2129751702
  expect fingerprint(:spelled_out, 0x80, 0x1_0000) == 3462879336
  expect fingerprint(:spelled_out, 0x1_0000, 0x4_0000) == 2928261336
  expect fingerprint(:spelled_out, 0x4_0000, 0x11_0000) == 792689511
}
