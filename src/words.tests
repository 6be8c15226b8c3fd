import crc

fn joined(text: Str) -> Text { list(text).map(word => word.utf8_lossy()).join("|") }

test "case and punctuation don't count" {
  expect joined("A heat-sink,\n(FIG. 3b).") == "a|heat|sink|fig|3b"
  expect joined(" ... ") == ""
  expect joined("one—two\u{a0}three\u{200b}four") == "one|two|three|four"
}

test "the ways to type a word are one word" {
  expect joined("ﬁlter H₂O Straße ＬＥＤ") == "filter|h2o|strasse|led"
  expect joined("5 \u{b5}m") == joined("5 \u{3bc}m")
  expect joined("cafe\u{301}") == joined("CAF\u{c9}")
  expect joined("semi\u{ad}conductor") == "semiconductor"
}

test "accents count" { expect joined("résumé") != joined("resume") }

test "in a script without spaces, each character is a word" {
  expect joined("LED半導体x") == "led|半|導|体|x"
  expect joined("ﾃﾞｰﾀ") == joined("データ")
}

test "every script without spaces is split that way, and a letter keeps its marks" {
  expect joined("ひらがな") == "ひ|ら|が|な"
  expect joined("モーター") == "モ|ー|タ|ー"
  expect joined("สิทธิบัตร") == "สิ|ท|ธิ|บั|ต|ร"  // Thai
  expect joined("ສິດທິບັດ") == "ສິ|ດ|ທິ|ບັ|ດ"     // Lao
  expect joined("ប៉ាតង់") == "ប៉ា|ត|ង់"         // Khmer
  expect joined("မူပိုင်") == "မူ|ပို|င်"           // Myanmar
}

test "in other scripts, a word runs to the next space" {
  for word in ["특허", "патент", "πατέντα", "براءة", "פטנט", "पेटेंट"] {
    expect joined("{word} {word}") == "{word}|{word}"
  }
}

test "a very long word has a short spelling, which depends on all of it" {
  sequence = "acgt".repeat(1000)
  expect joined(sequence).size <= max_spelling_size
  expect joined(sequence) == joined(sequence.upper_ascii())
  expect joined("{sequence}a") != joined("{sequence}c")
}

// A segment's keys end a word with a zero byte, and a merge takes the empty word for "none yet".
test "no word is empty or has a control byte" (text: Text) {
  for word in list(text) { expect not word.is_empty() and word.all(byte => byte >= ' ') }
}

test "a space keeps two texts' words apart" (first: Text, second: Text) {
  expect list("{first} {second}") == list(first) + list(second)
}

// Sums up how each character in a range is split and spelled, both inside a word and by itself.
fn fingerprint(first: u32, end: u32) -> u32 {
  var sum: u32 = 0
  for code in first..end {
    c = Char.of(code) else continue
    for word in list("a{c}b {c}") {
      expect not word.is_empty() and word.all(byte => byte >= ' ')
      sum = crc.crc32c(crc.crc32c(sum, word), [0])
    }
  }

  sum
}

// Saved segments hold these spellings, and positions that count these words. So if this fails, even
// because the toolchain has newer Unicode tables, existing indexes would miss some phrases and mark
// the wrong words of others. The numbers may only change with the header in manifest.stet.
test "every character is split and spelled as format 1 has it" {
  set_time_limit(120s)
  expect fingerprint(0, 0x80) == 2129751702
  expect fingerprint(0x80, 0x1_0000) == 2430874242
  expect fingerprint(0x1_0000, 0x4_0000) == 1882787157
  expect fingerprint(0x4_0000, 0x11_0000) == 792689511
}
