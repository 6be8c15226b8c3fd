// Searches for words that are written as symbols, in a new index.
import unicode
import server/scenarios
import ./commands { add, found, ok, with_index }
import ./samples { Piece, written }

test "a word that's written as a symbol is found" with scenarios {
  with_index(() => {
    (filed, phrase) = each(
      ("dried at 80℃for 2 hours", "dried at 80 °C for"),
      ("\u{2fa6}属", "金属"),
      ("5㎜ thick", "5mm thick"),
      ("1½ inch", "1 1/2 inch"),
      ("ท\u{e4d}\u{e32}", "ท\u{e33}"),
    )
    add([("symbol", filed), ("spelled", phrase)])
    expect found(phrase) == "spelled\t1\nsymbol\t1\n"
  })
}

test "a symbol between two words keeps them from being a phrase" with scenarios {
  with_index(() => {
    add([("KR1", "5㎜ thick")])
    expect found("5 thick") == ""
  })
}

test "passages, offsets and show keep to the text as it was filed" with scenarios {
  with_index(() => {
    add([
      ("CN1", "The gel is dried at 80℃for 2 hours."),
      ("US1", "The gel is dried at 80° C. for 2 hours."),
      ("JP1", "⾦属の板"),
    ])
    add([
      ("KR1", "Sample №5 is 5㎜ thick and 1½ inch wide."),
      ("US2", "A Teflon™ and KevlarⓇ wrap."),
    ])
    if each(true, false) { _ = ok("merge --all") }

    expect ok("search 'dried at 80 °C for'").lines() == [
      "CN1\t11\tThe gel is «dried at 80℃for» 2 hours.",
      "US1\t11\tThe gel is «dried at 80° C. for» 2 hours.",
    ]

    expect ok("search 金属") == "JP1\t0\t«⾦属»の板\n"
    expect ok("search 'No. 5 is 5mm thick and 1 1/2 inch'")
      == "KR1\t7\tSample «№5 is 5㎜ thick and 1½ inch» wide.\n"
    expect ok("search '2 inch' --context 0") == "KR1\t31\t…«½ inch»…\n"
    expect ok("search 'teflon and kevlar wrap'") == "US2\t2\tA «Teflon™ and KevlarⓇ wrap».\n"
    expect ok("show KR1") == "Sample №5 is 5㎜ thick and 1½ inch wide."
  })
}

// How README.md and NOTES.md say that a character is read. It shares no code with the program.
fn spelled(c: Char) -> Text {
  if "™℠".contains("{c}") or 0x24b6 <= Int(c) <= 0x24e9 { return "," }
  form = unicode.nfkc("{c}")
  if "¼½¾⅐⅑⅒⅓⅔⅕⅖⅗⅘⅙⅚⅛⅜⅝⅞⅟↉".contains("{c}") { return " {form} " }
  if form != "{c}" and unicode.category(c).label.starts_with("S") { "{form} " } else { form }
}

// An apostrophe would end the phrase in a test's command line, so a comma stands in for it.
fn spelled_text(text: Str) -> Text {
  text.char_list().map(c => spelled(c)).join("").replace("'", ",")
}

fn characters_with_other_forms() -> List<Char> {
  List
    .filled_by(0x11_0000, code => u32(code))
    .filter_map(code => Char.of(code))
    .filter(c => unicode.nfkc("{c}") != "{c}")
}

test "every character finds what its spelled-out form does, in the text or the phrase"
    with scenarios {
  set_time_limit(120s)
  with_index(() => {
    for some_characters in characters_with_other_forms().chunks(250) {
      text = some_characters.map(c => "1{c}b {c} 半{c}体").join(" ")
      add([("symbol", text), ("spelled", spelled_text(text))])
      expect found(text) == "spelled\t1\nsymbol\t1\n"
      expect found(spelled_text(text)) == "spelled\t1\nsymbol\t1\n"
    }
  })
}

test "any mix of symbols finds what its spelled-out form does" (
  before: List<Piece>,
  sought: List<Piece>,
  after: List<Piece>,
) with scenarios {
  with_index(() => {
    phrase = written(sought + [:one])
    for (id, gap) in [("apart", " "), ("joined", "")] {
      text = "{written(before)}{gap}{phrase}{gap}{written(after)}"
      add([("{id}-symbol", text), ("{id}-spelled", spelled_text(text))])
    }

    counts = found(phrase)
    expect counts == found(spelled_text(phrase)) and counts.contains("apart-symbol")
    for line in counts.lines() {
      expect counts.lines().has(line.replace("symbol", "spelled"))
      expect counts.lines().has(line.replace("spelled", "symbol"))
    }
  })
}
