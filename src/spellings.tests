// Searches for words that are written as symbols, in a new index.
import server/scenarios
import ./commands { add, found, ok, with_index }

test "a word that's written as a symbol is found" with scenarios {
  with_index(() => {
    (filed, phrase) = each(
      ("dried at 80℃for 2 hours", "dried at 80 °C for"),
      ("\u{2fa6}属", "金属"),
      ("5㎜ thick", "5mm thick"),
      ("1½ inch", "1 1/2 inch"),
      ("ท\u{e4d}\u{e32}", "ท\u{e33}"),
    )
    add([("symbol", filed), ("spelled", phrase)])
    expect found(phrase) == "spelled\t1\nsymbol\t1\n"
  })
}

test "a symbol between two words keeps them from being a phrase" with scenarios {
  with_index(() => {
    add([("KR1", "5㎜ thick")])
    expect found("5 thick") == ""
  })
}

test "passages, offsets and show keep to the text as it was filed" with scenarios {
  with_index(() => {
    add([
      ("CN1", "The gel is dried at 80℃for 2 hours."),
      ("US1", "The gel is dried at 80° C. for 2 hours."),
      ("JP1", "⾦属の板"),
    ])
    add([
      ("KR1", "Sample №5 is 5㎜ thick and 1½ inch wide."),
      ("US2", "A Teflon™ and KevlarⓇ wrap."),
    ])
    if each(true, false) { _ = ok("merge --all") }

    expect ok("search 'dried at 80 °C for'").lines() == [
      "CN1\t11\tThe gel is «dried at 80℃for» 2 hours.",
      "US1\t11\tThe gel is «dried at 80° C. for» 2 hours.",
    ]

    expect ok("search 金属") == "JP1\t0\t«⾦属»の板\n"
    expect ok("search 'No. 5 is 5mm thick and 1 1/2 inch'")
      == "KR1\t7\tSample «№5 is 5㎜ thick and 1½ inch» wide.\n"
    expect ok("search '2 inch' --context 0") == "KR1\t31\t…«½ inch»…\n"
    expect ok("search 'teflon and kevlar wrap'") == "US2\t2\tA «Teflon™ and KevlarⓇ wrap».\n"
    expect ok("show KR1") == "Sample №5 is 5㎜ thick and 1½ inch wide."
  })
}
