import server/scenarios { CommandResult, run_command }
import ./commands { line, ok, refusal, with_index }

fn with_heat_sinks(scene: fn()) {
  with_index(() => {
    first = [
      line("US1", "A finned heat sink.", "2019-05-01"),
      line("US5", "Heat sink of copper.", "2015-03-09"),
      line("US3", "One heat sink, then another heat sink."),
      line("US4", "A heat sink for lamps.", "2020-02-29"),
      line("US2", "A fan.", "2015-03-09"),
      line("US6", "The old heat sink."),
      line("US7", "Same day heat sink.", "2020-02-29"),
      line("US2", "A fan and heat sink."),
    ]

    expect ok("add -", first.join("")) == "7 new, 0 amended\n"
    expect ok("add -", line("US1", "A pinned heat sink.") + line("US6", date: "1968-12-31"))
      == "0 new, 2 amended\n"
    scene()
  })
}

fn listed(options: Str) -> Text {
  ok("search 'heat sink' --count {options}").lines().map(row => row.cut('\t').0).join(" ")
}

test "an examiner finds the filings before an application, oldest first" with scenarios {
  with_heat_sinks(() => {
    wrong = line("US3", date: "1999-01-01") + line("US8", "A heat sink.", "2021-02-29")
    expect refusal("ix add -", wrong)
      == `line 2: "date": must be a real day, written YYYY-MM-DD. Nothing was added`
    expect ok("search 'heat sink' --prior-to US4 --context 1").lines() == [
      "US6\t1968-12-31\t8\t…old «heat sink».",
      "US2\t2015-03-09\t10\t…and «heat sink».",
      "US5\t2015-03-09\t0\t«Heat sink» of…",
      "US1\t2019-05-01\t9\t…pinned «heat sink».",
      "US3\tundated\t4\tOne «heat sink», then…",
      "US3\tundated\t28\t…another «heat sink».",
    ]

    expect ok("search 'heat sink' --since 2019-05-01 --before 2020-02-29 --count --limit 2")
      == "US1\t2019-05-01\t1\nUS3\tundated\t2\n"
    expect ok("show US1 --date") == "2019-05-01\n"
  })
}

test "every date option applies, even a repeated one, and then the limit" with scenarios {
  with_heat_sinks(() => {
    for (options, ids) in [
      ("", "US1 US2 US3 US4 US5 US6 US7"),
      ("--by-date", "US6 US2 US5 US1 US4 US7 US3"),
      ("--by-date --limit 1", "US6"),
      ("--since 2020-02-29 --limit 1", "US4"),
      ("--before 2015-03-09", "US6 US3"),
      ("--before 2015-03-10 --by-date", "US6 US2 US5 US3"),
      ("--before 2015-03-09 --prior-to US4", "US6 US3"),
      ("--before 9999-12-31 --prior-to US2", "US6 US3"),
      ("--before 2015-03-09 --before 2020-01-01", "US6 US3"),
      ("--prior-to US2 --prior-to US4", "US6 US3"),
      ("--since 2020-01-01 --since 0001-01-01", "US4 US7 US3"),
      ("--since 2020-01-01 --before 2000-01-01", "US3"),
    ] {
      expect listed(options) == ids
    }
  })
}

test "a search whose dates rule out every match finds nothing" with scenarios {
  with_heat_sinks(() => {
    option = each("--before 2015-03-09", "--since 2015-03-10", "--prior-to US5")
    expect run_command("ix search copper {option}") == CommandResult { exit_code: 1 }
  })
}

test "a bad date, or a document that has none to go by, is an error" with scenarios {
  with_heat_sinks(() => {
    _ = ok("withdraw US4")
    search = "ix search {each("heat", "nowhere")}"
    expect refusal("{search} --prior-to US3") == "--prior-to: US3 is undated"
    expect refusal("{search} --prior-to US4") == "--prior-to: US4 was withdrawn"
    expect refusal("{search} --prior-to US9") == "--prior-to: US9 was never filed"
    for option in ["--before", "--since"] {
      for date in ["2021-02-29", "2021-2-3", "0000-01-01", "''"] {
        expect refusal("{search} {option} {date}").contains("YYYY-MM-DD")
      }
    }
  })
}
