// Giving documents their filing dates.
import server/scenarios { CommandResult, read_file_bytes, run_command }
import ./commands {
  add, add_four_batches, contents_of, date_of, found, line, merge_as_far_as, ok, refusal,
  segment_numbers, with_index,
}

test "show prints a document's date in place of its text" with scenarios {
  with_index(() => {
    expect ok("add -", line("US1", "gear", "0001-01-01") + line("US2", "gear"))
      == "2 new, 0 amended\n"
    expect ok("show US1 --date") == "0001-01-01\n" and ok("show US2 --date") == "undated\n"
    expect ok("show US1") == "gear" and found("gear") == "US1\t1\nUS2\t1\n"

    _ = ok("withdraw US1")
    expect run_command("ix show US1 --date")
      == CommandResult { exit_code: 1, stderr: "patents: US1 was withdrawn\n" }
    expect run_command("ix show US3 --date")
      == CommandResult { exit_code: 1, stderr: "patents: US3 was never filed\n" }
  })
}

test "an amendment keeps the date, unless it gives another" with scenarios {
  with_index(() => {
    _ = ok(
      "add -",
      line("US1", "a", "2019-05-01") + line("US2", "a", "2018-01-01") + line("US1", "b"),
    )
    add([("US1", "c"), ("US1", "d")])
    _ = ok(
      "add -",
      line("US2", "b", "9999-12-31") + line("US2", "c", "2015-03-09") + line("US2", "d"),
    )
    if each(true, false) { _ = ok("merge --all") }
    expect date_of("US1") == "2019-05-01" and date_of("US2") == "2015-03-09"
    expect found("d") == "US1\t1\nUS2\t1\n"
  })
}

test "a date that isn't a real day refuses the whole batch" with scenarios {
  with_index(() => {
    before = contents_of("ix/manifest")
    date = each(`"2021-02-29"`, `"2021-2-3"`, `"0000-01-01"`, `""`, "null", "20210203", "[]")
    wrong = each(`{"id": "US2", "text": "gear", "date": `, `{"id": "US1", "date": `) + date + "}"
    message = refusal("ix add -", line("US1", "gear", "2020-02-29") + wrong)
    expect message.starts_with(`line 2: "date": `) and contents_of("ix/manifest") == before
  })
}

test "a date alone amends a document, and leaves its text and the segments as they are"
    with scenarios {
  with_index(() => {
    add_four_batches()
    before = ok("search alpha")
    expect ok(
      "add -",
      line("US1", date: "2001-01-01")
        + line("US4", date: "2004-01-01")
        + line("US1", date: "1999-01-01"),
    ) == "0 new, 2 amended\n"
    expect ["US1", "US2", "US4"].map(id => date_of(id)) == ["1999-01-01", "undated", "2004-01-01"]
    expect ok("search alpha") == before and ok("show US1") == "alpha delta"
    expect segment_numbers() == [1, 2, 3, 4] and read_file_bytes("ix/incoming/batch") is none
  })
}

test "a date alone may come on either side of a text, and its id counts once" with scenarios {
  with_index(() => {
    add([("US1", "old"), ("US2", "old")])
    batch = [
      line("US1", date: "2001-01-01"),
      line("US1", "gear"),
      line("US2", date: "2002-01-01"),
      line("US3", "gear", "1990-01-01"),
      line("US3", date: "2003-01-01"),
      line("US4", "gear"),
      line("US4", date: "2004-01-01"),
      line("US3", date: "2003-03-03"),
    ]

    expect ok("add -", batch.join("")) == "2 new, 2 amended\n"
    expect ["US1", "US2", "US3", "US4"].map(id => date_of(id))
      == ["2001-01-01", "2002-01-01", "2003-03-03", "2004-01-01"]
    expect found("gear") == "US1\t1\nUS3\t1\nUS4\t1\n" and found("old") == "US2\t1\n"
  })
}

test "a date for an id that hasn't been filed yet refuses the whole batch" with scenarios {
  with_index(() => {
    add([("US1", "gear")])
    before = contents_of("ix/manifest")
    first = each(line("US1", date: "2001-01-01"), line("US2", "gear"))
    last = each(Text(""), line("US9", "gear"), line("US8", date: "2008-01-01"))
    expect refusal("ix add -", first + "\n" + line("US9", date: "2009-01-01") + last)
      == "line 3: US9 was never filed, so it needs a text. Nothing was added"
    expect contents_of("ix/manifest") == before and segment_numbers() == [1]
    expect read_file_bytes("ix/incoming/batch") is none
  })
}

test "a null text isn't taken for a missing one, nor is an empty one" with scenarios {
  with_index(() => {
    add([("US1", "gear")])
    expect refusal("ix add -", `{"id": "US1", "text": null, "date": "2001-01-01"}`)
      == `line 1: "text": is null. Nothing was added`
    expect refusal("ix add -", line("US1")) == `line 1: "text": is needed. Nothing was added`
    _ = ok("add -", `{"id": "US1", "text": "", "date": "2001-01-01"}`)
    expect found("gear") == "" and date_of("US1") == "2001-01-01"
  })
}

test "a date for a withdrawn id is left out and named" with scenarios {
  with_index(() => {
    add([("US1", "gear"), ("US2", "gear")])
    _ = ok("withdraw US1")
    if each(true, false) { _ = ok("merge --all") }
    batch = line("US1", each(none, some("gear")), "2001-01-01") + line("US2", date: "2002-01-01")
    expect run_command("ix add -", input: batch) == CommandResult {
      stdout: "0 new, 1 amended\n",
      stderr: "patents: left out US1, which was withdrawn\n",
    }

    expect found("gear") == "US2\t1\n" and date_of("US2") == "2002-01-01"
  })
}

test "a paused merge ends with the dates that were given meanwhile" with scenarios {
  with_index(() => {
    add_four_batches()
    _ = ok("add -", ["US1", "US2", "US3"].map(id => line(id, date: "1990-01-01")).join(""))
    merge_as_far_as("beta")
    _ = ok(
      "add -",
      line("US1", date: "2001-01-01") + line("US2", "new") + line("US7", date: "2007-01-01"),
    )
    expect ok("merge").starts_with("resuming 1, 2, 3, 4 into 5 after the word \"beta\"\n")
    expect ["US1", "US2", "US3", "US4", "US7"].map(id => date_of(id))
      == ["2001-01-01", "1990-01-01", "1990-01-01", "undated", "2007-01-01"]
  })
}
