// Giving documents their filing dates.
import server/scenarios { CommandResult, read_file_bytes, run_command }
import ./commands { add, date_of, found, line, ok, refusal, with_index }

test "show prints a document's date in place of its text" with scenarios {
  with_index(() => {
    expect ok("add -", line("US1", "gear", "0001-01-01") + line("US2", "gear"))
      == "2 new, 0 amended\n"
    expect ok("show US1 --date") == "0001-01-01\n" and ok("show US2 --date") == "undated\n"
    expect ok("show US1") == "gear" and found("gear") == "US1\t1\nUS2\t1\n"

    _ = ok("withdraw US1")
    expect run_command("ix show US1 --date")
      == CommandResult { exit_code: 1, stderr: "patents: US1 was withdrawn\n" }
    expect run_command("ix show US3 --date")
      == CommandResult { exit_code: 1, stderr: "patents: US3 was never filed\n" }
  })
}

test "an amendment keeps the date, unless it gives another" with scenarios {
  with_index(() => {
    _ = ok(
      "add -",
      line("US1", "a", "2019-05-01") + line("US2", "a", "2018-01-01") + line("US1", "b"),
    )
    add([("US1", "c"), ("US1", "d")])
    _ = ok(
      "add -",
      line("US2", "b", "9999-12-31") + line("US2", "c", "2015-03-09") + line("US2", "d"),
    )
    if each(true, false) { _ = ok("merge --all") }
    expect date_of("US1") == "2019-05-01" and date_of("US2") == "2015-03-09"
    expect found("d") == "US1\t1\nUS2\t1\n"
  })
}

test "a date that isn't a real day refuses the whole batch" with scenarios {
  with_index(() => {
    before = read_file_bytes("ix/manifest")
    date = each(`"2021-02-29"`, `"2021-2-3"`, `"0000-01-01"`, `""`, "null", "20210203", "[]")
    wrong = `{"id": "US2", "text": "gear", "date": ` + date + "}"
    message = refusal("ix add -", line("US1", "gear", "2020-02-29") + wrong)
    expect message.starts_with(`line 2: "date": `) and read_file_bytes("ix/manifest") == before
  })
}
