// The statuses that a batch gives its documents.
import server/scenarios { CommandResult, run_command, write_file }
import ./commands {
  add, add_four_batches, contents_of, date_of, found, line, merge_as_far_as, ok, refusal,
  segment_numbers, with_index,
}

test "the daily feed goes in with its statuses" with scenarios {
  with_index(() => {
    monday = [
      line("US1", "A finned heat sink.", "2019-05-01", "active"),
      line("US2", "Heat sink of copper.", "2015-03-09"),
      line("US3", "The old heat sink."),
      line("US4", "A heat sink for lamps.", status: "active"),
    ]

    tuesday = [
      line("US2", status: "withdrawn"),
      line("US1", status: "active"),
      line("US5", "A heat sink and fan.", "2001-01-01", "withdrawn"),
      line("US6", "A flat heat sink.", "2010-07-04", "active"),
      line("US3", "The older heat sink.", status: "active"),
      line("US3", status: "withdrawn"),
    ]

    misspelled = [line("US1", status: "withdrawn"), line("US4", status: "Withdrawn")]
    unknown = [
      line("US4", status: "withdrawn"),
      line("US7", "A new heat sink."),
      line("US8", status: "withdrawn"),
    ]

    friday = [line("US2", status: "withdrawn"), line("US4", date: "2020-02-29", status: "active")]
    expect ok("add -", monday.join("")) == "4 new, 0 amended\n"
    expect ok("add -", tuesday.join("")) == "1 new, 1 amended, 3 withdrawn\n"
    expect refusal("ix add -", misspelled.join("")).starts_with("line 2: ")
    expect refusal("ix add -", unknown.join("")).starts_with("line 3: ")
    expect ok("add -", friday.join("")) == "0 new, 1 amended\n"
    expect ok("search 'heat sink' --by-date").lines() == [
      "US6\t2010-07-04\t7\tA flat «heat sink».",
      "US1\t2019-05-01\t9\tA finned «heat sink».",
      "US4\t2020-02-29\t2\tA «heat sink» for lamps.",
    ]

    expect run_command("ix show US5")
      == CommandResult { exit_code: 1, stderr: "patents: US5 was withdrawn\n" }
  })
}

test "a wrong status, or a wrong text or date beside one, refuses the whole batch" with scenarios {
  with_index(() => {
    add([("US1", "gear"), ("US2", "gear")])
    before = contents_of("ix/manifest")
    wrong = each(
      `"status": "Withdrawn"`,
      `"status": "active "`,
      `"status": ""`,
      `"status": null`,
      `"status": 1`,
      `"status": ["withdrawn"]`,
      `"status": {"withdrawn": null}`,
      `"status": {"withdrawn": []}`,
      `"status": "withdrawn", "status": "active"`,
      `"text": "gear", "status": null`,
      `"text": null, "status": "withdrawn"`,
      `"date": "2021-02-29", "status": "withdrawn"`,
    )

    batch = line("US1", status: "withdrawn") + `{"id": "US2", ` + wrong + "}"
    expect refusal("ix add -", batch).starts_with("line 2: ")
    expect contents_of("ix/manifest") == before
  })
}

test "a status for an id that hasn't been filed yet refuses the whole batch" with scenarios {
  with_index(() => {
    add([("US1", "gear")])
    before = contents_of("ix/manifest")
    unknown = line("US9", status: each("active", "withdrawn"))
    last = each(Text(""), line("US9", "gear"), line("US9", "gear", status: "withdrawn"))
    expect refusal("ix add -", line("US1", status: "withdrawn") + unknown + last)
      == "line 2: US9 was never filed, so it needs a text. Nothing was added"
    expect contents_of("ix/manifest") == before and segment_numbers() == [1]
  })
}

test "a status alone withdraws as the command does, and writes no segment" with scenarios {
  with_index(() => {
    add_four_batches()
    if each(true, false) { merge_as_far_as("beta") }
    before = contents_of("ix/manifest")
    segments = segment_numbers()
    _ = ok("withdraw US1 US4")
    by_hand = contents_of("ix/manifest")

    write_file("ix/manifest", before)
    batch = line("US1", status: "withdrawn") + line("US4", status: "withdrawn")
    expect ok("add -", batch) == "0 new, 0 amended, 2 withdrawn\n"
    expect ok("add -", batch) == "0 new, 0 amended\n"
    expect contents_of("ix/manifest") == by_hand and segment_numbers() == segments
  })
}

test "an id's last status in a batch is the one that counts" with scenarios {
  with_index(() => {
    add([("US1", "old"), ("US2", "old")])
    batch = [
      line("US1", status: "withdrawn"),
      line("US2", status: "withdrawn"),
      line("US3", "gear", "2003-01-01", "withdrawn"),
      line("US4", "gear"),
      line("US1", status: "active"),
      line("US2", "gear"),
      line("US3", status: "active"),
      line("US4", status: "withdrawn"),
    ]

    expect ok("add -", batch.join("")) == "1 new, 1 amended, 2 withdrawn\n"
    expect found("old") == "US1\t1\n" and found("gear") == "US3\t1\n"
    expect date_of("US3") == "2003-01-01" and ok("status").starts_with("2 documents, 2 withdrawn\n")
  })
}

test "no later line brings a withdrawn document back, even one that says active" with scenarios {
  with_index(() => {
    add([("US1", "gear"), ("US2", "old")])
    _ = ok(each("withdraw US1", "add -"), line("US1", status: "withdrawn"))
    if each(true, false) { _ = ok("merge --all") }
    late = each(
      line("US1", status: "active"),
      line("US1", "gear", "2001-01-01", "active"),
      line("US1", "gear"),
      line("US1", "gear", status: "withdrawn"),
      line("US1", date: "2001-01-01", status: "withdrawn"),
    )

    expect run_command("ix add -", input: late + line("US2", "gear")) == CommandResult {
      stdout: "0 new, 1 amended\n",
      stderr: "patents: left out US1, which was withdrawn\n",
    }

    expect found("gear") == "US2\t1\n" and run_command("ix show US1").exit_code == 1
  })
}

test "active undoes a withdrawal in its own batch, but not in an earlier one" with scenarios {
  with_index(() => {
    add([
      ("US3", "Wärmetauscher"),
      ("US4", "Ein W\u{fffd}rmetauscher"),
      ("US5", "Der Wärmetauscher"),
    ])
    statuses = line("US3", status: "withdrawn")
      + line("US5", status: "withdrawn")
      + line("US3", status: "active")
    expect ok("add -", statuses) == "0 new, 1 amended, 1 withdrawn\n"
    expect run_command("ix add -", input: line("US5", "Der Wärmetauscher", status: "active"))
      == CommandResult {
        stdout: "0 new, 0 amended\n",
        stderr: "patents: left out US5, which was withdrawn\n",
      }

    expect ok("search Wärmetauscher") == "US3\t0\t«Wärmetauscher»\n"
  })
}

test "a date for an id that its batch takes out doesn't change the format" with scenarios {
  with_index(() => {
    add([("US1", "gear")])
    batch = line("US1", each(none, some("gear")), "2001-01-01", "withdrawn")
      + line("US2", "gear", "2002-01-01", "withdrawn")
    expect ok("add -", batch) == "0 new, 0 amended, 2 withdrawn\n"
    expect contents_of("ix/manifest").starts_with("patents index 2\n")
  })
}
