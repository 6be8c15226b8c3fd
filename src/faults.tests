// Kills, power cuts, failing disks, and commands that run at the same time.
import tasks
import server/scenarios {
  check_all_or_nothing, check_concurrent, power_loss, run_command, write_file,
}
import ./commands {
  add, add_four_batches, found, line, merge_as_far_as, ok, segment_numbers, with_index,
}

const searches: List<Text> = ["ix search alpha", "ix search beta"]

// Has four similar segments. If `is_merging`, their merge is paused.
fn with_filings(is_merging: Bool, scene: fn()) {
  with_index(() => {
    add_four_batches()
    write_file("monday", line("US2", "alpha two") + line("US8", "beta eight"))
    write_file("tuesday", line("US2", "beta again") + line("US4", "alpha four"))
    if is_merging { merge_as_far_as("beta") }
    scene()
  })
}

test "whatever fails, a batch goes in whole or not at all" with scenarios {
  with_filings(false, () => check_all_or_nothing("ix add monday", reads: searches))
}

test "whatever fails, a withdrawal happens whole or not at all" with scenarios {
  with_filings(false, () => check_all_or_nothing("ix withdraw US1 US4", reads: searches))
}

test "whatever fails, an index can still be created" with scenarios {
  with_index(() => {
    _ = simulate(() => run_command("new create"))
    expect run_command("new create").exit_code == 0
    power_loss()
    expect run_command("new add -", input: line("US1", "gear")).exit_code == 0
  })
}

test "whatever fails in a merge, searches are unchanged and the next run finishes it"
    with scenarios {
  set_time_limit(120s)
  with_index(() => {
    // These fill several blocks, so that a step has more to lose than its draft.
    add([("US1", "alpha beta ".repeat(500)), ("US2", "gamma")])
    add([("US2", "beta alpha ".repeat(500)), ("US3", "alpha")])
    _ = ok("withdraw US3")
    before = ok("search 'beta alpha'")

    _ = simulate(() => run_command("ix merge --all --step-bytes 6000"))
    expect ok("search 'beta alpha'") == before and found("gamma") == ""

    _ = ok("merge --all")
    expect segment_numbers().size == 1
    power_loss()
    expect ok("search 'beta alpha'") == before and found("gamma") == "" and ok("check") == ""
  })
}

test "whatever fails, a merge goes back no further than its last saved word" with scenarios {
  with_filings(true, () => {
    step = simulate(() => run_command("ix merge --steps 1 --step-bytes 1"))
    if each(true, false) { power_loss() }
    resumed = ok("merge").lines()[0]
    expect resumed == `resuming 1, 2, 3, 4 into 5 after the word "delta"`
      or (step.exit_code != 0 and resumed == `resuming 1, 2, 3, 4 into 5 after the word "beta"`)
    expect found("alpha beta") == "US4\t1\nUS6\t1\n"
  })
}

test "a power cut in a merge's first step doesn't save progress without its file" with scenarios {
  with_index(() => {
    add([("US1", "alpha beta ".repeat(500)), ("US2", "gamma")])
    _ = ok("withdraw US2")
    _ = simulate(only: [:power_loss], () => run_command("ix merge --all --steps 1 --step-bytes 1"))
    expect ok("merge --all").ends_with("merged 1 into 2\n") and found("alpha beta") == "US1\t500\n"
  })
}

test "a killed merge's switch isn't half undone by a power cut during the next run" with scenarios {
  with_filings(true, () => {
    before = ok("search alpha")
    simulate(only: [:crash, :power_loss], () => {
      _ = run_command("ix merge")
      _ = run_command("ix merge")
    })

    power_loss()
    expect ok("search alpha") == before
  })
}

table Command | arguments: Str {
  add_monday  | "ix add monday"
  add_tuesday | "ix add tuesday"
  withdraw    | "ix withdraw US2 US6"
  search      | "ix search alpha"
  merge       | "ix merge"
}

test "two commands at once act as if one ran after the other" (first: Command, second: Command)
    with scenarios {
  set_time_limit(120s)
  with_filings(true, () => check_concurrent(first.arguments, second.arguments, reads: searches))
}

test "a search carries on when a merge swaps one segment for another" with scenarios {
  with_index(() => {
    add([("US1", "alpha beta"), ("US2", "alpha")])
    _ = ok("withdraw US2")
    merge_as_far_as("beta")
    check_concurrent("ix search alpha", "ix merge", reads: searches)
  })
}

test "check doesn't report the segments that a merge removes meanwhile" with scenarios {
  with_filings(true, () => check_concurrent("ix check", "ix merge", reads: searches))
}

test "a search during a merge, a batch and a withdrawal sees one committed state" with scenarios {
  set_time_limit(120s)
  with_filings(false, () => {
    commands = ["merge --step-bytes 40", "merge", "add monday", "withdraw US4", "search -c beta"]
    printed = simulate(only: [], () => tasks.map_index(commands.size, at => ok(commands[at])))
    ids = printed[4].lines().map(line => line.cut('\t').0).join(" ")
    expect ids is "US2 US4 US5 US6" | "US2 US5 US6" | "US4 US5 US6 US8" | "US5 US6 US8"
    expect found("beta") == "US5\t1\nUS6\t1\nUS8\t1\n"
  })
}

const dated_searches: List<Text> = ["ix search alpha --by-date", "ix search beta --by-date"]

// As `with_filings`, with two batches of dates to add. The first has no text.
fn with_dates_to_add(is_merging: Bool, scene: fn()) {
  with_filings(is_merging, () => {
    write_file("dates", line("US2", date: "2002-01-01") + line("US4", date: "2004-01-01"))
    write_file(
      "mixed",
      line("US2", "beta again")
        + line("US4", date: "1994-01-01")
        + line("US8", "alpha", "2008-01-01"),
    )
    scene()
  })
}

test "whatever fails, an index's first dates go in whole or not at all" with scenarios {
  with_dates_to_add(true, () => check_all_or_nothing("ix add dates", reads: dated_searches))
}

test "whatever fails, a batch's texts and dates go in together" with scenarios {
  with_dates_to_add(false, () => {
    _ = ok("add dates")
    check_all_or_nothing("ix add mixed", reads: dated_searches)
  })
}

test "whatever fails in a merge, no date is changed or lost" with scenarios {
  with_dates_to_add(true, () => {
    _ = ok("add dates")
    before = ok("search beta --by-date")
    _ = simulate(() => run_command("ix merge"))
    expect ok("search beta --by-date") == before
    _ = ok("merge")
    power_loss()
    expect ok("search beta --by-date") == before and before.starts_with("US2\t2002-01-01\t")
  })
}

test "dates that are added beside another command act as if one ran first" with scenarios {
  set_time_limit(120s)
  other = each("merge", "add mixed", "withdraw US2", "search beta --prior-to US4")
  with_dates_to_add(
    true,
    () => check_concurrent("ix add dates", "ix {other}", reads: dated_searches),
  )
}

// As `with_filings`, with two batches of statuses to add. The first has nothing else.
fn with_statuses_to_add(is_merging: Bool, scene: fn()) {
  with_filings(is_merging, () => {
    write_file("statuses", line("US2", status: "withdrawn") + line("US4", status: "active"))
    write_file(
      "feed",
      line("US2", "beta again", status: "active")
        + line("US4", status: "withdrawn")
        + line("US5", date: "2005-01-01")
        + line("US8", "alpha", "2008-01-01", "withdrawn"),
    )
    scene()
  })
}

test "whatever fails, a batch of statuses goes in whole or not at all" with scenarios {
  with_statuses_to_add(true, () => check_all_or_nothing("ix add statuses", reads: searches))
}

test "whatever fails, a batch's texts, dates and statuses go in together" with scenarios {
  with_statuses_to_add(
    false,
    () => check_all_or_nothing("ix add feed", reads: dated_searches + ["ix show US8"]),
  )
}

test "statuses that are added beside another command act as if one ran first" with scenarios {
  set_time_limit(120s)
  other = each("merge", "add statuses", "withdraw US2 US4", "search beta --by-date")
  with_statuses_to_add(
    true,
    () => check_concurrent("ix add feed", "ix {other}", reads: dated_searches),
  )
}
