// Whole, paused and resumed merges, and what `status` says of them.
import server/scenarios { run_command, write_file }
import ./commands {
  add, add_four_batches, contents_of, found, line, merge_as_far_as, ok, refusal, segment_numbers,
  with_index,
}

test "a merge replaces similar segments, and no passage changes" with scenarios {
  with_index(() => {
    expect ok("merge") == ""
    add_four_batches()
    before = ok("search alpha")
    expect ok("merge") == "merged 1, 2, 3, 4 into 5\n" and segment_numbers() == [5]
    expect ok("search alpha") == before and ok("merge --all") == ""
  })
}

test "a paused merge resumes at its word, and revives nothing that died meanwhile" with scenarios {
  with_index(() => {
    add_four_batches()
    merge_as_far_as("beta")
    _ = ok("withdraw US4")
    add([("US2", "epsilon")])
    expect ok("merge")
      == "resuming 1, 2, 3, 4 into 5 after the word \"beta\"\nmerged 1, 2, 3, 4 into 5\n"
    expect found("beta") == "US5\t1\nUS6\t1\n" and found("epsilon") == "US2\t1\n"
  })
}

test "merging frees the space of withdrawn texts, and they stay withdrawn" with scenarios {
  with_index(() => {
    add([("US1", "gear")])
    _ = ok("withdraw US1")
    _ = ok("merge")
    expect segment_numbers() == []
    expect run_command("ix add -", input: line("US1", "gear")).exit_code == 0
    expect found("gear") == ""
  })
}

test "a merge whose output was damaged is given up, and can start again" with scenarios {
  with_index(() => {
    add([("US1", "alpha beta ".repeat(1000))])
    add([("US2", "beta gamma")])
    merge_as_far_as("beta")
    var output = contents_of("ix/segments/3")
    if each(true, false) { output[9] ^= 1 } else { output.truncate(9) }
    write_file("ix/segments/3", output)
    result = run_command("ix merge")
    expect result.exit_code == 2 and segment_numbers() == [1, 2]
    expect result.stderr
      == "patents: ix/segments/3 is damaged or missing, so the merge was given up\n"
    expect ok("merge --all") == "merged 1, 2 into 4\n" and found("beta") == "US1\t1000\nUS2\t1\n"
  })
}

test "status lists the segments and a paused merge" with scenarios {
  with_index(() => {
    expect ok("status") == "0 documents, 0 withdrawn\n"
    add([("US1", "alpha beta"), ("US2", "beta")])
    _ = ok("withdraw US2")
    merge_as_far_as("alpha")
    size = contents_of("ix/segments/1").size
    expect ok("status").lines() == [
      "1 document, 1 withdrawn",
      "segment 1: 1 live of 2, {size} bytes",
      "merging 1 into 2 after the word \"alpha\"",
    ]
  })
}

test "a merge that's paused among the texts is listed, and resumed there" with scenarios {
  with_index(() => {
    expect add([
      ("US1", "A finned heat sink."),
      ("US2", "The heat sink is copper."),
      ("US3", "A fan."),
    ]) == "3 new, 0 amended\n"
    expect refusal("ix withdraw US1 US9") == "US9 was never filed. Nothing was withdrawn"
    expect ok("withdraw US2") == ""
    expect ok("merge --all --steps 1 --step-bytes 1") == "paused 1 into 2 after 1 text\n"
    expect ok("status").lines() == [
      "2 documents, 1 withdrawn",
      "segment 1: 2 live of 3, 324 bytes",
      "merging 1 into 2 after 1 text",
    ]

    expect ok("merge") == "resuming 1 into 2 after 1 text\nmerged 1 into 2\n"
    expect ok("search 'heat sink'") == "US1\t9\tA finned «heat sink».\n"
  })
}
