import io
import server/scenarios { CommandResult, read_file_bytes, remove_file, run_command, write_file }
import ./commands {
  add, add_four_batches, contents_of, found, line, merge_as_far_as, ok, refusal, segment_numbers,
  with_index,
}

test "a search lists documents by id, whichever batch they came in" with scenarios {
  with_index(() => {
    expect found("heat sink") == ""
    expect add([("US3", "A heat sink."), ("US4", "sink heat")]) == "2 new, 0 amended\n"
    write_file("monday", line("US1", "Heat-sink on heat\nsink"))
    expect ok("add monday") == "1 new, 0 amended\n"
    expect found("HEAT SINK") == "US1\t2\nUS3\t1\n"
    expect found("sink sink") == "" and found("heat sin") == ""
  })
}

test "every word of a phrase counts, however long it is" with scenarios {
  with_index(() => {
    add([("US1", "a finned heat sink")])
    expect found("a finned heat pump") == "" and found("a finned heat sink") == "US1\t1\n"

    size = each(4, 5, 9, 33, 300)
    words = List.filled_by(size, at => "w{at}")
    sought = words.join(" ")

    // Each near miss has all of the phrase's words, but one of them is out of its place.
    for at in [0, 1, size / 2, size - 2, size - 1] {
      var near_miss = copy words
      near_miss[at] = "other"
      add([("miss-{at}", "{near_miss.join(" ")} and {words[at]}")])
    }

    add([("US2", "before {sought} after")])
    expect ok("search '{sought}' --context 0") == "US2\t7\t…«{sought}»…\n"
  })
}

test "a phrase is found inside text that has no spaces" with scenarios {
  with_index(() => {
    (before, sought, after) = each(
      ("この", "はつめい", "では"),
      ("คำขอ", "สิทธิบัตร", "ไทย"),
      ("ຂໍ", "ສິດທິບັດ", "ລາວ"),
      ("សុំ", "ប៉ាតង់", "ខ្មែរ"),
      ("ဤ", "မူပိုင်", "ခွင့်"),
    )
    add([("US1", "{before}{sought}{after}"), ("US2", "{before}{after}")])
    expect ok("search {sought}") == "US1\t{before.size}\t{before}«{sought}»{after}\n"
  })
}

test "a search prints a passage for each match" with scenarios {
  with_index(() => {
    add([("US2", "The Heat\nSink has fins."), ("US1", "A heat sink, or a big, flat heat-sink.")])
    expect ok("search 'heat sink' --context 1")
      == "US1\t2\tA «heat sink», or…\nUS1\t28\t…flat «heat-sink».\nUS2\t4\tThe «Heat Sink» has…\n"
    expect ok("search fins") == "US2\t18\tThe Heat Sink has «fins».\n"
    expect ok("search heat -c -n 1") == "US1\t2\n"
  })
}

test "a limit counts documents, and a passage has six words on each side" with scenarios {
  with_index(() => {
    add([("US1", "gear and gear"), ("US2", "1 2 3 4 5 6 7 gear 1 2 3 4 5 6 7"), ("US3", "gear")])
    expect ok("search gear --limit 2").lines() == [
      "US1\t0\t«gear» and gear",
      "US1\t9\tgear and «gear»",
      "US2\t14\t…2 3 4 5 6 7 «gear» 1 2 3 4 5 6…",
    ]
  })
}

test "ids are compared and sorted by their bytes" with scenarios {
  with_index(() => {
    add([("us1", "gear"), ("É1", "gear"), ("US2", "gear")])
    expect add([("US10", "gear"), ("US1 ", "gear"), ("US1", "gear")]) == "3 new, 0 amended\n"
    _ = ok("withdraw US1")
    if each(true, false) { _ = ok("merge --all") }
    expect found("gear") == "US1 \t1\nUS10\t1\nUS2\t1\nus1\t1\nÉ1\t1\n"
  })
}

test "show prints the latest text exactly" with scenarios {
  with_index(() => {
    add([("US1", "first"), ("US2", "gone")])
    add([("US1", " second\n\ttext")])
    _ = ok("withdraw US2")
    expect ok("show US1") == " second\n\ttext"
    expect run_command("ix show US2")
      == CommandResult { exit_code: 1, stderr: "patents: US2 was withdrawn\n" }
    expect run_command("ix show US3")
      == CommandResult { exit_code: 1, stderr: "patents: US3 was never filed\n" }
  })
}

test "only the latest text matches" with scenarios {
  with_index(() => {
    add([("US1", "red gear"), ("US2", "red gear")])
    expect add([("US1", "green gear"), ("US1", "blue gear")]) == "0 new, 1 amended\n"
    expect found("red") == "US2\t1\n" and found("green") == "" and found("blue") == "US1\t1\n"
  })
}

test "a withdrawn document doesn't return, even if it's filed again" with scenarios {
  with_index(() => {
    add([("US1", "gear"), ("US2", "gear"), ("US3", "gear")])
    expect ok("withdraw US3 US1") == "" and found("gear") == "US2\t1\n"
    expect ok("withdraw US1") == ""
    expect run_command("ix add -", input: line("US1", "gear") + line("US4", "gear"))
      == CommandResult {
        stdout: "1 new, 0 amended\n",
        stderr: "patents: left out US1, which was withdrawn\n",
      }

    expect found("gear") == "US2\t1\nUS4\t1\n"
  })
}

test "one command withdraws any number of documents" with scenarios {
  with_index(() => {
    ids = List.filled_by(300, n => "US{n}")
    for batch in ids.chunks(100) { add(batch.map(id => (id[..], "gear"))) }
    expect ok("withdraw {ids[1..].join(" ")}") == "" and found("gear") == "US0\t1\n"
  })
}

test "a mistyped id stops the whole withdrawal" with scenarios {
  with_index(() => {
    add([("US1", "gear")])
    expect refusal("ix withdraw US1 US9") == "US9 was never filed. Nothing was withdrawn"
    add([("US9", "gear")])
    expect found("gear") == "US1\t1\nUS9\t1\n"
  })
}

test "a merge replaces similar segments, and no passage changes" with scenarios {
  with_index(() => {
    expect ok("merge") == ""
    add_four_batches()
    before = ok("search alpha")
    expect ok("merge") == "merged 1, 2, 3, 4 into 5\n" and segment_numbers() == [5]
    expect ok("search alpha") == before and ok("merge --all") == ""
  })
}

test "a paused merge resumes at its word, and revives nothing that died meanwhile" with scenarios {
  with_index(() => {
    add_four_batches()
    merge_as_far_as("beta")
    _ = ok("withdraw US4")
    add([("US2", "epsilon")])
    expect ok("merge")
      == "resuming 1, 2, 3, 4 into 5 after the word \"beta\"\nmerged 1, 2, 3, 4 into 5\n"
    expect found("beta") == "US5\t1\nUS6\t1\n" and found("epsilon") == "US2\t1\n"
  })
}

test "merging frees the space of withdrawn texts, and they stay withdrawn" with scenarios {
  with_index(() => {
    add([("US1", "gear")])
    _ = ok("withdraw US1")
    _ = ok("merge")
    expect segment_numbers() == []
    expect run_command("ix add -", input: line("US1", "gear")).exit_code == 0
    expect found("gear") == ""
  })
}

test "a merge whose output was damaged is given up, and can start again" with scenarios {
  with_index(() => {
    add([("US1", "alpha beta ".repeat(1000))])
    add([("US2", "beta gamma")])
    merge_as_far_as("beta")
    var output = contents_of("ix/segments/3")
    if each(true, false) { output[9] ^= 1 } else { output.truncate(9) }
    write_file("ix/segments/3", output)
    result = run_command("ix merge")
    expect result.exit_code == 2 and segment_numbers() == [1, 2]
    expect result.stderr
      == "patents: ix/segments/3 is damaged or missing, so the merge was given up\n"
    expect ok("merge --all") == "merged 1, 2 into 4\n" and found("beta") == "US1\t1000\nUS2\t1\n"
  })
}

test "status lists the segments and a paused merge" with scenarios {
  with_index(() => {
    expect ok("status") == "0 documents, 0 withdrawn\n"
    add([("US1", "alpha beta"), ("US2", "beta")])
    _ = ok("withdraw US2")
    merge_as_far_as("alpha")
    size = contents_of("ix/segments/1").size
    expect ok("status").lines() == [
      "1 document, 1 withdrawn",
      "segment 1: 1 live of 2, {size} bytes",
      "merging 1 into 2 after the word \"alpha\"",
    ]
  })
}

test "a merge that's paused among the texts is listed, and resumed there" with scenarios {
  with_index(() => {
    expect add([
      ("US1", "A finned heat sink."),
      ("US2", "The heat sink is copper."),
      ("US3", "A fan."),
    ]) == "3 new, 0 amended\n"
    expect refusal("ix withdraw US1 US9") == "US9 was never filed. Nothing was withdrawn"
    expect ok("withdraw US2") == ""
    expect ok("merge --all --steps 1 --step-bytes 1") == "paused 1 into 2 after 1 text\n"
    expect ok("status").lines() == [
      "2 documents, 1 withdrawn",
      "segment 1: 2 live of 3, 324 bytes",
      "merging 1 into 2 after 1 text",
    ]

    expect ok("merge") == "resuming 1 into 2 after 1 text\nmerged 1 into 2\n"
    expect ok("search 'heat sink'") == "US1\t9\tA finned «heat sink».\n"
  })
}

test "a damaged or missing file is reported, and nothing is removed" with scenarios {
  with_index(() => {
    add_four_batches()
    expect ok("check") == ""
    path = each("ix/segments/2", "ix/manifest")
    var contents = contents_of(path)
    contents[20] ^= 1
    write_file(path, contents)
    command = each("check", "search alpha", "show US7", "withdraw US7", "add -", "merge")
    expect refusal("ix {command}", line("US8", "")).starts_with("{path} is damaged")
    expect segment_numbers() == [1, 2, 3, 4]

    remove_file("ix/segments/2")
    expect refusal("ix search alpha") == "{path} is damaged or missing"
  })
}

test "damage anywhere in a segment is found by check, and never changes an answer" with scenarios {
  set_time_limit(120s)
  with_index(() => {
    // The texts and the postings each fill several blocks, so a search reads only some of the file.
    add([("US1", "alpha beta ".repeat(4200)), ("US2", "beta gamma"), ("US3", "gamma")])
    add([("US3", "gamma delta")])
    commands = ["search 'beta gamma'", "search -c alpha", "search delta", "show US2", "show US3"]
    answers = commands.map(command => CommandResult { stdout: ok(command) })

    path = each("ix/segments/1", "ix/segments/2")
    intact = contents_of(path)
    reported = CommandResult { exit_code: 2, stderr: "patents: {path} is damaged or missing\n" }
    for part in 0..=30 {
      var contents = copy intact
      contents[(intact.size - 1) * part / 30] ^= 1
      write_file(path, contents)
      expect refusal("ix check") == "{path} is damaged"
      for at, command in commands {
        result = run_command("ix {command}")
        expect result == answers[at] or result == reported
      }
    }
  })
}

test "check names every damaged segment, even one that's a good copy of another" with scenarios {
  with_index(() => {
    add_four_batches()
    other = contents_of("ix/segments/2")
    for number in [1, 3, 4] { write_file("ix/segments/{number}", other) }
    expect refusal("ix check").lines() == [
      "ix/segments/1 is damaged",
      "patents: ix/segments/3 is damaged",
      "patents: ix/segments/4 is damaged",
    ]
  })
}

test "check goes on past a missing segment" with scenarios {
  with_index(() => {
    add_four_batches()
    remove_file("ix/segments/1")
    write_file("ix/segments/3", "")
    expect refusal("ix check").lines()
      == ["ix/segments/1 is damaged or missing", "patents: ix/segments/3 is damaged"]
  })
}

test "if segments/ has gone, its segments are named as missing" with scenarios {
  with_index(() => {
    add([("US1", "gear")])
    io.remove_tree("ix/segments")
    expect refusal("ix {each("check", "search gear")}") == "ix/segments/1 is damaged or missing"
  })
}

type Fate = intact | changed | cut_short | missing | unreadable

test "check names just the segments that can't be read, whatever befell each" (fates: [Fate; 4])
    with scenarios {
  with_index(() => {
    add_four_batches()
    var expected = ""
    for at, fate in fates {
      path = "ix/segments/{at + 1}"
      contents = contents_of(path)
      remove_file(path)
      match fate {
        :intact => write_file(path, contents)
        :changed => write_file(path, contents.reversed())
        :cut_short => write_file(path, contents[..contents.size - 1])
        :missing => {}
        :unreadable => io.make_folders("ix/segments/{at + 1}")
      }

      expected += match fate {
        :intact => ""
        :changed | :cut_short => "patents: {path} is damaged\n"
        :missing => "patents: {path} is damaged or missing\n"
        :unreadable => "patents: {path}: it's a folder\n"
      }
    }

    expect run_command("ix check")
      == CommandResult { exit_code: if expected.is_empty() { 0 } else { 2 }, stderr: expected }
  })
}

test "a batch with a wrong line adds nothing" with scenarios {
  with_index(() => {
    wrong = each(
      `{"id":"US2"}`,
      `{"id":"","text":"x"}`,
      `{"id":"US2","text":"x","withdrawn":true}`,
      `{"id":"US2","text":"cut sho`,
    )
    expect refusal("ix add -", line("US1", "gear") + "\n{wrong}").starts_with("line 3: ")
    expect found("gear") == ""
    expect read_file_bytes("ix/incoming/batch") is none
  })
}

test "an empty batch, or an empty text, is fine" with scenarios {
  with_index(() => {
    expect add([]) == "0 new, 0 amended\n"
    add([("US1", "gear")])
    expect add([("US1", "")]) == "0 new, 1 amended\n" and found("gear") == ""
  })
}

test "create never harms what's in a folder" with scenarios {
  with_index(() => {
    add([("US1", "gear")])
    expect ok("create") == "" and found("gear") == "US1\t1\n"
    write_file("home/letter", "")
    expect refusal("home create") == "home already has files in it, and no manifest"
    remove_file("ix/manifest")
    expect refusal("ix create") == "ix already has files in it, and no manifest"
  })
}

test "an option's number may be huge, but not 0" with scenarios {
  with_index(() => {
    add_four_batches()
    huge = Int.max_value()
    expect ok("merge --steps {huge} --step-bytes {huge}") == "merged 1, 2, 3, 4 into 5\n"
    expect ok("search delta -n {huge} --context {Size.largest()}").lines().size == 2
    expect refusal("ix merge {each("--steps", "--step-bytes")} 0").contains("at least 1")
  })
}

test "mistakes are explained" with scenarios {
  with_index(() => {
    expect refusal("typo add -") == "typo isn't an index. To make one, use `create`"
    expect refusal("ix add tuesday") == "tuesday: no such file or folder"
    expect refusal("ix search ...") == "the phrase has no words in it"
    expect run_command("--help").stdout.contains("usage")
  })
}
