// Finding phrases, and showing documents. period.tests has the searches with dates.
import server/scenarios { CommandResult, run_command, write_file }
import ./commands { add, found, line, ok, with_index }

test "a search lists documents by id, whichever batch they came in" with scenarios {
  with_index(() => {
    expect found("heat sink") == ""
    expect add([("US3", "A heat sink."), ("US4", "sink heat")]) == "2 new, 0 amended\n"
    write_file("monday", line("US1", "Heat-sink on heat\nsink"))
    expect ok("add monday") == "1 new, 0 amended\n"
    expect found("HEAT SINK") == "US1\t2\nUS3\t1\n"
    expect found("sink sink") == "" and found("heat sin") == ""
  })
}

test "every word of a phrase counts, however long it is" with scenarios {
  with_index(() => {
    add([("US1", "a finned heat sink")])
    expect found("a finned heat pump") == "" and found("a finned heat sink") == "US1\t1\n"

    size = each(4, 5, 9, 33, 300)
    words = List.filled_by(size, at => "w{at}")
    sought = words.join(" ")

    // Each near miss has all of the phrase's words, but one of them is out of its place.
    for at in [0, 1, size / 2, size - 2, size - 1] {
      var near_miss = copy words
      near_miss[at] = "other"
      add([("miss-{at}", "{near_miss.join(" ")} and {words[at]}")])
    }

    add([("US2", "before {sought} after")])
    expect ok("search '{sought}' --context 0") == "US2\t7\t…«{sought}»…\n"
  })
}

test "a phrase is found inside text that has no spaces" with scenarios {
  with_index(() => {
    (before, sought, after) = each(
      ("この", "はつめい", "では"),
      ("คำขอ", "สิทธิบัตร", "ไทย"),
      ("ຂໍ", "ສິດທິບັດ", "ລາວ"),
      ("សុំ", "ប៉ាតង់", "ខ្មែរ"),
      ("ဤ", "မူပိုင်", "ခွင့်"),
    )
    add([("US1", "{before}{sought}{after}"), ("US2", "{before}{after}")])
    expect ok("search {sought}") == "US1\t{before.size}\t{before}«{sought}»{after}\n"
  })
}

test "a search prints a passage for each match" with scenarios {
  with_index(() => {
    add([("US2", "The Heat\nSink has fins."), ("US1", "A heat sink, or a big, flat heat-sink.")])
    expect ok("search 'heat sink' --context 1")
      == "US1\t2\tA «heat sink», or…\nUS1\t28\t…flat «heat-sink».\nUS2\t4\tThe «Heat Sink» has…\n"
    expect ok("search fins") == "US2\t18\tThe Heat Sink has «fins».\n"
    expect ok("search heat -c -n 1") == "US1\t2\n"
  })
}

test "a limit counts documents, and a passage has six words on each side" with scenarios {
  with_index(() => {
    add([("US1", "gear and gear"), ("US2", "1 2 3 4 5 6 7 gear 1 2 3 4 5 6 7"), ("US3", "gear")])
    expect ok("search gear --limit 2").lines() == [
      "US1\t0\t«gear» and gear",
      "US1\t9\tgear and «gear»",
      "US2\t14\t…2 3 4 5 6 7 «gear» 1 2 3 4 5 6…",
    ]
  })
}

test "ids are compared and sorted by their bytes" with scenarios {
  with_index(() => {
    add([("us1", "gear"), ("É1", "gear"), ("US2", "gear")])
    expect add([("US10", "gear"), ("US1 ", "gear"), ("US1", "gear")]) == "3 new, 0 amended\n"
    _ = ok("withdraw US1")
    if each(true, false) { _ = ok("merge --all") }
    expect found("gear") == "US1 \t1\nUS10\t1\nUS2\t1\nus1\t1\nÉ1\t1\n"
  })
}

test "show prints the latest text exactly" with scenarios {
  with_index(() => {
    add([("US1", "first"), ("US2", "gone")])
    add([("US1", " second\n\ttext")])
    _ = ok("withdraw US2")
    expect ok("show US1") == " second\n\ttext"
    expect run_command("ix show US2")
      == CommandResult { exit_code: 1, stderr: "patents: US2 was withdrawn\n" }
    expect run_command("ix show US3")
      == CommandResult { exit_code: 1, stderr: "patents: US3 was never filed\n" }
  })
}
