// Opens indexes that earlier builds wrote. If one of these tests fails, the indexes that users
// already have would be misread. Either undo the change, or make it a new format, with a new header
// in formats.stet. Don't write those in golden/ again.
import server/scenarios { run_command, write_file }
import ./commands { add, contents_of, date_of, found, line, ok, refusal }
import ./main

const format_1_files = embed "../golden/index-1/"
const format_2_files = embed "../golden/index-2/"
const format_3_files = embed "../golden/index-3/"
const format_4_files = embed "../golden/index-4/"

fn with_old_index(format: Int, scene: fn()) {
  by_format = [format_1_files[..], format_2_files[..], format_3_files[..], format_4_files[..]]
  scenarios.run(main.main, autostart: false, () => {
    for (name, contents) in by_format[format - 1] { write_file("ix/{name}", contents) }
    scene()
  })
}

fn check_live_documents() {
  expect ok("search gear") == "US2\t7\tA blue «gear».\nUS5\t6\tA new «gear».\n"
  expect ok("search 'a finned heat sink'") == "US1\t0\t«A finned heat sink».\n"
  expect ok("search 'start again' --context 1") == "long\t406\t…x «start again»\n"
  expect ok("show N239") == "{"x ".repeat(30)}part 239" and found("x part 239") == "N239\t1\n"

  numbered = List.filled_by(140, n => 100 + n).filter(n => n != 101).map(n => "N{n}\t29\n")
  expect found("x x") == numbered.join("") + "long\t199\n"
  expect ok("check") == ""
}

fn check_spellings() {
  expect found("gene {"ACGT".repeat(50)} codes") == "gene\t1\n"
  expect found("{"k".repeat(128)} {"k".repeat(129)} x{"é".repeat(100)}") == "limits\t1\n"
  expect found("strasse filter h2o led semiconductor café οδος") == "forms\t1\n"
  expect ok("search '導体のデータ สิทธิ'") == "特許1\t3\t半«導体のﾃﾞｰﾀ สิทธิ»บัตร\n"
}

test "an old index gives the answers that it always did" with scenarios {
  with_old_index(format: 1, () => {
    expect ok("status").lines() == [
      "147 documents, 3 withdrawn",
      "segment 1: 139 live of 140, 22,861 bytes",
      "segment 2: 6 live of 8, 2,931 bytes",
      "segment 3: 1 live of 4, 321 bytes",
      "segment 5: 1 live of 1, 103 bytes",
      `merging 1, 2, 3 into 4 after the word "gear"`,
    ]

    check_live_documents()
    check_spellings()
  })
}

test "a merge that an earlier build began is finished from its saved word" with scenarios {
  with_old_index(format: 1, () => {
    expect ok("merge") == "resuming 1, 2, 3 into 4 after the word \"gear\"\nmerged 1, 2, 3 into 4\n"
    if each(true, false) { expect ok("merge --all") == "merged 5, 4 into 6\n" }
    check_live_documents()
    check_spellings()
  })
}

test "an old index's documents can be amended, and its withdrawals still hold" with scenarios {
  with_old_index(format: 1, () => {
    expect add([("US2", "A last gear."), ("特許1", "gear")]) == "0 new, 2 amended\n"
    expect run_command("ix add -", input: line("US3", "gear")).stderr
      == "patents: left out US3, which was withdrawn\n"
    _ = ok("withdraw US5")
    if each(true, false) { _ = ok("merge --all") }
    expect found("gear") == "US2\t1\n特許1\t1\n" and found("blue") == "" and found("半") == ""
  })
}

test "an old index keeps its rules for symbols, through batches and merges" with scenarios {
  with_old_index(format: 1, () => {
    add([("KR1", "Sample №5 is 5㎜ thick and 1½ inch wide."), ("JP1", "⾦属 ทำ")])
    _ = ok(each("status", "create", "withdraw US1", "merge", "merge --all"))
    add([("KR2", "5㎜ thick")])
    expect ok("search '5 thick' --context 1")
      == "KR1\t15\t…is «5㎜ thick» and…\nKR2\t0\t«5㎜ thick»\n"
    expect ok("search '1½ inch' --context 0") == "KR1\t30\t…«1½ inch»…\n"
    expect found("5℃ thick") == "KR1\t1\nKR2\t1\n" and found("⾦属 ทำ") == "JP1\t1\n"
    for phrase in ["5mm", "no 5", "1 1/2 inch", "金属", "ทํา"] { expect found(phrase) == "" }
    expect refusal("ix search ㎜") == "the phrase has no words in it"
    expect contents_of("ix/manifest").starts_with("patents index 1\n")
  })
}

test "an old index takes dates while its merge is paused, and keeps its rules" with scenarios {
  with_old_index(format: 1, () => {
    expect date_of("US1") == "undated"
    batch = line("US1", date: "2001-01-01") + line("US5", date: "2005-01-01")
    expect ok("add -", batch) == "0 new, 2 amended\n"
    _ = ok(each("status", "create", "merge", "merge --all"))
    add([("KR1", "5㎜ thick")])
    expect ["US1", "US2", "US5"].map(id => date_of(id)) == ["2001-01-01", "undated", "2005-01-01"]
    expect found("5 thick") == "KR1\t1\n" and found("5mm") == ""
    expect contents_of("ix/manifest").starts_with("patents index 3\n")
    check_live_documents()
    check_spellings()
  })
}

test "an index in format 2 gives the answers that it always did" with scenarios {
  with_old_index(format: 2, () => {
    if each(true, false) {
      expect ok("merge") == "resuming 1, 2 into 3 after the word \"5mm\"\nmerged 1, 2 into 3\n"
    }

    expect ok("search '5mm thick and 1 1/2' --context 2")
      == "KR1\t15\t…5 is «5㎜ thick and 1½» inch wide.\n"
    expect ok("search '金属の板 teflon at 80 °C'") == "JP1\t0\t«⾦属の板, Teflon™ at 80℃»\n"
    expect found("5mm") == "KR1\t1\n" and ok("check") == ""
  })
}

test "an index in format 2 takes dates while its merge is paused, and keeps its rules"
    with scenarios {
  with_old_index(format: 2, () => {
    expect ok("add -", line("KR1", date: "2001-01-01")) == "0 new, 1 amended\n"
    expect ok("merge") == "resuming 1, 2 into 3 after the word \"5mm\"\nmerged 1, 2 into 3\n"
    expect date_of("KR1") == "2001-01-01" and date_of("JP1") == "undated"
    expect found("5mm") == "KR1\t1\n"
    expect contents_of("ix/manifest").starts_with("patents index 4\n")
  })
}

test "an index in format 3 or 4 gives the answers that it always did" with scenarios {
  format = each(3, 4)
  with_old_index(format, () => {
    if each(true, false) {
      expect ok("merge").ends_with("word \"gear\"\nmerged 1, 2 into 3\n")
    }

    expect ok("search gear --by-date --count").lines()
      == ["US4\t0001-01-01\t1", "US1\t2019-05-01\t1", "US3\t9999-12-31\t1", "US2\tundated\t1"]
    expect found(if format == 3 { "5 gear" } else { "5mm gear" }) == "US1\t1\n"
    expect ok("check") == ""
  })
}

test "an index of each format takes statuses while its merge is paused, and keeps its format"
    with scenarios {
  (format, id) = each((1, "US1"), (2, "KR1"), (3, "US1"), (4, "US1"))
  with_old_index(format, () => {
    batch = line(id, "zinc", "2001-01-01", "withdrawn") + line("EP1", "zinc", status: "active")
    expect ok("add -", batch) == "1 new, 0 amended, 1 withdrawn\n"
    expect contents_of("ix/manifest").starts_with("patents index {format}\n")
    expect ok("merge").starts_with("resuming 1, 2")
    expect found("zinc") == "EP1\t1\n" and ok("check") == ""
    expect run_command("ix show {id}").stderr == "patents: {id} was withdrawn\n"
  })
}
