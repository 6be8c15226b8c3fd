// The `withdraw` command. statuses.tests has the withdrawals that come in a batch.
import server/scenarios { CommandResult, run_command }
import ./commands { add, found, line, ok, refusal, with_index }

test "a withdrawn document doesn't return, even if it's filed again" with scenarios {
  with_index(() => {
    add([("US1", "gear"), ("US2", "gear"), ("US3", "gear")])
    expect ok("withdraw US3 US1") == "" and found("gear") == "US2\t1\n"
    expect ok("withdraw US1") == ""
    expect run_command("ix add -", input: line("US1", "gear") + line("US4", "gear"))
      == CommandResult {
        stdout: "1 new, 0 amended\n",
        stderr: "patents: left out US1, which was withdrawn\n",
      }

    expect found("gear") == "US2\t1\nUS4\t1\n"
  })
}

test "one command withdraws any number of documents" with scenarios {
  with_index(() => {
    ids = List.filled_by(300, n => "US{n}")
    for batch in ids.chunks(100) { add(batch.map(id => (id[..], "gear"))) }
    expect ok("withdraw {ids[1..].join(" ")}") == "" and found("gear") == "US0\t1\n"
  })
}

test "a mistyped id stops the whole withdrawal" with scenarios {
  with_index(() => {
    add([("US1", "gear")])
    expect refusal("ix withdraw US1 US9") == "US9 was never filed. Nothing was withdrawn"
    add([("US9", "gear")])
    expect found("gear") == "US1\t1\nUS9\t1\n"
  })
}
