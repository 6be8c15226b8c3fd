// Adding and amending texts. dating.tests and statuses.tests have the rest of a batch.
import server/scenarios { read_file_bytes }
import ./commands { add, found, line, refusal, with_index }

test "only the latest text matches" with scenarios {
  with_index(() => {
    add([("US1", "red gear"), ("US2", "red gear")])
    expect add([("US1", "green gear"), ("US1", "blue gear")]) == "0 new, 1 amended\n"
    expect found("red") == "US2\t1\n" and found("green") == "" and found("blue") == "US1\t1\n"
  })
}

test "a batch with a wrong line adds nothing" with scenarios {
  with_index(() => {
    wrong = each(
      `{"id":"US2"}`,
      `{"id":"","text":"x"}`,
      `{"id":"US2","text":"x","withdrawn":true}`,
      `{"id":"US2","text":"cut sho`,
    )
    expect refusal("ix add -", line("US1", "gear") + "\n{wrong}").starts_with("line 3: ")
    expect found("gear") == ""
    expect read_file_bytes("ix/incoming/batch") is none
  })
}

test "an empty batch, or an empty text, is fine" with scenarios {
  with_index(() => {
    expect add([]) == "0 new, 0 amended\n"
    add([("US1", "gear")])
    expect add([("US1", "")]) == "0 new, 1 amended\n" and found("gear") == ""
  })
}
