// Indexes that have come back from an outdated or incomplete backup. restore.tests has the commands
// that run during a restore, and test/backups.py has README.md's scripts.
import io
import server/scenarios
import ./commands { Action, add, add_four_batches, everything_in, found, ok, refusal, with_index }

test "a manifest from before a merge doesn't get the merged segment removed" with scenarios {
  with_index(() => {
    add_four_batches()
    older = io.read("ix/manifest")
    _ = ok("merge")
    latest = io.read("ix/manifest")

    io.save("ix/manifest", older)
    expect refusal("ix merge").starts_with("ix/segments/1 is damaged or missing")
    io.save("ix/manifest", latest)
    expect found("gamma delta") == "US7\t1\n"
  })
}

test "no command changes an index whose manifest lists a segment that isn't there" (
  earlier: List<Action>,
  later: List<Action>,
  attempt: Action,
) with scenarios {
  set_time_limit(120s)
  with_index(() => {
    add_four_batches()
    for action in earlier { expect action.run_on("ix") == 0 }
    older = io.read("ix/manifest")

    // Whatever came before, these replace every segment.
    for action in later + [:merge, :add, :merge] { expect action.run_on("ix") == 0 }
    io.save("ix/manifest", older)
    untouched = everything_in("ix")
    expect attempt.run_on("ix") == 2 and everything_in("ix") == untouched
  })
}

test "an index still works after a backup has left out its empty folders" with scenarios {
  with_index(() => {
    io.remove("ix/incoming")
    io.remove("ix/segments")
    _ = ok(each("create", "status", "check", "merge"))
    expect add([("US1", "gear")]) == "1 new, 0 amended\n" and found("gear") == "US1\t1\n"

    // Once its last document has gone, an index has no segments again.
    _ = ok("withdraw US1")
    _ = ok("merge")
    io.remove("ix/segments")
    expect ok("withdraw US1") == ""
  })
}
