// Indexes that have been copied or restored.
import file_details
import io
import server/scenarios { power_loss, run_command }
import ./commands {
  add, add_four_batches, everything_in, found, line, merge_as_far_as, ok, refusal, with_index,
}

// Copies ix/ to backup/ as `cp -al` does, with a hard link for each file.
fn link_backup() {
  io.remove_tree("backup")
  for folder in ["incoming", "segments"] { io.make_folders("backup/{folder}") }
  file_details.make_hard_link("ix/manifest", "backup/manifest")
  for name in io.list_names("ix/segments") {
    file_details.make_hard_link("ix/segments/{name}", "backup/segments/{name}")
  }
}

test "resuming a merge in a backup made of hard links doesn't damage the index" with scenarios {
  with_index(() => {
    add([("US1", "alpha beta")])
    add([("US2", "beta gamma")])
    merge_as_far_as("alpha")
    link_backup()
    _ = ok("merge")
    expect run_command("backup merge --steps 1 --step-bytes 1").stdout.ends_with("word \"beta\"\n")
    expect found("beta") == "US1\t1\nUS2\t1\n" and ok("check") == ""
  })
}

table Action | arguments: Str {
  add        | "add -"
  withdraw   | "withdraw US4"
  merge      | "merge --all"
  small_step | "merge --all --steps 1 --step-bytes 1"
  large_step | "merge --all --steps 1 --step-bytes 60"
}

type Step = back_up | in_index(Action) | in_backup(Action)

// Returns the exit code.
fn Action.run_on(self, index: Str) -> Int {
  run_command("{index} {@arguments}", input: line("US2", "beta {index}")).exit_code
}

fn act_on(index: Str, action: Action, other: Path) {
  untouched = everything_in(other)
  expect action.run_on(index) == 0 and everything_in(other) == untouched
  expect run_command("{index} check").exit_code == 0
}

test "no command changes a backup that shares its files, or the other way round" (
  first: Action,
  steps: List<Step>,
) with scenarios {
  set_time_limit(120s)
  with_index(() => {
    add_four_batches()
    link_backup()
    for step in [Step.in_index(first), :back_up] + steps + [:in_backup(:merge), :in_index(:merge)] {
      match step {
        :back_up => link_backup()
        :in_index(action) => act_on("ix", action, "backup")
        :in_backup(action) => act_on("backup", action, "ix")
      }
    }
  })
}

test "whatever fails, a merge whose output is shared keeps its progress" with scenarios {
  with_index(() => {
    add([("US1", "alpha beta ".repeat(500))])
    add([("US2", "beta gamma")])
    merge_as_far_as("alpha")
    link_backup()
    io.sync_tree("backup")
    untouched = everything_in("backup")

    _ = simulate(() => run_command("ix merge --steps 1 --step-bytes 1"))
    if each(true, false) { power_loss() }
    expect ok("merge").starts_with("resuming 1, 2 into 3 after the word")
    expect found("beta") == "US1\t500\nUS2\t1\n" and io.list_names("ix/segments") == ["3"]
    expect everything_in("backup") == untouched
  })
}

test "a leftover under a merge's number is never written through" with scenarios {
  with_index(() => {
    add_four_batches()
    before = ok("search alpha")
    match each("hard", "symbolic", "dangling") {
      "hard" => file_details.make_hard_link("ix/segments/1", "ix/segments/5")
      "symbolic" => file_details.make_symlink("1", "ix/segments/5")
      else => file_details.make_symlink("9", "ix/segments/5")
    }

    expect ok("merge") == "merged 1, 2, 3, 4 into 5\n" and ok("search alpha") == before
  })
}

test "a manifest from before a merge doesn't get the merged segment removed" with scenarios {
  with_index(() => {
    add_four_batches()
    older = io.read("ix/manifest")
    _ = ok("merge")
    latest = io.read("ix/manifest")

    io.save("ix/manifest", older)
    expect refusal("ix merge").starts_with("ix/segments/1 is damaged or missing")
    io.save("ix/manifest", latest)
    expect found("gamma delta") == "US7\t1\n"
  })
}

test "no command changes an index whose manifest lists a segment that isn't there" (
  earlier: List<Action>,
  later: List<Action>,
  attempt: Action,
) with scenarios {
  set_time_limit(120s)
  with_index(() => {
    add_four_batches()
    for action in earlier { expect action.run_on("ix") == 0 }
    older = io.read("ix/manifest")

    // Whatever came before, these replace every segment.
    for action in later + [:merge, :add, :merge] { expect action.run_on("ix") == 0 }
    io.save("ix/manifest", older)
    untouched = everything_in("ix")
    expect attempt.run_on("ix") == 2 and everything_in("ix") == untouched
  })
}

test "an index still works after a backup has left out its empty folders" with scenarios {
  with_index(() => {
    io.remove("ix/incoming")
    io.remove("ix/segments")
    _ = ok(each("create", "status", "check", "merge"))
    expect add([("US1", "gear")]) == "1 new, 0 amended\n" and found("gear") == "US1\t1\n"

    // Once its last document has gone, an index has no segments again.
    _ = ok("withdraw US1")
    _ = ok("merge")
    io.remove("ix/segments")
    expect ok("withdraw US1") == ""
  })
}
