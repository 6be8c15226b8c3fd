// An index's files that have a second name, in a copy by `cp -al` or as a leftover. No command may
// write through one name to the other.
import file_details
import io
import server/scenarios { power_loss, run_command }
import ./commands {
  Action, add, add_four_batches, contents_of, everything_in, found, line, merge_as_far_as, ok,
  with_index,
}

// Copies ix/ to linked/ as `cp -al` does, with a hard link for each file.
fn link_copy() {
  io.remove_tree("linked")
  for folder in ["incoming", "segments"] { io.make_folders("linked/{folder}") }
  file_details.make_hard_link("ix/manifest", "linked/manifest")
  for name in io.list_names("ix/segments") {
    file_details.make_hard_link("ix/segments/{name}", "linked/segments/{name}")
  }
}

test "resuming a merge in a hard-linked copy doesn't damage the index" with scenarios {
  with_index(() => {
    add([("US1", "alpha beta")])
    add([("US2", "beta gamma")])
    merge_as_far_as("alpha")
    link_copy()
    _ = ok("merge")
    expect run_command("linked merge --steps 1 --step-bytes 1").stdout.ends_with("word \"beta\"\n")
    expect found("beta") == "US1\t1\nUS2\t1\n" and ok("check") == ""
  })
}

type Step = link | in_index(Action) | in_copy(Action)

fn act_on(index: Str, action: Action, other: Path) {
  untouched = everything_in(other)
  expect action.run_on(index) == 0 and everything_in(other) == untouched
  expect run_command("{index} check").exit_code == 0
}

test "no command changes a copy that shares its files, or the other way round" (
  first: Action,
  steps: List<Step>,
) with scenarios {
  set_time_limit(120s)
  with_index(() => {
    add_four_batches()
    link_copy()
    for step in [Step.in_index(first), :link] + steps + [:in_copy(:merge), :in_index(:merge)] {
      match step {
        :link => link_copy()
        :in_index(action) => act_on("ix", action, "linked")
        :in_copy(action) => act_on("linked", action, "ix")
      }
    }
  })
}

test "whatever fails, a merge whose output is shared keeps its progress" with scenarios {
  with_index(() => {
    add([("US1", "alpha beta ".repeat(500))])
    add([("US2", "beta gamma")])
    merge_as_far_as("alpha")
    link_copy()
    io.sync_tree("linked")
    untouched = everything_in("linked")

    _ = simulate(() => run_command("ix merge --steps 1 --step-bytes 1"))
    if each(true, false) { power_loss() }
    expect ok("merge").starts_with("resuming 1, 2 into 3 after the word")
    expect found("beta") == "US1\t500\nUS2\t1\n" and io.list_names("ix/segments") == ["3"]
    expect everything_in("linked") == untouched
  })
}

test "a leftover under a merge's number is never written through" with scenarios {
  with_index(() => {
    add_four_batches()
    before = ok("search alpha")
    match each("hard", "symbolic", "dangling") {
      "hard" => file_details.make_hard_link("ix/segments/1", "ix/segments/5")
      "symbolic" => file_details.make_symlink("1", "ix/segments/5")
      else => file_details.make_symlink("9", "ix/segments/5")
    }

    expect ok("merge") == "merged 1, 2, 3, 4 into 5\n" and ok("search alpha") == before
  })
}

// A power cut during a batch's rename can leave its file under both names.
test "a leftover batch that's also a live segment is never written over" with scenarios {
  with_index(() => {
    add_four_batches()
    file_details.make_hard_link("ix/segments/4", "ix/incoming/batch")
    segment = contents_of("ix/segments/4")
    (batch, exit_code) = each((line("US9", "gear"), 0), (Text(""), 0), (Text("wrong"), 2))
    expect run_command("ix add -", input: batch).exit_code == exit_code
    expect contents_of("ix/segments/4") == segment and ok("check") == ""
    expect found("gamma delta") == "US7\t1\n"
  })
}
