// Indexes that have been copied or restored.
import file_details
import io
import server/scenarios { run_command }
import ./commands { add, found, merge_as_far_as, ok, with_index }

// Copies ix/ to backup/ as `cp -al` does, with a hard link for each file.
fn link_backup() {
  for folder in ["incoming", "segments"] { io.make_folders("backup/{folder}") }
  file_details.make_hard_link("ix/manifest", "backup/manifest")
  for name in io.list_names("ix/segments") {
    file_details.make_hard_link("ix/segments/{name}", "backup/segments/{name}")
  }
}

test "resuming a merge in a backup made of hard links doesn't damage the index" with scenarios {
  with_index(() => {
    add([("US1", "alpha beta")])
    add([("US2", "beta gamma")])
    merge_as_far_as("alpha")
    link_backup()
    _ = ok("merge")
    expect run_command("backup merge --steps 1 --step-bytes 1").stdout.ends_with("word \"beta\"\n")
    expect found("beta") == "US1\t1\nUS2\t1\n" and ok("check") == ""
  })
}
