// Commands that are running when a backup is put in the index's place.
import file_details
import io
import sim
import server/scenarios { CommandResult, run_command }
import ./commands { add, end_feed, everything_in, found, line, ok, start_feed, with_index }

const replaced =
  "patents: ix: the index was replaced while this command ran, and the new one wasn't changed\n"

// Copies a tree as `cp -a from/. to` does, which writes over any file that's there.
fn copy_tree(from: Path, to: Path) {
  io.make_folders(to)
  (source, target) = (io.Folder.open_to_read(from), io.Folder.open_to_edit(to))
  for entry in source.walk(_ => true) {
    if entry.stat.kind is :folder {
      target.make_folders(entry.name)
    } else {
      file = target.open_to_write(entry.name)
      file.resize(0)
      file.add(source.read(entry.name))
    }
  }
}

test "a batch that's being read doesn't ruin a backup from during another" with scenarios {
  with_index(() => {
    add([("US1", "heat sink")])
    earlier = start_feed(line("US2", "fan"))
    copy_tree("ix", "backup")
    expect end_feed(earlier).exit_code == 0

    later = start_feed(line("US1", "copper heat sink"))
    io.rename("ix", "old")
    copy_tree("backup", "ix")
    expect end_feed(later) == CommandResult { exit_code: 2, stderr: replaced }
    expect found("heat sink") == "US1\t1\n" and found("copper") == "" and ok("check") == ""
  })
}

// What becomes of ix before the backup is copied there. The last three keep the folder itself,
// and take its lock, as `flock ix` does.
type Restore = moved | removed | relinked | emptied | files_removed | overwritten

// Returns false if it would have to wait.
fn Restore.carry_out(self) -> Bool {
  _lock: io.Lock? = if self is :emptied | :files_removed | :overwritten {
    io.lock("ix/", 0s) catch io.Error { reason: :busy, .. } { return false }
  } else {
    none
  }

  match self {
    :moved => io.rename("ix", "old")
    :removed => io.remove_tree("ix")
    :relinked => {
      io.remove("ix")
      link_to("new")
    }
    :emptied => for name in io.list_names("ix") { io.remove_tree("ix/{name}") }
    :files_removed => {
      folder = io.Folder.open_to_edit("ix")
      for entry in folder.walk(_ => true) {
        if entry.stat.kind is :file { folder.remove(entry.name) }
      }
    }
    :overwritten => {}
  }

  copy_tree("backup", "ix")
  true
}

// Copying over an index leaves its other files there. Nor can it stop a write that's about to be
// made, which here lands past the end of the paused output, where the next merge cuts it off.
fn Restore.restored_files(self) -> Map<Text, List<u8>> {
  now = committed_files("ix")
  if self is not :overwritten { return now }
  var restored = Map<Text, List<u8>>()
  for name, saved in committed_files("backup") {
    restored[name] = now[name]
    if name == "segments/3" { restored[name].truncate(saved.size) }
  }

  restored
}

// Returns an index's files, apart from those of unfinished batches.
fn committed_files(index: Path) -> Map<Text, List<u8>> {
  var files = Map<Text, List<u8>>()
  for name, entry in everything_in(index) {
    if entry is some(contents) and not name.starts_with("incoming/") { files[name] = contents }
  }

  files
}

fn link_to(folder: Path) {
  io.make_folders(folder)
  file_details.make_symlink(folder, "ix")
}

fn start_from(source: Path, is_link: Bool) {
  for name in ["ix", "old", "new"] { io.remove_tree("./{name}") }
  if is_link { link_to("old") }
  copy_tree(source, "ix")
}

// Makes current/, and an earlier backup/ that has part of a batch, and may have the same merge.
fn make_two_indexes(shares_merge: Bool) {
  add([("US1", "alpha beta ".repeat(500)), ("US2", "beta")])
  add([("US3", "beta gamma ".repeat(500))])
  if shares_merge { _ = ok("merge --all --steps 1 --step-bytes 1") }
  feed = start_feed(line("US4", "beta"))
  copy_tree("ix", "backup")
  expect end_feed(feed).exit_code == 0
  copy_tree("ix", "current")
}

// Restores the backup before each of the command's file operations in turn.
fn restore_during(command: Str, input: Str, restore: Restore) {
  start_from("backup", false)
  on_backup = (run_command("ix {command}", input: input), committed_files("ix"))
  start_from("current", false)
  on_current = (run_command("ix {command}", input: input), committed_files("ix"))
  expect on_backup.0.exit_code == 0 and on_current.0.exit_code == 0

  var operation = 0
  loop {
    operation += 1
    start_from("current", restore is :relinked)
    (result, paused) = sim.pause_at_file_operation(
      operation,
      1m,
      () => run_command("ix {command}", input: input),
      _ => (committed_files("ix") == on_current.1, restore.carry_out()),
    )

    (was_committed, was_restored) = paused else return
    if not was_restored { continue }

    // A merge also reports what it did before the restore.
    stdout = if command.starts_with("merge") { on_backup.0.stdout } else { result.stdout }
    if (CommandResult { ..result, stdout }, committed_files("ix")) == on_backup { continue }

    // It didn't take effect in the restored index, so it has to have left that alone.
    expect restore.restored_files() == committed_files("backup")
    if restore is :moved | :removed | :relinked {
      expect io.list_names("ix/incoming") == io.list_names("backup/incoming")
    }

    expect (result.exit_code, result.stderr) == (2, Text(replaced))
      or (was_committed and result == on_current.0)
  }
}

test "a change goes whole into a restored index, or leaves it alone and says so" with scenarios {
  set_time_limit(120s)
  with_index(() => {
    make_two_indexes(true)
    (command, input) = each(
      ("add -", line("US1", "copper")),
      ("add -", line("US1", date: "2001-01-01")),
      ("withdraw US2", Text("")),
      ("create", Text("")),
    )
    restore_during(command, input, each(Restore.all))
  })
}

test "a merge goes whole into a restored index, or leaves it alone and says so" with scenarios {
  set_time_limit(120s)
  with_index(() => {
    make_two_indexes(each(true, false))
    restore_during("merge --all --step-bytes 6000", "", each(Restore.all))
  })
}

test "a reader answers from one index or the other, or says that it was replaced" with scenarios {
  set_time_limit(120s)
  with_index(() => {
    make_two_indexes(true)
    command = each("search 'beta gamma' --count", "show US2", "status", "check")
    restore_during(command, "", each(Restore.moved, :removed, :relinked))
  })
}

test "a command that meets the gap in a restore says so, and makes no folder there" with scenarios {
  set_time_limit(120s)
  with_index(() => {
    add([("US1", "gear")])
    command = each("add -", "withdraw US1", "merge")
    (result, _) = sim.pause_at_file_operation(
      each(1..=15),
      1m,
      () => run_command("ix {command}", input: line("US2", "cog")),
      _ => io.rename("ix", "old"),
    )

    expect result.exit_code == 2 and not io.exists("ix")
    expect result.stderr == replaced or result.stderr.starts_with("patents: ix isn't an index")
  })
}
