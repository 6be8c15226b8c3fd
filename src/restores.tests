// Commands that are running when a backup is put in the index's place.
import io
import tasks
import server/scenarios { CommandResult, HostProcess, start_command }
import ./commands { add, found, line, ok, with_index }

const replaced =
  "patents: ix: the index was replaced while this command ran, and the new one wasn't changed\n"

// Copies a tree as `cp -a from/. to` does, which writes over any file that's there.
fn copy_tree(from: Path, to: Path) {
  io.make_folders(to)
  (source, target) = (io.Folder.open_to_read(from), io.Folder.open_to_edit(to))
  for entry in source.walk(_ => true) {
    if entry.stat.kind is :folder {
      target.make_folders(entry.name)
    } else {
      file = target.open_to_write(entry.name)
      file.resize(0)
      file.add(source.read(entry.name))
    }
  }
}

// Starts an `add` that has read these lines, and is waiting for more.
fn start_feed(lines: Str) -> HostProcess {
  feed = start_command("ix add -")
  feed.type_text(lines)
  _ = tasks.sleep(1s)
  feed
}

fn end_feed(feed: HostProcess) -> CommandResult {
  feed.close_input()
  exit_code = feed.wait_for_exit(1m) else panic("it ends with its input")
  CommandResult { exit_code, stdout: feed.stdout(), stderr: feed.stderr() }
}

test "a batch that's being read doesn't ruin a backup from during another" with scenarios {
  with_index(() => {
    add([("US1", "heat sink")])
    earlier = start_feed(line("US2", "fan"))
    copy_tree("ix", "backup")
    expect end_feed(earlier).exit_code == 0

    later = start_feed(line("US1", "copper heat sink"))
    io.rename("ix", "old")
    copy_tree("backup", "ix")
    expect end_feed(later) == CommandResult { exit_code: 2, stderr: replaced }
    expect found("heat sink") == "US1\t1\n" and found("copper") == "" and ok("check") == ""
  })
}
