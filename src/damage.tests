// Damaged and missing files, as `check` and the other commands report them.
import io
import server/scenarios { CommandResult, remove_file, run_command, write_file }
import ./commands {
  add, add_four_batches, contents_of, line, ok, refusal, segment_numbers, with_index,
}

test "a damaged or missing file is reported, and nothing is removed" with scenarios {
  with_index(() => {
    add_four_batches()
    expect ok("check") == ""
    path = each("ix/segments/2", "ix/manifest")
    var contents = contents_of(path)
    contents[20] ^= 1
    write_file(path, contents)
    command = each("check", "search alpha", "show US7", "withdraw US7", "add -", "merge")
    expect refusal("ix {command}", line("US8", "")).starts_with("{path} is damaged")
    expect segment_numbers() == [1, 2, 3, 4]

    remove_file("ix/segments/2")
    expect refusal("ix search alpha") == "{path} is damaged or missing"
  })
}

test "damage anywhere in a segment is found by check, and never changes an answer" with scenarios {
  set_time_limit(120s)
  with_index(() => {
    // The texts and the postings each fill several blocks, so a search reads only some of the file.
    add([("US1", "alpha beta ".repeat(4200)), ("US2", "beta gamma"), ("US3", "gamma")])
    add([("US3", "gamma delta")])
    commands = ["search 'beta gamma'", "search -c alpha", "search delta", "show US2", "show US3"]
    answers = commands.map(command => CommandResult { stdout: ok(command) })

    path = each("ix/segments/1", "ix/segments/2")
    intact = contents_of(path)
    reported = CommandResult { exit_code: 2, stderr: "patents: {path} is damaged or missing\n" }
    for part in 0..=30 {
      var contents = copy intact
      contents[(intact.size - 1) * part / 30] ^= 1
      write_file(path, contents)
      expect refusal("ix check") == "{path} is damaged"
      for at, command in commands {
        result = run_command("ix {command}")
        expect result == answers[at] or result == reported
      }
    }
  })
}

test "check names every damaged segment, even one that's a good copy of another" with scenarios {
  with_index(() => {
    add_four_batches()
    other = contents_of("ix/segments/2")
    for number in [1, 3, 4] { write_file("ix/segments/{number}", other) }
    expect refusal("ix check").lines() == [
      "ix/segments/1 is damaged",
      "patents: ix/segments/3 is damaged",
      "patents: ix/segments/4 is damaged",
    ]
  })
}

test "check goes on past a missing segment" with scenarios {
  with_index(() => {
    add_four_batches()
    remove_file("ix/segments/1")
    write_file("ix/segments/3", "")
    expect refusal("ix check").lines()
      == ["ix/segments/1 is damaged or missing", "patents: ix/segments/3 is damaged"]
  })
}

test "if segments/ has gone, its segments are named as missing" with scenarios {
  with_index(() => {
    add([("US1", "gear")])
    io.remove_tree("ix/segments")
    expect refusal("ix {each("check", "search gear")}") == "ix/segments/1 is damaged or missing"
  })
}

type Fate = intact | changed | cut_short | missing | unreadable

test "check names just the segments that can't be read, whatever befell each" (fates: [Fate; 4])
    with scenarios {
  with_index(() => {
    add_four_batches()
    var expected = ""
    for at, fate in fates {
      path = "ix/segments/{at + 1}"
      contents = contents_of(path)
      remove_file(path)
      match fate {
        :intact => write_file(path, contents)
        :changed => write_file(path, contents.reversed())
        :cut_short => write_file(path, contents[..contents.size - 1])
        :missing => {}
        :unreadable => io.make_folders("ix/segments/{at + 1}")
      }

      expected += match fate {
        :intact => ""
        :changed | :cut_short => "patents: {path} is damaged\n"
        :missing => "patents: {path} is damaged or missing\n"
        :unreadable => "patents: {path}: it's a folder\n"
      }
    }

    expect run_command("ix check")
      == CommandResult { exit_code: if expected.is_empty() { 0 } else { 2 }, stderr: expected }
  })
}
