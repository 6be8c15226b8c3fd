// The format's number, which is in the manifest's first line.
import io
import tasks
import server/scenarios { CommandResult, run_command, write_file }
import ./commands {
  add, add_four_batches, contents_of, everything_in, found, line, ok, refusal, with_index,
}

fn renumber(manifest: [u8], number: Str) -> List<u8> {
  concat(["patents index {number}\n", manifest.cut('\n').1 else panic("it has a first line")])
}

test "an index in an unknown format isn't called damaged, and is left as it is" with scenarios {
  with_index(() => {
    add_four_batches()
    newer = each(renumber(contents_of("ix/manifest"), "99"), copy "patents index 99\n".bytes)
    write_file("ix/manifest", newer)
    command = each("status", "create", "search gear", "withdraw US1", "merge")
    expect refusal("ix {command}") == "ix: the index has format 99, which this program can't read"
    expect contents_of("ix/manifest") == newer
  })
}

// A later format may keep anything after its first line, and needn't have today's folders.
test "no command touches an index of any unknown format, whatever it holds" (
  number: u64,
  rest: List<u8>,
  has_folders: Bool,
) with scenarios {
  with_index(() => {
    unknown = if number is 1..=4 { "{number}{"0".repeat(30)}" } else { "{number}" }
    write_file("ix/manifest", concat(["patents index {unknown}\n", rest]))
    if has_folders {
      for name in ["incoming/batch", "segments/1", "segments/spare"] {
        write_file("ix/{name}", "x")
      }
    } else {
      for name in ["incoming", "segments"] { io.remove("ix/{name}") }
    }

    untouched = everything_in("ix")
    for (command, input) in [
      ("add -", line("US1", "gear")),
      ("add -", ""),
      ("add -", "wrong"),
      ("create", ""),
      ("withdraw US1", ""),
      ("search gear", ""),
      ("search ...", ""),
      ("show US1", ""),
      ("merge", ""),
      ("status", ""),
      ("check", ""),
    ] {
      message = refusal("ix {command}", input)
      expect everything_in("ix") == untouched
      expect message == "ix: the index has format {unknown}, which this program can't read"
    }
  })
}

test "a first line that gives no format's number is damage" with scenarios {
  with_index(() => {
    write_file(
      "ix/manifest",
      renumber(contents_of("ix/manifest"), each("", "x", "9 9", "-1", "\u{1b}9")),
    )
    expect refusal("ix status") == "ix/manifest is damaged or missing"
  })
}

// What `create` wrote before there was a format 2.
const empty_old_manifest = concat([
  "patents index 1\n",
  [
    0xb8, 0x7e, 0xf8, 0x2b, 0x84, 0x96, 0x61, 0xee, 0x81, 0x5f, 0xe9, 0x51, 0xff, 0x60, 0x60, 0x01,
    0xe0,
  ],
])

test "a new index has format 2, and an old one stays as earlier builds can read it" with scenarios {
  with_index(() => {
    expect contents_of("ix/manifest").starts_with("patents index 2\n")
    write_file("ix/manifest", empty_old_manifest)
    _ = ok(each("create", "merge"))
    expect contents_of("ix/manifest") == empty_old_manifest
  })
}

test "damage that turns one format's number into the other's is reported" with scenarios {
  with_index(() => {
    is_old = each(true, false)
    if is_old { write_file("ix/manifest", empty_old_manifest) }
    add([("KR1", "5㎜ thick")])
    write_file("ix/manifest", renumber(contents_of("ix/manifest"), if is_old { "2" } else { "1" }))
    untouched = everything_in("ix")
    for command in [
      "create", "add -", "withdraw KR1", "search '5 thick'", "show KR1", "merge", "status", "check",
    ] {
      expect refusal("ix {command}", line("KR2", "㎜")) == "ix/manifest is damaged or missing"
      expect everything_in("ix") == untouched
    }
  })
}

test "a batch isn't committed to an old index that was restored while it was read" with scenarios {
  with_index(() => {
    // The batch has been split into words by the time that it waits for this lock.
    var turn: io.Lock? = io.lock("ix/")
    (_, result) = tasks.all(
      () => {
        _ = tasks.sleep(10s)
        write_file("ix/manifest", empty_old_manifest)
        turn = none
      },
      () => run_command("ix add -", input: line("KR1", "5㎜ thick")),
    )

    expect result == CommandResult {
      exit_code: 2,
      stderr: "patents: ix was replaced by an index of another format. Nothing was added\n",
    }

    expect found("thick") == ""
  })
}

test "a batch is committed to an index that got its first dates while it was read" with scenarios {
  with_index(() => {
    add([("US1", "gear")])
    undated = contents_of("ix/manifest")
    _ = ok("add -", line("US1", date: "2001-01-01"))
    dated = contents_of("ix/manifest")
    write_file("ix/manifest", undated)

    var turn: io.Lock? = io.lock("ix/")
    _ = tasks.all(
      () => {
        _ = tasks.sleep(10s)
        write_file("ix/manifest", dated)
        turn = none
      },
      () => add([("US1", "cog")]),
    )

    expect ok("search cog --by-date --count") == "US1\t2001-01-01\t1\n"
  })
}

test "damage to a manifest that holds dates is reported, wherever it is" with scenarios {
  with_index(() => {
    _ = ok("add -", line("US1", "gear", "2001-01-01") + line("US2", "gear", "2002-01-01"))
    intact = contents_of("ix/manifest")
    var damaged = ["1", "2", "3"].map(number => renumber(intact, number))
    for at in "patents index 4\n".size..intact.size {
      damaged.push(intact[..at])
      damaged.push(concat([intact[..at], [intact[at] ^ 1], intact[at + 1..]]))
    }

    for contents in damaged {
      write_file("ix/manifest", contents)
      expect refusal("ix search gear --by-date") == "ix/manifest is damaged or missing"
    }
  })
}
