// The format's number, which is in the manifest's first line.
import io
import server/scenarios { read_file_bytes, write_file }
import ./commands { add_four_batches, lines_of, refusal, with_index }

fn saved_manifest() -> List<u8> {
  read_file_bytes("ix/manifest") else panic("the index has a manifest")
}

fn renumber(manifest: [u8], number: Str) -> List<u8> {
  concat(["patents index {number}\n", manifest.cut('\n').1 else panic("it has a first line")])
}

test "an index in an unknown format isn't called damaged, and is left as it is" with scenarios {
  with_index(() => {
    add_four_batches()
    newer = each(renumber(saved_manifest(), "99"), copy "patents index 99\n".bytes)
    write_file("ix/manifest", newer)
    command = each("status", "create", "search gear", "withdraw US1", "merge")
    expect refusal("ix {command}") == "ix: the index has format 99, which this program can't read"
    expect saved_manifest() == newer
  })
}

// Returns the name of everything in ix/, with each file's contents.
fn everything() -> List<(Text, List<u8>?)> {
  io.walk("ix", _ => true).map(entry => (entry.name, read_file_bytes("ix/{entry.name}")))
}

// A later format may keep anything after its first line, and needn't have today's folders.
test "no command touches an index of any unknown format, whatever it holds" (
  number: u64,
  rest: List<u8>,
  has_folders: Bool,
) with scenarios {
  with_index(() => {
    unknown = if number is 1 | 2 { "{number}{"0".repeat(30)}" } else { "{number}" }
    write_file("ix/manifest", concat(["patents index {unknown}\n", rest]))
    if has_folders {
      for name in ["incoming/batch", "segments/1", "segments/spare"] {
        write_file("ix/{name}", "x")
      }
    } else {
      for name in ["incoming", "segments"] { io.remove("ix/{name}") }
    }

    untouched = everything()
    for (command, input) in [
      ("add -", lines_of([("US1", "gear")])),
      ("add -", ""),
      ("add -", "wrong"),
      ("create", ""),
      ("withdraw US1", ""),
      ("search gear", ""),
      ("search ...", ""),
      ("show US1", ""),
      ("merge", ""),
      ("status", ""),
      ("check", ""),
    ] {
      message = refusal("ix {command}", input)
      expect everything() == untouched
      expect message == "ix: the index has format {unknown}, which this program can't read"
    }
  })
}

test "a first line that gives no format's number is damage" with scenarios {
  with_index(() => {
    write_file("ix/manifest", renumber(saved_manifest(), each("", "x", "9 9", "-1", "\u{1b}9")))
    expect refusal("ix status") == "ix/manifest is damaged or missing"
  })
}
