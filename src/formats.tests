// The format's number, which is in the manifest's first line.
import server/scenarios { read_file_bytes, write_file }
import ./commands { add_four_batches, refusal, with_index }

fn saved_manifest() -> List<u8> {
  read_file_bytes("ix/manifest") else panic("the index has a manifest")
}

fn renumber(manifest: [u8], number: Str) -> List<u8> {
  concat(["patents index {number}\n", manifest.cut('\n').1 else panic("it has a first line")])
}

test "an index in an unknown format isn't called damaged, and is left as it is" with scenarios {
  with_index(() => {
    add_four_batches()
    newer = each(renumber(saved_manifest(), "99"), copy "patents index 99\n".bytes)
    write_file("ix/manifest", newer)
    command = each("status", "create", "search gear", "withdraw US1", "merge")
    expect refusal("ix {command}") == "ix: the index has format 99, which this program can't read"
    expect saved_manifest() == newer
  })
}
