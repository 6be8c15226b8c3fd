// Tests what the proofs about ids take on trust (`files_agree` in specs.stet). copier.tests has the
// part about a merge's output.
import system { FakeDisk }
import ./builder { Builder, Built, Document }
import ./segment { Fields }
import ./segment_files

with Fs, Disk, FileInfo, FileControl = FakeDisk.new()

// Some begin others, differ only in case, or have bytes above 127.
table Sample | id: Str {
  short      | "US1"
  longer     | "US10"
  spaced     | "US1 A"
  lower      | "us1"
  other      | "US2"
  han        | "特許"
}

fn write_ids(filed: [Sample], block_size: u8) -> Built {
  io.make_folders("ix/segments")
  file = io.open_to_write("ix/segments/1")
  var builder = Builder(tree.Writer(file, block_size: block_size % 64), :spelled_out)
  for sample in filed { builder.add(Document { id: sample.id, text: "US1 us2" }) }

  builder.finish()
}

test "a batch's segment has the ids that the batch reports" (filed: List<Sample>, block_size: u8) {
  written = write_ids(filed, block_size)
  expect written.ids == filed.map(sample => Text(sample.id))

  opened = segment_files.open_tree(io.Folder.open_to_read("ix/segments"), 1, written.root)
  var stored = Fields(opened, :names)
  for document, id in written.ids { expect stored.read(document) == id }
}

test "a lookup finds just the last document with each id" (
  filed: List<Sample>,
  sought: List<Sample>,
  block_size: u8,
) {
  var expected = Map<Text, Size>()
  for document, sample in filed {
    if sought.has(sample) { expected[sample.id] = document }
  }

  ids = sought.map(sample => Text(sample.id)).sorted()
  written = write_ids(filed, block_size)
  expect find_in_segment(io.Folder.open_to_read("ix/segments"), 1, written.root, ids) == expected
}
