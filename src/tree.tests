import io
import system { FakeDisk }

with Fs, Disk, FileInfo, FileControl = FakeDisk.new()

type Entry = (List<u8>, List<u8>)

fn sorted_entries(keys: [u8]) -> List<Entry> {
  var unique = keys.sorted()
  unique.dedup()
  unique.map(key => (List.filled(1 + key % 5, key), List.filled(key % 7, key)))
}

fn write(name: Path, entries: [Entry], block_size: Size) -> Root {
  var writer = Writer(io.open_to_write(name), block_size: block_size)
  for (key, value) in entries { writer.add(key, value) }
  writer.finish()
}

fn rest_of(take cursor: Cursor) -> List<Entry> {
  var entries = List<Entry>()
  while cursor.key() is some(key) {
    entries.push((copy key, copy cursor.value()))
    cursor.next()
  }

  entries
}

fn read_all(tree: Tree) -> List<Entry> { rest_of(tree.cursor_at([])) }

test "a tree reads back from any key" (keys: List<u8>, from: List<u8>, block_size: u8) {
  entries = sorted_entries(keys)
  root = write("tree", entries, block_size % 40)
  tree = Tree(io.open("tree"), root)
  expect root.file_size() == io.read("tree").size
  expect read_all(tree) == entries
  expect rest_of(tree.cursor_at(from)) == entries.filter(entry => entry.0 >= from)
}

test "a seek goes forward and never back" (keys: List<u8>, targets: List<u8>, block_size: u8) {
  entries = sorted_entries(keys)
  root = write("tree", entries, block_size % 40)
  tree = Tree(io.open("tree"), root)
  var cursor = tree.cursor_at([]), furthest: u8 = 0
  for target in targets {
    cursor.seek([target])
    furthest = max(furthest, target)
    expected = entries.first_where(entry => entry.0[0] >= furthest)
    expect cursor.key().map(key => copy key) == expected.map(entry => copy entry.0)
  }
}

test "pauses and leftover bytes don't change the file" (keys: List<u8>, block_size: u8) {
  entries = sorted_entries(keys)
  var draft = Draft {}
  for (key, value) in entries {
    var writer = Writer(io.open_to_write("paused"), draft, block_size % 40)
    writer.add(key, value)
    draft = writer.pause()
    io.open_to_write("paused").add("what a killed run left")
  }

  var writer = Writer(io.open_to_write("paused"), draft, block_size % 40)
  expect writer.finish() == write("whole", entries, block_size % 40)
  expect io.read("paused") == io.read("whole")
}

test "a file that's shorter than its draft is damaged" {
  expect Writer(io.open_to_write("tree"), Draft { size: 1 }) fails Damaged { .. }
}

test "any changed byte or missing end is noticed" {
  root = write("tree", sorted_entries([1, 2, 3, 4, 5, 6, 7, 8]), 12)
  var bytes = io.read("tree")
  at = each(0..bytes.size)
  if each(true, false) { bytes[at] ^= 1 } else { bytes.truncate(at) }
  io.save("tree", bytes)
  expect read_all(Tree(io.open("tree"), root)) fails Damaged { file: "tree" }
  expect Tree(io.open("tree"), root).verify() fails Damaged { file: "tree" }
}
