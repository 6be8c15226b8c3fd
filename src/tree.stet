// A file of entries sorted by key, which is written once, from front to back, as a B-tree.
//
// A block is a run of entries, each a length-prefixed key and a length-prefixed value. Above the
// leaves, an entry has the last key of a block below, and that block's Address. An Address includes
// a checksum, so the Root vouches for every byte of the file. Whoever writes a tree keeps its Root.
import crc
import cursor { put_length_prefixed }
import io
import leb128
import ./damage { Damaged }

pub const usual_block_size = 4096
const buffer_size = 1 << 20

pub data Address { at: Size, size: Size, checksum: u32 }

// The root is the last block in the file. A height of 0 means that it's a leaf.
pub data Root { address: Address, height: Size }

pub fn Root.file_size(self) -> Size { @address.at + @address.size }

// A block that's still being filled.
pub data OpenBlock { entries: List<u8> = [], count: Size = 0, last_key: List<u8> = [] }

// All that a Writer needs to carry on with a file: how much of it is written, and the open block
// at each height, starting with the leaf.
pub data Draft { size: Size = 0, open: List<OpenBlock> = [] }

// Something other than a Writer has resized or removed the file that it's writing.
pub data Disturbed {}

pub type Writer {
  file: io.File,
  pub readonly block_size: Size,
  draft: Draft,
  buffer: List<u8> = [],  // The last bytes that `draft.size` counts, which aren't in the file yet.
}

// Starts a tree, or carries on from a draft. Whatever the file has beyond the draft is cut off.
pub fn Writer.new(
  take file: io.File,
  take draft: Draft = Draft {},
  block_size: Size = usual_block_size,
) -> Writer {
  if file.size() < draft.size { fail Damaged { file: file.name } }
  file.resize(draft.size)
  if draft.open.is_empty() { draft.open.push(OpenBlock {}) }
  Writer { file, block_size, draft }
}

// Adds an entry, whose key has to come after all the earlier ones.
pub fn Writer.add(edit self, key: [u8], value: [u8]) {
  if key <= @draft.open[0].last_key[..] { panic("a tree's keys are added in rising order") }
  @add_at(0, key, value)
  if @buffer.size >= buffer_size { @flush() }
}

fn Writer.add_at(edit self, height: Size, key: [u8], value: [u8]) {
  if height == @draft.open.size { @draft.open.push(OpenBlock {}) }
  edit block = @draft.open[height]
  put_length_prefixed(edit block.entries, key)
  put_length_prefixed(edit block.entries, value)
  block.count += 1
  block.last_key.clear()
  block.last_key.extend(key)

  // With only one entry in a block above the leaves, a long key would add levels forever.
  if block.entries.size >= @block_size and (height == 0 or block.count >= 2) { @pass_up(height) }
}

fn Writer.pass_up(edit self, height: Size) {
  address = @close(height)
  var value = List<u8>()
  leb128.put(edit value, u64(address.at))
  leb128.put(edit value, u64(address.size))
  value.put_le32(address.checksum)
  @add_at(height + 1, @draft.open[height].last_key, value)
}

fn Writer.close(edit self, height: Size) -> Address {
  edit block = @draft.open[height]
  checksum = crc.crc32c(0, block.entries)
  address = Address { at: @draft.size, size: block.entries.size, checksum }
  @buffer.extend(block.entries)
  @draft.size += address.size
  block.entries.clear()
  block.count = 0
  address
}

fn Writer.flush(edit self) {
  flushed = @draft.size - @buffer.size
  if @file.size() != flushed { fail Disturbed {} }
  @file.write_at(flushed, @buffer)
  @buffer.clear()
}

// A sync fails if the file has been removed.
fn Writer.sync(self) {
  @file.sync() catch io.Error { reason: :missing, .. } { fail Disturbed {} }
}

// Makes the work so far durable, and returns the draft from which another Writer can carry on.
pub fn Writer.pause(edit self) -> Draft {
  claim if succeeds { io.File.sync returned _ }
  claim after io.File.write_at(_, _, _) returned _ { io.File.sync called }

  @flush()
  @sync()
  @draft
}

// Completes the tree, and makes it durable.
pub fn Writer.finish(edit self) -> Root {
  claim if succeeds { io.File.sync returned _ }
  claim after io.File.write_at(_, _, _) returned _ { io.File.sync called }

  var height: Size = 0
  while height + 1 < @draft.open.size {
    if @draft.open[height].count > 0 { @pass_up(height) }
    height += 1
  }

  root = Root { address: @close(height), height }
  @flush()
  @sync()
  root
}

// A finished tree, open for reading.
pub type Tree { file: io.File, root: Root }

pub fn Tree.new(take file: io.File, root: Root) -> Tree { Tree { file, root } }

pub fn Tree.damaged(self) -> Damaged { Damaged { file: @file.name } }

// Reads the whole file, and fails unless every block has the right checksum.
pub fn Tree.verify(self) {
  var cursor = @cursor_at([])
  while cursor.key() is not none { cursor.next() }
}

// Fails unless the file has this tree's root, which no other tree's file does.
pub fn Tree.verify_root(self) { _ = @read_block(@root.address) }

// A block that has been read, and the place in it of the current entry.
type Block {
  entries: List<u8>,
  key_start: Size = 0,
  key_end: Size = 0,
  value_start: Size = 0,
  value_end: Size = 0,
}

fn Tree.read_block(self, address: Address) -> Block {
  entries = @file.read_exact(address.at, address.size) else fail @damaged()
  if crc.crc32c(0, entries) != address.checksum { fail @damaged() }
  Block { entries }
}

inline fn Block.key(self) -> [u8] { @entries[@key_start..@key_end] }
inline fn Block.value(self) -> [u8] { @entries[@value_start..@value_end] }

// Moves to the next entry, or returns false if there's none.
inline fn Block.advance(edit self) -> Bool {
  if @value_end == @entries.size { return false }
  (@key_start, @key_end) = field_at(@entries, @value_end)
  (@value_start, @value_end) = field_at(@entries, @key_end)
  true
}

inline fn field_at(entries: [u8], from: Size) -> (Size, Size) {
  var at: Int = from
  size = read_size(entries, edit at)
  (at, at + size)
}

// Reads a varint from bytes that have passed their checksum.
pub inline fn read_size(bytes: [u8], edit at: Int) -> Size {
  Int(leb128.read(bytes, edit at) else panic("a block with the right checksum is well formed"))
}

fn Block.child(self) -> Address {
  var from = 0
  at = read_size(@value(), edit from)
  size = read_size(@value(), edit from)
  Address { at, size, checksum: @value().load_le32(from) }
}

// A place in a tree, which only moves forward. `path` leads from the root to the current entry, and
// is empty after the last one.
pub type Cursor { tree: read Tree, path: List<Block> }

// Returns a cursor at the first entry whose key is `key` or later.
pub fn Tree.cursor_at(self, key: [u8]) -> Cursor {
  var cursor = Cursor { tree: self, path: [] }, root = @read_block(@root.address)
  if root.advance() {
    cursor.path.push(root)
    cursor.descend_to(key)
  }

  cursor
}

pub inline fn Cursor.key(self) -> [u8]? { (try @path.last()).key() }

pub inline fn Cursor.value(self) -> [u8] {
  require not @path.is_empty()

  @path[@path.size - 1].value()
}

// Moves to the first entry whose key is `key` or later, unless the cursor is already that far.
pub fn Cursor.seek(edit self, key: [u8]) {
  depth = @path.find_where(block => block.key() < key) else return
  @path.truncate(depth + 1)
  @descend_to(key)
}

pub fn Cursor.next(edit self) {
  while edit @path.last() is some(block) {
    if block.advance() { return @descend_to([]) }
    @path.pop()
  }
}

// Completes the path, leading it to the first key below its last block that's `key` or later.
fn Cursor.descend_to(edit self, key: [u8]) {
  loop {
    edit block = @path[@path.size - 1]
    while block.key() < key {
      // Only the root can run out, since any other block ends with the key that led to it.
      if not block.advance() { return @path.clear() }
    }

    if @path.size > @tree.root.height { return }
    var child = @tree.read_block(@path[@path.size - 1].child())
    if not child.advance() { panic("only a root can be empty") }
    @path.push(child)
  }
}
