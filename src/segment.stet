// What a segment holds. It's one tree, whose documents are numbered from 0, in four sections:
//
//     section  key                                     value
//     texts    document                                its text
//     names    document                                its id
//     ids      id                                      the last document that has it
//     words    word, 0, last document in the chunk     a chunk of the word's postings
//
// A posting says where a word occurs in one document. It's the gap from the chunk's previous
// document, the gaps between the word's positions, and a 0, all as varints. Positions count words
// from 1, so they have no 0 among them. A chunk is about a block long, which lets a search skip
// most of a common word's postings, and a merge copy them a block at a time.
import leb128
import ./tree { Tree, read_size }

// A key starts with its section's number, so the sections are written in this order.
pub type Section = texts | names | ids | words

const number_size = 8

fn named_key(section: Section, name: [u8]) -> List<u8> { concat([[u8(Int(section))], name]) }

fn numbered_key(section: Section, document: Size) -> List<u8> {
  named_key(section, u64(document).be_bytes())
}

fn chunk_key(word: [u8], document: Size) -> List<u8> {
  concat([[u8(Int(Section.words))], word, [0], u64(document).be_bytes()])
}

// Returns a key between those of `name` and of the next id or word, as neither can have a 0 in it.
fn key_after(section: Section, name: [u8]) -> List<u8> { named_key(section, concat([name, [1]])) }

// Returns the rest of the cursor's key, or none if the cursor is past the section.
inline fn name_in(cursor: tree.Cursor, section: Section) -> [u8]? {
  from cursor

  key = try cursor.key()
  if key[0] == u8(Int(section)) { key[1..] } else { none }
}

pub type Writer { pub tree: tree.Writer, chunk: List<u8> = [], last_document: Size = 0 }

pub fn Writer.new(take tree: tree.Writer) -> Writer { Writer { tree } }

// Adds a document's entry to the texts or the names.
pub fn Writer.add_field(edit self, section: Section, document: Size, value: [u8]) {
  @tree.add(numbered_key(section, document), value)
}

pub fn Writer.add_id(edit self, id: [u8], document: Size) {
  @tree.add(named_key(:ids, id), u64(document).be_bytes())
}

// Adds a word's next document. `positions` are encoded, without their final 0.
pub fn Writer.add_posting(edit self, word: [u8], document: Size, positions: [u8]) {
  leb128.put(edit @chunk, u64(document - @last_document))
  @chunk.extend(positions)
  @chunk.push(0)
  @last_document = document
  if @chunk.size >= @tree.block_size { @end_chunk(word) }
}

// This has to follow each word's last posting.
pub fn Writer.end_chunk(edit self, word: [u8]) {
  if @chunk.is_empty() { return }
  @tree.add(chunk_key(word, @last_document), @chunk)
  @chunk.clear()
  @last_document = 0
}

// Reads the texts or the names of documents, which have to be asked for in rising order.
pub type Fields { cursor: tree.Cursor, section: Section }

pub fn Fields.new(segment: Tree, section: Section, first: Size = 0) -> Fields {
  Fields { cursor: segment.cursor_at(numbered_key(section, first)), section }
}

pub fn Fields.read(edit self, document: Size) -> Text {
  key = numbered_key(@section, document)
  @cursor.seek(key)
  if @cursor.key() != key[..] { panic("every document has a text and a name") }
  @cursor.value().utf8() else panic("texts and ids are UTF-8")
}

// Goes through a segment's ids in order.
pub type Ids { cursor: tree.Cursor }

// Starts at the first id after `after`.
pub fn Ids.new(segment: Tree, after: [u8] = []) -> Ids {
  from segment

  Ids { cursor: segment.cursor_at(key_after(:ids, after)) }
}

pub fn Ids.id(self) -> [u8]? { name_in(@cursor, :ids) }
pub fn Ids.document(self) -> Size { Int(@cursor.value().load_be64(0)) }
pub fn Ids.next(edit self) { @cursor.next() }

// Returns the document that has this id. Ids have to be asked for in rising order.
pub fn Ids.find(edit self, id: [u8]) -> Size? {
  @cursor.seek(named_key(:ids, id))
  if @id() == id { @document() } else { none }
}

// One posting's document, and where in its chunk its positions are.
pub type Posting { pub readonly document: Size = 0, start: Size = 0, next: Size = 0 }

pub fn Posting.before_first() -> Posting { Posting {} }

// Moves to the chunk's next posting, or returns false if there's none.
pub inline fn Posting.advance(edit self, chunk: [u8]) -> Bool {
  if @next == chunk.size { return false }
  var at: Int = @next
  @document += read_size(chunk, edit at)
  @start = at
  @next = at + chunk[at..].find_or_end(0) + 1
  true
}

pub inline fn Posting.positions(self, chunk: [u8]) -> [u8] {
  from chunk

  chunk[@start..@next - 1]
}

// Goes through a segment's postings, in order of word and then of document.
pub type Postings { cursor: tree.Cursor, posting: Posting = Posting {} }

// Starts at the first posting of `word`, or of the next word if the segment doesn't have that one.
pub fn Postings.at(segment: Tree, word: [u8]) -> Postings {
  from segment

  var postings = Postings { cursor: segment.cursor_at(chunk_key(word, 0)) }
  postings.enter_chunk()
  postings
}

pub fn Postings.after(segment: Tree, word: [u8]) -> Postings {
  from segment

  var postings = Postings { cursor: segment.cursor_at(key_after(:words, word)) }
  postings.enter_chunk()
  postings
}

fn Postings.enter_chunk(edit self) {
  @posting = Posting {}
  if @word() is not none and not @posting.advance(@cursor.value()) { panic("no chunk is empty") }
}

// Returns none after the segment's last posting.
pub inline fn Postings.word(self) -> [u8]? {
  name = try name_in(@cursor, :words)
  name[..name.size - number_size - 1]
}

pub inline fn Postings.document(self) -> Size { @posting.document }
pub inline fn Postings.positions(self) -> [u8] { @posting.positions(@cursor.value()) }

pub fn Postings.read_positions(self, edit into: List<Size>) {
  encoded = @positions()
  into.clear()
  var at = 0, position: Size = 0
  while at < encoded.size {
    position += read_size(encoded, edit at)
    into.push(position)
  }
}

pub inline fn Postings.next(edit self) {
  if @posting.advance(@cursor.value()) { return }
  @cursor.next()
  @enter_chunk()
}

// Moves to the first document from `first` on that has `word`, and returns it. The cursor has to
// have started at that word.
pub fn Postings.seek(edit self, word: [u8], first: Size) -> Size? {
  claim if succeeds and result is some(document) { document >= first and @document() == document }

  key = try @cursor.key()
  if Int(key.load_be64(key.size - number_size)) < first {
    @cursor.seek(chunk_key(word, first))
    @enter_chunk()
  }

  if @word() != word { return none }
  while @document() < first { @next() }
  @document()
}
