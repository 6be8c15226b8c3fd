// Turns a batch of documents into a segment. Texts go to the file as they arrive, and the postings
// are kept in memory until the end.
import json { Json }
import leb128
import ./segment { Posting }
import ./tree
import ./words

// An id goes in a column of the output, and in a segment's keys.
pub type Id = Text where is_id(it), "can't be empty or have a control character"

fn is_id(text: Str) -> Bool {
  not text.is_empty() and text.chars.all(c => c is not '\u{0}'..='\u{1f}' | '\u{7f}'..='\u{9f}')
}

pub data Document { id: Id, text: Text }
pub Document is Json

// All of one word's postings so far, as a single chunk that lacks its final 0.
type Occurrences { chunk: List<u8> = [], document: Size = 0, position: Size = 0 }

inline fn Occurrences.add(edit self, document: Size, position: Size) {
  if @chunk.is_empty() or document != @document {
    if not @chunk.is_empty() { @chunk.push(0) }
    leb128.put(edit @chunk, u64(document - @document))
    (@document, @position) = (document, 0)
  }

  leb128.put(edit @chunk, u64(position - @position))
  @position = position
}

pub type Builder {
  writer: segment.Writer,
  ids: List<Text> = [],
  words: Map<List<u8>, Occurrences> = Map(),
}

// A durable segment, and the id of each of its documents. An id may be there more than once.
pub data Batch { root: tree.Root, ids: List<Text> }

pub fn Builder.new(take tree: tree.Writer) -> Builder { Builder { writer: segment.Writer(tree) } }

pub fn Builder.add(edit self, document: Document) {
  number = @ids.size
  @ids.push(document.id)
  @writer.add_field(:texts, number, document.text)
  var position: Size = 0
  words.each(document.text, word => {
    position += 1
    @words.get_or_insert(word, Occurrences {}).add(number, position)
  })
}

pub fn Builder.finish(take self) -> Batch {
  for number, id in @ids { @writer.add_field(:names, number, id) }
  for id, number in last_documents(@ids) { @writer.add_id(id, number) }

  var postings = @words.into_list()
  postings.sort_by(entry => entry.0[..])
  for edit entry in postings {
    word = entry.0[..]
    edit chunk = entry.1.chunk
    chunk.push(0)
    var posting = Posting.before_first()
    while posting.advance(chunk) {
      @writer.add_posting(word, posting.document, posting.positions(chunk))
    }

    @writer.end_chunk(word)
  }

  root = @writer.tree.finish()
  Batch { root, ids: @ids }
}

// Returns the last document that has each id, in order of id.
pub fn last_documents(ids: [Text]) -> Map<Text, Size> {
  var last = Map<Text, Size>()
  for number in ids.sorted_indexes((a, b) => a < b) { last[ids[number]] = number }
  last
}
