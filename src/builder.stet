// Turns a batch's texts into a segment. They go to the file as they arrive, and the postings
// are kept in memory until the end.
import ./inverter { Inverted, Inverter }
import ./segment { Posting }
import ./tree
import ./words { Rules }

// An id goes in a column of the output, and in a segment's keys.
pub type Id = Text where is_id(it), "can't be empty or have a control character"

fn is_id(text: Str) -> Bool {
  not text.is_empty() and text.chars.all(c => c is not '\u{0}'..='\u{1f}' | '\u{7f}'..='\u{9f}')
}

pub data Document { id: Id, text: Text }

pub type Builder { writer: segment.Writer, inverter: Inverter, pub readonly ids: List<Text> = [] }

// A durable segment, and the id of each of its documents. An id may be there more than once.
pub data Built { root: tree.Root, ids: List<Text> }

pub fn Builder.new(take tree: tree.Writer, rules: Rules) -> Builder {
  Builder { writer: segment.Writer(tree), inverter: Inverter(rules) }
}

pub fn Builder.add(edit self, take document: Document) {
  number = @ids.size
  @writer.add_field(:texts, number, document.text)
  Document { id, text } = take document
  @ids.push(id)
  @inverter.add(number, text)
}

pub fn Builder.finish(take self) -> Built {
  for number, id in @ids { @writer.add_field(:names, number, id) }
  for id, number in last_documents(@ids) { @writer.add_id(id, number) }

  for inverted in (take @inverter).finish() {
    Inverted { word, chunk } = inverted
    var posting = Posting.before_first()
    while posting.advance(chunk) {
      @writer.add_posting(word, posting.document, posting.positions(chunk))
    }

    @writer.end_chunk(word)
  }

  root = @writer.tree.finish()
  Built { root, ids: @ids }
}

// Returns the last document that has each id, in order of id.
pub fn last_documents(ids: [Text]) -> Map<Text, Size> {
  var last = Map<Text, Size>()
  for number in ids.sorted_indexes((a, b) => a < b) { last[ids[number]] = number }
  last
}
