// Copies the live documents of a merge's inputs into its output, a step at a time.
//
// Each step finds its place from the saved Stage alone. So a step after a crash runs just as any
// other does, and the output is the same file wherever the steps end.
import ./manifest { Merge, Place, Segment, Stage }
import ./segment { Fields, Ids, Postings, Section, Writer }
import ./tree { Tree }

// `copies` has each document's number in the output, or none if it's left out.
type Input { tree: Tree, copies: List<Size?> }

// The inputs are in the order of `sources`, so a word's postings can be copied input by input.
pub type Copier { sources: List<Place>, inputs: Map<Size, Input> }

pub fn Copier.new<E>(merge: Merge, open: fn(Size, Segment) -> Tree fails E) -> Copier {
  sources = manifest.sources_of(merge.inputs)
  var inputs = Map<Size, Input>()
  for number, source in sources {
    listed = merge.inputs[source.segment]
    edit input = inputs.get_or_insert_by(source.segment, () => Input {
      tree: open(source.segment, listed),
      copies: List<Size?>.filled(listed.documents, none),
    })

    input.copies[source.document] = number
  }

  Copier { sources, inputs }
}

// Reads about `budget` bytes of the inputs, and returns the stage that it reached. It stops only
// between documents, ids or words, and always gets past one.
pub fn Copier.step(self, edit out: Writer, take stage: Stage, budget: Int) -> Stage {
  require budget > 0

  var left = budget
  while left > 0 {
    stage = match stage {
      :texts(first) => {
        next = @copy_fields(edit out, :texts, first, edit left)
        if next < @sources.size { :texts(next) } else { :names(0) }
      }
      :names(first) => {
        next = @copy_fields(edit out, :names, first, edit left)
        if next < @sources.size { :names(next) } else { :ids([]) }
      }
      :ids(last) => @copy_ids(edit out, last, edit left)
      :words(last) => @copy_words(edit out, last, edit left)
      :written(_) => break
    }
  }

  stage
}

// Returns the first document that it didn't get to.
fn Copier.copy_fields(
  self,
  edit out: Writer,
  section: Section,
  first: Size,
  edit left: Int,
) -> Size {
  var next = first
  while left > 0 and @sources.get(next) is some(start) {
    var fields = Fields(@inputs[start.segment].tree, section, start.document)
    while left > 0 and @sources.get(next) is some(source) and source.segment == start.segment {
      value = fields.read(source.document)
      out.add_field(section, next, value)
      left -= value.size + 1
      next += 1
    }
  }

  next
}

fn Copier.copy_ids(self, edit out: Writer, after: [u8], edit left: Int) -> Stage {
  var cursors = List<Ids>(), id = copy after
  for _, input in @inputs { cursors.push(Ids(input.tree, after)) }
  while left > 0 {
    if not set_to_least(edit id, cursors, cursor => cursor.id()) { return :words([]) }
    for at, edit cursor in cursors {
      if cursor.id() != id[..] { continue }

      // Several inputs may have an id, but it's live in at most one.
      if @inputs.value_at(at).copies[cursor.document()] is some(number) { out.add_id(id, number) }
      left -= id.size
      cursor.next()
    }
  }

  :ids(id)
}

fn Copier.copy_words(self, edit out: Writer, after: [u8], edit left: Int) -> Stage {
  var cursors = List<Postings>(), word = copy after
  for _, input in @inputs { cursors.push(Postings.after(input.tree, after)) }
  while left > 0 {
    if not set_to_least(edit word, cursors, cursor => cursor.word()) {
      return :written(out.tree.finish())
    }

    for at, edit cursor in cursors {
      copies = @inputs.value_at(at).copies
      while cursor.word() == word[..] {
        positions = cursor.positions()
        if copies[cursor.document()] is some(number) { out.add_posting(word, number, positions) }
        left -= positions.size + 2
        cursor.next()
      }
    }

    out.end_chunk(word)
    left -= word.size
  }

  :words(word)
}

// Sets `name` to the least id or word that any cursor is at. Returns false if they've all ended.
fn set_to_least<T: Any>(edit name: List<u8>, cursors: [T], name_of: fn(T) -> [u8]?) -> Bool {
  var is_found = false
  for cursor in cursors {
    if name_of(cursor) is some(other) and (not is_found or other < name[..]) {
      name.clear()
      name.extend(other)
      is_found = true
    }
  }

  is_found
}
