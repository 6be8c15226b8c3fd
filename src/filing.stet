// Changes which documents the index has.
import io
import json
import ./batch { Batch, Builder, Document }
import ./manifest { Manifest, Place }
import ./segment { Ids }
import ./store
import ./tree

pub data BadLine { number: Int, problem: Text }

pub data UnknownId { id: Text }

// How many ids a batch brought in, how many it gave a new text, and those that it was too late for.
pub data Added { new: Size = 0, amended: Size = 0, withdrawn: List<Text> = [] }

// Commits a batch that has a JSON document on each line, or none of it if a line is wrong.
pub fn add(index: Path, take input: io.Reader) -> Added {
  _turn = io.lock("{index}/incoming/")
  staged: Path = "{index}/incoming/batch"
  commit(index, staged, write_batch(staged, input)) catch e {
    io.remove(staged) catch _ {}  // The first failure is the one to report. The next batch retries.
    fail e
  }
}

fn write_batch(staged: Path, take input: io.Reader) -> Batch {
  // Writing over a leftover could reach a live segment, if a power cut left that under both names.
  // So the only file that's opened for writing is one that this call has made.
  claim never uses files except [
    files.read,
    io.remove,
    io.create_new,
    io.File.resize,
    io.File.write_at,
    io.File.sync,
  ]

  io.remove(staged, durable: false)
  var builder = Builder(tree.Writer(io.create_new(staged, replacing: none))), number = 0
  input.each_line(line => {
    number += 1
    if line.trim().is_empty() { return }
    document = json.decode_strict<Document>(line) catch e {
      fail BadLine { number, problem: "{e}" }
    }

    builder.add(document)
  })

  builder.finish()
}

fn commit(index: Path, staged: Path, written: Batch) -> Added {
  if written.ids.is_empty() {
    io.remove(staged)
    return Added {}
  }

  ids = batch.last_documents(written.ids).keys()
  store.change(index, (edit latest) => {
    replaced = live_places(index, latest, ids).values()
    io.rename(staged, store.segment_path(index, latest.next_number))
    latest.add_batch(written.root, written.ids, replaced)
    withdrawn = ids.filter(id => latest.withdrawn.has(id))
    Added { new: ids.size - replaced.size - withdrawn.size, amended: replaced.size, withdrawn }
  })
}

// Withdraws all of the documents, or none. An id that was never filed is refused, since it's most
// likely mistyped, and a withdrawal is final.
pub fn withdraw(index: Path, ids: [Text]) {
  store.change(index, (edit latest) => {
    places = live_places(index, latest, ids.sorted())
    for id in ids {
      if not places.has(id) and not latest.withdrawn.has(id) { fail UnknownId { id } }
    }

    latest.withdraw(ids, places.values())
  })
}

// Finds the live text of each id that has one. The ids have to be sorted.
fn live_places(index: Path, latest: Manifest, ids: [Text]) -> Map<Text, Place> {
  var places = Map<Text, Place>()
  for number, listed in latest.segments {
    opened = store.open_tree(index, number, listed.root)
    var known = Ids(opened)
    for id in ids {
      document = known.find(id) else continue
      if listed.is_live(document) { places[id] = Place { segment: number, document } }
    }
  }

  places
}
