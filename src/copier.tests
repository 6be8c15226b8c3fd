import io
import system { FakeDisk }
import ./builder { Builder, Document }
import ./document_set { DocumentSet }
import ./manifest { Progress }
import ./samples { Word, text_of }

with Fs, Disk, FileInfo, FileControl = FakeDisk.new()

data Filed { words: List<Word>, is_dead: Bool }

fn write_segment(path: Path, documents: [Document], block_size: Size) -> tree.Root {
  var builder = Builder(tree.Writer(io.open_to_write(path), block_size: block_size), :spelled_out)
  for document in documents { builder.add(document) }
  builder.finish().root
}

// Takes every step with a new Copier and Writer, as if the program were restarted each time.
fn run_merge(merge: Merge, budget: Size, block_size: Size) -> tree.Root {
  var progress = merge.progress
  loop {
    copier = Copier(merge, (number, listed) => Tree(io.open("input-{number}"), listed.root))
    var out = Writer(tree.Writer(io.open_to_write("merged"), progress.draft, block_size))
    stage = copier.step(edit out, progress.stage, budget)
    if stage is :written(root) { return root }
    expect stage != progress.stage
    progress = Progress { stage, draft: out.tree.pause() }
  }
}

test "a merge writes the very file that one batch of the live documents would" (
  batches: [List<Filed>; 3],
  budget: u8,
  size: u8,
) {
  block_size = Int(size % 32)
  var inputs = Map<Size, Segment>(), live = List<Document>()
  for number, batch in batches {
    var documents = List<Document>(), dead = DocumentSet()
    for at, filed in batch {
      // The inputs' ids interleave, and a dead document may share one with a live one.
      id = if filed.is_dead { "{at}-0" } else { "{at}-{number}" }
      document = Document { id, text: text_of(filed.words) }
      if filed.is_dead { dead.add(at) } else { live.push(document) }
      documents.push(document)
    }

    root = write_segment("input-{number}", documents, block_size)
    inputs[number] = Segment { root, documents: batch.size, dead }
  }

  merge = Merge { inputs, output: 3, progress: Progress {} }
  expect run_merge(merge, 1 + budget % 40, block_size) == write_segment("fresh", live, block_size)
  expect io.read("merged") == io.read("fresh")
}
