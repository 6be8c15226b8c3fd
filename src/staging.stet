// The file in incoming/ that holds a batch's texts until they become a segment. Only the batch
// whose turn it is may use it.
import io
import ./batch { Batch }
import ./restore
import ./store { Index }
import ./words { Rules }

const name = "batch"

// Reads a batch, and hands it to `commit`, which has to `install` any texts that it has. Whatever
// happens, the file isn't left behind.
pub fn with_batch<R: Owned, E>(
  index: Index,
  take input: io.Reader,
  commit: fn(Batch) -> R fails E,
) -> R {
  {
    index.folder.sync()  // segments/ may be new.
    rules = store.load(index.folder).rules
    index.incoming.remove(name, durable: false)  // A killed run may have left one.
    batch = write(index.incoming, input, rules)
    if not batch.has_texts() { index.incoming.remove(name) }
    commit(batch)
  } catch e {
    // The first failure is the one to report. The next batch retries.
    index.incoming.remove(name) catch _ {}
    fail e
  }
}

fn write(incoming: io.Folder, take input: io.Reader, rules: Rules) -> Batch {
  // Writing over a leftover could reach a live segment, if a power cut left that under both names.
  // So the only file that's opened for writing is one that this call has made.
  claim never uses files except [
    files.read,
    io.Folder.create_new,
    io.File.resize,
    io.File.write_at,
    io.File.sync,
  ]

  Batch.read(input, restore.create_staged(incoming, name), rules)
}

// Makes the batch's texts the segment with this number.
pub fn install(index: Index, batch: Batch, number: Size) {
  restore.require_staged(index.incoming, name, batch.texts.root)
  index.incoming.rename(name, "{number}", into: index.segments)
}
