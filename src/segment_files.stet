// Opens and removes the files in segments/, each of which is named by its segment's number.
import file_details
import io
import ./damage { Damaged }
import ./manifest { Manifest }
import ./tree { Tree }

pub fn open_tree(segments: io.Folder, number: Size, root: tree.Root) -> Tree {
  file = segments.open("{number}") catch io.Error { reason: :missing, path, .. } {
    fail Damaged { file: path }
  }

  Tree(file, root)
}

// segments/ as a reader finds it. Only a writer makes that folder if it's missing.
pub type Reader = open(io.Folder) | missing(path: Text)

pub fn Reader.new(index: io.Folder) -> Reader {
  segments = index.subfolder("segments") catch io.Error { reason: :missing, path, .. } {
    return :missing(path)
  }

  :open(segments)
}

pub fn Reader.open_tree(self, number: Size, root: tree.Root) -> Tree {
  match self {
    :open(segments) => open_tree(segments, number, root)
    :missing(path) => fail Damaged { file: "{path}/{number}" }
  }
}

// Opens a merge's output, of which the first `kept` bytes have been written, as a file that has no
// other name. In a backup that's made of hard links, the same file may be a live segment by now.
pub fn open_output(segments: io.Folder, number: Size, kept: Size) -> io.File {
  name = "{number}"
  segments.remove("spare", durable: false)
  if kept == 0 {
    segments.remove(name, durable: false)
  } else if file_details.metadata_in(segments, name) is some(details) and details.links > 1 {
    unshared = segments.create_new("spare", replacing: name)
    segments.open(name).read_with(max_bytes: kept, chunk => unshared.add(chunk))
    segments.rename("spare", name)
  }

  segments.open_to_write(name)
}

// A manifest that lists a missing segment may be an outdated one, from a backup. The files that it
// doesn't list would then have the only copy of its texts, so they mustn't be swept or replaced.
pub fn require_listed(segments: io.Folder, latest: Manifest) {
  for number, listed in latest.segments { _ = open_tree(segments, number, listed.root) }
}

// Removes the segments that merges have replaced, and any that a killed run left unlisted. This has
// to follow a save of our own. A manifest that a killed run saved may not be durable yet, and a
// power cut would then bring back one that lists the removed files.
pub fn sweep(segments: io.Folder, saved: Manifest) {
  claim before remove(_, number) { not saved.segments.has(number) }
  claim before remove(_, number) {
    if saved.merge is some(merge) { merge.output != number }
  }

  for name in segments.list_names() {
    number = Size.of(name.parse_digits(10) else continue) else continue
    if not saved.needs_file(number) { remove(segments, number) }
  }

  // Even if nothing was left, since a killed run may not have got here.
  segments.sync()
}

fn remove(segments: io.Folder, number: Size) { segments.remove("{number}", durable: false) }
