// An index's folder, and how runs share it.
//
//     manifest         replaced whole, to commit a change
//     segments/N       a segment, which never changes once the manifest lists it as one
//     segments/spare   a copy that `merge` is making of its output
//     incoming/batch   the segment that `add` is writing
//
// Writers take turns by locking folders, and the system frees those locks when a process dies. The
// index's own folder is held only while the manifest changes, incoming/ for the whole of a batch,
// and segments/ for the whole of a merge. Readers take no lock.
import file_details
import file_trees
import io
import ./damage { Damaged }
import ./manifest { Manifest }
import ./tree { Tree }

pub type FolderProblem = not_an_index | not_empty | unknown_format(number: Text)

pub fn segment_path(index: Path, number: Size) -> Path { "{index}/segments/{number}" }

// Makes an empty index. If one is there already, it's kept as it is.
pub fn create(index: Path) {
  io.make_folders(index)
  _lock = io.lock("{index}/")
  if io.exists("{index}/manifest") { return save(index, load(index)) }

  // An empty manifest would have the segments of an index that has lost its own removed.
  for name in io.list_names(index) {
    if file_trees.is_unfinished(name) { continue }
    if name is not "segments" | "incoming" { fail FolderProblem.not_empty }
    if not io.list_names("{index}/{name}").is_empty() { fail FolderProblem.not_empty }
  }

  make_folders(index)
  save(index, Manifest())
}

// Every writer begins with this, since some kinds of backup leave out an empty folder.
pub fn make_folders(index: Path) {
  io.make_folders("{index}/segments")
  io.make_folders("{index}/incoming")
}

// This has to come before anything is written, since another format may use the folder differently.
pub fn require_index(index: Path) {
  if not io.exists("{index}/manifest") { fail FolderProblem.not_an_index }
  var manifest_file = io.reader("{index}/manifest")
  first_line = manifest_file.read_until('\n') else []
  require_known_format(first_line)
}

fn require_known_format(saved: [u8]) {
  if manifest.unknown_format(saved) is some(number) { fail FolderProblem.unknown_format(number) }
}

pub fn load(index: Path) -> Manifest {
  file = io.open("{index}/manifest")
  saved = file.read_all()
  require_known_format(saved)
  manifest.decode(saved) else fail Damaged { file: file.name }
}

fn save(index: Path, latest: Manifest) { io.save("{index}/manifest", latest.encode()) }

// Commits what `make` does to the latest manifest, or nothing if it fails.
pub fn change<R: Owned, E>(index: Path, make: fn(edit Manifest) -> R fails E) -> R {
  // Files are removed only on the word of a manifest that this call has saved.
  claim before sweep(_, listing) {
    last save(_, saved) returned _ and identical(saved, listing)
  } except [make]

  claim if succeeds { save returned _ }

  _lock = io.lock("{index}/")
  var latest = load(index)
  require_segments(index, latest)
  outcome = make(edit latest)
  save(index, latest)

  // The change is committed, so this mustn't make it look as if it had failed.
  sweep(index, latest) catch e { Log.line("patents: couldn't remove unused segments: {e}") }
  outcome
}

// A manifest that lists a missing segment may be an outdated one, from a backup. The files that it
// doesn't list would then have the only copy of its texts, so they mustn't be swept or replaced.
fn require_segments(index: Path, latest: Manifest) {
  for number, listed in latest.segments { _ = open_tree(index, number, listed.root) }
}

// Removes the segments that merges have replaced, and any that a killed run left unlisted. This has
// to follow a save of our own. A manifest that a killed run saved may not be durable yet, and a
// power cut would then bring back one that lists the removed files.
fn sweep(index: Path, saved: Manifest) {
  claim before remove_segment(_, number) { not saved.segments.has(number) }
  claim before remove_segment(_, number) {
    if saved.merge is some(merge) { merge.output != number }
  }

  for name in io.list_names("{index}/segments") {
    number = Size.of(name.parse_digits(10) else continue) else continue
    if not saved.needs_file(number) { remove_segment(index, number) }
  }

  // Even if nothing was left, since a killed run may not have got here.
  io.sync("{index}/segments")
}

fn remove_segment(index: Path, number: Size) {
  io.remove(segment_path(index, number), durable: false)
}

pub fn open_tree(index: Path, number: Size, root: tree.Root) -> Tree {
  file = io.open(segment_path(index, number)) catch io.Error { reason: :missing, path, .. } {
    fail Damaged { file: path }
  }

  Tree(file, root)
}

// Opens a merge's output, of which the first `kept` bytes have been written, as a file that has no
// other name. In a backup that's made of hard links, the same file may be a live segment by now.
pub fn open_output(index: Path, number: Size, kept: Size) -> io.File {
  path = segment_path(index, number)
  spare: Path = "{index}/segments/spare"
  io.remove(spare, durable: false)
  if kept == 0 {
    io.remove(path, durable: false)
  } else if file_details.metadata(path, follow: true) is some(details) and details.links > 1 {
    unshared = io.create_new(spare, replacing: path)
    io.open(path).read_with(max_bytes: kept, chunk => unshared.add(chunk))
    io.rename(spare, path)
  }

  io.open_to_write(path)
}

// The index as it was at one moment. Its files are open, so they stay readable after a merge has
// removed them.
pub data Snapshot { manifest: Manifest, trees: Map<Size, Tree> }

pub fn snapshot(index: Path) -> Snapshot {
  var seen = load(index)
  loop {
    trees = open_trees(index, seen) catch Damaged(missing) {
      // A merge may have finished since the manifest was read.
      latest = load(index)
      if latest.segments == seen.segments { fail missing }
      seen = latest
      continue
    }

    return Snapshot { manifest: seen, trees }
  }
}

fn open_trees(index: Path, seen: Manifest) -> Map<Size, Tree> {
  var trees = Map<Size, Tree>()
  for number, segment in seen.segments { trees[number] = open_tree(index, number, segment.root) }
  trees
}
