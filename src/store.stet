// An index's folder, and how runs share it.
//
//     manifest             replaced whole, to commit a change
//     segments/N           a segment, which never changes once the manifest lists it as one
//     segments/spare       a copy that `merge` is making of its output
//     incoming/batch       the segment that `add` is writing
//     incoming/waiting-ID  a batch's place in line (waiting.stet)
//
// Writers take turns by locking folders, and the system frees those locks when a process dies. The
// index's own folder is held only while the manifest or the names in segments/ change, incoming/
// for the whole of a batch, and segments/ for the whole of a merge. Readers take no lock.
//
// A restore may put another index in this one's place at any moment. So a run opens its folders
// once, and reaches every file through them, never by the index's path (restore.stet).
import file_details
import file_trees
import io
import ./damage { Damaged }
import ./manifest { Manifest }
import ./restore
import ./tree { Tree }

pub type FolderProblem = not_an_index | not_empty | unknown_format(number: Text)

// An index that's open to be changed, and the path at which it was found.
pub type Index {
  pub readonly path: Path,
  pub readonly folder: io.Folder,
  pub readonly segments: io.Folder,
  pub readonly incoming: io.Folder,
}

// Makes an empty index. If one is there already, it's kept as it is.
pub fn create(path: Path) {
  folder = io.Folder.open_or_create(path)
  restore.watch_writing(
    () => restore.is_at(path, folder),
    () => {
      _lock = folder.lock()
      if folder.exists("manifest") { return save(folder, load(folder)) }

      // An empty manifest would have the segments of an index that has lost its own removed.
      for name in folder.list_names() {
        if file_trees.is_unfinished(name) { continue }
        if name is not "segments" | "incoming" { fail FolderProblem.not_empty }
        if not folder.list_names(name).is_empty() { fail FolderProblem.not_empty }
      }

      make_folders(folder)
      save(folder, Manifest())
    },
  )
}

// Hands `work` the folder of the index at `path`.
pub fn reading<R: Owned, E>(path: Path, work: fn(io.Folder) -> R fails E) -> R {
  folder = open_folder(path, () => io.Folder.open_to_read(path))
  restore.watch_reading(
    () => restore.is_at(path, folder),
    () => {
      require_readable(folder)
      work(folder)
    },
  )
}

// Hands `work` the index at `path`, and fails unless that's still there afterwards.
pub fn writing<R: Owned, E>(path: Path, work: fn(Index) -> R fails E | tree.Disturbed) -> R {
  folder = open_folder(path, () => io.Folder.open_to_edit(path))
  (segments, incoming) = restore.watch_writing(
    () => restore.is_at(path, folder),
    () => {
      require_readable(folder)
      make_folders(folder)
      (folder.subfolder("segments"), folder.subfolder("incoming"))
    },
  )

  index = Index { path, folder, segments, incoming }
  restore.watch_writing(() => restore.is_in_place(index), () => work(index))
}

// Every writer begins with this, since some kinds of backup leave out an empty folder.
fn make_folders(folder: io.Folder) {
  folder.make_folders("segments", durable: false)
  folder.make_folders("incoming", durable: false)
}

fn open_folder(path: Path, open: fn() -> io.Folder fails io.Error) -> io.Folder {
  if not io.exists("{path}/manifest") { fail FolderProblem.not_an_index }
  restore.open_seen(open)
}

// This has to come before anything is written, since another format may use the folder differently.
fn require_readable(folder: io.Folder) {
  var manifest_file = folder.open("manifest").into_reader()
  first_line = manifest_file.read_until('\n') else []
  require_known_format(first_line)
}

fn require_known_format(saved: [u8]) {
  if manifest.unknown_format(saved) is some(number) { fail FolderProblem.unknown_format(number) }
}

pub fn load(folder: io.Folder) -> Manifest {
  file = folder.open("manifest")
  saved = file.read_all()
  require_known_format(saved)
  manifest.decode(saved) else fail Damaged { file: file.name }
}

fn save(folder: io.Folder, latest: Manifest) { folder.save("manifest", latest.encode()) }

// Commits what `make` does to the latest manifest, or nothing if it fails.
pub fn change<R: Owned, E>(index: Index, make: fn(edit Manifest) -> R fails E) -> R {
  // Files are removed only on the word of a manifest that this call has saved.
  claim before sweep(_, listing) {
    last save(_, saved) returned _ and identical(saved, listing)
  } except [make]

  claim if succeeds { save returned _ }

  _lock = index.folder.lock()
  var latest = load(index.folder)
  require_segments(index, latest)
  outcome = make(edit latest)
  restore.require_in_place(index)
  save(index.folder, latest)

  // The change is committed, so this mustn't make it look as if it had failed.
  sweep(index, latest) catch e {
    if restore.is_in_place(index) { Log.line("patents: couldn't remove unused segments: {e}") }
  }

  outcome
}

// A manifest that lists a missing segment may be an outdated one, from a backup. The files that it
// doesn't list would then have the only copy of its texts, so they mustn't be swept or replaced.
fn require_segments(index: Index, latest: Manifest) {
  for number, listed in latest.segments { _ = open_tree(index.segments, number, listed.root) }
}

// Removes the segments that merges have replaced, and any that a killed run left unlisted. This has
// to follow a save of our own. A manifest that a killed run saved may not be durable yet, and a
// power cut would then bring back one that lists the removed files.
fn sweep(index: Index, saved: Manifest) {
  claim before remove_segment(_, number) { not saved.segments.has(number) }
  claim before remove_segment(_, number) {
    if saved.merge is some(merge) { merge.output != number }
  }

  for name in index.segments.list_names() {
    number = Size.of(name.parse_digits(10) else continue) else continue
    if not saved.needs_file(number) { remove_segment(index, number) }
  }

  // Even if nothing was left, since a killed run may not have got here.
  index.segments.sync()
}

fn remove_segment(index: Index, number: Size) { index.segments.remove("{number}", durable: false) }

// Opens segments/ for a reader. If that's missing, so is the segment that it wants.
pub fn open_segments(folder: io.Folder, wanted: Size) -> io.Folder {
  folder.subfolder("segments") catch io.Error { reason: :missing, path, .. } {
    fail Damaged { file: "{path}/{wanted}" }
  }
}

pub fn open_tree(segments: io.Folder, number: Size, root: tree.Root) -> Tree {
  file = segments.open("{number}") catch io.Error { reason: :missing, path, .. } {
    fail Damaged { file: path }
  }

  Tree(file, root)
}

// Opens a merge's output, of which the first `kept` bytes have been written, as a file that has no
// other name. In a backup that's made of hard links, the same file may be a live segment by now.
pub fn open_output(index: Index, number: Size, kept: Size) -> io.File {
  segments = index.segments
  name = "{number}"
  segments.remove("spare", durable: false)
  if kept == 0 {
    segments.remove(name, durable: false)
  } else if file_details.metadata_in(segments, name) is some(details) and details.links > 1 {
    unshared = segments.create_new("spare", replacing: name)
    segments.open(name).read_with(max_bytes: kept, chunk => unshared.add(chunk))
    segments.rename("spare", name)
  }

  segments.open_to_write(name)
}

// The index as it was at one moment. Its files are open, so they stay readable after a merge has
// removed them.
pub data Snapshot { manifest: Manifest, trees: Map<Size, Tree> }

pub fn snapshot(folder: io.Folder) -> Snapshot {
  var seen = load(folder)
  loop {
    trees = open_trees(folder, seen) catch Damaged(missing) {
      // A merge may have finished since the manifest was read.
      latest = load(folder)
      if latest.segments == seen.segments { fail missing }
      seen = latest
      continue
    }

    return Snapshot { manifest: seen, trees }
  }
}

fn open_trees(folder: io.Folder, seen: Manifest) -> Map<Size, Tree> {
  var trees = Map<Size, Tree>()
  first = seen.segments.keys().first() else return trees
  segments = open_segments(folder, first)
  for number, segment in seen.segments { trees[number] = open_tree(segments, number, segment.root) }
  trees
}
