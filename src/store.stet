// Opens an index's folder, and commits changes to it. The folder holds:
//
//     manifest             replaced whole, to commit a change
//     segments/N           a segment, which never changes once the manifest lists it as one
//     segments/spare       a copy that `merge` is making of its output
//     incoming/batch       the segment that `add` is writing
//     incoming/waiting-ID  a batch's place in line (waiting.stet)
//
// Writers take turns by locking folders, and the system frees those locks when a process dies. The
// index's own folder is held only while the manifest or the names in segments/ change, incoming/
// for the whole of a batch, and segments/ for the whole of a merge. Readers take no lock.
//
// A restore may put another index in this one's place at any moment. So a run opens its folders
// once, and reaches every file through them, never by the index's path (restore.stet).
import file_trees
import io
import ./damage { Damaged }
import ./formats
import ./manifest { Manifest }
import ./restore
import ./segment_files
import ./tree

pub type FolderProblem = not_an_index | not_empty | unknown_format(number: Text)

// An index that's open to be changed, and the path at which it was found.
pub type Index {
  pub readonly path: Path,
  pub readonly folder: io.Folder,
  pub readonly segments: io.Folder,
  pub readonly incoming: io.Folder,
}

// Makes an empty index. If one is there already, it's kept as it is.
pub fn create(path: Path) {
  folder = io.Folder.open_or_create(path)
  restore.watch_writing(
    () => restore.is_at(path, folder),
    () => {
      _lock = folder.lock()
      if folder.exists("manifest") { return save(folder, load(folder)) }

      // An empty manifest would have the segments of an index that has lost its own removed.
      for name in folder.list_names() {
        if file_trees.is_unfinished(name) { continue }
        if name is not "segments" | "incoming" { fail FolderProblem.not_empty }
        if not folder.list_names(name).is_empty() { fail FolderProblem.not_empty }
      }

      make_folders(folder)
      save(folder, Manifest())
    },
  )
}

// Hands `work` the folder of the index at `path`.
pub fn reading<R: Owned, E>(path: Path, work: fn(io.Folder) -> R fails E) -> R {
  folder = open_folder(path, () => io.Folder.open_to_read(path))
  restore.watch_reading(
    () => restore.is_at(path, folder),
    () => {
      require_readable(folder)
      work(folder)
    },
  )
}

// Hands `work` the index at `path`, and fails unless that's still there afterwards.
pub fn writing<R: Owned, E>(path: Path, work: fn(Index) -> R fails E | tree.Disturbed) -> R {
  folder = open_folder(path, () => io.Folder.open_to_edit(path))
  (segments, incoming) = restore.watch_writing(
    () => restore.is_at(path, folder),
    () => {
      require_readable(folder)
      make_folders(folder)
      (folder.subfolder("segments"), folder.subfolder("incoming"))
    },
  )

  index = Index { path, folder, segments, incoming }
  restore.watch_writing(() => restore.is_in_place(index), () => work(index))
}

// Every writer begins with this, since some kinds of backup leave out an empty folder.
fn make_folders(folder: io.Folder) {
  folder.make_folders("segments", durable: false)
  folder.make_folders("incoming", durable: false)
}

fn open_folder(path: Path, open: fn() -> io.Folder fails io.Error) -> io.Folder {
  if not io.exists("{path}/manifest") { fail FolderProblem.not_an_index }
  restore.open_seen(open)
}

// This has to come before anything is written, since another format may use the folder differently.
fn require_readable(folder: io.Folder) {
  var manifest_file = folder.open("manifest").into_reader()
  first_line = manifest_file.read_until('\n') else []
  require_known_format(first_line)
}

fn require_known_format(saved: [u8]) {
  if formats.unknown_format(saved) is some(number) { fail FolderProblem.unknown_format(number) }
}

pub fn load(folder: io.Folder) -> Manifest {
  file = folder.open("manifest")
  saved = file.read_all()
  require_known_format(saved)
  formats.decode(saved) else fail Damaged { file: file.name }
}

fn save(folder: io.Folder, latest: Manifest) { folder.save("manifest", formats.encode(latest)) }

// Commits what `make` does to the latest manifest, or nothing if it fails.
pub fn change<R: Owned, E>(index: Index, make: fn(edit Manifest) -> R fails E) -> R {
  // Files are removed only on the word of a manifest that this call has saved.
  claim before segment_files.sweep(_, listing) {
    last save(_, saved) returned _ and identical(saved, listing)
  } except [make]

  claim if succeeds { save returned _ }

  _lock = index.folder.lock()
  var latest = load(index.folder)
  segment_files.require_listed(index.segments, latest)
  outcome = make(edit latest)
  restore.require_in_place(index)
  save(index.folder, latest)

  // The change is committed, so this mustn't make it look as if it had failed.
  segment_files.sweep(index.segments, latest) catch e {
    if restore.is_in_place(index) { Log.line("patents: couldn't remove unused segments: {e}") }
  }

  outcome
}
