// An index's folder, and how runs share it.
//
//     manifest         replaced whole, to commit a change
//     segments/N       a segment, which never changes once the manifest lists it as one
//     incoming/batch   the segment that `add` is writing
//
// Writers take turns by locking folders, and the system frees those locks when a process dies. The
// index's own folder is held only while the manifest changes, and incoming/ for the whole of a
// batch. Readers take no lock.
import file_trees
import io
import ./damage { Damaged }
import ./manifest { Manifest, Segment }
import ./tree { Tree }

pub type FolderProblem = not_an_index | not_empty

pub fn segment_path(index: Path, number: Size) -> Path { "{index}/segments/{number}" }

// Makes an empty index. If one is there already, it's kept as it is.
pub fn create(index: Path) {
  io.make_folders(index)
  _lock = io.lock("{index}/")
  if io.exists("{index}/manifest") { return save(index, load(index)) }

  // An empty manifest would have the segments of an index that has lost its own removed.
  for name in io.list_names(index) {
    if file_trees.is_unfinished(name) { continue }
    if name is not "segments" | "incoming" { fail FolderProblem.not_empty }
    if not io.list_names("{index}/{name}").is_empty() { fail FolderProblem.not_empty }
  }

  io.make_folders("{index}/segments")
  io.make_folders("{index}/incoming")
  save(index, Manifest())
}

pub fn require_index(index: Path) {
  if not io.exists("{index}/manifest") { fail FolderProblem.not_an_index }
}

pub fn load(index: Path) -> Manifest {
  file = io.open("{index}/manifest")
  manifest.decode(file.read_all()) else fail Damaged { file: file.name }
}

fn save(index: Path, latest: Manifest) { io.save("{index}/manifest", latest.encode()) }

// Commits what `make` does to the latest manifest, or nothing if it fails.
pub fn change<R: Owned, E>(index: Path, make: fn(edit Manifest) -> R fails E) -> R {
  _lock = io.lock("{index}/")
  var latest = load(index)
  outcome = make(edit latest)
  save(index, latest)
  outcome
}

pub fn open_segment(index: Path, number: Size, segment: Segment) -> Tree {
  Tree(io.open(segment_path(index, number)), segment.root)
}

// The index as it was at one moment.
pub data Snapshot { manifest: Manifest, trees: Map<Size, Tree> }

pub fn snapshot(index: Path) -> Snapshot {
  seen = load(index)
  var trees = Map<Size, Tree>()
  for number, segment in seen.segments { trees[number] = open_segment(index, number, segment) }
  Snapshot { manifest: seen, trees }
}
