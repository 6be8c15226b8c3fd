// What a search reads: the index as it was at one moment, however it changes meanwhile.
import io
import ./damage { Damaged }
import ./manifest { Manifest }
import ./segment_files
import ./store
import ./tree { Tree }

// The segments' files are open, so they stay readable after a merge has removed them.
pub data Snapshot { manifest: Manifest, trees: Map<Size, Tree> }

pub fn Snapshot.open(folder: io.Folder) -> Snapshot {
  var seen = store.load(folder)
  loop {
    trees = open_trees(folder, seen) catch Damaged(missing) {
      // A merge may have finished since the manifest was read.
      latest = store.load(folder)
      if latest.segments == seen.segments { fail missing }
      seen = latest
      continue
    }

    return Snapshot { manifest: seen, trees }
  }
}

fn open_trees(folder: io.Folder, seen: Manifest) -> Map<Size, Tree> {
  var trees = Map<Size, Tree>()
  if seen.segments.is_empty() { return trees }
  reader = segment_files.Reader(folder)
  for number, listed in seen.segments { trees[number] = reader.open_tree(number, listed.root) }
  trees
}
