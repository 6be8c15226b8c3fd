// Reads every segment against its checksums.
import io
import ./damage { Damaged }
import ./segment_files
import ./store
import ./tree

pub type Flaw = damaged(file: Text) | missing(file: Text) | unreadable(io.Error)

// Tells of each segment that has a flaw, and returns true if none does.
pub fn run(folder: io.Folder, tell: fn(Flaw)) -> Bool {
  // A merge may replace segments meanwhile. Then its inputs no longer matter, and its output does.
  var is_intact = true, checked = Set<Size>()
  loop {
    unchecked = store.load(folder).segments.filter((number, _) => not checked.has(number))
    if unchecked.is_empty() { return is_intact }
    for number, listed in unchecked {
      checked.add(number)
      flaw = flaw_in(folder, number, listed.root) else continue
      if store.load(folder).segments.has(number) {
        tell(flaw)
        is_intact = false
      }
    }
  }
}

fn flaw_in(folder: io.Folder, number: Size, root: tree.Root) -> Flaw? {
  {
    opened = segment_files.Reader(folder).open_tree(number, root)
    opened.verify() catch Damaged(damage) { return :damaged(damage.file) }
  } catch e {
    return match e {
      Damaged(missing) => :missing(missing.file)
      io.Error(error) => :unreadable(error)
    }
  }

  none
}
