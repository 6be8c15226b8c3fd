// How a command notices that a backup has been restored while it runs.
//
// A restore may put another folder in the index's place. A command reaches every file through the
// folders that it opened at its start, so it can't harm the new one. It only has to ask whether its
// own are still in place: before it commits, when it fails, and when it has changed the index.
//
// Or a backup may be copied into the index's own folders, which then stay in place. That shows only
// when a command finds that something has changed which no other run would touch.
import io
import ./damage { Damaged }
import ./manifest { Manifest, Merge }
import ./store { Index }
import ./tree { Disturbed, Tree }
import ./words { Rules }

// The index isn't the one that the command began with. Only this module can say so.
pub type Replaced { pub readonly sign: Sign }

// What the command found to be other than it had left it.
pub type Sign = folder | file | merge | rules

// Opens a folder that has just been seen to hold a manifest. If it has gone since, a restore has
// moved it away, and has yet to put the backup there.
pub fn open_seen(open: fn() -> io.Folder fails io.Error) -> io.Folder {
  open() catch io.Error { reason: :missing, .. } { fail Replaced { sign: :folder } }
}

// Runs work that only reads. Its answer stands even after a restore, since it's that of one moment.
// Its failure doesn't, since the old index's missing files aren't damage to the new one.
pub fn watch_reading<R: Owned, E>(
  is_still_there: fn() -> Bool fails io.Error,
  work: fn() -> R fails E,
) -> R {
  work() catch e {
    if not is_still_there() { fail Replaced { sign: :folder } }
    fail e
  }
}

// Runs work that changes the index. After a restore, not even its success stands.
pub fn watch_writing<R: Owned, E>(
  is_still_there: fn() -> Bool fails io.Error,
  work: fn() -> R fails E | Disturbed,
) -> R {
  outcome = watch_reading(is_still_there, () => {
    // No other run resizes or removes a segment that this one is writing.
    work() catch Disturbed(_) { fail Replaced { sign: :file } }
  })

  if not is_still_there() { fail Replaced { sign: :folder } }
  outcome
}

pub fn require_in_place(index: Index) {
  if not is_in_place(index) { fail Replaced { sign: :folder } }
}

pub fn is_in_place(index: Index) -> Bool {
  is_same(index.folder.stat("segments"), index.segments)
    and is_same(index.folder.stat("incoming"), index.incoming)
    and is_at(index.path, index.folder)
}

pub fn is_at(path: Path, folder: io.Folder) -> Bool {
  // The program's limits deny a link that leads elsewhere than it did at the start.
  found = io.stat(path) catch io.Error { reason: :denied, .. } { return false }
  is_same(found, folder)
}

// No other folder can get the identity of one that's open, even if that has been removed.
fn is_same(found: io.Stat?, folder: io.Folder) -> Bool {
  found is some(stat) and folder.stat() is some(own) and stat.is_same_file(own)
}

// The rest are further signs of a backup that's copied in.

// No run removes the ticket of a batch that's waiting. Without it, the batches' order is lost.
pub fn require_ticket(incoming: io.Folder, name: Str) {
  if not incoming.exists(name) { fail Replaced { sign: :file } }
}

// Makes a batch's file, under a name that it has just cleared, and that no other run may use now.
pub fn create_staged(incoming: io.Folder, name: Str) -> io.File {
  incoming.create_new(name, replacing: none) catch io.Error { reason: :exists, .. } {
    fail Replaced { sign: :file }
  }
}

// A restore may remove the file that a batch has written, or bring another batch's.
pub fn require_staged(incoming: io.Folder, name: Str, root: tree.Root) {
  file = incoming.open(name) catch io.Error { reason: :missing, .. } {
    fail Replaced { sign: :file }
  }

  Tree(file, root).verify_root() catch Damaged(_) { fail Replaced { sign: :file } }
}

// No command changes an index's rules for words, so a manifest with others is a backup's.
pub fn require_rules(latest: Manifest, rules: Rules) {
  if latest.rules != rules { fail Replaced { sign: :rules } }
}

// No other run can change the merge that this one saved, so a manifest without it is a backup's.
pub fn require_merge(latest: Manifest, merge: Merge) {
  if latest.merge != merge { fail Replaced { sign: :merge } }
}

// A backup from the start of a merge's step has the same merge, but a shorter output.
pub fn require_output(segments: io.Folder, number: Size, size: Size) {
  if segments.stat("{number}")?.size != size { fail Replaced { sign: :file } }
}
