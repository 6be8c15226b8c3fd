// The program's entry point, and the claims about storage that hold whatever the command. A claim
// about the whole program has to be in this file.
import io
import ./command_line
import ./filing
import ./merging
import ./segment_files
import ./specs { stays_sound }
import ./staging
import ./store
import ./waiting

pub fn main() -> u8 { command_line.run() }

// Only these remove, rename or reopen a file for writing. So a merge writes just to its own output,
// and its inputs go only by the sweep in `change`.
claim never uses segment_files.remove except [store.change]

claim never uses io.Folder.remove except [
  segment_files.remove,
  segment_files.open_output,
  staging.with_batch,
  waiting.discard,
]

claim never uses io.Folder.rename except [segment_files.open_output, staging.install]
claim never uses staging.install except [filing.commit]
claim never uses io.Folder.open_to_write except [segment_files.open_output]
claim never uses segment_files.open_output except [merging.take_steps]

// Whatever the command, the manifest that it saves gives an id at most one live text, and a
// withdrawn id none, if those that it loaded did.
claim before store.save(_, saved) inside store.change, store.create { stays_sound(saved) }

// Nor does it forget a withdrawal, even by replacing the whole manifest.
claim before store.save(_, saved) inside store.change, store.create {
  every store.load returned loaded {
    every id in loaded.withdrawn { saved.withdrawn.has(id) }
  }
}

// Nor does it change an index's rules for words.
claim before store.save(_, saved) inside store.change, store.create {
  every store.load returned loaded { saved.rules == loaded.rules }
}

claim never uses io.Folder.save except [store.save]

// Files change only through open folders, and only the start of a command opens one by its path. So
// nothing is written to a folder that takes the index's place later.
claim never uses files except [
  files.read,
  io.Folder.open_or_create,
  io.Folder.open_to_edit,
  io.Folder.lock,
  io.Folder.make_folders,
  io.Folder.save,
  io.Folder.create_new,
  io.Folder.open_to_write,
  io.Folder.rename,
  io.Folder.remove,
  io.Folder.sync,
  io.File.lock,
  io.File.add,
  io.File.write_at,
  io.File.resize,
  io.File.sync,
]

claim never uses io.Folder.open_to_edit except [store.create, store.writing]
