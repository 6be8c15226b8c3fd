// One of the index's files is missing, or doesn't hold what was written to it.
pub data Damaged { file: Text }

// Another index has been put in the place of the one that a command began with, as by a restore.
pub data Replaced {}
