// One of the index's files is missing, or doesn't hold what was written to it.
pub data Damaged { file: Text }
