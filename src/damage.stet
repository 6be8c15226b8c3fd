// One of the index's files doesn't hold what was written to it.
pub data Damaged { file: Text }
