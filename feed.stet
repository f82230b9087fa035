// The records of the change feed.

pub module

// A place in the log. Positions rise, but needn't be consecutive. No record is at 0, which stands
// for the start of the log.
pub type Position = Int where it >= 0

// A row's values by column name, where none is a null.
pub type Columns = Map<Text, Text?>

pub type Operation = insert | update | delete

// One change to one key. An insert has the whole row, an update has just the columns that changed,
// and a delete's columns are ignored.
pub data Event {
  position: Position,
  batch: Int,
  key: Text,
  operation: Operation,
  columns: Columns = Map(),
} where position > 0
