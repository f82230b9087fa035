// The change feed: its records, and the port that they're read through.

pub module

import net { Host }

pub port Feed {
  // Reads the next page of the log on this host. The page may end anywhere, and may repeat older
  // records. Unless the feed is cut off, it has a new record if there is one, or else has repeats
  // and a cursor that's past them. If a request fails and `tasks.is_canceled()`, answer
  // `:canceled`, or a cancel is reported as a timeout.
  read(host: Host, from: Bookmark) dials host within 30s -> page(Page) | unavailable
}

// Where a read begins. That's at the cursor, or after the position if there's no cursor or it can't
// be used any more.
pub data Bookmark {
  after: Position,         // The position of the last commit that the reader has applied.
  cursor: Cursor? = none,  // The `next` of the page before.
}

pub data Page {
  records: List<Record>,
  head: Position,  // The position of the log's latest commit, even if the records stop short of it.
  next: Cursor? = none,  // Where this page ended. A page that ends between batches needs none.
}

// A provider's own note of how far it has sent, such as an offset or a page token. A position
// wouldn't do, since a batch's records may arrive in any order.
pub type Cursor = Text

// A place in the log. Positions rise, but needn't be consecutive. No record is at 0, which stands
// for the start of the log.
pub type Position = Int where it >= 0

// A row's values by column name, where none is a null.
pub type Columns = Map<Text, Text?>

pub type Operation = insert | update | delete

// One change to one key. An insert has the whole row, an update has just the columns that changed,
// and a delete's columns are ignored.
pub data Event {
  position: Position,
  batch: Int,
  key: Text,
  operation: Operation,
  columns: Columns = Map(),
} where position > 0

// Says that a batch is final, how many events it has, and when they took effect. Their positions
// lie between `previous` and `position`.
pub data Commit {
  position: Position,
  batch: Int,
  previous: Position,  // The position of the commit before this one, or 0 for the first.
  event_count: Size,
  time: Moment,
} where previous < position

// Batches arrive in log order, but the records of one batch may arrive in any order.
pub type Record = event(Event) | commit(Commit)

pub fn Record.position(self) -> Position {
  match self {
    :event(event) => event.position
    :commit(commit) => commit.position
  }
}

pub fn Record.batch(self) -> Int {
  match self {
    :event(event) => event.batch
    :commit(commit) => commit.batch
  }
}
