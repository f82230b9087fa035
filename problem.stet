// The reasons why a batch can be refused.

import ./feed { Position }

pub type Problem =
  // The event at this position updates a key that has no row, so its other columns are unknown.
  | update_of_missing_key(Position)
  // A record of another batch arrived before this batch was whole.
  | unfinished_batch(Int)
  // This batch has two versions of one record, or events that its commit doesn't account for.
  | inconsistent_batch(Int)
  // The batch follows the commit at `previous`, which isn't the last one that was applied.
  | gap(applied: Position, previous: Position)
  // The batch is dated more than 300 seconds before the last start or end of this key's versions.
  | time_went_back(batch: Int, key: Text)

pub Problem is Shown {
  fn text(self) -> Text {
    match self {
      :update_of_missing_key(position) => "the event at {position} updates a key that doesn't exist"
      :unfinished_batch(batch) => "another batch began before batch {batch} was whole"
      :inconsistent_batch(batch) => "the records of batch {batch} contradict each other"
      :gap(applied, previous) =>
        "a batch follows position {previous}, but the history is at {applied}"
      :time_went_back(batch, key) => "batch {batch} is dated before the last change to {key}"
    }
  }
}
