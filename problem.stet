// The reasons why a batch can be refused.

import ./feed { Position }

pub type Problem =
  // The event at this position updates a key that has no row, so its other columns are unknown.
  | update_of_missing_key(Position)

pub Problem is Shown {
  fn text(self) -> Text {
    match self {
      :update_of_missing_key(position) => "the event at {position} updates a key that doesn't exist"
    }
  }
}
