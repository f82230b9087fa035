// One row of a history table.

import ./feed { Columns, Position }

// The log position and the time of the commit that opened or closed a version. If that commit was
// dated before the key's last start or end, it has that time instead.
pub data Stamp { position: Position, time: Moment }

internal fn Stamp.is_no_later_than(self, other: Stamp) -> Bool {
  @position <= other.position and @time <= other.time
}

// Two commits may have the same time, but not the same position.
internal fn Stamp.is_before(self, other: Stamp) -> Bool {
  @position < other.position and @time <= other.time
}

pub type End = open | replaced(Stamp) | deleted(Stamp)

// What a key's row held from the time of its start until just before that of its end. The key and
// the start's position identify a version. It can be overwritten while it's open, and never changes
// once it's closed.
pub data Version {
  key: Text,
  columns: Columns,
  start: Stamp,
  end: End = :open,
  last_overwrite: Position? = none,  // The latest commit that changed its columns in place.
}

// The commit that closed this version, or none if it's still open.
pub fn Version.closed(self) -> Stamp? {
  match @end {
    :open => none
    :replaced(stamp) | :deleted(stamp) => stamp
  }
}

pub fn Version.is_valid_at(self, time: Moment) -> Bool {
  // The claims about lookups and overlaps call this, so they'd share a slip in it.
  claim result == match @end {
    :open => @start.time <= time
    :replaced(end) | :deleted(end) => @start.time <= time < end.time
  }

  @start.time <= time and (@closed() is not some(end) or time < end.time)
}

// The commit that closed this version, or else opened it.
internal fn Version.last_transition(self) -> Stamp { @closed() else @start }

// The position of the latest commit that opened, overwrote or closed this version.
internal fn Version.last_write(self) -> Position {
  @closed()?.position else @last_overwrite else @start.position
}

// Whether it ended at or before the cutoff, and a table saved at this position has that end.
internal fn Version.can_be_forgotten(self, cutoff: Moment, saved_position: Position) -> Bool {
  // The claims about forgetting call this, so they'd share a slip in it.
  claim result == match @end {
    :open => false
    :replaced(end) | :deleted(end) => end.time <= cutoff and end.position <= saved_position
  }

  @closed() is some(end) and end.time <= cutoff and end.position <= saved_position
}

// Whether its start, any overwrite and any end are at different commits, and in that order.
internal fn Version.is_in_order(self) -> Bool {
  (@last_overwrite is not some(overwrite) or @start.position < overwrite)
    and (@closed() is not some(end)
      or (@start.is_before(end) and (@last_overwrite is not some(latest) or latest < end.position)))
}

internal spec fn Version.was_overwritten_after(self, position: Position) -> Bool {
  @last_overwrite is some(overwrite) and overwrite > position
}

// Whether this version was opened, overwritten or closed after this position.
internal spec fn Version.has_changed_after(self, position: Position) -> Bool {
  @start.position > position or @was_overwritten_after(position) or match @end {
    :open => false
    :replaced(end) | :deleted(end) => end.position > position
  }
}
