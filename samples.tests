// Short ways for tests to write records.

import ./feed { Columns, Commit, Event, Operation, Position }
import ./policy { Policy }
import ./version { Stamp }

pub fn city(name: Str) -> Columns { Map.of_pairs([("city", some(Text(name)))]) }

pub fn row(pairs: [(Str, Str?)]) -> Columns {
  var columns = Columns()
  for (name, value) in pairs { columns[name] = value }
  columns
}

pub const usual_policy = Policy {
  columns: Map.of_pairs([("email", :overwritten), ("last_login", :ignored)]),
}

pub fn event(
  position: Position,
  key: Str,
  operation: Operation,
  columns: Columns = Map(),
) -> Event {
  Event { position, batch: 1, key, operation, columns }
}

pub fn day(number: Int) -> Moment { Moment.epoch() + 24h * number }
pub fn at(seconds: Int) -> Moment { Moment.from_seconds(seconds) }

pub fn stamp(position: Position, time: Moment) -> Stamp { Stamp { position, time } }

pub fn commit(
  previous: Position,
  position: Position,
  event_count: Size,
  day_number: Int,
) -> Commit {
  Commit { position, batch: 1, previous, event_count, time: day(day_number) }
}
