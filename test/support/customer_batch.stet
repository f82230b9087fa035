// Builds the records of large batches for the scripts, which can't use the fake feed.

import versions/feed { Columns, Commit, Event, Operation, Position, Record }

// Its events take the `size` positions after `previous`, and its commit takes the next.
pub data CustomerBatch { id: Int, time: Moment, previous: Position, size: Size }

// The batch at this index, in a log whose batches have one size and are a second apart.
pub fn CustomerBatch.nth(index: Size, size: Size) -> CustomerBatch {
  CustomerBatch {
    id: index + 1,
    time: Moment.from_seconds(index),
    previous: index * (size + 1),
    size,
  }
}

// The batch that follows this one, a second later.
pub fn CustomerBatch.next(self, size: Size) -> CustomerBatch {
  CustomerBatch { id: @id + 1, time: @time + 1s, previous: @end(), size }
}

pub fn CustomerBatch.end(self) -> Position { @previous + @size + 1 }

pub fn CustomerBatch.commit(self) -> Record {
  :commit(Commit {
    position: @end(),
    batch: @id,
    previous: @previous,
    event_count: @size,
    time: @time,
  })
}

pub fn CustomerBatch.event(
  self,
  offset: Int,
  customer: Int,
  operation: Operation,
  take columns: Columns = Map(),
) -> Record {
  key = "customer-{customer}"
  :event(Event { position: @previous + offset + 1, batch: @id, key, operation, columns })
}

// All of its records in log order, if it does the same to each customer from `first_customer` on.
pub fn CustomerBatch.records(
  self,
  first_customer: Int,
  operation: Operation,
  columns: Columns,
) -> List<Record> {
  var records =
    List.filled_by(@size, offset => @event(offset, first_customer + offset, operation, columns))
  records.push(@commit())
  records
}
