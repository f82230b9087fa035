// A fake change feed, for testing a loader. A test that says `with feed` gets an empty one, and
// calls its methods through the port's name, as in `Feed.commit(…)`.

import net { Host }
import random
import sim

// What an event does, before the log gives it a position and a batch.
pub data Change { key: Text, operation: Operation, columns: Columns }

pub fn insert(key: Str, columns: [(Str, Str?)]) -> Change { change(key, :insert, columns) }
pub fn update(key: Str, columns: [(Str, Str?)]) -> Change { change(key, :update, columns) }
pub fn delete(key: Str) -> Change { change(key, :delete, []) }

fn change(key: Str, operation: Operation, pairs: [(Str, Str?)]) -> Change {
  var columns = Columns()
  for (name, value) in pairs { columns[name] = value }
  Change { key, operation, columns }
}

// It answers for any host. Its faults can be combined, and each lasts until `heal`.
pub shared type FakeFeed {
  pub readonly head: Position = 0,
  batches: List<LoggedBatch> = [],
  faults: Faults = Faults {},
}

data LoggedBatch { end: Position, records: List<Record> }
data Faults { replay_count: Size = 0, reorder_seed: Int? = none, stop: Stop? = none }
data Stop { batch: Int, missing: Missing }

// A batch that lacked no records would be whole.
pub type Missing = Int where it >= 1

pub fn FakeFeed.new() -> FakeFeed { FakeFeed {} }

// Adds a batch to the log, and returns its id. Ids count from 1, and positions go up in tens.
pub fn FakeFeed.commit(edit self, time: Moment, changes: [Change]) -> ignorable Int {
  batch = @batches.size + 1
  previous = @head
  var records = List<Record>()
  for Change { key, operation, columns } in changes {
    @head += 10
    records.push(:event(Event { position: @head, batch, key, operation, columns }))
  }

  @head += 10
  records.push(:commit(Commit {
    position: @head,
    batch,
    previous,
    event_count: changes.size,
    time,
  }))

  @batches.push(LoggedBatch { end: @head, records })
  batch
}

// Makes each read begin by repeating up to `count` records that the reader has already had.
pub fn FakeFeed.replay(edit self, count: Size) { @faults.replay_count = count }

// Shuffles the records of each batch, including its commit. A seed always gives the same order.
pub fn FakeFeed.reorder(edit self, seed: Int) { @faults.reorder_seed = seed }

// Makes the feed end in the middle of this batch, without its last `missing` records.
pub fn FakeFeed.stop_in(edit self, batch: Int, missing: Missing = 1) {
  require 1 <= batch <= @batches.size

  @faults.stop = Stop { batch, missing }
}

pub fn FakeFeed.heal(edit self) { @faults = Faults {} }

pub FakeFeed is Feed {
  // A page has just one new batch, so that a loader has to keep reading.
  fn read(self, _host: Host, from: Bookmark) -> Feed.read {
    if sim.should_fail("the feed is unavailable") { return :unavailable }

    after = from.after
    next = @batches.partition_point(batch => batch.end <= after)
    fresh = @delivered(next).filter(record => record.position() > after)
    :page(Page { records: @repeats(next, after) + fresh, head: @head })
  }
}

// The records that a replay sends again, which reach back from the batch at this index.
fn FakeFeed.repeats(self, next: Size, after: Position) -> List<Record> {
  var latest_first = List<Record>()
  for index in reverse 0..=next {
    for record in @delivered(index).reversed() {
      if latest_first.size == @faults.replay_count { return latest_first.reversed() }
      if record.position() <= after { latest_first.push(record) }
    }
  }

  latest_first.reversed()
}

// What a reader can get of the batch at this index, in the order that it arrives.
fn FakeFeed.delivered(self, index: Size) -> List<Record> {
  batch = @batches.get(index) else return []
  var records = copy batch.records
  if @faults.reorder_seed is some(seed) {
    var rng = random.stream(seed, index)
    rng.shuffle(edit records)
  }

  if @faults.stop is some(stop) {
    id = index + 1
    if id > stop.batch { return [] }
    if id == stop.batch { records.truncate(max(records.size - stop.missing, 0)) }
  }

  records
}

with Feed = replaceable(FakeFeed())
