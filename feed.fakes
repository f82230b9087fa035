// A fake change feed, for testing a loader. A test that says `with feed` gets an empty one, and
// calls its methods through the port's name, as in `Feed.commit(…)`.

import net { Host }
import random
import sim

// What an event does, before the log gives it a position and a batch.
pub data Change { key: Text, operation: Operation, columns: Columns }

pub fn insert(key: Str, columns: [(Str, Str?)]) -> Change { change(key, :insert, columns) }
pub fn update(key: Str, columns: [(Str, Str?)]) -> Change { change(key, :update, columns) }
pub fn delete(key: Str) -> Change { change(key, :delete, []) }

fn change(key: Str, operation: Operation, pairs: [(Str, Str?)]) -> Change {
  var columns = Columns()
  for (name, value) in pairs { columns[name] = value }
  Change { key, operation, columns }
}

// The log's records are this far apart, so that a loader can't rely on consecutive positions.
const position_step = 10

// Inside the fake, records and batches go by their indexes in its lists, which count from 0. Its
// callers see positions and ids, and only these four functions convert.
fn position_of(record_index: Size) -> Position { (record_index + 1) * position_step }
fn record_index_of(position: Position) -> Int { position / position_step - 1 }
fn id_of(batch_index: Size) -> Int { batch_index + 1 }
fn batch_index_of(id: Int) -> Int { id - 1 }

// It answers for any host. Its faults can be combined, and each lasts until `heal`.
pub shared type FakeFeed {
  pub readonly head: Position = 0,
  records: List<Record> = [],
  batches: List<LoggedBatch> = [],
  faults: Faults = Faults {},
  // Each is worked out once, so that a small page doesn't cost as much as its whole batch.
  deliveries: Map<Delivery, Frozen<List<Position>>> = Map(),
}

data LoggedBatch { end: Position, positions: List<Position> }

data Faults {
  replay_count: Size = 0,
  reorder_seed: Int? = none,
  stop: Stop? = none,
  page_limit: PageLimit? = none,
}

data Stop { batch_index: Size, missing: Missing }

// How many records are withheld from the end of the batch at this index, if it has that many.
fn Faults.withheld_from(self, index: Size) -> Int {
  stop = @stop else return 0
  if index < stop.batch_index { return 0 }
  if index == stop.batch_index { stop.missing } else { Int.max_value() }
}

// A batch that lacked no records would be whole.
pub type Missing = Int where it >= 1

// A page has at least one new record if there is one.
pub type PageLimit = Int where it >= 1

pub fn FakeFeed.new() -> FakeFeed { FakeFeed {} }

// Adds a batch to the log, and returns its id. Ids count from 1, and positions go up in tens.
pub fn FakeFeed.commit(edit self, time: Moment, changes: [Change]) -> ignorable Int {
  batch = id_of(@batches.size)
  previous = @head
  first = @records.size
  for Change { key, operation, columns } in changes {
    @head = position_of(@records.size)
    @records.push(:event(Event { position: @head, batch, key, operation, columns }))
  }

  @head = position_of(@records.size)
  @records.push(:commit(Commit {
    position: @head,
    batch,
    previous,
    event_count: changes.size,
    time,
  }))

  positions = @records[first..].map(record => record.position())
  @batches.push(LoggedBatch { end: @head, positions })
  batch
}

// Makes each read begin by repeating up to `count` records that the reader has already had.
pub fn FakeFeed.replay(edit self, count: Size) { @faults.replay_count = count }

// Shuffles the records of each batch, including its commit. A seed always gives the same order.
// A reader that's partway through a batch gets the rest of it in the order that it began with.
pub fn FakeFeed.reorder(edit self, seed: Int) { @faults.reorder_seed = seed }

// Makes the feed end in the middle of this batch, without its last `missing` records.
pub fn FakeFeed.stop_in(edit self, batch: Int, missing: Missing = 1) {
  require 1 <= batch <= @batches.size

  @faults.stop = Stop { batch_index: batch_index_of(batch), missing }
}

// Makes each read send at most `limit` new records. Any that are replayed come on top.
pub fn FakeFeed.limit_pages(edit self, limit: PageLimit) { @faults.page_limit = limit }

pub fn FakeFeed.heal(edit self) { @faults = Faults {} }

pub FakeFeed is Feed {
  // A page has records of just one new batch, so that a loader has to keep reading.
  fn read(edit self, _host: Host, from: Bookmark) -> Feed.read {
    if sim.should_fail("the feed is unavailable") { return :unavailable }

    index = @batches.partition_point(batch => batch.end <= from.after)
    place = @place_in(index, from.cursor)
    due = @delivered(index, place.seed, from.after)
    had = due.first_items(place.sent)
    fresh = due[had.size..].first_items(@faults.page_limit else due.size)
    sent = place.sent + fresh.size

    // A page that ends between batches has no cursor, but one that ends at a stop isn't there yet.
    is_inside = sent > 0 and (sent < due.size or @faults.withheld_from(index) > 0)
    :page(Page {
      records: (@repeats(index, from.after, had) + fresh).map(position => @record_at(position)),
      head: @head,
      next: if is_inside { Place { ..place, sent }.cursor() } else { none },
    })
  }
}

// How many records a reader has had of the batch at this index. The seed is the one that the reader
// began with, since a count says nothing about another order.
data Place { index: Size, sent: Size, seed: Int? }

fn Place.cursor(self) -> Cursor {
  if @seed is some(seed) { "{@index} {@sent} {seed}" } else { "{@index} {@sent}" }
}

// Where the cursor is in the batch at this index, or the batch's start if it isn't in that one.
fn FakeFeed.place_in(self, index: Size, cursor: Cursor?) -> Place {
  numbers = (cursor else "").split(' ').filter_map(word => word.to_int())
  if numbers.first() == index and numbers.get(1) is some(sent) {
    Place { index, sent, seed: numbers.get(2) }
  } else {
    Place { index, sent: 0, seed: @faults.reorder_seed }
  }
}

// The positions that a replay sends again. They reach back from those that the reader has had of
// the batch at this index.
fn FakeFeed.repeats(edit self, index: Size, after: Position, had: [Position]) -> List<Position> {
  var latest_first = had.last_items(@faults.replay_count).reversed()
  for earlier in reverse 0..=index {
    if latest_first.size == @faults.replay_count { break }
    positions = @delivered(earlier, @faults.reorder_seed, after: 0)
    for position in reverse positions.value {
      if latest_first.size == @faults.replay_count { break }
      if position <= after { latest_first.push(position) }
    }
  }

  latest_first.reversed()
}

// The positions above `after` that a reader can get of the batch at this index, in the order that
// they arrive.
fn FakeFeed.delivered(
  edit self,
  index: Size,
  seed: Int?,
  after: Position,
) -> Frozen<List<Position>> {
  batch = @batches.get(index) else return Frozen.of([])
  delivery = Delivery { index, seed, withheld: @faults.withheld_from(index), after }
  @deliveries.get_or_insert_by(delivery, () => Frozen.of(delivery.arrange(batch.positions)))
}

// All that decides which of a batch's positions arrive, and in what order.
data Delivery { index: Size, seed: Int?, withheld: Int, after: Position }

fn Delivery.arrange(self, logged: [Position]) -> List<Position> {
  var positions = copy logged
  if @seed is some(seed) {
    var rng = random.stream(seed, @index)
    rng.shuffle(edit positions)
  }

  positions.truncate(max(positions.size - @withheld, 0))
  positions.filter(position => position > @after)
}

fn FakeFeed.record_at(self, position: Position) -> Record { @records[record_index_of(position)] }

with Feed = replaceable(FakeFeed())
