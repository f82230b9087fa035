// A fake change feed, for testing a loader. A test that says `with feed` gets an empty one, and
// calls its methods through the port's name, as in `Feed.commit(…)`.

import net { Host }

// What an event does, before the log gives it a position and a batch.
pub data Change { key: Text, operation: Operation, columns: Columns }

pub fn insert(key: Str, columns: [(Str, Str?)]) -> Change { change(key, :insert, columns) }
pub fn update(key: Str, columns: [(Str, Str?)]) -> Change { change(key, :update, columns) }
pub fn delete(key: Str) -> Change { change(key, :delete, []) }

fn change(key: Str, operation: Operation, pairs: [(Str, Str?)]) -> Change {
  var columns = Columns()
  for (name, value) in pairs { columns[name] = value }
  Change { key, operation, columns }
}

// It answers for any host.
pub shared type FakeFeed { batches: List<List<Record>> = [], pub readonly head: Position = 0 }

pub fn FakeFeed.new() -> FakeFeed { FakeFeed {} }

// Adds a batch to the log, and returns its id. Ids count from 1, and positions go up in tens.
pub fn FakeFeed.commit(edit self, time: Moment, changes: [Change]) -> ignorable Int {
  batch = @batches.size + 1
  previous = @head
  var records = List<Record>()
  for Change { key, operation, columns } in changes {
    @head += 10
    records.push(:event(Event { position: @head, batch, key, operation, columns }))
  }

  @head += 10
  records.push(:commit(Commit {
    position: @head,
    batch,
    previous,
    event_count: changes.size,
    time,
  }))

  @batches.push(records)
  batch
}

pub FakeFeed is Feed {
  // A page has just one new batch, so that a loader has to keep reading.
  fn read(self, _host: Host, after: Position) -> Feed.read {
    var records = List<Record>()
    for batch in @batches {
      records.append(batch.filter(record => record.position() > after))
      if not records.is_empty() { break }
    }

    :page(Page { records, head: @head })
  }
}

with Feed = replaceable(FakeFeed())
