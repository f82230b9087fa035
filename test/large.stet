// Loads feeds that are large in each way that could make a step quadratic.

import versions { History, Loader }
import versions/feed { Bookmark, Columns, Commit, Event, Feed, Operation, Page, Record }

data Shape { name: Text, batch_count: Int, batch_size: Size, key_count: Int, version_count: Int }
data Mismatch { shape: Text }

// Each key is inserted once and then updated in turn. Each batch arrives backward.
fn load(shape: Shape) -> Loader {
  var loader = Loader()
  for batch in 0..shape.batch_count {
    previous = loader.position()
    position = previous + shape.batch_size + 1
    time = Moment.from_seconds(batch)
    loader.receive(:commit(Commit {
      position,
      batch,
      previous,
      event_count: shape.batch_size,
      time,
    }))

    for offset in reverse 0..shape.batch_size {
      number = batch * shape.batch_size + offset
      key = "customer-{number % shape.key_count}"
      operation: Operation = if number < shape.key_count { :insert } else { :update }
      var columns = Columns()
      columns["orders"] = "{number}"
      loader.receive(:event(Event {
        position: previous + offset + 1,
        batch,
        key,
        operation,
        columns,
      }))
    }
  }

  loader
}

fn check(shape: Shape) {
  started = Clock.monotonic()
  loader = load(shape)
  rows = loader.history.changed_after(0)
  is_right = rows.size == shape.version_count
    and rows.count(row => row.end is :open) == shape.key_count
    and History.restore(loader.position(), rows) == loader.history

  if not is_right { fail Mismatch { shape: shape.name } }
  Console.print("{shape.name}: {Clock.monotonic() - started}")
}

// A page of a log whose one batch has this many inserts, and arrives backward. The cursor is the
// position that comes next.
fn page_of(batch_size: Size, page_size: Size, from: Bookmark) -> Feed.read {
  head = batch_size + 1
  first = from.cursor?.to_int() else head
  records: List<Record> = List.filled_by(min(page_size, first), offset => {
    position = first - offset
    if position == head {
      :commit(Commit {
        position,
        batch: 1,
        previous: 0,
        event_count: batch_size,
        time: Moment.epoch(),
      })
    } else {
      :event(Event { position, batch: 1, key: "customer-{position}", operation: :insert })
    }
  })

  :page(Page { records, head, next: "{first - records.size}" })
}

fn check_pages(batch_size: Size, page_size: Size) {
  started = Clock.monotonic()
  name = "one batch in pages of {page_size}"
  var loader = Loader()
  progress = loader.catch_up(from => page_of(batch_size, page_size, from))
  if progress is not :caught_up or loader.history.changed_after(0).size != batch_size {
    fail Mismatch { shape: name }
  }

  Console.print("{name}: {Clock.monotonic() - started}")
}

fn main() {
  n = 1_000_000
  check(Shape {
    name: "one batch of many keys",
    batch_count: 1,
    batch_size: n,
    key_count: n,
    version_count: n,
  })

  check(Shape {
    name: "one batch of one key",
    batch_count: 1,
    batch_size: n,
    key_count: 1,
    version_count: 1,
  })

  check(Shape {
    name: "many batches of one key",
    batch_count: n,
    batch_size: 1,
    key_count: 1,
    version_count: n,
  })

  check(Shape {
    name: "many batches of many keys",
    batch_count: n / 100,
    batch_size: 100,
    key_count: n / 10,
    version_count: n,
  })

  check_pages(n, page_size: 1)
  check_pages(n, page_size: 1000)
}
