// Loads feeds that are large in each way that could make a step quadratic.

import versions { History, Loader }
import versions/feed { Bookmark, Columns, Feed, Operation, Page }
import ./support/checks { check, timed }
import ./support/customer_batch { CustomerBatch }

data Shape { batch_count: Size, batch_size: Size, key_count: Int }

// Each key is inserted once and then updated in turn. Each batch arrives backward.
fn load(shape: Shape) -> Loader {
  var loader = Loader()
  for index in 0..shape.batch_count {
    batch = CustomerBatch.nth(index, shape.batch_size)
    loader.receive(batch.commit())
    for offset in reverse 0..batch.size {
      number = index * batch.size + offset
      operation: Operation = if number < shape.key_count { :insert } else { :update }
      columns: Columns = Map.of_pairs([("orders", "{number}")])
      loader.receive(batch.event(offset, number % shape.key_count, operation, columns))
    }
  }

  loader
}

fn check_shape(name: Str, shape: Shape, version_count: Int) {
  timed(name, () => {
    loader = load(shape)
    rows = loader.history.changed_after(0)
    check("the versions of {name}", rows.size == version_count)
    check("the open versions of {name}", rows.count(row => row.end is :open) == shape.key_count)
    check("restoring {name}", History.restore(loader.position(), rows) == loader.history)
  })
}

// A page of a log whose one batch is all inserts, and arrives backward. The cursor is the position
// that comes next.
fn page_of(batch: CustomerBatch, page_size: Size, from: Bookmark) -> Feed.read {
  first = from.cursor?.to_int() else batch.end()
  records = List.filled_by(min(page_size, first), count => {
    position = first - count
    if position == batch.end() {
      batch.commit()
    } else {
      batch.event(position - 1, position, :insert)
    }
  })

  :page(Page { records, head: batch.end(), next: "{first - records.size}" })
}

fn check_pages(batch_size: Size, page_size: Size) {
  name = "one batch in pages of {page_size}"
  timed(name, () => {
    batch = CustomerBatch.nth(0, batch_size)
    var loader = Loader()
    progress = loader.catch_up(from => page_of(batch, page_size, from))
    check(name, progress is :caught_up and loader.history.changed_after(0).size == batch_size)
  })
}

fn main() {
  n = 1_000_000
  check_shape(
    "one batch of many keys",
    Shape { batch_count: 1, batch_size: n, key_count: n },
    version_count: n,
  )
  check_shape(
    "one batch of one key",
    Shape { batch_count: 1, batch_size: n, key_count: 1 },
    version_count: 1,
  )
  check_shape(
    "many batches of one key",
    Shape { batch_count: n, batch_size: 1, key_count: 1 },
    version_count: n,
  )
  check_shape(
    "many batches of many keys",
    Shape { batch_count: n / 100, batch_size: 100, key_count: n / 10 },
    version_count: n,
  )
  check_pages(n, page_size: 1)
  check_pages(n, page_size: 1000)
}
