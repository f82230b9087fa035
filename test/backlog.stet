// Loads a backlog of 5 million changes to 100,000 customers, 500 batches a call, and forgets after
// each call.

import versions { Loader }
import versions/feed { Bookmark, Columns, Feed, Operation, Page }
import ./support/checks { check, timed }
import ./support/customer_batch { CustomerBatch }

const customer_count = 100_000
const batch_size = 100
const batch_count = 50_000

// A page with the next batch.
fn page_of(from: Bookmark) -> Feed.read {
  index = from.after / (batch_size + 1)
  round = index * batch_size / customer_count
  operation: Operation = if round == 0 { :insert } else { :update }
  columns: Columns = Map.of_pairs([("city", "{round}")])
  batch = CustomerBatch.nth(index, batch_size)
  records = batch.records(index * batch_size % customer_count, operation, columns)
  :page(Page { records, head: CustomerBatch.nth(batch_count - 1, batch_size).end() })
}

fn load_backlog() {
  var loader = Loader(), saved_position = 0, opened_count = 0, dropped_count = 0
  for call in 1..=100 {
    progress = loader.catch_up(page_of, batch_limit: 500)
    opened_count += loader.history.changed_after(saved_position).count(row => row.end is :open)
    saved_position = loader.position()

    is_right = progress == (if call == 100 { :caught_up } else { :more_to_read })
      and opened_count == 50_000 * call
      and opened_count - dropped_count <= 150_000

    check("call {call}", is_right)
    dropped_count += loader.forget(Moment.from_seconds(500 * call - 1), saved_position)
  }
}

fn main() { timed("backlog", load_backlog) }
