// Loads a backlog of 5 million changes to 100,000 customers, 500 batches a call, and forgets after
// each call.

import versions { Loader }
import versions/feed { Bookmark, Columns, Commit, Event, Feed, Operation, Page, Record }

const customer_count = 100_000
const batch_size = 100
const batch_count = 50_000

// A batch takes a position for each of its events, and one for its commit.
const stride = batch_size + 1

data Mismatch { after_calls: Int }

// A page with the next batch, whose id is the second that it's dated.
fn page_of(from: Bookmark) -> Feed.read {
  batch = from.after / stride
  round = batch * batch_size / customer_count
  operation: Operation = if round == 0 { :insert } else { :update }
  columns: Columns = Map.of_pairs([("city", "{round}")])
  var records: List<Record> = List.filled_by(batch_size, offset => {
    key = "customer-{(batch * batch_size + offset) % customer_count}"
    :event(Event { position: from.after + offset + 1, batch, key, operation, columns })
  })

  records.push(:commit(Commit {
    position: from.after + stride,
    batch,
    previous: from.after,
    event_count: batch_size,
    time: Moment.from_seconds(batch),
  }))

  :page(Page { records, head: batch_count * stride })
}

fn main() {
  started = Clock.monotonic()
  var loader = Loader(), saved_position = 0, opened_count = 0, dropped_count = 0
  for call in 1..=100 {
    progress = loader.catch_up(page_of, batch_limit: 500)
    opened_count += loader.history.changed_after(saved_position).count(row => row.end is :open)
    saved_position = loader.position()

    is_right = progress == (if call == 100 { :caught_up } else { :more_to_read })
      and opened_count == 50_000 * call
      and opened_count - dropped_count <= 150_000

    if not is_right { fail Mismatch { after_calls: call } }
    dropped_count += loader.forget(Moment.from_seconds(500 * call - 1), saved_position)
  }

  Console.print("backlog: {Clock.monotonic() - started}")
}
