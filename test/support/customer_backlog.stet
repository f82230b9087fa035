// A backlog of changes to 100,000 customers, and a load of it that saves and forgets as it goes.
// Each customer is inserted, and then they move to a new city in turn, round after round.

import versions { History, Loader }
import versions/feed { Bookmark, Columns, Feed, Operation, Page, Record }
import ./checks { check }
import ./customer_batch { CustomerBatch }

pub const customer_count = 100_000
pub const batch_size = 100
const batch_limit = 500

pub data CustomerBacklog { batch_count: Size } where batch_count % batch_limit == 0

pub fn CustomerBacklog.batch(self, index: Size) -> List<Record> {
  require index < @batch_count

  earlier_changes = index * batch_size
  round = earlier_changes / customer_count
  operation: Operation = if round == 0 { :insert } else { :update }
  columns: Columns = Map.of_pairs([("city", "{round}")])
  CustomerBatch.nth(index, batch_size).records(earlier_changes % customer_count, operation, columns)
}

// A page with the next batch.
pub fn CustomerBacklog.page(self, from: Bookmark) -> Feed.read {
  head = CustomerBatch.nth(@batch_count - 1, batch_size).end()
  :page(Page { records: @batch(from.after / (batch_size + 1)), head })
}

// Loads the backlog from this feed, 500 batches a call. After each call it saves, and then forgets
// every version that has ended. It fails if a count along the way is wrong.
pub fn CustomerBacklog.check_load(self, read_from: fn(Bookmark) -> Feed.read, save: fn(History)) {
  call_count = @batch_count / batch_limit
  var loader = Loader(), saved_position = 0, opened_count = 0, dropped_count = 0
  for call in 1..=call_count {
    progress = loader.catch_up(read_from, batch_limit)
    check(
      "the progress of call {call}",
      progress == if call == call_count { :caught_up } else { :more_to_read },
    )

    opened_count += loader.history.changed_after(saved_position).count(row => row.end is :open)
    check("the rows to save after call {call}", opened_count == call * batch_limit * batch_size)
    check("the versions in memory after call {call}", opened_count - dropped_count <= 150_000)
    save(loader.history)
    saved_position = loader.position()

    last_batch = CustomerBatch.nth(call * batch_limit - 1, batch_size)
    dropped_count += loader.forget(last_batch.time, saved_position)
    check(
      "the versions forgotten by call {call}",
      dropped_count == max(opened_count - customer_count, 0),
    )
  }

  check("the versions left", loader.history.changed_after(0).size == customer_count)
}
