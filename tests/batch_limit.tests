// Checks when a call with a limit of batches returns, and what it says.

import versions { Loader }
import versions/feed { Change, Feed, Page, Record, insert, update }
import ../samples { at, day }
import ../test/support/customer_backlog { CustomerBacklog }
import ../test/support/saved_table { SavedTable }
import ./support/fake_log { catch_up, page_after }
import ./support/paged_log { BatchSize, PageSize, PagedLog, history_of, log_of }

with feed

fn commit_three_inserts() {
  for key in ["ann", "bo", "cy"] { Feed.commit(day(1), [insert(key, [])]) }
}

test "a call that has applied its limit says that there's more, and the next goes on" {
  commit_three_inserts()
  var loader = Loader()
  expect catch_up(edit loader, batch_limit: 2) == :more_to_read and loader.position() == 40
  expect catch_up(edit loader, batch_limit: 2) == :caught_up and loader.position() == 60
  expect Feed.read.calls.size == 3
}

test "a call that reaches the head is caught up, even at its limit" {
  commit_three_inserts()
  var loader = Loader()
  expect catch_up(edit loader, each(3, 4, Int.max_value())) == :caught_up
  expect loader.position() == 60
}

test "a limit counts batches, and not pages" {
  commit_three_inserts()
  Feed.limit_pages(1)
  var loader = Loader()
  expect catch_up(edit loader, batch_limit: 1) == :more_to_read and loader.position() == 20
}

test "an empty batch counts toward the limit" {
  for _ in 0..3 { Feed.commit(day(1), []) }
  var loader = Loader()
  expect catch_up(edit loader, batch_limit: 2) == :more_to_read and loader.position() == 20
  expect catch_up(edit loader, batch_limit: 2) == :caught_up and loader.position() == 30
  expect loader.history.changed_after(0).is_empty()
}

test "a call that's stopped short of its limit is stalled" {
  commit_three_inserts()
  Feed.stop_in(batch: 2)
  var loader = Loader()
  expect catch_up(edit loader, batch_limit: 2) == :stalled and loader.position() == 20

  // The batch that it began counts for the call that finishes it.
  Feed.heal()
  expect catch_up(edit loader, batch_limit: 1) == :more_to_read and loader.position() == 40
}

test "a limit of 1 is caught up in one call, if one page has every batch" {
  var log = PagedLog { records: log_of([1, 1, 1]), head: 60 }, loader = Loader()
  expect loader.catch_up(from => log.page(from, 6), batch_limit: 1) == :caught_up
  expect loader.position() == 60
}

test "a batch past the limit is still refused, if it's in the same page" {
  Feed.commit(day(1), [insert("ann", [])])
  Feed.commit(day(2), [update("bob", [])])
  page = Page { records: page_after(0).records + page_after(20).records, head: 40 }
  var loader = Loader()
  expect loader.catch_up(_ => :page(page), batch_limit: 1) fails :update_of_missing_key(30)
  expect loader.position() == 20 and loader.history.changed_after(0).map(row => row.key) == ["ann"]
}

type SmallBatchLimit = Int where 1 <= it <= 4

test "a call ends with the page that reaches its limit, and no limit changes the history" (
  batch_sizes: List<BatchSize>,
  page_size: PageSize,
  limit: SmallBatchLimit,
  seed: Int,
) {
  Feed.reorder(seed)
  records = log_of(batch_sizes)

  // How many records have been sent when each batch is whole.
  var ends = List<Int>()
  for size in batch_sizes { ends.push((ends.last() else 0) + size + 1) }

  var log = PagedLog { records, head: Feed.head }, loader = Loader()
  loop {
    needed = ends.filter(end => end > log.sent).get(limit - 1) else records.size
    progress = loader.catch_up(from => log.page(from, page_size), limit)
    expect log.sent == min(needed.round_up(page_size), records.size)
    expect loader.history == history_of(records[..log.sent])
    expect progress == if log.sent == records.size { :caught_up } else { :more_to_read }
    if progress is :caught_up { break }
  }
}

test "a backlog of 600,000 changes is loaded with at most 150,000 versions in memory" {
  backlog = CustomerBacklog { batch_count: 6000 }
  for index in 0..backlog.batch_count { Feed.commit(at(index), changes_in(backlog.batch(index))) }

  var table = SavedTable {}
  backlog.check_load(from => Feed.read("log.example.com", from), save: history => {
    expect history.changed_after(0).size <= 150_000
    table.save(history)
  })

  expect table.rows.size == 600_000
}

fn changes_in(records: [Record]) -> List<Change> {
  records.filter_map(record => match record {
    :event(event) => Change { key: event.key, operation: event.operation, columns: event.columns }
    :commit(_) => none
  })
}
