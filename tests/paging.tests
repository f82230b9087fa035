// Checks that a loader gets through a log wherever its pages end.

import versions { History, Loader }
import versions/feed { Bookmark, Event, Feed, Page, Position, Record, insert }
import ../samples { day }
import ./support/fake_log { catch_up, commit_inserts, commit_three_batches, loaded, page_after }
import ./support/paged_log { BatchSize, PageSize, PagedLog, history_of, log_of, two_batches }

with feed

test "where the pages end never changes the history" (
  batch_sizes: List<BatchSize>,
  page_sizes: List<PageSize>,
  seed: Int,
) {
  Feed.reorder(seed)
  records = log_of(batch_sizes)

  var log = PagedLog { records, head: Feed.head }, loader = Loader(), sizes = copy page_sizes
  expect loader.catch_up(from => log.page(from, sizes.pop() else 1)) == :caught_up
  expect loader.history == history_of(records) and log.sent == records.size
}

test "a batch of 200,000 inserts is loaded in one call, and each record is sent once" {
  commit_inserts(200_000)
  var log = PagedLog { records: page_after(0).records, head: Feed.head }, loader = Loader()
  expect loader.catch_up(from => log.page(from, 1000)) == :caught_up
  expect log.sent == 200_001 and loader.history.changed_after(0).size == 200_000
}

test "after an empty page or a failed read, the next call goes on where the last page ended" {
  var log = two_batches(), loader = Loader()
  stop = each(1..10)
  expect loader.catch_up(from => log.page(from, Int(log.sent < stop))) == :stalled
  expect loader.catch_up(_ => :timed_out) fails :timed_out
  expect loader.catch_up(from => log.page(from, 1)) == :caught_up
  expect loader.history == history_of(log.records) and log.sent == 10
}

test "after a refusal, reading begins at the last applied commit" {
  var log = two_batches(), loader = Loader()
  stray: Record = :event(Event { position: 110, batch: 3, key: "ann", operation: :delete })
  expect loader.catch_up(from => log.page(from, Int(log.sent < 6))) == :stalled

  if each(true, false) {
    expect loader.receive(stray) fails :unfinished_batch(2)
  } else {
    page = Page { records: [stray], head: 100, next: "7" }
    expect loader.catch_up(_ => :page(page)) fails :unfinished_batch(2)
  }

  expect loader.catch_up(from => log.page(from, 1)) == :caught_up
  expect loader.history == history_of(log.records) and log.sent == 6 + 7
}

test "a reading gets past records that the loader already has" {
  var log = two_batches(), loader = Loader()
  for record in log.records[..each(1..10)] { loader.receive(record) }

  // With no cursor, this provider replays its log from the beginning.
  expect loader.catch_up(from => log.page(Bookmark { ..from, after: 0 }, 1)) == :caught_up
  expect loader.history == history_of(log.records)
}

test "a batch that doesn't fit in one read is loaded" (seed: Int) {
  commit_inserts(10)
  Feed.limit_pages(5)
  var loader = Loader()
  expect catch_up(edit loader) == :caught_up and loader.position() == 110
  expect loader.history.changed_after(0).count(row => row.end is :open) == 10
  expect Feed.read.calls.size == 3

  Feed.limit_pages(1)
  Feed.reorder(seed)
  Feed.replay(3)
  var other = Loader()
  expect catch_up(edit other) == :caught_up and other.history == loader.history
}

test "a long batch that's cut off isn't saved, and is finished later or after a restart" {
  Feed.commit(day(1), [insert("ann", [("city", "Oslo")])])
  long = commit_inserts(10)
  Feed.limit_pages(3)
  Feed.stop_in(long)
  var loader = Loader()
  expect catch_up(edit loader) == :stalled and loader.position() == 20
  rows = loader.history.changed_after(0)
  expect rows.map(row => row.key) == ["ann"]

  Feed.heal()
  Feed.limit_pages(3)
  if each(true, false) { loader = Loader.resume(History.restore(20, rows)) }
  expect catch_up(edit loader) == :caught_up and loader.position() == 130
  expect loader.history.changed_after(0).size == 11
}

// The fake sends one new batch at a time, but a real feed may fill a page with several, and part of
// another. This is the rest of the log, with its last `missing` records left out.
fn long_page(after: Position, missing: Size) -> Feed.read {
  var records = List<Record>()
  for end in [0, 30, 70] {
    if end >= after { records.extend(page_after(end).records) }
  }

  :page(Page { records: records[..records.size - missing], head: Feed.head })
}

test "a page may hold several batches, and end anywhere" (seed: Int) {
  commit_three_batches()
  expected = loaded()
  Feed.replay(each(0, 4))
  Feed.reorder(seed)
  missing = each(0..=6)

  var loader = Loader()
  progress =
    loader.catch_up(from => long_page(from.after, if from.after == 0 { missing } else { 0 }))
  expect progress == :caught_up and loader == expected
}
