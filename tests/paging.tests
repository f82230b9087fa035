// Checks that a loader gets through a log wherever its pages end.

import versions { History, Loader }
import versions/feed {
  Bookmark, Cursor, Event, Feed, Page, Position, Record, delete, insert, update,
}
import ../samples { day }
import ./support/fake_log { commit_inserts, page_after }

with feed

type BatchSize = Int where 0 <= it <= 8
type PageSize = Int where 1 <= it <= 12
type SmallBatchLimit = Int where 1 <= it <= 4
type RetryCount = Int where 1 <= it <= 4

// Commits batches of these sizes to the fake, and returns their records in the order of arrival.
// Each of three keys is inserted, updated and deleted in turn.
fn log_of(batch_sizes: [BatchSize]) -> List<Record> {
  var log = List<Record>(), count = 0
  for number, size in batch_sizes {
    after = Feed.head
    Feed.commit(
      day(number),
      List.filled_by(size, offset => {
        at = count + offset
        key = "customer {at % 3}"
        match at / 3 % 3 {
          0 => insert(key, [("orders", "0")])
          1 => update(key, [("orders", "{at}")])
          else => delete(key)
        }
      }),
    )

    count += size
    log.extend(page_after(after).records)
  }

  log
}

fn history_of(log: [Record]) -> History {
  var loader = Loader()
  for record in log { loader.receive(record) }
  loader.history
}

// A provider whose cursor is an index into its log, and which counts the records that it sends.
data PagedLog { records: List<Record>, head: Position, sent: Int = 0 }

fn PagedLog.page(edit self, from: Bookmark, size: Size) -> Feed.read {
  start =
    from.cursor?.to_int() else @records.partition_point(record => record.position() <= from.after)
  records = @records[start..].first_items(size)
  @sent += records.size
  :page(Page { records, head: @head, next: "{start + records.size}" })
}

// Its batches are at positions 10 to 30, and 40 to 100.
fn two_batches() -> PagedLog { PagedLog { records: log_of([2, 6]), head: 100 } }

test "where the pages end never changes the history" (
  batch_sizes: List<BatchSize>,
  page_sizes: List<PageSize>,
  seed: Int,
) {
  Feed.reorder(seed)
  records = log_of(batch_sizes)

  var log = PagedLog { records, head: Feed.head }, loader = Loader(), sizes = copy page_sizes
  expect loader.catch_up(from => log.page(from, sizes.pop() else 1)) == :caught_up
  expect loader.history == history_of(records) and log.sent == records.size
}

test "a batch of 200,000 inserts is loaded in one call, and each record is sent once" {
  commit_inserts(200_000)
  var log = PagedLog { records: page_after(0).records, head: Feed.head }, loader = Loader()
  expect loader.catch_up(from => log.page(from, 1000)) == :caught_up
  expect log.sent == 200_001 and loader.history.changed_after(0).size == 200_000
}

test "after an empty page or a failed read, the next call goes on where the last page ended" {
  var log = two_batches(), loader = Loader()
  stop = each(1..10)
  expect loader.catch_up(from => log.page(from, Int(log.sent < stop))) == :stalled
  expect loader.catch_up(_ => :timed_out) fails :timed_out
  expect loader.catch_up(from => log.page(from, 1)) == :caught_up
  expect loader.history == history_of(log.records) and log.sent == 10
}

test "after a refusal, reading begins at the last applied commit" {
  var log = two_batches(), loader = Loader()
  stray: Record = :event(Event { position: 110, batch: 3, key: "ann", operation: :delete })
  expect loader.catch_up(from => log.page(from, Int(log.sent < 6))) == :stalled

  if each(true, false) {
    expect loader.receive(stray) fails :unfinished_batch(2)
  } else {
    page = Page { records: [stray], head: 100, next: "7" }
    expect loader.catch_up(_ => :page(page)) fails :unfinished_batch(2)
  }

  expect loader.catch_up(from => log.page(from, 1)) == :caught_up
  expect loader.history == history_of(log.records) and log.sent == 6 + 7
}

test "a reading gets past records that the loader already has" {
  var log = two_batches(), loader = Loader()
  for record in log.records[..each(1..10)] { loader.receive(record) }

  // With no cursor, this provider replays its log from the beginning.
  expect loader.catch_up(from => log.page(Bookmark { ..from, after: 0 }, 1)) == :caught_up
  expect loader.history == history_of(log.records)
}

test "1,000 pages of repeats in a row stall one call, and the next goes on from them" {
  var log = two_batches(), loader = Loader()
  for _ in 0..1000 { log.records.insert(5, log.records[4]) }
  expect loader.catch_up(from => log.page(from, 1)) == :stalled and log.sent == 1005
  expect loader.catch_up(from => log.page(from, 1)) == :caught_up and log.sent == 1010
  expect loader.history == history_of(log.records)
}

test "a new record or a whole batch starts the count of repeats again" {
  log = two_batches()
  var repeating = PagedLog { records: [], head: 100 }, loader = Loader()
  for record in log.records {
    // A commit's first repeat gets further, as it hasn't been read since its batch was applied.
    repeating.records.extend(List.filled(if record is :commit(_) { 1001 } else { 1000 }, record))
  }

  expect loader.catch_up(from => repeating.page(from, 1)) == :caught_up
  expect loader.history == history_of(log.records)
}

// How many reads a call takes to stall, if each page has these records and the next of the cursors.
fn reads_until_stalled(records: [Record], cursor_of: fn(Int) -> Cursor?) -> Int {
  var loader = Loader(), reads = 0
  progress = loader.catch_up(_ => {
    reads += 1
    :page(Page { records, head: 20, next: cursor_of(reads) })
  })

  expect progress == :stalled and loader.position() == 0
  reads
}

test "a read that gets no further stalls at once, unless it has records and a new cursor" {
  repeat = log_of([1])[..1].list()
  expect reads_until_stalled(repeat, read => "{read}") == 1001
  expect reads_until_stalled(repeat, read => "{read % 2}") == 1001
  expect reads_until_stalled(repeat, _ => "same") == 2
  expect reads_until_stalled(repeat, _ => none) == 2
  expect reads_until_stalled([], read => "{read}") == 1

  // The same holds partway through a run of repeats.
  expect reads_until_stalled(repeat, read => "{min(read, 5)}") == 6
  expect reads_until_stalled(repeat, read => if read <= 5 { "{read}" } else { none }) == 6
}

test "a new loader gets past a producer's retry of a whole page" {
  commit_inserts(100)
  records = page_after(0).records
  var log = PagedLog { records: records[..100] + records, head: 1010 }, loader = Loader(), reads = 0
  progress = loader.catch_up(from => {
    reads += 1
    log.page(from, 100)
  })

  expect progress == :caught_up and loader.position() == 1010 and reads == 3
  expect loader.history.changed_after(0).size == 100
}

// After the record at `at`, the producer sends the last `length` again, this many times.
data Retry { at: Size, length: PageSize, times: RetryCount }

test "wherever a log repeats itself, a new loader gets through it in one call" (
  batch_sizes: List<BatchSize>,
  retries: List<Retry>,
  page_size: PageSize,
  seed: Int,
) {
  Feed.reorder(seed)
  records = log_of(batch_sizes)

  var log = PagedLog { records: [], head: Feed.head }, loader = Loader()
  for at, record in records {
    log.records.push(record)
    if retries.first_where(retry => retry.at % records.size == at) is some(retry) {
      for _ in 0..retry.times {
        log.records.extend(records[..at + 1].last_items(retry.length))
      }
    }
  }

  expect loader.catch_up(from => log.page(from, page_size)) == :caught_up
  expect loader.history == history_of(records)
}

test "a feed that only moves its cursor doesn't keep the call from returning" {
  log = two_batches()
  (record_count, expected_reads) = each((0, 1), (2, 1001), (5, 1002))
  records = log.records[..record_count].list()
  var loader = Loader(), reads = 0
  progress = loader.catch_up(_ => {
    reads += 1
    :page(Page { records, head: log.head, next: "{reads}" })
  })

  expect progress == :stalled and reads == expected_reads
}

test "a batch that never ends doesn't keep the call from returning" {
  var loader = Loader(), reads = 0
  progress = loader.catch_up(_ => {
    reads += 1
    event = Event { position: reads, batch: 1, key: "ann", operation: :delete }
    :page(Page { records: [:event(event)], head: 50, next: "{reads}" })
  })

  expect progress == :stalled and reads == 1050 and loader.history == History()
}

test "a call ends with the page that reaches its limit, and no limit changes the history" (
  batch_sizes: List<BatchSize>,
  page_size: PageSize,
  limit: SmallBatchLimit,
  seed: Int,
) {
  Feed.reorder(seed)
  records = log_of(batch_sizes)

  // How many records have been sent when each batch is whole.
  var ends = List<Int>()
  for size in batch_sizes { ends.push((ends.last() else 0) + size + 1) }

  var log = PagedLog { records, head: Feed.head }, loader = Loader()
  loop {
    needed = ends.filter(end => end > log.sent).get(limit - 1) else records.size
    progress = loader.catch_up(from => log.page(from, page_size), limit)
    expect log.sent == min(needed.round_up(page_size), records.size)
    expect loader.history == history_of(records[..log.sent])
    expect progress == if log.sent == records.size { :caught_up } else { :more_to_read }
    if progress is :caught_up { break }
  }
}

test "a limit of 1 is caught up in one call, if one page has every batch" {
  var log = PagedLog { records: log_of([1, 1, 1]), head: 60 }, loader = Loader()
  expect loader.catch_up(from => log.page(from, 6), batch_limit: 1) == :caught_up
  expect loader.position() == 60
}
