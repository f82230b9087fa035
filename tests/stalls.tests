// Checks when `catch_up` says `:stalled`, and that it reads on through repeats until then.

import versions { History, Loader }
import versions/feed { Cursor, Event, Feed, Page, Record }
import ./support/fake_log { catch_up, commit_inserts, commit_two_batches, page_after }
import ./support/paged_log { BatchSize, PageSize, PagedLog, history_of, log_of, two_batches }

with feed

test "a page with nothing new isn't taken for the end of the log" {
  commit_two_batches()
  Feed.read.answer_next(:page(Page { records: [], head: Feed.head }))
  var loader = Loader()
  expect catch_up(edit loader) == :stalled
}

// How many reads a call takes to stall, if each page has these records of `two_batches` and the
// next of the cursors.
fn reads_until_stalled(records: [Record], cursor_of: fn(Int) -> Cursor?) -> Int {
  var loader = Loader(), reads = 0
  progress = loader.catch_up(_ => {
    reads += 1
    :page(Page { records, head: 100, next: cursor_of(reads) })
  })

  expect progress == :stalled and loader.history == history_of(records)
  reads
}

test "a read that gets no further stalls at once, unless it has records and a new cursor" {
  records = two_batches().records
  repeat = records[..1]
  expect reads_until_stalled(repeat, read => "{read}") == 1001
  expect reads_until_stalled(repeat, read => "{read % 2}") == 1001
  expect reads_until_stalled(repeat, _ => "same") == 2
  expect reads_until_stalled(repeat, _ => none) == 2
  expect reads_until_stalled([], read => "{read}") == 1

  // A page of several repeats is still one read. If it first completes a batch, its second reading
  // gets further too, as its positions haven't been read since that batch was applied.
  expect reads_until_stalled(records[..2], read => "{read}") == 1001
  expect reads_until_stalled(records[..5], read => "{read}") == 1002

  // The same holds partway through a run of repeats.
  expect reads_until_stalled(repeat, read => "{min(read, 5)}") == 6
  expect reads_until_stalled(repeat, read => if read <= 5 { "{read}" } else { none }) == 6
}

test "a batch that never ends doesn't keep the call from returning" {
  var loader = Loader(), reads = 0
  progress = loader.catch_up(_ => {
    reads += 1
    event = Event { position: reads, batch: 1, key: "ann", operation: :delete }
    :page(Page { records: [:event(event)], head: 50, next: "{reads}" })
  })

  expect progress == :stalled and reads == 1050 and loader.history == History()
}

test "1,000 pages of repeats in a row stall one call, and the next goes on from them" {
  var log = two_batches(), loader = Loader()
  for _ in 0..1000 { log.records.insert(5, log.records[4]) }
  expect loader.catch_up(from => log.page(from, 1)) == :stalled and log.sent == 1005
  expect loader.catch_up(from => log.page(from, 1)) == :caught_up and log.sent == 1010
  expect loader.history == history_of(log.records)
}

test "a new record or a whole batch starts the count of repeats again" {
  log = two_batches()
  var repeating = PagedLog { records: [], head: 100 }, loader = Loader()
  for record in log.records {
    // A commit's first repeat gets further, as it hasn't been read since its batch was applied.
    repeating.records.extend(List.filled(if record is :commit(_) { 1001 } else { 1000 }, record))
  }

  expect loader.catch_up(from => repeating.page(from, 1)) == :caught_up
  expect loader.history == history_of(log.records)
}

test "a new loader gets past a producer's retry of a whole page" {
  commit_inserts(100)
  records = page_after(0).records
  var log = PagedLog { records: records[..100] + records, head: 1010 }, loader = Loader(), reads = 0
  progress = loader.catch_up(from => {
    reads += 1
    log.page(from, 100)
  })

  expect progress == :caught_up and loader.position() == 1010 and reads == 3
  expect loader.history.changed_after(0).size == 100
}

type RetryCount = Int where 1 <= it <= 4

// After the record at `at`, the producer sends the last `length` again, this many times.
data Retry { at: Size, length: PageSize, times: RetryCount }

test "wherever a log repeats itself, a new loader gets through it in one call" (
  batch_sizes: List<BatchSize>,
  retries: List<Retry>,
  page_size: PageSize,
  seed: Int,
) {
  Feed.reorder(seed)
  records = log_of(batch_sizes)

  var log = PagedLog { records: [], head: Feed.head }, loader = Loader()
  for at, record in records {
    log.records.push(record)
    if retries.first_where(retry => retry.at % records.size == at) is some(retry) {
      for _ in 0..retry.times {
        log.records.extend(records[..at + 1].last_items(retry.length))
      }
    }
  }

  expect loader.catch_up(from => log.page(from, page_size)) == :caught_up
  expect loader.history == history_of(records)
}
