// A log whose pages may end anywhere, unlike the fake's, for a test that says `with feed`.

import versions { History, Loader }
import versions/feed { Bookmark, Feed, Page, Position, Record, delete, insert, update }
import ../../samples { day }
import ./fake_log { page_after }

with feed

pub type BatchSize = Int where 0 <= it <= 8
pub type PageSize = Int where 1 <= it <= 12

// Commits batches of these sizes to the fake, and returns their records in the order of arrival.
// Each of three keys is inserted, updated and deleted in turn.
pub fn log_of(batch_sizes: [BatchSize]) -> List<Record> {
  var log = List<Record>(), count = 0
  for number, size in batch_sizes {
    after = Feed.head
    Feed.commit(
      day(number),
      List.filled_by(size, offset => {
        at = count + offset
        key = "customer {at % 3}"
        match at / 3 % 3 {
          0 => insert(key, [("orders", "0")])
          1 => update(key, [("orders", "{at}")])
          else => delete(key)
        }
      }),
    )

    count += size
    log.extend(page_after(after).records)
  }

  log
}

pub fn history_of(log: [Record]) -> History {
  var loader = Loader()
  for record in log { loader.receive(record) }
  loader.history
}

// A provider whose cursor is an index into its log, and which counts the records that it sends.
pub data PagedLog { records: List<Record>, head: Position, sent: Int = 0 }

pub fn PagedLog.page(edit self, from: Bookmark, size: Size) -> Feed.read {
  start =
    from.cursor?.to_int() else @records.partition_point(record => record.position() <= from.after)
  records = @records[start..].first_items(size)
  @sent += records.size
  :page(Page { records, head: @head, next: "{start + records.size}" })
}

// Its batches are at positions 10 to 30, and 40 to 100.
pub fn two_batches() -> PagedLog { PagedLog { records: log_of([2, 6]), head: 100 } }
