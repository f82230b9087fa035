// Checks that a loader gets through a log wherever its pages end.

import versions { History, Loader }
import versions/feed { Feed, Page, Record, delete, insert, update }
import ../samples { day }

with feed

type BatchSize = Int where 0 <= it <= 8
type PageSize = Int where 1 <= it <= 12

// Commits batches of these sizes to the fake, and returns their records in the order of arrival.
// Each of three keys is inserted, updated and deleted in turn.
fn log_of(batch_sizes: [BatchSize]) -> List<Record> {
  var log = List<Record>(), count = 0
  for number, size in batch_sizes {
    after = Feed.head
    Feed.commit(
      day(number),
      List.filled_by(size, offset => {
        at = count + offset
        key = "customer {at % 3}"
        match at / 3 % 3 {
          0 => insert(key, [("orders", "0")])
          1 => update(key, [("orders", "{at}")])
          else => delete(key)
        }
      }),
    )

    count += size
    :page(page) = Feed.read("log.example.com", after) else panic("the fake always answers")
    log.extend(page.records)
  }

  log
}

fn history_of(log: [Record]) -> History {
  var loader = Loader()
  for record in log { loader.receive(record) }
  loader.history
}

test "where the pages end never changes the history" (
  batch_sizes: List<BatchSize>,
  page_sizes: List<PageSize>,
  seed: Int,
) {
  Feed.reorder(seed)
  log = log_of(batch_sizes)

  var loader = Loader(), sent = 0, reads = 0
  progress = loader.catch_up(_ => {
    records = log[sent..].first_items(page_sizes.get(reads) else 1)
    sent += records.size
    reads += 1
    :page(Page { records, head: Feed.head })
  })

  expect progress == :caught_up and loader.history == history_of(log)
}
