// Checks that each of the fake's faults really happens, and that a loader survives it.

import tasks
import versions { Loader, ReadError }
import versions/feed {
  Bookmark, Columns, Cursor, FakeFeed, Feed, Page, Position, Record, delete, insert, update,
}
import ../samples { city, day }
import ./support/fake_log { catch_up, commit_inserts, page_after }

with feed

// The batches are at positions 10 to 30, 40 to 70, and 80 to 90.
fn commit_three_batches() {
  Feed.commit(day(1), [insert("ann", [("city", "Oslo")]), insert("bo", [("city", "Kyiv")])])
  Feed.commit(day(2), [
    update("ann", [("city", "Rome")]),
    update("ann", [("city", "Lima")]),
    delete("bo"),
  ])
  Feed.commit(day(3), [insert("bo", [("city", "Pune")])])
}

fn positions_read(after: Position) -> List<Int> {
  page_after(after).records.map(record => Int(record.position()))
}

// The positions in each of this many pages, each read from where the one before it ended.
fn pages_read(after: Position, count: Size) -> List<List<Int>> {
  var cursor: Cursor? = none, pages = List<List<Int>>()
  for _ in 0..count {
    page = page_after(after, cursor)
    pages.push(page.records.map(record => Int(record.position())))
    cursor = page.next
  }

  pages
}

fn loaded() -> Loader {
  var loader = Loader()
  expect catch_up(edit loader) == :caught_up
  loader
}

test "with no faults, a read gives the rest of the next batch in order" {
  commit_three_batches()
  expect positions_read(30) == [40, 50, 60, 70]
  expect positions_read(50) == [60, 70]
  expect positions_read(90).is_empty()
}

test "a replay repeats the latest records, as far back as there are any" {
  commit_three_batches()
  Feed.replay(2)
  expect positions_read(70) == [60, 70, 80, 90]
  expect positions_read(40) == [30, 40, 50, 60, 70]
  expect positions_read(90) == [80, 90]

  Feed.replay(100)
  expect positions_read(70) == [10, 20, 30, 40, 50, 60, 70, 80, 90]
}

test "reordering stays within a batch, and can give any order" {
  commit_three_batches()
  var orders = Set<List<Int>>()
  for seed in 0..300 {
    Feed.reorder(seed)
    order = positions_read(30)
    expect order.sorted() == [40, 50, 60, 70] and order == positions_read(30)
    orders.add(order)
  }

  expect orders.size == 24
}

test "a seed always gives these pages" {
  commit_three_batches()
  Feed.replay(2)
  Feed.reorder(seed: 1)
  Feed.limit_pages(1)
  expect pages_read(30, 4) == [[20, 30, 40], [30, 40, 70], [40, 70, 60], [70, 60, 50]]
  expect pages_read(50, 2) == [[40, 50, 70], [50, 70, 60]]
}

test "batches of one size aren't all shuffled alike" {
  for _ in 0..10 {
    Feed.commit(day(1), [delete("ann"), delete("bo"), delete("cy")])
  }

  Feed.reorder(1)
  var orders = Set<List<Int>>()
  for after in 0..400 by 40 {
    orders.add(positions_read(after).map(position => position - after))
  }

  expect orders.size > 1
}

test "a stop withholds the end of its batch and all that follows" {
  commit_three_batches()
  Feed.stop_in(batch: 2, missing: 2)
  expect positions_read(30) == [40, 50] and positions_read(70).is_empty()

  Feed.stop_in(batch: 2, missing: 100)
  expect positions_read(30).is_empty()
}

test "a page limit counts the new records, and replayed ones come on top" {
  commit_three_batches()
  Feed.limit_pages(3)
  expect pages_read(30, 2) == [[40, 50, 60], [70]]

  Feed.limit_pages(1)
  Feed.replay(2)
  expect pages_read(30, 4) == [[20, 30, 40], [30, 40, 50], [40, 50, 60], [50, 60, 70]]
}

test "pages keep a shuffled batch's order, and stay at a stop" (seed: Int) {
  commit_three_batches()
  Feed.reorder(seed)
  order = positions_read(30)
  Feed.limit_pages(2)
  Feed.stop_in(batch: 2)
  expect pages_read(30, 4) == [order[..2].list(), [order[2]], [], []]
}

test "healing ends every fault" (seed: Int) {
  commit_three_batches()
  Feed.replay(2)
  Feed.reorder(seed)
  Feed.stop_in(batch: 2)
  Feed.limit_pages(1)
  Feed.heal()
  expect positions_read(30) == [40, 50, 60, 70]
}

test "a batch is finished in one call, even if the faults change between its reads" (seed: Int) {
  commit_three_batches()
  expected = loaded()
  var loader = Loader(), reads = 0
  progress = loader.catch_up(from => {
    reads += 1
    Feed.heal()
    Feed.limit_pages(1)
    if reads % 3 != 0 { Feed.reorder(seed +% reads) }
    Feed.read("log.example.com", from)
  })

  expect progress == :caught_up and loader == expected and reads == 9
}

test "a null reaches the loader as a null" {
  Feed.commit(day(1), [insert("ann", [("city", "Oslo")]), update("ann", [("city", none)])])
  no_city: Columns = Map.of_pairs([("city", none)])
  expect loaded().history.current("ann")?.columns == no_city
}

test "in a simulation, the fake is sometimes unavailable" {
  answer = simulate(
    replay: "error(the_feed_is_unavailable, 1)",
    () => Feed.read("log.example.com", Bookmark { after: 0 }),
  )
  expect answer is :unavailable
}

test "a loader isn't misled by replays or reordering" (seed: Int) {
  commit_three_batches()
  expected = loaded()
  Feed.replay(each(0..10))
  Feed.reorder(seed)
  expect loaded() == expected
}

test "a loader waits at a stop, and finishes the batch when the feed goes on" (seed: Int) {
  commit_three_batches()
  expected = loaded()
  Feed.reorder(seed)
  Feed.stop_in(batch: 2, missing: each(1..=4))

  var loader = Loader()
  expect catch_up(edit loader) == :stalled and loader.position() == 30
  expect loader.history.current("ann")?.columns == city("Oslo")

  Feed.heal()
  expect catch_up(edit loader) == :caught_up and loader == expected
}

// The fake sends one new batch at a time, but a real feed may fill a page with several, and part of
// another. This is the rest of the log, with its last `missing` records left out.
fn long_page(after: Position, missing: Size) -> Feed.read {
  var records = List<Record>()
  for end in [0, 30, 70] {
    if end >= after { records.extend(page_after(end).records) }
  }

  :page(Page { records: records[..records.size - missing], head: Feed.head })
}

test "a page may hold several batches, and end anywhere" (seed: Int) {
  commit_three_batches()
  expected = loaded()
  Feed.replay(each(0, 4))
  Feed.reorder(seed)
  missing = each(0..=6)

  var loader = Loader()
  progress =
    loader.catch_up(from => long_page(from.after, if from.after == 0 { missing } else { 0 }))
  expect progress == :caught_up and loader == expected
}

test "reads that are lost or late change nothing in the end" {
  commit_three_batches()
  expected = loaded()
  Feed.replay(3)
  Feed.reorder(1)
  if each(true, false) { Feed.limit_pages(1) }

  var loader = Loader()
  simulate(() => {
    _ = catch_up(edit loader) catch ReadError(_) { return }
  })

  expect catch_up(edit loader) == :caught_up and loader == expected
}

test "loaders in several tasks can read one fake at the same time" {
  commit_three_batches()
  expected = loaded()
  if each(true, false) { Feed.limit_pages(1) }
  simulate(only: [], () => {
    expect tasks.map_index(3, _ => loaded()).all(loader => loader == expected)
  })
}

test "a batch of 100,000 inserts is loaded from shuffled pages of one record, with replays" {
  commit_inserts(100_000)
  Feed.replay(5)
  Feed.reorder(seed: 1)
  Feed.limit_pages(1)
  expect loaded().history.changed_after(0).size == 100_000
}

// If a read cost as much as its batch, this would run out of time.
test "a small page of a large batch is quick, with any faults and from any position" {
  batch = commit_inserts(100_000)
  after = each(0, 500_000, Feed.head)
  if each(true, false) { Feed.reorder(seed: 1) }
  if each(true, false) { Feed.stop_in(batch) }
  due = positions_read(after)

  Feed.replay(each(0, 5))
  Feed.limit_pages(1)
  sent = pages_read(after, 100_001).flat_map(page => page.filter(position => position > after))
  expect Set.of(sent).keys() == due
}

type Few = Int where 0 <= it <= 3
type Setting = commit(Few) | replay(Few) | reorder(Few) | stop(Few, Few) | limit_pages(Few) | heal

// The log has to have three batches.
fn Setting.apply_to(self, edit fake: FakeFeed) {
  match self {
    :commit(size) => fake.commit(day(1), List.filled(size, delete("ann")))
    :replay(count) => fake.replay(count)
    :reorder(seed) => fake.reorder(seed)
    :stop(batch, missing) => fake.stop_in(batch % 3 + 1, missing + 1)
    :limit_pages(limit) => fake.limit_pages(limit + 1)
    :heal => fake.heal()
  }
}

type Tens = Int where 0 <= it <= 15

test "a page doesn't depend on the reads that the fake has answered before" (
  steps: List<(Setting, Tens)>,
) {
  var used = FakeFeed(), never_read = FakeFeed(), from = Bookmark { after: 0 }
  for _ in 0..3 {
    Setting.commit(3).apply_to(edit used)
    Setting.commit(3).apply_to(edit never_read)
  }

  for (setting, tens) in steps {
    setting.apply_to(edit used)
    setting.apply_to(edit never_read)
    from.after = 10 * tens
    answer = with Feed = edit used { Feed.read("log.example.com", from) }
    expected = with Feed = copy never_read { Feed.read("log.example.com", from) }
    expect answer == expected
    if answer is :page(page) { from.cursor = page.next }
  }
}
