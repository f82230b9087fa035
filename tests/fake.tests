// Checks the fake feed itself: what its pages hold, and that each of its faults really happens.

import versions/feed { Bookmark, Cursor, FakeFeed, Feed, Position, delete }
import ../samples { day }
import ./support/fake_log { commit_inserts, commit_three_batches, page_after }

with feed

fn positions_read(after: Position) -> List<Int> {
  page_after(after).records.map(record => Int(record.position()))
}

// The positions in each of this many pages, each read from where the one before it ended.
fn pages_read(after: Position, count: Size) -> List<List<Int>> {
  var cursor: Cursor? = none, pages = List<List<Int>>()
  for _ in 0..count {
    page = page_after(after, cursor)
    pages.push(page.records.map(record => Int(record.position())))
    cursor = page.next
  }

  pages
}

test "with no faults, a read gives the rest of the next batch in order" {
  commit_three_batches()
  expect positions_read(30) == [40, 50, 60, 70]
  expect positions_read(50) == [60, 70]
  expect positions_read(90).is_empty()
}

test "a replay repeats the latest records, as far back as there are any" {
  commit_three_batches()
  Feed.replay(2)
  expect positions_read(70) == [60, 70, 80, 90]
  expect positions_read(40) == [30, 40, 50, 60, 70]
  expect positions_read(90) == [80, 90]

  Feed.replay(100)
  expect positions_read(70) == [10, 20, 30, 40, 50, 60, 70, 80, 90]
}

test "reordering stays within a batch, and can give any order" {
  commit_three_batches()
  var orders = Set<List<Int>>()
  for seed in 0..300 {
    Feed.reorder(seed)
    order = positions_read(30)
    expect order.sorted() == [40, 50, 60, 70] and order == positions_read(30)
    orders.add(order)
  }

  expect orders.size == 24
}

test "a seed always gives these pages" {
  commit_three_batches()
  Feed.replay(2)
  Feed.reorder(seed: 1)
  Feed.limit_pages(1)
  expect pages_read(30, 4) == [[20, 30, 40], [30, 40, 70], [40, 70, 60], [70, 60, 50]]
  expect pages_read(50, 2) == [[40, 50, 70], [50, 70, 60]]
}

test "batches of one size aren't all shuffled alike" {
  for _ in 0..10 {
    Feed.commit(day(1), [delete("ann"), delete("bo"), delete("cy")])
  }

  Feed.reorder(1)
  var orders = Set<List<Int>>()
  for after in 0..400 by 40 {
    orders.add(positions_read(after).map(position => position - after))
  }

  expect orders.size > 1
}

test "a stop withholds the end of its batch and all that follows" {
  commit_three_batches()
  Feed.stop_in(batch: 2, missing: 2)
  expect positions_read(30) == [40, 50] and positions_read(70).is_empty()

  Feed.stop_in(batch: 2, missing: 100)
  expect positions_read(30).is_empty()
}

test "a page limit counts the new records, and replayed ones come on top" {
  commit_three_batches()
  Feed.limit_pages(3)
  expect pages_read(30, 2) == [[40, 50, 60], [70]]

  Feed.limit_pages(1)
  Feed.replay(2)
  expect pages_read(30, 4) == [[20, 30, 40], [30, 40, 50], [40, 50, 60], [50, 60, 70]]
}

test "pages keep a shuffled batch's order, and stay at a stop" (seed: Int) {
  commit_three_batches()
  Feed.reorder(seed)
  order = positions_read(30)
  Feed.limit_pages(2)
  Feed.stop_in(batch: 2)
  expect pages_read(30, 4) == [order[..2].list(), [order[2]], [], []]
}

test "healing ends every fault" (seed: Int) {
  commit_three_batches()
  Feed.replay(2)
  Feed.reorder(seed)
  Feed.stop_in(batch: 2)
  Feed.limit_pages(1)
  Feed.heal()
  expect positions_read(30) == [40, 50, 60, 70]
}

test "in a simulation, the fake is sometimes unavailable" {
  answer = simulate(
    replay: "error(the_feed_is_unavailable, 1)",
    () => Feed.read("log.example.com", Bookmark { after: 0 }),
  )
  expect answer is :unavailable
}

// If a read cost as much as its batch, this would run out of time.
test "a small page of a large batch is quick, with any faults and from any position" {
  batch = commit_inserts(100_000)
  after = each(0, 500_000, Feed.head)
  if each(true, false) { Feed.reorder(seed: 1) }
  if each(true, false) { Feed.stop_in(batch) }
  due = positions_read(after)

  Feed.replay(each(0, 5))
  Feed.limit_pages(1)
  sent = pages_read(after, 100_001).flat_map(page => page.filter(position => position > after))
  expect Set.of(sent).keys() == due
}

type Few = Int where 0 <= it <= 3
type Setting = commit(Few) | replay(Few) | reorder(Few) | stop(Few, Few) | limit_pages(Few) | heal

// The log has to have three batches.
fn Setting.apply_to(self, edit fake: FakeFeed) {
  match self {
    :commit(size) => fake.commit(day(1), List.filled(size, delete("ann")))
    :replay(count) => fake.replay(count)
    :reorder(seed) => fake.reorder(seed)
    :stop(batch, missing) => fake.stop_in(batch % 3 + 1, missing + 1)
    :limit_pages(limit) => fake.limit_pages(limit + 1)
    :heal => fake.heal()
  }
}

type Tens = Int where 0 <= it <= 15

test "a page doesn't depend on the reads that the fake has answered before" (
  steps: List<(Setting, Tens)>,
) {
  var used = FakeFeed(), never_read = FakeFeed(), from = Bookmark { after: 0 }
  for _ in 0..3 {
    Setting.commit(3).apply_to(edit used)
    Setting.commit(3).apply_to(edit never_read)
  }

  for (setting, tens) in steps {
    setting.apply_to(edit used)
    setting.apply_to(edit never_read)
    from.after = 10 * tens
    answer = with Feed = edit used { Feed.read("log.example.com", from) }
    expected = with Feed = copy never_read { Feed.read("log.example.com", from) }
    expect answer == expected
    if answer is :page(page) { from.cursor = page.next }
  }
}
