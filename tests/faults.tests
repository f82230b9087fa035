// Checks that a loader survives the fake's faults. The fake's own tests are in fake.tests.

import tasks
import versions { Loader, ReadError }
import versions/feed { Columns, Feed, insert, update }
import ../samples { city, day }
import ./support/fake_log { catch_up, commit_inserts, commit_three_batches, loaded }

with feed

test "a null reaches the loader as a null" {
  Feed.commit(day(1), [insert("ann", [("city", "Oslo")]), update("ann", [("city", none)])])
  no_city: Columns = Map.of_pairs([("city", none)])
  expect loaded().history.current("ann")?.columns == no_city
}

test "a loader isn't misled by replays or reordering" (seed: Int) {
  commit_three_batches()
  expected = loaded()
  Feed.replay(each(0..10))
  Feed.reorder(seed)
  expect loaded() == expected
}

test "a loader waits at a stop, and finishes the batch when the feed goes on" (seed: Int) {
  commit_three_batches()
  expected = loaded()
  Feed.reorder(seed)
  Feed.stop_in(batch: 2, missing: each(1..=4))

  var loader = Loader()
  expect catch_up(edit loader) == :stalled and loader.position() == 30
  expect loader.history.current("ann")?.columns == city("Oslo")

  Feed.heal()
  expect catch_up(edit loader) == :caught_up and loader == expected
}

test "a batch is finished in one call, even if the faults change between its reads" (seed: Int) {
  commit_three_batches()
  expected = loaded()
  var loader = Loader(), reads = 0
  progress = loader.catch_up(from => {
    reads += 1
    Feed.heal()
    Feed.limit_pages(1)
    if reads % 3 != 0 { Feed.reorder(seed +% reads) }
    Feed.read("log.example.com", from)
  })

  expect progress == :caught_up and loader == expected and reads == 9
}

test "reads that are lost or late change nothing in the end" {
  commit_three_batches()
  expected = loaded()
  Feed.replay(3)
  Feed.reorder(1)
  if each(true, false) { Feed.limit_pages(1) }

  var loader = Loader()
  simulate(() => {
    _ = catch_up(edit loader) catch ReadError(_) { return }
  })

  expect catch_up(edit loader) == :caught_up and loader == expected
}

test "loaders in several tasks can read one fake at the same time" {
  commit_three_batches()
  expected = loaded()
  if each(true, false) { Feed.limit_pages(1) }
  simulate(only: [], () => {
    expect tasks.map_index(3, _ => loaded()).all(loader => loader == expected)
  })
}

test "a batch of 100,000 inserts is loaded from shuffled pages of one record, with replays" {
  commit_inserts(100_000)
  Feed.replay(5)
  Feed.reorder(seed: 1)
  Feed.limit_pages(1)
  expect loaded().history.changed_after(0).size == 100_000
}
