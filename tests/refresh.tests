// Runs README.md's example of a test, on its scheduled loader.

import versions/feed { insert, update }

test "half a batch is never saved" with feed {
  Feed.commit(Moment.from_seconds(100), [insert("ann", [("city", "Oslo"), ("tier", "gold")])])
  move = Feed.commit(Moment.from_seconds(200), [update("ann", [("city", "Rome")])])
  Feed.replay(5)         // Each read repeats up to five old records.
  Feed.reorder(seed: 1)  // Each batch is shuffled.
  Feed.limit_pages(1)    // Each read has at most one new record, and any repeats on top.
  Feed.stop_in(move)     // The feed ends in the middle of this batch.

  (rows, position) = refresh(0, [])
  expect rows.map(row => row.columns["city"]) == ["Oslo"]

  Feed.heal()
  (changed, _) = refresh(position, rows)
  expect changed.map(row => row.columns["city"]) == ["Oslo", "Rome"]
}
