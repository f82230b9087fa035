// Checks which rows a loader needs to go on from a saved or a seeded table.

import versions { History, Loader, Version }
import versions/feed { Feed, delete, insert, update }
import ../samples { at, city, stamp }
import ../test/support/saved_table { SavedTable }
import ./support/fake_log { catch_up, load }

with feed

test "a key's latest row is the one with the greatest start position, since times can tie" {
  var loader = Loader(), table = SavedTable {}
  load(edit loader, 1000, [insert("ann", [])])
  load(edit loader, 990, [delete("ann")])
  load(edit loader, 995, [insert("ann", [])])
  table.save(loader.history)
  rows = table.rows.values()
  expect rows.map(row => row.start) == [stamp(20, at(1000)), stamp(60, at(1000))]
  expect table.latest_rows() == [rows[1]]

  loader = Loader.resume(History.restore(60, table.latest_rows()))
  load(edit loader, 1100, [delete("ann")])
  expect loader.history.changed_after(60)
    == [Version { ..rows[1], end: :deleted(stamp(80, at(1100))) }]
}

test "after a restart, a lookup only finds the rows that were restored" {
  var loader = Loader()
  load(edit loader, 100, [insert("ann", [("city", "Oslo")])])
  load(edit loader, 200, [update("ann", [("city", "Rome")])])
  rows = loader.history.changed_after(0)

  from_latest = History.restore(40, rows[1..])
  expect from_latest.as_of("ann", at(199)) is none
  expect from_latest.as_of("ann", at(200))?.columns == city("Rome")
  expect History.restore(40, rows).as_of("ann", at(199))?.columns == city("Oslo")
}

test "a log that begins after the source had rows is only loaded into a seeded table" {
  Feed.commit(at(100), [])
  Feed.commit(at(200), [update("ann", [("city", "Rome")])])
  var loader = Loader()
  expect catch_up(edit loader) fails :update_of_missing_key(20)
  expect loader.position() == 10

  seed = Version { key: "ann", columns: city("Oslo"), start: stamp(10, at(100)) }
  loader = Loader.resume(History.restore(10, [seed]))
  expect catch_up(edit loader) == :caught_up and loader.position() == 30
  expect loader.history.changed_after(10) == [
    Version { ..seed, end: :replaced(stamp(30, at(200))) },
    Version { key: "ann", columns: city("Rome"), start: stamp(30, at(200)) },
  ]
}
