// Checks what a loader makes of a log whose clock steps back.

import versions { History, Loader, Version }
import versions/feed { delete, insert, update }
import ../samples { at, city, stamp }
import ./support/fake_log { load }

with feed

fn ann_in_oslo_from_1000() -> Loader {
  var loader = Loader()
  load(edit loader, 1000, [insert("ann", [("city", "Oslo")])])
  loader
}

test "a transition that's dated a little early takes the time of its key's last one" {
  var loader = ann_in_oslo_from_1000()
  load(edit loader, 999, [update("ann", [("city", "Rome")]), insert("bob", [])])

  history = loader.history
  expect history.versions("ann") == [
    Version {
      key: "ann",
      columns: city("Oslo"),
      start: stamp(20, at(1000)),
      end: :replaced(stamp(50, at(1000))),
    },
    Version { key: "ann", columns: city("Rome"), start: stamp(50, at(1000)) },
  ]
  expect history.current("bob")?.start == stamp(50, at(999))
  expect history.as_of("ann", at(999)) is none
  expect history.as_of("ann", at(1000))?.columns == city("Rome")
}

test "the clock may slip by 300 seconds, even across a delete and a restart, and no more" {
  var loader = ann_in_oslo_from_1000()
  load(edit loader, 700, [delete("ann")])
  rows = loader.history.changed_after(0)
  expect rows.map(row => row.end) == [:deleted(stamp(40, at(1000)))]

  loader = Loader.resume(History.restore(40, rows))
  load(edit loader, 700, [insert("ann", [("city", "Oslo")])])
  expect loader.history.current("ann")?.start == stamp(60, at(1000))

  before = loader.history
  expect load(edit loader, 699, [
    update("ann", [("city", "Rome")]),
    insert("bob", []),
  ]) fails :time_went_back(4, "ann")
  expect loader.history == before and loader.history.versions("bob").is_empty()
}

test "each key is held to its own last transition" {
  var loader = ann_in_oslo_from_1000()
  load(edit loader, 1200, [insert("bob", [])])
  load(edit loader, 900, [delete("ann"), delete("bob")])
  expect loader.history.changed_after(40).map(row => row.closed()?.time) == [at(1000), at(1200)]

  expect load(edit loader, 899, [insert("ann", []), insert("bob", [])]) fails :time_went_back(
    4,
    "bob",
  )
}
