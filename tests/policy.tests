// Checks what a loader makes of overwritten and ignored columns.

import versions { History, Loader, Policy, Version }
import versions/feed { Change, Feed, delete, insert, update }
import ../samples { at, city, row, stamp, usual_policy }
import ./support/fake_log { catch_up, load }

with feed

fn insert_ann() -> Change {
  insert("ann", [("city", "Oslo"), ("email", "a1"), ("last_login", "1")])
}

const oslo = Version {
  key: "ann",
  columns: row([("city", "Oslo"), ("email", "a2")]),
  start: stamp(20, at(100)),
  last_overwrite: 60,
}

// Its one version is `oslo`.
fn ann_with_a_new_email() -> Loader {
  var loader = Loader(usual_policy)
  load(edit loader, 100, [insert_ann()])
  load(edit loader, 200, [update("ann", [("last_login", "2")])])
  expect loader.position() == 40 and loader.history.changed_after(20).is_empty()

  load(edit loader, 300, [update("ann", [("email", "a2")])])
  loader
}

test "an ignored column does nothing, and an overwritten one changes the open version" {
  history = ann_with_a_new_email().history
  expect history.versions("ann") == [oslo]
  expect history.changed_after(40) == [oslo] and history.changed_after(60).is_empty()
  expect history.as_of("ann", at(150)) == oslo
}

test "a closed version keeps its last overwrite, and the values from before its last batch" {
  var loader = ann_with_a_new_email()
  load(edit loader, 400, [update("ann", [("email", "a3")]), update("ann", [("city", "Rome")])])
  closed = Version { ..oslo, end: :replaced(stamp(90, at(400))) }
  rome = Version {
    key: "ann",
    columns: row([("city", "Rome"), ("email", "a3")]),
    start: stamp(90, at(400)),
  }

  expect loader.history.changed_after(40) == [closed, rome]

  load(edit loader, 500, [update("ann", [("email", "a4")]), delete("ann")])
  expect loader.history.versions("ann")
    == [closed, Version { ..rome, end: :deleted(stamp(120, at(500))) }]
}

test "an overwrite goes by the net row, where null differs from absent" {
  var loader = ann_with_a_new_email()
  load(edit loader, 400, [delete("ann"), insert("ann", [("city", "Oslo")])])
  expect loader.history.versions("ann")
    == [Version { ..oslo, columns: city("Oslo"), last_overwrite: 90 }]

  load(edit loader, 500, [update("ann", [("email", none)])])
  null_email = row([("city", "Oslo"), ("email", none)])
  expect loader.history.versions("ann")
    == [Version { ..oslo, columns: null_email, last_overwrite: 110 }]

  load(edit loader, 600, [update("ann", [("email", "a5")]), update("ann", [("email", none)])])
  expect loader.position() == 140 and loader.history.changed_after(110).is_empty()

  expect load(edit loader, 700, [
    update("bob", [("last_login", "1")]),
  ]) fails :update_of_missing_key(150)
}

test "an overwrite has no time, and a batch that's refused for its date overwrites nothing" {
  var loader = Loader(usual_policy)
  load(edit loader, 1000, [insert("ann", [("city", "Oslo")]), insert("bob", [("city", "Oslo")])])
  load(edit loader, 5000, [update("ann", [("email", "a1")])])
  expect loader.history.current("ann")?.last_overwrite == 50

  load(edit loader, 100, [update("ann", [("email", "a2")])])
  expect loader.history.current("ann")?.last_overwrite == 70

  load(edit loader, 1100, [update("ann", [("city", "Rome")])])
  expect loader.history.current("ann")?.start == stamp(90, at(1100))

  before = loader.history
  changes = [update("bob", [("email", "b1")]), update("ann", [("city", "Lima")])]
  expect load(edit loader, 799, changes) fails :time_went_back(5, "ann")
  expect loader.history == before
}

test "a batch that updates a missing key overwrites nothing" {
  var loader = ann_with_a_new_email()
  changes = [update("ann", [("email", "a3")]), update("bob", [("email", "b1")])]
  expect load(edit loader, 400, changes) fails :update_of_missing_key(80)
  expect loader.history.versions("ann") == [oslo]
}

test "an event with only ignored columns is waited for, but its date doesn't matter" {
  var loader = ann_with_a_new_email()
  batch =
    Feed.commit(at(-1000), [update("ann", [("email", "a3")]), update("ann", [("last_login", "3")])])
  Feed.reorder(each(0..12))
  Feed.stop_in(batch)
  expect catch_up(edit loader) == :stalled
  expect loader.history.versions("ann") == [oslo]

  Feed.heal()
  load(edit loader, -1000, [update("ann", [("last_login", "4")])])
  expect loader.history.current("ann")?.last_overwrite == 90
}

test "an overwrite is still to be saved after a restore, and a replay doesn't undo it" {
  rows = ann_with_a_new_email().history.changed_after(0)
  var loader = Loader.resume(History.restore(60, rows), usual_policy)
  expect loader.history.changed_after(40) == [oslo]

  Feed.replay(6)
  expect catch_up(edit loader) == :caught_up
  expect loader.position() == 60 and loader.history.versions("ann") == [oslo]
  expect History.restore(40, rows) fails :ahead_of_position("ann")
}

test "a loader can be resumed with another policy, which rewrites no row" {
  var loader = Loader()
  load(edit loader, 100, [insert_ann()])

  loader = Loader.resume(loader.history, usual_policy)
  load(edit loader, 200, [update("ann", [("last_login", "2")])])
  expect loader.history.changed_after(20).is_empty()

  load(edit loader, 300, [update("ann", [("email", "a2")])])
  first = row([("city", "Oslo"), ("email", "a2"), ("last_login", "1")])
  expect loader.history.versions("ann").map(version => version.columns) == [first]

  load(edit loader, 400, [update("ann", [("city", "Rome")])])
  second = row([("city", "Rome"), ("email", "a2")])
  expect loader.history.versions("ann").map(version => version.columns) == [first, second]

  loader = Loader.resume(loader.history)
  load(edit loader, 500, [update("ann", [("last_login", "5")])])
  third = row([("city", "Rome"), ("email", "a2"), ("last_login", "5")])
  expect loader.history.versions("ann").map(version => version.columns) == [first, second, third]
}

test "a column that's no longer ignored is stale until an event sets it" {
  var loader = Loader()
  load(edit loader, 100, [insert("ann", [("city", "Oslo"), ("last_login", "1")])])
  loader = Loader.resume(loader.history, usual_policy)
  load(edit loader, 200, [update("ann", [("last_login", "2")])])
  loader = Loader.resume(loader.history)
  load(edit loader, 300, [update("ann", [("city", "Rome")])])

  columns = row([("city", "Rome"), ("last_login", "1")])
  expect loader.history.current("ann") == Version { key: "ann", columns, start: stamp(60, at(300)) }
}

fn ann_given_a_phone(policy: Policy) -> Loader {
  var loader = Loader(policy)
  load(edit loader, 100, [insert("ann", [("city", "Oslo")])])
  load(edit loader, 200, [update("ann", [("phone", "555")])])
  loader
}

test "the kind for all the rest covers a column that turns up later" {
  policy = Policy { columns: Map.of_pairs([("city", :versioned)]), rest: :overwritten }
  columns = row([("city", "Oslo"), ("phone", "555")])
  expect ann_given_a_phone(policy).history.versions("ann")
    == [Version { ..oslo, columns, last_overwrite: 40 }]
}

test "with every column ignored, a version only says when its key existed" {
  var loader = ann_given_a_phone(Policy { rest: :ignored })
  empty = Version { key: "ann", columns: Map(), start: stamp(20, at(100)) }
  expect loader.history.versions("ann") == [empty]

  load(edit loader, 300, [delete("ann")])
  expect loader.history.versions("ann") == [Version { ..empty, end: :deleted(stamp(60, at(300))) }]
}
