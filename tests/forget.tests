// Checks what a loader drops when it's told to forget, and what it keeps.

import versions { History, Loader, Stamp, Version }
import versions/feed { Change, Feed, delete, insert, update }
import ../samples { at, city, row, stamp, usual_policy }
import ./support/fake_log { catch_up, load, page_after }

with feed

fn move_ann(to: Str) -> Change { update("ann", [("city", to)]) }

fn stay(name: Str, start: Stamp, end: Stamp) -> Version {
  Version { key: "ann", columns: city(name), start, end: :replaced(end) }
}

const oslo = stay("Oslo", stamp(20, at(100)), stamp(40, at(200)))
const rome = stay("Rome", stamp(40, at(200)), stamp(60, at(300)))
const lima = stay("Lima", stamp(60, at(300)), stamp(80, at(400)))
const pune = Version { key: "ann", columns: city("Pune"), start: stamp(80, at(400)) }

fn ann_in_four_cities() -> Loader {
  var loader = Loader()
  load(edit loader, 100, [insert("ann", [("city", "Oslo")])])
  load(edit loader, 200, [move_ann("Rome")])
  load(edit loader, 300, [move_ann("Lima")])
  load(edit loader, 400, [move_ann("Pune")])
  expect loader.history.changed_after(0) == [oslo, rome, lima, pune]
  loader
}

test "the versions that ended at or before the cutoff are dropped, and don't come back" {
  var loader = ann_in_four_cities()
  expect loader.forget(at(300), saved_position: 80) == 2
  expect loader.history.versions("ann") == [lima, pune]
  expect loader.history.as_of("ann", at(299)) is none
  expect loader.history.as_of("ann", at(300)) == lima
  expect loader.position() == 80

  expect loader.forget(at(each(300, 200)), saved_position: 80) == 0
  expect loader.history.as_of("ann", at(250)) is none
  expect loader.history.changed_after(0) == [lima, pune]
}

test "a version that ends after the cutoff stays" {
  var loader = ann_in_four_cities()
  expect loader.forget(at(199), saved_position: 80) == 0
  expect loader.forget(at(299), saved_position: 80) == 1
  expect loader.history.versions("ann") == [rome, lima, pune]
  expect loader.history.as_of("ann", at(299)) == rome
}

test "a cutoff in the future leaves the open version, and isn't remembered" {
  var loader = ann_in_four_cities()
  expect loader.forget(at(1_000_000), saved_position: 80) == 3
  expect loader.history.versions("ann") == [pune]

  before = loader
  Feed.replay(8)
  expect catch_up(edit loader) == :caught_up
  expect Feed.read.calls.last()?.result is some(:page(page)) and page.records.size == 8
  expect loader == before

  load(edit loader, 500, [move_ann("Kyiv")])
  closed = Version { ..pune, end: :replaced(stamp(100, at(500))) }
  expect loader.history.as_of("ann", at(450)) == closed
  expect loader.history.changed_after(80)
    == [closed, Version { key: "ann", columns: city("Kyiv"), start: stamp(100, at(500)) }]
}

test "forgetting in the middle of a batch keeps the records that are held" {
  var loader = ann_in_four_cities()
  Feed.commit(at(500), [move_ann("Kyiv"), insert("bob", [])])
  page = page_after(80)

  expect loader.receive(page.records[0]) == :held
  expect loader.forget(at(300), saved_position: 80) == 2
  expect loader.receive(page.records[1]) == :held
  expect loader.receive(page.records[2]) == :applied
  expect loader.position() == 110
  expect loader.history.current("ann")?.columns == city("Kyiv")
  expect loader.history.current("bob") is not none
}

test "forgetting keeps the loader's place in the feed" {
  var loader = ann_in_four_cities()
  Feed.stop_in(Feed.commit(at(500), [move_ann("Kyiv"), insert("bob", [])]))
  expect catch_up(edit loader) == :stalled
  expect loader.forget(at(300), saved_position: 80) == 2

  Feed.heal()
  expect catch_up(edit loader) == :caught_up
  expect Feed.read.calls.last()?.result is some(:page(page))
    and page.records.map(record => record.position()) == [110]
}

// The delete is at position 40.
fn bob_deleted_at(seconds: Int) -> Loader {
  var loader = Loader()
  load(edit loader, 100, [insert("bob", [])])
  load(edit loader, seconds, [delete("bob")])
  loader
}

test "a deleted version is dropped too" {
  var loader = bob_deleted_at(200)
  load(edit loader, 300, [insert("bob", [])])
  expect loader.forget(at(250), saved_position: 60) == 1
  expect loader.history.versions("bob")
    == [Version { key: "bob", columns: Map(), start: stamp(60, at(300)) }]
  expect loader.history.as_of("bob", at(150)) is none
}

test "an open version stays, however long ago it was overwritten" {
  var loader = Loader(usual_policy)
  load(edit loader, 100, [insert("ann", [("email", "a1")])])
  load(edit loader, 200, [update("ann", [("email", "a2")])])
  expect loader.forget(at(1000), saved_position: 40) == 0

  ann = Version { key: "ann", columns: row([("email", "a2")]), start: stamp(20, at(100)) }
  expect loader.history.versions("ann") == [Version { ..ann, last_overwrite: 40 }]

  load(edit loader, 300, [update("ann", [("email", "a3")])])
  expect loader.history.versions("ann")
    == [Version { ..ann, columns: row([("email", "a3")]), last_overwrite: 60 }]
}

test "a version stays until its end has been saved" {
  var loader = ann_in_four_cities()
  expect loader.forget(at(1000), saved_position: each(0, 20, 39)) == 0

  // The table has Rome as open, and has never had Lima.
  expect loader.forget(at(1000), saved_position: 40) == 1
  expect loader.history.changed_after(40) == [rome, lima, pune]
  expect loader.forget(at(1000), saved_position: 80) == 2
}

test "a delete stays until it has been saved" {
  var loader = bob_deleted_at(200)
  expect loader.forget(at(1000), saved_position: 20) == 0
  expect loader.history.changed_after(20).map(version => version.end)
    == [:deleted(stamp(40, at(200)))]
}

test "a key that stays deleted loses all of its versions" {
  var loader = bob_deleted_at(200)
  expect loader.forget(at(200), saved_position: 40) == 1
  expect loader.history.changed_after(0).is_empty() and loader.history.current("bob") is none
  expect loader.history.as_of("bob", at(150)) is none
  expect load(edit loader, 300, [update("bob", [])]) fails :update_of_missing_key(50)
}

test "a key that comes back never overlaps a forgotten version in the table" {
  var loader = bob_deleted_at(1000)
  saved = loader.history.changed_after(0)
  expect loader.forget(at(1000), saved_position: 40) == 1
  expect loader.forget(at(each(0, 5000)), saved_position: 40) == 0

  load(edit loader, each(700, 999, 1000), [insert("bob", [])])
  expect loader.history.current("bob")?.start == stamp(60, at(1000))
  expect History.restore(60, saved + loader.history.changed_after(40)).versions("bob").size == 2
}

test "a batch that's dated too long before a forgotten delete is still refused" {
  var loader = bob_deleted_at(1000)
  expect loader.forget(at(1000), saved_position: 40) == 1
  expect load(edit loader, 699, [insert("bob", [])]) fails :time_went_back(3, "bob")
}

test "a forgotten delete has no say in the date of another key's transition" {
  var loader = bob_deleted_at(1000)
  expect loader.forget(at(1000), saved_position: 40) == 1
  load(edit loader, 50, [insert("cy", [])])
  expect loader.history.current("cy")?.start == stamp(60, at(50))
}

test "a version that was valid at no time goes by the end that it was given" {
  var loader = ann_in_four_cities()
  load(edit loader, 350, [move_ann("Kyiv")])
  expect loader.forget(at(399), saved_position: 100) == 2
  expect loader.forget(at(400), saved_position: 100) == 2
  expect loader.history.as_of("ann", at(400))?.columns == city("Kyiv")
}
