// Checks that `catch_up` reads up to the log's head, and what it does at a refused batch or with a
// log that's behind.

import versions { History, Loader }
import versions/feed { Feed, Page, Record, insert, update }
import ../samples { city, commit, day, event }
import ./support/fake_log { catch_up, commit_two_batches }

with feed

test "each read starts after the last applied position" {
  commit_two_batches()
  var loader = Loader()
  expect catch_up(edit loader) == :caught_up
  expect Feed.read.calls.map(call => call.args.from.after) == [0, 30]
  expect loader.position() == Feed.head
  expect loader.history.current("ann")?.columns == city("Rome")
}

test "an empty log is caught up with at once" {
  var loader = Loader()
  expect catch_up(edit loader) == :caught_up and loader == Loader()
}

test "a log that keeps growing doesn't keep the call from returning" {
  commit_two_batches()
  var loader = Loader()
  progress = loader.catch_up(from => {
    Feed.commit(day(3), [])
    Feed.read("log.example.com", from)
  })

  expect progress == :caught_up and loader.position() == 70
}

test "a replica that lags is behind, until it reaches the history" {
  commit_two_batches()
  var loader = Loader()
  expect catch_up(edit loader) == :caught_up
  Feed.read.answer_next(:page(Page { records: [], head: 30 }))
  expect catch_up(edit loader) == :behind and loader.position() == 60
  expect catch_up(edit loader) == :caught_up and loader.position() == 60
}

test "a refused batch stops the loading, and keeps the batches before it" {
  commit_two_batches()
  Feed.commit(day(3), [update("bo", [("city", "Lima")])])
  var loader = Loader()
  expect catch_up(edit loader) fails :update_of_missing_key(70)
  expect loader.position() == 60
}

test "a history whose position is inside a batch is refused, and doesn't stall for good" {
  commit_two_batches()
  if each(true, false) { Feed.limit_pages(1) }
  position = each(35, 40, 45, 50, 59)
  var loader = Loader.resume(History.restore(position, []))
  expect catch_up(edit loader) fails :gap(applied: position, previous: 30)
}

test "a log that's behind the table isn't caught up with" {
  Feed.commit(day(1), [insert("ann", [("city", "Oslo")])])
  var loader = Loader.resume(History.restore(500, []))
  expect Feed.head == 20 and catch_up(edit loader) == :behind
}

test "nothing is taken in from a log that's behind" {
  before = Loader.resume(History.restore(500, []))
  records: List<Record> = [
    :event(event(510, "ann", each(:insert, :update))),  // The update would be refused.
    :commit(commit(500, 520, event_count: 1, day_number: 1)),
  ]

  var loader = copy before
  page = Page { records, head: each(0, 20, 499), next: "2" }
  expect loader.catch_up(_ => :page(page)) == :behind and loader == before
}

test "a head that equals the position is caught up with" {
  var loader = Loader.resume(History.restore(500, []))
  expect loader.catch_up(_ => :page(Page { records: [], head: 500 })) == :caught_up
}
