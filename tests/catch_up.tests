import versions { History, Loader, Progress, ReadError }
import versions/feed { Bookmark, Feed, Page, delete, insert, update }
import ../samples { city, day }

with feed

fn catch_up(edit loader: Loader) -> Progress {
  loader.catch_up(from => Feed.read("log.example.com", from))
}

fn commit_two_batches() {
  Feed.commit(day(1), [insert("ann", [("city", "Oslo")]), insert("bo", [("city", "Kyiv")])])
  Feed.commit(day(2), [update("ann", [("city", "Rome")]), delete("bo")])
}

test "each read starts after the last applied position" {
  commit_two_batches()
  var loader = Loader()
  expect catch_up(edit loader) == :caught_up
  expect Feed.read.calls.map(call => call.args.from.after) == [0, 30]
  expect loader.position() == Feed.head
  expect loader.history.current("ann")?.columns == city("Rome")
}

test "an empty log is caught up with at once" {
  var loader = Loader()
  expect catch_up(edit loader) == :caught_up and loader == Loader()
}

test "a log that keeps growing doesn't keep the call from returning" {
  commit_two_batches()
  var loader = Loader()
  progress = loader.catch_up(from => {
    Feed.commit(day(3), [])
    Feed.read("log.example.com", from)
  })

  expect progress == :caught_up and loader.position() == 70
}

test "a page with nothing new isn't taken for the end of the log" {
  commit_two_batches()
  Feed.read.answer_next(:page(Page { records: [], head: Feed.head }))
  var loader = Loader()
  expect catch_up(edit loader) == :stalled
}

test "a replica that lags behind the history has nothing to add" {
  commit_two_batches()
  var loader = Loader()
  expect catch_up(edit loader) == :caught_up
  Feed.read.answer_next(:page(Page { records: [], head: 30 }))
  expect catch_up(edit loader) == :caught_up and loader.position() == 60
}

test "a failed read says why, and can be tried again" {
  commit_two_batches()
  var loader = Loader()
  Feed.read.answer_next(:unavailable)
  expect catch_up(edit loader) fails :unavailable
  Feed.read.answer_next(:timed_out)
  expect catch_up(edit loader) fails :timed_out
  Feed.read.answer_next(:cut_short(:unavailable))
  expect catch_up(edit loader) fails :timed_out
  Feed.read.answer_next(:malformed)
  expect catch_up(edit loader) fails :malformed
  Feed.read.answer_next(:canceled)
  expect catch_up(edit loader) fails :canceled
  expect catch_up(edit loader) == :caught_up
}

test "a failed read's message says what went wrong" {
  expect "{ReadError.unavailable}" == "the change feed is unavailable"
  expect "{ReadError.timed_out}" == "the change feed didn't answer in time"
  expect "{ReadError.canceled}" == "the read of the change feed was canceled"
  expect "{ReadError.malformed}" == "the change feed's answer was malformed"
}

test "a read that fails partway keeps the batches before it" {
  commit_two_batches()
  var loader = Loader()
  expect loader.catch_up(from => if from.after == 0 {
    Feed.read("log.example.com", from)
  } else {
    :unavailable
  }) fails :unavailable

  expect loader.position() == 30 and loader.history.current("bo")?.columns == city("Kyiv")
}

test "a page that arrives as the time runs out is still used" {
  commit_two_batches()
  :page(page) =
    Feed.read("log.example.com", Bookmark { after: 0 }) else panic("the fake always answers")
  var loader = Loader()
  expect loader.catch_up(_ => :cut_short(:page(page))) == :stalled
  expect loader.position() == 30
}

test "a refused batch stops the loading, and keeps the batches before it" {
  commit_two_batches()
  Feed.commit(day(3), [update("bo", [("city", "Lima")])])
  var loader = Loader()
  expect catch_up(edit loader) fails :update_of_missing_key(70)
  expect loader.position() == 60
}

test "a history whose position is inside a batch is refused, and doesn't stall for good" {
  commit_two_batches()
  position = each(35, 40, 45, 50, 59)
  var loader = Loader.resume(History.restore(position, []))
  expect catch_up(edit loader) fails :gap(applied: position, previous: 30)
}

test "a batch that doesn't fit in one read is loaded" {
  Feed.commit(day(1), List.filled_by(10, number => insert("customer {number}", [])))
  var loader = Loader()
  progress = loader.catch_up(from => {
    :page(page) = Feed.read("log.example.com", from) else panic("the fake always answers")
    sent = from.cursor?.to_int() else 0
    :page(Page {
      records: page.records[sent..].first_items(5),
      head: page.head,
      next: "{sent + 5}",
    })
  })

  expect progress == :caught_up and loader.position() == 110
  expect loader.history.changed_after(0).count(row => row.end is :open) == 10
}
