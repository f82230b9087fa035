// Short ways to fill the fake feed, read it and load from it, for a test that says `with feed`.

import versions { BatchLimit, Loader, Progress }
import versions/feed { Bookmark, Change, Cursor, Feed, Page, Position, delete, insert, update }
import ../../samples { at, day }

with feed

pub fn catch_up(edit loader: Loader, batch_limit: BatchLimit? = none) -> Progress {
  loader.catch_up(from => Feed.read("log.example.com", from), batch_limit)
}

// A new loader that has caught up.
pub fn loaded() -> Loader {
  var loader = Loader()
  expect catch_up(edit loader) == :caught_up
  loader
}

// Commits one batch at this time, and has the loader catch up.
pub fn load(edit loader: Loader, seconds: Int, changes: [Change]) {
  Feed.commit(at(seconds), changes)
  progress = catch_up(edit loader)
  expect progress == :caught_up
}

pub fn page_after(after: Position, cursor: Cursor? = none) -> Page {
  :page(page) = Feed.read("log.example.com", Bookmark { after, cursor }) else {
    panic("the fake always answers outside a simulation")
  }

  page
}

// Commits one batch that inserts this many customers, and returns its id.
pub fn commit_inserts(count: Size) -> ignorable Int {
  Feed.commit(day(1), List.filled_by(count, number => insert("customer {number}", [])))
}

// The batches are at positions 10 to 30, and 40 to 60.
pub fn commit_two_batches() {
  Feed.commit(day(1), [insert("ann", [("city", "Oslo")]), insert("bo", [("city", "Kyiv")])])
  Feed.commit(day(2), [update("ann", [("city", "Rome")]), delete("bo")])
}

// The batches are at positions 10 to 30, 40 to 70, and 80 to 90.
pub fn commit_three_batches() {
  Feed.commit(day(1), [insert("ann", [("city", "Oslo")]), insert("bo", [("city", "Kyiv")])])
  Feed.commit(day(2), [
    update("ann", [("city", "Rome")]),
    update("ann", [("city", "Lima")]),
    delete("bo"),
  ])
  Feed.commit(day(3), [insert("bo", [("city", "Pune")])])
}
