// Checks what a caller is told when a read fails or is interrupted, and runs README.md's provider.

import net { Host }
import tasks
import versions { Loader, Progress, ReadError }
import versions/feed { Bookmark, Feed, Page }
import ../samples { city }
import ./support/fake_log { catch_up, commit_two_batches, page_after }
import ./support/readme { has_readme_example }

with feed

test "a failed read says why, and can be tried again" {
  commit_two_batches()
  var loader = Loader()
  Feed.read.answer_next(:unavailable)
  expect catch_up(edit loader) fails :unavailable
  Feed.read.answer_next(:timed_out)
  expect catch_up(edit loader) fails :timed_out
  Feed.read.answer_next(:cut_short(:unavailable))
  expect catch_up(edit loader) fails :timed_out
  Feed.read.answer_next(:malformed)
  expect catch_up(edit loader) fails :malformed
  Feed.read.answer_next(:canceled)
  expect catch_up(edit loader) fails :canceled
  expect catch_up(edit loader) == :caught_up
}

test "a failed read's message says what went wrong" {
  expect "{ReadError.unavailable}" == "the change feed is unavailable"
  expect "{ReadError.timed_out}" == "the change feed didn't answer in time"
  expect "{ReadError.canceled}" == "the read of the change feed was canceled"
  expect "{ReadError.malformed}" == "the change feed's answer was malformed"
}

test "a read that fails partway keeps the batches before it" {
  commit_two_batches()
  var loader = Loader()
  expect loader.catch_up(from => if from.after == 0 {
    Feed.read("log.example.com", from)
  } else {
    :unavailable
  }) fails :unavailable

  expect loader.position() == 30 and loader.history.current("bo")?.columns == city("Kyiv")
}

test "a page that arrives as the time runs out is still used" {
  commit_two_batches()
  page = page_after(0)
  var loader = Loader()
  expect loader.catch_up(_ => :cut_short(:page(page))) == :stalled
  expect loader.position() == 30
}

type LogClient {}

// `fetch_page` is yours. It asks the host for a page, or fails.
LogClient is Feed {
  fn read(self, host: Host, from: Bookmark) -> Feed.read {
    page = fetch_page(host, from) catch _ {
      return if tasks.is_canceled() { :canceled } else { :unavailable }
    }

    :page(page)
  }
}

const this_file: [u8] = embed "failed_reads.tests"

test "the provider above is the one that README.md shows" {
  expect has_readme_example(this_file, "LogClient is Feed")
}

data RequestFailed {}

// The log's host takes 100 seconds to fail, and any other fails at once.
fn fetch_page(host: Host, _from: Bookmark) -> Page {
  if host == "log.example.com" { _ = Timer.sleep(100s) }
  fail RequestFailed {}
}

fn catch_up_until_canceled(edit loader: Loader, time: Duration) -> Progress {
  tasks.cancel_when(() => catch_up(edit loader), () => { _ = Timer.sleep(time) })
}

test "a read that's canceled fails as canceled" with Feed = LogClient {} {
  var loader = Loader()
  started = Clock.monotonic()
  seconds = each(1, 29)
  expect catch_up_until_canceled(edit loader, 1s * seconds) fails :canceled
  expect (Clock.monotonic() - started).seconds() == seconds and loader == Loader()
}

test "a read that isn't canceled fails as timed out after 30 seconds" with Feed = LogClient {} {
  var loader = Loader()
  started = Clock.monotonic()
  expect catch_up(edit loader) fails :timed_out
  expect (Clock.monotonic() - started).seconds() == 30 and loader == Loader()
}

test "a read that meets its caller's deadline fails as timed out" with Feed = LogClient {} {
  var loader = Loader()
  expect tasks.limit_waits(5s, () => catch_up(edit loader)) fails :timed_out
}

test "a request that fails by itself is unavailable" with Feed = LogClient {} {
  var loader = Loader()
  expect loader.catch_up(from => Feed.read("down.example.com", from)) fails :unavailable
}

type AlwaysUnavailable {}

AlwaysUnavailable is Feed {
  fn read(self, host: Host, from: Bookmark) -> Feed.read {
    :page(fetch_page(host, from) catch _ { return :unavailable })
  }
}

// This is why README.md asks a provider to tell them apart.
test "otherwise, a cancel and a timeout give one answer" with Feed = AlwaysUnavailable {} {
  var loader = Loader()
  expect catch_up_until_canceled(edit loader, each(1s, 1h)) fails :timed_out
  expect Feed.read.calls.last()?.result is some(:cut_short(:unavailable)) and loader == Loader()
}
