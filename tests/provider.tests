// Checks what a caller is told when a provider's request fails or is interrupted.

import net { Host }
import tasks
import versions { Loader, Progress, ReadError }
import versions/feed { Bookmark, Feed, Page }

type LogClient {}

LogClient is Feed {
  fn read(self, host: Host, from: Bookmark) -> Feed.read {
    page = fetch_page(host, from) catch _ { return :unavailable }
    :page(page)
  }
}

data RequestFailed {}

// The log's host takes 100 seconds to fail.
fn fetch_page(_host: Host, _from: Bookmark) -> Page {
  _ = Timer.sleep(100s)
  fail RequestFailed {}
}

fn catch_up(edit loader: Loader) -> Progress {
  loader.catch_up(from => Feed.read("log.example.com", from))
}

fn catch_up_until_canceled(edit loader: Loader, time: Duration) -> Progress {
  tasks.cancel_when(() => catch_up(edit loader), () => { _ = Timer.sleep(time) })
}

test "a read that's canceled fails as canceled" with Feed = LogClient {} {
  var loader = Loader()
  started = Clock.monotonic()
  seconds = each(1, 29)
  expect catch_up_until_canceled(edit loader, 1s * seconds) fails :canceled
  expect (Clock.monotonic() - started).seconds() == seconds and loader == Loader()
}

test "a read that isn't canceled fails as timed out after 30 seconds" with Feed = LogClient {} {
  var loader = Loader()
  started = Clock.monotonic()
  expect catch_up(edit loader) fails :timed_out
  expect (Clock.monotonic() - started).seconds() == 30 and loader == Loader()
}
