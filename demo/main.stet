// Loads a small customer feed, saves the table, restarts, loads the rest, and meets a log that's
// behind.

import net { Host }
import versions { History, Loader, Policy, Version }
import versions/feed { Bookmark, Columns, Commit, Event, Feed, Operation, Page, Position, Record }

// Only a move makes a version. The table doesn't keep its policy, so each loader is given it.
const policy = Policy { columns: Map.of_pairs([("tier", :overwritten), ("last_login", :ignored)]) }

// This is the part that a real loader keeps. The caller saves the rows and `loader.position()` in
// one transaction.
fn load(edit loader: Loader, saved_position: Position) -> List<Version> {
  match loader.catch_up(from => Feed.read("log.example.com", from)) {
    :caught_up | :more_to_read => {}  // Only a call with a limit says that there's more.
    :stalled => Console.print("The feed stopped in the middle of a batch.")
    :behind => Console.print("The log is behind the table. Was it reset, or is the host wrong?")
  }

  loader.history.changed_after(saved_position)
}

fn main() {
  log = sample_log()

  var loader = Loader(policy)
  saved_rows = with Feed = SampleFeed { records: log[..5] } { load(edit loader, 0) }
  saved_position = loader.position()
  print_rows("Rows to save at position {saved_position}:", saved_rows)

  Console.print("\nAfter a restart, the feed replays from its beginning.")
  loader = Loader.resume(History.restore(saved_position, saved_rows), policy)
  changed_rows = with Feed = SampleFeed { records: log } { load(edit loader, saved_position) }
  print_rows("Rows to save at position {loader.position()}:", changed_rows)

  Console.print("\nThen the log loses all but its first batch.")
  _ = with Feed = SampleFeed { records: log[..3], head: 3 } { load(edit loader, loader.position()) }
}

fn print_rows(title: Str, rows: [Version]) {
  Console.print(title)
  for row in rows {
    end = match row.end {
      :open => "onward"
      :replaced(stamp) => "to {date(stamp.time)}"
      :deleted(stamp) => "to {date(stamp.time)}, deleted"
    }

    columns = row.columns.map((name, value) => "{name}={value else "null"}").join(" ")
    note = if row.last_overwrite is some(position) { ", overwritten at {position}" } else { "" }
    Console.print("  {row.key.pad_end(4)} {columns.pad_end(22)} {date(row.start.time)} {end}{note}")
  }
}

fn date(time: Moment) -> Text { "{time}"[..10] }

// It sends two records a read, and its cursor is how many it has sent. With no cursor it replays
// from its beginning, where a real provider would ask the host for the records after `from.after`.
type SampleFeed { records: List<Record>, head: Position = 12 }

SampleFeed is Feed {
  fn read(self, _host: Host, from: Bookmark) -> Feed.read {
    // A cursor from before the log was reset may be past its end.
    sent = if from.cursor?.to_int() is some(count) and 0 <= count <= @records.size {
      count
    } else {
      0
    }

    records = @records[sent..].first_items(2)
    :page(Page { records, head: @head, next: "{sent + records.size}" })
  }
}

// The second batch is out of order. It moves Ann twice, deletes Bo, and adds Cy just to delete her.
// The third changes Ann's tier and last login, which makes no version.
fn sample_log() -> List<Record> {
  new_year = Moment.from_seconds(1_798_761_600)
  [
    event(1, 1, "ann", :insert, [("city", "Oslo"), ("tier", "gold")]),
    event(2, 1, "bo", :insert, [("city", "Kyiv"), ("tier", "basic")]),
    :commit(Commit { position: 3, batch: 1, previous: 0, event_count: 2, time: new_year }),
    event(5, 2, "ann", :update, [("city", "Lima")]),
    event(4, 2, "ann", :update, [("city", "Rome")]),
    :commit(Commit { position: 9, batch: 2, previous: 3, event_count: 5, time: new_year + 96h }),
    event(7, 2, "cy", :delete, []),
    event(6, 2, "cy", :insert, [("city", "Pune")]),
    event(8, 2, "bo", :delete, []),
    event(10, 3, "ann", :update, [("tier", "basic")]),
    event(11, 3, "ann", :update, [("last_login", "2027-01-06")]),
    :commit(Commit { position: 12, batch: 3, previous: 9, event_count: 2, time: new_year + 120h }),
  ]
}

fn event(
  position: Position,
  batch: Int,
  key: Str,
  operation: Operation,
  values: [(Str, Str)],
) -> Record {
  var columns = Columns()
  for (name, value) in values { columns[name] = value }
  :event(Event { position, batch, key, operation, columns })
}
