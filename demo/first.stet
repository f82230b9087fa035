import net { Host }
import versions { Loader }
import versions/feed { Bookmark, Columns, Commit, Event, Feed, Operation, Page, Record }

// Stands in for your log. One batch inserts Ann, and a day later another moves her twice.
type SampleLog {}

SampleLog is Feed {
  fn read(self, _host: Host, _from: Bookmark) -> Feed.read {
    new_year = Moment.from_seconds(1_798_761_600)
    records: List<Record> = [
      ann(position: 1, batch: 1, :insert, "Oslo"),
      :commit(Commit { position: 2, batch: 1, previous: 0, event_count: 1, time: new_year }),
      ann(position: 3, batch: 2, :update, "Rome"),
      ann(position: 4, batch: 2, :update, "Lima"),
      :commit(Commit { position: 5, batch: 2, previous: 2, event_count: 2, time: new_year + 24h }),
    ]

    :page(Page { records, head: 5 })
  }
}

fn ann(position: Int, batch: Int, operation: Operation, city: Text) -> Record {
  columns: Columns = Map.of_pairs([("city", city)])
  :event(Event { position, batch, key: "ann", operation, columns })
}

fn main() {
  var loader = Loader()
  with Feed = SampleLog {} {
    progress = loader.catch_up(from => Feed.read("log.example.com", from))
    Console.print("{progress} at position {loader.position()}")
  }

  for row in loader.history.changed_after(0) {
    until = if row.closed() is some(end) { "until {end.time}" } else { "onward" }
    Console.print("{row.key} in {row.columns["city"] else "null"} from {row.start.time} {until}")
  }
}
