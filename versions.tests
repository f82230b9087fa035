import ./feed { Commit, Event, Operation }
import ./samples { city, commit, day, event }

// Batch 1 puts Ann in Oslo, and batch 2 moves her to Rome and then to Lima.
const log: List<Record> = [
  :event(event(1, "ann", :insert, city("Oslo"))),
  :commit(commit(0, 10, event_count: 1, day_number: 1)),
  :event(Event { ..event(11, "ann", :update, city("Rome")), batch: 2 }),
  :event(Event { ..event(12, "ann", :update, city("Lima")), batch: 2 }),
  :commit(Commit { ..commit(10, 20, event_count: 2, day_number: 2), batch: 2 }),
]

fn loaded(records: [Record]) -> Loader {
  var loader = Loader()
  for record in records { loader.receive(record) }
  loader
}

test "records are held until their batch is whole, and skipped after it's applied" {
  var loader = Loader()
  expect log.map(record => loader.receive(record)) == [:held, :applied, :held, :held, :applied]
  expect log.all(record => loader.receive(record) is :skipped)
  expect loader.history.versions("ann").map(row => row.columns) == [city("Oslo"), city("Lima")]
}

test "half a batch doesn't show in the history" {
  expect loaded(log[..each(3, 4)]).history == loaded(log[..2]).history
}

test "a restart from any earlier record leads to the same history" {
  stop = each(0..=5)
  restart = each(0..=stop)
  expect loaded(log[..stop] + log[restart..]) == loaded(log)
}

test "a lost batch is noticed, and reading again recovers" {
  var loader = loaded(log[2..4])
  expect loader.receive(log[4]) fails :gap(applied: 0, previous: 10)

  for record in log { loader.receive(record) }
  expect loader == loaded(log)
}

test "a batch that doesn't follow the last one is refused, whole or not" {
  var loader = loaded(log[..2])
  previous = each(5, 20)
  stray = commit(previous, previous + 10, event_count: each(0, 1), day_number: 5)
  expect loader.receive(:commit(stray)) fails :gap(applied: 10, previous)
  expect loader == loaded(log[..2])
}

test "a lost event is noticed, and reading again recovers" {
  var loader = loaded(log[1..2])
  expect loader.receive(log[2]) fails :unfinished_batch(1)

  for record in log { loader.receive(record) }
  expect loader == loaded(log)
}

test "the rest of a refused batch isn't applied" {
  var loader = loaded(log[..3])
  damaged = Event { ..event(11, "bo", :delete), batch: 2 }
  expect loader.receive(:event(damaged)) fails :inconsistent_batch(2)
  expect loader.receive(log[3]) is :held and loader.receive(log[4]) is :held
}

test "a commit that counts too few events is applied without those that arrive last" {
  records: List<Record> = [
    :commit(commit(0, 40, event_count: 2, day_number: 1)),
    :event(event(30, "cy", :insert)),
    :event(event(20, "bob", :insert)),
    :event(event(10, "ann", :insert)),
  ]

  var loader = Loader()
  expect records.map(record => loader.receive(record)) == [:held, :held, :applied, :skipped]
  expect loader.position() == 40
  expect loader.history.changed_after(0).map(row => row.key) == ["bob", "cy"]
}

test "a refusal names the batch at fault" {
  var loader = loaded(log[..3])
  other = Event { ..event(21, "bo", :insert), batch: 3 }
  expect loader.receive(:event(other)) fails :unfinished_batch(2)

  end = Commit { ..commit(10, 20, event_count: 2, day_number: 2), batch: 2 }
  loader = loaded(log[..4])
  expect loader.receive(:commit(Commit { ..end, event_count: 1 })) fails :inconsistent_batch(2)

  loader = loaded(log[..4])
  expect loader.receive(:commit(Commit { ..end, time: day(0) })) fails :time_went_back(2, "ann")
}

// Small numbers, so that records often share a position or a batch, and sometimes form a whole one.
type Small = Int where 0 <= it <= 3

type Noise =
  | event(position: Small, batch: Bool, key: Bool, operation: Operation)
  | commit(previous: Small, step: Small, batch: Bool, event_count: Small, day_number: Small)

fn Noise.record(self, base: Position) -> Record {
  match self {
    :event(position, batch, key, operation) => :event(Event {
      ..event(base + position + 1, "{key}", operation, city("{position}")),
      batch: Int(batch),
    })
    :commit(previous, step, batch, event_count, day_number) => :commit(Commit {
      ..commit(base + previous, base + previous + step + 1, event_count, day_number),
      batch: Int(batch),
    })
  }
}

test "whatever a broken feed sends, the history can be saved and restored" (noise: List<Noise>) {
  var loader = Loader()
  for each_noise in noise {
    _ = loader.receive(each_noise.record(loader.position())) catch _ { continue }
  }

  expect History.restore(loader.position(), loader.history.changed_after(0)) == loader.history
}

test "a refusal's message says where to look" {
  expect "{Problem.update_of_missing_key(7)}" == "the event at 7 updates a key that doesn't exist"
  expect "{Problem.unfinished_batch(3)}" == "another batch began before batch 3 was whole"
  expect "{Problem.inconsistent_batch(3)}" == "the records of batch 3 contradict each other"
  expect "{Problem.gap(10, 20)}" == "a batch follows position 20, but the history is at 10"
  expect "{Problem.time_went_back(3, "ann")}" == "batch 3 is dated before the last change to ann"
}
