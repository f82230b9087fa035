import ./samples { city, commit, event }

const first = event(11, "ann", :insert, city("Oslo"))
const second = event(15, "ann", :update, city("Rome"))
const end = commit(10, 20, event_count: 2, day_number: 1)

fn assemble(records: [Record]) -> Batch? {
  var partial = PartialBatch()
  for record in records { partial.add(record) }
  partial.take_if_whole()
}

test "a batch comes out in log order, whatever order it arrived in" {
  var records: List<Record> = [:event(first), :event(second), :commit(end)]
  records.swap(0, each(0..3))
  records.swap(1, each(1..3))
  expect assemble(records)?.events == [first, second]
}

test "a batch isn't whole while any of its records is missing" {
  var records: List<Record> = [:event(first), :event(second), :commit(end)]
  _ = records.remove(each(0..3))
  expect assemble(records) is none
}

test "a repeated record doesn't stand in for a missing one" {
  expect assemble([:event(first), :commit(end), :event(first), :commit(end)]) is none
}

test "a batch may have no events" {
  expect assemble([:commit(Commit { ..end, event_count: 0 })]) is some(batch)
    and batch.events.is_empty()
}

test "a record of another batch is refused" {
  expect assemble([:event(first), :event(Event { ..second, batch: 2 })]) fails :unfinished_batch(1)
  expect assemble([:event(first), :commit(Commit { ..end, batch: 2 })]) fails :unfinished_batch(1)
}

test "two versions of one record are refused" {
  expect assemble([:event(first), :event(Event { ..first, key: "bo" })]) fails :inconsistent_batch(
    1
  )
  expect assemble([
    :commit(end),
    :commit(Commit { ..end, position: 21 }),
  ]) fails :inconsistent_batch(1)
}

test "more events than the commit counts are refused" {
  short = Commit { ..end, event_count: 1 }
  expect assemble([:event(first), :event(second), :commit(short)]) fails :inconsistent_batch(1)
}

test "an event outside the commit's positions is refused" {
  stray = Event { ..second, position: each(9, 10, 20, 21) }
  expect assemble([:event(first), :event(stray), :commit(end)]) fails :inconsistent_batch(1)
}
