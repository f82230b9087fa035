import ./batch { PartialBatch }
import ./samples { city, commit, day, event, stamp }

// Applies the events as one batch, whose commit is at the next multiple of 10.
fn History.commit(edit self, day_number: Int, events: [Event]) {
  @apply(batch_after(@position, day_number, events))
}

fn batch_after(previous: Position, day_number: Int, events: [Event]) -> Batch {
  var partial = PartialBatch()
  for change in events { partial.add(:event(change)) }
  partial.add(:commit(commit(previous, previous + 10, events.size, day_number)))
  partial.take_if_whole() else panic("every record was added")
}

fn ann_in_oslo() -> History {
  var history = History()
  history.commit(3, [event(1, "ann", :insert, city("Oslo"))])
  history
}

test "several changes to a key become one version" {
  var history = ann_in_oslo()
  history.commit(5, [
    event(11, "ann", :update, city("Rome")),
    event(12, "bo", :insert, city("Kyiv")),
    event(13, "ann", :update, city("Lima")),
  ])

  expect history.versions("ann") == [
    Version {
      key: "ann",
      columns: city("Oslo"),
      start: stamp(10, 3),
      end: :replaced(stamp(20, 5)),
    },
    Version { key: "ann", columns: city("Lima"), start: stamp(20, 5) },
  ]
  expect history.versions("bo")
    == [Version { key: "bo", columns: city("Kyiv"), start: stamp(20, 5) }]
}

test "an insert and then a delete leave nothing" {
  var history = History()
  history.commit(1, [event(1, "ann", :insert, city("Oslo")), event(2, "ann", :delete)])
  expect history.timelines.is_empty() and history.position == 10
}

test "changes that cancel out make no version" {
  var history = ann_in_oslo()
  history.commit(5, [event(11, "ann", :delete), event(12, "ann", :insert, city("Oslo"))])
  expect history.versions("ann") == ann_in_oslo().versions("ann")
}

test "a key can be looked up at any time" {
  var history = ann_in_oslo()
  history.commit(5, [event(11, "ann", :update, city("Rome"))])
  history.commit(7, [event(21, "ann", :delete)])
  expect history.as_of("ann", day(2)) is none
  expect history.as_of("ann", day(3))?.columns == city("Oslo")
  expect history.as_of("ann", day(5))?.columns == city("Rome")
  expect history.as_of("ann", day(7)) is none and history.current("ann") is none
  expect history.as_of("bo", day(5)) is none
}

test "of two batches with the same time, the later one is what a lookup finds" {
  var history = ann_in_oslo()
  history.commit(3, [event(11, "ann", :update, city("Rome"))])
  expect history.versions("ann").size == 2
  expect history.as_of("ann", day(3))?.columns == city("Rome")
}

test "a batch that is refused for one key changes no other" {
  var history = ann_in_oslo()
  bo = event(11, "bo", :insert, city("Kyiv"))
  expect history.commit(5, [bo, event(12, "cy", :update)]) fails :update_of_missing_key(12)
  expect history.commit(2, [bo, event(12, "ann", :delete)]) fails :time_went_back(1, "ann")
  expect history == ann_in_oslo()
}

test "an earlier date is accepted where no versions would overlap" {
  var history = ann_in_oslo()
  history.commit(2, [event(11, "bo", :insert), event(12, "ann", :update, city("Oslo"))])
  expect history.current("bo")?.start == stamp(20, 2)
}

test "a batch that doesn't follow the last one is refused" {
  var history = ann_in_oslo()
  expect history.apply(batch_after(20, 5, [])) fails :gap(applied: 10, previous: 20)
  expect history.apply(batch_after(5, 5, [])) fails :gap(applied: 10, previous: 5)
}

test "the rows to save are those that were opened or closed since the last save" {
  var history = ann_in_oslo()
  history.commit(5, [event(11, "ann", :update, city("Rome")), event(12, "bo", :insert)])
  history.commit(7, [event(21, "ann", :delete)])
  ann = history.versions("ann")
  expect history.changed_after(each(0, 10)) == ann + history.versions("bo")
  expect history.changed_after(20) == [ann[1]]
  expect history.changed_after(30).is_empty()
}
