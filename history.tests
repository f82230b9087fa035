import ./batch { PartialBatch }
import ./samples { city, commit, day, event, stamp }
import ./version { End }

// Applies the events as one batch, whose commit is at the next multiple of 10.
fn History.commit(edit self, day_number: Int, events: [Event]) {
  @apply(batch_after(@position, day_number, events), Policy {})
}

fn batch_after(previous: Position, day_number: Int, events: [Event]) -> Batch {
  var partial = PartialBatch()
  for change in events { partial.add(:event(change)) }
  partial.add(:commit(commit(previous, previous + 10, events.size, day_number)))
  partial.take_if_whole() else panic("every record was added")
}

fn ann_in_oslo() -> History {
  var history = History()
  history.commit(3, [event(1, "ann", :insert, city("Oslo"))])
  history
}

test "several changes to a key become one version" {
  var history = ann_in_oslo()
  history.commit(5, [
    event(11, "ann", :update, city("Rome")),
    event(12, "bo", :insert, city("Kyiv")),
    event(13, "ann", :update, city("Lima")),
  ])

  expect history.versions("ann") == [
    Version {
      key: "ann",
      columns: city("Oslo"),
      start: stamp(10, day(3)),
      end: :replaced(stamp(20, day(5))),
    },
    Version { key: "ann", columns: city("Lima"), start: stamp(20, day(5)) },
  ]
  expect history.versions("bo")
    == [Version { key: "bo", columns: city("Kyiv"), start: stamp(20, day(5)) }]
}

test "an insert and then a delete leave nothing" {
  var history = History()
  history.commit(1, [event(1, "ann", :insert, city("Oslo")), event(2, "ann", :delete)])
  expect history.timelines.is_empty() and history.position == 10
}

test "changes that cancel out make no version" {
  var history = ann_in_oslo()
  history.commit(5, [event(11, "ann", :delete), event(12, "ann", :insert, city("Oslo"))])
  expect history.versions("ann") == ann_in_oslo().versions("ann")
}

test "a key can be looked up at any time" {
  var history = ann_in_oslo()
  history.commit(5, [event(11, "ann", :update, city("Rome"))])
  history.commit(7, [event(21, "ann", :delete)])
  expect history.as_of("ann", day(2)) is none
  expect history.as_of("ann", day(3))?.columns == city("Oslo")
  expect history.as_of("ann", day(5))?.columns == city("Rome")
  expect history.as_of("ann", day(7)) is none and history.current("ann") is none
  expect history.as_of("bo", day(5)) is none
}

test "of two batches with the same time, the later one is what a lookup finds" {
  var history = ann_in_oslo()
  history.commit(3, [event(11, "ann", :update, city("Rome"))])
  expect history.versions("ann").size == 2
  expect history.as_of("ann", day(3))?.columns == city("Rome")
}

test "a batch that is refused for one key changes no other" {
  var history = ann_in_oslo()
  bo = event(11, "bo", :insert, city("Kyiv"))
  expect history.commit(5, [bo, event(12, "cy", :update)]) fails :update_of_missing_key(12)
  expect history.commit(2, [bo, event(12, "ann", :delete)]) fails :time_went_back(1, "ann")
  expect history == ann_in_oslo()
}

test "an earlier date is accepted where no versions would overlap" {
  var history = ann_in_oslo()
  history.commit(2, [event(11, "bo", :insert), event(12, "ann", :update, city("Oslo"))])
  expect history.current("bo")?.start == stamp(20, day(2))
}

test "the rows to save are those that were opened or closed since the last save" {
  var history = ann_in_oslo()
  history.commit(5, [event(11, "ann", :update, city("Rome")), event(12, "bo", :insert)])
  history.commit(7, [event(21, "ann", :delete)])
  ann = history.versions("ann")
  expect history.changed_after(each(0, 10)) == ann + history.versions("bo")
  expect history.changed_after(20) == [ann[1]]
  expect history.changed_after(30).is_empty()
}

// Ann's versions are from days 3 to 5, 5 to 7 and 9 onward.
fn ann_deleted_and_back() -> History {
  var history = ann_in_oslo()
  history.commit(5, [event(11, "ann", :update, city("Rome")), event(12, "bo", :insert)])
  history.commit(7, [event(21, "ann", :delete)])
  history.commit(9, [event(31, "ann", :insert, city("Lima"))])
  history
}

test "a history is restored from its rows in any order" {
  history = ann_deleted_and_back()
  var rows = history.changed_after(0)
  rows.swap(each(0..4), each(0..4))
  expect History.restore(40, rows) == history
}

test "any number of a key's oldest versions may be left out" {
  kept = ann_deleted_and_back().versions("ann")[each(0..=3)..].list()
  expect History.restore(40, kept).versions("ann") == kept
}

test "a key's latest version is enough to go on loading" {
  var whole = ann_deleted_and_back()
  var trimmed = History.restore(40, whole.versions("ann")[2..])
  update = [event(41, "ann", :update, city("Pune"))]
  whole.commit(10, update)
  trimmed.commit(10, update)
  expect trimmed.changed_after(40) == whole.changed_after(40)
}

test "a deleted latest version still stops a batch that is dated before the delete" {
  var trimmed = History.restore(30, ann_deleted_and_back().versions("ann")[1..2])
  back = [event(31, "ann", :insert, city("Lima"))]
  expect trimmed.commit(6, back) fails :time_went_back(1, "ann")
  trimmed.commit(7, back)
  expect trimmed.changed_after(30)
    == [Version { key: "ann", columns: city("Lima"), start: stamp(40, day(7)) }]
}

test "after a date far in the future, only a batch that changes its keys is refused" {
  var history = ann_in_oslo()
  history.commit(1_000_000, [event(11, "bo", :insert)])
  history.commit(5, [event(21, "ann", :delete)])
  expect history.commit(6, [event(31, "bo", :delete)]) fails :time_went_back(1, "bo")
}

test "rows that are newer than the saved position are refused" {
  ann = ann_deleted_and_back().versions("ann").list()
  expect History.restore(39, ann) fails :ahead_of_position("ann")
  expect History.restore(29, ann[..2]) fails :ahead_of_position("ann")
}

test "rows that no run of batches could leave are refused" {
  [oslo, rome, lima] = ann_deleted_and_back().versions("ann").list() else panic("there are three")
  broken: List<List<Version>> = [
    [oslo],  // Its replacement is missing.
    [lima, lima],
    [rome, rome],
    [Version { ..rome, end: :open }, lima],
    [rome, Version { ..lima, start: stamp(40, day(6)) }],    // It starts before the other ends.
    [Version { ..rome, end: :deleted(stamp(30, day(4))) }],  // It ends before it starts.
    [Version { ..rome, end: :deleted(rome.start) }],
  ]

  expect History.restore(40, broken[each(0..broken.size)]) fails :broken_sequence("ann")
}

test "rows that would make a replaced key seem deleted are refused" {
  [oslo, rome, lima] = ann_deleted_and_back().versions("ann").list() else panic("there are three")
  with_holes: List<List<Version>> = [
    [oslo, lima],
    [oslo, Version { ..rome, start: stamp(20, day(6)) }],  // It starts a day after the other ends.
    [oslo, Version { ..rome, start: stamp(25, day(5)) }],  // It starts at a later commit.
  ]

  expect History.restore(40, with_holes[each(0..3)]) fails :broken_sequence("ann")
}

test "a row at position 0 is refused, since the whole table would leave it out" {
  row = Version { key: "ann", columns: city("Oslo"), start: stamp(0, day(1)) }
  expect History.restore(each(0, 10), [row]) fails :starts_at_zero("ann")

  first = Version { ..row, start: stamp(1, day(1)) }
  expect History.restore(1, [first]).changed_after(0) == [first]
}

fn overwritten_at(position: Position) -> Version {
  Version { key: "ann", columns: city("Oslo"), start: stamp(20, day(1)), last_overwrite: position }
}

test "a restored row is one to save since any position before its last overwrite" {
  row = overwritten_at(60)
  history = History.restore(60, [row])
  expect history.changed_after(each(0, 20, 40, 59)) == [row]
  expect history.changed_after(60).is_empty()
}

test "a row that was overwritten after the saved position is refused" {
  expect History.restore(each(40, 59), [overwritten_at(60)]) fails :ahead_of_position("ann")
}

test "a row's last overwrite has to be strictly after its start" {
  expect History.restore(100, [overwritten_at(each(0, 19, 20))]) fails :broken_sequence("ann")
  expect History.restore(100, [overwritten_at(21)]).versions("ann") == [overwritten_at(21)]
}

test "a row's last overwrite has to be strictly before its end" {
  end: End = each(:deleted(stamp(90, day(2))), :replaced(stamp(90, day(2))))
  next = Version { key: "ann", columns: city("Rome"), start: stamp(90, day(2)) }
  late = Version { ..overwritten_at(each(90, 91, 101)), end }
  expect History.restore(100, [late, next]) fails :broken_sequence("ann")

  in_time = Version { ..overwritten_at(89), end }
  expect History.restore(100, [in_time, next]).changed_after(89) == [in_time, next]
}

test "a refusal to restore names the key" {
  expect "{RestoreError.broken_sequence("ann")}"
    == "the saved versions of ann overlap, or one is missing or has a misplaced overwrite"
  expect "{RestoreError.ahead_of_position("ann")}"
    == "a saved version of ann is newer than the saved position"
  expect "{RestoreError.starts_at_zero("ann")}"
    == "a saved version of ann starts at position 0, where no commit is"
}
