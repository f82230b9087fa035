// Compares a loader that faces faults and restarts with a plain model of the spec.

import versions { History, Loader, Version }
import versions/feed { Change, Columns, Feed, Missing, Operation }
import ../samples { day }

with feed

// There are few of each, so that changes often meet and often cancel out.
type Key = ann | bo
type Column = city | tier
type Value = red | blue
data Edit { key: Key, operation: Operation, cells: List<(Column, Value?)> }

data Round {
  batches: List<List<Edit>>,
  is_next_day: Bool,
  slip: Slip,  // How many seconds slow the log's clock is.
  replay_count: u8,
  reorder_seed: Int?,
  page_limit: SmallLimit?,
  missing: Missing?,  // How many records of the log's last batch are withheld.
  then: Sequel,
}

type Slip = Int where 0 <= it <= 300
type SmallLimit = Int where 1 <= it <= 5
type Sequel = carry_on | save | restart

data ModelRow { key: Text, columns: Columns, from: Moment, to: Moment?, is_deleted: Bool }

// The source table, and its history after each batch.
data Model { source: Map<Text, Columns> = Map(), tables: List<List<ModelRow>> = [[]] }

// Makes the edits in the source, and returns the changes that a database would log for them.
fn Model.edit_source(edit self, edits: [Edit]) -> List<Change> {
  var changes = List<Change>()
  for Edit { key: name, operation, cells } in edits {
    key = Text(name.name)
    var columns = Columns()
    for (column, value) in cells { columns[column.name] = value.map(color => Text(color.name)) }

    match operation {
      :insert => @source[key] = columns
      :delete => _ = @source.swap_remove(key)
      :update => {
        edit row = @source.get(key) else continue
        for column, value in columns { row[column] = value }
      }
    }

    changes.push(Change { key, operation, columns })
  }

  changes
}

// A change is never dated before one that the key has already had.
fn Model.date_for(self, key: Str, time: Moment) -> Moment {
  var latest = time
  for row in @tables[@tables.size - 1] {
    if row.key == key { latest = max(latest, row.to else row.from) }
  }

  latest
}

// Compares a snapshot of the source with the open rows. It never sees an event.
fn Model.take_snapshot(edit self, time: Moment) {
  var rows = copy @tables[@tables.size - 1]
  for edit row in rows {
    if row.to is none and @source.get(row.key) != row.columns {
      row.to = @date_for(row.key, time)
      row.is_deleted = not @source.has(row.key)
    }
  }

  for key, columns in @source {
    if not rows.any(row => row.key == key and row.to is none) {
      rows.push(ModelRow { key, columns, from: @date_for(key, time), to: none, is_deleted: false })
    }
  }

  @tables.push(rows)
}

fn expect_rows(actual: [Version], expected: [ModelRow]) {
  rows = actual.map(version => ModelRow {
    key: version.key,
    columns: version.columns,
    from: version.start.time,
    to: version.closed()?.time,
    is_deleted: version.end is :deleted(_),
  })

  expect rows.sorted_by(row => row.key[..]) == expected.sorted_by(row => row.key[..])
}

// A saved table, into which rows are merged by their key and start.
data Warehouse { position: Int = 0, rows: Map<(Text, Int), Version> = Map() }

fn Warehouse.save(edit self, history: History) {
  for row in history.changed_after(@position) { @rows[(row.key, row.start.position)] = row }
  @position = history.position
}

// Loads as a nightly job would: it starts from each key's latest row, catches up, and saves.
fn Warehouse.refresh(edit self) {
  var latest = Map<Text, Version>()
  for row in @rows.values().sorted_by(row => row.start.position) { latest[row.key] = row }

  var loader = Loader.resume(History.restore(@position, latest.values()))
  _ = loader.catch_up(from => Feed.read("log.example.com", from))
  @save(loader.history)
}

test "the history is that of snapshots of the source, whatever the faults" (rounds: List<Round>) {
  var model = Model {}, loader = Loader(), warehouse = Warehouse {}, nightly = Warehouse {}
  var ends: List<Int> = [0], today = 0
  for round in rounds {
    if round.is_next_day { today += 1 }
    now = day(today) - 1s * round.slip
    for edits in round.batches {
      Feed.commit(now, model.edit_source(edits))
      model.take_snapshot(now)
      ends.push(Feed.head)
    }

    var whole_batches = ends.size - 1
    Feed.heal()
    Feed.replay(round.replay_count)
    if round.reorder_seed is some(seed) { Feed.reorder(seed) }
    if round.page_limit is some(limit) { Feed.limit_pages(limit) }
    if round.missing is some(missing) and not round.batches.is_empty() {
      Feed.stop_in(whole_batches, missing)
      whole_batches -= 1
    }

    progress = loader.catch_up(from => Feed.read("log.example.com", from))
    expect (progress is :caught_up) == (whole_batches == ends.size - 1)
    expect loader.position() == ends[whole_batches]
    expect_rows(loader.history.changed_after(0), model.tables[whole_batches])

    nightly.refresh()
    expect nightly.position == ends[whole_batches]
    expect_rows(nightly.rows.values(), model.tables[whole_batches])

    match round.then {
      :carry_on => {}
      :save => {
        warehouse.save(loader.history)
        expect_rows(warehouse.rows.values(), model.tables[whole_batches])
      }
      :restart =>
        loader = Loader.resume(History.restore(warehouse.position, warehouse.rows.values()))
    }
  }
}
