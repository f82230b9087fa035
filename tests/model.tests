// Compares a loader that faces faults and restarts with a plain model of the spec.

import versions { ColumnKind, History, Loader, Policy, Problem, Version }
import versions/feed { Change, Columns, Commit, Event, Feed, Missing, Operation }
import ../samples { day }
import ../test/support/saved_table { SavedTable }
import ./support/fake_log { catch_up }

with feed

// There are few of each, so that changes often meet and often cancel out.
type Key = ann | bo
type Column = city | tier
type Value = red | blue
data Edit { key: Key, operation: Operation, cells: List<(Column, Value?)> }

fn Edit.change(self) -> Change {
  var columns = Columns()
  for (column, value) in @cells { columns[column.name] = value.map(color => Text(color.name)) }
  Change { key: @key.name, operation: @operation, columns }
}

// The kind of `tier` is the one for all the rest.
data Kinds { city: ColumnKind = :versioned, tier: ColumnKind = :versioned }

fn Kinds.policy(self) -> Policy {
  Policy { columns: Map.of_pairs([("city", @city)]), rest: @tier }
}

fn Kinds.pick(self, columns: Columns, wanted: [ColumnKind]) -> Columns {
  columns.filter((name, _) => wanted.has(if name == "city" { @city } else { @tier }))
}

data Round {
  batches: List<List<Edit>>,
  is_next_day: Bool,
  slip: Slip,  // How many seconds slow the log's clock is.
  replay_count: u8,
  reorder_seed: Int?,
  page_limit: SmallPageLimit?,
  missing: Missing?,  // How many records of the log's last batch are withheld.
  then: Sequel,
}

type Slip = Int where 0 <= it <= 300
type SmallPageLimit = Int where 1 <= it <= 5
type Sequel = carry_on | save | restart

type Cutoff = now | slipped(Slip) | yesterday | far_ahead

fn Cutoff.time(self, today: Int, now: Moment) -> Moment {
  match self {
    :now => now
    :slipped(slip) => day(today) - 1s * slip
    :yesterday => day(today - 1)
    :far_ahead => day(1_000_000)
  }
}

data ModelRow {
  key: Text,
  columns: Columns,
  from: Moment,
  to: Moment?,
  is_deleted: Bool,
  last_overwrite: Int?,
}

// The source table, and its history after each batch. A row has the same index in each history.
data Model {
  kinds: Kinds,
  source: Map<Text, Columns> = Map(),
  tables: List<List<ModelRow>> = [[]],
  forgotten: Set<Int> = Set(),  // The rows that the running loader has dropped.
}

// Makes the edits in the source, and returns the changes that a database would log for them.
fn Model.edit_source(edit self, edits: [Edit]) -> List<Change> {
  var changes = List<Change>()
  for each_edit in edits {
    Change { key, operation, columns } = each_edit.change()
    match operation {
      :insert => @source[key] = columns
      :delete => _ = @source.swap_remove(key)
      :update => {
        edit row = @source.get(key) else continue
        for column, value in columns { row[column] = value }
      }
    }

    changes.push(Change { key, operation, columns })
  }

  changes
}

// A start or an end is never dated before one that the key has already had.
fn Model.date_for(self, key: Str, time: Moment) -> Moment {
  var latest = time
  for row in @tables[@tables.size - 1] {
    if row.key == key { latest = max(latest, row.to else row.from) }
  }

  latest
}

// Compares a snapshot of the source with the open rows. It never sees an event.
fn Model.take_snapshot(edit self, time: Moment, position: Int) {
  var rows = copy @tables[@tables.size - 1]
  for edit row in rows {
    if row.to is not none { continue }
    if @source.get(row.key) is some(now)
        and @kinds.pick(now, [:versioned]) == @kinds.pick(row.columns, [:versioned]) {
      var columns = @kinds.pick(row.columns, [:versioned, :ignored])
      for name, value in @kinds.pick(now, [:overwritten]) { columns[name] = value }
      if columns != row.columns { row.last_overwrite = position }
      row.columns = columns
    } else {
      row.to = @date_for(row.key, time)
      row.is_deleted = not @source.has(row.key)
    }
  }

  for key, columns in @source {
    if not rows.any(row => row.key == key and row.to is none) {
      rows.push(ModelRow {
        key,
        columns: @kinds.pick(columns, [:versioned, :overwritten]),
        from: @date_for(key, time),
        to: none,
        is_deleted: false,
        last_overwrite: none,
      })
    }
  }

  @tables.push(rows)
}

// What was ignored is lost, so a new policy only knows what the open rows hold.
fn Model.change_policy(edit self, kinds: Kinds) {
  @kinds = kinds
  for row in @tables[@tables.size - 1] {
    if row.to is none { @source[row.key] = row.columns }
  }
}

// Forgets the rows of the saved table that ended by the cutoff, and returns how many that adds.
fn Model.forget(edit self, cutoff: Moment, saved_batches: Int) -> Int {
  before = @forgotten.size
  for index, row in @tables[saved_batches] {
    if row.to is some(end) and end <= cutoff { @forgotten.add(index) }
  }

  @forgotten.size - before
}

fn Model.in_memory(self, batches: Int) -> List<ModelRow> {
  var rows = List<ModelRow>()
  for index, row in @tables[batches] {
    if not @forgotten.has(index) { rows.push(row) }
  }

  rows
}

fn expect_rows(actual: [Version], expected: [ModelRow]) {
  rows = actual.map(version => ModelRow {
    key: version.key,
    columns: version.columns,
    from: version.start.time,
    to: version.closed()?.time,
    is_deleted: version.end is :deleted(_),
    last_overwrite: version.last_overwrite,
  })

  expect rows.sorted_by(row => row.key[..]) == expected.sorted_by(row => row.key[..])
}

// Loads as a nightly job would: it starts from each key's latest row, catches up, and saves.
fn SavedTable.refresh(edit self, policy: Policy) {
  var loader = Loader.resume(History.restore(@position, @latest_rows()), policy)
  _ = catch_up(edit loader)
  @save(loader.history)
}

// A round that has a cutoff ends by forgetting, whether or not it saved.
fn compare_with_model(kinds: Kinds, rounds: [Round], cutoffs: [Cutoff] = []) {
  policy = kinds.policy()
  var model = Model { kinds }
  var loader = Loader(policy)
  var saved = SavedTable {}
  var nightly = SavedTable {}
  var ends: List<Int> = [0], today = 0
  for number, round in rounds {
    if round.is_next_day { today += 1 }
    now = day(today) - 1s * round.slip
    for edits in round.batches {
      Feed.commit(now, model.edit_source(edits))
      model.take_snapshot(now, Feed.head)
      ends.push(Feed.head)
    }

    var whole_batches = ends.size - 1
    Feed.heal()
    Feed.replay(round.replay_count)
    if round.reorder_seed is some(seed) { Feed.reorder(seed) }
    if round.page_limit is some(limit) { Feed.limit_pages(limit) }
    if round.missing is some(missing) and not round.batches.is_empty() {
      Feed.stop_in(whole_batches, missing)
      whole_batches -= 1
    }

    progress = catch_up(edit loader)
    expect (progress is :caught_up) == (whole_batches == ends.size - 1)
    expect loader.position() == ends[whole_batches]
    expect_rows(loader.history.changed_after(0), model.in_memory(whole_batches))

    nightly.refresh(policy)
    expect nightly.position == ends[whole_batches]
    expect_rows(nightly.rows.values(), model.tables[whole_batches])

    match round.then {
      :carry_on => {}
      :save => {
        saved.save(loader.history)
        expect_rows(saved.rows.values(), model.tables[whole_batches])
      }
      :restart => {
        loader = Loader.resume(History.restore(saved.position, saved.rows.values()), policy)
        model.forgotten = Set()
      }
    }

    if cutoffs.get(number)?.time(today, now) is some(cutoff) {
      saved_batches = ends.find(saved.position) else panic("a save is at a batch's end")
      expect loader.forget(cutoff, saved.position) == model.forget(cutoff, saved_batches)
    }
  }
}

test "the history is that of snapshots of the source, whatever the faults" (rounds: List<Round>) {
  compare_with_model(Kinds {}, rounds)
}

test "under any one policy, faults and restarts lose no overwrite" (
  kinds: Kinds,
  rounds: List<Round>,
) {
  compare_with_model(kinds, rounds)
}

test "forgetting drops what the model does, and never changes the saved table" (
  kinds: Kinds,
  rounds: List<(Round, Cutoff)>,
) {
  compare_with_model(kinds, rounds.map(pair => pair.0), rounds.map(pair => pair.1))
}

test "the policy may change at any restart" (runs: List<(Kinds, List<List<Edit>>)>) {
  var model = Model { kinds: Kinds {} }, nightly = SavedTable {}
  for today, (kinds, batches) in runs {
    model.change_policy(kinds)
    for edits in batches {
      Feed.commit(day(today), model.edit_source(edits))
      model.take_snapshot(day(today), Feed.head)
    }

    nightly.refresh(kinds.policy())
    expect_rows(nightly.rows.values(), model.tables[model.tables.size - 1])
  }
}

// The clock jumps back by up to 600 seconds and edits may update a missing key, so a batch may be
// refused. It has to be refused for both loaders or for neither.
test "versions are those that the feed gives with only its versioned columns" (
  kinds: Kinds,
  batches: List<(Slip, List<Edit>)>,
) {
  var loader = Loader(kinds.policy()), plain = Loader()
  for (slip, edits) in batches {
    time = day(1) - 2s * slip
    changes = edits.map(each_edit => each_edit.change())
    stripped =
      changes.map(change => Change { ..change, columns: kinds.pick(change.columns, [:versioned]) })
    expect refusal_of(edit loader, time, changes) == refusal_of(edit plain, time, stripped)
    expect plain.history.changed_after(0)
      == loader.history.changed_after(0).map(version => Version {
        ..version,
        columns: kinds.pick(version.columns, [:versioned]),
        last_overwrite: none,
      })
  }
}

// Sends the changes as the loader's next batch.
fn refusal_of(edit loader: Loader, time: Moment, changes: [Change]) -> Problem? {
  previous = loader.position()
  for at, Change { key, operation, columns } in changes {
    loader.receive(:event(Event { position: previous + at + 1, batch: 1, key, operation, columns }))
  }

  commit = Commit {
    position: previous + changes.size + 1,
    batch: 1,
    previous,
    event_count: changes.size,
    time,
  }

  _ = loader.receive(:commit(commit)) catch problem { return problem }
  none
}
