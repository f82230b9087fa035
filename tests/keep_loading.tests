// Runs README.md's running loader, through outages of the feed and of the table.

import net { Host }
import system { FakeLog }
import tasks
import versions { Loader, Problem, ReadError, Version }
import versions/feed { Bookmark, Change, Feed, Position, delete, insert, update }
import ../samples { day }
import ../test/support/saved_table { SavedTable }
import ./support/fake_log { catch_up }
import ./support/readme { has_readme_example }

with feed
with Database = FakeDatabase {}, Log = FakeLog.new()

// Runs until it's canceled or a batch is refused. `saved_position` is the table's, and the loader
// may be ahead of it. To start again with the same loader, pass both as they were left.
fn keep_loading(edit loader: Loader, edit saved_position: Position) fails Problem {
  loop {
    var has_more = false, refusal: Problem? = none
    {
      progress = loader.catch_up(from => Feed.read("log.example.com", from), batch_limit: 500)
      has_more = progress is :more_to_read
      if progress is :stalled | :behind { Log.line("the feed is {progress}") }
    } catch failure {
      match failure {
        ReadError(:canceled) => return
        ReadError(error) => Log.line("{error}")
        Problem(problem) => refusal = problem
      }
    }

    // Even a call that failed may have applied some batches.
    while not try_to_save(loader.history.changed_after(saved_position), loader.position()) {
      if Timer.sleep(1m) is not :woke { return }
    }

    saved_position = loader.position()
    if refusal is some(problem) { fail problem }

    // Lookups for the last three days still give the same answers.
    dropped = loader.forget(Clock.now() - 72h, saved_position)
    Log.line("forgot {dropped} versions")
    if not has_more and Timer.sleep(1m) is not :woke { return }
  }
}

// `save` is yours. It writes the rows and the position in one transaction, or fails.
fn try_to_save(rows: [Version], position: Position) -> Bool {
  save(rows, position) catch error {
    Log.line("couldn't save: {error}")
    return false
  }

  true
}

const this_file: [u8] = embed "keep_loading.tests"

test "the loop above is the one that README.md shows" {
  expect has_readme_example(this_file, "fn keep_loading(")
}

port Database {
  write(rows: [Version], position: Position) within 10s -> written | down
}

type SaveError = down

fn save(rows: [Version], position: Position) {
  if Database.write(rows, position) is not :written { fail SaveError.down }
}

type SaveFault = works | down | reply_lost

shared type FakeDatabase {
  saved: SavedTable = SavedTable {},
  saved_positions: List<Position> = [],
  faults: List<SaveFault> = [],  // What happens to each of the next saves.
}

FakeDatabase is Database {
  fn write(edit self, rows: [Version], position: Position) -> Database.write {
    fault = if @faults.is_empty() { :works } else { @faults.remove(0) }
    if fault is :down { return :down }

    @saved.write(rows, position)
    @saved_positions.push(position)
    if fault is :reply_lost { :down } else { :written }
  }
}

fn saved_keys() -> List<Text> { Database.saved.rows.values().map(row => row.key) }

type ReadFault = works | unavailable | hangs

// Passes on the reads that work to the package's fake.
type Outages { faults: List<ReadFault> }

Outages is Feed {
  fn read(edit self, host: Host, from: Bookmark) -> Feed.read {
    fault = if @faults.is_empty() { :works } else { @faults.remove(0) }
    match fault {
      :works => Feed.read(host, from)
      :unavailable => :unavailable
      :hangs => {
        _ = Timer.sleep(100s)
        :unavailable
      }
    }
  }
}

// What the program that runs the loop holds in memory.
data Job { loader: Loader = Loader(), saved_position: Position = 0 }

// Runs the loop and cancels it after this long. If it doesn't fail, it has to last just that long.
fn Job.run_for(edit self, time: Duration, read_faults: [ReadFault] = []) {
  started = Clock.monotonic()
  with Feed = Outages { faults: read_faults } {
    tasks.cancel_when(
      () => keep_loading(edit @loader, edit @saved_position),
      () => { _ = Timer.sleep(time) },
    )
  }

  expect (Clock.monotonic() - started).seconds() == time.seconds()
}

// A fault costs at most a read's 30 seconds and a minute's wait.
fn time_to_outlast(read_faults: [ReadFault], save_faults: [SaveFault]) -> Duration {
  90s * (read_faults.size + save_faults.size + 1)
}

fn commit_ann_and_bob() {
  Feed.commit(day(1), [insert("ann", [])])
  Feed.commit(day(2), [insert("bob", [])])
}

test "the loop outlasts a failed read, and loses no row" {
  commit_ann_and_bob()
  var job = Job {}
  job.run_for(90s, read_faults: [:works, :unavailable])
  expect saved_keys() == ["ann", "bob"] and Database.saved.position == 40
}

test "the loop outlasts a failed save, and loses no row" {
  commit_ann_and_bob()
  Database.faults = [:down]
  var job = Job {}
  job.run_for(90s)
  expect saved_keys() == ["ann", "bob"] and Database.saved.position == 40
}

test "the loop outlasts a stall, and saves the rest when the feed goes on" {
  commit_ann_and_bob()
  Feed.stop_in(batch: 2)
  var job = Job {}
  tasks.cancel_when(
    () => keep_loading(edit job.loader, edit job.saved_position),
    () => {
      _ = Timer.sleep(30s)
      expect saved_keys() == ["ann"] and Database.saved_positions == [20]
      Feed.heal()
      _ = Timer.sleep(60s)
    },
  )

  expect saved_keys() == ["ann", "bob"] and Database.saved_positions == [20, 40]
  expect Database.write.calls[1].args.rows.map(row => row.key) == ["bob"]
}

test "a read that says it was canceled ends the loop at once" {
  commit_ann_and_bob()
  Feed.read.answer_next(:canceled)
  var job = Job {}
  keep_loading(edit job.loader, edit job.saved_position)
  expect Feed.read.calls.size == 1 and Database.write never called
}

test "a loop that's started again with the same loader saves the rows that it had left unsaved" {
  commit_ann_and_bob()
  Database.faults = [:down]
  var job = Job {}
  job.run_for(30s, read_faults: [:works, :unavailable])
  expect job.loader.position() == 20 and Database.saved.position == 0

  job.run_for(30s)
  expect saved_keys() == ["ann", "bob"] and Database.saved.position == 40
}

test "at a refused batch, the loop saves the batches before it and ends with that problem" {
  Feed.commit(day(1), [insert("ann", [])])
  Feed.commit(day(2), [update("bob", [])])
  Database.faults = List.filled(each(0, 2), :down)
  var job = Job {}
  expect job.run_for(1h) fails :update_of_missing_key(30)
  expect saved_keys() == ["ann"] and Database.saved.position == 20
}

// The nth batch ends at position 20 * n.
fn commit_backlog(batch_count: Size) {
  for number in 0..batch_count {
    Feed.commit(day(1), [insert("ann", [("orders", "{number}")])])
  }
}

test "the loop saves a backlog as it goes, and doesn't wait while there's more to read" {
  commit_backlog(1200)
  var job = Job {}
  job.run_for(30s)
  expect Database.saved_positions == [10_000, 20_000, 24_000] and Database.saved.rows.size == 1200
  expect job.loader.history.changed_after(0).size == 1
}

test "a cancel ends the loop in the middle of a backlog" {
  commit_backlog(1200)
  var job = Job {}
  tasks.cancel_when(
    () => keep_loading(edit job.loader, edit job.saved_position),
    () => {
      while Database.saved_positions.is_empty() and Timer.sleep(1ms) is :woke {}
    },
  )

  expect Database.saved.position < Feed.head
  job.run_for(30s)
  expect Database.saved.position == Feed.head and Database.saved.rows.size == 1200
}

type Hundreds = Int where 0 <= it <= 12

test "whatever the backlog and the faults, the loop is never over 500 batches ahead of the table" (
  hundreds: Hundreds,
  has_short_pages: Bool,
  read_faults: List<ReadFault>,
  save_faults: List<SaveFault>,
) {
  commit_backlog(100 * hundreds)
  if has_short_pages { Feed.limit_pages(1) }
  Database.faults = save_faults
  var job = Job {}
  job.run_for(time_to_outlast(read_faults, save_faults), read_faults)

  var previous = 0
  for position in Database.saved_positions {
    expect position - previous <= 20 * 500
    previous = position
  }

  expect Database.saved.position == Feed.head and Database.saved.rows.size == 100 * hundreds
}

type Key = ann | bo
type Edit = put(Key, Bool) | remove(Key)

fn Edit.change(self) -> Change {
  match self {
    :put(key, is_home) => insert(key.name, [("city", if is_home { "Oslo" } else { "Rome" })])
    :remove(key) => delete(key.name)
  }
}

type Seconds = Int where 1 <= it <= 300

// The log gains some batches, and then the loop runs with these faults until it's canceled.
data Run {
  batches: List<List<Edit>>,
  has_short_pages: Bool,
  read_faults: List<ReadFault>,
  save_faults: List<SaveFault>,
  seconds: Seconds,
}

// The table that a loader has at each commit, if it meets no fault and never forgets.
data Unbroken { loader: Loader = Loader(), tables: Map<Position, List<Version>> }

fn Unbroken.commit(edit self, edits: [Edit]) {
  Feed.commit(day(@tables.size), edits.map(each_edit => each_edit.change()))
  progress = catch_up(edit @loader)
  expect progress == :caught_up
  @tables[Feed.head] = in_order(@loader.history.changed_after(0))
}

fn in_order(rows: [Version]) -> List<Version> {
  rows.sorted_by(row => (row.key[..], row.start.position))
}

test "whatever fails or is canceled, the table is an unbroken run's, and gets to the end" (
  runs: List<Run>,
  ends_in_refusal: Bool,
  last_read_faults: List<ReadFault>,
  last_save_faults: List<SaveFault>,
) {
  var job = Job {}, unbroken = Unbroken { tables: Map.of_pairs([(0, [])]) }
  for run in runs {
    for edits in run.batches { unbroken.commit(edits) }
    if run.has_short_pages { Feed.limit_pages(1) } else { Feed.heal() }
    Database.faults = run.save_faults
    job.run_for(1s * run.seconds, run.read_faults)
    expect in_order(Database.saved.rows.values()) == unbroken.tables[Database.saved.position]
  }

  time = time_to_outlast(last_read_faults, last_save_faults)
  end = Feed.head
  Database.faults = last_save_faults
  if ends_in_refusal {
    Feed.commit(day(unbroken.tables.size), [update("nobody", [])])
    expect job.run_for(time, last_read_faults) fails :update_of_missing_key(end + 10)
  } else {
    job.run_for(time, last_read_faults)
  }

  expect Database.saved.position == end
    and in_order(Database.saved.rows.values()) == unbroken.tables[end]
}
