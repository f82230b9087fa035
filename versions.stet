// Turns a change-capture feed into dimension versions. The feed's records are in the module feed.

pub module

part proofs/versions

import ./batch { Batch, PartialBatch, adding_a_record_of_the_batch, all_of_a_batch_is_whole }
import ./feed { Feed, Page, Position, Record }
import ./history
import ./problem
import ./version

pub type History = history.History
pub type Version = version.Version
pub type Stamp = version.Stamp
pub type End = version.End
pub type Problem = problem.Problem
pub type RestoreError = history.RestoreError

// Keeps a history up to date. It holds the records of a batch back until all of them have arrived.
pub type Loader { pub readonly history: History, pending: PartialBatch = PartialBatch() }
  claim not @pending.is_whole()
  claim if @pending.commit is some(commit) { commit.previous == @history.position }

// What became of a record.
pub type Outcome =
  | skipped  // It's at or below the last applied position.
  | held     // Its batch isn't whole yet.
  | applied  // It completed its batch, which is now in the history.

// Where a run of reads ended.
pub type Progress =
  | caught_up
  | stalled  // The log has more, but a read completed no batch. Try again later.

// A read of the feed gave no page. It's safe to try again.
pub type ReadError = unavailable | timed_out | canceled | malformed

pub ReadError is Shown {
  fn text(self) -> Text {
    match self {
      :unavailable => "the change feed is unavailable"
      :timed_out => "the change feed didn't answer in time"
      :canceled => "the read of the change feed was canceled"
      :malformed => "the change feed's answer was malformed"
    }
  }
}

pub fn Loader.new() -> Loader {
  claim result.position() == 0 and result.holds_nothing()
  claim every key: Text { result.history.versions(key).is_empty() }

  Loader { history: History() }
}

// Goes on from a history, such as one that `History.restore` made after a restart.
pub fn Loader.resume(take saved: History) -> Loader {
  claim identical(result.history, old saved) and result.holds_nothing()

  Loader { history: saved }
}

// The position of the last commit that was applied. Read the feed from after it.
pub fn Loader.position(self) -> Position { @history.position }

// Takes in the feed's next record. If that fails, the history is unchanged and the records that
// were held are dropped, so that a bad one can't spoil a second reading of its batch.
pub fn Loader.receive(edit self, take record: Record) -> ignorable Outcome fails Problem {
  claim (succeeds and result is :skipped) == ((old record).position() <= old @position())
  claim if (old self).has_seen(old record) { succeeds and identical(self, old self) }
  claim @history.continues(old @history)
  claim if succeeds and result is :applied {
    any batch: Batch {
      (old @pending).is_completed_by(old record, batch)
        and (old @history).suits(batch)
        and @history.is_next(old @history, batch)
    }
  } else {
    identical(@history, old @history)
  }

  claim if succeeds {
    @has_seen(old record) and every other: Record {
      if (old self).has_seen(other) { @has_seen(other) }
    }
  }

  // Nothing is held but what has been received since the last batch was applied or refused.
  claim if fails or result is :applied {
    @holds_nothing()
  } else {
    every other: Record {
      if @pending.has(other) { other == old record or (old @pending).has(other) }
    }
  }

  // A sound batch's records are never refused, and the last of them to arrive applies it.
  claim every batch: Batch {
    if (old self).awaits(batch) and batch.has(old record) {
      succeeds
        and if (old @pending).is_completed_by(old record, batch) {
          result is :applied and @history.is_next(old @history, batch)
        } else {
          result is :held and @awaits(batch)
        }
    }
  }

  if record.position() <= @position() { return :skipped }

  var pending = replace(edit @pending, PartialBatch())
  pending.add(record)

  // This can't wait until the batch is whole. If the history's position is inside the batch, its
  // first events are skipped, so it never would be.
  if pending.commit is some(commit) and commit.previous != @position() {
    fail :gap(applied: @position(), previous: commit.previous)
  }

  spec arrived = pending
  prove every expected: Batch {
    if (old self).awaits(expected) and expected.has(old record) {
      arrived.is_part_of(expected)
        and arrived.has_all_of(expected) == (old @pending).is_completed_by(old record, expected)
    }
  } by {
    adding_a_record_of_the_batch(old @pending, old record, arrived, expected)
  }

  batch = pending.take_if_whole() else {
    @pending = pending
    return :held
  }

  // A sound batch with these records is this one, but perhaps for the order of its columns.
  spec before = @history
  prove every expected: Batch {
    if (old self).awaits(expected) and expected.has(old record) {
      before.suits(batch) and every after: History {
        if after.is_next(before, batch) { after.is_next(before, expected) }
      }
    }
  } by {
    history.same_records_act_alike(before, batch, expected)
  }

  @history.apply(batch)
  :applied
}

// Reads the feed until the history has every batch that the log had at the first read. If it fails,
// the batches that it had already applied stay applied.
//
//     progress = loader.catch_up(after => Feed.read("log.example.com", after))
//
// The caller makes the call of the port, because a package that dials a host has to be trusted with
// all of its program's rights.
pub fn Loader.catch_up(edit self, read_after: fn(Position) -> Feed.read) -> Progress
    fails Problem | ReadError {
  claim @history.continues(old @history)
  claim fails == (Loader.read_page failed _ or Loader.receive failed _)

  // It takes in all that it reads, and nothing else.
  claim before Loader.receive(_, record) {
    any Loader.read_page returned page { page.records.has(record) }
  }

  claim if succeeds {
    every Loader.read_page returned page {
      every record in page.records { @has_seen(record) }
    }
  }

  claim if succeeds {
    Loader.read_page.calls.first()?.result is some(first)
      and (result is :caught_up) == (@position() >= first.head)
  }

  // It only gives up after a read that completed no batch, and had nothing new up to that head.
  claim if succeeds and result is :stalled {
    Loader.read_page.calls.first()?.result is some(first)
      and last Loader.read_page(reader, _) returned final
      and reader.position() == @position()
      and every record in final.records {
        record.position() > first.head or reader.has_record_at(record.position())
      }
  }

  var page = @read_page(read_after)
  goal = page.head
  loop {
    decreases goal - @position()
    invariant every Loader.read_page returned read {
      every record in read.records { @has_seen(record) or page.records.has(record) }
    }

    start = @position()
    @receive_all(take page.records)
    if @position() >= goal { return :caught_up }
    if @position() <= start { return :stalled }
    page = @read_page(read_after)
  }
}

fn Loader.receive_all(edit self, take records: List<Record>) fails Problem {
  claim @history.continues(old @history)
  claim fails == Loader.receive failed _
  claim if succeeds {
    every record: Record {
      if (old records).has(record) or (old self).has_seen(record) { @has_seen(record) }
    }
  }

  for at, record in take records {
    invariant @history.continues(old @history)
    invariant every other: Record {
      if (old records)[..at].has(other) or (old self).has_seen(other) { @has_seen(other) }
    }

    proof history.going_on_is_transitive(old @history, @history)
    @receive(record)
  }
}

internal fn Loader.read_page(self, read_after: fn(Position) -> Feed.read) -> Page fails ReadError {
  match read_after(@position()) {
    // Part of a page is safe to use, and may be all that a slow feed ever delivers.
    :page(page) | :cut_short(:page(page)) => page
    :unavailable => fail :unavailable
    :timed_out | :cut_short(_) => fail :timed_out
    :canceled => fail :canceled
    :malformed => fail :malformed
  }
}

// Whether the record is at or below the last applied position, or is being held.
pub spec fn Loader.has_seen(self, record: Record) -> Bool {
  record.position() <= @position() or @pending.has(record)
}

// Whether the position has been applied, or a record at it is being held.
spec fn Loader.has_record_at(self, position: Position) -> Bool {
  position <= @position() or @pending.events.has(position) or @pending.commit?.position == position
}

internal spec fn Loader.holds_nothing(self) -> Bool { @pending.is_empty() }

// Whether the batch can be applied next, and any records that are being held are its own.
internal spec fn Loader.awaits(self, batch: Batch) -> Bool {
  @history.suits(batch) and @pending.is_part_of(batch)
}
