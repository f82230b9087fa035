// Turns a change-capture feed into dimension versions. The feed's records are in the module feed.

pub module

part proofs/versions

import ./batch { Batch, PartialBatch, adding_a_record_of_the_batch, all_of_a_batch_is_whole }
import ./feed { Bookmark, Cursor, Feed, Page, Position, Record }
import ./history
import ./policy
import ./problem
import ./stall { StallWatch }
import ./version

pub type History = history.History
pub type Version = version.Version
pub type Stamp = version.Stamp
pub type End = version.End
pub type Policy = policy.Policy
pub type ColumnKind = policy.ColumnKind
pub type Problem = problem.Problem
pub type RestoreError = history.RestoreError

// Keeps a history up to date. It holds the records of a batch back until all of them have arrived.
pub type Loader {
  pub readonly history: History,
  pub readonly policy: Policy,
  pending: PartialBatch = PartialBatch(),
  cursor: Cursor? = none,  // Where the last page ended.
}
  claim not @pending.is_whole()
  claim if @pending.commit is some(commit) { commit.previous == @history.position }
  claim every method { identical(@policy, old @policy) }

// What became of a record.
pub type Outcome =
  | skipped  // It's at or below the last applied position.
  | held     // Its batch isn't whole yet.
  | applied  // It completed its batch, which is now in the history.

// Where a run of reads ended.
pub type Progress =
  | caught_up
  | stalled       // The log has more, but the reads got no further. Try again later.
  | behind        // The log's head is below the history. It lags, was reset, or is the wrong one.
  | more_to_read  // The call has applied its limit of batches, short of the head. Call again now.

pub type BatchLimit = Int where it >= 1

// A read of the feed gave no page. It's safe to try again.
pub type ReadError = unavailable | timed_out | canceled | malformed

pub ReadError is Shown {
  fn text(self) -> Text {
    match self {
      :unavailable => "the change feed is unavailable"
      :timed_out => "the change feed didn't answer in time"
      :canceled => "the read of the change feed was canceled"
      :malformed => "the change feed's answer was malformed"
    }
  }
}

// With no policy, every column is versioned.
pub fn Loader.new(take column_policy: Policy = Policy {}) -> Loader {
  claim result.position() == 0 and result.holds_nothing()
  claim identical(result.policy, old column_policy)
  claim every key: Text {
    result.history.versions(key).is_empty() and result.history.forgotten_end(key) is none
  }

  Loader { history: History(), policy: column_policy }
}

// Goes on from a history, such as one that `History.restore` made after a restart. A history
// doesn't keep its policy, so give that again, or another.
pub fn Loader.resume(take saved: History, take column_policy: Policy = Policy {}) -> Loader {
  claim identical(result.history, old saved) and result.holds_nothing()
  claim identical(result.policy, old column_policy)

  Loader { history: saved, policy: column_policy }
}

// The position of the last commit that was applied. Save it with the history's rows.
pub fn Loader.position(self) -> Position { @history.position }

// Takes in the feed's next record. If that fails, the history is unchanged and the records that
// were held are dropped, so that a bad one can't spoil a second reading of its batch.
pub fn Loader.receive(edit self, take record: Record) -> ignorable Outcome fails Problem {
  claim (succeeds and result is :skipped) == ((old record).position() <= old @position())
  claim if (old self).has_seen(old record) { succeeds and identical(self, old self) }
  claim @history.continues(old @history, @policy)
  claim if succeeds { History.apply.calls.size == Int(result is :applied) }
  claim if succeeds and result is :applied {
    any batch: Batch {
      (old @pending).is_completed_by(old record, batch)
        and (old @history).suits(batch, @policy)
        and @history.is_next(old @history, batch, @policy)
    }
  } else {
    identical(@history, old @history)
  }

  claim if succeeds {
    @has_seen(old record) and every other: Record {
      if (old self).has_seen(other) { @has_seen(other) }
    }
  }

  // Nothing is held but what has been received since the last batch was applied or refused.
  claim if fails or result is :applied {
    @holds_nothing()
  } else {
    every other: Record {
      if @pending.has(other) { other == old record or (old @pending).has(other) }
    }
  }

  // A sound batch's records are never refused, and the last of them to arrive applies it.
  claim every batch: Batch {
    if (old self).awaits(batch) and batch.has(old record) {
      succeeds
        and if (old @pending).is_completed_by(old record, batch) {
          result is :applied and @history.is_next(old @history, batch, @policy)
        } else {
          result is :held and @awaits(batch)
        }
    }
  }

  if record.position() <= @position() { return :skipped }

  // The cursor is past the held records, so it's only kept if they are.
  var pending = replace(edit @pending, PartialBatch())
  cursor = @cursor.take()
  pending.add(record)

  // This can't wait until the batch is whole. If the history's position is inside the batch, its
  // first events are skipped, so it never would be.
  if pending.commit is some(commit) and commit.previous != @position() {
    fail :gap(applied: @position(), previous: commit.previous)
  }

  spec arrived = pending
  prove every expected: Batch {
    if (old self).awaits(expected) and expected.has(old record) {
      arrived.is_part_of(expected)
        and arrived.has_all_of(expected) == (old @pending).is_completed_by(old record, expected)
    }
  } by {
    adding_a_record_of_the_batch(old @pending, old record, arrived, expected)
  }

  batch = pending.take_if_whole() else {
    @pending = pending
    @cursor = cursor
    return :held
  }

  // A sound batch with these records is this one, but perhaps for the order of its columns.
  spec before = @history
  prove every expected: Batch {
    if (old self).awaits(expected) and expected.has(old record) {
      before.suits(batch, @policy) and every after: History {
        if after.is_next(before, batch, @policy) { after.is_next(before, expected, @policy) }
      }
    }
  } by {
    history.same_records_act_alike(before, batch, expected, @policy)
  }

  @history.apply(batch, @policy)
  :applied
}

// Reads the feed until the history has every batch that the log had at the first read. If it fails,
// the batches that it had already applied stay applied. Each read goes on where the last one ended,
// even in a later call, except that after a refusal it begins at the last applied commit.
//
//     progress = loader.catch_up(from => Feed.read("log.example.com", from))
//
// With a limit, it returns after the page in which it has applied that many batches, so that you
// can save and forget before you go on.
//
// The caller makes the call of the port, because a package that dials a host has to be trusted with
// all of its program's rights.
pub fn Loader.catch_up(
  edit self,
  read_from: fn(Bookmark) -> Feed.read,
  batch_limit: BatchLimit? = none,
) -> Progress fails Problem | ReadError {
  claim @history.continues(old @history, @policy)
  claim fails == (Loader.read_page failed _ or Loader.receive failed _)

  // It takes in all that it reads, and nothing else.
  claim before Loader.receive(_, record) {
    any Loader.read_page returned page { page.records.has(record) }
  }

  claim if succeeds and result is not :behind { @has_seen_every_page() }
  claim if succeeds {
    first_head() is some(head)
      and (result is :caught_up) == (old @position() <= head <= @position())
  }

  // Whatever the page of a log that's behind holds, it's neither taken in nor refused.
  claim if first_head() is some(head) {
    if head < old @position() {
      succeeds and result is :behind and identical(self, old self)
    } else {
      fails or result is not :behind
    }
  }

  // Each read goes on from the page before, and a refusal drops the cursor.
  claim before Loader.read_page(reader, _) {
    if Loader.read_page called { reader.has_last_cursor() } else { reader.cursor == old @cursor }
  }

  claim if Loader.receive failed _ { @holds_nothing() }

  // It reads no page once it has applied its limit, and only then says that there's more.
  claim before Loader.read_page(_, _) { not has_applied(batch_limit) }
  claim if succeeds and result is not :caught_up {
    (result is :more_to_read) == has_applied(batch_limit)
  }

  // A caller that goes on at once never spins, and its next read is given the last page's cursor.
  claim if succeeds and result is :more_to_read {
    @position() > old @position() and @has_last_cursor()
  }

  // It doesn't give up on a feed that's getting further, or moving past repeats for under 1,000
  // reads. The number is written out, so that a lower `max_idle_reads` would break the claim.
  claim if succeeds and result is :stalled { @last_read_got_no_further() }
  claim if succeeds and result is :stalled and Loader.read_page.calls.size < 1000 {
    last_read_was_stuck()
  }

  var page = @read_page(read_from)
  goal = page.head
  if goal < @position() { return :behind }

  // `stet prove` takes each script as a program of its own. If one never calls this function, it
  // lists these invariants as not built, although proved.stet proves them for any feed.
  var watch = StallWatch(goal), applied_count = 0
  loop {
    decreases (goal - @position(), watch.reads_left())
    invariant watch.goal == goal and watch.idle_reads < Loader.read_page.calls.size
    invariant applied_count == History.apply.calls.size and not has_applied(batch_limit)
    invariant applied_count <= @position() - old @position()
    invariant every position in watch.reached { @has_record_at(position) }
    invariant @has_just_read(page)

    start = @position()
    headway = watch.headway_of(page, @cursor)
    spec earlier = self
    applied_count += @receive_all(take page.records)
    proof @still_has_records_of(earlier)
    @cursor = page.next

    if @position() >= goal { return :caught_up }
    if batch_limit is some(limit) and applied_count >= limit { return :more_to_read }
    if @position() > start {
      watch = StallWatch(goal)
    } else if watch.stalls_at(headway) {
      return :stalled
    }

    page = @read_page(read_from)
  }
}

// Drops from memory the versions that ended at or before the cutoff, and returns how many. Pass the
// position that your table was last saved at. A version that was closed after that stays, since
// it's still among the rows to save. It looks at every key, so call it once for each save, and not
// for each record.
pub fn Loader.forget(edit self, cutoff: Moment, saved_position: Position) -> ignorable Int {
  claim @history.has_forgotten(old @history, cutoff, saved_position)
  claim result == (old @history).version_count() - @history.version_count()
  claim identical(self, Loader { ..old self, history: @history })

  @history.forget(cutoff, saved_position)
}

// Returns how many batches the records completed.
fn Loader.receive_all(edit self, take records: List<Record>) -> Size fails Problem {
  claim if succeeds { result == History.apply.calls.size }
  claim if succeeds { result <= @position() - old @position() }
  claim @history.continues(old @history, @policy)
  claim fails == Loader.receive failed _
  claim if fails { @holds_nothing() }
  claim if succeeds {
    every record: Record {
      if (old records).has(record) or (old self).has_seen(record) { @has_seen(record) }
    }
  }

  var applied_count = 0
  for at, record in take records {
    // The records so far have kept the past, which the lemma below carries over to the next.
    invariant @history.continues(old @history, @policy)
    invariant every other: Record {
      if (old records)[..at].has(other) or (old self).has_seen(other) { @has_seen(other) }
    }

    // What keeps this history's past also keeps that of the one that the call began with.
    proof history.going_on_is_transitive(old @history, @history, @policy)
    if @receive(record) is :applied { applied_count += 1 }
  }

  applied_count
}

internal fn Loader.read_page(self, read_from: fn(Bookmark) -> Feed.read) -> Page fails ReadError {
  match read_from(Bookmark { after: @position(), cursor: @cursor }) {
    // Part of a page is safe to use, and may be all that a slow feed ever delivers.
    :page(page) | :cut_short(:page(page)) => page
    :unavailable => fail :unavailable
    // A cancel can cut a read short too, but asking whether it did would take a grant.
    :timed_out | :cut_short(_) => fail :timed_out
    :canceled => fail :canceled
    :malformed => fail :malformed
  }
}

// The head of this call's first page, if it has read one.
spec fn first_head() -> Position? { Loader.read_page.calls.first()?.result?.head }

spec fn Loader.has_seen_every_page(self) -> Bool {
  every Loader.read_page returned page {
    every record in page.records { @has_seen(record) }
  }
}

// Whether the cursor is the one that this call's latest page gave.
spec fn Loader.has_last_cursor(self) -> Bool {
  last Loader.read_page returned page and @cursor == page.next
}

// Whether this call's latest read completed no batch, and had nothing new up to the first head.
spec fn Loader.last_read_got_no_further(self) -> Bool {
  first_head() is some(head)
    and last Loader.read_page(reader, _) returned page
    and reader.position() == @position()
    and every record in page.records {
      record.position() > head or reader.has_record_at(record.position())
    }
}

// Whether this call's latest page was empty, or gave no new cursor.
spec fn last_read_was_stuck() -> Bool {
  last Loader.read_page(reader, _) returned page
    and (page.records.is_empty() or page.next is none or page.next == reader.cursor)
}

// Whether there's a limit, and this call has applied that many batches.
spec fn has_applied(batch_limit: BatchLimit?) -> Bool {
  batch_limit is some(limit) and History.apply.calls.size >= limit
}

// Whether the record is at or below the last applied position, or is being held.
pub spec fn Loader.has_seen(self, record: Record) -> Bool {
  record.position() <= @position() or @pending.has(record)
}

// Whether the position has been applied, or a record at it is being held.
spec fn Loader.has_record_at(self, position: Position) -> Bool {
  position <= @position() or @pending.events.has(position) or @pending.commit?.position == position
}

internal spec fn Loader.is_at(self, bookmark: Bookmark) -> Bool {
  bookmark.after == @position() and bookmark.cursor == @cursor
}

internal spec fn Loader.holds_nothing(self) -> Bool { @pending.is_empty() and @cursor is none }

// Whether the batch can be applied next, and any records that are being held are its own.
internal spec fn Loader.awaits(self, batch: Batch) -> Bool {
  @history.suits(batch, @policy) and @pending.is_part_of(batch)
}
