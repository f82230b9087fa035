// A history table, and how a batch changes it.

part proofs/history

import ./batch { Batch, records_settle_a_batch }
import ./feed { Columns, Event, Position, Record }
import ./net_change { act_alike, cell, equal_events_act_alike, net_row, updates_missing_row }
import ./policy { Policy, Write, stripped_events_act_alike, stripped_events_of }
import ./problem { Problem }
import ./timeline {
  Timeline, is_forgetting, is_one_transition, is_one_overwrite, keeps_the_past, open_row,
  time_of_last_transition,
}
import ./version { Stamp, Version }

pub type History {
  pub readonly position: Position = 0,  // The position of the last commit that was applied.
  timelines: Map<Text, Timeline> = Map(),
}
  claim every _, timeline in @timelines { timeline.is_within(@position) }
  claim every key, timeline in @timelines {
    every version in timeline.versions { version.key == key and version.start.position > 0 }
  }

// Why a key's saved rows can't be restored.
pub type RestoreError =
  // They overlap, or one says that it was replaced and its replacement is missing, or that it was
  // overwritten when it wasn't open.
  | broken_sequence(key: Text)
  // One is newer than the saved position, so its events would be applied twice.
  | ahead_of_position(key: Text)
  // One starts at position 0, where no commit is, so `changed_after(0)` would leave it out.
  | starts_at_zero(key: Text)

pub RestoreError is Shown {
  fn text(self) -> Text {
    match self {
      :broken_sequence(key) =>
        "the saved versions of {key} overlap, or one is missing or has a misplaced overwrite"
      :ahead_of_position(key) => "a saved version of {key} is newer than the saved position"
      :starts_at_zero(key) => "a saved version of {key} starts at position 0, where no commit is"
    }
  }
}

pub fn History.new() -> History { History {} }

// Rebuilds a history from a saved table, whose rows may be in any order. To go on loading, each
// key's latest version is enough, and then the history has none of its earlier ones.
pub fn History.restore(position: Position, rows: [Version]) -> History fails RestoreError {
  claim if succeeds { result.position == position }
  claim if succeeds {
    every key: Text {
      is_permutation(result.versions(key), rows_of(rows, key)) and result.forgotten_end(key) is none
    }
  }

  claim every original: History {
    if original.is_saved_as(position, rows) { succeeds and result.is_same_as(original) }
  }

  var timelines = Map<Text, Timeline>()
  for key, saved in take rows.group_by(row => row.key) {
    // Each timeline has just its key's rows. The prover can find this itself, but only slowly.
    invariant every other, timeline in timelines {
      is_permutation(timeline.versions, rows_of(rows, other)) and timeline.forgotten_end is none
    }

    invariant every original: History {
      if original.is_saved_as(position, rows) {
        every other, timeline in timelines {
          identical(timeline.versions, original.versions(other))
        }
      }
    }

    prove identical(saved, rows_of(rows, key))
    if saved.any(row => row.start.position == 0) { fail :starts_at_zero(key) }
    timeline = Timeline.restore(saved) else fail :broken_sequence(key)
    if not timeline.is_within(position) { fail :ahead_of_position(key) }
    timelines[key] = timeline
  }

  // No key was passed over.
  prove every row in rows { timelines.has(row.key) }

  // So a key with no timeline had no rows.
  prove every key: Text { timelines.has(key) or rows_of(rows, key).size == 0 }
  History { position, timelines }
}

// A key's versions, oldest first.
pub fn History.versions(self, key: Str) -> [Version] {
  if @timelines.get(key) is some(timeline) { timeline.versions[..] } else { [] }
}

// A key's open version, or none if it has been deleted or never existed.
pub fn History.current(self, key: Str) -> read Version? {
  claim identical(result?.columns, open_row(@versions(key)))
  claim if result is some(found) { found.end is :open and @has(found) and found.key == key }

  (try @timelines.get(key)).current()
}

// The version that a key had at this time, or none if it didn't exist then, or if that version was
// forgotten or left out of a restore.
pub fn History.as_of(self, key: Str, time: Moment) -> read Version? {
  claim if result is some(found) { found.is_valid_at(time) and @has(found) and found.key == key }
  claim every version in @versions(key) {
    if version.is_valid_at(time) { identical(result, some(version)) }
  }

  versions = @versions(key)
  started = versions.partition_point(version => version.start.time <= time)
  latest = try versions[..started].last()
  if latest.is_valid_at(time) { latest } else { none }
}

// The versions that were opened, overwritten or closed after this position, which are the rows that
// a table saved at that position needs. Each key's are oldest first. It looks at every key, so call
// it once for each save, and not for each record.
pub fn History.changed_after(self, position: Position) -> List<Version> {
  claim every key: Text {
    identical(rows_of(result, key), @changed_versions(key, position))
  }

  var rows = List<Version>()
  for _, timeline in @timelines {
    invariant every key: Text {
      identical(
        rows_of(rows, key),
        if _rest.has(key) { [] } else { @changed_versions(key, position) },
      )
    }

    rows.extend(timeline.changed_after(position))
  }

  rows
}

// Drops the versions whose end is saved and no later than the cutoff, and returns how many.
internal fn History.forget(edit self, cutoff: Moment, saved_position: Position) -> Int {
  claim @has_forgotten(old self, cutoff, saved_position)
  claim result == (old self).version_count() - @version_count()

  var count = 0
  for _, edit timeline in @timelines { count += timeline.forget(cutoff, saved_position) }
  count
}

// Applies the batch that follows the last one, either whole or not at all.
internal fn History.apply(edit self, batch: Batch, policy: Policy) fails Problem {
  proved require @position == batch.commit.previous
  claim if fails { identical(self, old self) }
  claim if succeeds { @is_next(old self, batch, policy) }
  claim succeeds == (old self).suits(batch, policy)
  claim @continues(old self, policy)

  // Everything that can be refused is worked out before anything is changed.
  writes = @planned_writes(batch, policy)
  stamp = batch.stamp()
  @position = batch.commit.position
  for key, write in writes {
    invariant every other: Text {
      if writes.has(other) and not _rest.has(other) {
        @is_written(old self, writes[other], other, stamp)
      } else {
        identical(@timelines.get(other), (old @timelines).get(other))
      }
    }

    match write {
      :transition(row) => @timelines.get_or_insert(key, Timeline()).transition(key, row, stamp)
      :overwrite(row) => @timelines[key].overwrite(row, stamp.position)
    }
  }
}

// What to write to each key that the batch doesn't leave untouched.
fn History.planned_writes(self, batch: Batch, policy: Policy) -> Map<Text, Write> fails Problem {
  proved require @position == batch.commit.previous
  claim succeeds == @suits(batch, policy)
  claim if succeeds {
    every key: Text { @is_planned(batch, policy, result.get(key), key) }
  }

  events_by_key = batch.events.group_by(event => event.key)
  var writes = Map<Text, Write>()
  for key, events in events_by_key {
    invariant every other: Text {
      if _rest.has(other) {
        not writes.has(other)
      } else {
        @is_planned(batch, policy, writes.get(other), other)
      }
    }

    prove identical(events, events_of(batch, key))
    before = @current(key)?.columns
    write = policy.write_for(before, net_row(before, events)) else {
      prove @is_planned(batch, policy, none, key)
      continue
    }

    // An overwrite has no time, so its batch's date can't be too early for it.
    if write is :transition(_) and not @can_transition_at(key, batch.stamp()) {
      prove not @suits_key(batch, policy, key)
      fail :time_went_back(batch: batch.commit.batch, key)
    }

    prove @is_planned(batch, policy, some(write), key)
    writes[key] = write
  }

  writes
}

fn History.can_transition_at(self, key: Str, stamp: Stamp) -> Bool {
  @timelines.get(key) is not some(timeline) or timeline.can_transition_at(stamp)
}

// Whether the batch comes next, and there's no reason to refuse it.
internal spec fn History.suits(self, batch: Batch, policy: Policy) -> Bool {
  @position == batch.commit.previous and every key: Text { @suits_key(batch, policy, key) }
}

// No event updates a missing row. If a version opens or closes, the batch isn't dated more than 300
// seconds before the key's last transition, forgotten or not.
internal spec fn History.suits_key(self, batch: Batch, policy: Policy, key: Text) -> Bool {
  row = open_row(@versions(key))
  events = events_of(batch, key)
  not updates_missing_row(row is not none, events)
    and if policy.opens_or_closes(row, events) {
      (@forgotten_end(key) is not some(deleted) or deleted - batch.commit.time <= 300s)
        and every version in @versions(key) {
          version.start.time - batch.commit.time <= 300s
            and (version.closed() is not some(end) or end.time - batch.commit.time <= 300s)
        }
    }
}

// Whether this is the key's right entry in `planned_writes`, which has none if it's untouched.
spec fn History.is_planned(self, batch: Batch, policy: Policy, entry: Write?, key: Text) -> Bool {
  opaque
  @suits_key(batch, policy, key)
    and policy.is_write_for(open_row(@versions(key)), events_of(batch, key), entry)
    and if entry is some(:transition(_)) { @can_transition_at(key, batch.stamp()) }
}

spec fn History.is_written(self, before: History, write: Write, key: Text, stamp: Stamp) -> Bool {
  was = before.versions(key)
  now = @versions(key)
  @keeps_forgotten_end(before, key) and match write {
    :transition(row) => is_one_transition(was, before.forgotten_end(key), now, key, stamp)
      and identical(open_row(now), row)
    :overwrite(row) =>
      is_one_overwrite(was, now, stamp.position) and identical(open_row(now), some(row))
  }
}

// Whether this history is what the batch makes of the one before it.
internal spec fn History.is_next(self, before: History, batch: Batch, policy: Policy) -> Bool {
  stamp = Stamp { position: batch.commit.position, time: batch.commit.time }
  before.position == batch.commit.previous and @position == stamp.position and every key: Text {
    was = before.versions(key)
    now = @versions(key)
    events = events_of(batch, key)
    @keeps_forgotten_end(before, key)
      and if policy.opens_or_closes(open_row(was), events) {
        is_one_transition(was, before.forgotten_end(key), now, key, stamp)
          and policy.is_new_row(open_row(was), events, open_row(now))
      } else if policy.changes_any(:overwritten, open_row(was), events) {
        is_one_overwrite(was, now, stamp.position)
          and policy.is_overwritten_row(open_row(was), events, open_row(now))
      } else {
        identical(now, was)
      }
  }
}

// Whether this history is what forgetting makes of the one before it.
internal spec fn History.has_forgotten(
  self,
  before: History,
  cutoff: Moment,
  saved_position: Position,
) -> Bool {
  @position == before.position and every key: Text {
    is_forgetting(before.versions(key), @versions(key), cutoff, saved_position)
      and @last_transition_time(key) == before.last_transition_time(key)
  }
}

// Whether this is the whole history, less some old versions whose ends are saved at this position.
internal spec fn History.is_recent_part_of(self, whole: History, saved_position: Position) -> Bool {
  @position == whole.position
    and every key: Text { @has_recent_versions_of(whole, saved_position, key) }
}

internal spec fn History.has_recent_versions_of(
  self,
  whole: History,
  saved_position: Position,
  key: Text,
) -> Bool {
  all = whole.versions(key)
  count = all.size - @versions(key).size
  count >= 0
    and @versions(key) == all[count..]
    and @last_transition_time(key) == whole.last_transition_time(key)
    and every version in all[..count] {
      version.closed() is some(end) and end.position <= saved_position
    }
}

internal spec fn History.version_count(self) -> Int {
  @timelines.values().sum(timeline => timeline.versions.size)
}

spec fn History.last_transition_time(self, key: Text) -> Moment? {
  time_of_last_transition(@versions(key), @forgotten_end(key))
}

// When the key was deleted, if all of its versions have been forgotten.
internal spec fn History.forgotten_end(self, key: Text) -> Moment? {
  @timelines.get(key)?.forgotten_end
}

// The time of a forgotten delete is kept until the key has a version again.
spec fn History.keeps_forgotten_end(self, before: History, key: Text) -> Bool {
  @forgotten_end(key) == if @versions(key).is_empty() { before.forgotten_end(key) } else { none }
}

// Whether this history goes on from an earlier one, without going back or rewriting its past.
internal spec fn History.continues(self, earlier: History, policy: Policy) -> Bool {
  earlier.position <= @position and every key: Text {
    keeps_the_past(earlier.versions(key), @versions(key), earlier.position, policy)
  }
}

// Whether this is the history's position, and these are its versions, each once and in any order.
internal spec fn History.is_saved_as(self, position: Position, rows: [Version]) -> Bool {
  position == @position and every key: Text { is_permutation(@versions(key), rows_of(rows, key)) }
}

// Only the order of the keys may differ, and the times of forgotten deletes, which no row holds.
internal spec fn History.is_same_as(self, other: History) -> Bool {
  @position == other.position and every key: Text { identical(@versions(key), other.versions(key)) }
}

// Whether the row is one of its key's versions.
internal spec fn History.has(self, row: Version) -> Bool {
  any version in @versions(row.key) { identical(version, row) }
}

spec fn History.changed_versions(self, key: Text, position: Position) -> [Version] {
  @versions(key).filter(version => version.has_changed_after(position))
}

internal spec fn rows_of(rows: [Version], key: Text) -> [Version] {
  rows.filter(row => row.key == key)
}

internal spec fn events_of(batch: Batch, key: Text) -> [Event] {
  batch.events.filter(event => event.key == key)
}
