// Laws about several calls. This file is only here for its proofs, and users can't import it.

// This is what has `catch_up` proved to stop reading.
must terminate

import net { Host }
import ./batch { Batch }
import ./feed { Feed, Page, Position, Record }
import ./history {
  a_key_acts_alike_after_forgetting, a_stripped_key_acts_alike, events_of, rows_of,
  the_changes_are_all_kept,
}
import ./net_change { cell, is_net_row, net_cell }
import ./timeline { is_one_transition, open_row }
import ./versions { BatchLimit, History, Loader, Policy, Progress, Version }

// After a loader has taken in some records, a replay of any prefix of them changes nothing, even if
// the records or the prefix end in the middle of a batch.
pub fn replay_changes_nothing(
  edit loader: Loader,
  records: [Record],
  prefix_size: Size,
) -> ProofOnly<Bool> {
  require prefix_size <= records.size
  claim result

  for at, record in records {
    invariant every earlier in records[..at] { loader.has_seen(earlier) }

    loader.receive(record) catch _ { return proof_only(true) }
  }

  spec before = loader
  for record in records[..prefix_size] {
    invariant identical(loader, before)

    loader.receive(record) catch _ { return proof_only(false) }
  }

  proof_only(identical(loader, before))
}

// A sound batch is accepted and applied once, whatever order its records come in, however often
// they are repeated, and whichever old ones are replayed among them. Nothing is left held, so the
// same goes for the batch after it.
pub fn a_sound_batch_is_applied(
  edit loader: Loader,
  batch: Batch,
  records: [Record],
) -> ProofOnly<Bool> {
  proved require loader.awaits(batch)
  proved require every record in records {
    batch.has(record) or record.position() <= loader.position()
  }

  proved require records.has(:commit(batch.commit))
  proved require every event in batch.events { records.has(:event(event)) }
  claim succeeds and result

  spec before = loader.history
  for at, record in records {
    invariant if loader.position() == before.position {
      identical(loader.history, before) and loader.awaits(batch)
    } else {
      loader.history.is_next(before, batch, loader.policy) and loader.holds_nothing()
    }

    invariant every earlier in records[..at] { loader.has_seen(earlier) }

    loader.receive(record)
  }

  proof loader.has_not_seen_all_of(batch)
  proof_only(loader.history.is_next(before, batch, loader.policy) and loader.holds_nothing())
}

// A loader never goes on waiting for a batch that it has been sent in full, since no later read
// could help. Sound or not, and whatever else is sent, it gets past that batch or refuses a record.
pub fn no_whole_batch_is_waited_for(edit loader: Loader, batch: Batch, records: [Record]) {
  proved require records.has(:commit(batch.commit))
  proved require every event in batch.events { records.has(:event(event)) }
  claim fails or loader.position() >= batch.commit.position

  for at, record in records {
    invariant every earlier in records[..at] { loader.has_seen(earlier) }

    loader.receive(record)
  }

  proof loader.has_not_seen_all_of(batch)
}

// `catch_up` is only proved for the closures that it's given. This one may give any answer at all.
pub fn catch_up_with_any_feed(
  edit loader: Loader,
  host: Host,
  batch_limit: BatchLimit?,
) -> Progress {
  claim loader.history.continues(old loader.history, loader.policy)
  claim before Loader.receive(_, record) {
    any Feed.read returned answer { page_in(answer) is some(page) and page.records.has(record) }
  }

  // Only `:caught_up` is left, so it's said just for a head that the table has reached, and wasn't
  // already past.
  claim if succeeds {
    Feed.read.calls.first()?.result is some(answer)
      and page_in(answer) is some(first)
      and (result is :behind) == (first.head < old loader.position())
      and (result is :stalled | :more_to_read) == (loader.position() < first.head)
  }

  claim if succeeds and result is :stalled {
    last Feed.read(_, from) returned _ and from.after == loader.position()
  }

  claim if succeeds and result is :more_to_read {
    batch_limit is some(limit) and History.apply.calls.size >= limit
  }

  claim if fails {
    Loader.receive failed _ or (last Feed.read returned answer and page_in(answer) is none)
  }

  loader.catch_up(from => Feed.read(host, from), batch_limit)
}

// `catch_up` claims to take in every record that `read_page` returns. Those are all that the feed
// sent.
pub fn a_page_is_read_unaltered(loader: Loader, host: Host) -> Page {
  claim Feed.read.calls.size == 1
  claim last Feed.read(_, from) returned answer
    and loader.is_at(from)
    and if succeeds { identical(page_in(answer), some(result)) } else { page_in(answer) is none }

  loader.read_page(from => Feed.read(host, from))
}

spec fn page_in(answer: Feed.read) -> Page? {
  match answer {
    :page(page) | :cut_short(:page(page)) => page
    else => none
  }
}

// A query for a key's current row, or for its row at some time, never finds two.
pub proof fn no_query_finds_two_rows(history: History, key: Text, time: Moment, i: Size, j: Size) {
  require i < j < history.versions(key).size
  claim not (history.versions(key)[i].end is :open and history.versions(key)[j].end is :open)
  claim not (history.versions(key)[i].is_valid_at(time)
    and history.versions(key)[j].is_valid_at(time))
}

// Once one of a key's versions has started, a lookup finds the key until it's deleted.
pub proof fn only_a_delete_hides_a_key(history: History, key: Text, time: Moment, at: Size) {
  spec versions = history.versions(key)

  require at < versions.size, versions[at].start.time <= time

  claim history.as_of(key, time) is not none
    or any later in at..versions.size { versions[later].end is :deleted(end) and end.time <= time }

  decreases versions.size - at

  if at + 1 < versions.size and versions[at + 1].start.time <= time {
    only_a_delete_hides_a_key(history, key, time, at + 1)
  }
}

// However the clock slips, a transition is never dated before its commit, or more than 300 seconds
// after it. So slips don't add up, and a date far in the future isn't passed on.
pub proof fn a_transition_is_dated_near_its_commit(
  before: History,
  batch: Batch,
  policy: Policy,
  after: History,
  key: Text,
) {
  require before.suits(batch, policy), after.is_next(before, batch, policy)
  claim every version in after.versions(key) {
    (version.start.position <= before.position
        or 0s <= version.start.time - batch.commit.time <= 300s)
      and if version.closed() is some(end) and end.position > before.position {
        0s <= end.time - batch.commit.time <= 300s
      }
  }
}

// Overwritten and ignored columns never open or close a version. Take them out of a history and a
// batch, and load those with no policy. The batch suits both or neither, and the two histories
// still differ only by those columns, so the same goes for the batch after it.
pub proof fn only_versioned_columns_make_versions(
  policy: Policy,
  before: History,
  batch: Batch,
  after: History,
  plain_before: History,
  plain_batch: Batch,
  plain_after: History,
) {
  require before.position == plain_before.position, batch.commit == plain_batch.commit
  require every key: Text {
    policy.strips_versions(before.versions(key), plain_before.versions(key))
      and before.forgotten_end(key) == plain_before.forgotten_end(key)
  }

  require policy.strips_events(batch.events, plain_batch.events)
  claim before.suits(batch, policy) == plain_before.suits(plain_batch, Policy {})
  claim if after.is_next(before, batch, policy)
      and plain_after.is_next(plain_before, plain_batch, Policy {}) {
    every key: Text {
      policy.strips_versions(after.versions(key), plain_after.versions(key))
        and after.forgotten_end(key) == plain_after.forgotten_end(key)
    }
  }

  prove every key: Text {
    before.suits_key(batch, policy, key) == plain_before.suits_key(plain_batch, Policy {}, key)
      and if after.is_next(before, batch, policy)
          and plain_after.is_next(plain_before, plain_batch, Policy {}) {
            policy.strips_versions(after.versions(key), plain_after.versions(key))
              and after.forgotten_end(key) == plain_after.forgotten_end(key)
          }
  } by {
    a_stripped_key_acts_alike(policy, before, batch, plain_before, plain_batch, key)
  }
}

// Whichever way a batch writes a key, its current row has the latest value of each column that
// isn't ignored. If that row is any different, it's among the rows to save.
pub proof fn no_value_is_lost(
  before: History,
  batch: Batch,
  policy: Policy,
  after: History,
  key: Text,
) {
  spec was = open_row(before.versions(key))
  spec now = open_row(after.versions(key))

  require after.is_next(before, batch, policy)

  claim every name: Text {
    policy.kind_of(name) is :ignored
      or cell(now, name) == net_cell(was, events_of(batch, key), name)
  }

  claim if now != was and after.versions(key).last() is some(latest) {
    any row in after.changed_after(before.position) { identical(row, latest) }
  }
}

// With no policy, a key's row is just what the batch's events leave. It makes a version if it
// differs, and nothing is overwritten.
pub proof fn no_policy_versions_every_column(
  before: History,
  batch: Batch,
  after: History,
  key: Text,
) {
  spec was = before.versions(key)
  spec now = after.versions(key)

  require after.is_next(before, batch, Policy {})

  claim is_net_row(open_row(was), events_of(batch, key), open_row(now))
  claim if open_row(now) == open_row(was) {
    identical(now, was)
  } else {
    is_one_transition(was, before.forgotten_end(key), now, key, batch.stamp())
  }
}

// No two versions have the same key and start position, so one is never saved in place of another.
pub proof fn a_key_and_a_start_identify_a_version(
  history: History,
  a: Text,
  i: Size,
  b: Text,
  j: Size,
) {
  require i < history.versions(a).size, j < history.versions(b).size, a != b or i != j
  claim history.versions(a)[i].key != history.versions(b)[j].key
    or history.versions(a)[i].start.position != history.versions(b)[j].start.position
}

// The rows to save are all real, and writing them never hits one row of the table twice.
pub proof fn rows_to_save_are_real_and_distinct(history: History, position: Position) {
  spec rows = history.changed_after(position)
  claim every row in rows { history.has(row) }
  claim rows.all_distinct(row => (row.key, row.start.position))
}

// The changes after position 0 are the whole table.
pub proof fn whole_table_lacks_nothing(history: History, key: Text) {
  claim identical(rows_of(history.changed_after(0), key), history.versions(key))
}

// A history's whole table is accepted after a restart, in any order, and gives that history back.
pub proof fn a_saved_history_comes_back(history: History, rows: [Version]) {
  require is_permutation(rows, history.changed_after(0))
  claim History.restore(history.position, rows).is_same_as(history)

  prove every key: Text { is_permutation(history.versions(key), rows_of(rows, key)) } by {
    // The whole table has each key's versions.
    whole_table_lacks_nothing(history, key)

    // Reordering it only reorders those.
    permutation_filter(rows, history.changed_after(0), row => row.key == key)
  }
}

// A table holds a history as it was saved, and loading has gone on since. Writing the changed rows,
// each in place of any row with its key and start position, leaves just the rows of the new
// history.
pub proof fn saving_the_changes_is_enough(
  saved: History,
  now: History,
  policy: Policy,
  row: Version,
) {
  require now.continues(saved, policy)

  spec changes = now.changed_after(saved.position)
  spec is_written = any change in changes { identical(change, row) }
  spec is_replaced = any change in changes {
    change.key == row.key and change.start.position == row.start.position
  }

  claim now.has(row) == (is_written or (saved.has(row) and not is_replaced))

  spec was = saved.versions(row.key)
  spec versions = now.versions(row.key)

  // Each of the key's versions has either changed since the save, or is just as it was saved.
  prove every at, version in versions {
    version.has_changed_after(saved.position) or (at < was.size and identical(version, was[at]))
  }

  // The changes are just the versions that have changed.
  prove every change in changes { now.has(change) and change.has_changed_after(saved.position) }
  prove every version in versions {
    if version.has_changed_after(saved.position) {
      any change in changes { identical(change, version) }
    }
  }
}

// Forgetting changes no key's current version, and no lookup for a time at or after the cutoff. An
// earlier lookup finds what it did, or nothing if that version is gone.
pub proof fn forgetting_keeps_recent_lookups(
  before: History,
  cutoff: Moment,
  saved_position: Position,
  after: History,
  key: Text,
  time: Moment,
) {
  require after.has_forgotten(before, cutoff, saved_position)
  claim identical(after.current(key), before.current(key))
  claim if time >= cutoff { identical(after.as_of(key, time), before.as_of(key, time)) }
  claim if before.as_of(key, time) is some(found) and after.has(found) {
    identical(after.as_of(key, time), some(found))
  } else {
    after.as_of(key, time) is none
  }
}

// Forgetting never changes the saved table. This law and the next two compare a loader with one
// that never forgets. They begin with one history, and however often the first forgets, it has the
// recent part of the other's, as of the highest saved position that it was given.
pub proof fn forgetting_leaves_the_recent_part(
  whole: History,
  part: History,
  last_saved: Position,
  cutoff: Moment,
  saved_position: Position,
  after: History,
) {
  claim whole.is_recent_part_of(whole, 0)
  claim if part.is_recent_part_of(whole, last_saved)
      and after.has_forgotten(part, cutoff, saved_position) {
    after.is_recent_part_of(whole, max(last_saved, saved_position))
  }
}

// A batch suits both or neither, and then the one still has the recent part of the other. So a new
// version never overlaps a forgotten one.
pub proof fn a_batch_acts_alike_after_forgetting(
  whole: History,
  part: History,
  saved_position: Position,
  batch: Batch,
  policy: Policy,
  next_whole: History,
  next_part: History,
) {
  require part.is_recent_part_of(whole, saved_position)
  claim part.suits(batch, policy) == whole.suits(batch, policy)
  claim if next_whole.is_next(whole, batch, policy) and next_part.is_next(part, batch, policy) {
    next_part.is_recent_part_of(next_whole, saved_position)
  }

  prove every key: Text {
    part.suits_key(batch, policy, key) == whole.suits_key(batch, policy, key)
      and if next_whole.is_next(whole, batch, policy) and next_part.is_next(part, batch, policy) {
        next_part.has_recent_versions_of(next_whole, saved_position, key)
      }
  } by {
    a_key_acts_alike_after_forgetting(
      whole, part, saved_position, batch, policy, next_whole, next_part, key,
    )
  }
}

// The two have the same rows to save, since that position or any later one.
pub proof fn no_row_to_save_is_forgotten(
  whole: History,
  part: History,
  saved_position: Position,
  since: Position,
  key: Text,
) {
  require part.is_recent_part_of(whole, saved_position), saved_position <= since
  claim rows_of(part.changed_after(since), key) == rows_of(whole.changed_after(since), key)

  the_changes_are_all_kept(whole.versions(key), part.versions(key), since)
}
