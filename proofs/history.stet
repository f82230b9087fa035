part of history

// What a batch does depends only on which records it has.
internal proof fn same_records_act_alike(before: History, a: Batch, b: Batch, policy: Policy) {
  require every record: Record { a.has(record) == b.has(record) }
  claim before.suits(a, policy) == before.suits(b, policy)
  claim every after: History {
    after.is_next(before, a, policy) == after.is_next(before, b, policy)
  }

  records_settle_a_batch(a, b)
  prove every key: Text { act_alike(events_of(a, key), events_of(b, key)) } by {
    equal_events_of(a.events, b.events, key)
    equal_events_act_alike(events_of(a, key), events_of(b, key))
  }
}

proof fn equal_events_of(a: [Event], b: [Event], key: Text) {
  require a == b
  claim a.filter(event => event.key == key) == b.filter(event => event.key == key)

  if a.size > 0 { equal_events_of(a[..a.size - 1], b[..b.size - 1], key) }
}

internal proof fn going_on_is_transitive(first: History, second: History, policy: Policy) {
  require second.continues(first, policy)
  claim every third: History {
    if third.continues(second, policy) { third.continues(first, policy) }
  }
}

internal proof fn a_stripped_key_acts_alike(
  policy: Policy,
  before: History,
  batch: Batch,
  plain_before: History,
  plain_batch: Batch,
  key: Text,
) {
  spec row = open_row(before.versions(key))
  spec events = events_of(batch, key)
  spec plain_row = open_row(plain_before.versions(key))
  spec plain_events = events_of(plain_batch, key)

  require policy.strips_versions(before.versions(key), plain_before.versions(key))
  require before.forgotten_end(key) == plain_before.forgotten_end(key)
  require batch.commit == plain_batch.commit, policy.strips_events(batch.events, plain_batch.events)

  claim before.suits_key(batch, policy, key) == plain_before.suits_key(plain_batch, Policy {}, key)
  claim every after: History {
    every plain_after: History {
      if after.is_next(before, batch, policy)
          and plain_after.is_next(plain_before, plain_batch, Policy {}) {
        policy.strips_versions(after.versions(key), plain_after.versions(key))
          and after.forgotten_end(key) == plain_after.forgotten_end(key)
      }
    }
  }

  stripped_events_of(policy, batch.events, plain_batch.events, key)
  stripped_events_act_alike(policy, row, events, plain_row, plain_events)
  prove policy.opens_or_closes(row, events) == Policy {}.opens_or_closes(plain_row, plain_events)
  prove not Policy {}.changes_any(:overwritten, plain_row, plain_events)
  prove updates_missing_row(row is not none, events)
    == updates_missing_row(plain_row is not none, plain_events)
}

internal proof fn a_key_acts_alike_after_forgetting(
  whole: History,
  part: History,
  saved_position: Position,
  batch: Batch,
  policy: Policy,
  next_whole: History,
  next_part: History,
  key: Text,
) {
  spec row = open_row(whole.versions(key))
  spec part_row = open_row(part.versions(key))
  spec events = events_of(batch, key)

  require part.has_recent_versions_of(whole, saved_position, key)

  claim part.suits_key(batch, policy, key) == whole.suits_key(batch, policy, key)
  claim if next_whole.is_next(whole, batch, policy) and next_part.is_next(part, batch, policy) {
    next_part.has_recent_versions_of(next_whole, saved_position, key)
  }

  // An open version is never forgotten, so the batch has the same row to work on.
  prove part_row == row
  prove every name: Text { cell(part_row, name) == cell(row, name) }
  prove policy.opens_or_closes(part_row, events) == policy.opens_or_closes(row, events)
  prove policy.changes_any(:overwritten, part_row, events)
    == policy.changes_any(:overwritten, row, events)

  if next_whole.is_next(whole, batch, policy) and next_part.is_next(part, batch, policy) {
    spec all = next_whole.versions(key)
    spec kept = next_part.versions(key)
    spec count = whole.versions(key).size - part.versions(key).size
    prove (open_row(kept) is none) == (open_row(all) is none)
    prove every name: Text { cell(open_row(kept), name) == cell(open_row(all), name) }
    prove open_row(kept) == open_row(all)
    prove kept.size + count == all.size
    prove every at, version in kept { version == all[count + at] } by {
      cases policy.opens_or_closes(row, events)
    }
  }
}

internal proof fn the_changes_are_all_kept(all: [Version], kept: [Version], since: Position) {
  require kept.size <= all.size, kept == all[all.size - kept.size..]
  require every version in all[..all.size - kept.size] { not version.has_changed_after(since) }
  claim kept.filter(version => version.has_changed_after(since))
    == all.filter(version => version.has_changed_after(since))

  if kept.size > 0 {
    the_changes_are_all_kept(all[..all.size - 1], kept[..kept.size - 1], since)
  }
}
