// The versions of one key.
//
// A batch can change them in two ways. A transition closes the open version, opens the next, or
// does both, and has a time. An overwrite edits the open version in place, and has none.

import ./feed { Columns, Position }
import ./policy { Policy }
import ./version { Stamp, Version }

// How long before a key's last transition a commit may be dated, since a clock can step back.
const max_clock_slip = 300s

// The versions are oldest first.
pub type Timeline {
  pub readonly versions: List<Version> = [],
  // When the key was deleted, if all of its versions have been forgotten. They're still in the
  // saved table, so the next one mustn't start before this.
  pub readonly forgotten_end: Moment? = none,
}
  claim @forgotten_end is none or @versions.is_empty()
  claim are_in_sequence(@versions)
  claim every at, version in @versions {
    if version.end is :replaced(end) { @versions.get(at + 1)?.start == end }
  }

pub fn Timeline.new() -> Timeline { Timeline {} }

// Rebuilds a timeline from saved versions, or returns none if they're out of sequence or one lacks
// its replacement. The oldest versions may be left out.
pub fn Timeline.restore(take saved: List<Version>) -> Timeline? {
  claim if result is some(timeline) {
    is_permutation(timeline.versions, old saved) and timeline.forgotten_end is none
  }

  claim every original: Timeline {
    if is_permutation(original.versions, old saved) {
      result is some(timeline) and identical(timeline.versions, original.versions)
    }
  }

  var versions = saved
  versions.sort_by_int(version => version.start.position)

  // No two versions of a timeline start at one position, so sorting finds their original order.
  prove every original: Timeline {
    if is_permutation(original.versions, old saved) { identical(versions, original.versions) }
  }

  for at, version in versions {
    if not version.is_in_order() { return none }
    if at > 0 and not (try versions[at - 1].closed()).is_no_later_than(version.start) {
      return none
    }

    // Without the version that replaced it, the key would seem to have been deleted.
    if version.end is :replaced(end) and versions.get(at + 1)?.start != end { return none }
  }

  Timeline { versions }
}

pub fn Timeline.current(self) -> read Version? {
  last = try @versions.last()
  if last.end is :open { last } else { none }
}

// The versions that were opened, overwritten or closed after this position.
pub fn Timeline.changed_after(self, position: Position) -> [Version] {
  claim identical(result, @versions.filter(version => version.has_changed_after(position)))

  @versions[@versions.partition_point(version => version.last_write() <= position)..]
}

// Whether no version was opened, overwritten or closed after this position.
pub fn Timeline.is_within(self, position: Position) -> Bool {
  @versions.last() is not some(last) or last.last_write() <= position
}

// Whether this commit comes after the last write, and isn't dated too long before the last
// transition.
pub fn Timeline.can_transition_at(self, commit: Stamp) -> Bool {
  (@versions.last() is not some(last) or last.last_write() < commit.position)
    and (@last_transition_time() is not some(time) or time - commit.time <= max_clock_slip)
}

fn Timeline.last_transition_time(self) -> Moment? {
  @versions.last()?.last_transition().time else @forgotten_end
}

// Closes the open version, if there is one, and opens one for the new row. No row means a delete.
pub fn Timeline.transition(edit self, key: Str, take row: Columns?, commit: Stamp) {
  proved require @can_transition_at(commit)
  claim is_one_transition(old @versions, old @forgotten_end, @versions, key, commit)
  claim if @versions.is_empty() { @forgotten_end == old @forgotten_end }
  claim identical(open_row(@versions), old row)

  // If the clock has slipped back, the commit's own time would make the versions overlap.
  last_time = @last_transition_time() else commit.time
  stamp = Stamp { ..commit, time: max(commit.time, last_time) }
  if edit @versions.last() is some(last) and last.end is :open {
    last.end = if row is none { :deleted(stamp) } else { :replaced(stamp) }
  }

  if take row is some(columns) {
    @versions.push(Version { key, columns, start: stamp })
    @forgotten_end = none
  }
}

// Gives the open version a new row, in place.
pub fn Timeline.overwrite(edit self, take row: Columns, position: Position) {
  proved require @versions.last() is some(last)
    and last.end is :open
    and last.last_write() < position
  claim is_one_overwrite(old @versions, @versions, position)
  claim identical(open_row(@versions), some(old row))

  edit open = @versions[@versions.size - 1]
  open.columns = row
  open.last_overwrite = position
}

// Drops the versions whose end is saved and no later than the cutoff, and returns how many.
pub fn Timeline.forget(edit self, cutoff: Moment, saved_position: Position) -> Size {
  claim is_forgetting(old @versions, @versions, cutoff, saved_position)
  claim result == (old @versions).size - @versions.size
  claim time_of_last_transition(@versions, @forgotten_end)
    == time_of_last_transition(old @versions, old @forgotten_end)

  count = @versions.partition_point(version => version.can_be_forgotten(cutoff, saved_position))
  if count == 0 { return 0 }
  if count == @versions.size { @forgotten_end = @last_transition_time() }
  @versions.remove_range(0, count)
  @versions.shrink_to_fit()
  count
}

// Each version ends at a later commit than it starts at, and has ended by the time that any later
// one starts. So no two start at the same position. An overwrite lies between its version's start
// and end.
pub spec fn are_in_sequence(versions: [Version]) -> Bool {
  every later, version in versions {
    (version.closed() is not some(own_end) or version.start.is_before(own_end))
      and (if version.last_overwrite is some(overwrite) {
        version.start.position < overwrite
          and (version.closed() is not some(its_end) or overwrite < its_end.position)
      })
      and every earlier in 0..later {
        versions[earlier].closed() is some(end) and end.is_no_later_than(version.start)
      }
  }
}

pub spec fn open_row(versions: [Version]) -> Columns? {
  if versions.last() is some(last) and last.end is :open { last.columns } else { none }
}

// Every version is still there as it was, except that an open one may have been overwritten or
// closed. That, and any new version, came after this position.
pub spec fn keeps_the_past(
  before: [Version],
  after: [Version],
  position: Position,
  policy: Policy,
) -> Bool {
  before.size <= after.size and every at, now in after {
    if at >= before.size {
      now.start.position > position
    } else {
      identical(now, before[at])
        or (identical(Version { ..now, end: :open }, before[at])
          and now.has_changed_after(position))
        or (now.was_overwritten_after(position) and is_overwrite_of(before[at], now, policy))
    }
  }
}

// The version was open, and has kept its key, its start and all but its overwritten columns.
spec fn is_overwrite_of(was: Version, now: Version, policy: Policy) -> Bool {
  was.end is :open and now.key == was.key and now.start == was.start and every name: Text {
    policy.kind_of(name) is :overwritten or now.columns.get(name) == was.columns.get(name)
  }
}

// The time of a key's latest start or end, even if that version has been forgotten.
pub spec fn time_of_last_transition(versions: [Version], forgotten_end: Moment?) -> Moment? {
  last = versions.last() else return forgotten_end
  match last.end {
    :open => last.start.time
    :replaced(end) | :deleted(end) => end.time
  }
}

// A transition takes its commit's time, unless that's before the key's last one, whose time it then
// takes.
spec fn time_of_transition(
  before: [Version],
  forgotten_end: Moment?,
  commit_time: Moment,
) -> Moment {
  last_time = time_of_last_transition(before, forgotten_end) else return commit_time
  if commit_time < last_time { last_time } else { commit_time }
}

// The open version was closed by this commit, as deleted unless another follows it. The closed ones
// are as they were, and there's at most one new one, which is open and starts at the same stamp.
pub spec fn is_one_transition(
  before: [Version],
  forgotten_end: Moment?,
  after: [Version],
  key: Str,
  commit: Stamp,
) -> Bool {
  stamp = Stamp {
    position: commit.position,
    time: time_of_transition(before, forgotten_end, commit.time),
  }

  has_new = after.size == before.size + 1
  (after.size == before.size or has_new)
    and (every at, version in before {
      end = if version.end is not :open {
        version.end
      } else if has_new {
        :replaced(stamp)
      } else {
        :deleted(stamp)
      }

      identical(after[at], Version { ..version, end })
    })
    and every version in after[before.size..] {
      version.key == key
        and version.start == stamp
        and version.end is :open
        and version.last_overwrite is none
    }
}

// Just the versions that can be forgotten are gone, which are the oldest. The rest are unchanged.
pub spec fn is_forgetting(
  before: [Version],
  after: [Version],
  cutoff: Moment,
  saved_position: Position,
) -> Bool {
  count = before.size - after.size
  count >= 0 and identical(after, before[count..]) and every at, version in before {
    version.can_be_forgotten(cutoff, saved_position) == (at < count)
  }
}

// The open version was overwritten by the commit at this position, and only its columns may differ
// besides. The closed ones are as they were, and there's no new one.
pub spec fn is_one_overwrite(before: [Version], after: [Version], position: Position) -> Bool {
  after.size == before.size and every at, version in before {
    if version.end is :open {
      identical(after[at], Version {
        ..version,
        columns: after[at].columns,
        last_overwrite: position,
      })
    } else {
      identical(after[at], version)
    }
  }
}
