// Chooses which columns make a version.

part proofs/policy

import ./feed { Columns, Event }
import ./net_change { cell, exists_after, is_net_row, net_cell }
import ./version { Version }

pub type ColumnKind =
  | versioned    // A change closes the open version and opens the next.
  | overwritten  // A change is written into the open version, in place.
  | ignored      // It's left out of every new version, and a change to it does nothing.

// Gives a kind to each column that it names, and one to all the rest.
pub data Policy { columns: Map<Text, ColumnKind> = Map(), rest: ColumnKind = :versioned }

// What a batch writes to one key's versions.
internal type Write =
  | transition(Columns?)  // The row of the next version, or none for a delete.
  | overwrite(Columns)    // The open version's row from now on.

// Compares a key's open row with the net row that a batch leaves, either of which is none if the
// key doesn't exist then. Returns none if the key is untouched.
internal fn Policy.write_for(self, before: Columns?, take net: Columns?) -> Write? {
  claim every events: [Event] {
    if is_net_row(before, events, old net) { @is_write_for(before, events, result) }
  }

  if net == before { return none }

  // Looking up each column's kind would slow wide rows down for a loader with no policy.
  if @columns.is_empty() and @rest is :versioned { return :transition(net) }

  var row = take net else return :transition(none)
  if before is some(open) and not @differ_in(:versioned, open, row) {
    if not @differ_in(:overwritten, open, row) { return none }
    return :overwrite(@overwritten(open, row))
  }

  row.retain((name, _) => @kind_of(name) is not :ignored)
  :transition(row)
}

// Whether a column of this kind has different values in the two rows, or is in only one of them.
fn Policy.differ_in(self, kind: ColumnKind, a: Columns, b: Columns) -> Bool {
  claim result == any name: Text { @kind_of(name) == kind and a.get(name) != b.get(name) }

  b.any((name, value) => @kind_of(name) == kind and a.get(name) != some(value))
    or a.any((name, _) => @kind_of(name) == kind and not b.has(name))
}

// The open row, with the net row's overwritten columns in place of its own.
fn Policy.overwritten(self, open: Columns, net: Columns) -> Columns {
  claim every name: Text {
    result.get(name) == if @kind_of(name) is :overwritten { net.get(name) } else { open.get(name) }
  }

  var row = open.filter((name, _) => @kind_of(name) is not :overwritten or net.has(name))
  for name, value in net {
    if @kind_of(name) is :overwritten { row[name] = value }
  }

  row
}

internal fn Policy.kind_of(self, name: Str) -> ColumnKind {
  // The claims about policies call this, so they'd share a slip in it.
  claim result == if @columns.has(name) { @columns[name] } else { @rest }

  @columns.get(name) else @rest
}

// What the events have to write to a key with this open row, said one column at a time.
internal spec fn Policy.is_write_for(
  self,
  before: Columns?,
  events: [Event],
  write: Write?,
) -> Bool {
  if @opens_or_closes(before, events) {
    write is some(:transition(row)) and @is_new_row(before, events, row)
  } else if @changes_any(:overwritten, before, events) {
    write is some(:overwrite(row)) and @is_overwritten_row(before, events, row)
  } else {
    write is none
  }
}

// Whether the events make the key appear or disappear, or leave a versioned column different.
internal spec fn Policy.opens_or_closes(self, before: Columns?, events: [Event]) -> Bool {
  exists_after(before is not none, events) != (before is not none)
    or @changes_any(:versioned, before, events)
}

internal spec fn Policy.changes_any(
  self,
  kind: ColumnKind,
  before: Columns?,
  events: [Event],
) -> Bool {
  any name: Text {
    @kind_of(name) == kind and net_cell(before, events, name) != cell(before, name)
  }
}

// A new version has the net values, less the ignored columns.
internal spec fn Policy.is_new_row(
  self,
  before: Columns?,
  events: [Event],
  after: Columns?,
) -> Bool {
  (after is not none) == exists_after(before is not none, events) and every name: Text {
    cell(after, name)
      == if @kind_of(name) is :ignored { none } else { net_cell(before, events, name) }
  }
}

// An overwritten version has the net values of the overwritten columns, and its own of the others.
internal spec fn Policy.is_overwritten_row(
  self,
  before: Columns?,
  events: [Event],
  after: Columns?,
) -> Bool {
  after is not none and every name: Text {
    cell(after, name)
      == if @kind_of(name) is :overwritten {
        net_cell(before, events, name)
      } else {
        cell(before, name)
      }
  }
}

// Whether `plain` is this row with its overwritten and ignored columns taken out.
internal spec fn Policy.strips(self, row: Columns, plain: Columns) -> Bool {
  every name: Text {
    plain.get(name) == if @kind_of(name) is :versioned { row.get(name) } else { none }
  }
}

internal spec fn Policy.strips_events(self, events: [Event], plain: [Event]) -> Bool {
  events.size == plain.size and every at, event in events {
    plain[at].key == event.key
      and plain[at].operation == event.operation
      and @strips(event.columns, plain[at].columns)
  }
}

// Whether the versions have the same starts and ends, and `plain` has just the versioned values.
internal spec fn Policy.strips_versions(self, versions: [Version], plain: [Version]) -> Bool {
  versions.size == plain.size and every at, version in versions {
    plain[at].start == version.start
      and plain[at].end == version.end
      and @strips(version.columns, plain[at].columns)
  }
}
