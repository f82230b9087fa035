// Collapses several changes to one key into the row that they leave.

part proofs/net_change

import ./feed { Columns, Event }
import ./problem { Problem }

// Applies one key's events to its row, in the order given. A key that doesn't exist has no row.
pub fn net_row(take start: Columns?, events: [Event]) -> Columns? fails Problem {
  claim fails == updates_missing_row(old start is not none, events)
  claim if succeeds { is_net_row(old start, events, result) }

  var row = start
  for at, event in events {
    // There's a row unless the latest event was a delete, or there was none to begin with.
    invariant (row is not none) == exists_after(old start is not none, events[..at])

    // The row holds, column by column, what the events so far have left.
    invariant every name: Text {
      cell(row, name) == cell_after(cell(old start, name), events[..at], name)
    }

    match event.operation {
      :insert => row = event.columns
      :update => {
        edit columns = row else fail :update_of_missing_key(event.position)
        apply_update(edit columns, event.columns)
      }
      :delete => row = none
    }
  }

  row
}

fn apply_update(edit columns: Columns, changed: Columns) {
  claim every name: Text {
    columns.get(name) == if changed.has(name) { changed.get(name) } else { (old columns).get(name) }
  }

  for name, value in changed { columns[name] = value }
}

// What it means to apply a key's events in order, said one column at a time.
pub spec fn is_net_row(before: Columns?, events: [Event], after: Columns?) -> Bool {
  (after is not none) == exists_after(before is not none, events)
    and every name: Text { cell(after, name) == net_cell(before, events, name) }
}

pub spec fn net_cell(before: Columns?, events: [Event], name: Text) -> Text?? {
  cell_after(cell(before, name), events, name)
}

// A column's value, or none if the row or the column is absent.
pub spec fn cell(row: Columns?, name: Text) -> Text?? {
  if row is some(columns) { columns.get(name) } else { none }
}

// A column has the value from the last event that set it, unless an insert or a delete came later.
spec fn cell_after(before: Text??, events: [Event], name: Text) -> Text?? {
  last = events.last() else return before
  if last.operation is :delete { return none }
  if last.operation is :insert or last.columns.has(name) { return last.columns.get(name) }
  cell_after(before, events[..events.size - 1], name)
}

pub spec fn exists_after(existed: Bool, events: [Event]) -> Bool {
  if events.last() is some(last) { last.operation is not :delete } else { existed }
}

pub spec fn updates_missing_row(existed: Bool, events: [Event]) -> Bool {
  any at, event in events {
    event.operation is :update and not exists_after(existed, events[..at])
  }
}
