// Stands in for a user's history table, in the scripts and in tests/.

import versions { History, Version }
import versions/feed { Position }

pub data SavedTable {
  position: Position = 0,
  rows: Map<(Text, Position), Version> = Map(),  // They're found by key and start position.
}

pub fn SavedTable.write(edit self, rows: [Version], position: Position) {
  for row in rows { @rows[(row.key, row.start.position)] = row }
  @position = position
}

// Writes the rows that have changed since the last save.
pub fn SavedTable.save(edit self, history: History) {
  @write(history.changed_after(@position), history.position)
}

// Each key's latest row, which is all that a restart needs.
pub fn SavedTable.latest_rows(self) -> List<Version> {
  var latest = Map<Text, Version>()
  for row in @rows.values().sorted_by(row => row.start.position) { latest[row.key] = row }
  latest.values()
}
