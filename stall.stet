// Decides when a call of `catch_up` gives up on its reads, and says `:stalled`.

import ./feed { Cursor, Page, Position }

// How many reads in a row may only page through repeats. A cursor could move forever.
internal const max_idle_reads = 1000

// What a read did for the call, if it completed no batch.
internal type Headway =
  | further(List<Position>)  // It had records at these new positions.
  | idle                     // It had none, but it moved the cursor past some repeats.
  | stuck                    // It didn't even do that.

// Follows a call's reads since it began, or since it last applied a batch.
internal type StallWatch {
  // The head of the call's first page. Positions past it don't count as new, or a feed that never
  // sent a commit could keep the call going forever.
  pub readonly goal: Position,
  // The positions that have been read. The loader's held records can't show whether a read got
  // further, as the reading may have begun before them.
  pub readonly reached: Set<Position> = Set(),
  pub readonly idle_reads: Size = 0,  // How many of the latest reads were idle.
}

internal fn StallWatch.new(goal: Position) -> StallWatch { StallWatch { goal } }

// What this page does for the call, given the cursor that it was read from.
internal fn StallWatch.headway_of(self, page: Page, cursor: Cursor?) -> Headway {
  new_positions = page.records
    .map(record => record.position())
    .filter(position => position <= @goal and not @reached.has(position))

  if not new_positions.is_empty() { return :further(new_positions) }
  if page.records.is_empty() or page.next is none or page.next == cursor { :stuck } else { :idle }
}

// Counts a read that completed no batch, and returns whether the call stalls at it.
internal fn StallWatch.stalls_at(edit self, headway: Headway) -> Bool {
  match headway {
    :further(positions) => {
      @reached.extend(positions)
      @idle_reads = 0
      false
    }
    :idle => {
      @idle_reads += 1
      @idle_reads == max_idle_reads
    }
    :stuck => true
  }
}
