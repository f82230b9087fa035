// Decides when a call of `catch_up` gives up on its reads, and says `:stalled`.

import ./feed { Cursor, Page, Position }

// A call stalls at this many idle reads in a row, since a cursor could move forever.
const max_idle_reads = 1000

// What a read did for the call, if it completed no batch.
internal type Headway =
  | further(List<Position>)  // It had records at these new positions.
  | idle                     // It had none, but it moved the cursor past some repeats.
  | stuck                    // It didn't even do that.

// Follows a call's reads since it began, or since it last applied a batch.
internal type StallWatch {
  // The head of the call's first page. Positions past it don't count as new, or a feed that never
  // sent a commit could keep the call going forever.
  pub readonly goal: Position,
  // The positions that have been read. The loader's held records can't show whether a read got
  // further, as the reading may have begun before them.
  pub readonly reached: Set<Position> = Set(),
  pub readonly idle_reads: Size = 0,  // How many of the latest reads were idle.
}
  claim every position in @reached { position <= @goal }
  claim @reached.size <= @goal + 1 and @idle_reads < max_idle_reads

internal fn StallWatch.new(goal: Position) -> StallWatch { StallWatch { goal } }

// What this page does for the call, given the cursor that it was read from.
internal fn StallWatch.headway_of(self, page: Page, cursor: Cursor?) -> Headway {
  claim if result is :further(positions) { @are_new(positions) }

  new_positions = page.records
    .map(record => record.position())
    .filter(position => position <= @goal and not @reached.has(position))

  if not new_positions.is_empty() { return :further(new_positions) }
  if page.records.is_empty() or page.next is none or page.next == cursor { :stuck } else { :idle }
}

// Counts a read that completed no batch, and returns whether the call stalls at it.
internal fn StallWatch.stalls_at(edit self, headway: Headway) -> Bool {
  proved require if headway is :further(positions) { @are_new(positions) }
  claim result or 0 <= @reads_left() < (old self).reads_left()

  match headway {
    :further(positions) => {
      @reached.extend(positions)
      @idle_reads = 0
      proof pigeonhole_in_range(@reached.keys(), position => position, 0, @goal + 1)
    }
    :idle if @idle_reads + 1 < max_idle_reads => @idle_reads += 1
    :idle | :stuck => return true
  }

  false
}

spec fn StallWatch.are_new(self, positions: [Position]) -> Bool {
  positions.size > 0
    and every position in positions { position <= @goal and not @reached.has(position) }
}

// A limit on the reads that can still come before a batch or a stall, which is why a call ends.
internal spec fn StallWatch.reads_left(self) -> Int {
  (@goal + 2 - @reached.size) * max_idle_reads - @idle_reads
}
