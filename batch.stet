// Puts a batch together from records that may be reordered or repeated.

part proofs/batch

import ./feed { Commit, Event, Position, Record }
import ./problem { Problem }
import ./version { Stamp }

// A whole batch, with its events in log order.
pub type Batch { pub readonly commit: Commit, pub readonly events: List<Event> }
  claim @events.size == @commit.event_count
  claim every event in @events { event.batch == @commit.batch }
  claim every event in @events { @commit.previous < event.position < @commit.position }
  claim every later, event in @events {
    every earlier in 0..later { @events[earlier].position < event.position }
  }

pub fn Batch.stamp(self) -> Stamp { Stamp { position: @commit.position, time: @commit.time } }

// The records that have arrived so far of one batch.
pub type PartialBatch {
  pub readonly id: Int? = none,
  pub readonly events: Map<Position, Event> = Map(),
  pub readonly commit: Commit? = none,
}
  claim every position, event in @events { event.position == position and @id == event.batch }
  claim if @commit is some(commit) { @id == commit.batch }
  claim (@id is none) == (@events.is_empty() and @commit is none)

pub fn PartialBatch.new() -> PartialBatch { PartialBatch {} }

pub spec fn PartialBatch.is_empty(self) -> Bool { @events.is_empty() and @commit is none }

pub fn PartialBatch.has(self, record: Record) -> Bool {
  match record {
    :event(event) => @events.get(event.position) == event
    :commit(commit) => @commit == commit
  }
}

// Adds a record, unless it has already arrived.
pub fn PartialBatch.add(edit self, take record: Record) fails Problem {
  claim if (old self).has(old record) { succeeds and identical(self, old self) }
  claim every batch: Batch {
    if (old self).is_part_of(batch) and batch.has(old record) { succeeds }
  }

  claim if succeeds {
    every other: Record {
      @has(other) == (other == old record or (old self).has(other))
    }
  }

  if @has(record) { return }
  id = record.batch()
  if @id is some(current) and current != id { fail :unfinished_batch(current) }

  match take record {
    :event(event) => {
      if @events.has(event.position) { fail :inconsistent_batch(id) }
      @events[event.position] = event
    }
    :commit(commit) => {
      if @commit is not none { fail :inconsistent_batch(id) }
      @commit = commit
    }
  }

  @id = id
}

pub fn PartialBatch.is_whole(self) -> Bool {
  @commit is some(commit) and @events.size >= commit.event_count
}

// Removes and returns the batch, once its commit and all of its events have arrived.
pub fn PartialBatch.take_if_whole(edit self) -> Batch? fails Problem {
  claim (succeeds and result is none) == not (old self).is_whole()
  claim if not (old self).is_whole() { identical(self, old self) }
  claim if succeeds and result is some(batch) {
    every record: Record { batch.has(record) == (old self).has(record) }
  }

  claim every batch: Batch {
    if (old self).is_part_of(batch) {
      succeeds and (result is not none) == (old self).has_all_of(batch)
    }
  }

  prove every batch: Batch {
    if @is_part_of(batch) {
      @events.size <= batch.events.size and @is_whole() == @has_all_of(batch)
    }
  } by {
    counting_shows_what_is_missing(self, batch)
  }

  commit = try @commit
  if not @is_whole() { return none }

  var events = replace(edit self, PartialBatch()).events.values()
  is_accounted_for = events.size == commit.event_count
    and events.all(event => commit.previous < event.position < commit.position)

  if not is_accounted_for { fail :inconsistent_batch(commit.batch) }
  events.sort_by_int(event => event.position)
  Batch { commit, events }
}

pub spec fn Batch.has(self, record: Record) -> Bool {
  match record {
    :event(event) => @events.has(event)
    :commit(commit) => @commit == commit
  }
}

pub spec fn PartialBatch.is_part_of(self, batch: Batch) -> Bool {
  (@commit is none or @commit == batch.commit)
    and every _, event in @events { batch.events.has(event) }
}

pub spec fn PartialBatch.has_all_of(self, batch: Batch) -> Bool {
  @commit == batch.commit and every event in batch.events { @has(:event(event)) }
}

// Whether the batch is just the records that have arrived, and this last one.
pub spec fn PartialBatch.is_completed_by(self, last: Record, batch: Batch) -> Bool {
  every record: Record { batch.has(record) == (record == last or @has(record)) }
}
