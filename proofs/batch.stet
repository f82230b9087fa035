part of batch

pub proof fn all_of_a_batch_is_whole(partial: PartialBatch, batch: Batch) {
  claim if partial.has_all_of(batch) { partial.is_whole() }

  if partial.has_all_of(batch) {
    pigeonhole(batch.events, event => event.position, partial.events.keys())
  }
}

// Part of a batch has as many events as the batch only if it has them all.
pub proof fn counting_shows_what_is_missing(partial: PartialBatch, batch: Batch) {
  require partial.is_part_of(batch)
  claim partial.events.size <= batch.events.size
  claim partial.is_whole() == partial.has_all_of(batch)

  spec arrived = partial.events.keys()
  spec expected = batch.events.map(event => event.position)
  pigeonhole(arrived, position => position, expected)
  all_of_a_batch_is_whole(partial, batch)
  if partial.is_whole() {
    prove every event in batch.events { partial.events.has(event.position) }
  }
}

pub proof fn adding_a_record_of_the_batch(
  before: PartialBatch,
  added: Record,
  after: PartialBatch,
  batch: Batch,
) {
  require before.is_part_of(batch), batch.has(added)
  require every record: Record { after.has(record) == (record == added or before.has(record)) }
  claim after.is_part_of(batch)
  claim after.has_all_of(batch) == before.is_completed_by(added, batch)

  prove every _, event in after.events { after.has(:event(event)) }
  prove if after.commit is some(commit) { after.has(:commit(commit)) }
  prove batch.has(:commit(batch.commit))
  prove every event in batch.events { batch.has(:event(event)) }
}

// Events have only one log order.
pub proof fn records_settle_a_batch(a: Batch, b: Batch) {
  require every record: Record { a.has(record) == b.has(record) }
  claim a.commit == b.commit and a.events == b.events

  prove a.has(:commit(a.commit))
  prove every event in a.events { a.has(:event(event)) and b.events.has(event) }
  prove every event in b.events { b.has(:event(event)) and a.events.has(event) }

  spec in_a = a.events.map(event => event.position)
  spec in_b = b.events.map(event => event.position)
  same_members_sorted(in_a, in_b, (x, y) => x < y)
}
