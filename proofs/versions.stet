part of versions

// A loader never sits on a whole batch.
internal proof fn Loader.has_not_seen_all_of(self, batch: Batch) {
  claim if @position() < batch.commit.position {
    not @has_seen(:commit(batch.commit))
      or any event in batch.events { not @has_seen(:event(event)) }
  }

  all_of_a_batch_is_whole(@pending, batch)
}

// In `catch_up`, this is the latest page, and all of the earlier ones have been taken in.
spec fn Loader.has_just_read(self, page: Page) -> Bool {
  last Loader.read_page(reader, _) returned latest
    and identical(reader, self)
    and identical(latest, page)
    and every Loader.read_page returned read {
      every record in read.records { @has_seen(record) or page.records.has(record) }
    }
}

proof fn Loader.still_has_records_of(self, earlier: Loader) {
  require earlier.position() <= @position()
  require every record: Record {
    if earlier.has_seen(record) { @has_seen(record) }
  }

  claim every position: Position {
    if earlier.has_record_at(position) { @has_record_at(position) }
  }

  prove every _, event in earlier.pending.events { @has_seen(:event(event)) }
  prove if earlier.pending.commit is some(commit) { @has_seen(:commit(commit)) }
}
