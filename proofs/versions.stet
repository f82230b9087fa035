part of versions

// A loader never sits on a whole batch.
internal proof fn Loader.has_not_seen_all_of(self, batch: Batch) {
  claim if @awaits(batch) {
    not @has_seen(:commit(batch.commit))
      or any event in batch.events { not @has_seen(:event(event)) }
  }

  if @awaits(batch) { counting_shows_what_is_missing(@pending, batch) }
}
