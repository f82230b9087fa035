part of versions

// A loader never sits on a whole batch.
internal proof fn Loader.has_not_seen_all_of(self, batch: Batch) {
  claim if @position() < batch.commit.position {
    not @has_seen(:commit(batch.commit))
      or any event in batch.events { not @has_seen(:event(event)) }
  }

  all_of_a_batch_is_whole(@pending, batch)
}
