part of history

// What a batch does depends only on which records it has.
internal proof fn same_records_act_alike(before: History, a: Batch, b: Batch, policy: Policy) {
  require every record: Record { a.has(record) == b.has(record) }
  claim before.suits(a, policy) == before.suits(b, policy)
  claim every after: History {
    after.is_next(before, a, policy) == after.is_next(before, b, policy)
  }

  records_settle_a_batch(a, b)
  prove every key: Text { act_alike(events_of(a, key), events_of(b, key)) } by {
    equal_events_of(a.events, b.events, key)
    equal_events_act_alike(events_of(a, key), events_of(b, key))
  }
}

proof fn equal_events_of(a: [Event], b: [Event], key: Text) {
  require a == b
  claim a.filter(event => event.key == key) == b.filter(event => event.key == key)

  if a.size > 0 { equal_events_of(a[..a.size - 1], b[..b.size - 1], key) }
}

internal proof fn going_on_is_transitive(first: History, second: History, policy: Policy) {
  require second.continues(first, policy)
  claim every third: History {
    if third.continues(second, policy) { third.continues(first, policy) }
  }
}
