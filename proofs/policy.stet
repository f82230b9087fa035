part of policy

// Stripping the columns before a key's events are netted is the same as stripping them afterward.
internal proof fn stripped_events_act_alike(
  policy: Policy,
  before: Columns?,
  events: [Event],
  plain_before: Columns?,
  plain_events: [Event],
) {
  require (before is none) == (plain_before is none)
  require if before is some(row) and plain_before is some(plain) { policy.strips(row, plain) }
  require policy.strips_events(events, plain_events)
  claim every name: Text {
    net_cell(plain_before, plain_events, name)
      == if policy.kind_of(name) is :versioned { net_cell(before, events, name) } else { none }
  }

  if events.size > 0 {
    last = events.size - 1
    stripped_events_act_alike(policy, before, events[..last], plain_before, plain_events[..last])
  }
}

internal proof fn stripped_events_of(policy: Policy, events: [Event], plain: [Event], key: Text) {
  require policy.strips_events(events, plain)
  claim policy.strips_events(
    events.filter(event => event.key == key),
    plain.filter(event => event.key == key),
  )

  if events.size > 0 {
    stripped_events_of(policy, events[..events.size - 1], plain[..plain.size - 1], key)
  }
}
