part of net_change

pub spec fn act_alike(a: [Event], b: [Event]) -> Bool {
  every before: Columns? {
    updates_missing_row(before is not none, a) == updates_missing_row(before is not none, b)
      and exists_after(before is not none, a) == exists_after(before is not none, b)
      and every name: Text { net_cell(before, a, name) == net_cell(before, b, name) }
  }
}

// Equal events may list their columns in different orders, which makes no difference.
pub proof fn equal_events_act_alike(a: [Event], b: [Event]) {
  require a == b
  claim act_alike(a, b)
}
