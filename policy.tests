import ./samples { city, row, usual_policy }

const ann = row([("city", "Oslo"), ("email", "a1")])

fn ann_with(name: Str, value: Str?) -> Columns {
  var columns = copy ann
  columns[name] = value
  columns
}

test "by default, a change to any column makes a version" {
  net = ann_with(each("city", "email", "last_login"), each<Str?>("new", none))
  expect Policy {}.write_for(ann, net) == :transition(net)
  expect Policy {}.write_for(net, ann) == :transition(ann)
  expect Policy {}.write_for(net, net) is none
}

test "a key that appears or disappears is a transition, whatever the policy" {
  policy = Policy { rest: each(ColumnKind.all) }
  expect policy.write_for(none, Columns()) == :transition(Columns())
  expect policy.write_for(ann, none) == :transition(none)
  expect policy.write_for(none, none) is none
}

test "a new version has the net row, less its ignored columns" {
  net = row([("city", "Rome"), ("email", "a2"), ("last_login", "2")])
  expect usual_policy.write_for(each<Columns?>(none, ann, ann_with("last_login", "1")), net)
    == :transition(row([("city", "Rome"), ("email", "a2")]))
}

test "an overwrite can change, add or remove a column, and null differs from absent" {
  rows = [ann, ann_with("email", "a2"), ann_with("email", none), city("Oslo")]
  before = rows[each(0..4)]
  net = rows[each(0..4)]
  expect usual_policy.write_for(before, net) == if net == before { none } else { :overwrite(net) }
}

test "a change to an ignored column does nothing" {
  rows = [ann, ann_with("last_login", "1"), ann_with("last_login", none)]
  expect usual_policy.write_for(rows[each(0..3)], rows[each(0..3)]) is none
}

test "a stored column that's now ignored stays through an overwrite, even if the net row lacks it" {
  net = each(ann_with("email", "a2"), row([("city", "Oslo"), ("email", "a2"), ("last_login", "2")]))
  expect usual_policy.write_for(ann_with("last_login", "1"), net)
    == :overwrite(row([("city", "Oslo"), ("email", "a2"), ("last_login", "1")]))
}
