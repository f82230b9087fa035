import ./samples { city, event }

const gold: Columns = Map.of_pairs([("tier", "gold")])
const gold_in_oslo: Columns = Map.of_pairs([("city", "Oslo"), ("tier", "gold")])

test "an update keeps the columns that it doesn't name" {
  expect net_row(city("Oslo"), [event(1, "ann", :update, gold)]) == gold_in_oslo
}

test "the later of two updates wins" {
  moves = [event(1, "ann", :update, city("Rome")), event(2, "ann", :update, city("Lima"))]
  expect net_row(city("Oslo"), moves) == city("Lima")
}

test "an update can set a column to null" {
  no_city: Columns = Map.of_pairs([("city", none)])
  expect net_row(city("Oslo"), [event(1, "ann", :update, no_city)]) == no_city
}

test "an insert and then a delete leave nothing" {
  expect net_row(none, [event(1, "ann", :insert, gold), event(2, "ann", :delete)]) is none
}

test "an insert keeps nothing of an earlier row" {
  expect net_row(gold, [event(1, "ann", :insert, city("Rome"))]) == city("Rome")
}

test "a delete of a missing key does nothing" {
  expect net_row(none, [event(1, "ann", :delete)]) is none
}

test "an update of a missing key is refused" {
  expect net_row(none, [event(1, "ann", :update, gold)]) fails :update_of_missing_key(1)

  events = [event(1, "ann", :delete), event(2, "ann", :update, gold)]
  expect net_row(gold, events) fails :update_of_missing_key(2)
}
