import ./samples { city, day, stamp }

// Ann lives in Oslo from day 1, and in Rome from day 5.
fn moved_once() -> Timeline {
  var timeline = Timeline()
  timeline.transition("ann", city("Oslo"), stamp(10, day(1)))
  timeline.transition("ann", city("Rome"), stamp(20, day(5)))
  timeline
}

test "a transition closes the open version and opens the next" {
  expect moved_once().versions == [
    Version {
      key: "ann",
      columns: city("Oslo"),
      start: stamp(10, day(1)),
      end: :replaced(stamp(20, day(5))),
    },
    Version { key: "ann", columns: city("Rome"), start: stamp(20, day(5)), end: :open },
  ]
}

test "a delete marks the open version and opens none" {
  var timeline = moved_once()
  timeline.transition("ann", none, stamp(30, day(7)))
  expect timeline.versions.size == 2 and timeline.versions[1].end == :deleted(stamp(30, day(7)))
  expect timeline.current() is none
}

test "a key that comes back leaves its deleted version alone" {
  var timeline = moved_once()
  timeline.transition("ann", none, stamp(30, day(7)))
  timeline.transition("ann", city("Lima"), stamp(40, day(9)))
  expect timeline.versions[1].end == :deleted(stamp(30, day(7)))
  expect timeline.current()
    == Version { key: "ann", columns: city("Lima"), start: stamp(40, day(9)) }
}

test "a version is valid from its start until just before its end" {
  oslo = moved_once().versions[0]
  expect not oslo.is_valid_at(day(1) - 1us) and oslo.is_valid_at(day(1))
  expect oslo.is_valid_at(day(5) - 1us) and not oslo.is_valid_at(day(5))
}

test "a transition may be dated up to 300 seconds before the last one, and no earlier" {
  var timeline = moved_once()
  expect timeline.can_transition_at(stamp(30, day(5)))
    and timeline.can_transition_at(stamp(30, day(5) - 300s))
    and not timeline.can_transition_at(stamp(30, day(5) - 300s - 1us))

  timeline.transition("ann", none, stamp(30, day(7)))
  expect timeline.can_transition_at(stamp(40, day(7)))
    and not timeline.can_transition_at(stamp(40, day(6)))
}

test "a key can't have two transitions at one position" {
  expect moved_once().can_transition_at(stamp(21, day(5)))
    and not moved_once().can_transition_at(stamp(20, day(5)))
}
