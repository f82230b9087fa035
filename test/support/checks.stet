// How the scripts report what they found, and how long it took.

pub data Mismatch { what: Text }

pub fn check(what: Str, is_right: Bool) {
  if not is_right { fail Mismatch { what } }
}

pub fn timed<E>(name: Str, work: fn() fails E) fails E {
  started = Clock.monotonic()
  work()
  Console.print("{name}: {Clock.monotonic() - started}")
}
