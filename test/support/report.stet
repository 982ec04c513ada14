// What a script checks and prints.

pub fn expect_count(what: Str, found: Int, expected: Int) {
  if found != expected { panic("{what}: found {found}, and expected {expected}") }
}

pub fn timed<E>(what: Str, work: fn() fails E) {
  began = Clock.monotonic()
  work()
  Console.print("{what}: {(Clock.monotonic() - began).ms()} ms")
}
