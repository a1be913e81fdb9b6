// Runs one case of a script, prints what it gave and how long it took, and checks that answer.
pub fn time_case<E>(title: Str, expected: Str, run: fn() -> Text fails E) fails E {
  start = Clock.monotonic()
  outcome = run()
  Console.print("{title}: {outcome} in {Clock.monotonic() - start}")
  if outcome != expected { panic("expected {expected}") }
}
