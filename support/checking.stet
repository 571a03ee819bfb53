// Stops a benchmark or a script's program at its first wrong answer.
pub fn check(holds: Bool, what: Str) {
  if not holds { panic("a check failed: {what}") }
}
