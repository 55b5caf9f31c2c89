// How the scripts time a call, and report a check that fails. This isn't a script itself.

pub data CheckFailed { why: Text }

// One round of checks, in which each call has to keep to the time limit.
pub data Trial { title: Str, limit: Duration }

pub fn Trial.timed<T>(self, step: Str, work: fn() -> T) -> T {
  start = Clock.monotonic()
  answer = work()
  elapsed = Clock.monotonic() - start
  Console.print("{@title}, {step}: {elapsed}")
  if elapsed > @limit { fail CheckFailed { why: "{@title}, {step}: too slow" } }
  answer
}

// Times a call that has to give this answer.
pub fn Trial.check<T: Equal + Shown>(self, step: Str, expected: T, work: fn() -> T) {
  answer = @timed(step, work)
  if answer != expected { fail CheckFailed { why: "{@title}, {step}: {answer}" } }
}
