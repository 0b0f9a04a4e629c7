// How the scripts in this folder report a wrong answer or a slow call. It isn't a script itself.

pub data Wrong { what: Text }

pub fn check(what: Str, holds: Bool) {
  if not holds { fail Wrong { what } }
}

// Checks a job's answer and how long it takes, and prints that time.
pub fn check_within<E>(what: Str, limit: Duration, job: fn() -> Bool fails E) {
  started = Clock.monotonic()
  check(what, job())
  took = Clock.monotonic() - started
  Console.print("{what}: {took}")
  check("{what} took {took}", took <= limit)
}
