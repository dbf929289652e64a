// What the checks of speed and the benchmark share. This has no main, so it isn't run as a script.

pub fn timed(work: fn()) -> Duration {
  start = Clock.monotonic()
  work()
  Clock.monotonic() - start
}

pub data TooSlow { what: Text, lowest: F64, limit: F64 }

// Fails unless one of the tries measures no more than the limit. A busy machine can slow any one
// try, but needless work is slow in all of them.
pub fn check_limit(what: Str, limit: F64, tries: Size, measure: fn() -> F64) {
  var lowest = F64.infinity()
  for _ in 0..tries {
    lowest = min(lowest, measure())
    if lowest <= limit { return }
  }

  fail TooSlow { what, lowest, limit }
}
