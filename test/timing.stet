// What the checks of speed and the benchmark share. This has no main, so it isn't run as a script.
import natural { Folding, LeadingZeros, Options }
import unicode

pub fn timed(work: fn()) -> Duration {
  start = Clock.monotonic()
  work()
  Clock.monotonic() - start
}

pub data TooSlow { what: Text, lowest: F64, limit: F64 }

// Fails unless one of the tries measures no more than the limit. A busy machine can slow any one
// try, but needless work is slow in all of them.
pub fn check_limit(what: Str, limit: F64, tries: Size, measure: fn() -> F64) {
  var lowest = F64.infinity()
  for _ in 0..tries {
    lowest = min(lowest, measure())
    if lowest <= limit { return }
  }

  fail TooSlow { what, lowest, limit }
}

pub const short_calls = 1000

// Linear work gives about 1, a sort's n log n about 3, and quadratic work up to `short_calls`. The
// rest is room for long texts, which miss the processor's cache and need fresh memory for their
// keys.
const max_growth = 50.0
const growth_tries = 5

// Checks that time grows in step with the input. One call on a long text or list should take about
// as long as `short_calls` on short ones with as many bytes in all. Unlike a time limit, that holds
// on any machine, and it shows quadratic work even where that runs at the speed of memcmp.
pub fn check_growth(what: Str, time_short: fn() -> Duration, time_long: fn() -> Duration) {
  ratio = "{what}: one long call against {short_calls} short ones"
  check_limit(ratio, max_growth, growth_tries, () => {
    short_time = time_short()
    time_long().float_seconds() / short_time.float_seconds()
  })
}

// The options that growth is checked under. Separators are skipped in the same way under every
// folding and rule for zeros, so only one of these ignores them.
pub fn options_to_time() -> List<Options> {
  foldings: List<Folding> = [:exact, :ascii, :custom(unicode.fold_char)]
  counting = foldings.flat_map(folding => LeadingZeros.all.map(zeros => Options { folding, zeros }))
  counting + [Options { separators: :ignored }]
}
