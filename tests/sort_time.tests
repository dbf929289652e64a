// Sorting these takes about a second, and quadratic work would run far past the test's time limit.
import natural

test "one long number doesn't stall the sort of many short ones" {
  set_time_limit(120s)
  long = "7".repeat(30_000_000)
  short = List.filled_by(500_000, i => "{i}")

  var texts = [long] + short
  natural.sort(edit texts)
  is_sorted = texts == short + [long]
  expect is_sorted
}
