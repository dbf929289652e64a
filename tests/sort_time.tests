// Sorting these takes about a second, and quadratic work would run far past the test's time limit.
import natural

test "one long number doesn't stall the sort of many short ones" {
  set_time_limit(120s)
  long = "7".repeat(30_000_000)
  short = List.filled_by(500_000, i => "{i}")

  var texts = [long] + short
  natural.sort(edit texts)
  is_sorted = texts == short + [long]
  expect is_sorted
}

data File { name: Text }

// This relies on std's `sort_by` making each key once, and not for each comparison.
test "one long number doesn't stall the README's way to sort other items" {
  set_time_limit(120s)
  long = File { name: "7".repeat(30_000_000) }
  short = List.filled_by(500_000, i => File { name: "{i}" })

  var files = [long] + short
  natural.sort_by(edit files, file => file.name)
  is_sorted = files == short + [long]
  expect is_sorted
}
