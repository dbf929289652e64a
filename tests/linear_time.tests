// These texts tie until their ends. Linear work on them takes milliseconds, and quadratic work
// would run far past the test's time limit.
import natural { Options }
import ./helpers { all_options }

fn expect_before(a: Str, b: Str, options: Options) {
  expect natural.is_before(a, b, options)
  expect natural.key(a, options) < natural.key(b, options)
}

test "texts of a million pieces or digits are quick under all options" {
  set_time_limit(120s)
  (a_unit, b_unit) = each(("7", "7"), ("0", "00"), ("é", "é"), ("1.", "01."), ("b1", "b1"))

  // Where the first numbers are spelled differently, there's no shared start to skip.
  b_start = each("1-", "01-")
  a = "1-{a_unit.repeat(1_000_000)}9"
  b = "{b_start}{b_unit.repeat(1_000_000)}10"
  for options in all_options() { expect_before(a, b, options) }
}
