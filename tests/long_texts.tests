// Checks the answers for texts of millions of bytes that tie until their ends. Quadratic work would
// run far past these tests' time limits, but it's test/linear_time.stet that measures the time.
import natural { Folding, LeadingZeros, Options }
import unicode
import ./helpers { all_options, expect_match }

fn expect_before(a: Str, b: Str, options: Options) {
  expect natural.is_before(a, b, options)
  expect natural.key(a, options) < natural.key(b, options)
}

test "texts of a million pieces or digits are quick under all options" {
  set_time_limit(120s)
  (a_unit, b_unit) = each(("7", "7"), ("0", "00"), ("é", "é"), ("1.", "01."), ("b1", "b1"))

  // Where the first numbers are spelled differently, there's no shared start to skip.
  b_start = each("1-", "01-")
  a = "1-{a_unit.repeat(1_000_000)}9"
  b = "{b_start}{b_unit.repeat(1_000_000)}10"
  for options in all_options() { expect_before(a, b, options) }
}

test "texts with a million ignored separators are quick" {
  set_time_limit(120s)
  (a_unit, b_unit) = each(("_", "- "), ("b", "b-"), ("1-", "01_ "))
  (a, b) = (a_unit.repeat(1_000_000), b_unit.repeat(1_000_000))
  options = Options { zeros: each(LeadingZeros.all), separators: :ignored }

  expect_before("{a}9", "{b}10", options)
  expect_before("{b}9", "{a}10", options)
  expect_match(a, :any_spelling(b), options, true)
}

test "texts of a million characters that differ by case alone are quick" {
  set_time_limit(120s)
  (lower_unit, upper_unit, folding) = each(
    ("a", "A", Folding.ascii),
    ("a1", "A1", :ascii),
    ("a", "A", :custom(unicode.fold_char)),
    ("é", "É", :custom(unicode.fold_char)),
    ("k", "\u{212a}", :custom(unicode.fold_char)),  // The Kelvin sign is wider than its k.
  )

  (lower, upper) = (lower_unit.repeat(1_000_000), upper_unit.repeat(1_000_000))
  options = Options { folding, zeros: each(LeadingZeros.all) }

  // The last number decides, whichever text has the capitals.
  expect_before("{lower}9", "{upper}10", options)
  expect_before("{upper}9", "{lower}10", options)

  // With no such number, the tie goes all the way to the original bytes.
  expect_before(min(lower, upper), max(lower, upper), options)
}
