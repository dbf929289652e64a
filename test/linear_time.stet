// Checks that comparing, matching, and making keys and bounds take time linear in the texts.
import natural { Bounds, Options, Search }
import ./timing { check_growth, options_to_time, short_calls, timed }

const short_repeats = 250

// Two texts, with each # standing for its unit repeated. They tie until their ends, if the options
// let them. Where they start with "1" and "01", there's no shared start to skip.
table Shape          | a: Str | a_unit: Str | b: Str  | b_unit: Str {
  same_text          | "#"    | "a1"        | "#"     | "a1"
  shared_start       | "#9"   | "1a"        | "#10"   | "1a"
  shared_digits      | "#8"   | "7"         | "#9"    | "7"
  long_number        | "1#8"  | "7"         | "01#9"  | "7"
  long_zeros         | "#9"   | "0"         | "#10"   | "00"
  no_more_digits     | "1#"   | "a"         | "01#a"  | "a"
  many_numbers       | "1#9"  | ".1"        | "01#10" | ".1"
  many_zeros         | "#"    | "1."        | "#"     | "01."
  ascii_case         | "#9"   | "a"         | "#10"   | "A"
  case_and_zeros     | "#"    | "a1"        | "#"     | "A01"
  wide_case          | "#9"   | "é"         | "#10"   | "É"
  case_of_two_widths | "#"    | "k"         | "#"     | "\u{212a}"
  long_separators    | "a#9"  | "_"         | "a#10"  | "- "
  many_separators    | "#9"   | "a"         | "#10"   | "a-"
  separated_numbers  | "#9"   | "1-"        | "#10"   | "01_ "
}

type Pair {
  a: Text,
  b: Text,
  options: Options,
  a_key: List<u8>,
  b_key: List<u8>,
  search: Search,  // It's made from `a`, which is both its ends.
  bounds: Bounds,
}

fn Shape.pair(self, repeats: Size, options: Options) -> Pair {
  a = @a.replace("#", @a_unit.repeat(repeats))
  b = @b.replace("#", @b_unit.repeat(repeats))
  (a_key, b_key) = (natural.key(a, options), natural.key(b, options))
  search = Search.starts_with(a)
  Pair { a, b, options, a_key, b_key, bounds: natural.bounds(search, options), search }
}

type Call = compare | is_before | key | matches | bounds

// Each answer is checked, so that the compiler can't drop the work.
fn Pair.time(self, call: Call, times: Size) -> Duration {
  is_a_first = @a_key < @b_key
  is_b_found = @bounds.low <= @b_key < @bounds.high
  timed(() => {
    for _ in 0..times {
      agrees = match call {
        :compare => (natural.compare(@a, @b, @options) == :before) == is_a_first
        :is_before => natural.is_before(@a, @b, @options) == is_a_first
        :key => natural.key(@b, @options) == @b_key
        :matches => natural.matches(@b, @search, @options) == is_b_found
        :bounds => natural.bounds(@search, @options) == @bounds
      }

      if not agrees { panic("a call disagrees with the keys") }
    }
  })
}

fn check_calls(shape: Shape, options: Options) {
  short = shape.pair(short_repeats, options)
  long = shape.pair(short_repeats * short_calls, options)
  for call in Call.all {
    what = "{call.name} on {shape.name}, with {options}"
    check_growth(what, () => short.time(call, short_calls), () => long.time(call, 1))
  }
}

fn main() {
  for options in options_to_time() {
    for shape in Shape.all { check_calls(shape, options) }
  }
}
