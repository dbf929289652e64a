// Checks that time grows in step with the input. One call on a long text or list should take about
// as long as many calls on short ones with as many bytes in all. Unlike a time limit, that holds on
// any machine, and it shows quadratic work even where that runs at the speed of memcmp.
import natural { Bounds, Folding, LeadingZeros, Options, Search }
import unicode
import ./sort_batch { Batch, Order }
import ./timing { check_limit, timed }

const short_repeats = 250
const short_list_size = 40
const short_calls = 1000

// Linear work gives about 1, a sort's n log n about 3, and quadratic work up to `short_calls`. The
// rest is room for long texts, which miss the processor's cache and need fresh memory for their
// keys.
const max_ratio = 50.0
const tries = 5

// Two texts, with each # standing for its unit repeated. They tie until their ends, if the options
// let them. Where they start with "1" and "01", there's no shared start to skip.
table Shape          | a: Str | a_unit: Str | b: Str  | b_unit: Str {
  same_text          | "#"    | "a1"        | "#"     | "a1"
  shared_start       | "#9"   | "1a"        | "#10"   | "1a"
  shared_digits      | "#8"   | "7"         | "#9"    | "7"
  long_number        | "1#8"  | "7"         | "01#9"  | "7"
  long_zeros         | "#9"   | "0"         | "#10"   | "00"
  no_more_digits     | "1#"   | "a"         | "01#a"  | "a"
  many_numbers       | "1#9"  | ".1"        | "01#10" | ".1"
  many_zeros         | "#"    | "1."        | "#"     | "01."
  ascii_case         | "#9"   | "a"         | "#10"   | "A"
  case_and_zeros     | "#"    | "a1"        | "#"     | "A01"
  wide_case          | "#9"   | "é"         | "#10"   | "É"
  case_of_two_widths | "#"    | "k"         | "#"     | "\u{212a}"
  long_separators    | "a#9"  | "_"         | "a#10"  | "- "
  many_separators    | "#9"   | "a"         | "#10"   | "a-"
  separated_numbers  | "#9"   | "1-"        | "#10"   | "01_ "
}

type Pair {
  a: Text,
  b: Text,
  options: Options,
  a_key: List<u8>,
  b_key: List<u8>,
  search: Search,  // It's made from `a`, which is both its ends.
  bounds: Bounds,
}

fn Shape.pair(self, repeats: Size, options: Options) -> Pair {
  a = @a.replace("#", @a_unit.repeat(repeats))
  b = @b.replace("#", @b_unit.repeat(repeats))
  (a_key, b_key) = (natural.key(a, options), natural.key(b, options))
  search = Search.starts_with(a)
  Pair { a, b, options, a_key, b_key, bounds: natural.bounds(search, options), search }
}

type Call = compare | is_before | key | matches | bounds

// Each answer is checked, so that the compiler can't drop the work.
fn Pair.time(self, call: Call, times: Size) -> Duration {
  is_a_first = @a_key < @b_key
  is_b_found = @bounds.low <= @b_key < @bounds.high
  timed(() => {
    for _ in 0..times {
      agrees = match call {
        :compare => (natural.compare(@a, @b, @options) == :before) == is_a_first
        :is_before => natural.is_before(@a, @b, @options) == is_a_first
        :key => natural.key(@b, @options) == @b_key
        :matches => natural.matches(@b, @search, @options) == is_b_found
        :bounds => natural.bounds(@search, @options) == @bounds
      }

      if not agrees { panic("a call disagrees with the keys") }
    }
  })
}

// A list of short numbers, and among them one text that's longer than all of them together.
data ListShape { numbers: Numbers, place: Place, outlier: Outlier }
type Numbers = all_same | distinct(Order)
type Place = front | middle | back

table Outlier | pattern: Str | unit: Str {
  high_number | "#"          | "7"
  padded_low  | "#"          | "0"
  padded_high | "#99999"     | "0"
  letters     | "1#"         | "A"
}

fn ListShape.batch(self, size: Size, count: Size, options: Options) -> Batch {
  var batch = match @numbers {
    :all_same => Batch.new(List.filled(size, "1"), :rising, count, options)
    :distinct(order) => Batch.new(List.filled_by(size, i => "{i + 1}"), order, count, options)
  }

  at = match @place {
    :front => 0
    :middle => size / 2
    :back => size
  }

  batch.insert(at, @outlier.pattern.replace("#", @outlier.unit.repeat(50 * size)))
  batch
}

fn check_growth(what: Str, time_short_calls: fn() -> Duration, time_long_call: fn() -> Duration) {
  check_limit("{what}: one long call against {short_calls} short ones", max_ratio, tries, () => {
    short_time = time_short_calls()
    time_long_call().float_seconds() / short_time.float_seconds()
  })
}

// The options that growth is checked under.
fn options_to_time() -> List<Options> {
  foldings: List<Folding> = [:exact, :ascii, :custom(unicode.fold_char)]
  counting = foldings.flat_map(folding => LeadingZeros.all.map(zeros => Options { folding, zeros }))

  // Separators are skipped in the same way under every folding and rule for zeros.
  counting + [Options { separators: :ignored }]
}

fn all_list_shapes() -> List<ListShape> {
  var shapes = List<ListShape>()
  for numbers in [Numbers.all_same, :distinct(:rising), :distinct(:falling), :distinct(:shuffled)] {
    for place in Place.all {
      for outlier in Outlier.all { shapes.push(ListShape { numbers, place, outlier }) }
    }
  }

  shapes
}

fn check_calls(shape: Shape, options: Options) {
  short = shape.pair(short_repeats, options)
  long = shape.pair(short_repeats * short_calls, options)
  for call in Call.all {
    what = "{call.name} on {shape.name}, with {options}"
    check_growth(what, () => short.time(call, short_calls), () => long.time(call, 1))
  }
}

fn check_sort(shape: ListShape, options: Options) {
  short = shape.batch(short_list_size, short_calls, options)
  long = shape.batch(short_list_size * short_calls, 1, options)
  what = "sort on {shape}, with {options}"
  check_growth(what, () => short.time(:texts), () => long.time(:texts))
}

fn main() {
  for options in options_to_time() {
    for shape in Shape.all { check_calls(shape, options) }
    for shape in all_list_shapes() { check_sort(shape, options) }
  }
}
