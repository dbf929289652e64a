// Checks that one long text can't stall the sort of many short ones.
import natural { Options }
import ./sort_batch { Batch, Order, Way }
import ./timing { check_growth, check_limit, options_to_time, short_calls }

const short_list_size = 40

// A list of short numbers, and among them one text that's longer than all of them together.
data ListShape { numbers: Numbers, place: Place, outlier: Outlier }
type Numbers = all_same | distinct(Order)
type Place = front | middle | back

table Outlier | pattern: Str | unit: Str {
  high_number | "#"          | "7"
  padded_low  | "#"          | "0"
  padded_high | "#99999"     | "0"
  letters     | "1#"         | "A"
}

fn ListShape.batch(self, size: Size, count: Size, options: Options) -> Batch {
  var batch = match @numbers {
    :all_same => Batch.new(List.filled(size, "1"), :rising, count, options)
    :distinct(order) => Batch.new(List.filled_by(size, i => "{i + 1}"), order, count, options)
  }

  at = match @place {
    :front => 0
    :middle => size / 2
    :back => size
  }

  batch.insert(at, @outlier.pattern.replace("#", @outlier.unit.repeat(50 * size)))
  batch
}

fn all_list_shapes() -> List<ListShape> {
  var shapes = List<ListShape>()
  for numbers in [Numbers.all_same, :distinct(:rising), :distinct(:falling), :distinct(:shuffled)] {
    for place in Place.all {
      for outlier in Outlier.all { shapes.push(ListShape { numbers, place, outlier }) }
    }
  }

  shapes
}

fn check_shape(shape: ListShape, options: Options) {
  short = shape.batch(short_list_size, short_calls, options)
  long = shape.batch(short_list_size * short_calls, 1, options)
  what = "sort on {shape}, with {options}"
  check_growth(what, () => short.time(:texts), () => long.time(:texts))
}

const deadline_tries = 7

// Holds both ways of sorting to a time limit, on a list where `long` has to pass every number.
fn check_deadline(name: Str, long: Text, count: Size, limit: Duration, options: Options) {
  numbers = List.filled_by(count, i => "{i}")
  batch = Batch { lists: [[long] + numbers], sorted: numbers + [long], options }
  for way in Way.all {
    what = "seconds to sort {count} {way.name} and {name}"
    check_limit(what, limit.float_seconds(), deadline_tries, () => batch.time(way).float_seconds())
  }
}

fn main() {
  // This takes a few milliseconds, and sorting by direct comparison takes many seconds.
  ignoring = Options { separators: :ignored }
  check_deadline("a run of separators", "_".repeat(1_000_000) + "z", 10_000, 250ms, ignoring)

  for options in options_to_time() {
    for shape in all_list_shapes() { check_shape(shape, options) }
  }

  // This takes under a second. It's last because a sort that stalled would take hours to fail it.
  check_deadline("a long number", "7".repeat(30_000_000), 500_000, 10s, Options {})
}
