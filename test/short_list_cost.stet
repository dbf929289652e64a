// Checks that a short list costs at most twice as much to sort, for each text, as a longer list of
// like texts. The two are timed one after the other, so the limit holds on any machine.
import natural { Options }
import unicode
import ./sort_batch { Batch, Order, Way }
import ./timing { check_limit }

const long_size = 21
const max_ratio = 2.0
const tries = 7

fn check_cost(shape: Str, short: Batch, long: Batch, way: Way) {
  what = "{short.sorted.size} {way.name} of {shape}: the cost of each against that in {long_size}"
  check_limit(what, max_ratio, tries, () => {
    short.seconds_per_text(way) / long.seconds_per_text(way)
  })
}

fn megabyte_texts(size: Size) -> Batch {
  Batch.new(List.filled_by(size, i => "{i + 1}{"a1".repeat(500_000)}"), :falling, 1)
}

fn photo_folders(size: Size) -> Batch {
  Batch.new(List.filled_by(size, i => "Holiday photo {i + 1} (2026-08-14).jpg"), :shuffled, 50_000)
}

fn check_examples(way: Way) {
  long = megabyte_texts(long_size)
  for size in [20, 10, 5] { check_cost("a megabyte", megabyte_texts(size), long, way) }
  check_cost("photos", photo_folders(20), photo_folders(long_size), way)
}

// Each # stands for a text's number, each % for that number spelled in capitals and small letters,
// and each * for the unit repeated. A sort can waste time by making keys again, which shows where
// they're slow to make, or by comparing them too often, which shows where they're quick to make and
// agree for most of their length.
table Shape     | pattern: Str                       | unit: Str {
  number        | "#"                                | ""
  photo         | "Holiday photo # (2026-08-14).jpg" | ""
  early_number  | "#*"                               | "a1"
  late_number   | "*#"                               | "É"
  shared_digits | "*x#"                              | "7777"
  case_alone    | "*%"                               | "7777"
  separated     | "*%"                               | "_ - "
  identical     | "*"                                | "7777"
}

const unit_repeats = 250
const bytes_in_a_batch = 50_000

fn Shape.text(self, number: Size) -> Text {
  by_case = number.to_radix(2, 5).replace("0", "A").replace("1", "a")
  @pattern.replace("#", "{number}").replace("%", by_case).replace("*", @unit.repeat(unit_repeats))
}

fn Shape.batch(self, size: Size, order: Order, options: Options) -> Batch {
  texts = List.filled_by(size, i => @text(i + 1))
  Batch.new(texts, order, bytes_in_a_batch.ceil_div(texts.sum(text => text.size)), options)
}

fn check_every_size(way: Way, options: Options) {
  for shape in Shape.all {
    for order in Order.all {
      long = shape.batch(long_size, order, options)
      for size in 1..long_size {
        check_cost("{shape.name}, {order.name}", shape.batch(size, order, options), long, way)
      }
    }
  }
}

fn main() {
  others = Options { folding: :custom(unicode.fold_char), zeros: :ignored, separators: :ignored }
  for way in Way.all {
    check_every_size(way, Options {})
    check_every_size(way, others)
    check_examples(way)
  }
}
