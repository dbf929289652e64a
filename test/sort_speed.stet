// Checks that a short list costs at most twice as much to sort, for each text, as a longer list of
// like texts. The two are timed one after the other, so the limit holds on any machine. It also
// checks that a long run of ignored separators doesn't stall a sort.
import natural { Options }
import random
import unicode

const long_size = 21
const max_ratio = 2

// A busy machine can slow any one try, but needless work is slow in all of them.
const tries = 7

// The README's two ways to sort.
type Way = texts | files

data File { name: Text }

// Lists that each hold the same texts.
data Batch { lists: List<List<Text>>, sorted: List<Text>, options: Options }

type Order = rising | falling | nearly_falling | shuffled

fn Batch.new(sorted: [Text], order: Order, count: Size, options: Options = Options {}) -> Batch {
  var lists = List.filled(count, sorted.list()), rng = random.new(1)
  for edit list in lists {
    match order {
      :rising => {}
      :falling => list.reverse()
      :nearly_falling => list[1..].reverse()
      :shuffled => rng.shuffle(edit list)
    }
  }

  Batch { lists, sorted: sorted.list(), options }
}

fn timed(work: fn()) -> Duration {
  start = Clock.monotonic()
  work()
  Clock.monotonic() - start
}

fn Batch.time_texts(self) -> Duration {
  var lists = copy @lists
  time = timed(() => {
    for edit list in lists { natural.sort(edit list, @options) }
  })

  if lists.any(list => list != @sorted) { panic("a list isn't sorted") }
  time
}

fn Batch.time_files(self) -> Duration {
  var folders = @lists.map(list => list.map(name => File { name }))
  time = timed(() => {
    for edit files in folders { natural.sort_by(edit files, file => file.name, @options) }
  })

  if folders.any(files => files.map(file => file.name) != @sorted) { panic("a list isn't sorted") }
  time
}

fn Batch.time(self, way: Way) -> Duration {
  match way {
    :texts => @time_texts()
    :files => @time_files()
  }
}

fn Batch.seconds_per_text(self, way: Way) -> F64 {
  @time(way).float_seconds() / F64(@lists.size * @sorted.size)
}

// Says whether `short` keeps to the limit, and logs it if it doesn't.
fn keeps_pace(what: Str, short: Batch, long: Batch, way: Way) -> Bool {
  var lowest = F64.infinity()
  for _ in 0..tries {
    ratio = short.seconds_per_text(way) / long.seconds_per_text(way)
    if ratio <= F64(max_ratio) { return true }
    lowest = min(lowest, ratio)
  }

  Log.line("{short.sorted.size} {way.name} of {what} cost {lowest.to_fixed(1)} times as much")
  false
}

fn megabyte_texts(size: Size) -> Batch {
  Batch.new(List.filled_by(size, i => "{i + 1}{"a1".repeat(500_000)}"), :falling, 1)
}

fn photo_folders(size: Size) -> Batch {
  Batch.new(List.filled_by(size, i => "Holiday photo {i + 1} (2026-08-14).jpg"), :shuffled, 50_000)
}

// Returns how many short lists were too slow.
fn check_examples(way: Way) -> Int {
  long = megabyte_texts(long_size)
  [20, 10, 5].count(size => not keeps_pace("a megabyte", megabyte_texts(size), long, way))
    + Int(not keeps_pace("photos", photo_folders(20), photo_folders(long_size), way))
}

// Each # stands for a text's number, each % for that number spelled in capitals and small letters,
// and each * for the unit repeated. A sort can waste time by making keys again, which shows where
// they're slow to make, or by comparing them too often, which shows where they're quick to make and
// agree for most of their length.
table Shape     | pattern: Str                       | unit: Str {
  number        | "#"                                | ""
  photo         | "Holiday photo # (2026-08-14).jpg" | ""
  early_number  | "#*"                               | "a1"
  late_number   | "*#"                               | "É"
  shared_digits | "*x#"                              | "7777"
  case_alone    | "*%"                               | "7777"
  separated     | "*%"                               | "_ - "
  identical     | "*"                                | "7777"
}

const unit_repeats = 250
const bytes_in_a_batch = 50_000

fn Shape.text(self, number: Size) -> Text {
  by_case = number.to_radix(2, 5).replace("0", "A").replace("1", "a")
  @pattern.replace("#", "{number}").replace("%", by_case).replace("*", @unit.repeat(unit_repeats))
}

fn Shape.batch(self, size: Size, order: Order, options: Options) -> Batch {
  texts = List.filled_by(size, i => @text(i + 1))
  Batch.new(texts, order, bytes_in_a_batch.ceil_div(texts.sum(text => text.size)), options)
}

// Returns how many short lists were too slow.
fn check_every_size(way: Way, options: Options) -> Int {
  var too_slow = 0
  for shape in Shape.all {
    for order in Order.all {
      long = shape.batch(long_size, order, options)
      for size in 1..long_size {
        short = shape.batch(size, order, options)
        if not keeps_pace("{shape.name}, {order.name}", short, long, way) { too_slow += 1 }
      }
    }
  }

  too_slow
}

// This takes a few milliseconds, and sorting by direct comparison takes many seconds.
fn is_quick_past_separators(way: Way) -> Bool {
  long = "_".repeat(1_000_000) + "z"
  numbers = List.filled_by(10_000, i => "{i}")
  batch = Batch {
    lists: [[long] + numbers],
    sorted: numbers + [long],
    options: Options { separators: :ignored },
  }

  for _ in 0..tries {
    if batch.time(way) < 250ms { return true }
  }

  false
}

data Stalled { way: Way }
data TooSlow { lists: Int }

fn main() {
  for way in Way.all {
    if not is_quick_past_separators(way) { fail Stalled { way } }
  }

  others = Options { folding: :custom(unicode.fold_char), zeros: :ignored, separators: :ignored }
  lists = Way.all.sum(way => {
    check_every_size(way, Options {}) + check_every_size(way, others) + check_examples(way)
  })

  if lists > 0 { fail TooSlow { lists } }
}
