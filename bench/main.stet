// Times sorts of a million names, and single calls on huge texts of awkward shapes. Build it with
// optimization. If the work is linear, each shape's time per byte is about the same at both sizes.
import natural { Options, Search, Separators }
import random
import unicode
import /test/timing { timed }

fn time_sorts(prefix: Str) {
  var rng = random.new(1)
  names = List.filled_by(1_000_000, _ => "{prefix}{rng.below(2000).zero_pad(3)}-r{rng.below(5000)}")

  var by_bytes = copy names, directly = copy names, keys = List<List<u8>>()
  bytes_time = timed(() => by_bytes.sort_with((a, b) => a < b))
  direct_time = timed(() => natural.sort(edit directly))
  key_time = timed(() => keys = names.map(name => natural.key(name)))
  keys.sort()
  if keys != directly.map(name => natural.key(name)) { panic("the keys sorted differently") }

  Console.print("{names.size} like {names[0]}")
  Console.print(
    "  byte sort {bytes_time.ms()} ms, natural sort {direct_time.ms()} ms, making keys {key_time.ms()} ms"
  )
}

// The two units have to tie, so that a comparison reads both texts to the end.
fn time_huge(a_unit: Str, b_unit: Str, separators: Separators = :counted) {
  options = Options { folding: :custom(unicode.fold_char), separators }
  for size in [10_000_000, 100_000_000] {
    repeats = size / a_unit.size
    (a, b) = (a_unit.repeat(repeats) + "9", b_unit.repeat(repeats) + "10")

    var is_before = false, key = List<u8>()
    compare_time = timed(() => is_before = natural.is_before(a, b, options))
    key_time = timed(() => key = natural.key(a, options))
    if not (is_before and key < natural.key(b, options)) { panic("9 wasn't before 10") }

    Console.print(
      "{size} bytes of {a_unit} and {b_unit}: compare {compare_time.ms()} ms, key {key_time.ms()} ms"
    )

    time_search(b, :range(:from(a), :through(b)), options)
  }
}

// The text has to match, so that both ends of the search are read.
fn time_search(text: Str, search: Search, options: Options) {
  var is_match = false, is_possible = false, found = 0
  texts: List<Text> = [text]
  match_time = timed(() => is_match = natural.matches(text, search, options))
  bounds_time = timed(() => {
    bounds = natural.bounds(search, options)
    is_possible = bounds.low < bounds.high
  })

  find_time = timed(() => found = natural.find(texts, search, options).end)
  if not (is_match and is_possible and found == 1) { panic("a search missed its upper end") }

  Console.print(
    "  matches {match_time.ms()} ms, bounds {bounds_time.ms()} ms, find {find_time.ms()} ms"
  )
}

fn main() {
  time_sorts("M")
  time_sorts("photos/2026/summer holiday/IMG_")
  for (a, b) in [("7", "7"), ("0", "00"), ("a", "A"), ("1.", "01."), ("é", "É")] { time_huge(a, b) }
  for (a, b) in [("_", "-"), ("a-", "A"), ("1-", "01_")] { time_huge(a, b, :ignored) }
}
