import natural { Comparison, Folding, LeadingZeros, Options, Search, Separators, Stretch }
import unicode

// Expects each text to be before all the later ones, and the same as itself, directly and by key,
// and `sort` to put them in that order.
pub fn expect_ascending(texts: [Text], options: Options = Options {}) {
  keys = texts.map(text => natural.key(text, options))
  for i, a in texts {
    for j, b in texts {
      expected: Comparison = if i < j { :before } else if i == j { :same } else { :after }
      expect (a, b, natural.compare(a, b, options)) == (a, b, expected)
      expect natural.is_before(a, b, options) == (i < j)
      expect (a, b, compare_keys(keys[i], keys[j])) == (a, b, expected)
    }
  }

  var sorted = texts.reversed()
  natural.sort(edit sorted, options)
  expect sorted == texts
}

// Expects the search to find the text, or to miss it, both directly and by its bounds.
pub fn expect_match(text: Str, search: Search, options: Options, expected: Bool) {
  expect (text, search, natural.matches(text, search, options)) == (text, search, expected)

  bounds = natural.bounds(search, options)
  is_within = bounds.low <= natural.key(text, options) < bounds.high
  expect (text, search, is_within) == (text, search, expected)
}

// Expects the search to find each of `found` and none of `missed`: directly, by its bounds, and by
// `find` once they're all sorted.
pub fn expect_finds(search: Search, found: [Text], missed: [Text], options: Options = Options {}) {
  var texts = found + missed
  for text in texts { expect_match(text, search, options, found.has(text)) }

  natural.sort(edit texts, options)
  stretch = natural.find(texts, search, options)
  expect texts[stretch.start..stretch.end].sorted() == found.sorted()
}

// Use this in place of `expect_finds` where the positions matter. It expects the search to find
// just `sorted[start..end]`.
pub fn expect_finds_at(
  search: Search,
  sorted: [Text],
  start: Size,
  end: Size,
  options: Options = Options {},
) {
  expect_finds(search, sorted[start..end], sorted[..start] + sorted[end..], options)
  expect natural.find(sorted, search, options) == Stretch { start, end }
  expect natural.find([], search, options) == Stretch { start: 0, end: 0 }
}

pub fn compare_keys(a: [u8], b: [u8]) -> Comparison {
  if a < b { :before } else if a == b { :same } else { :after }
}

// A fold that does all that a fold shouldn't: it makes digits and the lowest and highest
// characters, changes sizes in UTF-8, and gives another answer if it's applied twice.
pub fn unruly_fold(char: Char) -> Char {
  match char {
    '0'..='9' => panic("a fold is never given a digit")
    'a' => '0'
    'A' => '\0'
    '１' => '1'
    '_' | 'é' => 'a'
    '\0' => '\u{10ffff}'
    else => char
  }
}

pub fn all_options() -> List<Options> {
  foldings: List<Folding> = [:exact, :ascii, :custom(unicode.fold_char), :custom(unruly_fold)]
  var all = List<Options>()
  for folding in foldings {
    for zeros in LeadingZeros.all {
      for separators in Separators.all { all.push(Options { folding, zeros, separators }) }
    }
  }

  all
}

// Random text seldom ties or has long numbers, so tests build theirs from these.
pub table Fragment | spelling: Str {
  zero             | "0"
  zeros            | "000"
  one              | "1"
  nine             | "9"
  beyond_u64       | "18446744073709551616"
  nul              | "\0"
  slash            | "/"
  colon            | ":"
  space            | " "
  hyphen           | "-"
  underscore       | "_"
  small_a          | "a"
  capital_a        | "A"
  small_e          | "é"
  capital_e        | "É"
  wide_one         | "１"
  last_unicode     | "\u{10ffff}"
}

pub fn spell(fragments: [Fragment]) -> Text {
  var text = ""
  for fragment in fragments { text.add(fragment.spelling) }
  text
}

// Every character, in order of code point.
pub fn all_chars() -> List<Char> {
  var chars = List<Char>()
  for point in 0..=0x10_ffff {
    if Char.of(u32(point)) is some(char) { chars.push(char) }
  }

  chars
}

// Every text of up to `max_chars` characters from the alphabet.
pub fn all_texts(alphabet: Str, max_chars: Int) -> List<Text> {
  var texts: List<Text> = [""]
  if max_chars == 0 { return texts }
  for tail in all_texts(alphabet, max_chars - 1) {
    for char in alphabet.chars { texts.push("{char}{tail}") }
  }

  texts
}
