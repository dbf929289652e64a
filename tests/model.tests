// Checks the package against a slow, plain reading of the rules that shares none of its code.
import natural { Comparison, LowerEnd, Options, Search, Stretch, UpperEnd }
import ./helpers { Fragment, all_options, all_texts, compare_keys, expect_match, spell }

type Piece = number(Text) | other(Char)

fn pieces(text: Str, options: Options) -> List<Piece> {
  var found = List<Piece>()
  for char in text.chars {
    if char is not '0'..='9' {
      found.push(:other(char))
    } else if edit found.last() is some(:number(digits)) {
      digits.push_char(char)
    } else {
      found.push(:number("{char}"))
    }
  }

  // The numbers have been read by now, so this doesn't join any.
  if options.separators == :ignored { found.retain(piece => piece is not :other(' ' | '-' | '_')) }
  found
}

// A number falls just after '/'. Padded to one width, numbers compare as their digits do.
fn weigh(piece: Piece, width: Int, options: Options) -> (Int, Text) {
  match (piece, options.folding) {
    (:number(digits), _) => (Int('/'), digits.pad_start(width, '0'))
    (:other(char), :ascii) if char is 'A'..='Z' => (Int(char) + 32, "")
    (:other(char), :custom(fold)) => (Int(fold(char)), "")
    (:other(char), _) => (Int(char), "")
  }
}

fn weigh_zeros(piece: Piece, options: Options) -> Int {
  :number(digits) = piece else return 0
  zeros = digits.size - digits.trim_start_chars("0").size
  match options.zeros {
    :first => -zeros
    :last => zeros
    :ignored => 0
  }
}

// Texts sort as these do.
fn levels(text: Str, width: Int, options: Options) -> (List<(Int, Text)>, List<Int>, Text) {
  (
    weights(text, width, options),
    pieces(text, options).map(piece => weigh_zeros(piece, options)),
    text,
  )
}

fn model_compare(a: Str, b: Str, options: Options) -> Comparison {
  width = max(a.size, b.size)
  (left, right) = (levels(a, width, options), levels(b, width, options))
  if left < right { :before } else if left == right { :same } else { :after }
}

fn expect_as_model(a: Str, b: Str) {
  for options in all_options() {
    expected = model_compare(a, b, options)
    expect (a, b, options, natural.compare(a, b, options)) == (a, b, options, expected)

    by_keys = compare_keys(natural.key(a, options), natural.key(b, options))
    expect (a, b, options, by_keys) == (a, b, options, expected)
  }
}

test "any two texts compare as in the model" (a: Text, b: Text) { expect_as_model(a, b) }

test "texts with a shared start compare as in the model" (
  start: List<Fragment>,
  a: List<Fragment>,
  b: List<Fragment>,
) {
  expect_as_model(spell(start + a), spell(start + b))
}

test "all short texts compare as in the model" {
  texts = all_texts(each("01aA.", "01a-_"), 3)
  for a in texts {
    for b in texts { expect_as_model(a, b) }
  }
}

fn weights(text: Str, width: Int, options: Options) -> List<(Int, Text)> {
  pieces(text, options).map(piece => weigh(piece, width, options))
}

// Says whether `text` is before `other` by pieces.
fn is_lower(text: Str, other: Str, options: Options) -> Bool {
  width = max(text.size, other.size)
  weights(text, width, options) < weights(other, width, options)
}

fn has_start(text: Str, start: Str, options: Options) -> Bool {
  width = max(text.size, start.size)
  weights(text, width, options).starts_with(weights(start, width, options))
}

fn model_matches(text: Str, search: Search, options: Options) -> Bool {
  match search {
    :any_spelling(other) =>
      not is_lower(text, other, options) and not is_lower(other, text, options)
    :starts_with(start) => has_start(text, start, options)
    :range(:from(lower), _) if is_lower(text, lower, options) => false
    :range(_, :open) => true
    :range(_, :to(upper)) => not is_lower(upper, text, options)
    :range(_, :through(upper)) =>
      not is_lower(upper, text, options) or has_start(text, upper, options)
  }
}

fn first_text(search: Search) -> Str {
  match search {
    :any_spelling(text) | :starts_with(text) | :range(:from(text), _) => text
    :range(:open, _) => ""
  }
}

// Every search that can be made from these texts.
fn all_searches(texts: [Text]) -> List<Search> {
  var searches = List<Search>(), lowers: List<LowerEnd> = [:open], uppers: List<UpperEnd> = [:open]
  for text in texts {
    searches.extend([:any_spelling(text), :starts_with(text)])
    lowers.push(:from(text))
    uppers.extend([:to(text), :through(text)])
  }

  searches + lowers.flat_map(lower => uppers.map(upper => Search.range(lower, upper)))
}

fn expect_search_as_model(search: Search, texts: [Text], options: Options) {
  for text in texts {
    expect_match(text, search, options, model_matches(text, search, options))
  }

  // If anything matches a search, the text that it starts from does.
  bounds = natural.bounds(search, options)
  expected: Comparison = if model_matches(first_text(search), search, options) {
    :before
  } else {
    :same
  }

  expect (search, compare_keys(bounds.low, bounds.high)) == (search, expected)

  unsorted = natural.find(texts, search, options)
  expect unsorted.start <= unsorted.end <= texts.size

  var sorted = copy texts
  natural.sort(edit sorted, options)
  start = texts.count(text => is_lower(text, first_text(search), options))
  end = start + texts.count(text => model_matches(text, search, options))
  expect (search, natural.find(sorted, search, options)) == (search, Stretch { start, end })
  expect sorted[start..end].all(text => model_matches(text, search, options))
}

test "any search finds what it does in the model" (search: Search, texts: List<Text>) {
  for options in all_options() { expect_search_as_model(search, texts, options) }
}

type FewFragments = List<Fragment> where it.size <= 8

test "searches among texts with a shared start find what they do in the model" (
  start: FewFragments,
  a: FewFragments,
  b: FewFragments,
) {
  texts = [spell(start), spell(start + a), spell(start + b)]
  for options in all_options() {
    for search in all_searches(texts) { expect_search_as_model(search, texts, options) }
  }
}

test "all searches of short texts find what they do in the model" {
  options = each(all_options())
  texts = all_texts(each("01aA\0", "01a-"), 2)
  for search in all_searches(texts) { expect_search_as_model(search, texts, options) }
}
