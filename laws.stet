// What users can rely on, said in terms of the calls that they make.

part of natural

pub proof fn only_identical_texts_are_the_same(a: Str, b: Str, options: Options) {
  claim (compare(a, b, options) == :same) == (a == b)

  key_bytes_sort(a, b, options)
}

// Together with the law above, this makes the order total.
pub proof fn swapping_texts_reverses_the_answer(a: Str, b: Str, options: Options) {
  claim (compare(a, b, options) == :before) == (compare(b, a, options) == :after)

  key_bytes_sort(a, b, options)
}

pub proof fn order_is_transitive(a: Str, b: Str, c: Str, options: Options) {
  claim if is_before(a, b, options) and is_before(b, c, options) { is_before(a, c, options) }

  // Each pair compares as its keys do, and the order of bytes is transitive.
  key_bytes_sort(a, b, options)
  key_bytes_sort(b, c, options)
  key_bytes_sort(a, c, options)
}

// Where two texts are identical up to a number, the lower value is first, whatever its length, its
// leading zeros, the options or the text after it.
pub proof fn lower_number_is_first(
  a: Str,
  b: Str,
  start: Size,
  a_end: Size,
  b_end: Size,
  options: Options,
) {
  require is_whole_number(a, start, a_end), is_whole_number(b, start, b_end)
  require a.bytes[..start] == b.bytes[..start]
  require value_of_digits(a.bytes[start..a_end], 10) < value_of_digits(b.bytes[start..b_end], 10)
  claim is_before(a, b, options)

  shared_pieces_tie(a, b, start, options)
}

// The bytes from `start` to `end` are digits, with no digit on either side.
pub spec fn is_whole_number(text: [u8], start: Int, end: Int) -> Bool {
  0 <= start < end <= text.size
    and (every i in start..end { '0' <= text[i] <= '9' })
    and (start == 0 or not '0' <= text[start - 1] <= '9')
    and (end == text.size or not '0' <= text[end] <= '9')
}

// Keys compare just as their texts do.
pub proof fn keys_agree_with_compare(a: Str, b: Str, options: Options) {
  claim if key(a, options) returns a_key and key(b, options) returns b_key {
    match compare(a, b, options) {
      :before => a_key < b_key
      :same => a_key == b_key
      :after => a_key > b_key
    }
  }

  key_bytes_sort(a, b, options)
}

// A text's key is within a search's bounds exactly when the text matches.
pub proof fn bounds_agree_with_matches(text: Str, search: Search, options: Options) {
  claim if key(text, options) returns text_key and bounds(search, options) returns within {
    (within.low <= text_key < within.high) == matches(text, search, options)
  }

  search_is_a_range(text, search, options)
  bounds_bytes_sort(text, zeros_bytes(text, options.zeros) + text, search, options)
}

// Bounds only differ if some text matches, so they're equal where nothing can.
pub proof fn unequal_bounds_have_a_match(search: Search, options: Options) {
  claim if bounds(search, options) returns within and within.low != within.high {
    any text: Str { matches(text, search, options) }
  }

  // The low bound is the start of the key of the search's first text, so that's the one.
  bounds_bytes_sort(first_text(search), [], search, options)
}

// A range never misses a text that sorts between its ends, however the three are spelled.
pub proof fn range_holds_all_between_its_ends(
  lower: Text,
  text: Str,
  upper: Text,
  options: Options,
) {
  require not is_before(text, lower, options), not is_before(upper, text, options)
  claim matches(text, :range(:from(lower), :to(upper)), options)
  claim matches(text, :range(:from(lower), :through(upper)), options)

  swapping_texts_reverses_the_answer(upper, text, options)
}

// A text is found by typing its first bytes, unless those end in a digit, whose number may go on.
pub proof fn text_is_found_by_its_start(text: Str, start: Text, options: Options) {
  require text.starts_with(start), start.size == 0 or not start[start.size - 1].is_digit()
  claim matches(text, :starts_with(start), options)

  first_bytes_are_first_pieces(text, start, options)
}

// With separators ignored, a text with one more is a spelling of the same text, and every search
// finds both or neither, unless it comes between two digits.
pub proof fn ignored_separator_changes_no_match(
  typed: Text,
  plain: Text,
  at: Size,
  search: Search,
  options: Options,
) {
  require options.separators == :ignored, at < typed.size, typed[at] is ' ' | '-' | '_'
  require plain.bytes == typed.bytes[..at] + typed.bytes[at + 1..]
  require not (0 < at < plain.size and plain[at - 1].is_digit() and plain[at].is_digit())
  claim matches(typed, search, options) == matches(plain, search, options)
  claim matches(typed, :any_spelling(plain), options)

  separator_adds_no_piece(typed, plain, at, options)
  search_is_a_range(typed, search, options)
  bounds_bytes_sort(typed, [], search, options)
  bounds_bytes_sort(plain, [], search, options)
  pieces_sort(typed, plain, options, [], [])
}
