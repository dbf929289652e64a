// The order and the searches, as the claims state them. Nothing here is compiled, so it reads each
// number as an exact integer. It calls none of the package's code, so that one slip can't change
// both.

part of natural

spec fn natural_order(a: [u8], b: [u8], options: Options) -> Comparison {
  tie_break = decide(zeros_order(a, b, options), byte_order(a, b))
  decide(pieces_order(a, b, options), tie_break)
}

spec fn is_in_order(texts: [Text], options: Options) -> Bool {
  is_in_order_by(texts, text => text, options)
}

spec fn is_in_order_by<T: Exact>(items: [T], name: fn(T) -> Str, options: Options) -> Bool {
  every i in 1..items.size {
    natural_order(name(items[i]), name(items[i - 1]), options) != :before
  }
}

// Says whether items with identical names are still in their original order.
spec fn is_stable<T: Exact>(
  items: [T],
  original: [T],
  name: fn(T) -> Str,
  options: Options,
) -> Bool {
  keeps_ties(items, original, (a, b) => natural_order(name(a), name(b), options) == :before)
}

spec fn is_match(text: [u8], search: Search, options: Options) -> Bool {
  match search {
    :any_spelling(other) => pieces_order(text, other, options) == :same
    :starts_with(start) => starts_with_pieces(text, start, options)
    :range(lower, upper) =>
      lower_admits(lower, text, options) and upper_admits(upper, text, options)
  }
}

spec fn lower_admits(end: LowerEnd, text: [u8], options: Options) -> Bool {
  match end {
    :open => true
    :from(other) => pieces_order(text, other, options) != :before
  }
}

spec fn upper_admits(end: UpperEnd, text: [u8], options: Options) -> Bool {
  match end {
    :open => true
    :to(other) => pieces_order(text, other, options) != :after
    :through(other) =>
      pieces_order(text, other, options) != :after or starts_with_pieces(text, other, options)
  }
}

// Says whether `text` is before the search's text, or its lower end, by pieces.
spec fn is_short_of(text: [u8], search: Search, options: Options) -> Bool {
  pieces_order(text, first_text(search), options) == :before
}

// No text is before the empty one, so none is short of an open end.
spec fn first_text(search: Search) -> Str {
  match search {
    :any_spelling(text) | :starts_with(text) | :range(:from(text), _) => text
    :range(:open, _) => ""
  }
}

spec fn starts_with_pieces(text: [u8], start: [u8], options: Options) -> Bool {
  decreases start.size

  (x, y) = (after_ignored(text, options), after_ignored(start, options))
  if y.size == 0 { return true }
  x.size > 0
    and first_piece_order(x, y, options.folding) == :same
    and starts_with_pieces(after_piece(x), after_piece(y), options)
}

// The first pieces that differ decide, and a text that runs out is first.
spec fn pieces_order(a: [u8], b: [u8], options: Options) -> Comparison {
  decreases a.size

  (x, y) = (after_ignored(a, options), after_ignored(b, options))
  if x.size == 0 or y.size == 0 { return int_order(x.size, y.size) }
  decide(
    first_piece_order(x, y, options.folding),
    pieces_order(after_piece(x), after_piece(y), options),
  )
}

spec fn first_piece_order(a: [u8], b: [u8], folding: Folding) -> Comparison {
  require a.size > 0, b.size > 0

  if starts_with_digit(a) and starts_with_digit(b) {
    int_order(first_value(a), first_value(b))
  } else {
    int_order(first_place(a, folding), first_place(b, folding))
  }
}

// For texts whose pieces tie, the first number whose leading zeros differ decides.
spec fn zeros_order(a: [u8], b: [u8], options: Options) -> Comparison {
  decreases a.size

  (x, y) = (after_ignored(a, options), after_ignored(b, options))
  if x.size == 0 or y.size == 0 or options.zeros == :ignored { return :same }
  more_zeros = zero_count(x) - zero_count(y)
  first = int_order(if options.zeros == :first { -more_zeros } else { more_zeros }, 0)
  decide(first, zeros_order(after_piece(x), after_piece(y), options))
}

// Where the first piece falls. Characters have the even places, and numbers the one below '0'.
spec fn first_place(text: [u8], folding: Folding) -> Int {
  require text.size > 0

  if starts_with_digit(text) { return 2 * Int('0') - 1 }
  char = first_char(text)
  2 * match folding {
    :exact => Int(char)
    :ascii => if char is 'A'..='Z' { Int(char) + 32 } else { Int(char) }
    :custom(fold) => Int(fold(char))
  }
}

// A Str is valid UTF-8, so it never gets the '\0' that stands for anything else.
spec fn first_char(text: [u8]) -> Char {
  require text.size > 0

  if utf8_whole(text, 0) { Char.of(u32(utf8_point(text, 0))) else '\0' } else { '\0' }
}

spec fn first_value(text: [u8]) -> Int { value_of_digits(text[..digit_count(text)], 10) }

spec fn first_piece_size(text: [u8]) -> Int {
  require text.size > 0

  if starts_with_digit(text) { digit_count(text) } else { utf8_width(text[0]) }
}

spec fn after_piece(text: [u8]) -> [u8] {
  require text.size > 0
  claim result.size < text.size

  text[min(first_piece_size(text), text.size)..]
}

// Ignored separators are only dropped between pieces, so they never join two numbers.
spec fn after_ignored(text: [u8], options: Options) -> [u8] {
  claim result.size <= text.size and result == text[text.size - result.size..]
  claim every i in 0..text.size - result.size { is_ignored(text[i], options) }
  claim result.size == 0 or not is_ignored(result[0], options)

  if text.size > 0 and is_ignored(text[0], options) {
    after_ignored(text[1..], options)
  } else {
    text
  }
}

spec fn is_ignored(byte: u8, options: Options) -> Bool {
  options.separators == :ignored and byte is ' ' | '-' | '_'
}

spec fn starts_with_digit(text: [u8]) -> Bool { text.size > 0 and '0' <= text[0] <= '9' }

// How many digits the text starts with.
spec fn digit_count(text: [u8]) -> Int {
  claim 0 <= result <= text.size
  claim every i in 0..result { '0' <= text[i] <= '9' }
  claim result == text.size or not '0' <= text[result] <= '9'

  if starts_with_digit(text) { 1 + digit_count(text[1..]) } else { 0 }
}

// How many zeros the text starts with.
spec fn zero_count(text: [u8]) -> Int {
  claim 0 <= result <= digit_count(text)
  claim every i in 0..result { text[i] == '0' }
  claim result == text.size or text[result] != '0'

  if text.size > 0 and text[0] == '0' { 1 + zero_count(text[1..]) } else { 0 }
}

spec fn decide(first: Comparison, tie_break: Comparison) -> Comparison {
  if first == :same { tie_break } else { first }
}

spec fn int_order(a: Int, b: Int) -> Comparison {
  if a < b { :before } else if a > b { :after } else { :same }
}

spec fn byte_order(a: [u8], b: [u8]) -> Comparison {
  if a.less(b) { :before } else if b.less(a) { :after } else { :same }
}
