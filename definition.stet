// The order and the searches, as the claims state them. Nothing here is compiled, so it reads each
// number as an exact integer. It calls none of the package's code, so that one slip can't change
// both.

part of natural

spec fn natural_order(a: [u8], b: [u8], options: Options) -> Comparison {
  tie_break = decide(zeros_order(a, b, options.zeros), byte_order(a, b))
  decide(pieces_order(a, b, options.folding), tie_break)
}

// This is what `sort` claims of its list.
spec fn is_in_order(texts: [Text], options: Options) -> Bool {
  every i in 1..texts.size { natural_order(texts[i], texts[i - 1], options) != :before }
}

spec fn is_match(text: [u8], search: Search, folding: Folding) -> Bool {
  match search {
    :any_spelling(other) => pieces_order(text, other, folding) == :same
    :starts_with(start) => starts_with_pieces(text, start, folding)
    :range(lower, upper) =>
      lower_admits(lower, text, folding) and upper_admits(upper, text, folding)
  }
}

spec fn lower_admits(end: LowerEnd, text: [u8], folding: Folding) -> Bool {
  match end {
    :open => true
    :from(other) => pieces_order(text, other, folding) != :before
  }
}

spec fn upper_admits(end: UpperEnd, text: [u8], folding: Folding) -> Bool {
  match end {
    :open => true
    :to(other) => pieces_order(text, other, folding) != :after
    :through(other) =>
      pieces_order(text, other, folding) != :after or starts_with_pieces(text, other, folding)
  }
}

// Says whether `text` is before the search's text, or its lower end, by pieces.
spec fn is_short_of(text: [u8], search: Search, folding: Folding) -> Bool {
  pieces_order(text, first_text(search), folding) == :before
}

// No text is before the empty one, so none is short of an open end.
spec fn first_text(search: Search) -> Str {
  match search {
    :any_spelling(text) | :starts_with(text) | :range(:from(text), _) => text
    :range(:open, _) => ""
  }
}

spec fn starts_with_pieces(text: [u8], start: [u8], folding: Folding) -> Bool {
  decreases start.size

  if start.size == 0 { return true }
  text.size > 0
    and first_piece_order(text, start, folding) == :same
    and starts_with_pieces(after_piece(text), after_piece(start), folding)
}

// The first pieces that differ decide, and a text that runs out is first.
spec fn pieces_order(a: [u8], b: [u8], folding: Folding) -> Comparison {
  decreases a.size

  if a.size == 0 or b.size == 0 { return int_order(a.size, b.size) }
  decide(first_piece_order(a, b, folding), pieces_order(after_piece(a), after_piece(b), folding))
}

spec fn first_piece_order(a: [u8], b: [u8], folding: Folding) -> Comparison {
  require a.size > 0, b.size > 0

  if starts_with_digit(a) and starts_with_digit(b) {
    int_order(first_value(a), first_value(b))
  } else {
    int_order(first_place(a, folding), first_place(b, folding))
  }
}

// For texts whose pieces tie, the first number whose leading zeros differ decides.
spec fn zeros_order(a: [u8], b: [u8], zeros: LeadingZeros) -> Comparison {
  decreases a.size

  if a.size == 0 or b.size == 0 or zeros == :ignored { return :same }
  more_zeros = zero_count(a) - zero_count(b)
  first = int_order(if zeros == :first { -more_zeros } else { more_zeros }, 0)
  decide(first, zeros_order(after_piece(a), after_piece(b), zeros))
}

// Where the first piece falls. Characters have the even places, and numbers the one below '0'.
spec fn first_place(text: [u8], folding: Folding) -> Int {
  require text.size > 0

  if starts_with_digit(text) { return 2 * Int('0') - 1 }
  char = first_char(text)
  2 * match folding {
    :exact => Int(char)
    :ascii => if char is 'A'..='Z' { Int(char) + 32 } else { Int(char) }
    :custom(fold) => Int(fold(char))
  }
}

// A Str is valid UTF-8, so it never gets the '\0' that stands for anything else.
spec fn first_char(text: [u8]) -> Char {
  require text.size > 0

  if utf8_whole(text, 0) { Char.of(u32(utf8_point(text, 0))) else '\0' } else { '\0' }
}

spec fn first_value(text: [u8]) -> Int { value_of_digits(text[..digit_count(text)], 10) }

spec fn after_piece(text: [u8]) -> [u8] {
  require text.size > 0
  claim result.size < text.size

  size = if starts_with_digit(text) { digit_count(text) } else { utf8_width(text[0]) }
  text[min(size, text.size)..]
}

spec fn starts_with_digit(text: [u8]) -> Bool { text.size > 0 and '0' <= text[0] <= '9' }

// How many digits the text starts with.
spec fn digit_count(text: [u8]) -> Int {
  claim 0 <= result <= text.size
  claim every i in 0..result { '0' <= text[i] <= '9' }
  claim result == text.size or not '0' <= text[result] <= '9'

  if starts_with_digit(text) { 1 + digit_count(text[1..]) } else { 0 }
}

// How many zeros the text starts with.
spec fn zero_count(text: [u8]) -> Int {
  claim 0 <= result <= digit_count(text)
  claim every i in 0..result { text[i] == '0' }
  claim result == text.size or text[result] != '0'

  if text.size > 0 and text[0] == '0' { 1 + zero_count(text[1..]) } else { 0 }
}

spec fn decide(first: Comparison, tie_break: Comparison) -> Comparison {
  if first == :same { tie_break } else { first }
}

spec fn int_order(a: Int, b: Int) -> Comparison {
  if a < b { :before } else if a > b { :after } else { :same }
}

spec fn byte_order(a: [u8], b: [u8]) -> Comparison {
  if a.less(b) { :before } else if b.less(a) { :after } else { :same }
}
