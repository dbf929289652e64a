// Reads a text one piece at a time, and compares single pieces. `compare`, the keys and the
// searches all read their texts this way.

part of natural

const separator_chars = ascii_set(" -_")

// Removes the ignored separators at the start of `rest`, which then starts with a piece or is
// empty.
fn skip_ignored(edit rest: Str, options: Options) {
  claim rest == after_ignored(old rest, options)

  if options.separators == :ignored { rest = rest.trim_start_chars(separator_chars) }
}

// A run of digits. It's never converted to an integer, so it can be of any length. Zero has no
// significant digits.
type Number { zeros: Size, significant: [u8] }

const ascii_digits = ascii_set("0123456789")

// Removes the run of digits at the start of `rest`.
fn take_number(edit rest: Str) -> Number {
  proved require starts_with_digit(rest)
  claim result.zeros == zero_count(old rest) and result.significant == significant_digits(old rest)
  claim rest == after_piece(old rest)

  start = rest.bytes.skip(0, "0")
  end = rest.bytes.skip(start, ascii_digits)
  number = Number { zeros: start, significant: rest.bytes[start..end] }
  rest = rest[end..]
  number
}

fn compare_values(a: Number, b: Number) -> Comparison {
  claim result == digits_order(a.significant, b.significant)

  if a.significant.size != b.significant.size {
    return compare_ints(a.significant.size, b.significant.size)
  }

  compare_bytes(a.significant, b.significant)
}

// A piece's rank is its place among pieces of other kinds. Characters go by their folded code
// point. All numbers share one rank, just below '0', and the characters from there on move up to
// make room, since a fold may return '0' itself.
type Rank = Int where 0 <= it <= 0x11_0000

const number_rank = Int('0')

// Removes the first character of `rest`, and returns the rank of the piece that it starts.
fn take_rank(edit rest: Str, folding: Folding) -> Rank {
  proved require not rest.is_empty()
  claim result == first_rank(old rest, folding)
  claim starts_with_digit(old rest) or rest == after_piece(old rest)

  char = rest.next_char() else panic("there's a character left")
  if char.is_digit() { return number_rank }
  point = Int(folding.apply(char))
  if point < number_rank { point } else { point + 1 }
}

// This is the only code that calls a custom fold, which is promised that it won't get a digit.
fn Folding.apply(self, char: Char) -> Char {
  proved require not '0' <= char <= '9'

  match self {
    :exact => char
    :ascii => char.lower_ascii()
    :custom(fold) => fold(char)
  }
}

fn compare_ints(a: Int, b: Int) -> Comparison {
  if a < b { :before } else if a == b { :same } else { :after }
}

fn compare_bytes(a: [u8], b: [u8]) -> Comparison {
  if a == b { :same } else if a.less(b) { :before } else { :after }
}
