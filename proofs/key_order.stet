// The bytes of a key, and why they sort in natural order. Each lemma lets any bytes follow the part
// of the key that it's about, and says that those only break a tie.

part of natural

spec fn key_bytes(text: [u8], options: Options) -> [u8] {
  pieces_bytes(text, options) + zeros_bytes(text, options.zeros) + text
}

spec fn pieces_bytes(text: [u8], options: Options) -> [u8] {
  decreases text.size
  claim result.size > 0 and (result[0] == 0) == (after_ignored(text, options).size == 0)

  rest = after_ignored(text, options)
  if rest.size == 0 { return [0] }
  piece_bytes(rest, options.folding) + pieces_bytes(after_piece(rest), options)
}

spec fn piece_bytes(text: [u8], folding: Folding) -> [u8] {
  require text.size > 0

  rank_bytes(first_rank(text, folding))
    + if starts_with_digit(text) { number_bytes(text) } else { [] }
}

spec fn number_bytes(text: [u8]) -> [u8] {
  count_bytes(significant_digits(text).size) + significant_digits(text)
}

spec fn zeros_bytes(text: [u8], zeros: LeadingZeros) -> [u8] {
  decreases text.size

  if text.size == 0 or zeros == :ignored { return [] }
  first_zeros_bytes(text, zeros) + zeros_bytes(after_piece(text), zeros)
}

spec fn first_zeros_bytes(text: [u8], zeros: LeadingZeros) -> [u8] {
  if not starts_with_digit(text) { return [] }
  if zeros == :first {
    falling_count_bytes(zero_count(text))
  } else {
    count_bytes(zero_count(text))
  }
}

// Ranks are the definition's places without the gaps.
spec fn first_rank(text: [u8], folding: Folding) -> Rank {
  require text.size > 0

  place = first_place(text, folding)
  if place < 2 * number_rank - 1 { place / 2 } else { place / 2 + 1 }
}

spec fn rank_bytes(rank: Rank) -> [u8] {
  claim result.size > 0 and result[0] > 0

  code = rank + 1
  if code < 0xc0 { return [u8(code)] }
  if code < 0x2000 { return [u8(0xc0 + code / 256), u8(code % 256)] }
  [u8(0xe0 + code / 65536), u8(code / 256 % 256), u8(code % 256)]
}

spec fn count_bytes(count: Int) -> [u8] {
  require count >= 0

  repeated_byte(255, count / 255) + [u8(count % 255)]
}

spec fn falling_count_bytes(count: Int) -> [u8] {
  require count >= 0

  repeated_byte(0, count / 255) + [u8(255 - count % 255)]
}

proof fn key_bytes_sort(a: [u8], b: [u8], options: Options) {
  claim byte_order(key_bytes(a, options), key_bytes(b, options)) == natural_order(a, b, options)

  (a_rest, b_rest) = (zeros_bytes(a, options.zeros) + a, zeros_bytes(b, options.zeros) + b)
  pieces_sort(a, b, options, a_rest, b_rest)
  if pieces_order(a, b, options) == :same { zeros_sort(a, b, options, a, b) }
}

proof fn pieces_sort(a: [u8], b: [u8], options: Options, a_rest: [u8], b_rest: [u8]) {
  decreases a.size
  claim byte_order(pieces_bytes(a, options) + a_rest, pieces_bytes(b, options) + b_rest)
    == decide(pieces_order(a, b, options), byte_order(a_rest, b_rest))

  (x, y) = (after_ignored(a, options), after_ignored(b, options))
  if x.size > 0 and y.size > 0 {
    a_later = pieces_bytes(after_piece(x), options) + a_rest
    b_later = pieces_bytes(after_piece(y), options) + b_rest
    first_pieces_sort(x, y, options.folding, a_later, b_later)
    pieces_sort(after_piece(x), after_piece(y), options, a_rest, b_rest)
  }
}

proof fn first_pieces_sort(a: [u8], b: [u8], folding: Folding, a_rest: [u8], b_rest: [u8]) {
  require a.size > 0, b.size > 0
  claim byte_order(piece_bytes(a, folding) + a_rest, piece_bytes(b, folding) + b_rest)
    == decide(first_piece_order(a, b, folding), byte_order(a_rest, b_rest))

  a_later = (if starts_with_digit(a) { number_bytes(a) } else { [] }) + a_rest
  b_later = (if starts_with_digit(b) { number_bytes(b) } else { [] }) + b_rest
  ranks_sort(first_rank(a, folding), first_rank(b, folding), a_later, b_later)
  numbers_sort(a, b, a_rest, b_rest)
}

proof fn numbers_sort(a: [u8], b: [u8], a_rest: [u8], b_rest: [u8]) {
  claim byte_order(number_bytes(a) + a_rest, number_bytes(b) + b_rest)
    == decide(int_order(first_value(a), first_value(b)), byte_order(a_rest, b_rest))

  (x, y) = (significant_digits(a), significant_digits(b))
  significant_digits_decide(a, b)
  counts_sort(x.size, y.size, x + a_rest, y + b_rest)
}

proof fn zeros_sort(a: [u8], b: [u8], options: Options, a_rest: [u8], b_rest: [u8]) {
  require pieces_order(a, b, options) == :same
  decreases a.size
  claim byte_order(zeros_bytes(a, options.zeros) + a_rest, zeros_bytes(b, options.zeros) + b_rest)
    == decide(zeros_order(a, b, options), byte_order(a_rest, b_rest))

  (x, y) = (after_ignored(a, options), after_ignored(b, options))
  separators_have_no_zeros(a, options)
  separators_have_no_zeros(b, options)
  if x.size > 0 and options.zeros != :ignored {
    prove y.size > 0 and starts_with_digit(x) == starts_with_digit(y)
    a_later = zeros_bytes(after_piece(x), options.zeros) + a_rest
    b_later = zeros_bytes(after_piece(y), options.zeros) + b_rest
    counts_sort(zero_count(x), zero_count(y), a_later, b_later)
    falling_counts_sort(zero_count(x), zero_count(y), a_later, b_later)
    zeros_sort(after_piece(x), after_piece(y), options, a_rest, b_rest)
  }
}

proof fn ranks_sort(a: Rank, b: Rank, a_rest: [u8], b_rest: [u8]) {
  claim byte_order(rank_bytes(a) + a_rest, rank_bytes(b) + b_rest)
    == decide(int_order(a, b), byte_order(a_rest, b_rest))
}

proof fn counts_sort(a: Int, b: Int, a_rest: [u8], b_rest: [u8]) {
  require a >= 0, b >= 0
  claim byte_order(count_bytes(a) + a_rest, count_bytes(b) + b_rest)
    == decide(int_order(a, b), byte_order(a_rest, b_rest))

  (left, right) = (count_bytes(a) + a_rest, count_bytes(b) + b_rest)
  less_past(left, right, min(a, b) / 255)
}

proof fn falling_counts_sort(a: Int, b: Int, a_rest: [u8], b_rest: [u8]) {
  require a >= 0, b >= 0
  claim byte_order(falling_count_bytes(a) + a_rest, falling_count_bytes(b) + b_rest)
    == decide(int_order(b, a), byte_order(a_rest, b_rest))

  (left, right) = (falling_count_bytes(a) + a_rest, falling_count_bytes(b) + b_rest)
  less_past(left, right, min(a, b) / 255)
}

proof fn separators_have_no_zeros(text: [u8], options: Options) {
  decreases text.size
  claim zeros_bytes(text, options.zeros) == zeros_bytes(after_ignored(text, options), options.zeros)

  if text.size > 0 { separators_have_no_zeros(text[1..], options) }
}

// Bytes that aren't digits add nothing to the section for zeros.
proof fn only_numbers_have_zeros(text: [u8], size: Int, zeros: LeadingZeros) {
  require is_utf8(text), 0 <= size <= text.size, every i in 0..size { not '0' <= text[i] <= '9' }
  require size == text.size or '0' <= text[size] <= '9'
  decreases size
  claim zeros_bytes(text, zeros) == zeros_bytes(text[size..], zeros)

  if size > 0 {
    width = utf8_width(text[0])
    only_numbers_have_zeros(text[width..], size - width, zeros)
  }
}
