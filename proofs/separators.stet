// Why an ignored separator leaves a text's pieces as they were, unless it splits a number.

part of natural

proof fn separator_adds_no_piece(typed: [u8], plain: [u8], at: Int, options: Options) {
  require 0 <= at < typed.size, is_ignored(typed[at], options), is_utf8(typed[..at])
  require plain == typed[..at] + typed[at + 1..]
  require not (0 < at and starts_with_digit(plain[at - 1..]) and starts_with_digit(plain[at..]))
  decreases at
  claim pieces_bytes(typed, options) == pieces_bytes(plain, options)

  if at > 0 {
    first = first_piece_size(typed)
    utf8_rest(typed[..at])
    prove digit_count(typed) <= at and digit_count(typed) == digit_count(plain)
    prove zero_count(typed) == zero_count(plain)
    prove significant_digits(typed) == significant_digits(plain)
    prove 0 < first <= at and is_utf8(typed[first..at])
    prove first_char(typed) == first_char(plain)
    prove after_piece(typed) == typed[first..] and after_piece(plain) == plain[first..]
    prove piece_bytes(typed, options.folding) == piece_bytes(plain, options.folding)
    separator_adds_no_piece(typed[first..], plain[first..], at - first, options)
  }
}
