// Why `compare` may skip the whole pieces that both texts start with.

part of natural

proof fn shared_pieces_tie(a: [u8], b: [u8], size: Int, options: Options) {
  require 0 <= size <= min(a.size, b.size), a[..size] == b[..size], is_utf8(a[..size])
  require size == 0 or not '0' <= a[size - 1] <= '9'
  decreases size
  claim pieces_order(a, b, options) == pieces_order(a[size..], b[size..], options)
  claim zeros_order(a, b, options) == zeros_order(a[size..], b[size..], options)

  if size > 0 {
    first = first_piece_size(a)
    first_pieces_match(a, b, size)
    shared_pieces_tie(a[first..], b[first..], size - first, options)
  }
}

proof fn first_pieces_match(a: [u8], b: [u8], size: Int) {
  require 0 < size <= min(a.size, b.size), a[..size] == b[..size], is_utf8(a[..size])
  require not '0' <= a[size - 1] <= '9'

  spec first = first_piece_size(a)
  claim 0 < first <= size and is_utf8(a[first..size])
  claim after_piece(a) == a[first..] and after_piece(b) == b[first..]
  claim a[0] == b[0] and first_char(a) == first_char(b)
  claim zero_count(a) == zero_count(b) and first_value(a) == first_value(b)

  prove digit_count(a) < size and digit_count(a) == digit_count(b)
  prove a[..digit_count(a)] == b[..digit_count(b)]
}
