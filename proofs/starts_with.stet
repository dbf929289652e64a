// Why `:starts_with` finds a text from its first bytes, unless those end in a digit.

part of natural

proof fn first_bytes_are_first_pieces(text: [u8], start: [u8], options: Options) {
  require text.starts_with(start), is_utf8(start)
  require start.size == 0 or not '0' <= start[start.size - 1] <= '9'
  decreases start.size
  claim starts_with_pieces(text, start, options)

  if start.size > 0 {
    first = first_piece_size(text)
    first_bytes_are_first_pieces(text[first..], start[first..], options)
  }
}
