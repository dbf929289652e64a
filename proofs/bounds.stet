// The bytes of a search's bounds, and why just the keys of its matches lie between them.

part of natural

// The first section of a key, with another byte in place of `end_of_pieces`.
spec fn marked_bytes(text: [u8], folding: Folding, mark: u8) -> [u8] {
  decreases text.size

  if text.size == 0 { return [mark] }
  piece_bytes(text, folding) + marked_bytes(after_piece(text), folding, mark)
}

spec fn low_bytes(search: Search, folding: Folding) -> [u8] {
  pieces_bytes(first_text(search), folding)
}

// The high bound, before it's raised to the low one for a backward range.
spec fn high_bytes(search: Search, folding: Folding) -> [u8] {
  match search {
    :any_spelling(text) | :range(_, :to(text)) => marked_bytes(text, folding, 1)
    :starts_with(text) | :range(_, :through(text)) => marked_bytes(text, folding, 0xff)
    :range(_, :open) => [0xff]
  }
}

proof fn mark_is_the_last_byte(text: [u8], folding: Folding, mark: u8) {
  decreases text.size

  spec section = pieces_bytes(text, folding)
  claim marked_bytes(text, folding, mark) == section[..section.size - 1] + [mark]
  claim marked_bytes(text, folding, 0) == section

  if text.size > 0 { mark_is_the_last_byte(after_piece(text), folding, mark) }
}

// Whatever follows a key's first section, it's within the bounds just if its text matches.
proof fn bounds_bytes_sort(text: [u8], rest: [u8], search: Search, folding: Folding) {
  spec bytes = pieces_bytes(text, folding) + rest
  claim bytes.less(low_bytes(search, folding)) == is_short_of(text, search, folding)
  claim bytes.less(high_bytes(search, folding)) == not is_past(text, search, folding)

  pieces_sort(text, first_text(search), folding, rest, [])
  marks_sort(text, rest, last_text(search), folding)
}

proof fn marks_sort(text: [u8], rest: [u8], other: [u8], folding: Folding) {
  decreases text.size

  spec bytes = pieces_bytes(text, folding) + rest
  claim bytes.less(marked_bytes(other, folding, 1))
    == (pieces_order(text, other, folding) != :after)
  claim bytes.less(marked_bytes(other, folding, 0xff))
    == (pieces_order(text, other, folding) != :after or starts_with_pieces(text, other, folding))

  if text.size > 0 and other.size > 0 {
    later = pieces_bytes(after_piece(text), folding) + rest
    first_pieces_sort(text, other, folding, later, marked_bytes(after_piece(other), folding, 1))
    first_pieces_sort(text, other, folding, later, marked_bytes(after_piece(other), folding, 0xff))
    marks_sort(after_piece(text), rest, after_piece(other), folding)
  }
}
