// The bytes of a search's bounds, and why just the keys of its matches lie between them.

part of natural

// A high bound ends with one of these marks, where a key's first section ends with 0. search.stet
// has its own constants for them, so that one slip can't change both the code and its claims.

// It's above that 0, and no rank starts lower, so it falls just above every spelling of a text.
const to_mark: u8 = 1

// Every rank starts lower, so it falls just above all that starts with a text.
const through_mark: u8 = 0xff

// The first section of a key, with another byte in place of `end_of_pieces`.
spec fn marked_bytes(text: [u8], options: Options, mark: u8) -> [u8] {
  decreases text.size

  rest = after_ignored(text, options)
  if rest.size == 0 { return [mark] }
  piece_bytes(rest, options.folding) + marked_bytes(after_piece(rest), options, mark)
}

spec fn low_bytes(search: Search, options: Options) -> [u8] {
  pieces_bytes(first_text(search), options)
}

// The high bound, before it's raised to the low one for a backward range.
spec fn high_bytes(search: Search, options: Options) -> [u8] {
  match search {
    :any_spelling(text) | :range(_, :to(text)) => marked_bytes(text, options, to_mark)
    :starts_with(text) | :range(_, :through(text)) => marked_bytes(text, options, through_mark)
    :range(_, :open) => [through_mark]
  }
}

proof fn mark_is_the_last_byte(text: [u8], options: Options, mark: u8) {
  decreases text.size

  spec section = pieces_bytes(text, options)
  claim marked_bytes(text, options, mark) == section[..section.size - 1] + [mark]
  claim marked_bytes(text, options, 0) == section

  rest = after_ignored(text, options)
  if rest.size > 0 { mark_is_the_last_byte(after_piece(rest), options, mark) }
}

// Whatever follows a key's first section, it's within the bounds just if its text matches.
proof fn bounds_bytes_sort(text: [u8], rest: [u8], search: Search, options: Options) {
  spec bytes = pieces_bytes(text, options) + rest
  claim bytes.less(low_bytes(search, options)) == is_short_of(text, search, options)
  claim bytes.less(high_bytes(search, options)) == not is_past(text, search, options)

  pieces_sort(text, first_text(search), options, rest, [])
  marks_sort(text, rest, last_text(search), options)
}

proof fn marks_sort(text: [u8], rest: [u8], other: [u8], options: Options) {
  decreases text.size

  spec bytes = pieces_bytes(text, options) + rest
  claim bytes.less(marked_bytes(other, options, to_mark))
    == (pieces_order(text, other, options) != :after)
  claim bytes.less(marked_bytes(other, options, through_mark))
    == (pieces_order(text, other, options) != :after or starts_with_pieces(text, other, options))

  (x, y) = (after_ignored(text, options), after_ignored(other, options))
  if x.size > 0 and y.size > 0 {
    later = pieces_bytes(after_piece(x), options) + rest
    first_pieces_sort(x, y, options.folding, later, marked_bytes(after_piece(y), options, to_mark))
    first_pieces_sort(
      x,
      y,
      options.folding,
      later,
      marked_bytes(after_piece(y), options, through_mark),
    )
    marks_sort(after_piece(x), rest, after_piece(y), options)
  }
}
