// Why every search is a range: a text matches unless it's short of the search or past it.

part of natural

spec fn last_text(search: Search) -> Str {
  match search {
    :any_spelling(text) | :starts_with(text) | :range(_, :to(text) | :through(text)) => text
    :range(_, :open) => ""
  }
}

spec fn is_past(text: [u8], search: Search, options: Options) -> Bool {
  pieces_order(text, last_text(search), options) == :after
    and (search is :any_spelling(_) | :range(_, :to(_))
      or not starts_with_pieces(text, last_text(search), options))
}

proof fn search_is_a_range(text: [u8], search: Search, options: Options) {
  claim is_match(text, search, options)
    == (not is_short_of(text, search, options) and not is_past(text, search, options))

  start_is_not_after(text, first_text(search), options)
}

proof fn start_is_not_after(text: [u8], start: [u8], options: Options) {
  decreases text.size
  claim if starts_with_pieces(text, start, options) {
    pieces_order(text, start, options) != :before
  }

  claim if pieces_order(text, start, options) == :same { starts_with_pieces(text, start, options) }

  (x, y) = (after_ignored(text, options), after_ignored(start, options))
  if x.size > 0 and y.size > 0 { start_is_not_after(after_piece(x), after_piece(y), options) }
}

// In a sorted list, the texts that are short of a search come first, and those past it come last.
proof fn sorted_texts_are_partitioned(texts: [Text], search: Search, options: Options) {
  require is_in_order(texts, options)

  claim every j in 0..texts.size {
    every i in 0..j { keeps_sides(texts[i], texts[j], search, options) }
  }

  prove every j in 0..texts.size {
    every i in 0..j { keeps_sides(texts[i], texts[j], search, options) }
  } by {
    sorted_texts_keep_sides(texts, i, j, search, options)
  }
}

spec fn keeps_sides(earlier: [u8], later: [u8], search: Search, options: Options) -> Bool {
  (is_short_of(earlier, search, options) or not is_short_of(later, search, options))
    and (is_past(later, search, options) or not is_past(earlier, search, options))
}

proof fn sorted_texts_keep_sides(texts: [Text], i: Int, j: Int, search: Search, options: Options) {
  require is_in_order(texts, options), 0 <= i <= j < texts.size
  decreases j
  claim keeps_sides(texts[i], texts[j], search, options)

  if i < j {
    ordered_texts_keep_sides(texts[j - 1], texts[j], search, options)
    sorted_texts_keep_sides(texts, i, j - 1, search, options)
  }
}

// Each side of a search is a comparison of a key with a bound, and keys are in their texts' order.
proof fn ordered_texts_keep_sides(a: [u8], b: [u8], search: Search, options: Options) {
  require natural_order(b, a, options) != :before
  claim keeps_sides(a, b, search, options)

  key_bytes_sort(b, a, options)
  bounds_bytes_sort(a, zeros_bytes(a, options.zeros) + a, search, options)
  bounds_bytes_sort(b, zeros_bytes(b, options.zeros) + b, search, options)
}
