// Why every search is a range: a text matches unless it's short of the search or past it.

part of natural

spec fn last_text(search: Search) -> Str {
  match search {
    :any_spelling(text) | :starts_with(text) | :range(_, :to(text) | :through(text)) => text
    :range(_, :open) => ""
  }
}

spec fn is_past(text: [u8], search: Search, folding: Folding) -> Bool {
  pieces_order(text, last_text(search), folding) == :after
    and (search is :any_spelling(_) | :range(_, :to(_))
      or not starts_with_pieces(text, last_text(search), folding))
}

proof fn search_is_a_range(text: [u8], search: Search, folding: Folding) {
  claim is_match(text, search, folding)
    == (not is_short_of(text, search, folding) and not is_past(text, search, folding))

  start_is_not_after(text, first_text(search), folding)
}

proof fn start_is_not_after(text: [u8], start: [u8], folding: Folding) {
  decreases text.size
  claim if starts_with_pieces(text, start, folding) {
    pieces_order(text, start, folding) != :before
  }

  claim if pieces_order(text, start, folding) == :same { starts_with_pieces(text, start, folding) }

  if text.size > 0 and start.size > 0 {
    start_is_not_after(after_piece(text), after_piece(start), folding)
  }
}
