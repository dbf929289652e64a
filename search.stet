// Searches. They look only at pieces, so leading zeros never count, and case and separators count
// only as the options say.

part of natural

// What to look for. A search that nothing can match, such as a backward range, isn't an error.
//
// The digits after a point are a whole number, so "0.01" is a spelling of "0.1", "0.10" isn't, and
// "1.25" is after "1.5". To keep only the matches that are written exactly as asked, use `==`.
pub type Search =
  | any_spelling(Text)  // The texts whose pieces all tie with its pieces.
  // The texts whose first pieces tie with all of its pieces. Numbers are whole, so "AB-1" finds
  // "ab-01" and "AB-1x", but not "AB-10".
  | starts_with(Text)
  | range(LowerEnd, UpperEnd)  // The texts that both ends admit.

pub type LowerEnd =
  | open
  | from(Text)  // Admits whatever isn't before it by pieces.

pub type UpperEnd =
  | open
  | to(Text)       // Admits whatever isn't after it by pieces.
  | through(Text)  // Also admits whatever starts with it, so through "C" includes "C-12".

// Says whether the search finds `text`.
pub fn matches(text: Str, search: Search, options: Options = Options {}) -> Bool {
  claim result == is_match(text, search, options)
  claim terminates

  ends = search.ends()
  not ends.is_below(text, options) and not ends.is_above(text, options)
}

// A search's matches have the keys that are at least `low` and less than `high`.
pub data Bounds { low: List<u8>, high: List<u8> }

// Returns the bounds of the matches among keys that were made with the same options. An open end
// has a bound too. The low is never above the high, and they're equal if nothing can match.
pub fn bounds(search: Search, options: Options = Options {}) -> Bounds {
  spec lowest = low_bytes(search, options)
  spec highest = high_bytes(search, options)
  claim result.low == lowest and result.high == if highest.less(lowest) { lowest } else { highest }
  claim result.low <= result.high
  claim terminates

  proof mark_is_the_last_byte(first_text(search), options, end_of_pieces)

  ends = search.ends()
  low = pieces_and_mark(ends.lower, options, end_of_pieces)
  high_mark = if ends.is_through { above_every_rank } else { above_end_of_pieces }
  high = pieces_and_mark(ends.upper, options, high_mark)
  if high < low { Bounds { low, high: low } } else { Bounds { low, high } }
}

// The part `texts[start..end]` of a list.
pub data Stretch { start: Size, end: Size }

// Returns where the matches are in a list that's sorted under the same options, by binary search.
// If there are none, both positions are the count of texts that are before the search's text, or
// its lower end, by pieces. In an unsorted list, the answer is some stretch of that list.
pub fn find(texts: [Text], search: Search, options: Options = Options {}) -> Stretch {
  claim result.start <= result.end <= texts.size
  claim if is_in_order(texts, options) {
    every i in 0..texts.size {
      (result.start <= i < result.end) == is_match(texts[i], search, options)
    }
  }

  claim if is_in_order(texts, options) {
    every i in 0..texts.size { (i < result.start) == is_short_of(texts[i], search, options) }
  }

  claim terminates

  proof if is_in_order(texts, options) { sorted_texts_are_partitioned(texts, search, options) }
  prove every text in texts {
    is_match(text, search, options)
      == (not is_short_of(text, search, options) and not is_past(text, search, options))
  } by {
    search_is_a_range(text, search, options)
  }

  ends = search.ends()
  start = texts.partition_point(text => ends.is_below(text, options))
  size = texts[start..].partition_point(text => not ends.is_above(text, options))
  Stretch { start, end: start + size }
}

// In a key, a text's pieces are followed by `end_of_pieces`, or else by the first byte of another
// rank, which is from 1 to 0xf1. So these two marks fall just above every spelling of a text, and
// just above all that starts with it.
const above_end_of_pieces: u8 = 1
const above_every_rank: u8 = 0xff

// Returns the first section of a key, ending with `mark`.
fn pieces_and_mark(text: Str, options: Options, mark: u8) -> List<u8> {
  claim result == marked_bytes(text, options, mark)
  claim terminates

  proof mark_is_the_last_byte(text, options, mark)

  var out = List<u8>()
  put_pieces(edit out, text, options)
  out[out.size - 1] = mark
  out
}

// Every search is a range from one text, and to or through another.
type Ends { lower: Str, upper: Str, is_through: Bool }

// No text is before the empty one, and every text starts with it, so it stands for an open end.
fn Search.ends(self) -> Ends {
  match self {
    :any_spelling(text) => Ends { lower: text, upper: text, is_through: false }
    :starts_with(text) => Ends { lower: text, upper: text, is_through: true }
    :range(lower_end, upper_end) => {
      lower: Str = match lower_end {
        :open => ""
        :from(text) => text
      }

      match upper_end {
        :open => Ends { lower, upper: "", is_through: true }
        :to(upper) => Ends { lower, upper, is_through: false }
        :through(upper) => Ends { lower, upper, is_through: true }
      }
    }
  }
}

// Says whether `text` falls short of the lower end.
fn Ends.is_below(self, text: Str, options: Options) -> Bool {
  relate_pieces(text, @lower, options) == :before
}

// Says whether `text` is past the upper end.
fn Ends.is_above(self, text: Str, options: Options) -> Bool {
  match relate_pieces(text, @upper, options) {
    :before | :same => false
    :continues => not @is_through
    :after => true
  }
}

// Where one text falls by pieces in relation to another. It `continues` the other if it starts with
// all of its pieces and has more, and it's only `after` if some piece is higher.
type Relation = before | same | continues | after

// This walks two texts as `compare` does, but it doesn't weigh their leading zeros, and it notices
// when one continues the other. The loops are separate for speed. When they were tried as one
// function, comparisons and searches took up to a tenth longer, and even with that function
// inlined, searches took about 3% longer. Both are proved against `pieces_order`, so they can't
// disagree.
fn relate_pieces(text: Str, other: Str, options: Options) -> Relation {
  claim (result == :before) == (pieces_order(text, other, options) == :before)
  claim (result == :same) == (pieces_order(text, other, options) == :same)
  claim (result is :same | :continues) == starts_with_pieces(text, other, options)
  claim terminates

  var left = text, right = other
  loop {
    invariant pieces_order(left, right, options) == pieces_order(text, other, options)
    invariant starts_with_pieces(left, right, options) == starts_with_pieces(text, other, options)

    skip_ignored(edit left, options)
    skip_ignored(edit right, options)
    if left.is_empty() or right.is_empty() { break }

    order = if left[0].is_digit() and right[0].is_digit() {
      proof significant_digits_decide(left, right)
      compare_values(take_number(edit left), take_number(edit right))
    } else {
      compare_ints(take_rank(edit left, options.folding), take_rank(edit right, options.folding))
    }

    if order == :before { return :before }
    if order == :after { return :after }
  }

  if not right.is_empty() { :before } else if left.is_empty() { :same } else { :continues }
}
