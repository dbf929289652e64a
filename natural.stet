// Orders text the way that people expect, with "page9" before "page10".
//
// A text is read as a series of pieces. Each run of ASCII digits is one piece, a whole number of
// any length, and so is each other character, unless it's an ignored separator. The first pieces
// that differ decide the order. If none do, leading zeros decide, and then the original bytes, so
// only identical texts are the same.

pub module

part pieces
part keys
part sorting
part search
part definition
part laws
part proofs/numbers
part proofs/shared_start
part proofs/key_order
part proofs/key_size
part proofs/sort_order
part proofs/ranges
part proofs/bounds
part proofs/starts_with
part proofs/separators

// No text can crash a call, though a custom fold still can.
must not panic

// Where one text falls in relation to another.
pub type Comparison = before | same | after

// How characters are folded before they're compared.
pub type Folding =
  | exact  // They aren't, so "Z" is before "a".
  | ascii  // A to Z count as a to z.
  // Each character counts as the one that this function returns, as in
  // `:custom(unicode.fold_char)`. It isn't given ASCII digits, and a digit that it returns is
  // ordinary text, after every number.
  | custom(fn(Char) -> Char)

// Where a number with leading zeros falls among other spellings of its value. Zeros only matter
// between texts whose pieces all tie, and then the first number whose zeros differ decides.
pub type LeadingZeros =
  | first    // "007", "07", "7"
  | last     // "7", "07", "007"
  | ignored  // The original bytes break the tie.

// What becomes of each space, "-" and "_" that a text has before it's folded.
pub type Separators =
  | counted  // It's a piece, like any other character.
  // It's no piece, so "AB-20" is a spelling of "AB20". It still ends a number, so "9-1" is two
  // numbers, and is before "10". A minus sign is skipped too, so "PSU -12V" is a spelling of
  // "PSU 12V". If your texts have signs, leave separators counted.
  | ignored

pub data Options {
  folding: Folding = :ascii,
  zeros: LeadingZeros = :first,
  separators: Separators = :counted,
}

// Says where `a` falls in relation to `b`.
pub fn compare(a: Str, b: Str, options: Options = Options {}) -> Comparison {
  claim result == natural_order(a, b, options)
  claim terminates

  start = shared_pieces_size(a, b)
  proof shared_pieces_tie(a, b, start, options)

  // `relate_pieces` in search.stet has a loop like this one, and says why they aren't shared.
  var left = a[start..], right = b[start..], by_zeros = Comparison.same
  loop {
    invariant pieces_order(left, right, options) == pieces_order(a, b, options)
    invariant decide(by_zeros, zeros_order(left, right, options)) == zeros_order(a, b, options)

    skip_ignored(edit left, options)
    skip_ignored(edit right, options)
    if left.is_empty() or right.is_empty() { break }

    order = if left[0].is_digit() and right[0].is_digit() {
      proof significant_digits_decide(left, right)
      (x, y) = (take_number(edit left), take_number(edit right))
      by_zeros = by_zeros.then(options.zeros.compare(x.zeros, y.zeros))
      compare_values(x, y)
    } else {
      compare_ints(take_rank(edit left, options.folding), take_rank(edit right, options.folding))
    }

    if order != :same { return order }
  }

  compare_ints(left.size, right.size).then(by_zeros).then(compare_bytes(a, b))
}

// Says whether `a` comes first. To sort a list, prefer `sort` or `sort_by`, since each call of this
// may read a long number, or a long run of ignored separators, again.
pub fn is_before(a: Str, b: Str, options: Options = Options {}) -> Bool {
  claim result == (natural_order(a, b, options) == :before)
  claim terminates

  compare(a, b, options) == :before
}

// Uses `next` to break a tie.
pub fn Comparison.then(self, next: Comparison) -> Comparison {
  if self == :same { next } else { self }
}

// Returns how many bytes of whole pieces both texts start with. Those can't affect the order, and
// they're most of a typical path. Digits at the end are left out, since their number may go on.
fn shared_pieces_size(a: Str, b: Str) -> Size {
  claim result <= min(a.size, b.size) and a.is_boundary(result) and b.is_boundary(result)
  claim a.bytes[..result] == b.bytes[..result]
  claim result == 0 or not a[result - 1].is_digit()

  var size = a.common_prefix(b).size
  while size > 0 and a[size - 1].is_digit() { size -= 1 }
  size
}

// Compares two counts of leading zeros.
fn LeadingZeros.compare(self, a: Int, b: Int) -> Comparison {
  match self {
    :first => compare_ints(b, a)
    :last => compare_ints(a, b)
    :ignored => :same
  }
}
