// Checks the package against a slow, plain reading of the rules that shares none of its code.
import natural { Comparison, Options }
import ./helpers { Fragment, all_options, all_texts, compare_keys, spell }

type Piece = number(Text) | other(Char)

fn pieces(text: Str) -> List<Piece> {
  var found = List<Piece>()
  for char in text.chars {
    if char is not '0'..='9' {
      found.push(:other(char))
    } else if edit found.last() is some(:number(digits)) {
      digits.push_char(char)
    } else {
      found.push(:number("{char}"))
    }
  }

  found
}

// A number falls just after '/'. Padded to one width, numbers compare as their digits do.
fn weigh(piece: Piece, width: Int, options: Options) -> (Int, Text) {
  match (piece, options.folding) {
    (:number(digits), _) => (Int('/'), digits.pad_start(width, '0'))
    (:other(char), :ascii) if char is 'A'..='Z' => (Int(char) + 32, "")
    (:other(char), :custom(fold)) => (Int(fold(char)), "")
    (:other(char), _) => (Int(char), "")
  }
}

fn weigh_zeros(piece: Piece, options: Options) -> Int {
  :number(digits) = piece else return 0
  zeros = digits.size - digits.trim_start_chars("0").size
  match options.zeros {
    :first => -zeros
    :last => zeros
    :ignored => 0
  }
}

// Texts sort as these do.
fn levels(text: Str, width: Int, options: Options) -> (List<(Int, Text)>, List<Int>, Text) {
  found = pieces(text)
  weights = found.map(piece => weigh(piece, width, options))
  (weights, found.map(piece => weigh_zeros(piece, options)), text)
}

fn model_compare(a: Str, b: Str, options: Options) -> Comparison {
  width = max(a.size, b.size)
  (left, right) = (levels(a, width, options), levels(b, width, options))
  if left < right { :before } else if left == right { :same } else { :after }
}

fn expect_as_model(a: Str, b: Str) {
  for options in all_options() {
    expected = model_compare(a, b, options)
    expect (a, b, options, natural.compare(a, b, options)) == (a, b, options, expected)

    by_keys = compare_keys(natural.key(a, options), natural.key(b, options))
    expect (a, b, options, by_keys) == (a, b, options, expected)
  }
}

test "any two texts compare as in the model" (a: Text, b: Text) { expect_as_model(a, b) }

test "texts with a shared start compare as in the model" (
  start: List<Fragment>,
  a: List<Fragment>,
  b: List<Fragment>,
) {
  expect_as_model(spell(start + a), spell(start + b))
}

test "all short texts compare as in the model" {
  texts = all_texts("01aA.", 3)
  for a in texts {
    for b in texts { expect_as_model(a, b) }
  }
}
