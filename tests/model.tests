// Checks the package against a slow, plain reading of the rules that shares none of its code.
import natural { Comparison }
import ./helpers { Fragment, all_texts, spell }

type Piece = number(Text) | other(Char)

fn pieces(text: Str) -> List<Piece> {
  var found = List<Piece>()
  for char in text.chars {
    if char is not '0'..='9' {
      found.push(:other(char))
    } else if edit found.last() is some(:number(digits)) {
      digits.push_char(char)
    } else {
      found.push(:number("{char}"))
    }
  }

  found
}

// Padded to one width, numbers compare as their digits do.
fn weigh(piece: Piece, width: Int) -> (Int, Text) {
  match piece {
    :number(digits) => (Int('0'), digits.pad_start(width, '0'))
    :other(char) => (Int(char), "")
  }
}

fn model_compare(a: Str, b: Str) -> Comparison {
  width = max(a.size, b.size)
  left = (pieces(a).map(piece => weigh(piece, width)), a)
  right = (pieces(b).map(piece => weigh(piece, width)), b)
  if left < right { :before } else if left == right { :same } else { :after }
}

fn expect_as_model(a: Str, b: Str) {
  expect (a, b, natural.compare(a, b)) == (a, b, model_compare(a, b))
}

test "any two texts compare as in the model" (a: Text, b: Text) { expect_as_model(a, b) }

test "texts with a shared start compare as in the model" (
  start: List<Fragment>,
  a: List<Fragment>,
  b: List<Fragment>,
) {
  expect_as_model(spell(start + a), spell(start + b))
}

test "all short texts compare as in the model" {
  texts = all_texts("01aA.", 3)
  for a in texts {
    for b in texts { expect_as_model(a, b) }
  }
}
