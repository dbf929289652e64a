# natural
A Stet package that orders text the way people expect, with "page9" before "page10". It compares
texts directly, or turns them into keys of plain bytes that sort the same way.

Add it with `stet add PATH/TO/THIS/FOLDER text/natural`, and then:

```stet
import text/natural { Options }
import unicode

fn main() {
  var names: List<Text> = ["page10", "page9", "Page1"]
  natural.sort(edit names)
  Console.print(names.join(" "))  // Page1 page9 page10

  // To fold case beyond ASCII, name a function from Char to Char.
  options = Options { folding: :custom(unicode.fold_char), zeros: :last }
  Console.print("{natural.is_before("été 9", "Été 10", options)}")  // true

  // Keys are for storing in an index.
  Console.print("{natural.key("M8", options) < natural.key("M008", options)}")  // true
}
```

demo/main.stet is a longer example, with a file list and an index of part numbers.

| Call | What it does |
|-|-|
| `compare(a, b, options)` | Returns `:before`, `:same` or `:after`. Chain comparisons with `.then(next)`. |
| `is_before(a, b, options)` | Returns a Bool. |
| `sort(edit texts, options)` | Sorts a list of Texts in place. It holds a key for each while it runs. |
| `key(text, options)` | Returns a `List<u8>` that sorts as the text does. |

Sort other items by key, as in `files.sort_by(file => natural.key(file.name))`. Passing `is_before`
to `sort_with` gives the same order and needs no memory for keys, but each comparison reads its
numbers whole, so one number with millions of digits can stall the sort of a long list.

The options can be left out.

| Option | Value | Effect |
|-|-|-|
| `folding` | `:ascii` (default) | A to Z count as a to z. |
| | `:exact` | Case counts, so "Z" is before "a". |
| | `:custom(f)` | Each character that isn't an ASCII digit counts as `f(character)`. |
| `zeros` | `:first` (default) | 007, 07, 7 |
| | `:last` | 7, 07, 007 |
| | `:ignored` | Zeros have no say, so the original bytes break the tie. |

## The order
A text is a series of pieces: each run of ASCII digits is one whole number, of any length, and each
other character is a piece by itself. Signs and points are just characters, so "1.5" is before "1.10".

1. The first pieces that differ decide, and a text that runs out is first. Numbers go by value, and
   characters by folded code point. Numbers fall where ASCII has its digits, between "/" and ":", so
   "a.txt" is before "a1.txt", which is before "ab.txt".
2. If all the pieces tie, the first number whose leading zeros differ decides.
3. If that ties too, the original bytes decide, so "A" is just before "a".

It doesn't know any language's alphabet, or normalize Unicode, so "é" is after "z" unless your fold
says otherwise.

## Storing keys
Keys aren't text, and they contain zero bytes, so keep them in a binary column, such as BLOB or
bytea. Only compare keys that were made with the same options. If a custom fold changes, as
`unicode.fold_char` may with a new version of Unicode, make the keys again.

Give a key a column of its own. With `zeros: :ignored`, the key of "0" is the start of the key of
"00", so appending another field could change their order.

A key is usually about twice the size of its text plus three bytes for each number, so "M10" takes
10 bytes. It's at most five times plus one byte. keys.stet describes the encoding.

## What's proved
For all texts and options:
- `compare` and `is_before` give the order above, as definition.stet states it with exact integers.
- Where two texts are identical up to a number, the one with the lower value is first.
- The order is total and transitive, and only identical texts are the same.
- Two keys made with the same options compare just as their texts do.
- A key is at most five times the size of its text, plus one byte.
- `sort` puts the texts in that order, and loses or adds none.
- The one function that calls a custom fold is never given an ASCII digit.
- No call panics, and every call of `compare`, `is_before`, `sort` and `key` comes to an end.

These suppose that memory doesn't run out, that Stet's standard library keeps its own claims, and
that a custom fold returns. One that panics or hangs takes the call with it. laws.stet has the claims
that relate several calls.

## What's only tested
- Time is linear in the text, if a custom fold takes constant time. The tests use texts of millions
  of bytes, including ones that differ by case alone, and test/growth.stet checks that a text 1,000
  times as long costs at most 50 times as much for each byte. bench/main.stet, which is run by hand,
  times texts of 100 MB, each of which takes a few seconds at most.
- A long text doesn't stall `sort`. The same script holds a list 1,000 times as large to that limit.
- The encoding stays the same from one version to the next. tests/key_format.tests pins the keys of
  every character, of counts of digits and zeros, and of short texts under each option.
- Leaving out the options gives the defaults above, and `.then(next)` only breaks a tie.
- definition.stet says what this page does. The tests check `compare` and `key` against examples and
  a separate, plain model.
