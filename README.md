# natural
This Stet package orders text the way people expect, with "page9" before "page10". Use it to sort
file names, part numbers or any other text that has numbers in it. It can also search a sorted list,
and turn each text into a key of plain bytes that a database will sort in the same order.

## Getting started
Add the package from your project's folder:

```sh
stet add PATH/TO/THIS/FOLDER text/natural
```

Then put this in src/main.stet, and run it with `stet run src/main.stet`:

```stet
import text/natural

fn main() {
  var names: List<Text> = ["page10", "page9", "Page1"]
  natural.sort(edit names)
  Console.print(names.join(" "))  // Page1 page9 page10
}
```

## The order
A text is a series of pieces: each run of ASCII digits is one whole number, of any length, and each
other character is a piece by itself, unless it's an [ignored separator](#ignoring-separators).
Signs and points are just characters, so "1.5" is before "1.10". Characters are *folded* before
they're compared, which by default means that A to Z count as a to z.

1. The first pieces that differ decide, and a text that runs out is first. Numbers go by value, and
   characters by folded code point. Numbers fall where ASCII has its digits, between "/" and ":", so
   "a.txt" is before "a1.txt", which is before "ab.txt".
2. If all the pieces tie, the first number whose leading zeros differ decides.
3. If that ties too, the original bytes decide, so "A" is just before "a".

The package doesn't know any language's alphabet, so "é" is after "z" unless your fold says
otherwise. Digits beyond ASCII, such as "９", are ordinary characters. It doesn't normalize Unicode
either, so "é" differs from "e" with a combining accent, though they look the same.

## Options
Each call takes an `Options` as its last argument. You can leave it out, or any of its fields, to
get the defaults.

| Option | Value | Effect |
|-|-|-|
| `folding` | `:ascii` (default) | A to Z count as a to z. |
| | `:exact` | Case counts, so "Z" is before "a". |
| | `:custom(f)` | Each character that isn't an ASCII digit counts as `f(character)`. |
| `zeros` | `:first` (default) | 007, 07, 7 |
| | `:last` | 7, 07, 007 |
| | `:ignored` | Zeros have no say, so the original bytes break the tie. |
| `separators` | `:counted` (default) | A space, "-" or "_" is a character like any other. |
| | `:ignored` | They're [skipped](#ignoring-separators), so "AB-20" is a spelling of "AB20". That skips minus signs too, so leave them counted if your texts have signs. |

To fold case beyond ASCII, name a function from Char to Char:

```stet
import text/natural { Options }
import unicode

fn main() {
  options = Options { folding: :custom(unicode.fold_char), zeros: :last }
  var names: List<Text> = ["Été 10", "été 09", "été 9"]
  natural.sort(edit names, options)
  Console.print(names.join(", "))  // été 9, été 09, Été 10
}
```

A custom fold replaces ASCII folding, so one that only maps "É" to "é" leaves "Z" before "a". It's
never given an ASCII digit, and a digit that it returns is ordinary text, which no sort or search
takes for a number. It gives one character for one, so it can't make "Straße" tie with "STRASSE".

## The calls
| Call | What it does |
|-|-|
| `compare(a, b, options)` | Returns `:before`, `:same` or `:after`. Chain comparisons with `.then(next)`. |
| `is_before(a, b, options)` | Says whether `a` comes first. |
| `sort(edit texts, options)` | Sorts a list of Texts in place. It holds a key for each while it runs. |
| `sort_by(edit items, name, options)` | Sorts other items in the same way, by the text that `name` gives for each. |
| `key(text, options)` | Returns a [key](#storing-keys), which is a `List<u8>` that sorts as the text does. |
| `matches(text, search, options)` | Says whether a [search](#searching) finds the text. |
| `bounds(search, options)` | Returns a `low` and a `high` for searching stored keys. |
| `find(texts, search, options)` | Returns the `start` and `end` of the matches in a sorted list of Texts. |

Comparing, matching, and making a key or bounds take time linear in the texts, as long as a custom
fold takes constant time. A text of 100 MB takes a few seconds at most. Either sort takes n log n
time in the list's bytes, and a list of 20 or fewer costs at most twice as much for each text as a
list of 21 like texts.

## Sorting other items
Sort other items with `natural.sort_by(edit files, file => file.name)`. Items with identical names
keep their order. The name is borrowed, so if you have to build one, store it in the item first.

Passing `is_before` to `sort_with` gives the same order and needs no memory for keys, but each
comparison reads its numbers whole, and its runs of ignored separators too. So one number with
millions of digits can stall the sort of a long list, and so can one long run of ignored separators,
even in a text with no digits. The same goes for sorting with `compare`.

## Ignoring separators
People type one part number as "AB-20", "AB 20", "AB_20" or "AB20". With `separators: :ignored`,
every call skips the separators, in a search's own texts too, under any folding and rule for zeros.

```stet
import text/natural { Options }

fn main() {
  options = Options { separators: :ignored }
  var parts: List<Text> = ["AB 20", "ab-9", "AB-100", "AB30", "AB_5"]
  natural.sort(edit parts, options)
  Console.print(parts.join(", "))  // AB_5, ab-9, AB 20, AB30, AB-100

  found = natural.find(parts, :range(:from("AB-9"), :to("AB-30")), options)
  Console.print(parts[found.start..found.end].join(", "))  // ab-9, AB 20, AB30
}
```

- **If your texts have signs, leave separators counted.** A text can't say whether "-" is a sign, so
  it's always a separator. With this option, any spelling of "PSU 12V" finds "PSU -12V", a supply of
  the opposite polarity.
- **An index has to be made again to use this option,** since it changes the keys. A sorted list has
  to be sorted again too.
- The separators are just the space, "-" and "_", anywhere in a text and in runs of any length.
  Points, slashes, tabs and other dashes still count. So do the no-break spaces and hyphens that
  pasted text may have, unless you replace them first.
- **A separator still ends a number,** so "AB-9-1" is before "AB-10". "12-34" is a spelling of
  "12 34", but not of "1234".
- The original bytes still break the last tie, so "AB-20" is before "AB20", and has a key of its
  own. To find them all, search for `:any_spelling`.
- A character is a separator by what it is before folding. A custom fold isn't given an ignored one,
  and one that it returns is ordinary text.

## Searching
A search looks only at pieces, so leading zeros never count, and case and separators count only as
the options say.

| Search | What it finds |
|-|-|
| `:any_spelling(text)` | The texts whose pieces all tie with its pieces. "Ab-010" finds "AB-10". |
| `:starts_with(text)` | The texts whose first pieces tie with all of its pieces. "" finds every text. |
| `:range(lower, upper)` | The texts that both ends admit. |

| End | What it admits |
|-|-|
| `:open` (either) | Every text. |
| `:from(text)` (lower) | Whatever isn't before the text by pieces. |
| `:to(text)` (upper) | Whatever isn't after the text by pieces. |
| `:through(text)` (upper) | Those, and whatever starts with the text, so through "C" includes "C-12". |

**Numbers are whole,** so starts with "AB-1" finds "ab-01" and "AB-1x", but not "AB-10". A name that's
typed only as far as the middle of a number may be missed. The digits after a point are a whole
number too, so [decimals can find the wrong part](#decimals-can-find-the-wrong-part).

```stet
import text/natural

data Row { key: List<u8>, part: Text }

fn main() {
  var parts: List<Text> = ["AB-21", "ab-20", "AB-9", "AB-10-A", "AB-0010"]
  Console.print("{natural.matches("AB-0010", :any_spelling("ab-10"))}")  // true

  // An index. In a database, the filter is: WHERE key >= $low AND key < $high
  index = parts.map(part => Row { key: natural.key(part), part })
  bounds = natural.bounds(:range(:from("AB-10"), :to("AB-20")))
  rows = index.filter(row => bounds.low <= row.key < bounds.high)
  Console.print(rows.map(row => row.part).join(" "))  // ab-20 AB-10-A AB-0010

  // A list, which has to be sorted under the same options.
  natural.sort(edit parts)
  found = natural.find(parts, :starts_with("ab-10"))
  Console.print(parts[found.start..found.end].join(" "))  // AB-0010 AB-10-A
}
```

- Search an index with `bounds`, under the options that made its keys. A range between two keys
  misses other spellings of its ends, since keys also hold the tie-breaks. Both bounds are always
  given, even for open ends, so one query serves every search.
- A search that nothing can match, such as a backward range, isn't an error. Its bounds are equal.
- If `find` has no matches, both positions are the count of texts that are before the search's text
  by pieces. For a range, that's its lower end, or 0 if that's open.
- On an unsorted list, `find` may be wrong, but it still returns a stretch of that list.

### Decimals can find the wrong part
A text can't say whether it holds a decimal or a date, so a point is ordinary text, and the digits
after it are a whole number. No option changes that.

- Any spelling of "2027.1.6" finds "2027.01.06".
- Likewise, any spelling of "C-0.1uF" finds "C-0.01uF" and "C-0.001uF", which are other capacitors.
  It misses "C-0.10uF", which is the same one.
- The range from "M8x1.0" to "M8x1.5" misses "M8x1.25", since 25 is more than 5.

To keep only the matches that are written exactly as asked, compare the texts themselves:

```stet
import text/natural

fn main() {
  var parts: List<Text> = ["C-0.1uF", "C-0.10uF", "C-0.01uF", "C-0.001uF"]
  natural.sort(edit parts)

  wanted = "C-0.1uF"
  found = natural.find(parts, :any_spelling(wanted))
  spellings = parts[found.start..found.end]
  Console.print(spellings.join(" "))  // C-0.001uF C-0.01uF C-0.1uF
  Console.print(spellings.filter(part => part == wanted).join(" "))  // C-0.1uF
}
```

In an index, look for the key that equals `natural.key(wanted, options)`, since only identical texts
share a key. Either way, "C-0.10uF" is still missed, and "c-0.1uf" is dropped too.

## Storing keys
To have a database sort or search in this order, store `natural.key(text)` beside each text. Keys
aren't text, and they contain zero bytes, so keep them in a binary column, such as BLOB or bytea.
Stored keys stay valid in later versions of this package.

Only compare keys that were made with the same options. An `Options` may hold a function, so it
can't be saved as JSON, and you need your own record of which you used. If a custom fold changes, as
`unicode.fold_char` may with a new version of Unicode, make the keys again.

Give a key a column of its own. With `zeros: :ignored`, the key of "0" is the start of the key of
"00", so appending another field could change their order.

A key is usually about twice the size of its text plus three bytes for each number, so "M10" takes
10 bytes. It's at most five times plus one byte. keys.stet describes the encoding.

## What's proved
These hold for all texts and options, as long as you sort, make keys and search with the same
options. Nothing checks that you do.
- `compare` and `is_before` give [the order above](#the-order).
- Where two texts are identical up to a number, the one with the lower value is first.
- The order is total and transitive, and only identical texts are the same.
- Two keys compare just as their texts do.
- A key is at most five times the size of its text, plus one byte.
- `sort` puts the texts in order, and loses or adds none.
- `sort_by` does the same by name, and items with identical names keep their order. It's generic, so
  that's only proved for the items and names that this project gives it, such as the demo's files.
  To have it proved for yours, put a claim on your own function that calls it.
- `matches` finds just what [the tables of searches](#searching) say.
- A range holds every text that sorts between its ends.
- `:starts_with` finds a text from its first characters, as long as the last of them isn't a digit.
- With separators ignored, adding one to a text, anywhere but between two digits, doesn't change
  which searches find it.
- A text's key is within a search's bounds exactly when the text matches. The low is never above the
  high, and they're equal exactly when nothing can match.
- In a sorted list, `find` gives every match and nothing else. If there are none, it gives the place
  where the search's text or lower end would go. Even in an unsorted list, `texts[start..end]` is a
  valid slice.
- The one function that calls a custom fold is never given an ASCII digit.
- No call panics, and every call of `compare`, `is_before`, `sort`, `sort_by`, `key`, `matches`,
  `bounds` and `find` comes to an end.

These suppose that memory doesn't run out, that Stet's standard library keeps its own claims, and
that a custom fold or a `name` returns. One that panics or hangs takes the call with it.

The proofs use the order and the searches as definition.stet states them. laws.stet has the claims
that relate several calls.

## What's only tested
- Comparing, matching, and making keys and bounds take time linear in the texts, if a custom fold
  takes constant time.
- A sort's time grows about in step with its list. One long number or one long run of ignored
  separators doesn't stall `sort` or `sort_by`.
- A short list costs about as much to sort, for each text, as a longer list of like texts.
- `find` looks at a logarithmic number of texts.
- A key's bytes stay the same from one version to the next.
- A custom fold is never given an ignored separator.
- Leaving out the options gives the defaults above, and `.then(next)` only breaks a tie.
- definition.stet describes the same order and searches as this page. The tests check `compare`,
  `key` and the searches against examples and a separate, plain model.

## Working on the package
Run these from this folder. The demo is a longer example, with a file list and an index of parts.

```sh
stet run demo/main.stet
```

A change has to pass both of these checks. While you work, a plain `stet test` is quicker.

```sh
stet prove --thorough
stet test --thorough --scripts
```

tests/ has the ordinary tests, which check answers. test/ has the checks of speed, which are scripts
because they need a real clock, and they only run with `--scripts`.

The benchmark prints the times of large sorts, and of single calls on huge texts. Build it first,
since `stet run` doesn't optimize. It takes about a minute.

```sh
stet build bench/main.stet -o tmp/bench && tmp/bench
```

NOTES.md lists the rules that every change has to keep.
