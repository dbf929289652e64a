import natural { LeadingZeros, Options, Search, Stretch }
import sim
import tasks
import unicode
import ./helpers { all_chars, all_options, expect_finds, expect_finds_at }

const stock: List<Text> = [
  "AB-9", "AB-0010", "AB-10", "ab-10", "AB-10-A", "AB-15", "AB-020", "AB-20", "ab-20", "AB-20-A",
  "AB-21", "AB-100", "ABC-1",
]

test "any spelling finds the texts whose pieces all tie" {
  expect_finds_at(:any_spelling("Ab-010"), stock, 1, 4)
  expect_finds_at(:any_spelling("AB-16"), stock, 6, 6)
}

test "the rule for zeros plays no part" {
  options = Options { zeros: each(LeadingZeros.all) }
  expect_finds(:any_spelling("Ab-010"), stock[1..4], stock[..1] + stock[4..], options)
}

test "case counts as the folding says" {
  options = Options { folding: :exact }
  expect_finds(:any_spelling("AB-010"), stock[1..3], stock[..1] + stock[3..], options)
}

test "a range holds every spelling of both its ends" {
  expect_finds_at(:range(:from("AB-10"), :to("AB-20")), stock, 1, 9)
}

test "a range through a text also holds what starts with it" {
  expect_finds_at(:range(:from("AB-10"), :through("AB-20")), stock, 1, 10)
  expect_finds(:range(:from("A"), :through("C")), ["a", "B-7", "C", "C-12"], ["9", "D"])
  expect_finds(:range(:from("A"), :to("C")), ["a", "B-7", "c"], ["9", "C-12", "D"])
}

test "starts with takes numbers whole" {
  expect_finds_at(:starts_with("ab-10"), stock, 1, 5)
  expect_finds_at(:starts_with("ab-"), stock, 0, 12)
  expect_finds_at(:starts_with("ab-1"), stock, 0, 0)
  expect_finds(:starts_with("AB-1"), ["ab-01", "AB-1x"], ["AB-10", "AB-"])
}

test "zeros at the end of a start are the number 0, and not the start of another" {
  expect_finds(:starts_with("IMG_00"), ["IMG_0.jpg"], ["IMG_0012.jpg"])
  expect_finds(:starts_with("img_12"), ["IMG_0012.jpg"], ["IMG_0.jpg"])
}

test "every text starts with the empty text, which has no other spelling" {
  expect_finds_at(:starts_with(""), stock, 0, 13)
  expect_finds_at(:any_spelling(""), stock, 0, 0)
  expect_finds(:any_spelling(""), [""], ["\0", "0", " ", "\u{10ffff}"])
}

test "either end of a range may be open" {
  expect_finds_at(:range(:from("ab-21"), :open), stock, 10, 13)
  expect_finds_at(:range(:open, :to("AB-10")), stock, 0, 4)
  expect_finds_at(:range(:open, :open), stock, 0, 13)
  expect_finds(:range(:open, :open), ["", "\u{10ffff}"], [], each(all_options()))
}

test "a range to the empty text holds its spellings, and one through it holds every text" {
  ignoring = Options { separators: :ignored }
  expect_finds(:range(:open, :to("")), [""], ["-", "a"])
  expect_finds(:range(:open, :to("")), ["", "-"], ["a"], ignoring)
  expect_finds(:range(:open, :through("")), ["", "-", "a"], [], each(Options {}, ignoring))
}

test "a backward range finds nothing" {
  expect_finds_at(:range(:from("AB-20"), :to("AB-10")), stock, 6, 6)
  expect_finds_at(:range(:from("AB-20-A"), :to("AB-20")), stock, 9, 9)
}

test "a backward range has equal bounds" {
  bounds = natural.bounds(
    each(
      Search.range(:from("AB-20"), :to("AB-10")),
      :range(:from("AB-20-A"), :to("AB-20")),
      :range(:from("AB-20\0"), :to("AB-20")),
      :range(:from("AB-21"), :through("AB-20")),
    )
  )

  expect bounds.low == bounds.high
}

test "a range through the start of its lower end isn't backward" {
  expect_finds_at(:range(:from("AB-20-A"), :through("AB-20")), stock, 9, 10)
}

test "the digits after a point are a whole number, in a decimal as in a date" {
  options = Options { zeros: each(LeadingZeros.all) }
  expect_finds(
    :any_spelling("C-0.1uF"),
    ["C-0.1uF", "C-0.01uF", "C-0.001uF"],
    ["C-0.10uF"],
    options,
  )
  expect_finds(:any_spelling("2027.1.6"), ["2027.01.06"], [], options)
  expect_finds(:range(:from("M8x1.0"), :to("M8x1.5")), ["M8x1.0", "M8x1.5"], ["M8x1.25"], options)
}

test "the README's way to keep only the matches that are written exactly as asked" {
  options = Options { zeros: each(LeadingZeros.all) }
  var parts: List<Text> = ["C-0.1uF", "C-0.10uF", "C-0.01uF", "C-0.001uF"]
  natural.sort(edit parts, options)

  wanted = "C-0.1uF"
  found = natural.find(parts, :any_spelling(wanted), options)
  expect parts[found.start..found.end].filter(part => part == wanted) == ["C-0.1uF"]
  expect parts.filter(part => natural.key(part, options) == natural.key(wanted, options))
    == ["C-0.1uF"]
}

test "a custom fold reaches beyond ASCII" {
  options = Options { folding: :custom(unicode.fold_char) }
  expect_finds(:starts_with("ÉTÉ 9"), ["été 09.jpg"], ["été 90.jpg"], options)
  expect_finds(:starts_with("ÉTÉ 9"), [], ["été 09.jpg", "été 90.jpg"])
}

test "a fold gives one character for one, so it joins no accent and splits no letter" {
  options = Options { folding: :custom(unicode.fold_char) }
  expect_finds(:any_spelling("\u{e9}t\u{e9}"), ["\u{c9}T\u{c9}"], ["e\u{301}te\u{301}"], options)
  expect_finds(:any_spelling("Straße 1"), ["straße 01"], ["STRASSE 1"], options)
}

fn x_to_one(char: Char) -> Char {
  if char == 'x' { '1' } else { char }
}

test "a digit that a fold returns is ordinary text" {
  expect_finds(:starts_with("ax"), ["ax5"], ["a1"], Options { folding: :custom(x_to_one) })
}

test "a custom fold replaces ASCII folding" {
  expect_finds(:any_spelling("a"), ["a"], ["A"], Options { folding: :custom(x_to_one) })
}

test "the lowest and highest characters continue a text" {
  expect_finds(:starts_with("a"), ["A\0", "A\u{10ffff}"], ["b"])
  expect_finds(:any_spelling("a"), ["A"], ["A\0", "A\u{10ffff}", "b"])
}

test "a number is whole where its count of digits takes another byte" {
  nines = "9".repeat(255)
  expect_finds(:starts_with(nines), ["0{nines}x"], ["9".repeat(254), "9".repeat(256)])
}

test "starts with holds every character that can follow, and any spelling holds none" {
  options = Options { folding: :exact }
  family = natural.bounds(:starts_with("/"), options)
  spellings = natural.bounds(:any_spelling("/"), options)
  for char in all_chars() {
    expect spellings.high <= natural.key("/{char}", options) < family.high
  }
}

test "in part of a list, find counts from the start of that part" {
  texts: List<Text> = ["a", "p09", "p9", "p9", "p10"]
  expect_finds_at(:any_spelling("P9"), texts, 1, 4)
  expect_finds_at(:any_spelling("P9"), texts[2..], 0, 2)
}

test "a range is found among a million texts" {
  texts = List.filled_by(1_000_000, i => "p{i}")
  search = Search.range(:from("P0500000"), :to("P500009"))
  expect natural.find(texts, search) == Stretch { start: 500_000, end: 500_010 }
}

fn trip_on_mine(char: Char) -> Char {
  if char == '*' { panic("a mine was read") } else { char }
}

// Says whether `find` looks at one position in a list, by putting a mine there.
fn looks_at(at: Size, size: Size, search: Search) -> Bool {
  texts = List.filled_by(size, i => if i == at { "*" } else { "p{i}" })
  options = Options { folding: :custom(trip_on_mine) }
  _ = tasks.isolated(() => natural.find(texts, search, options)) catch _ { return true }
  false
}

test "find looks at a logarithmic number of texts, however many match" {
  sim.allow_panics(18)
  search = each(
    Search.any_spelling("p0"),
    :any_spelling("q"),
    :starts_with("p"),
    :range(:from("p50"), :to("p200")),
  )

  // Each of the two positions takes at most nine looks among 256 texts.
  looks = List.filled_by(256, at => looks_at(at, 256, search)).count(looked => looked)
  expect 1 <= looks <= 18
}
