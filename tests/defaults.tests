// Each call has its own default, and the proofs are only about the options that it ends up with. So
// these tests make the calls themselves, since the helpers always pass options.
import natural { Options, Search, Stretch }
import ./helpers { expect_ascending }

const defaults = Options { folding: :ascii, zeros: :first, separators: :counted }

// A sorted list, and a search that finds `ascending[start..end]`. Other options would change one of
// these answers.
data Case { ascending: List<Text>, search: Search, start: Size, end: Size }

const cases: List<Case> = [
  Case {
    ascending: ["00", "0", "a", "B", "c01", "C1", "É2", "é1"],
    search: :any_spelling("c1"),
    start: 4,
    end: 6,
  },
  Case { ascending: ["aÉ", "Aé"], search: :any_spelling("aé"), start: 1, end: 2 },
  Case {
    ascending: ["AB 20", "ab-9", "AB-100", "AB30", "AB_5"],
    search: :range(:from("AB-9"), :to("AB-30")),
    start: 1,
    end: 2,
  },
]

test "by default, ASCII alone is folded, leading zeros are first and separators count" {
  expect_ascending(each(cases).ascending, each(Options {}, defaults))
}

test "with no options, comparisons and keys use the defaults" {
  ascending = each(cases).ascending
  for i in 1..ascending.size {
    (a, b) = (ascending[i - 1], ascending[i])
    expect (a, b, natural.compare(a, b)) == (a, b, :before)
    expect natural.is_before(a, b)
    expect natural.key(a) < natural.key(b)
  }
}

test "with no options, sorts use the defaults" {
  ascending = each(cases).ascending
  var sorted = ascending.reversed()
  natural.sort(edit sorted)
  expect sorted == ascending

  sorted.reverse()
  natural.sort_by(edit sorted, text => text)
  expect sorted == ascending
}

test "with no options, searches use the defaults" {
  Case { ascending, search, start, end } = each(cases)
  expect natural.find(ascending, search) == Stretch { start, end }

  bounds = natural.bounds(search)
  expect bounds == natural.bounds(search, defaults)
  for i, text in ascending {
    is_match = start <= i < end
    expect natural.matches(text, search) == is_match
    expect (bounds.low <= natural.key(text) < bounds.high) == is_match

    alone = natural.find([text], search)
    expect (alone.start < alone.end) == is_match
  }
}
