import natural { LeadingZeros, Options }
import ./helpers { all_chars, expect_ascending, expect_finds, expect_finds_at }

const ignoring = Options { separators: :ignored }

const stock: List<Text> = ["AB_5", "ab-9", "AB 20", "AB30", "AB-100"]

test "with separators ignored, what follows them decides" {
  expect_ascending(stock, ignoring)
  expect_ascending(["Dean", "de-la-Cruz", "Devon", "De Witt"], ignoring)
}

test "a search ignores the separators in its own texts too" {
  expect_finds_at(:range(:from("AB-9"), :to("AB-30")), stock, 1, 4, ignoring)
  expect_finds_at(:any_spelling("ab20"), stock, 2, 3, ignoring)
  expect_finds_at(:starts_with("a b"), stock, 0, 5, ignoring)
  expect_finds_at(:any_spelling("A-B 031"), stock, 4, 4, ignoring)
  expect_finds_at(:range(:from("_ab 9_"), :through("a-b-")), stock, 1, 5, ignoring)
}

test "separators are ignored at either end, and in runs" {
  expect_finds(:any_spelling("AB10"), ["  ab -_ 010 ", "-A-B10_"], [], ignoring)
}

test "points, slashes, tabs and other dashes still count" {
  expect_finds(:any_spelling("AB10"), [], ["AB.10", "AB/10", "AB\t10", "AB\u{2013}10"], ignoring)
}

test "a path is one text, and its folders get no special place" {
  expect_ascending(["docs", "docs-old/a.txt", "docs.txt", "docs/a.txt", "docs2/a.txt"])
  expect_ascending(["docs", "docs.txt", "docs/a.txt", "docs2/a.txt", "docs-old/a.txt"], ignoring)
}

test "a minus sign is a separator, so it only counts while they do" {
  expect_finds(:any_spelling("PSU 12V"), ["PSU 12V", "PSU -12V"], [], ignoring)
  expect_finds(:any_spelling("PSU 12V"), ["PSU 12V"], ["PSU -12V"])
}

test "just three characters are separators" {
  var separators = ""
  for char in all_chars() {
    if natural.matches("{char}", :any_spelling(""), ignoring) { separators.push_char(char) }
  }

  expect separators == " -_"
}

test "starts with still takes numbers whole" {
  expect_finds(:starts_with("AB-1"), ["ab1x"], ["AB10"], ignoring)
}

test "a text of separators alone is a spelling of the empty text" {
  expect_finds(:starts_with("-"), ["", "a"], [], ignoring)
  expect_finds(:any_spelling("- _"), [""], ["a"], ignoring)
  expect_ascending(["", "__", "!"], ignoring)
  expect_ascending(["!", "__"])
}

test "case can count while separators don't" {
  expect_finds(:any_spelling("ab10"), ["ab-10"], ["AB-10"], Options { ..ignoring, folding: :exact })
}

fn make_and_hide_separators(char: Char) -> Char {
  match char {
    '.' => '-'
    '_' => 'x'
    else => char
  }
}

test "a character is a separator by what it is before folding" {
  options = Options { ..ignoring, folding: :custom(make_and_hide_separators) }
  expect_finds(:any_spelling("ab"), ["a_b"], ["a.b"], options)
  expect_finds(:any_spelling("axb"), [], ["a_b"], options)
}

fn trip_on_separator(char: Char) -> Char {
  if char is ' ' | '-' | '_' { panic("a fold is never given an ignored separator") } else { char }
}

test "a custom fold isn't given an ignored separator" {
  options = Options { ..ignoring, folding: :custom(trip_on_separator) }
  expect_ascending(["-", " a_", "a-b"], options)
  expect_finds(:starts_with("_a "), ["a-b"], ["-"], options)
}

test "leading zeros decide before separators do" {
  expect_ascending(["A_007", "A 07", "A-7"], Options { ..ignoring, zeros: :first })
  expect_ascending(["A-7", "A 07", "A_007"], Options { ..ignoring, zeros: :last })
  expect_ascending(["A 07", "A-7", "A_007"], Options { ..ignoring, zeros: :ignored })
}

test "a run of separators can be of any length" {
  expect_ascending(["a1", "a{"_".repeat(1_000_000)}2", "a10"], ignoring)
}

test "the original bytes break a tie between separators, so only identical texts are the same" {
  options = Options { ..ignoring, zeros: each(LeadingZeros.all) }
  expect_ascending(["AB 20", "AB-20", "AB20", "AB20-", "AB_20", "ab 20"], options)
}

test "a separator between digits still ends a number, so numbers still sort by value" {
  expect_ascending(["AB9", "AB-9-1", "AB 10", "AB91"], ignoring)
  expect_ascending(["1-9", "1 10", "2_1", "10-0"], ignoring)
  expect_ascending(["1-02", "1 2", "1_3"], ignoring)
  expect_finds(:any_spelling("1-2"), ["1 2", "01_-_02 "], ["12", "1.2"], ignoring)
  expect_finds(:starts_with("AB-1-"), ["AB-1-2", "ab1"], ["AB12"], ignoring)
  expect_finds(:any_spelling("AB1234"), ["AB-1234"], ["AB-12-34"], ignoring)
  expect_finds(:any_spelling("AB 12_34"), ["AB-12-34"], ["AB-1234"], ignoring)
}
