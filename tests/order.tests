import natural { Comparison, LeadingZeros, Options }
import unicode
import ./helpers { expect_ascending, unruly_fold }

test "numbers sort by value" {
  expect_ascending(["page1", "page2", "page9", "page10", "page11", "page100"])
  expect_ascending(["1-9", "1-10", "2-1", "10-0"])
}

test "a number can be of any length" {
  expect_ascending(["9", "18446744073709551615", "18446744073709551616", "100000000000000000000"])

  nines = "9".repeat(5000)
  expect_ascending(["x{nines}", "x1{nines}8", "x1{nines}9", "x2{nines}0", "x10{nines}0"])
}

test "texts may first differ in the middle of a number or a character" {
  expect_ascending(["x19", "x19y", "x100", "x109", "x1000"])
  expect_ascending(["xè2", "xé1"], Options { folding: :exact })
}

test "signs and decimal points are ordinary text" {
  expect_ascending(["+5", "-1", "-2", "-10", "0"])
  expect_ascending(["1.5", "1.9", "1.10", "1.25"])
}

test "numbers fall where ASCII has its digits" {
  expect_ascending(["a", "a\0", "a 9", "a.txt", "a/", "a0", "a99", "a:", "a_", "aa", "aé"])
}

test "digits beyond ASCII are ordinary text" { expect_ascending(["99", "１", "１０", "９"]) }

test "the empty text comes first" { expect_ascending(["", "\0", " ", "0", "a"]) }

test "leading zeros don't outweigh a value, or anything after it" {
  options = Options { zeros: each(LeadingZeros.all) }
  expect_ascending(["1", "002", "03", "10"], options)
  expect_ascending(["v1", "v01a", "v1b", "v001c"], options)
}

test "leading zeros come first by default" {
  expect_ascending(["000", "00", "0", "007", "07", "7", "08"])
}

test "leading zeros can come last" {
  expect_ascending(["0", "00", "000", "7", "07", "007", "8"], Options { zeros: :last })
}

test "ignored zeros leave the tie to the original bytes" {
  expect_ascending(["0", "00", "000", "007", "07", "7"], Options { zeros: :ignored })
}

test "the first number whose zeros differ decides" {
  expect_ascending(["01-001", "01-1", "1-0001", "1-1"], Options { zeros: :first })
  expect_ascending(["1-1", "1-0001", "01-1", "01-001"], Options { zeros: :last })
}

test "ASCII case is folded by default, and the original bytes break the tie" {
  expect_ascending(["_", "A", "a", "a2", "A10", "B", "b", "Z", "É2", "é1"])
}

test "case can count" {
  expect_ascending(["A", "A10", "B", "Z", "_", "a", "a2", "b"], Options { folding: :exact })
}

test "leading zeros decide before case does" {
  expect_ascending(["A01", "a01", "A1", "a1"], Options { zeros: :first })
  expect_ascending(["A1", "a1", "A01", "a01"], Options { zeros: :last })
  expect_ascending(["A01", "A1", "a01", "a1"], Options { zeros: :ignored })
}

test "a custom fold reaches beyond ASCII" {
  options = Options { folding: :custom(unicode.fold_char) }
  expect_ascending(["é1", "É2", "é2", "É10", "том9", "Том10"], options)

  // The Kelvin sign takes three bytes, and folds to a k, which takes one.
  expect_ascending(["k1", "K2", "k2", "\u{212a}2", "k3", "l"], options)
}

test "a digit that a fold returns is ordinary text" {
  expect_ascending(["/", "0", "1１", "11", "999", "a", "１", ":"], Options {
    folding: :custom(unruly_fold),
  })
}

test "in a chain, the next comparison only breaks a tie" {
  next = each(Comparison.all)
  expect Comparison.before.then(next) == :before
  expect Comparison.after.then(next) == :after
  expect Comparison.same.then(next) == next
}
