import natural { LeadingZeros, Options }
import ./helpers { all_chars, all_options, expect_ascending, unruly_fold }

const sizes_around_a_new_byte = [1, 2, 254, 255, 256, 509, 510, 511, 65_535, 65_536]

test "keys keep their order where a count of digits takes another byte" {
  var texts = List<Text>()
  for size in sizes_around_a_new_byte {
    texts.push("1" + "0".repeat(size - 1) + "z")
    texts.push("9".repeat(size) + "a")
  }

  expect_ascending(texts)
}

test "keys keep their order where a count of zeros takes another byte" {
  rising = sizes_around_a_new_byte.map(size => "0".repeat(size) + "7-07")
  expect_ascending(rising, Options { zeros: :last })
  expect_ascending(rising.reversed(), Options { zeros: :first })
}

test "every character's key is above the one before, whatever follows that" {
  options = Options { folding: :exact }
  var previous = natural.key("", options)
  for char in all_chars() {
    expect previous < natural.key("{char}", options)
    previous = natural.key("{char}\u{10ffff}", options)
  }
}

test "a key is at most five times its text, plus a byte" (text: Text) {
  for options in all_options() { expect natural.key(text, options).size <= 5 * text.size + 1 }
}

test "a lone digit reaches the limit on a key's size" {
  options = Options { zeros: each(LeadingZeros.first, :last) }
  text = "{each(1..=9)}"
  expect natural.key(text, options).size == 5 * text.size + 1
}

// Numbers need something between them, and a fold can make that one byte take three.
test "a long text can come close to the limit on a key's size" {
  text = "1\0".repeat(500)
  expect natural.key(text, Options { folding: :custom(unruly_fold) }).size == 4501
}
