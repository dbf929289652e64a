// The bytes of a key are a stored format. The proofs hold for any encoding that keeps the order, so
// only these tests notice a change. If one fails, keys that users have stored no longer sort with
// new ones: mend the code, and not the expected bytes.
import codec
import natural { Folding, LeadingZeros, Options }
import sha256 { Sha256 }
import ./helpers { all_chars, all_texts, unruly_fold }

// The arguments in hex are the key's first two sections.
fn expect_key(text: Str, options: Options, pieces_hex: Str, zeros_hex: Str) {
  expect codec.hex(natural.key(text, options)) == "{pieces_hex}00{zeros_hex}{codec.hex(text)}"
}

test "the encoding of keys doesn't change" {
  expect codec.hex(natural.key("")) == "00"
  expect codec.hex(natural.key("A-007")) == "632e310137" + "00" + "fd" + "412d303037"
  expect codec.hex(natural.key("A0", Options { folding: :exact, zeros: :last }))
    == "433100" + "00" + "01" + "4130"
  expect codec.hex(natural.key("01", Options { zeros: :ignored })) == "310131" + "00" + "3031"
  expect codec.hex(natural.key("é中")) == "c0ebe04e2f" + "00" + "c3a9e4b8ad"
  expect natural.key("9".repeat(511)).starts_with([0x31, 255, 255, 1, '9'])
}

test "a character's bytes are fixed on both sides of each change in width" {
  (text, rank_hex) = each(
    ("\0", "01"),
    ("/", "30"),  // Numbers fall between this and the next.
    (":", "3c"),
    ("\u{bd}", "bf"),
    ("\u{be}", "c0c0"),
    ("ა", "d0d2"),  // Georgian
    ("ệ", "dec9"),  // Vietnamese
    ("\u{1ffd}", "dfff"),
    ("\u{1ffe}", "e02000"),
    ("\u{fffd}", "e0ffff"),
    ("\u{fffe}", "e10000"),
    ("\u{10ffff}", "f10001"),
  )

  expect_key(text, Options {}, rank_hex, "")
}

test "a count's bytes are fixed on both sides of each change in width" {
  (count, rising_hex, falling_hex) = each(
    (0, "00", "ff"),
    (1, "01", "fe"),
    (254, "fe", "01"),
    (255, "ff00", "00ff"),
    (256, "ff01", "00fe"),
    (509, "fffe", "0001"),
    (510, "ffff00", "0000ff"),
    (65_536, "ff".repeat(257) + "01", "00".repeat(257) + "fe"),
  )

  padded = "0".repeat(count) + "7"
  expect_key(padded, Options { zeros: :first }, "310137", falling_hex)
  expect_key(padded, Options { zeros: :last }, "310137", rising_hex)
  expect_key(padded, Options { zeros: :ignored }, "310137", "")

  long = "0" + "7".repeat(count)
  expect_key(long, Options { zeros: :last }, "31" + rising_hex + "37".repeat(count), "01")
}

test "each number has its own count of zeros, in order" {
  pieces_hex = "310131" + "2f" + "3100" + "2f" + "31023230"
  expect_key("01.000.20", Options { zeros: :first }, pieces_hex, "fe" + "fc" + "ff")
  expect_key("01.000.20", Options { zeros: :last }, pieces_hex, "01" + "03" + "00")
}

test "with zeros ignored, one key can be the start of another" {
  options = Options { zeros: :ignored }
  expect codec.hex(natural.key("0", options)) == "31000030"
  expect codec.hex(natural.key("00", options)) == "3100003030"
}

// This uses a fold of our own, since Unicode's may change.
test "a custom fold's characters take the place of the text's, in the first section only" {
  options = Options { folding: :custom(unruly_fold) }
  expect_key("B", options, "44", "")  // A to Z aren't folded as well.
  expect_key("A", options, "01", "")
  expect_key("é", options, "63", "")       // It's folded once, to an a, which is narrower.
  expect_key("\0", options, "f10001", "")  // This one gets wider.

  // These fold to the digits 0 and 1, which are neither part of the number nor counted as zeros.
  expect_key("a07１", options, "32" + "310137" + "33", "fe")
}

test "ignored separators are only in a key's last section" {
  options = Options { separators: :ignored }
  expect_key(" A-_007 ", options, "63" + "310137", "fd")
  expect_key("1-02", options, "310131" + "310132", "ff" + "fe")
  expect_key("- _", options, "", "")
}

// The tests below cover far more keys than could be written out, so that a change can't fall
// between two of the examples above.

// The start of a hash of all the texts' keys.
fn fingerprint(texts: [Text], options: Options) -> Text {
  var hash = Sha256.new()
  for text in texts {
    key = natural.key(text, options)
    hash.add(u32(key.size).be_bytes())
    hash.add(key)
  }

  codec.hex(hash.digest()[..8])
}

test "no character's key changes" {
  set_time_limit(120s)
  texts = all_chars().map(char => "{char}")
  expect fingerprint(texts, Options { folding: :exact }) == "2cb913c6d5110172"
  expect fingerprint(texts, Options { folding: :ascii }) == "159a7fa57197b205"
}

test "no key changes for any count of digits or zeros up to 1,100" {
  var texts = List<Text>()
  for count in 1..=1100 {
    (zeros, sevens) = ("0".repeat(count), "7".repeat(count))
    texts.extend([sevens, zeros, zeros + sevens])
  }

  expect fingerprint(texts, Options { zeros: :first }) == "aed359db955ec525"
  expect fingerprint(texts, Options { zeros: :last }) == "4a5b98620bc0d911"
  expect fingerprint(texts, Options { zeros: :ignored }) == "f4166de2263db9c8"
}

fn short_texts_fingerprint(folding: Folding, zeros: LeadingZeros) -> Text {
  fingerprint(all_texts("019.aA\0é１", 4), Options { folding, zeros })
}

test short_texts_fingerprint {
  :exact, :first                 => "c6ee9e52a6d67302"
  :exact, :last                  => "400eac40c5fee78a"
  :exact, :ignored               => "d16dca06cf5c9211"
  :ascii, :first                 => "f5c4ca90ef7f8432"
  :ascii, :last                  => "c623fa2aaf431edf"
  :ascii, :ignored               => "03286ab63351672d"
  :custom(unruly_fold), :first   => "cb5bf9b4c3d94f75"
  :custom(unruly_fold), :last    => "e89b0e6731d6fc5d"
  :custom(unruly_fold), :ignored => "55efc2e620dd37b6"
}

fn separated_texts_fingerprint(options: Options) -> Text {
  fingerprint(all_texts("01aA -_", 4), options)
}

test separated_texts_fingerprint {
  Options {}                                => "7ae200e1bc081079"
  Options { folding: :exact, zeros: :last } => "39d34c9e04f5efef"
  Options { folding: :custom(unruly_fold), zeros: :ignored } => "683604d21889f956"
}
