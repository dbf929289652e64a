// Sort keys. A key has a section for each thing that `compare` looks at, in the same order:
//
// 1. Each piece's rank. After a number's rank come its count of significant digits, and those
//    digits. A zero byte ends the section, and is lower than any rank's first byte.
// 2. Each number's count of leading zeros, unless they're ignored. This only matters when the first
//    sections are identical, and then both keys have as many counts, so it needs no end mark.
// 3. The original text, with all its separators.
//
// People store keys, so a change to these bytes breaks their indexes. tests/key_format.tests pins
// them.

part of natural

const end_of_pieces: u8 = 0

// Returns bytes that sort as `text` does, among keys that were made with the same options. Compare
// keys as unsigned bytes, with a prefix first, as `<`, memcmp and a database's binary column do.
pub fn key(text: Str, options: Options = Options {}) -> List<u8> {
  claim result == key_bytes(text, options)
  claim result.size <= 5 * text.size + 1
  claim terminates

  proof key_size_is_limited(text, options)

  var out = List<u8>()
  out.reserve(2 * text.size + 16)  // Most keys fit in this.
  put_pieces(edit out, text, options)
  if options.zeros != :ignored { put_zeros(edit out, text, options.zeros) }
  out.extend(text)
  out
}

fn put_pieces(edit out: List<u8>, text: Str, options: Options) {
  claim out == old out + pieces_bytes(text, options)
  claim terminates

  var rest = text
  loop {
    invariant out + pieces_bytes(rest, options) == old out + pieces_bytes(text, options)

    skip_ignored(edit rest, options)
    if rest.is_empty() { break }

    if rest[0].is_digit() {
      number = take_number(edit rest)
      put_rank(edit out, number_rank)
      put_count(edit out, number.significant.size)
      out.extend(number.significant)
    } else {
      put_rank(edit out, take_rank(edit rest, options.folding))
    }
  }

  out.push(end_of_pieces)
}

fn put_zeros(edit out: List<u8>, text: Str, zeros: LeadingZeros) {
  proved require zeros != :ignored
  claim out == old out + zeros_bytes(text, zeros)
  claim terminates

  var rest = text
  while rest.bytes.find_in(ascii_digits) is some(at) {
    invariant out + zeros_bytes(rest, zeros) == old out + zeros_bytes(text, zeros)

    proof only_numbers_have_zeros(rest, at, zeros)
    rest = rest[at..]
    count = take_number(edit rest).zeros
    if zeros == :first { put_falling_count(edit out, count) } else { put_count(edit out, count) }
  }

  proof only_numbers_have_zeros(rest, rest.size, zeros)
}

// Writes one to three bytes, the first of which says how many. ASCII takes one.
fn put_rank(edit out: List<u8>, rank: Rank) {
  claim out == old out + rank_bytes(rank)

  code = rank + 1  // This leaves 0 for `end_of_pieces`.
  if code < 0xc0 {
    out.push(u8(code))
  } else if code < 0x2000 {
    out.extend([u8(0xc0 + code / 256), u8(code % 256)])
  } else {
    out.extend([u8(0xe0 + code / 65536), u8(code / 256 % 256), u8(code % 256)])
  }
}

// Writes a 255 for each whole 255 in the count, and then the remainder. That sorts by value and has
// no upper limit, and it's much shorter than the digits that it counts.
fn put_count(edit out: List<u8>, count: Size) {
  claim out == old out + count_bytes(count)

  out.grow_by(count / 255, 255)
  out.push(u8(count % 255))
}

// Writes the same bytes inverted, so that a higher count sorts first.
fn put_falling_count(edit out: List<u8>, count: Size) {
  claim out == old out + falling_count_bytes(count)

  out.grow_by(count / 255, 0)
  out.push(u8(255 - count % 255))
}
