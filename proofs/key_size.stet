// Why a key is at most five times its text, plus a byte. Each piece adds at most four bytes to the
// first two sections for each byte of its own, and the third section is the text.

part of natural

proof fn key_size_is_limited(text: [u8], options: Options) {
  decreases text.size
  claim key_bytes(text, options).size <= 5 * text.size + 1

  rest = after_ignored(text, options)
  if rest.size > 0 { key_size_is_limited(after_piece(rest), options) }
}
