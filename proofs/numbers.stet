// Why comparing significant digits, by their count and then as bytes, is comparing values.

part of natural

spec fn significant_digits(text: [u8]) -> [u8] { text[zero_count(text)..digit_count(text)] }

spec fn digits_order(a: [u8], b: [u8]) -> Comparison {
  decide(int_order(a.size, b.size), byte_order(a, b))
}

spec fn is_significant(digits: [u8]) -> Bool {
  (every digit in digits { '0' <= digit <= '9' }) and (digits.size == 0 or digits[0] != '0')
}

proof fn significant_digits_decide(a: [u8], b: [u8]) {
  claim digits_order(significant_digits(a), significant_digits(b))
    == int_order(first_value(a), first_value(b))

  zeros_add_nothing(a[..digit_count(a)], zero_count(a))
  zeros_add_nothing(b[..digit_count(b)], zero_count(b))
  digits_order_is_by_value(significant_digits(a), significant_digits(b))
}

proof fn zeros_add_nothing(digits: [u8], zeros: Int) {
  require 0 <= zeros <= digits.size, every i in 0..zeros { digits[i] == '0' }
  decreases digits.size
  claim value_of_digits(digits, 10) == value_of_digits(digits[zeros..], 10)

  if digits.size > 0 {
    zeros_add_nothing(digits[..digits.size - 1], min(zeros, digits.size - 1))
  }
}

proof fn digits_order_is_by_value(a: [u8], b: [u8]) {
  require is_significant(a), is_significant(b)
  decreases a.size + b.size
  claim digits_order(a, b) == int_order(value_of_digits(a, 10), value_of_digits(b, 10))

  (a_end, b_end) = (max(a.size - 1, 0), max(b.size - 1, 0))
  if a.size + b.size > 0 { digits_order_is_by_value(a[..a_end], b[..b_end]) }
  if a.size == b.size and a.size > 0 {
    same_size_starts_decide(a[..a_end], b[..b_end], [a[a_end]], [b[b_end]])
  }
}

proof fn same_size_starts_decide(a: [u8], b: [u8], a_rest: [u8], b_rest: [u8]) {
  require a.size == b.size
  claim byte_order(a + a_rest, b + b_rest) == decide(byte_order(a, b), byte_order(a_rest, b_rest))
}
