// Lemmas for the claims in numbers.stet.
part of numbers

proof fn digits_join(high: [u8], low: [u8]) {
  claim value_of_digits(high + low, 10)
    == value_of_digits(high, 10) * 10.power(low.size) + value_of_digits(low, 10)
  decreases low.size

  if low.size > 0 { digits_join(high, low[..low.size - 1]) }
}

proof fn zeros_are_zero(zeros: [u8]) {
  require every digit in zeros { digit == '0' }
  claim value_of_digits(zeros, 10) == 0
}

// Filling a fraction up to six places, and leaving out the point, gives a count of millionths.
proof fn padded_digits(whole: [u8], fraction: [u8]) {
  require whole.size > 0, 1 <= fraction.size <= 6

  spec digits = whole + fraction.pad_end(6, '0')
  claim is_digits(digits) == (is_digits(whole) and is_digits(fraction))
  claim if is_digits(fraction) {
    value_of_digits(digits, 10)
      == value_of_digits(whole, 10) * 1_000_000
        + value_of_digits(fraction, 10) * 10.power(6 - fraction.size)
  }

  if is_digits(fraction) {
    zeros = repeated_byte('0', 6 - fraction.size)
    prove fraction.char_count() == fraction.size
    zeros_are_zero(zeros)
    digits_join(whole, fraction + zeros)
  }
}
