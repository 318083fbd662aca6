// Facts about decimal digits, for the proofs in notation.stet.
part of notation

proof fn digits_join(high: [u8], low: [u8]) {
  claim value_of_digits(high + low, 10)
    == value_of_digits(high, 10) * power(10, low.size) + value_of_digits(low, 10)
}

proof fn trailing_zeros_are_spare(
  whole: [u8],
  fraction: [u8],
  kept: Int,
  numerator: Int,
  denominator: Int,
) {
  require 0 <= kept <= fraction.size, every at in kept..fraction.size { fraction[at] == '0' }
  claim is_quotient(whole, fraction, numerator, denominator)
    == is_quotient(whole, fraction[..kept], numerator, denominator)
  decreases fraction.size

  if kept < fraction.size {
    trailing_zeros_are_spare(whole, fraction[..fraction.size - 1], kept, numerator, denominator)
  }
}

// If n * 2^bits is a multiple of a higher power of ten, then n ends in a zero.
proof fn ends_in_zero(n: Int, bits: Int, multiple: Int, places: Int) {
  require 0 <= bits < places, n * power(2, bits) == multiple * power(10, places)
  claim n % 10 == 0
  decreases bits

  if bits > 0 { ends_in_zero(n, bits - 1, multiple * 5, places - 1) }
}

proof fn quotient_is_short(whole: [u8], fraction: [u8], numerator: Int, bits: Int) {
  require bits >= 0, is_quotient(whole, fraction, numerator, power(2, bits))
  require fraction.size == 0 or '1' <= fraction[fraction.size - 1] <= '9'
  claim value_of_digits(whole, 10) <= numerator
  claim fraction.size <= bits

  if fraction.size > bits {
    ends_in_zero(
      value_of_digits(whole, 10) * power(10, fraction.size) + value_of_digits(fraction, 10),
      bits,
      numerator,
      fraction.size,
    )
  }
}

proof fn divides_exactly(n: Int, divisor: Int, quotient: Int) {
  require divisor > 0, n == quotient * divisor
  claim n / divisor == quotient and n % divisor == 0
}

proof fn leading_zeros_are_spare(count: Int, digits: [u8]) {
  claim value_of_digits(repeated_byte('0', count) + digits, 10) == value_of_digits(digits, 10)
}

// A decimal for a / p is one for b / q too, if they're the same number.
proof fn same_fraction(text: [u8], a: Int, p: Int, b: Int, q: Int) {
  require p > 0, a * q == b * p, is_decimal_of(text, a, p)
  claim is_decimal_of(text, b, q)

  // The text's own fraction equals a / p, which equals b / q.
  prove numerator_of(text) * p == a * denominator_of(text)

  // Equality of fractions is transitive.
  fixed.cross_multiply(numerator_of(text), denominator_of(text), a, p, b, q)
}

proof fn power_of_ten(n: Int) {
  require n >= 0
  claim power(10, n) == power(2, n) * power(5, n)
  decreases n

  if n > 0 { power_of_ten(n - 1) }
}

proof fn times_fives(text: [u8], units: Int, bits: Int, places: Int) {
  require bits >= 0, places >= 0
  require is_decimal_of(text, units * power(5, bits), power(10, bits + places))
  claim is_decimal_of(text, units, power(2, bits) * power(10, places))

  big.exponents_add(10, bits, places)
  power_of_ten(bits)
  same_fraction(
    text,
    units * power(5, bits),
    power(10, bits + places),
    units,
    power(2, bits) * power(10, places),
  )
}

// So in LOW..HIGH, the first two points in a row are those after LOW.
pub proof fn dots_follow(numeral: Numeral) {
  claim numeral.size > 0
  claim every at in 0..numeral.size {
    if numeral[at] == '.' { at + 1 < numeral.size and numeral[at + 1] != '.' }
  }
}
