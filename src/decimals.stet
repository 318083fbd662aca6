// Exact decimals as text, for Q values and numerals alike.
part of notation

// ## What a decimal means, for claims

spec fn are_digits(text: [u8], radix: Int) -> Bool {
  text.size > 0 and every byte in text { digit_of(byte) < radix }
}

// WHOLE.FRACTION is exactly numerator / denominator. The two are cross-multiplied, so nothing
// rounds.
spec fn is_quotient(whole: [u8], fraction: [u8], numerator: Int, denominator: Int) -> Bool {
  scale = power(10, fraction.size)
  (value_of_digits(whole, 10) * scale + value_of_digits(fraction, 10)) * denominator
    == numerator * scale
}

spec fn is_unsigned_decimal_of(text: [u8], numerator: Int, denominator: Int) -> Bool {
  (whole, after_point) = text.cut('.')
  are_digits(whole, 10) and match after_point {
    some(fraction) =>
      are_digits(fraction, 10) and is_quotient(whole, fraction, numerator, denominator)
    none => is_quotient(whole, [], numerator, denominator)
  }
}

// The text is a decimal whose true value is numerator / denominator.
pub spec fn is_decimal_of(text: [u8], numerator: Int, denominator: Int) -> Bool {
  if text.starts_with("-") {
    return is_unsigned_decimal_of(text[1..], -numerator, denominator)
  }

  is_unsigned_decimal_of(
    if text.starts_with("+") { text[1..] } else { text },
    numerator,
    denominator,
  )
}

// ## Reading one

// The parts of a text that may be a decimal. `fraction` is none if it has no point.
data Digits { is_negative: Bool, whole: Str, fraction: Str? }

fn split_decimal(text: Str) -> Digits {
  (whole, fraction) = (text.strip_prefix("-") else text.trim_prefix("+")).cut('.')
  Digits { is_negative: text.starts_with("-"), whole, fraction }
}

fn Digits.are_valid(self) -> Bool {
  is_digits(@whole, 10) and (@fraction is not some(fraction) or is_digits(fraction, 10))
}

fn is_digits(text: Str, radix: Int) -> Bool {
  require 2 <= radix <= 36
  claim result == are_digits(text, radix)

  not text.is_empty() and text.bytes.all(byte => byte.to_digit(radix) is not none)
}

// ## Writing one

const powers_of_five: List<Nat> = List.filled_by(fixed.max_width + 1, n => Nat.from_u64(5).pow(n))

fn five_to(exponent: Bits) -> read Nat {
  claim result.value() == power(5, exponent)

  powers_of_five[exponent]
}

// Writes units / (2^bits * 10^places), which is units * 5^bits / 10^(bits + places).
fn exact_decimal(units: Integer, bits: Bits, places: Size) -> Text {
  claim is_decimal_of(result, units.value(), power(2, bits) * power(10, places))
  claim if units.value() > 0 { digit_of(result[0]) < 10 }

  text = signed_with_point(units.negative, units.magnitude.mul(five_to(bits)), bits + places)
  proof times_fives(text, units.value(), bits, places)
  text
}

fn signed_with_point(is_negative: Bool, magnitude: Nat, places: Size) -> Text {
  claim is_decimal_of(
    result,
    if is_negative { -magnitude.value() } else { magnitude.value() },
    power(10, places),
  )
  claim is_negative or digit_of(result[0]) < 10

  text = with_point(magnitude, places)
  if is_negative { "-{text}" } else { text }
}

// Puts the point `places` digits from the right.
fn with_point(number: Nat, places: Size) -> Text {
  claim is_unsigned_decimal_of(result, number.value(), power(10, places))
  claim result.size > 0 and digit_of(result[0]) < 10

  digits = padded_digits(number, places + 1)
  point = digits.size - places
  whole = digits[..point]
  fraction = without_trailing_zeros(digits[point..])
  proof digits_join(whole, digits[point..])
  prove is_quotient(whole, digits[point..], number.value(), power(10, places))
  proof trailing_zeros_are_spare(
    whole,
    digits[point..],
    fraction.size,
    number.value(),
    power(10, places),
  )
  if fraction.is_empty() { "{whole}" } else { "{whole}.{fraction}" }
}

fn padded_digits(number: Nat, count: Size) -> Text {
  claim result.size >= count
    and are_digits(result, 10)
    and value_of_digits(result, 10) == number.value()

  digits = number.decimal()
  proof leading_zeros_are_spare(count - digits.bytes.char_count(), digits)
  digits.pad_start(count, '0')
}

fn without_trailing_zeros(digits: Str) -> Str {
  claim result.size <= digits.size and result == digits.bytes[..result.size]
  claim every at in result.size..digits.size { digits[at] == '0' }
  claim result.size == 0 or result[result.size - 1] != '0'

  last = digits.bytes.find_last_where(digit => digit != '0') else return ""
  digits[..last + 1]
}
