// Q formats and their values as text. Every fixed-point value has a finite decimal form, so nothing
// here rounds.
import big { Integer, Nat }
import ./fixed { Fixed, Format }

pub table ValueError | message: Str {
  not_a_number       | "isn't a decimal number or a 0x word"
  out_of_range       | "is outside the range of its format"
  inexact            | "can't be held exactly in its format"
}

pub fn format_name(format: Format) -> Text {
  prefix = if format.is_signed { "Q" } else { "UQ" }
  "{prefix}{format.integer_bits}.{format.fraction_bits}"
}

// Reads a name such as Q8.8 or UQ0.64.
pub fn parse_format(name: Str) -> Format? {
  sizes = try name.trim_prefix("U").strip_prefix("Q")
  (integer_digits, some(fraction_digits)) = sizes.cut('.') else return none
  integer_bits = try integer_digits.parse_digits(10)
  fraction_bits = try fraction_digits.parse_digits(10)
  Format.from_bits(not name.starts_with("U"), integer_bits, fraction_bits)
}

pub fn decimal(value: Fixed) -> Text { decimal_of_steps(in_finest_steps(value)) }

// Returns a - b, with its sign. This can take 130 bits, so it isn't a Fixed.
pub fn difference(a: Fixed, b: Fixed) -> Text {
  steps = in_finest_steps(a).sub(in_finest_steps(b))
  (if steps.sign() > 0 { "+" } else { "" }) + decimal_of_steps(steps)
}

// Reads a decimal such as -1.25, or the format's own bits in hexadecimal, such as 0xFEC0.
pub fn parse_value(text: Str, format: Format) -> Fixed {
  raw = if text.strip_prefix("0x") is some(digits) {
    raw_from_word(digits, format)
  } else {
    raw_from_decimal(text, format)
  }

  Fixed.from_raw(format, raw) else fail ValueError.out_of_range
}

// A finest step is 2^-64, of which any value is a whole number.
fn in_finest_steps(value: Fixed) -> Integer {
  magnitude = Nat.from_u64(u64(value.raw.abs())).shl(fixed.max_width - value.format.fraction_bits)
  Integer.from_sign_and_magnitude(value.raw < 0, magnitude)
}

const five_to_max_width: Nat = Nat.from_u64(5).pow(fixed.max_width)

// steps / 2^64 is steps * 5^64 / 10^64, so the point goes 64 digits from the right.
fn decimal_of_steps(steps: Integer) -> Text {
  digits = steps.magnitude.mul(five_to_max_width).decimal().pad_start(fixed.max_width + 1, '0')
  point = digits.size - fixed.max_width
  sign = if steps.negative { "-" } else { "" }
  fraction = without_trailing_zeros(digits[point..])
  if fraction.is_empty() { "{sign}{digits[..point]}" } else { "{sign}{digits[..point]}.{fraction}" }
}

fn without_trailing_zeros(digits: Str) -> Str {
  last = digits.bytes.find_last_where(digit => digit != '0') else return ""
  digits[..last + 1]
}

fn is_digits(text: Str, radix: Int) -> Bool {
  require 2 <= radix <= 36

  not text.is_empty() and text.bytes.all(byte => byte.to_digit(radix) is not none)
}

fn raw_from_word(digits: Str, format: Format) -> i128 {
  if not is_digits(digits, 16) { fail ValueError.not_a_number }
  count = i128(1) << format.width()
  var word: i128 = 0
  for digit in digits.bytes {
    word = word * 16 + (digit.to_digit(16) else panic("the digits were checked"))
    if word >= count { fail ValueError.out_of_range }
  }

  if format.is_signed and word >= count / 2 { word - count } else { word }
}

fn raw_from_decimal(text: Str, format: Format) -> i128 {
  unsigned = text.strip_prefix("-") else text.trim_prefix("+")
  (whole_digits, after_point) = unsigned.cut('.')
  fraction_digits = after_point else "0"
  if not (is_digits(whole_digits, 10) and is_digits(fraction_digits, 10)) {
    fail ValueError.not_a_number
  }

  whole = whole_digits.to_u64() else fail ValueError.out_of_range
  fraction = without_trailing_zeros(fraction_digits)

  // A multiple of 2^-n has at most n decimal places.
  if fraction.size > format.fraction_bits { fail ValueError.inexact }
  numerator = Nat.parse_decimal("{whole}{fraction}") else panic("the digits were checked")
  division = numerator.shl(format.fraction_bits).div_rem(Nat.from_u64(10).pow(fraction.size))
    else panic("a power of ten isn't zero")
  if not division.remainder.is_zero() { fail ValueError.inexact }
  magnitude = i128(division.quotient.to_u64() else fail ValueError.out_of_range)
  if text.starts_with("-") { -magnitude } else { magnitude }
}
