// Q formats and their values as text. Every fixed-point value has a finite decimal form, so nothing
// here rounds.
part decimals, numerals, digit_lemmas

import big { Integer, Nat, power }
import ./fixed { Bits, Fixed, Format, Raw }

pub table ValueError | message: Str {
  not_a_number       | "isn't a decimal number or a 0x word"
  out_of_range       | "is outside the range of its format"
  inexact            | "can't be held exactly in its format"
}

// ## What a text means, for claims

// The hexadecimal digits are the two's complement of `raw`, in the format's width.
spec fn is_word_of(digits: [u8], raw: Int, format: Format) -> Bool {
  are_digits(digits, 16)
    and value_of_digits(digits, 16) == if raw < 0 { raw + (1 << format.width()) } else { raw }
}

pub spec fn steps_in_one(format: Format) -> Int { power(2, format.fraction_bits) }

spec fn times_2_64(value: Fixed) -> Int { value.raw * power(2, 64 - value.format.fraction_bits) }

pub spec fn spells_value(text: [u8], value: Fixed) -> Bool {
  if text.starts_with("0x") {
    is_word_of(text[2..], value.raw, value.format)
  } else {
    is_decimal_of(text, value.raw, steps_in_one(value.format))
  }
}

pub spec fn spells_format(name: [u8], format: Format) -> Bool {
  prefix = if format.is_signed { "Q".bytes } else { "UQ".bytes }
  if not name.starts_with(prefix) { return false }
  (m, some(n)) = name[prefix.size..].cut('.') else return false
  m.parse_digits(10) == some(format.integer_bits)
    and n.parse_digits(10) == some(format.fraction_bits)
}

// ## Formats and values

pub fn format_name(format: Format) -> Text {
  claim spells_format(result, format)

  prefix = if format.is_signed { "Q" } else { "UQ" }
  "{prefix}{format.integer_bits}.{format.fraction_bits}"
}

// Reads a name such as Q8.8 or UQ0.64.
pub fn parse_format(name: Str) -> Format? {
  claim every format: Format { (result == format) == spells_format(name, format) }

  sizes = try name.trim_prefix("U").strip_prefix("Q")
  (integer_digits, some(fraction_digits)) = sizes.cut('.') else return none
  integer_bits = try integer_digits.parse_digits(10)
  fraction_bits = try fraction_digits.parse_digits(10)
  Format.from_bits(not name.starts_with("U"), integer_bits, fraction_bits)
}

pub fn decimal(value: Fixed) -> Text {
  claim is_decimal_of(result, value.raw, steps_in_one(value.format))

  exact_decimal(Integer.from_i128(value.raw), value.format.fraction_bits, 0)
}

// Returns a - b, with its sign. This can take 130 bits, so it isn't a Fixed.
pub fn difference(a: Fixed, b: Fixed) -> Text {
  claim is_decimal_of(result, times_2_64(a) - times_2_64(b), power(2, 64))

  Offset {
    units: in_finest_steps(a).sub(in_finest_steps(b)),
    bits: fixed.max_width,
    places: 0,
  }.text()
}

// Reads a decimal such as -1.25, or the format's own bits in hexadecimal, such as 0xFEC0.
pub fn parse_value(text: Str, format: Format) -> Fixed {
  claim if succeeds { result.format == format and spells_value(text, result) }

  // A value that the format can hold is never refused.
  claim every value: Fixed {
    if value.format == format and spells_value(text, value) { succeeds and result == value }
  }

  raw = if text.strip_prefix("0x") is some(digits) {
    raw_from_word(digits, format)
  } else {
    raw_from_decimal(text, format)
  }

  Fixed.from_raw(format, raw) else fail ValueError.out_of_range
}

// A finest step is 2^-64, of which any value is a whole number.
fn in_finest_steps(value: Fixed) -> Integer {
  claim result.value() == times_2_64(value)

  magnitude = Nat.from_u64(u64(value.raw.abs())).shl(fixed.max_width - value.format.fraction_bits)
  Integer.from_sign_and_magnitude(value.raw < 0, magnitude)
}

fn raw_from_word(digits: Str, format: Format) -> i128 {
  claim if succeeds { is_word_of(digits, result, format) }
  claim every raw: Raw {
    if format.holds(raw) and is_word_of(digits, raw, format) { succeeds and result == raw }
  }

  if not is_digits(digits, 16) { fail ValueError.not_a_number }
  count = i128(1) << format.width()
  var word: i128 = 0
  for at, digit in digits.bytes {
    invariant word == value_of_digits(digits.bytes[..at], 16) and word < count

    proof valued_on(digits, 16, at + 1)

    word = word * 16 + (digit.to_digit(16) else panic("the digits were checked"))
    if word >= count { fail ValueError.out_of_range }
  }

  if format.is_signed and word >= count / 2 { word - count } else { word }
}

fn raw_from_decimal(text: Str, format: Format) -> i128 {
  claim if succeeds { is_decimal_of(text, result, steps_in_one(format)) }
  claim every raw: Raw {
    if is_decimal_of(text, raw, steps_in_one(format)) { succeeds and result == raw }
  }

  digits = split_decimal(text)
  if not digits.are_valid() { fail ValueError.not_a_number }
  magnitude =
    i128(magnitude_from_digits(digits.whole, digits.fraction else "", format.fraction_bits))
  if digits.is_negative { -magnitude } else { magnitude }
}

fn magnitude_from_digits(whole_digits: Str, fraction_digits: Str, bits: Bits) -> u64 {
  proved require are_digits(whole_digits, 10)
  proved require fraction_digits.size == 0 or are_digits(fraction_digits, 10)
  claim if succeeds {
    is_quotient(whole_digits, fraction_digits, result, power(2, bits))
  }

  claim every raw: i128 {
    if raw <= 0xffff_ffff_ffff_ffff
        and is_quotient(whole_digits, fraction_digits, raw, power(2, bits)) {
      succeeds and result == raw
    }
  }

  fraction = without_trailing_zeros(fraction_digits)
  prove every raw: i128 {
    is_quotient(whole_digits, fraction_digits, raw, power(2, bits))
      == is_quotient(whole_digits, fraction, raw, power(2, bits))
  } by {
    trailing_zeros_are_spare(whole_digits, fraction_digits, fraction.size, raw, power(2, bits))
  }

  prove every raw: i128 {
    if is_quotient(whole_digits, fraction, raw, power(2, bits)) {
      value_of_digits(whole_digits, 10) <= raw and fraction.size <= bits
    }
  } by {
    quotient_is_short(whole_digits, fraction, raw, bits)
  }

  whole = whole_digits.to_u64() else fail ValueError.out_of_range

  // A multiple of 2^-n has at most n decimal places.
  if fraction.size > bits { fail ValueError.inexact }
  digits = "{whole}{fraction}"
  proof digits_join(signed_decimal(whole), fraction)
  numerator = Nat.parse_decimal(digits) else panic("the digits were checked")
  division = numerator.shl(bits).div_rem(Nat.from_u64(10).pow(fraction.size))
    else panic("a power of ten isn't zero")
  prove every raw: i128 {
    if is_quotient(whole_digits, fraction, raw, power(2, bits)) {
      division.quotient.value() == raw and division.remainder.value() == 0
    }
  } by {
    divides_exactly(numerator.value() * power(2, bits), power(10, fraction.size), raw)
  }

  if not division.remainder.is_zero() { fail ValueError.inexact }
  division.quotient.to_u64() else fail ValueError.out_of_range
}
