// Decimals that needn't fit any Q format, and how far a value is from one.
part of notation

const max_numeral_digits = 100

// A decimal, as it was written.
pub type Numeral = Text where is_decimal(it), digit_count(it) <= max_numeral_digits

pub table NumeralError | message: Str {
  not_a_decimal        | "isn't a decimal number"
  too_long             | "has more than 100 digits"
}

// A value minus a numeral or another value, which is exactly units / (2^bits * 10^places). From a
// numeral, the bits are the value's and the places are the numeral's, so one step of the value's
// format is 10^places units.
pub data Offset { units: Integer, bits: Bits, places: Size }

// ## What a numeral means, for claims

spec fn digits_of(text: [u8]) -> ([u8], [u8]) {
  unsigned = if text.starts_with("-") or text.starts_with("+") { text[1..] } else { text }
  (whole, after_point) = unsigned.cut('.')
  (whole, after_point else [])
}

// A numeral's value is its numerator over its denominator.
pub spec fn numerator_of(text: [u8]) -> Int {
  (whole, fraction) = digits_of(text)
  magnitude = value_of_digits(whole, 10) * power(10, fraction.size) + value_of_digits(fraction, 10)
  if text.starts_with("-") { -magnitude } else { magnitude }
}

pub spec fn denominator_of(text: [u8]) -> Int { power(10, digits_of(text).1.size) }

pub spec fn is_numeral(text: [u8]) -> Bool {
  is_decimal_of(text, numerator_of(text), denominator_of(text))
    and digits_of(text).0.size + digits_of(text).1.size <= 100
}

// The value minus the numeral, times both of their denominators.
pub spec fn excess(value: Fixed, numeral: [u8]) -> Int {
  value.raw * denominator_of(numeral) - numerator_of(numeral) * steps_in_one(value.format)
}

// The text is a decimal for exactly the value minus the numeral.
pub spec fn is_offset_of(text: [u8], value: Fixed, numeral: [u8]) -> Bool {
  is_decimal_of(text, excess(value, numeral), steps_in_one(value.format) * denominator_of(numeral))
}

// ## Numerals

pub fn parse_numeral(text: Str) -> Numeral {
  claim succeeds == is_numeral(text)
  claim if succeeds { result == text }

  if not is_decimal(text) { fail NumeralError.not_a_decimal }
  Numeral.of(text) else fail NumeralError.too_long
}

pub fn is_above(a: Numeral, b: Numeral) -> Bool {
  claim result == (numerator_of(a) * denominator_of(b) > numerator_of(b) * denominator_of(a))

  left = numerator(a).mul(ten_to(places(b)))
  right = numerator(b).mul(ten_to(places(a)))
  left.compare(right) > 0
}

pub fn is_zero(numeral: Numeral) -> Bool {
  claim result == (numerator_of(numeral) == 0)

  numerator(numeral).is_zero()
}

fn is_decimal(text: Str) -> Bool { split_decimal(text).are_valid() }

fn places(text: Str) -> Size { (split_decimal(text).fraction else "").size }

fn digit_count(text: Str) -> Int { split_decimal(text).whole.size + places(text) }

fn numerator(numeral: Numeral) -> Integer {
  claim result.value() == numerator_of(numeral)

  Digits { is_negative, whole, fraction: after_point } = split_decimal(numeral)
  fraction = after_point else ""
  proof digits_join(whole, fraction)
  magnitude = Nat.parse_decimal("{whole}{fraction}") else panic("the digits were checked")
  Integer.from_sign_and_magnitude(is_negative, magnitude)
}

fn ten_to(exponent: Size) -> Integer {
  claim result.value() == power(10, exponent)

  Nat.from_u64(10).pow(exponent).to_integer()
}

// ## Offsets

pub fn offset(value: Fixed, numeral: Numeral) -> Offset {
  claim result.units.value() == excess(value, numeral)
  claim result.bits == value.format.fraction_bits
  claim power(10, result.places) == denominator_of(numeral)

  bits = value.format.fraction_bits
  scaled = Integer.from_i128(value.raw).mul(ten_to(places(numeral)))
  Offset { units: scaled.sub(numerator(numeral).shl(bits)), bits, places: places(numeral) }
}

pub fn Offset.sign(self) -> Int { @units.sign() }

pub fn Offset.is_at_most_half_a_step(self) -> Bool {
  claim result == (2 * @units.value().abs() <= power(10, @places))

  @units.abs().shl(1).compare(ten_to(@places)) <= 0
}

// A positive offset has its sign too.
pub fn Offset.text(self) -> Text {
  claim is_decimal_of(result, @units.value(), power(2, @bits) * power(10, @places))

  text = exact_decimal(@units, @bits, @places)
  if @sign() > 0 { "+" + text } else { text }
}
