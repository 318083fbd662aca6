// Fixed-point numbers in Q formats of up to 64 bits, and their exact comparison.
must not panic

import u128 { U128, pow2 }

pub const max_width = 64

pub type Bits = Int where 0 <= it <= max_width

// Qm.n if it's signed, and UQm.n if not. The m integer bits include the sign bit.
pub data Format { is_signed: Bool, integer_bits: Bits, fraction_bits: Bits }
  where 1 <= integer_bits + fraction_bits <= max_width, not is_signed or integer_bits >= 1

// Every whole number that a signed or an unsigned 64-bit word can hold.
pub type Raw = i128 where -0x8000_0000_0000_0000 <= it <= 0xffff_ffff_ffff_ffff

// The number raw / 2^fraction_bits.
pub data Fixed { format: Format, raw: Raw } where format.holds(raw)

pub type Order = below | equal | above

// Returns none if there's no such format.
pub fn Format.from_bits(is_signed: Bool, integer_bits: Int, fraction_bits: Int) -> Format? {
  if not (0 <= integer_bits <= max_width and 0 <= fraction_bits <= max_width) { return none }
  if not (1 <= integer_bits + fraction_bits <= max_width) { return none }
  if is_signed and integer_bits == 0 { return none }
  Format { is_signed, integer_bits, fraction_bits }
}

pub fn Format.width(self) -> Bits { @integer_bits + @fraction_bits }

pub spec fn Format.has_room_for(self, raw: Int) -> Bool {
  bits = @integer_bits + @fraction_bits
  if @is_signed { -pow2(bits - 1) <= raw < pow2(bits - 1) } else { 0 <= raw < pow2(bits) }
}

pub fn Format.holds(self, raw: i128) -> Bool {
  claim result == @has_room_for(raw)

  count = i128(1) << @width()
  if @is_signed { -count / 2 <= raw < count / 2 } else { 0 <= raw < count }
}

// Returns none if `raw` is outside the format's range.
pub fn Fixed.from_raw(format: Format, raw: i128) -> Fixed? {
  if not format.holds(raw) { return none }
  Fixed { format, raw: try Raw.of(raw) }
}

// These compare two fractions by cross-multiplying, in integers of unlimited size.
pub spec fn is_same_value(a: Fixed, b: Fixed) -> Bool {
  a.raw * pow2(b.format.fraction_bits) == b.raw * pow2(a.format.fraction_bits)
}

pub spec fn is_smaller_value(a: Fixed, b: Fixed) -> Bool {
  a.raw * pow2(b.format.fraction_bits) < b.raw * pow2(a.format.fraction_bits)
}

pub proof fn same_value_is_transitive(a: Fixed, b: Fixed, c: Fixed) {
  claim if is_same_value(a, b) and is_same_value(b, c) { is_same_value(a, c) }

  spec scale_a = pow2(a.format.fraction_bits)
  spec scale_b = pow2(b.format.fraction_bits)
  spec scale_c = pow2(c.format.fraction_bits)
  cross_multiply(a.raw, scale_a, b.raw, scale_b, c.raw, scale_c)
}

pub proof fn cross_multiply(a: Int, p: Int, b: Int, q: Int, c: Int, r: Int) {
  require q > 0
  claim if a * q == b * p and b * r == c * q { a * r == c * p }

  // The two equations make this product zero, and q isn't.
  prove if a * q == b * p and b * r == c * q { (a * r - c * p) * q == 0 }
}

// Says where `a` is, relative to `b`.
pub fn compare(a: Fixed, b: Fixed) -> Order {
  claim (result is :equal) == is_same_value(a, b)
  claim (result is :below) == is_smaller_value(a, b)
  claim never panics
  claim terminates

  // Each gains the other's fraction bits, which lines up their binary points.
  left = shifted_magnitude(a.raw, b.format.fraction_bits)
  right = shifted_magnitude(b.raw, a.format.fraction_bits)
  match (a.raw < 0, b.raw < 0) {
    (true, false) => :below
    (false, true) => :above
    (false, false) => compare_magnitudes(left, right)
    (true, true) => compare_magnitudes(right, left)
  }
}

// A 64-bit magnitude that's shifted by 64 needs all 128 bits, so an i128 wouldn't hold it.
fn shifted_magnitude(raw: Raw, shift: Bits) -> U128 {
  claim result.value() == raw.abs() * pow2(shift)

  U128 { low: u64(raw.abs()) }.shl(shift)
}

fn compare_magnitudes(a: U128, b: U128) -> Order {
  if a.less(b) { :below } else if b.less(a) { :above } else { :equal }
}
