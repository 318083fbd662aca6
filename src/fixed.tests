import big
import ./samples { q, uq }

const all_ones: i128 = 0xffff_ffff_ffff_ffff
const top_bit: i128 = 0x8000_0000_0000_0000

test "the same value is equal in any format" {
  expect compare(q(8, 8, 0x180), q(16, 16, 0x1_8000)) == :equal
  expect compare(q(1, 63, -top_bit), q(64, 0, -1)) == :equal
  expect compare(uq(0, 64, top_bit), uq(0, 1, 1)) == :equal
  expect compare(uq(0, 64, 0), q(64, 0, 0)) == :equal
}

test "the last bit counts, even at the widest formats" {
  expect compare(uq(0, 64, top_bit + 1), q(1, 1, 1)) == :above
  expect compare(uq(0, 64, all_ones), uq(64, 0, 1)) == :below
  expect compare(uq(64, 0, all_ones), uq(0, 64, all_ones)) == :above
  expect compare(q(1, 63, -top_bit + 1), q(64, 0, -1)) == :above
  expect compare(q(64, 0, -top_bit), uq(64, 0, top_bit)) == :below
}

test "a format has 1 to 64 bits, and room for its sign" {
  expect Format.from_bits(false, 0, 0) is none
  expect Format.from_bits(false, 1, 64) is none
  expect Format.from_bits(true, 0, 15) is none
  expect Format.from_bits(true, -1, 15) is none
  expect Format.from_bits(true, 1, 0) is not none
}

test "a format holds just its own range" {
  signed = q(4, 4, 0).format
  unsigned = uq(4, 4, 0).format
  raw = each(-130..260)
  expect (Fixed.from_raw(signed, raw) is not none) == (-128 <= raw <= 127)
  expect (Fixed.from_raw(unsigned, raw) is not none) == (0 <= raw <= 255)
}

fn in_units_of_the_finest_bit(value: Fixed) -> big.Integer {
  raw = big.Integer.parse_decimal("{value.raw}") else panic("an integer prints as digits")
  raw.shl(64 - value.format.fraction_bits)
}

test "comparing agrees with big integers" (a: Fixed, b: Fixed) {
  sign = in_units_of_the_finest_bit(a).sub(in_units_of_the_finest_bit(b)).sign()
  expect compare(a, b) == if sign < 0 { :below } else if sign == 0 { :equal } else { :above }
}
