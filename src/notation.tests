import ./samples { q, uq }

fn parsed(format: Str, text: Str) -> Fixed {
  parse_value(text, parse_format(format) else panic("the test names a bad format"))
}

test "a format's name reads back" (format: Format) {
  expect parse_format(format_name(format)) == format
}

test "other names aren't formats" {
  name = each("", "Q15", "Q0.15", "Q33.32", "UQ0.0", "q8.8", "UUQ8.8", "Q-1.8", "Q8.", "Q8.8.8")
  expect parse_format(name) is none
}

test "a value prints with all of its digits" {
  expect decimal(q(8, 8, 0)) == "0"
  expect decimal(q(8, 8, -0x140)) == "-1.25"
  expect decimal(q(16, 0, 100)) == "100"
  expect decimal(uq(64, 0, 0xffff_ffff_ffff_ffff)) == "18446744073709551615"
  expect decimal(uq(0, 64, 1))
    == "0.0000000000000000000542101086242752217003726400434970855712890625"
}

test "a difference is exact, even beyond 128 bits" {
  expect difference(q(8, 8, 0x180), q(16, 16, 0x1_4000)) == "+0.25"
  expect difference(q(64, 0, -0x8000_0000_0000_0000), uq(64, 0, 0xffff_ffff_ffff_ffff))
    == "-27670116110564327423"
  expect difference(uq(64, 0, 0xffff_ffff_ffff_ffff), uq(0, 64, 1))
    == "+18446744073709551614.9999999999999999999457898913757247782996273599565029144287109375"
}

test "a printed value reads back" (value: Fixed) {
  expect parse_value(decimal(value), value.format) == value
}

test "a decimal may have a sign and spare zeros" {
  expect parsed("Q8.8", "+001.500000000000000") == q(8, 8, 0x180)
  expect parsed("Q8.8", "0".repeat(40) + "1") == q(8, 8, 0x100)
  expect parsed("Q8.8", "-128") == q(8, 8, -0x8000)
  expect parsed("UQ8.0", "-0.0") == uq(8, 0, 0)
}

test "a word is the format's own bits, in two's complement" {
  expect parsed("Q8.8", "0xFEC0") == q(8, 8, -0x140)
  expect parsed("Q8.8", "0x7fff") == q(8, 8, 0x7fff)
  expect parsed("UQ8.8", "0xFEC0") == uq(8, 8, 0xfec0)
  expect parsed("Q1.63", "0x8000000000000000") == q(1, 63, -0x8000_0000_0000_0000)
  expect parsed("UQ0.64", "0xffffffffffffffff") == uq(0, 64, 0xffff_ffff_ffff_ffff)
}

test "a value that would have to be rounded is refused" {
  expect parsed("Q8.8", each("0.1", "0.001953125", "0." + "3".repeat(9000))) fails :inexact
}

test "a value outside its format is refused" {
  expect parsed("Q8.8", each("128", "-128.5", "0x10000", "9".repeat(9000))) fails :out_of_range
  expect parsed("UQ0.64", each("1", "-0.5", "0x10000000000000000")) fails :out_of_range
}

test "other text isn't a number" {
  text = each("", "-", "1.", ".5", "1e3", "1,5", "-+1", "1.2.3", "0x", "-0x1", "0xg", "é")
  expect parsed("Q8.8", text) fails :not_a_number
}

// ## Numerals

test "a numeral is a decimal that needn't fit any format, and is kept as written" {
  text = each("0.1", "+002.50", "-0", "99999999999999999999999")
  expect parse_numeral(text) == text
}

test "other text isn't a numeral" {
  text = each("", "-", "1.", ".5", "1e3", "1,5", "-+1", "+-1", "1.2.3", "1.-2", "0x1", "1..2", "é")
  expect parse_numeral(text) fails :not_a_decimal
}

test "a numeral has up to 100 digits, which include spare zeros but no sign or point" {
  sign = each("", "-", "+")
  digits = each("9".repeat(100), "0".repeat(100), "1." + "0".repeat(99))
  expect parse_numeral(sign + digits) == sign + digits
  expect parse_numeral(sign + each(digits + "0", "0" + digits)) fails :too_long
}

test "numerals compare by their values" {
  expect is_above("10", "9.99") and not is_above("9.99", "10")
  expect is_above("-1.4", "-1.6") and not is_above("-1.6", "-1.4")
  expect not is_above("1.50", "+1.5") and not is_above("0", "-0.0")
  expect is_above(parse_numeral("0." + "0".repeat(98) + "1"), "0")
}

test "a value's offset from a numeral is exact" {
  expect offset(q(8, 8, 0x1c0), "1.6").text() == "+0.15"
  expect offset(q(8, 0, -3), "7").text() == "-10"
  expect offset(q(8, 8, -0x180), "-1.500").text() == "0"
  expect offset(uq(0, 64, 1), parse_numeral("9".repeat(100))).text()
    == "-" + "9".repeat(99) + "8.9999999999999999999457898913757247782996273599565029144287109375"
  expect offset(uq(64, 0, 0xffff_ffff_ffff_ffff), parse_numeral("0." + "0".repeat(98) + "1")).text()
    == "+18446744073709551614." + "9".repeat(99)
}

test "an offset from a value's decimal is the difference from that value" (a: Fixed, b: Fixed) {
  expect offset(a, parse_numeral(decimal(b))).text() == difference(a, b)
}
