import ./samples { q, uq }

fn nearest(design: Str) -> Rule { parse("nearest", design) }
fn within(range: Str) -> Rule { parse("within", range) }

test "a format and a value allow just that value" {
  raw = each(0x17f..=0x181)
  expect parse("Q16.16", "1.5").allows(q(8, 8, raw)) == (raw == 0x180)
}

test "nearest goes by the step of the dumped gain's own format" {
  expect nearest("0.1").allows(each(q(8, 8, 26), q(16, 16, 6554), uq(0, 64, 0x1999_9999_9999_999a)))
  expect not nearest("0.1").allows(each(q(16, 16, 26 * 256), uq(0, 64, 0x1999_9999_9999_9999)))
}

test "both sides of a tie match, until the hundredth digit breaks it" {
  (sign, factor) = each(("", i128(1)), ("-", i128(-1)))
  steps = each(4..8)
  value = q(6, 2, factor * steps)
  expect nearest("{sign}1.375").allows(value) == (steps is 5 | 6)
  expect nearest("{sign}1.375{"0".repeat(95)}1").allows(value) == (steps == 6)
  expect nearest("{sign}1.374{"9".repeat(96)}").allows(value) == (steps == 5)
}

test "zero is nearest only to zero" {
  expect nearest(each("0", "-0.00")).allows(q(8, 8, 0))
  expect not nearest(each("0.001", "-0.001", "0.{"0".repeat(98)}1")).allows(uq(8, 8, 0))
  expect not nearest("0").allows(each(uq(0, 64, 1), q(1, 63, -1)))
}

test "a gain that saturated matches only within half a step" {
  expect nearest("127.5").allows(q(8, 0, 127))
  expect not nearest(each("127.51", "200", "9".repeat(100))).allows(q(8, 0, 127))
}

test "a range includes both ends, and nothing past them" {
  raw = each(-8..13)
  expect within("-1.5..+2.50").allows(q(6, 2, raw)) == (-6 <= raw <= 10)
  expect within("-1.4{"9".repeat(98)}..2.4{"9".repeat(98)}").allows(q(6, 2, raw)) == (-6 < raw < 10)
  expect within("0.5..0.50").allows(q(6, 2, raw)) == (raw == 2)
}

test "a range of one value is that value exactly" (a: Fixed, b: Fixed) {
  rule = within("{notation.decimal(b)}..{notation.decimal(b)}")
  expect rule.allows(b) and rule.allows(a) == Rule.exactly(b).allows(a)
}

test "a difference is from the design value, or from the nearer end" {
  expect nearest("0.1").difference(uq(0, 8, 32)) == "+0.025"
  expect within("1.4..1.6").difference(q(8, 8, 0x1c0)) == "+0.15"
  expect within("1.4..1.6").difference(q(8, 8, -0x100)) == "-2.4"
}

fn problem_of(kind: Str, operand: Str) -> Text {
  _ = parse(kind, operand) catch problem { return problem.message() }
  "accepted"
}

test "a bad design value or range is refused, with the reason" {
  expect problem_of("nearest", "0x1") == "0x1 isn't a decimal number"
  expect problem_of("nearest", "1..2") == "1..2 isn't a decimal number"
  expect problem_of("within", "1...2") == ".2 isn't a decimal number"
  expect problem_of("within", "1..2..3") == "2..3 isn't a decimal number"
  expect problem_of("within", "1.6..1.4") == "1.6..1.4 has its low end above its high end"
  expect problem_of("Nearest", "1").starts_with("Nearest isn't a format")
  word = each("1.5", "1..", "..2", "..")
  expect problem_of("within", word) == "{word} isn't a range LOW..HIGH"
}

test "each end of a range may have 100 digits" {
  most = "9".repeat(100)
  expect problem_of("within", "-{most}..{most}") == "accepted"
  expect problem_of("within", "0..{most}9") == "{most}9 has more than 100 digits"
}
