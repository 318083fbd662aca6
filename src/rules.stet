// What the reference can ask of a gain, which is the last two words of its line.
import big
import u128
import ./fixed { Fixed, is_same_value }
import ./notation { Numeral, denominator_of, excess, is_offset_of, numerator_of, steps_in_one }

pub type Rule = exactly(Fixed) | nearest(Numeral) | within(low: Numeral, high: Numeral)

pub type Problem =
  | bad_format(Text)
  | bad_value(Text, notation.ValueError)
  | bad_numeral(Text, notation.NumeralError)
  | bad_range(Text)
  | reversed_range(Text)

pub fn Problem.message(self) -> Text {
  match self {
    :bad_format(word) =>
      "{word} isn't a format Qm.n or UQm.n of 1 to 64 bits, where m counts any sign bit, "
        + "or the word nearest or within"
    :bad_value(word, error) => "{word} {error.message}"
    :bad_numeral(word, error) => "{word} {error.message}"
    :bad_range(word) => "{word} isn't a range LOW..HIGH"
    :reversed_range(word) => "{word} has its low end above its high end"
  }
}

// ## What a rule means, for claims

// Fractions are cross-multiplied, in integers of unlimited size.
pub spec fn meets(value: Fixed, rule: Rule) -> Bool {
  match rule {
    :exactly(wanted) => is_same_value(value, wanted)
    :nearest(design) => 2 * excess(value, design).abs() <= denominator_of(design)
      and (value.raw != 0 or numerator_of(design) == 0)
    :within(low, high) => excess(value, low) >= 0 and excess(value, high) <= 0
  }
}

// Only `nearest` depends on the format.
pub spec fn meets_in_some_format(value: Fixed, rule: Rule) -> Bool {
  if rule is not :nearest(_) { return meets(value, rule) }
  any same: Fixed { is_same_value(value, same) and meets(same, rule) }
}

pub spec fn spells_rule(kind: [u8], operand: [u8], rule: Rule) -> Bool {
  match rule {
    :exactly(value) =>
      notation.spells_format(kind, value.format) and notation.spells_value(operand, value)
    :nearest(design) => kind == "nearest".bytes and operand == design.bytes
    :within(low, high) => kind == "within".bytes
      and operand == low.bytes + "..".bytes + high.bytes
      and numerator_of(low) * denominator_of(high) <= numerator_of(high) * denominator_of(low)
  }
}

// ## Reading a rule

// `kind` is a format, `nearest` or `within`.
pub fn parse(kind: Str, operand: Str) -> Rule {
  claim if succeeds { spells_rule(kind, operand, result) }
  claim every rule: Rule {
    if spells_rule(kind, operand, rule) { succeeds and result == rule }
  }

  if kind == "nearest" { return :nearest(parse_numeral(operand)) }
  if kind == "within" { return parse_range(operand) }
  format = notation.parse_format(kind) else fail Problem.bad_format(kind)
  :exactly(notation.parse_value(operand, format) catch e { fail Problem.bad_value(operand, e) })
}

fn parse_range(word: Str) -> Rule {
  claim if succeeds { spells_rule("within", word, result) }
  claim every low: Numeral, high: Numeral {
    if spells_rule("within", word, :within(low, high)) { succeeds and result == :within(low, high) }
  }

  prove every low: Numeral, high: Numeral {
    if word == low.bytes + "..".bytes + high.bytes { first_split_index(word, "..", 0) == low.size }
  } by {
    notation.dots_follow(low)
  }

  (low_word, some(high_word)) = word.cut_text("..") else fail Problem.bad_range(word)
  if low_word.is_empty() or high_word.is_empty() { fail Problem.bad_range(word) }
  low = parse_numeral(low_word)
  high = parse_numeral(high_word)
  if notation.is_above(low, high) { fail Problem.reversed_range(word) }
  :within(low, high)
}

fn parse_numeral(word: Str) -> Numeral {
  notation.parse_numeral(word) catch e { fail Problem.bad_numeral(word, e) }
}

// ## Applying one

pub fn Rule.allows(self, value: Fixed) -> Bool {
  claim result == meets(value, self)

  match self {
    :exactly(wanted) => fixed.compare(value, wanted) is :equal

    // Zero switches the term off, so it can't stand for a small design value.
    :nearest(design) if value.raw == 0 => notation.is_zero(design)
    :nearest(design) => notation.offset(value, design).is_at_most_half_a_step()
    :within(low, high) =>
      notation.offset(value, low).sign() >= 0 and notation.offset(value, high).sign() <= 0
  }
}

// For a value that isn't allowed, returns it minus the rule's value, or minus the range's nearer
// end.
pub fn Rule.difference(self, value: Fixed) -> Text {
  claim match self {
    :exactly(wanted) => result == notation.difference(value, wanted)
    :nearest(design) => is_offset_of(result, value, design)
    :within(low, high) =>
      is_offset_of(result, value, if excess(value, low) < 0 { low } else { high })
  }

  match self {
    :exactly(wanted) => notation.difference(value, wanted)
    :nearest(design) => notation.offset(value, design).text()
    :within(low, high) => {
      nearer = if notation.offset(value, low).sign() < 0 { low } else { high }
      notation.offset(value, nearer).text()
    }
  }
}

// The harm that a design value could do: it never lets a term be switched off, switched on or
// reversed, or accepts a value when its format has a closer one. Nor does it refuse the value
// itself.
pub proof fn nearest_is_harmless(value: Fixed, design: Numeral, other: Fixed) {
  require other.format == value.format
  claim if meets(value, :nearest(design)) { Int(value.raw).sign() == numerator_of(design).sign() }
  claim if meets(value, :nearest(design)) {
    excess(value, design).abs() <= excess(other, design).abs()
  }

  claim if excess(value, design) == 0 { meets(value, :nearest(design)) }
}

// ## Lemmas

pub proof fn same_value_meets(a: Fixed, b: Fixed, rule: Rule) {
  require is_same_value(a, b) and meets(b, rule)
  claim meets_in_some_format(a, rule)

  // For `nearest`, b itself is the value that meets it.
  if rule is :exactly(wanted) { fixed.same_value_is_transitive(a, b, wanted) }
  if rule is :within(low, high) {
    same_side(a, b, low)
    same_side(a, b, high)
  }
}

proof fn same_side(a: Fixed, b: Fixed, end: [u8]) {
  require is_same_value(a, b)
  claim excess(a, end).sign() == excess(b, end).sign()

  // The two excesses differ only by the formats' scales, which are positive.
  powers_agree(a.format.fraction_bits)
  powers_agree(b.format.fraction_bits)
  prove excess(a, end) * steps_in_one(b.format) == excess(b, end) * steps_in_one(a.format)
}

proof fn powers_agree(n: Int) {
  require 0 <= n <= 64
  claim big.power(2, n) == u128.pow2(n)
  decreases n

  if n > 0 { powers_agree(n - 1) }
}
