import ./rules { Rule }
import ./samples { q, uq }

fn own(rule: Rule) -> Expected { Expected { rule, line_number: 1, profile: none } }

fn find_one(dumped: Fixed, rule: Rule) -> List<Deviation> {
  find([Gain { name: "kp", value: dumped }], Values { own: Map.of_pairs([("kp", own(rule))]) })
}

test "an equal value in another format isn't a deviation" {
  expect find_one(q(8, 8, 0x80), :exactly(uq(0, 64, 0x8000_0000_0000_0000))).is_empty()
}

test "a difference in the last of 64 bits is one" {
  dumped = q(8, 8, 0x80)
  rule = Rule.exactly(uq(0, 64, 0x8000_0000_0000_0001))
  expect find_one(dumped, rule) == [Deviation { name: "kp", dumped, expected: own(rule) }]
}

test "the same bits in another format are one" {
  expect find_one(q(8, 8, 1), :exactly(q(4, 12, 1))).size == 1
}

test "a gain that only one side has is one" {
  one = q(8, 0, 1)
  rule = each(Rule.exactly(one), Rule.nearest("1.2"), Rule.within("0", "2"))
  gains = [Gain { name: "kp", value: one }, Gain { name: "kd", value: one }]
  expect find(gains, Values { own: Map.of_pairs([("ki", own(rule)), ("kp", own(rule))]) }) == [
    Deviation { name: "kd", dumped: one, expected: none },
    Deviation { name: "ki", dumped: none, expected: own(rule) },
  ]
}

fn in_drive_a(gains: [Gain], lines: [Text]) -> List<Deviation> {
  find(gains, reference.parse(lines.join("\n")).by_serial["A"])
}

test "the gains that a dump lacks come last, in the order of the lines that apply" {
  lines: List<Text> = [
    "profile p a nearest 1",
    "A b nearest 1",
    "profile p c nearest 1",
    "A uses p",
    "A a nearest 1",
    "profile p d nearest 1",
    "profile p e nearest 1",
  ]
  expect in_drive_a([Gain { name: "e", value: q(8, 0, 2) }], lines).map(found => found.name)
    == ["e", "b", "c", "a", "d"]
}

// Drive A uses the profile that's also named A, and drive B does too.
table Owner     | prefix: Str {
  drive         | "A"
  profile       | "profile A"
  other_drive   | "B"
  other_profile | "profile B"
}

type Small = Int where 0 <= it <= 3

test "a profile gives the deviations of its lines written out" (
  drawn: List<(Owner, Small, Small)>,
) {
  var lines: List<Text> = ["A uses A", "B uses A", "profile A gz nearest 1"]
  var written_out: List<Text> = ["A gz nearest 1"], seen = Set<(Owner, Small)>()
  for (owner, gain, value) in drawn {
    if seen.has((owner, gain)) { continue }
    seen.add((owner, gain))
    lines.push("{owner.prefix} g{gain} within {value}..3")
    is_replaced = drawn.any(other => other.0 is :drive and other.1 == gain)
    if owner is :drive or (owner is :profile and not is_replaced) {
      written_out.push("A g{gain} within {value}..3")
    }
  }

  gains = [Gain { name: "g1", value: q(8, 0, 1) }, Gain { name: "g0", value: q(8, 0, 2) }]
  expect in_drive_a(gains, lines).map(without_its_line)
    == in_drive_a(gains, written_out).map(without_its_line)
}

fn without_its_line(found: Deviation) -> (Name, Fixed?, Rule?) {
  (found.name, found.dumped, found.expected?.rule)
}
