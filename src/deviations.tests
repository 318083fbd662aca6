import ./samples { q, uq }

fn find_one(dumped: Fixed, expected: Rule) -> List<Deviation> {
  find([Gain { name: "kp", value: dumped }], Map.of_pairs([("kp", expected)]))
}

test "an equal value in another format isn't a deviation" {
  expect find_one(q(8, 8, 0x80), :exactly(uq(0, 64, 0x8000_0000_0000_0000))).is_empty()
}

test "a difference in the last of 64 bits is one" {
  dumped = q(8, 8, 0x80)
  expected = Rule.exactly(uq(0, 64, 0x8000_0000_0000_0001))
  expect find_one(dumped, expected) == [Deviation { name: "kp", dumped, expected }]
}

test "the same bits in another format are one" {
  expect find_one(q(8, 8, 1), :exactly(q(4, 12, 1))).size == 1
}

test "a gain that only one side has is one" {
  one = q(8, 0, 1)
  rule = each(Rule.exactly(one), Rule.nearest("1.2"), Rule.within("0", "2"))
  gains = [Gain { name: "kp", value: one }, Gain { name: "kd", value: one }]
  expect find(gains, Map.of_pairs([("ki", rule), ("kp", rule)])) == [
    Deviation { name: "kd", dumped: one, expected: none },
    Deviation { name: "ki", dumped: none, expected: rule },
  ]
}
