import ./fixed { Fixed }
import ./samples { q, uq }

fn exactly(value: Fixed, line_number: Int, profile: Name? = none) -> Expected {
  Expected { rule: :exactly(value), line_number, profile }
}

test "each drive has its own values" {
  reference = parse("A kp Q8.8 1.5\nB kp UQ0.16 0x4000\nA ki Q4.0 -2")
  expect reference.by_serial.keys() == ["A", "B"]
  expect reference.by_serial["A"] == Values {
    own: Map.of_pairs([("kp", exactly(q(8, 8, 0x180), 1)), ("ki", exactly(q(4, 0, -2), 3))]),
  }

  expect reference.by_serial["B"]
    == Values { own: Map.of_pairs([("kp", exactly(uq(0, 16, 0x4000), 2))]) }
}

test "comments, blank lines and what Windows editors add are ignored" {
  file = concat([byte_order_mark, "# in ", [0xb5], "s\r\n\r\n  A\tkp  Q8.8 1.5 # tuned\r\n"])
  expect parse(file) == parse("\n\nA kp Q8.8 1.5")
}

test "a comment ends at a bare CR" {
  expect parse("A kp Q8.8 1 # tuned\rB kp Q8.8 2\r").by_serial.keys() == ["A", "B"]
}

table Ending | text: Str {
  lf         | "\n"
  cr_lf      | "\r\n"
  cr         | "\r"
}

test "every line counts, however each ends" (lines: List<(Bool, Ending)>) {
  var file = ""
  for index, (has_comment, ending) in lines {
    file.add("D{index} kp Q8.8 1" + (if has_comment { " # tuned" } else { "" }) + ending.text)
  }

  expect parse(file).by_serial.keys() == List.filled_by(lines.size, index => "D{index}")
  expect parse(file + "bad") fails InvalidLine {
    line_number: lines.size + 1,
    problem: :unknown_form,
  }
}

fn problem_of_third_line(line: Str) -> Text {
  _ = parse("A kp Q8.8 1\n\n{line}\n") catch e {
    expect e.line_number == 3
    return e.problem.message()
  }

  "accepted"
}

test "a bad line is refused, with its number and the reason" {
  expect problem_of_third_line(
    each("A ki 1", "A ki Q8.8 1 2", "A uses", "A Uses p", "Profile p ki Q8.8 1")
  ) == "expected SERIAL GAIN FORMAT VALUE, profile NAME GAIN FORMAT VALUE or SERIAL uses NAME"
  expect problem_of_third_line("A kï Q8.8 1")
    == "kï isn't a name of 1 to 255 visible ASCII characters"
  expect problem_of_third_line("A ki Q15 1").starts_with("Q15 isn't a format")
  expect problem_of_third_line("A ki Q8.8 0.1") == "0.1 can't be held exactly in its format"
  expect problem_of_third_line("A ki within 2..1") == "2..1 has its low end above its high end"
  expect problem_of_third_line(each("A kp Q8.8 1", "A kp nearest 1"))
    == "drive A already has a value for kp"
}

// ## Profiles

test "a drive's own line replaces its profile's or adds to it, for that drive alone" {
  reference = parse("A kp Q8.0 2\nA uses p\nB uses p\nprofile p kp Q8.0 1\nA ki Q8.0 3")
  expect reference.by_serial["A"].get("kp") == exactly(q(8, 0, 2), 1)
  expect reference.by_serial["A"].get("ki") == exactly(q(8, 0, 3), 5)
  expect reference.by_serial["B"].get("kp") == exactly(q(8, 0, 1), 4, "p")
  expect reference.by_serial["B"].get("ki") is none
}

test "a profile isn't a drive, even if they share a name" {
  reference = parse("profile p kp Q8.0 1\nprofile unused kp Q8.0 1\np ki Q8.0 2\nA uses p")
  expect reference.by_serial.keys() == ["p", "A"]
  expect reference.by_serial["p"].get("kp") is none and reference.by_serial["A"].get("ki") is none
}

test "no word is reserved" {
  reference = parse("profile uses Q8.0 1\nprofile uses uses\nprofile uses nearest Q8.0 2")
  expect reference.by_serial.keys() == ["profile"]
  expect reference.by_serial["profile"].get("uses") == exactly(q(8, 0, 1), 1)
  expect reference.by_serial["profile"].get("nearest") == exactly(q(8, 0, 2), 3, "uses")
}

fn refusal(file: Str) -> Text {
  _ = parse(file) catch e { return "{e.line_number}: {e.problem.message()}" }
  "accepted"
}

test "an unused profile's lines are checked too" {
  expect refusal("profile p kp nearest 0x1") == "1: 0x1 isn't a decimal number"
  expect refusal("profile p kp Q8.0 1\nprofile p kp Q8.0 1")
    == "2: profile p already has a value for kp"
  expect refusal(each("profile é kp Q8.0 1", "profile p é Q8.0 1", "é uses p", "A uses é"))
    .starts_with("1: é isn't a name")
}

test "a drive has only one uses line" {
  expect refusal("profile p kp Q8.0 1\nA uses p\nA uses {each("p", "q")}")
    == "3: drive A already uses profile p"
}

test "the first unknown profile is named, unless any line is invalid or repeats one" {
  file = "Z kp Q8.0 1\nB uses P\nZ uses Z\nA uses P\nprofile p kp Q8.0 1\n"
  expect refusal(file) == "2: profile P has no lines"
  expect refusal(file + "B uses P\nbad") == "6: drive B already uses profile P"
  expect refusal(file + "bad\nB uses P").starts_with("6: expected SERIAL")
}
