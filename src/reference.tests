import ./samples { q, uq }

test "each drive has its own values" {
  reference = parse("A kp Q8.8 1.5\nB kp UQ0.16 0x4000\nA ki Q4.0 -2")
  expect reference.by_serial.keys() == ["A", "B"]
  expect reference.by_serial["A"]
    == Map.of_pairs([("kp", Rule.exactly(q(8, 8, 0x180))), ("ki", Rule.exactly(q(4, 0, -2)))])
  expect reference.by_serial["B"] == Map.of_pairs([("kp", Rule.exactly(uq(0, 16, 0x4000)))])
}

test "comments, blank lines and what Windows editors add are ignored" {
  file = concat([byte_order_mark, "# in ", [0xb5], "s\r\n\r\n  A\tkp  Q8.8 1.5 # tuned\r\n"])
  expect parse(file) == parse("A kp Q8.8 1.5")
}

test "a comment ends at a bare CR" {
  expect parse("A kp Q8.8 1 # tuned\rB kp Q8.8 2\r").by_serial.keys() == ["A", "B"]
}

table Ending | text: Str {
  lf         | "\n"
  cr_lf      | "\r\n"
  cr         | "\r"
}

test "every line counts, however each ends" (lines: List<(Bool, Ending)>) {
  var file = ""
  for index, (has_comment, ending) in lines {
    file.add("D{index} kp Q8.8 1" + (if has_comment { " # tuned" } else { "" }) + ending.text)
  }

  expect parse(file).by_serial.keys() == List.filled_by(lines.size, index => "D{index}")
  expect parse(file + "bad") fails InvalidLine {
    line_number: lines.size + 1,
    problem: :wrong_word_count,
  }
}

fn problem_of_third_line(line: Str) -> Text {
  _ = parse("A kp Q8.8 1\n\n{line}\n") catch e {
    expect e.line_number == 3
    return e.problem.message()
  }

  "accepted"
}

test "a bad line is refused, with its number and the reason" {
  expect problem_of_third_line(each("A ki 1", "A ki Q8.8 1 2"))
    == "expected SERIAL GAIN FORMAT VALUE"
  expect problem_of_third_line("A kï Q8.8 1")
    == "kï isn't a name of 1 to 255 visible ASCII characters"
  expect problem_of_third_line("A ki Q15 1").starts_with("Q15 isn't a format")
  expect problem_of_third_line("A ki Q8.8 0.1") == "0.1 can't be held exactly in its format"
  expect problem_of_third_line("A ki within 2..1") == "2..1 has its low end above its high end"
  expect problem_of_third_line(each("A kp Q8.8 1", "A kp nearest 1"))
    == "drive A already has a value for kp"
}
