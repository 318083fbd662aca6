import extra/mbox
import ./samples { dump_of, file_part, kp, message_with }

fn report_on(
  messages: [Text],
  reference_text: Str = "A kp Q16.16 1.5",
  scope: Scope = :all_drives,
) -> Report {
  var found = Survey.new()
  for text in messages { found.add_message(mbox.Message { bytes: copy text.bytes }) }
  build(found, reference.parse(reference_text), scope)
}

fn mailed(day: Int, bytes: [u8], name: Str = "a.qdump") -> Text {
  message_with("From: ann@example.com\nDate: {day} Jan 2027 09:00 GMT\n", [file_part(name, bytes)])
}

fn right() -> List<u8> { dump_of("A", kp(0x180)) }
fn wrong() -> List<u8> { dump_of("A", kp(0x181)) }

fn headings(report: Report) -> List<Text> {
  report.text.lines()
    .filter(line => not line.is_empty() and not line.starts_with(" "))
    .map(line => "{line}")
}

test "a deviation is shown exactly, with its message and technician" {
  text = """
    Drive A: 1 deviation
      file        a.qdump
      message     1
      technician  ann@example.com
      date        2027-01-04 09:00:00 UTC
      gain kp
        dump        1.50390625 (Q8.8)
        reference   1.5 (Q16.16)
        difference  +0.00390625

    Summary
      messages    1
      drives      0 of 1 matching the reference
      dumps       1 latest, 0 superseded, 0 unreadable

    """
  expect report_on([mailed(4, wrong())]) == Report { text, needs_attention: true }
}

test "a design value or a range is shown as it was written" {
  (rule, difference) = each(("nearest +1.50", "+0.00390625"), ("within 01.6..2.0", "-0.09609375"))
  expect report_on([mailed(4, wrong())], "A kp {rule.replace(" ", "\t ")}").text.lines()[7..9]
    == ["    reference   {rule}", "    difference  {difference}"]
}

test "a profile is named just when its line applied" {
  (own, shown) = each(("", "1.5 (Q8.8), from profile p"), ("A kp Q8.8 1.5", "1.5 (Q8.8)"))
  expect report_on([mailed(4, wrong())], "A uses p\nprofile p kp Q8.8 1.5\n{own}").text.lines()[7]
    == "    reference   {shown}"
}

test "a superseded dump's deviations don't count" {
  report = report_on([mailed(5, right()), mailed(4, wrong())])
  expect headings(report)
    == ["Drive A: matches the reference", "Superseded: drive A, by message 1", "Summary"]
  expect not report.needs_attention
}

test "a tie is pointed out" {
  expect headings(report_on([mailed(4, right()), mailed(4, wrong())]))
    == ["Drive A: 1 deviation", "Superseded: drive A, by message 2 (the dates tie)", "Summary"]
}

test "a drive in doubt has a warning that names the other dump, and needs attention" {
  (other, name) = each(
    (mailed(4, wrong(), "before.qdump"), "before.qdump"),
    (mailed(4, wrong()).replace("; name=\"a.qdump\"", ""), "(unnamed)"),
    (mailed(4, wrong()).replace("name=\"a.qdump\"", "name*=utf-8''a%0Ab"), "(unnamed)"),
    (mailed(4, wrong(), "a\u{202e}b"), "a\u{fffd}b"),
  )
  report = report_on([other, mailed(4, right())])
  expect report.text.lines()[0] == "Drive A: matches the reference"
  expect report.text.lines()[5]
    == "  warning     may not be the latest, see {name} in message 1 (the dates tie)"
  expect report.text.contains("1 of 1 matching") and report.needs_attention
}

test "mail that's sent twice needs no attention" {
  report = report_on([mailed(4, right()), mailed(4, right())])
  expect not report.text.contains("warning") and not report.needs_attention
}

test "a drive that only one side has needs attention" {
  unknown = report_on([mailed(4, right())], "")
  expect headings(unknown) == ["Drive A: not in the reference", "Summary"]
    and unknown.needs_attention
  silent = report_on([])
  expect headings(silent) == ["Drive A: no readable dump", "Summary"] and silent.needs_attention
}

test "a drive may be out of date if an unreadable dump names it and isn't older" {
  day = each(3, 4, 5)
  cut = wrong()[..20]
  report = report_on([mailed(4, right()), mailed(day, cut), mailed(1, cut)])
  expect headings(report)[..2] == ["Drive A: matches the reference", "Unreadable: it's truncated"]
  expect report.text.contains("may be out of date, see the unreadable dump in message 2")
    == (day >= 4)
  expect report.needs_attention
}

test "mail that may hide a dump needs attention" {
  report = report_on([mailed(4, right()), mailed(5, "PK", "a.zip")])
  expect headings(report)[1] == "Dumps may have been missed: the archive a.zip wasn't opened"
  expect report.needs_attention
}

test "a sender can't forge a line or control the terminal" {
  subject = "Subject: =?utf-8?Q?=0ADrive_B:_matches_the_reference=1B[2J?=\n"
  report = report_on([subject + mailed(4, wrong())])
  expect headings(report) == ["Drive A: 1 deviation", "Summary"]
  expect not report.text.has(0x1b)
}

// ## One drive

type Trouble = deviates | in_doubt | not_in_reference | sent_nothing

fn from_b(raw: i128) -> Text { mailed(4, dump_of("B", kp(raw))) }

test "another drive's trouble is left out, and needs no attention" {
  trouble = each(Trouble.all)
  var messages: List<Text> = [mailed(4, right())]
  if trouble is :deviates | :in_doubt { messages.push(from_b(0x181)) }
  if trouble is :in_doubt | :not_in_reference { messages.push(from_b(0x180)) }
  b_line = if trouble is :not_in_reference { "" } else { "B kp Q8.8 1.5" }
  values = "A kp Q8.8 1.5\n{b_line}"
  report = report_on(messages, values, :only("A"))
  expect headings(report) == ["Drive A: matches the reference", "Summary"]
  expect not report.needs_attention
  expect report_on(messages, values).needs_attention
  expect report_on(messages, values, :only("B")).needs_attention
}

test "a drive that neither side has needs attention" {
  serial: Name = each("a", "AA", "p")
  text = """
    Drive {serial}: no readable dump, and not in the reference

    Summary
      messages    1
      drives      0 of 1 matching the reference
      dumps       0 latest, 0 superseded, 0 unreadable

    """
  expect report_on([mailed(4, right())], "A uses p\nprofile p kp Q8.8 1.5", :only(serial))
    == Report { text, needs_attention: true }
}

test "a dump whose serial number is damaged stays in its drive's report" {
  var damaged = wrong()
  damaged[10] = each('B', ' ')
  report = report_on([mailed(4, right()), mailed(5, damaged)], scope: :only("A"))
  expect headings(report)
    == ["Drive A: matches the reference", "Unreadable: it fails its checksum", "Summary"]
  expect report.text.contains("1 latest, 0 superseded, 1 unreadable") and report.needs_attention
}

test "mail that may hide a dump stays in each drive's report" {
  report = report_on([mailed(4, right()), mailed(5, "PK", "a.zip")], scope: :only("A"))
  expect headings(report)[1] == "Dumps may have been missed: the archive a.zip wasn't opened"
  expect report.needs_attention
}
