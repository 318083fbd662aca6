// These tests run the real main on a simulated machine, for its exit codes. Those in end_to_end/ do
// the same for whole reports, by subject.
import server/scenarios { CommandResult, run_command, start_command, write_file }
import ./samples {
  ann, bo, cy, dated, delivered, dump_of, dump_part, file_part, from_line, heading, kp,
  message_with, sent_on, uuencoded, zipped,
}

const example_mailbox: Str = embed "../example/mail.mbox"
const example_reference: Str = embed "../example/reference.txt"
const example_report: Str = embed "../example/report.txt"

// Runs `scene` on a machine that has the tool, with a mailbox in mail and a reference in ref.
pub fn with_tool(mail: Str, values: Str, scene: fn()) {
  scenarios.run(main, autostart: false, files: [("mail", mail), ("ref", values)], scene)
}

pub fn expect_report(
  messages: [Text],
  exit_code: u8,
  stdout: Str,
  values: Str = "A kp Q8.8 1.5\n",
) {
  with_tool(messages.join(""), values, () => {
    expect run_command("mail ref") == CommandResult { exit_code, stdout }
  })
}

pub fn refusal(message: Str) -> CommandResult {
  CommandResult { exit_code: 2, stderr: "dumpcheck: {message}\n" }
}

test "the example has findings, and exits with 1" with scenarios {
  with_tool(example_mailbox, example_reference, () => {
    expect run_command("mail ref") == CommandResult { exit_code: 1, stdout: example_report }
  })
}

test "a mailbox in which every drive matches exits with 0" with scenarios {
  mail = from_line("Mon Jan  4 09:15:02 2027") + message_with("", [dump_part("a", "A", kp(-0x180))])
  with_tool(mail, "A kp Q2.62 -1.5\n", () => {
    outcome = run_command("mail ref")
    expect outcome.exit_code == 0 and outcome.stdout.starts_with("Drive A: matches the reference\n")
    expect outcome.stdout.contains("2027-01-04 09:15:02 UTC (of delivery")
  })
}

test "a message that the one before it has swallowed needs attention" with scenarios {
  time = "Mon Jan  4 09:15:02 2027"
  first = delivered(time, "", [dump_part("a", "A", kp(0x100))])
  retuned = delivered(time, "", [dump_part("a", "A", kp(0x200))])
  swallower = from_line(time) + each(
    "Subject: Lunch\n\nThe disk filled up he",
    "Content-Length: {retuned.size + 3}\n\nHi\n\n",
  )
  with_tool(first + swallower + retuned, "A kp Q8.8 1\n", () => {
    outcome = run_command("mail ref")
    expect outcome.exit_code == 1 and outcome.stdout.count("Dumps may have been missed") == 1
  })
}

test "an empty mailbox has no dump for any drive" with scenarios {
  with_tool("", example_reference, () => {
    outcome = run_command("mail ref")
    expect outcome.exit_code == 1 and outcome.stdout.count("no readable dump") == 3
  })
}

test "input that can't be used exits with 2, and prints no report" with scenarios {
  with_tool(example_mailbox, example_reference, () => {
    write_file("bad", "\nA kp Q8.8 0.1\n")
    expect run_command("mail bad") == refusal("bad:2: 0.1 can't be held exactly in its format")
    expect run_command("mail x") == refusal("x: no such file or folder")
    expect run_command("x ref") == refusal("x: no such file or folder")
    expect run_command("ref ref") == refusal("ref: {mbox.FormatError {}}")
    expect run_command("mail").exit_code == 2
  })
}

test "a reader that goes away ends the tool with 141" with scenarios {
  with_tool(example_mailbox, example_reference, () => {
    process = start_command("mail ref")
    process.close_output()
    expect process.wait_for_exit(1m) == 141
  })
}

// ## Delivery times

test "a delivery time counts in each form that a From line gives it" with scenarios {
  year_ahead = dated(ann, "4 Jan 2028 10:00:00")
  messages = [
    delivered("Mon Jan  4 10:00:05 UTC 2027", year_ahead, [dump_part("ann", "A", kp(0x180))]),
    delivered("Tue Jan  5 10:00:05 2027 GMT", dated(bo, "5 Jan 2027 10:00:00"), [
      dump_part("bo", "A", kp(0x200)),
    ]),
    delivered("Wed Jan  6 10:00:05 EST 2027", cy, [dump_part("b", "B", kp(0x180))]),
    delivered("Wed Jan  6 16:30 2027", cy, [dump_part("c", "C", kp(0x180))]),
    delivered("Thu, 7 Jan 2027 10:00:05 +0100", cy, [dump_part("d", "D", kp(0x180))]),
  ]
  expected = """
    Drive A: matches the reference
      file        ann.qdump
      message     1
      technician  Ann <ann@example.com>
      date        2028-01-04 10:00:00 UTC
      warning     may not be the latest, see bo.qdump in message 2 (the date above is later than its delivery)

    Drive B: matches the reference
      file        b.qdump
      message     3
      technician  Cy <cy@example.com>
      date        2027-01-06 15:00:05 UTC (of delivery, as the message has no usable date)

    Drive C: matches the reference
      file        c.qdump
      message     4
      technician  Cy <cy@example.com>
      date        2027-01-06 16:30:00 UTC (of delivery, as the message has no usable date)

    Drive D: matches the reference
      file        d.qdump
      message     5
      technician  Cy <cy@example.com>
      date        2027-01-07 09:00:05 UTC (of delivery, as the message has no usable date)

    Superseded: drive A, by message 1
      file        bo.qdump
      message     2
      technician  Bo <bo@example.com>
      date        2027-01-05 10:00:00 UTC

    Summary
      messages    5
      drives      4 of 4 matching the reference
      dumps       4 latest, 1 superseded, 0 unreadable

    """
  values = "A kp Q8.8 1.5\nB kp Q8.8 1.5\nC kp Q8.8 1.5\nD kp Q8.8 1.5\n"
  expect_report(messages, 1, expected, values)
}

// ## A dump that's in a message, but isn't its own

const cy_has_anothers_dump = """
  Drive A: matches the reference
    file        ann.qdump
    message     1
    technician  Ann <ann@example.com>
    date        2027-01-04 09:00:00 UTC

  Dumps may have been missed: it has a dump that isn't attached in a way that can be read
    message     2
    technician  Cy <cy@example.com>
    date        2027-01-03 09:00:00 UTC

  Summary
    messages    2
    drives      1 of 1 matching the reference
    dumps       1 latest, 0 superseded, 0 unreadable

  """

fn uuencoded_kp(name: Str, raw: i128) -> Text { uuencoded(dump_of("A", kp(raw)), "{name}.qdump") }

test "a message that runs into one with the same boundary doesn't take its dump" with scenarios {
  multipart = "Content-Type: multipart/mixed; boundary=part\n\n--part\n\n"
  cut_off = heading(3, cy) + "{multipart}I will be on site tomo"
  whole =
    heading(5, bo) + "{multipart}Retuned.\n--part\n{dump_part("bo", "A", kp(0x200))}--part--\n\n"
  expect_report(
    [sent_on(4, ann, [dump_part("ann", "A", kp(0x180))]), cut_off, whole],
    1,
    cy_has_anothers_dump,
  )
}

test "plain text that runs into more doesn't take its uuencoded dump" with scenarios {
  messages = [
    sent_on(4, ann, [dump_part("ann", "A", kp(0x180))]),
    heading(3, cy) + "\nI will be on site ",
    heading(5, bo) + "\n" + uuencoded_kp("bo", 0x200) + "\n",
  ]
  expect_report(messages, 1, cy_has_anothers_dump)
}

test "a uuencoded dump in pasted mail supersedes nothing" with scenarios {
  body = "\n{uuencoded_kp("ann", 0x180)}\n"
  pasted = dated(ann, "Mon, 04 Jan 2027 09:00:00") + body
  messages = [
    heading(4, ann) + body,
    sent_on(5, bo, [dump_part("bo", "A", kp(0x200))]),
    heading(6, cy) + "\nSee below.\n\n-----Original Message-----\n{pasted}",
  ]
  expected = """
    Drive A: 1 deviation
      file        bo.qdump
      message     2
      technician  Bo <bo@example.com>
      date        2027-01-05 09:00:00 UTC
      gain kp
        dump        2 (Q8.8)
        reference   1.5 (Q8.8)
        difference  +0.5

    Superseded: drive A, by message 2
      file        ann.qdump
      message     1
      technician  Ann <ann@example.com>
      date        2027-01-04 09:00:00 UTC

    Dumps may have been missed: it has a dump that isn't attached in a way that can be read
      message     3
      technician  Cy <cy@example.com>
      date        2027-01-06 09:00:00 UTC

    Summary
      messages    3
      drives      0 of 1 matching the reference
      dumps       1 latest, 1 superseded, 0 unreadable

    """
  expect_report(messages, 1, expected)
}

// ## Attachments that aren't dumps

test "a renamed zip needs attention though it holds a Word file, and that file doesn't"
    with scenarios {
  word_file = zipped([
    ("[Content_Types].xml", concat(["<Types/>"])),
    ("word/document.xml", concat(["<document/>"])),
  ])
  site = zipped([("A.bin", concat(["packed"])), ("report.docx", word_file)])
  messages = [
    sent_on(4, ann, [dump_part("ann", "A", kp(0x180))]),
    sent_on(5, bo, [file_part("site.zi_", site)]),
    sent_on(6, cy, [file_part("report.docx", word_file)]),
  ]
  expected = """
    Drive A: matches the reference
      file        ann.qdump
      message     1
      technician  Ann <ann@example.com>
      date        2027-01-04 09:00:00 UTC

    Dumps may have been missed: the archive site.zi_ wasn't opened
      message     2
      technician  Bo <bo@example.com>
      date        2027-01-05 09:00:00 UTC

    Summary
      messages    3
      drives      1 of 1 matching the reference
      dumps       1 latest, 0 superseded, 0 unreadable

    """
  expect_report(messages, 1, expected)
}

test "a reply with small slips in its attachments' encodings needs no attention" with scenarios {
  parts = [
    "\nPut back.\n\n-----Original Message-----\n{dated(cy, "3 Jan 2027 10:00:00")}\nPlease put kp back.\n",
    dump_part("ann", "A", kp(0x180)),
    "Content-Type: image/jpeg; name=p.jpg\nContent-Transfer-Encoding: base64\n\n/9j/4AAQSkZJRgAAAQIDBAUGBwgJCgsMDQ4PEBESEw\n",
    "Content-Type: text/plain; name=log.txt\nContent-Transfer-Encoding: quoted-printable\n\nkp = 1.5\n",
    "Content-Type: text/plain; name=notes.txt\nContent-Transfer-Encoding: 8-bit\n\nAll quiet.\n",
  ]
  expected = """
    Drive A: matches the reference
      file        ann.qdump
      message     1
      technician  Ann <ann@example.com>
      date        2027-01-04 09:00:00 UTC

    Summary
      messages    1
      drives      1 of 1 matching the reference
      dumps       1 latest, 0 superseded, 0 unreadable

    """
  expect_report([sent_on(4, ann, parts)], 0, expected)
}
