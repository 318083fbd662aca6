// Whole reports on mail that may hide a dump.
import server/scenarios { run_command }
import ../main { expect_report, with_tool }
import ../samples {
  ann, bo, cy, dated, delivered, dump_of, dump_part, file_part, from_line, heading, kp,
  message_with, sent_on, unhex, uuencoded, zipped,
}

// ## Files that aren't opened

test "each kind of mail that isn't opened is listed with its reason" with scenarios {
  saved = message_with(dated(bo, "5 Jan 2027 10:00:00"), [dump_part("bo", "AX-1", kp(0x200))])
  di = "From: Di <di@example.com>\n"
  ed = "From: Ed <ed@example.com>\n"
  messages = [
    delivered("Mon Jan  4 10:00:05 2027", dated(ann, "4 Jan 2027 10:00:00"), [
      dump_part("ann", "AX-1", kp(0x180)),
    ]),
    delivered("Tue Jan  5 10:00:05 2027", dated(bo, "5 Jan 2027 10:00:00"), [
      file_part("Dumps.ZIP", "packed"),
      file_part("dumps", concat([unhex("377abcaf271c"), "packed"])),
      file_part("image001.emz", concat([unhex("1f8b08"), "a logo"])),
    ]),
    from_line("Wed Jan  6 10:00:05 2027")
      + dated(cy, "6 Jan 2027 10:00:00")
      + "\n-----BEGIN PGP MESSAGE-----\n\nsealed\n-----END PGP MESSAGE-----\n\n",
    delivered("Thu Jan  7 10:00:05 2027", dated(di, "7 Jan 2027 10:00:00"), [
      file_part("Retune", saved),
    ]),
    delivered("Thu Jan  7 10:00:05 2027", dated(ed, "7 Jan 2027 10:00:00"), [
      file_part("notes.bin", "notes").replace("base64", "x-rot13"),
    ]),
  ]
  expected = """
    Drive AX-1: matches the reference
      file        ann.qdump
      message     1
      technician  Ann <ann@example.com>
      date        2027-01-04 10:00:00 UTC

    Dumps may have been missed: the archive Dumps.ZIP wasn't opened
      message     2
      technician  Bo <bo@example.com>
      date        2027-01-05 10:00:00 UTC

    Dumps may have been missed: the archive dumps wasn't opened
      message     2
      technician  Bo <bo@example.com>
      date        2027-01-05 10:00:00 UTC

    Dumps may have been missed: its S/MIME or PGP content wasn't opened
      message     3
      technician  Cy <cy@example.com>
      date        2027-01-06 10:00:00 UTC

    Dumps may have been missed: it has a dump that isn't attached in a way that can be read
      message     4
      technician  Di <di@example.com>
      date        2027-01-07 10:00:00 UTC

    Dumps may have been missed: a part's Content-Transfer-Encoding isn't known
      message     5
      technician  Ed <ed@example.com>
      date        2027-01-07 10:00:00 UTC

    Summary
      messages    5
      drives      1 of 1 matching the reference
      dumps       1 latest, 0 superseded, 0 unreadable

    """
  expect_report(messages, 1, expected, "AX-1 kp Q8.8 1.5\n")
}

test "a renamed zip needs attention though it holds a Word file, and that file doesn't"
    with scenarios {
  word_file = zipped([
    ("[Content_Types].xml", concat(["<Types/>"])),
    ("word/document.xml", concat(["<document/>"])),
  ])
  site = zipped([("A.bin", concat(["packed"])), ("report.docx", word_file)])
  messages = [
    sent_on(4, ann, [dump_part("ann", "A", kp(0x180))]),
    sent_on(5, bo, [file_part("site.zi_", site)]),
    sent_on(6, cy, [file_part("report.docx", word_file)]),
  ]
  expected = """
    Drive A: matches the reference
      file        ann.qdump
      message     1
      technician  Ann <ann@example.com>
      date        2027-01-04 09:00:00 UTC

    Dumps may have been missed: the archive site.zi_ wasn't opened
      message     2
      technician  Bo <bo@example.com>
      date        2027-01-05 09:00:00 UTC

    Summary
      messages    3
      drives      1 of 1 matching the reference
      dumps       1 latest, 0 superseded, 0 unreadable

    """
  expect_report(messages, 1, expected)
}

// ## A dump that's in a message, but isn't its own

const cy_has_anothers_dump = """
  Drive A: matches the reference
    file        ann.qdump
    message     1
    technician  Ann <ann@example.com>
    date        2027-01-04 09:00:00 UTC

  Dumps may have been missed: it has a dump that isn't attached in a way that can be read
    message     2
    technician  Cy <cy@example.com>
    date        2027-01-03 09:00:00 UTC

  Summary
    messages    2
    drives      1 of 1 matching the reference
    dumps       1 latest, 0 superseded, 0 unreadable

  """

fn uuencoded_kp(name: Str, raw: i128) -> Text { uuencoded(dump_of("A", kp(raw)), "{name}.qdump") }

test "a message that runs into one with the same boundary doesn't take its dump" with scenarios {
  multipart = "Content-Type: multipart/mixed; boundary=part\n\n--part\n\n"
  cut_off = heading(3, cy) + "{multipart}I will be on site tomo"
  whole =
    heading(5, bo) + "{multipart}Retuned.\n--part\n{dump_part("bo", "A", kp(0x200))}--part--\n\n"
  expect_report(
    [sent_on(4, ann, [dump_part("ann", "A", kp(0x180))]), cut_off, whole],
    1,
    cy_has_anothers_dump,
  )
}

test "plain text that runs into more doesn't take its uuencoded dump" with scenarios {
  messages = [
    sent_on(4, ann, [dump_part("ann", "A", kp(0x180))]),
    heading(3, cy) + "\nI will be on site ",
    heading(5, bo) + "\n" + uuencoded_kp("bo", 0x200) + "\n",
  ]
  expect_report(messages, 1, cy_has_anothers_dump)
}

test "a uuencoded dump in pasted mail supersedes nothing" with scenarios {
  body = "\n{uuencoded_kp("ann", 0x180)}\n"
  pasted = dated(ann, "Mon, 04 Jan 2027 09:00:00") + body
  messages = [
    heading(4, ann) + body,
    sent_on(5, bo, [dump_part("bo", "A", kp(0x200))]),
    heading(6, cy) + "\nSee below.\n\n-----Original Message-----\n{pasted}",
  ]
  expected = """
    Drive A: 1 deviation
      file        bo.qdump
      message     2
      technician  Bo <bo@example.com>
      date        2027-01-05 09:00:00 UTC
      gain kp
        dump        2 (Q8.8)
        reference   1.5 (Q8.8)
        difference  +0.5

    Superseded: drive A, by message 2
      file        ann.qdump
      message     1
      technician  Ann <ann@example.com>
      date        2027-01-04 09:00:00 UTC

    Dumps may have been missed: it has a dump that isn't attached in a way that can be read
      message     3
      technician  Cy <cy@example.com>
      date        2027-01-06 09:00:00 UTC

    Summary
      messages    3
      drives      0 of 1 matching the reference
      dumps       1 latest, 1 superseded, 0 unreadable

    """
  expect_report(messages, 1, expected)
}

test "a message that the one before it has swallowed needs attention" with scenarios {
  time = "Mon Jan  4 09:15:02 2027"
  first = delivered(time, "", [dump_part("a", "A", kp(0x100))])
  retuned = delivered(time, "", [dump_part("a", "A", kp(0x200))])
  swallower = from_line(time) + each(
    "Subject: Lunch\n\nThe disk filled up he",
    "Content-Length: {retuned.size + 3}\n\nHi\n\n",
  )
  with_tool(first + swallower + retuned, "A kp Q8.8 1\n", () => {
    outcome = run_command("mail ref")
    expect outcome.exit_code == 1 and outcome.stdout.count("Dumps may have been missed") == 1
  })
}

test "a dump with two senders is shown with the first, and needs attention" with scenarios {
  headers = dated(cy, "3 Jan 2027 10:00:00") + dated(bo, "5 Jan 2027 10:00:00")
  messages = [
    delivered("Mon Jan  4 10:00:05 2027", dated(ann, "4 Jan 2027 10:00:00"), [
      dump_part("ann", "AX-1", kp(0x180)),
    ]),
    delivered("Sun Jan  3 10:00:05 2027", headers, [dump_part("bo", "AX-1", kp(0x200))]),
  ]
  expected = """
    Drive AX-1: matches the reference
      file        ann.qdump
      message     1
      technician  Ann <ann@example.com>
      date        2027-01-04 10:00:00 UTC

    Superseded: drive AX-1, by message 1
      file        bo.qdump
      message     2
      technician  Cy <cy@example.com>
      date        2027-01-03 10:00:00 UTC

    Dumps may have been missed: it has two senders or dates, so it may be two messages run together
      message     2
      technician  Cy <cy@example.com>
      date        2027-01-03 10:00:00 UTC

    Summary
      messages    2
      drives      1 of 1 matching the reference
      dumps       1 latest, 1 superseded, 0 unreadable

    """
  expect_report(messages, 1, expected, "AX-1 kp Q8.8 1.5\n")
}
