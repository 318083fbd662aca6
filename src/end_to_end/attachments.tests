// Whole reports on the dumps that are found in a message.
import crc
import server/scenarios
import ../main { expect_report }
import ../samples {
  Encoding, ann, bo, cy, dated, delivered, dump_of, dump_part, encoded_part, file_part, forwarded,
  from_line, kp, message_with, sent_on, unhex, uuencoded,
}

test "a dump is found in text, under another name, with none, or in a forwarded file"
    with scenarios {
  renamed = encoded_part(dump_of("AX-2", kp(0x180)), :all_escaped)
    .replace("octet-stream", "octet-stream; name=renamed.bin")
  as_text = encoded_part(dump_of("AX-3", kp(0x180)), :base64)
    .replace("application/octet-stream", "text/plain")
  old_message =
    message_with(dated(bo, "3 Jan 2027 10:00:00"), [dump_part("old", "AX-1", kp(0x200))])
  messages = [
    from_line("Mon Jan  4 10:00:05 2027")
      + dated(ann, "4 Jan 2027 10:00:00")
      + "\nHere it is.\n\n{uuencoded(dump_of("AX-1", kp(0x180)), "ann.qdump")}\n",
    delivered("Tue Jan  5 10:00:05 2027", dated(bo, "5 Jan 2027 10:00:00"), [renamed, as_text]),
    delivered("Wed Jan  6 10:00:05 2027", dated(cy, "6 Jan 2027 10:00:00"), [
      forwarded(old_message, :eml),
    ]),
  ]
  expected = """
    Drive AX-1: matches the reference
      file        ann.qdump
      message     1
      technician  Ann <ann@example.com>
      date        2027-01-04 10:00:00 UTC

    Drive AX-2: matches the reference
      file        renamed.bin
      message     2
      technician  Bo <bo@example.com>
      date        2027-01-05 10:00:00 UTC

    Drive AX-3: matches the reference
      file        (unnamed)
      message     2
      technician  Bo <bo@example.com>
      date        2027-01-05 10:00:00 UTC

    Superseded: drive AX-1, by message 1
      file        old.qdump
      message     3 (forwarded)
      technician  Bo <bo@example.com>
      date        2027-01-03 10:00:00 UTC

    Summary
      messages    3
      drives      3 of 3 matching the reference
      dumps       3 latest, 1 superseded, 0 unreadable

    """
  expect_report(messages, 0, expected, "AX-1 kp Q8.8 1.5\nAX-2 kp Q8.8 1.5\nAX-3 kp Q8.8 1.5\n")
}

// A dump of AX-1 with these records, in hexadecimal, and the right size and checksum.
fn with_records(records: Str, version: u8 = 1) -> List<u8> {
  payload = concat(["\x04AX-1", unhex(records.replace(" ", ""))])
  covered = concat([unhex("89514450"), [version], u32(payload.size).be_bytes(), payload])
  concat([covered, crc.crc32(0, covered).be_bytes()])
}

test "each kind of unreadable dump is listed with its reason" with scenarios {
  record = "02 6b70 01 08 08 0000000000000200"
  var flipped = with_records(record)
  flipped[flipped.size - 1] ^= 1
  messages = [
    sent_on(4, bo, [
      file_part("sum.qdump", flipped),
      file_part("long.qdump", with_records(record) + [0]),
      file_part("v2.qdump", with_records(record, version: 2)),
      file_part("part.qdump", with_records("02 6b70 01 08 08 00000000000002")),
      file_part("format.qdump", with_records("02 6b70 01 21 20 0000000000000000")),
      file_part("range.qdump", with_records("02 6b70 01 08 08 0000000000008000")),
      file_part("twice.qdump", with_records(record + record)),
      file_part("text.qdump", "kp is 2\n"),
    ]),
    sent_on(5, ann, [dump_part("ann", "AX-1", kp(0x180))]),
  ]
  expected = """
    Drive AX-1: matches the reference
      file        ann.qdump
      message     2
      technician  Ann <ann@example.com>
      date        2027-01-05 09:00:00 UTC

    Unreadable: it fails its checksum
      drive       AX-1 (unverified)
      file        sum.qdump
      message     1
      technician  Bo <bo@example.com>
      date        2027-01-04 09:00:00 UTC

    Unreadable: it has bytes after its checksum
      drive       AX-1 (unverified)
      file        long.qdump
      message     1
      technician  Bo <bo@example.com>
      date        2027-01-04 09:00:00 UTC

    Unreadable: its format version isn't known
      drive       AX-1 (unverified)
      file        v2.qdump
      message     1
      technician  Bo <bo@example.com>
      date        2027-01-04 09:00:00 UTC

    Unreadable: it ends in the middle of a record
      drive       AX-1 (unverified)
      file        part.qdump
      message     1
      technician  Bo <bo@example.com>
      date        2027-01-04 09:00:00 UTC

    Unreadable: a gain has an invalid Q format
      drive       AX-1 (unverified)
      file        format.qdump
      message     1
      technician  Bo <bo@example.com>
      date        2027-01-04 09:00:00 UTC

    Unreadable: a gain is outside the range of its Q format
      drive       AX-1 (unverified)
      file        range.qdump
      message     1
      technician  Bo <bo@example.com>
      date        2027-01-04 09:00:00 UTC

    Unreadable: it has two gains with the same name
      drive       AX-1 (unverified)
      file        twice.qdump
      message     1
      technician  Bo <bo@example.com>
      date        2027-01-04 09:00:00 UTC

    Unreadable: it doesn't begin as a dump does
      file        text.qdump
      message     1
      technician  Bo <bo@example.com>
      date        2027-01-04 09:00:00 UTC

    Summary
      messages    2
      drives      1 of 1 matching the reference
      dumps       1 latest, 0 superseded, 8 unreadable

    """
  expect_report(messages, 1, expected, "AX-1 kp Q8.8 1.5\n")
}

test "a reply with small slips in its attachments' encodings needs no attention" with scenarios {
  parts = [
    "\nPut back.\n\n-----Original Message-----\n{dated(cy, "3 Jan 2027 10:00:00")}\nPlease put kp back.\n",
    dump_part("ann", "A", kp(0x180)),
    "Content-Type: image/jpeg; name=p.jpg\nContent-Transfer-Encoding: base64\n\n/9j/4AAQSkZJRgAAAQIDBAUGBwgJCgsMDQ4PEBESEw\n",
    "Content-Type: text/plain; name=log.txt\nContent-Transfer-Encoding: quoted-printable\n\nkp = 1.5\n",
    "Content-Type: text/plain; name=notes.txt\nContent-Transfer-Encoding: 8-bit\n\nAll quiet.\n",
  ]
  expected = """
    Drive A: matches the reference
      file        ann.qdump
      message     1
      technician  Ann <ann@example.com>
      date        2027-01-04 09:00:00 UTC

    Summary
      messages    1
      drives      1 of 1 matching the reference
      dumps       1 latest, 0 superseded, 0 unreadable

    """
  expect_report([sent_on(4, ann, parts)], 0, expected)
}
