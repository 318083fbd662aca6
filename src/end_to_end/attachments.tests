// Whole reports on the dumps that are found in a message.
import server/scenarios
import ../main { expect_report }
import ../samples { ann, cy, dated, dump_part, kp, sent_on }

test "a reply with small slips in its attachments' encodings needs no attention" with scenarios {
  parts = [
    "\nPut back.\n\n-----Original Message-----\n{dated(cy, "3 Jan 2027 10:00:00")}\nPlease put kp back.\n",
    dump_part("ann", "A", kp(0x180)),
    "Content-Type: image/jpeg; name=p.jpg\nContent-Transfer-Encoding: base64\n\n/9j/4AAQSkZJRgAAAQIDBAUGBwgJCgsMDQ4PEBESEw\n",
    "Content-Type: text/plain; name=log.txt\nContent-Transfer-Encoding: quoted-printable\n\nkp = 1.5\n",
    "Content-Type: text/plain; name=notes.txt\nContent-Transfer-Encoding: 8-bit\n\nAll quiet.\n",
  ]
  expected = """
    Drive A: matches the reference
      file        ann.qdump
      message     1
      technician  Ann <ann@example.com>
      date        2027-01-04 09:00:00 UTC

    Summary
      messages    1
      drives      1 of 1 matching the reference
      dumps       1 latest, 0 superseded, 0 unreadable

    """
  expect_report([sent_on(4, ann, parts)], 0, expected)
}
