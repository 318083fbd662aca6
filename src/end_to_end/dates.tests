// Whole reports on where a dump's date comes from.
import server/scenarios
import ../main { expect_report }
import ../samples { ann, bo, cy, dated, delivered, dump_part, kp }

test "a delivery time counts in each form that a From line gives it" with scenarios {
  year_ahead = dated(ann, "4 Jan 2028 10:00:00")
  messages = [
    delivered("Mon Jan  4 10:00:05 UTC 2027", year_ahead, [dump_part("ann", "A", kp(0x180))]),
    delivered("Tue Jan  5 10:00:05 2027 GMT", dated(bo, "5 Jan 2027 10:00:00"), [
      dump_part("bo", "A", kp(0x200)),
    ]),
    delivered("Wed Jan  6 10:00:05 EST 2027", cy, [dump_part("b", "B", kp(0x180))]),
    delivered("Wed Jan  6 16:30 2027", cy, [dump_part("c", "C", kp(0x180))]),
    delivered("Thu, 7 Jan 2027 10:00:05 +0100", cy, [dump_part("d", "D", kp(0x180))]),
  ]
  expected = """
    Drive A: matches the reference
      file        ann.qdump
      message     1
      technician  Ann <ann@example.com>
      date        2028-01-04 10:00:00 UTC
      warning     may not be the latest, see bo.qdump in message 2 (the date above is later than its delivery)

    Drive B: matches the reference
      file        b.qdump
      message     3
      technician  Cy <cy@example.com>
      date        2027-01-06 15:00:05 UTC (of delivery, as the message has no usable date)

    Drive C: matches the reference
      file        c.qdump
      message     4
      technician  Cy <cy@example.com>
      date        2027-01-06 16:30:00 UTC (of delivery, as the message has no usable date)

    Drive D: matches the reference
      file        d.qdump
      message     5
      technician  Cy <cy@example.com>
      date        2027-01-07 09:00:05 UTC (of delivery, as the message has no usable date)

    Superseded: drive A, by message 1
      file        bo.qdump
      message     2
      technician  Bo <bo@example.com>
      date        2027-01-05 10:00:00 UTC

    Summary
      messages    5
      drives      4 of 4 matching the reference
      dumps       4 latest, 1 superseded, 0 unreadable

    """
  values = "A kp Q8.8 1.5\nB kp Q8.8 1.5\nC kp Q8.8 1.5\nD kp Q8.8 1.5\n"
  expect_report(messages, 1, expected, values)
}
