// Whole reports on where a dump's date comes from.
import server/scenarios
import ../main { expect_report }
import ../samples { ann, bo, cy, dated, delivered, dump_part, kp, message_with }

test "a date says if its zone is assumed, or if it's the delivery time" with scenarios {
  stated = "{ann}Date: Mon, 4 Jan 2027 11:00:00 +0100\n"
    + "Subject: =?utf-8?Q?F=C3=B6rderband?=\nMessage-ID: <a1@example.com>\n"
  messages = [
    delivered("Mon Jan  4 10:00:05 2027", stated, [dump_part("a", "AX-1", kp(0x180))]),
    delivered("Tue Jan  5 10:00:05 2027", "{bo}Date: 5 Jan 2027 14:00:00 IST\n", [
      dump_part("b", "AX-2", kp(0x180)),
    ]),
    delivered("Wed Jan  6 10:00:05 2027", "{cy}Date: after lunch\n", [
      dump_part("c", "AX-3", kp(0x180)),
    ]),
    "From mail@example.com\n" + message_with("", [dump_part("d", "AX-4", kp(0x180))]),
  ]
  expected = """
    Drive AX-1: matches the reference
      file        a.qdump
      message     1 "Förderband" <a1@example.com>
      technician  Ann <ann@example.com>
      date        2027-01-04 10:00:00 UTC

    Drive AX-2: matches the reference
      file        b.qdump
      message     2
      technician  Bo <bo@example.com>
      date        2027-01-05 14:00:00 UTC (assumed, as the message has no known time zone)

    Drive AX-3: matches the reference
      file        c.qdump
      message     3
      technician  Cy <cy@example.com>
      date        2027-01-06 10:00:05 UTC (of delivery, as the message has no usable date)

    Drive AX-4: matches the reference
      file        d.qdump
      message     4
      technician  (unknown)
      date        (unknown)

    Summary
      messages    4
      drives      4 of 4 matching the reference
      dumps       4 latest, 0 superseded, 0 unreadable

    """
  values = "AX-1 kp Q8.8 1.5\nAX-2 kp Q8.8 1.5\nAX-3 kp Q8.8 1.5\nAX-4 kp Q8.8 1.5\n"
  expect_report(messages, 0, expected, values)
}

test "a delivery time counts in each form that a From line gives it" with scenarios {
  year_ahead = dated(ann, "4 Jan 2028 10:00:00")
  messages = [
    delivered("Mon Jan  4 10:00:05 UTC 2027", year_ahead, [dump_part("ann", "A", kp(0x180))]),
    delivered("Tue Jan  5 10:00:05 2027 GMT", dated(bo, "5 Jan 2027 10:00:00"), [
      dump_part("bo", "A", kp(0x200)),
    ]),
    delivered("Wed Jan  6 10:00:05 EST 2027", cy, [dump_part("b", "B", kp(0x180))]),
    delivered("Wed Jan  6 16:30 2027", cy, [dump_part("c", "C", kp(0x180))]),
    delivered("Thu, 7 Jan 2027 10:00:05 +0100", cy, [dump_part("d", "D", kp(0x180))]),
  ]
  expected = """
    Drive A: matches the reference
      file        ann.qdump
      message     1
      technician  Ann <ann@example.com>
      date        2028-01-04 10:00:00 UTC
      warning     may not be the latest, see bo.qdump in message 2 (the date above is later than its delivery)

    Drive B: matches the reference
      file        b.qdump
      message     3
      technician  Cy <cy@example.com>
      date        2027-01-06 15:00:05 UTC (of delivery, as the message has no usable date)

    Drive C: matches the reference
      file        c.qdump
      message     4
      technician  Cy <cy@example.com>
      date        2027-01-06 16:30:00 UTC (of delivery, as the message has no usable date)

    Drive D: matches the reference
      file        d.qdump
      message     5
      technician  Cy <cy@example.com>
      date        2027-01-07 09:00:05 UTC (of delivery, as the message has no usable date)

    Superseded: drive A, by message 1
      file        bo.qdump
      message     2
      technician  Bo <bo@example.com>
      date        2027-01-05 10:00:00 UTC

    Summary
      messages    5
      drives      4 of 4 matching the reference
      dumps       4 latest, 1 superseded, 0 unreadable

    """
  values = "A kp Q8.8 1.5\nB kp Q8.8 1.5\nC kp Q8.8 1.5\nD kp Q8.8 1.5\n"
  expect_report(messages, 1, expected, values)
}
