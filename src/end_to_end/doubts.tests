// Whole reports on a drive whose compared dump may not be the latest.
import server/scenarios
import ../dump { Name }
import ../fixed { Fixed }
import ../main { expect_report }
import ../samples {
  ann, ann_lee, bo, cy, dated, delivered, dump_of, dump_part, file_part, forwarded, kp,
  message_with, q, sent_on, uq,
}

// ## Ties and missing dates

test "a before and an after dump in one message need attention" with scenarios {
  messages = [
    sent_on(4, ann, [dump_part("before", "A", kp(0x1c0)), dump_part("after", "A", kp(0x180))]),
  ]
  expected = """
    Drive A: matches the reference
      file        after.qdump
      message     1
      technician  Ann <ann@example.com>
      date        2027-01-04 09:00:00 UTC
      warning     may not be the latest, see before.qdump in message 1 (the dates tie)

    Superseded: drive A, by message 1 (the dates tie)
      file        before.qdump
      message     1
      technician  Ann <ann@example.com>
      date        2027-01-04 09:00:00 UTC

    Summary
      messages    1
      drives      1 of 1 matching the reference
      dumps       1 latest, 1 superseded, 0 unreadable

    """
  expect_report(messages, 1, expected)
}

test "a fresh dump clears a tie and a missing date" with scenarios {
  messages = [
    sent_on(4, ann, [dump_part("a", "A", kp(0x1c0))]),
    sent_on(4, bo, [dump_part("b", "A", kp(0x200))]),
    sent_on(5, bo, [forwarded(message_with(ann, [dump_part("c", "A", kp(0x1c0))]))]),
    sent_on(6, ann, [dump_part("d", "A", kp(0x180))]),
  ]
  expected = """
    Drive A: matches the reference
      file        d.qdump
      message     4
      technician  Ann <ann@example.com>
      date        2027-01-06 09:00:00 UTC

    Superseded: drive A, by message 4
      file        a.qdump
      message     1
      technician  Ann <ann@example.com>
      date        2027-01-04 09:00:00 UTC

    Superseded: drive A, by message 4
      file        b.qdump
      message     2
      technician  Bo <bo@example.com>
      date        2027-01-04 09:00:00 UTC

    Superseded: drive A, by message 4
      file        c.qdump
      message     3 (forwarded)
      technician  Ann <ann@example.com>
      date        (unknown)

    Summary
      messages    4
      drives      1 of 1 matching the reference
      dumps       1 latest, 3 superseded, 0 unreadable

    """
  expect_report(messages, 0, expected)
}

test "the warning comes after that of an unreadable dump, and before the gains" with scenarios {
  whole = dump_of("A", kp(0x180))
  messages = [
    sent_on(4, ann, [dump_part("a", "A", kp(0x1c0))]),
    sent_on(5, bo, [forwarded(message_with(ann, [dump_part("b", "A", kp(0x180))]))]),
    sent_on(6, bo, [file_part("c.qdump", whole[..whole.size - 1])]),
  ]
  expected = """
    Drive A: 1 deviation
      file        a.qdump
      message     1
      technician  Ann <ann@example.com>
      date        2027-01-04 09:00:00 UTC
      warning     may be out of date, see the unreadable dump in message 3
      warning     may not be the latest, see b.qdump in message 2 (it has no date)
      gain kp
        dump        1.75 (Q8.8)
        reference   1.5 (Q8.8)
        difference  +0.25

    Superseded: drive A, by message 1
      file        b.qdump
      message     2 (forwarded)
      technician  Ann <ann@example.com>
      date        (unknown)

    Unreadable: it's truncated
      drive       A (unverified)
      file        c.qdump
      message     3
      technician  Bo <bo@example.com>
      date        2027-01-06 09:00:00 UTC

    Summary
      messages    3
      drives      0 of 1 matching the reference
      dumps       1 latest, 1 superseded, 1 unreadable

    """
  expect_report(messages, 1, expected)
}

// ## Which gains differ

test "a tie with the same gains in another order and format needs none" with scenarios {
  narrow: List<(Name, Fixed)> = [("kp", q(8, 8, 0x180)), ("ki", q(1, 15, 0x2000))]
  wide: List<(Name, Fixed)> = [
    ("ki", uq(0, 64, 0x4000_0000_0000_0000)),
    ("kp", q(32, 32, 0x1_8000_0000)),
  ]
  messages = [
    sent_on(4, ann, [dump_part("a", "A", narrow)]),
    sent_on(4, bo, [dump_part("b", "A", wide)]),
  ]
  expected = """
    Drive A: matches the reference
      file        b.qdump
      message     2
      technician  Bo <bo@example.com>
      date        2027-01-04 09:00:00 UTC

    Superseded: drive A, by message 2 (the dates tie)
      file        a.qdump
      message     1
      technician  Ann <ann@example.com>
      date        2027-01-04 09:00:00 UTC

    Summary
      messages    2
      drives      1 of 1 matching the reference
      dumps       1 latest, 1 superseded, 0 unreadable

    """
  expect_report(messages, 0, expected, "A kp Q8.8 1.5\nA ki Q1.15 0.25\n")
}

test "one bit or one more gain casts doubt, even on a drive that isn't in the reference"
    with scenarios {
  w1 = dump_part("w1", "W", [("kp", uq(0, 64, 0x8000_0000_0000_0001))])
  w2 = dump_part("w2", "W", [("kp", q(1, 63, 0x4000_0000_0000_0000))])
  gains: List<(Name, Fixed)> = [("kp", q(8, 8, 0x180)), ("ki", q(8, 8, 0))]
  messages = [
    sent_on(4, ann, [w1, dump_part("a1", "A", gains)]),
    sent_on(4, bo, [w2, dump_part("a2", "A", kp(0x180))]),
  ]
  expected = """
    Drive A: matches the reference
      file        a2.qdump
      message     2
      technician  Bo <bo@example.com>
      date        2027-01-04 09:00:00 UTC
      warning     may not be the latest, see a1.qdump in message 1 (the dates tie)

    Drive W: not in the reference
      file        w2.qdump
      message     2
      technician  Bo <bo@example.com>
      date        2027-01-04 09:00:00 UTC
      warning     may not be the latest, see w1.qdump in message 1 (the dates tie)

    Superseded: drive A, by message 2 (the dates tie)
      file        a1.qdump
      message     1
      technician  Ann <ann@example.com>
      date        2027-01-04 09:00:00 UTC

    Superseded: drive W, by message 2 (the dates tie)
      file        w1.qdump
      message     1
      technician  Ann <ann@example.com>
      date        2027-01-04 09:00:00 UTC

    Summary
      messages    2
      drives      1 of 2 matching the reference
      dumps       2 latest, 2 superseded, 0 unreadable

    """
  expect_report(messages, 1, expected)
}

test "a doubt goes by exact values, whatever the reference allows" with scenarios {
  messages = [
    sent_on(4, ann_lee, [
      dump_part("before", "AX-1", [("speed.kp", q(8, 8, 0x181))]),
      dump_part("after", "AX-1", [("speed.kp", q(8, 8, 0x180))]),
      dump_part("wide", "AX-2", [("speed.ki", q(16, 16, 0x1a00))]),
      dump_part("narrow", "AX-2", [("speed.ki", q(8, 8, 0x1a))]),
    ]),
  ]
  values = """
    AX-1 speed.kp within 1.4..1.6
    AX-2 speed.ki nearest 0.1

    """
  expected = """
    Drive AX-1: matches the reference
      file        after.qdump
      message     1
      technician  Ann Lee <ann@example.com>
      date        2027-01-04 09:00:00 UTC
      warning     may not be the latest, see before.qdump in message 1 (the dates tie)

    Drive AX-2: matches the reference
      file        narrow.qdump
      message     1
      technician  Ann Lee <ann@example.com>
      date        2027-01-04 09:00:00 UTC

    Superseded: drive AX-1, by message 1 (the dates tie)
      file        before.qdump
      message     1
      technician  Ann Lee <ann@example.com>
      date        2027-01-04 09:00:00 UTC

    Superseded: drive AX-2, by message 1 (the dates tie)
      file        wide.qdump
      message     1
      technician  Ann Lee <ann@example.com>
      date        2027-01-04 09:00:00 UTC

    Summary
      messages    1
      drives      2 of 2 matching the reference
      dumps       2 latest, 2 superseded, 0 unreadable

    """
  expect_report(messages, 1, expected, values)
}

// ## Fast clocks

fn sent_by_a_laptop_in_2037(part: Text) -> Text {
  delivered("Mon Jan  4 09:00:00 2027", dated(ann, "Sun, 04 Jan 2037 09:00:00"), [part])
}

test "a date far in the future is doubted for the last dump that differs" with scenarios {
  messages = [
    sent_by_a_laptop_in_2037(dump_part("a", "A", kp(0x180))),
    sent_on(5, bo, [dump_part("b", "A", kp(0x1c0))]),
    sent_on(6, bo, [dump_part("c", "A", kp(0x200))]),
    sent_on(7, bo, [dump_part("d", "A", kp(0x180))]),
  ]
  expected = """
    Drive A: matches the reference
      file        a.qdump
      message     1
      technician  Ann <ann@example.com>
      date        2037-01-04 09:00:00 UTC
      warning     may not be the latest, see c.qdump in message 3 (the date above is later than its delivery)

    Superseded: drive A, by message 1
      file        b.qdump
      message     2
      technician  Bo <bo@example.com>
      date        2027-01-05 09:00:00 UTC

    Superseded: drive A, by message 1
      file        c.qdump
      message     3
      technician  Bo <bo@example.com>
      date        2027-01-06 09:00:00 UTC

    Superseded: drive A, by message 1
      file        d.qdump
      message     4
      technician  Bo <bo@example.com>
      date        2027-01-07 09:00:00 UTC

    Summary
      messages    4
      drives      1 of 1 matching the reference
      dumps       1 latest, 3 superseded, 0 unreadable

    """
  expect_report(messages, 1, expected)
}

test "a clock is doubted from one second past 24 hours fast" with scenarios {
  retuned = [dump_part("a2", "A", kp(0x1c0)), dump_part("b2", "B", kp(0x1c0))]
  messages = [
    delivered("Mon Jan  4 09:00:00 2027", dated(ann, "Tue, 05 Jan 2027 09:00:00"), [
      dump_part("a", "A", kp(0x180)),
    ]),
    delivered("Mon Jan  4 09:00:00 2027", dated(ann, "Tue, 05 Jan 2027 09:00:01"), [
      dump_part("b", "B", kp(0x180)),
    ]),
    delivered("Mon Jan  4 12:00:00 2027", dated(bo, "Mon, 04 Jan 2027 12:00:00"), retuned),
  ]
  expected = """
    Drive A: matches the reference
      file        a.qdump
      message     1
      technician  Ann <ann@example.com>
      date        2027-01-05 09:00:00 UTC

    Drive B: matches the reference
      file        b.qdump
      message     2
      technician  Ann <ann@example.com>
      date        2027-01-05 09:00:01 UTC
      warning     may not be the latest, see b2.qdump in message 3 (the date above is later than its delivery)

    Superseded: drive A, by message 1
      file        a2.qdump
      message     3
      technician  Bo <bo@example.com>
      date        2027-01-04 12:00:00 UTC

    Superseded: drive B, by message 2
      file        b2.qdump
      message     3
      technician  Bo <bo@example.com>
      date        2027-01-04 12:00:00 UTC

    Summary
      messages    3
      drives      2 of 2 matching the reference
      dumps       2 latest, 2 superseded, 0 unreadable

    """
  expect_report(messages, 1, expected, "A kp Q8.8 1.5\nB kp Q8.8 1.5\n")
}

test "a fast clock isn't doubted for dumps that were delivered no later" with scenarios {
  messages = [
    sent_by_a_laptop_in_2037(dump_part("a", "A", kp(0x180))),
    sent_on(3, bo, [dump_part("b", "A", kp(0x1c0))]),
    delivered("Mon Jan  4 09:00:00 2027", dated(bo, "Mon, 04 Jan 2027 08:00:00"), [
      dump_part("c", "A", kp(0x200)),
    ]),
  ]
  expected = """
    Drive A: matches the reference
      file        a.qdump
      message     1
      technician  Ann <ann@example.com>
      date        2037-01-04 09:00:00 UTC

    Superseded: drive A, by message 1
      file        b.qdump
      message     2
      technician  Bo <bo@example.com>
      date        2027-01-03 09:00:00 UTC

    Superseded: drive A, by message 1
      file        c.qdump
      message     3
      technician  Bo <bo@example.com>
      date        2027-01-04 08:00:00 UTC

    Summary
      messages    3
      drives      1 of 1 matching the reference
      dumps       1 latest, 2 superseded, 0 unreadable

    """
  expect_report(messages, 0, expected)
}

// ## A message that's forwarded after a doubt

test "forwarding a dump with a fast clock leaves its doubt" with scenarios {
  year_ahead = dated(ann, "Tue, 04 Jan 2028 09:00:00")
  messages = [
    delivered("Mon Jan  4 09:00:00 2027", year_ahead, [dump_part("ann", "A", kp(0x180))]),
    sent_on(5, bo, [dump_part("bo", "A", kp(0x200))]),
    sent_on(6, cy, [forwarded(message_with(year_ahead, [dump_part("ann", "A", kp(0x180))]))]),
  ]
  expected = """
    Drive A: matches the reference
      file        ann.qdump
      message     3 (forwarded)
      technician  Ann <ann@example.com>
      date        2028-01-04 09:00:00 UTC
      warning     may not be the latest, see bo.qdump in message 2 (the date above is later than its delivery)

    Superseded: drive A, by message 3 (the dates tie)
      file        ann.qdump
      message     1
      technician  Ann <ann@example.com>
      date        2028-01-04 09:00:00 UTC

    Superseded: drive A, by message 3
      file        bo.qdump
      message     2
      technician  Bo <bo@example.com>
      date        2027-01-05 09:00:00 UTC

    Summary
      messages    3
      drives      1 of 1 matching the reference
      dumps       1 latest, 2 superseded, 0 unreadable

    """
  expect_report(messages, 1, expected)
}

test "an undated dump's doubt is cleared by a fresh dump, and not by forwarding" with scenarios {
  messages = [
    sent_on(4, ann, [dump_part("ann", "A", kp(0x180))]),
    sent_on(4, ann, [dump_part("ann2", "B", kp(0x180))]),
    sent_on(5, cy, [
      forwarded(message_with(bo, [
        dump_part("bo", "A", kp(0x200)),
        dump_part("bo2", "B", kp(0x200)),
      ])),
    ]),
    sent_on(6, cy, [
      forwarded(message_with(dated(ann, "Mon, 04 Jan 2027 09:00:00"), [
        dump_part("ann", "A", kp(0x180)),
      ])),
    ]),
    sent_on(7, ann, [dump_part("fresh2", "B", kp(0x180))]),
  ]
  expected = """
    Drive A: matches the reference
      file        ann.qdump
      message     4 (forwarded)
      technician  Ann <ann@example.com>
      date        2027-01-04 09:00:00 UTC
      warning     may not be the latest, see bo.qdump in message 3 (it has no date)

    Drive B: matches the reference
      file        fresh2.qdump
      message     5
      technician  Ann <ann@example.com>
      date        2027-01-07 09:00:00 UTC

    Superseded: drive A, by message 4 (the dates tie)
      file        ann.qdump
      message     1
      technician  Ann <ann@example.com>
      date        2027-01-04 09:00:00 UTC

    Superseded: drive A, by message 4
      file        bo.qdump
      message     3 (forwarded)
      technician  Bo <bo@example.com>
      date        (unknown)

    Superseded: drive B, by message 5
      file        ann2.qdump
      message     2
      technician  Ann <ann@example.com>
      date        2027-01-04 09:00:00 UTC

    Superseded: drive B, by message 5
      file        bo2.qdump
      message     3 (forwarded)
      technician  Bo <bo@example.com>
      date        (unknown)

    Summary
      messages    5
      drives      2 of 2 matching the reference
      dumps       2 latest, 4 superseded, 0 unreadable

    """
  expect_report(messages, 1, expected, "A kp Q8.8 1.5\nB kp Q8.8 1.5\n")
}
