// Whole reports on exact values, profiles, design values and ranges.
import server/scenarios { run_command, write_file }
import ../main { expect_report, refusal, with_tool }
import ../samples { ann, ann_lee, bo_madsen, dump_part, q, sent_on, uq }

// ## Formats and values

test "decimals and words are compared exactly, and a difference has every digit" with scenarios {
  messages = [
    sent_on(4, ann, [
      dump_part("ann", "AX-1", [
        ("minus", q(2, 62, -0x5000_0000_0000_0000)),
        ("half", q(1, 1, 1)),
        ("bit", q(1, 63, 0x4000_0000_0000_0000)),
        ("far", uq(64, 0, 0xffff_ffff_ffff_ffff)),
        ("low", q(64, 0, -0x8000_0000_0000_0000)),
        ("sign", q(8, 8, -0x180)),
      ]),
    ]),
  ]
  values = """
    # as commissioned
    AX-1 minus Q8.8 0xFEC0
    AX-1 half UQ0.64 0x8000000000000000  # a half
    AX-1 bit UQ0.64 0x8000000000000001

    AX-1 far UQ0.64 0x1
    AX-1 low UQ64.0 18446744073709551615
    AX-1 sign Q8.8 +001.50

    """
  expected = """
    Drive AX-1: 4 deviations
      file        ann.qdump
      message     1
      technician  Ann <ann@example.com>
      date        2027-01-04 09:00:00 UTC
      gain bit
        dump        0.5 (Q1.63)
        reference   0.5000000000000000000542101086242752217003726400434970855712890625 (UQ0.64)
        difference  -0.0000000000000000000542101086242752217003726400434970855712890625
      gain far
        dump        18446744073709551615 (UQ64.0)
        reference   0.0000000000000000000542101086242752217003726400434970855712890625 (UQ0.64)
        difference  +18446744073709551614.9999999999999999999457898913757247782996273599565029144287109375
      gain low
        dump        -9223372036854775808 (Q64.0)
        reference   18446744073709551615 (UQ64.0)
        difference  -27670116110564327423
      gain sign
        dump        -1.5 (Q8.8)
        reference   1.5 (Q8.8)
        difference  -3

    Summary
      messages    1
      drives      0 of 1 matching the reference
      dumps       1 latest, 0 superseded, 0 unreadable

    """
  expect_report(messages, 1, expected, values.replace("\n", "\r\n"))
}

// ## Profiles

test "drives match their profile, or their own line in its place" with scenarios {
  messages = [
    sent_on(4, ann_lee, [
      dump_part("ax-1", "AX-1", [
        ("speed.kp", q(4, 12, 0x1800)),
        ("speed.ki", q(4, 12, 0x19a)),
        ("current.kp", q(8, 8, 0xc40)),
      ]),
      dump_part("ax-2", "AX-2", [
        ("speed.kp", q(16, 16, 0x20000)),
        ("speed.ki", q(16, 16, 0x199a)),
        ("current.kp", q(16, 16, 0xc4000)),
      ]),
    ]),
  ]
  values = """
    AX-1 uses conveyor
    AX-2 uses conveyor
    AX-2 speed.kp Q8.8 2  # the long belt
    profile conveyor speed.kp within 1.4..1.6
    profile conveyor speed.ki nearest 0.1
    profile conveyor current.kp Q16.16 12.25
    profile hoist speed.kp nearest 3.51

    """
  expected = """
    Drive AX-1: matches the reference
      file        ax-1.qdump
      message     1
      technician  Ann Lee <ann@example.com>
      date        2027-01-04 09:00:00 UTC

    Drive AX-2: matches the reference
      file        ax-2.qdump
      message     1
      technician  Ann Lee <ann@example.com>
      date        2027-01-04 09:00:00 UTC

    Summary
      messages    1
      drives      2 of 2 matching the reference
      dumps       2 latest, 0 superseded, 0 unreadable

    """
  expect_report(messages, 0, expected, values)
}

test "a deviation names its profile, and missing gains follow the lines' order" with scenarios {
  messages = [
    sent_on(4, ann_lee, [
      dump_part("ax-1", "AX-1", [
        ("speed.kp", q(8, 8, 0x1c0)),
        ("speed.ki", uq(0, 8, 0x20)),
        ("current.kp", q(8, 8, 0xc00)),
      ]),
    ]),
    sent_on(5, bo_madsen, [
      dump_part("ax-2", "AX-2", [
        ("speed.kp", q(8, 8, 0x180)),
        ("speed.ki", q(4, 12, 0x19a)),
        ("current.kp", q(8, 8, 0xc40)),
      ]),
      dump_part("ax-3", "AX-3", [("notch.hz", q(16, 0, 50))]),
    ]),
  ]
  values = """
    profile conveyor speed.kp within 1.4..1.6
    AX-3 brake.ms within 20..40
    profile conveyor speed.ki nearest 0.1
    profile conveyor current.kp Q16.16 12.25
    AX-3 speed.kp Q8.8 2
    AX-1 uses conveyor
    AX-2 uses conveyor
    AX-2 speed.kp Q8.8 2
    AX-3 uses conveyor

    """
  expected = """
    Drive AX-1: 3 deviations
      file        ax-1.qdump
      message     1
      technician  Ann Lee <ann@example.com>
      date        2027-01-04 09:00:00 UTC
      gain speed.kp
        dump        1.75 (Q8.8)
        reference   within 1.4..1.6, from profile conveyor
        difference  +0.15
      gain speed.ki
        dump        0.125 (UQ0.8)
        reference   nearest 0.1, from profile conveyor
        difference  +0.025
      gain current.kp
        dump        12 (Q8.8)
        reference   12.25 (Q16.16), from profile conveyor
        difference  -0.25

    Drive AX-2: 1 deviation
      file        ax-2.qdump
      message     2
      technician  Bo Madsen <bo@example.com>
      date        2027-01-05 09:00:00 UTC
      gain speed.kp
        dump        1.5 (Q8.8)
        reference   2 (Q8.8)
        difference  -0.5

    Drive AX-3: 5 deviations
      file        ax-3.qdump
      message     2
      technician  Bo Madsen <bo@example.com>
      date        2027-01-05 09:00:00 UTC
      gain notch.hz
        dump        50 (Q16.0)
        reference   (missing)
      gain brake.ms
        dump        (missing)
        reference   within 20..40
      gain speed.ki
        dump        (missing)
        reference   nearest 0.1, from profile conveyor
      gain current.kp
        dump        (missing)
        reference   12.25 (Q16.16), from profile conveyor
      gain speed.kp
        dump        (missing)
        reference   2 (Q8.8)

    Summary
      messages    2
      drives      0 of 3 matching the reference
      dumps       3 latest, 0 superseded, 0 unreadable

    """
  expect_report(messages, 1, expected, values)
}

test "a profile isn't a drive, and a drive may be called profile" with scenarios {
  messages = [
    sent_on(4, ann_lee, [
      dump_part("conveyor", "conveyor", [("speed.kp", q(8, 8, 0x180))]),
      dump_part("profile", "profile", [("speed.kp", q(8, 8, 0x180))]),
    ]),
  ]
  values = """
    profile conveyor speed.kp within 1.4..1.6
    AX-1 uses conveyor
    profile speed.kp Q8.8 1.5

    """
  expected = """
    Drive conveyor: not in the reference
      file        conveyor.qdump
      message     1
      technician  Ann Lee <ann@example.com>
      date        2027-01-04 09:00:00 UTC

    Drive profile: matches the reference
      file        profile.qdump
      message     1
      technician  Ann Lee <ann@example.com>
      date        2027-01-04 09:00:00 UTC

    Drive AX-1: no readable dump

    Summary
      messages    1
      drives      1 of 3 matching the reference
      dumps       2 latest, 0 superseded, 0 unreadable

    """
  expect_report(messages, 1, expected, values)
}

test "an unknown profile is refused, unless a line is invalid" with scenarios {
  mail = sent_on(4, ann_lee, [dump_part("ax-1", "AX-1", [("speed.kp", q(8, 8, 0x180))])])
  with_tool(mail, "", () => {
    write_file(
      "ref",
      "AX-1 uses conveyor\nAX-2 uses Conveyor\nprofile conveyor speed.kp nearest 1.5\n",
    )
    expect run_command("mail ref") == refusal("ref:2: profile Conveyor has no lines")
    write_file(
      "ref",
      "AX-1 uses lift\nAX-1 speed.kp Q8.8 1.5\nprofile hoist speed.kp within 1.6..1.4\n",
    )
    expect run_command("mail ref") == refusal("ref:3: 1.6..1.4 has its low end above its high end")
  })
}

// ## Design values and ranges

test "nearest takes both sides of a tie, but not zero or a saturated gain" with scenarios {
  messages = [
    sent_on(4, ann_lee, [
      dump_part("ax-1", "AX-1", [
        ("tie.low", q(6, 2, 5)),
        ("tie.high", q(6, 2, 6)),
        ("tie.past", q(6, 2, 5)),
        ("negative", q(8, 8, -0x1a)),
        ("zero", q(8, 8, 0)),
        ("lost", q(8, 8, 0)),
        ("saturated", q(8, 8, 0x7fff)),
        ("fine", q(16, 16, 0x1a00)),
      ]),
    ]),
  ]
  values = """
    AX-1 tie.low nearest 1.375
    AX-1 tie.high nearest 1.375
    AX-1 tie.past nearest 1.3750000000000000000000001
    AX-1 negative nearest -0.1
    AX-1 zero nearest 0.0
    AX-1 lost nearest 0.001
    AX-1 saturated nearest 200
    AX-1 fine nearest 0.1

    """
  expected = """
    Drive AX-1: 4 deviations
      file        ax-1.qdump
      message     1
      technician  Ann Lee <ann@example.com>
      date        2027-01-04 09:00:00 UTC
      gain tie.past
        dump        1.25 (Q6.2)
        reference   nearest 1.3750000000000000000000001
        difference  -0.1250000000000000000000001
      gain lost
        dump        0 (Q8.8)
        reference   nearest 0.001
        difference  -0.001
      gain saturated
        dump        127.99609375 (Q8.8)
        reference   nearest 200
        difference  -72.00390625
      gain fine
        dump        0.1015625 (Q16.16)
        reference   nearest 0.1
        difference  +0.0015625

    Summary
      messages    1
      drives      0 of 1 matching the reference
      dumps       1 latest, 0 superseded, 0 unreadable

    """
  expect_report(messages, 1, expected, values)
}

test "ranges and design values are exact at the widest formats" with scenarios {
  messages = [
    sent_on(4, ann_lee, [
      dump_part("ax-1", "AX-1", [
        ("at.low", q(8, 8, -0x180)),
        ("at.high", uq(4, 4, 0x28)),
        ("under", q(2, 62, -0x6000_0000_0000_0001)),
        ("point", q(8, 8, 0x1a)),
        ("top", uq(64, 0, 0xffff_ffff_ffff_ffff)),
        ("wide.ok", uq(0, 64, 0x1999_9999_9999_999a)),
        ("wide.off", uq(0, 64, 0x1999_9999_9999_9999)),
        ("bottom", q(64, 0, -0x8000_0000_0000_0000)),
      ]),
    ]),
  ]
  values = """
    AX-1 at.low within -1.5..+2.50
    AX-1 at.high within -1.5..+2.50
    AX-1 under within -1.5..+2.50
    AX-1 point within 0.1..0.1
    AX-1 top within 0..18446744073709551614.5
    AX-1 wide.ok nearest 0.1
    AX-1 wide.off nearest 0.1
    AX-1 bottom within -99999999999999999999999..-9223372036854775808

    """
  expected = """
    Drive AX-1: 4 deviations
      file        ax-1.qdump
      message     1
      technician  Ann Lee <ann@example.com>
      date        2027-01-04 09:00:00 UTC
      gain under
        dump        -1.50000000000000000021684043449710088680149056017398834228515625 (Q2.62)
        reference   within -1.5..+2.50
        difference  -0.00000000000000000021684043449710088680149056017398834228515625
      gain point
        dump        0.1015625 (Q8.8)
        reference   within 0.1..0.1
        difference  +0.0015625
      gain top
        dump        18446744073709551615 (UQ64.0)
        reference   within 0..18446744073709551614.5
        difference  +0.5
      gain wide.off
        dump        0.0999999999999999999674739348254348669797764159739017486572265625 (UQ0.64)
        reference   nearest 0.1
        difference  -0.0000000000000000000325260651745651330202235840260982513427734375

    Summary
      messages    1
      drives      0 of 1 matching the reference
      dumps       1 latest, 0 superseded, 0 unreadable

    """
  expect_report(messages, 1, expected, values)
}
