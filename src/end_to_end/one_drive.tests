// Whole reports on one drive, and the refusals of --drive.
import server/scenarios { CommandResult, run_command }
import ../dump { Name }
import ../fixed { Fixed }
import ../main { refusal, with_tool }
import ../samples {
  ann, ann_lee, bo, bo_madsen, cy, dated, delivered, dump_of, dump_part, file_part, kp, q, sent_on,
}

const conveyors = """
  profile conveyor speed.kp within 1.4..1.6
  AX-1 uses conveyor
  AX-10 uses conveyor
  AX-2 uses conveyor
  AX-3 uses conveyor

  """

fn speed_kp(raw: i128) -> List<(Name, Fixed)> { [("speed.kp", q(8, 8, raw))] }

// AX-1 matches, AX-10 deviates, AX-2 is in doubt, AX-3 has sent nothing, and B-7 isn't a conveyor.
fn fleet_mail() -> Text {
  [
    sent_on(4, ann_lee, [
      dump_part("one", "AX-1", speed_kp(0x1c0)),
      dump_part("ten", "AX-10", speed_kp(0x180)),
    ]),
    sent_on(5, bo_madsen, [
      dump_part("before", "AX-2", speed_kp(0x1c0)),
      dump_part("after", "AX-2", speed_kp(0x180)),
      dump_part("spare", "B-7", speed_kp(0x100)),
    ]),
    sent_on(6, bo_madsen, [
      dump_part("ten", "AX-10", speed_kp(0x1c0)),
      dump_part("one", "AX-1", speed_kp(0x180)),
    ]),
  ].join("")
}

test "a drive that matches exits with 0, whatever the others do" with scenarios {
  stdout = """
    Drive AX-1: matches the reference
      file        one.qdump
      message     3
      technician  Bo Madsen <bo@example.com>
      date        2027-01-06 09:00:00 UTC

    Superseded: drive AX-1, by message 3
      file        one.qdump
      message     1
      technician  Ann Lee <ann@example.com>
      date        2027-01-04 09:00:00 UTC

    Summary
      messages    3
      drives      1 of 1 matching the reference
      dumps       1 latest, 1 superseded, 0 unreadable

    """
  with_tool(fleet_mail(), conveyors, () => {
    expect run_command(each("mail ref --drive AX-1", "mail --drive=AX-1 ref"))
      == CommandResult { exit_code: 0, stdout }
  })
}

test "the option may come before the files" with scenarios {
  stdout = """
    Drive AX-10: 1 deviation
      file        ten.qdump
      message     3
      technician  Bo Madsen <bo@example.com>
      date        2027-01-06 09:00:00 UTC
      gain speed.kp
        dump        1.75 (Q8.8)
        reference   within 1.4..1.6, from profile conveyor
        difference  +0.15

    Superseded: drive AX-10, by message 3
      file        ten.qdump
      message     1
      technician  Ann Lee <ann@example.com>
      date        2027-01-04 09:00:00 UTC

    Summary
      messages    3
      drives      0 of 1 matching the reference
      dumps       1 latest, 1 superseded, 0 unreadable

    """
  with_tool(fleet_mail(), conveyors, () => {
    expect run_command("--drive AX-10 mail ref") == CommandResult { exit_code: 1, stdout }
  })
}

test "the drive's own doubt needs attention" with scenarios {
  stdout = """
    Drive AX-2: matches the reference
      file        after.qdump
      message     2
      technician  Bo Madsen <bo@example.com>
      date        2027-01-05 09:00:00 UTC
      warning     may not be the latest, see before.qdump in message 2 (the dates tie)

    Superseded: drive AX-2, by message 2 (the dates tie)
      file        before.qdump
      message     2
      technician  Bo Madsen <bo@example.com>
      date        2027-01-05 09:00:00 UTC

    Summary
      messages    3
      drives      1 of 1 matching the reference
      dumps       1 latest, 1 superseded, 0 unreadable

    """
  with_tool(fleet_mail(), conveyors, () => {
    expect run_command("mail ref --drive AX-2") == CommandResult { exit_code: 1, stdout }
  })
}

test "a drive that has sent nothing needs attention" with scenarios {
  stdout = """
    Drive AX-3: no readable dump

    Summary
      messages    3
      drives      0 of 1 matching the reference
      dumps       0 latest, 0 superseded, 0 unreadable

    """
  with_tool(fleet_mail(), conveyors, () => {
    expect run_command("mail ref --drive AX-3") == CommandResult { exit_code: 1, stdout }
  })
}

test "a mistyped serial number doesn't pass" with scenarios {
  stdout = """
    Drive ax-1: no readable dump, and not in the reference

    Summary
      messages    3
      drives      0 of 1 matching the reference
      dumps       0 latest, 0 superseded, 0 unreadable

    """
  with_tool(fleet_mail(), conveyors, () => {
    expect run_command("mail ref --drive ax-1") == CommandResult { exit_code: 1, stdout }
  })
}

test "the drive's unreadable dump is listed, and needs attention" with scenarios {
  messages = [
    sent_on(4, ann_lee, [
      dump_part("one", "AX-1", speed_kp(0x180)),
      dump_part("two", "AX-2", speed_kp(0x1c0)),
    ]),
    sent_on(5, bo_madsen, [file_part("one.qdump", dump_of("AX-1", speed_kp(0x1c0))[..35])]),
  ]
  stdout = """
    Drive AX-1: matches the reference
      file        one.qdump
      message     1
      technician  Ann Lee <ann@example.com>
      date        2027-01-04 09:00:00 UTC
      warning     may be out of date, see the unreadable dump in message 2

    Unreadable: it's truncated
      drive       AX-1 (unverified)
      file        one.qdump
      message     2
      technician  Bo Madsen <bo@example.com>
      date        2027-01-05 09:00:00 UTC

    Summary
      messages    2
      drives      1 of 1 matching the reference
      dumps       1 latest, 0 superseded, 1 unreadable

    """
  with_tool(messages.join(""), conveyors, () => {
    expect run_command("mail ref --drive AX-1") == CommandResult { exit_code: 1, stdout }
  })
}

test "another drive's unreadable dump and an archive are listed, and need attention"
    with scenarios {
  two = dump_of("AX-2", kp(0x200))
  messages = [
    delivered("Mon Jan  4 10:00:05 2027", dated(ann, "4 Jan 2027 10:00:00"), [
      dump_part("ann", "AX-1", kp(0x180)),
    ]),
    delivered("Tue Jan  5 10:00:05 2027", dated(bo, "5 Jan 2027 10:00:00"), [
      file_part("two.qdump", two[..two.size - 2]),
      dump_part("three", "AX-3", kp(0x200)),
    ]),
    delivered("Wed Jan  6 10:00:05 2027", dated(cy, "6 Jan 2027 10:00:00"), [
      file_part("site.zip", "packed"),
    ]),
  ]
  stdout = """
    Drive AX-1: matches the reference
      file        ann.qdump
      message     1
      technician  Ann <ann@example.com>
      date        2027-01-04 10:00:00 UTC

    Unreadable: it's truncated
      drive       AX-2 (unverified)
      file        two.qdump
      message     2
      technician  Bo <bo@example.com>
      date        2027-01-05 10:00:00 UTC

    Dumps may have been missed: the archive site.zip wasn't opened
      message     3
      technician  Cy <cy@example.com>
      date        2027-01-06 10:00:00 UTC

    Summary
      messages    3
      drives      1 of 1 matching the reference
      dumps       1 latest, 0 superseded, 1 unreadable

    """
  with_tool(messages.join(""), "AX-1 kp Q8.8 1.5\nAX-2 kp Q8.8 1.5\nAX-3 kp Q8.8 1.5\n", () => {
    expect run_command("mail ref --drive AX-1") == CommandResult { exit_code: 1, stdout }
  })
}

test "another drive's invalid line still refuses the reference" with scenarios {
  with_tool(fleet_mail(), conveyors + "AX-3 speed.ki within 2..1\n", () => {
    expect run_command("mail ref --drive AX-10")
      == refusal("ref:6: 2..1 has its low end above its high end")
  })
}

test "a --drive that's repeated or has no value is refused" with scenarios {
  with_tool(fleet_mail(), conveyors, () => {
    expect run_command("mail ref --drive AX-10 --drive {each("AX-1", "AX-10")}")
      == refusal("--drive was given twice (see --help)")
    expect run_command("mail ref --drive")
      == refusal("--drive needs a value after it: SERIAL (see --help)")
    outcome = run_command("--drive mail ref")
    expect outcome.exit_code == 2 and outcome.stdout.is_empty()
  })
}

test "a value that couldn't be a serial number is refused" with scenarios {
  value = each("", "AX 1", "AX-1 ", "AX#1", "AX\u{2011}1", "AX\u{7f}", "A".repeat(256))
  with_tool(fleet_mail(), conveyors, () => {
    expect run_command("mail ref --drive '{value}'")
      == refusal("--drive has to be 1 to 255 visible ASCII characters other than # (see --help)")
  })
}

test "any serial number can be asked for" with scenarios {
  serial: Name = each("-A", "--", "!=~", "uses", "A".repeat(255))
  mail = sent_on(4, ann_lee, [dump_part("a", serial, speed_kp(0x180))])
  with_tool(mail, "{conveyors}{serial} uses conveyor\n", () => {
    outcome = run_command("--drive '{serial}' mail ref")
    expect outcome.exit_code == 0 and outcome.stdout.starts_with("Drive {serial}: matches")
  })
}
