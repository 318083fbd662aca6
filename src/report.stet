// Words the findings.
import printf
import time
import ./dates { Date }
import ./deviations { Deviation }
import ./doubt { Doubt }
import ./dump { Name }
import ./findings { Comparison, Findings, Scope }
import ./fixed { Fixed }
import ./mail { Message, Origin, Warning }
import ./notation
import ./reference { Expected, Reference }
import ./rules { Rule }
import ./survey { Drive, Survey, Unreadable }

// `needs_attention` is false if the report has only matching drives and superseded dumps, and no
// drive is in doubt.
pub data Report { text: Text, needs_attention: Bool }

pub fn build(found: Survey, wanted: Reference, scope: Scope) -> Report {
  claim result.needs_attention == not findings.is_all_well(found, wanted, scope)
  claim result.text == entries(found, findings.check(found, wanted, scope)).join("\n")

  checked = findings.check(found, wanted, scope)
  Report { text: entries(found, checked).join("\n"), needs_attention: checked.needs_attention }
}

// A dump is left out only if it's valid, and so is known to be from a drive that wasn't asked for.
pub proof fn no_dump_goes_missing(found: Survey, wanted: Reference, scope: Scope) {
  require findings.check(found, wanted, scope) returns _

  claim every attachment in found.attachments {
    shows(entries(found, findings.check(found, wanted, scope)), attachment.origin)
      or (survey.contents_of(attachment.bytes) is some(valid) and not scope.has(valid.serial))
  }

  prove every attachment in found.attachments {
    if survey.contents_of(attachment.bytes) is some(valid) { found.drives.has(valid.serial) }
  } by {
    survey.is_kept(found, attachment)
  }
}

// A drive that has an entry in the full report has the same one in its own, and both list all its
// superseded dumps.
pub proof fn drive_is_as_in_full_report(found: Survey, wanted: Reference, serial: Name) {
  require findings.check(found, wanted, :all_drives) returns _
  require findings.check(found, wanted, :only(serial)) returns _

  spec full = findings.check(found, wanted, :all_drives)
  spec own = findings.check(found, wanted, :only(serial))

  claim every comparison in full.compared {
    if comparison.serial == serial {
      own.compared == [comparison]
        and entries(found, own).has(drive_entry(comparison))
        and lists_superseded(entries(found, own), serial, found.drives[serial])
    }
  }

  claim if full.without_dump.has(serial) { entries(found, own).has(no_dump_entry(serial)) }

  if found.drives.has(serial) {
    prove own.compared[0].serial == serial
    prove if own.compared.size > 1 { own.compared[1].serial == serial }
    prove own.compared.size == 1
    prove every comparison in full.compared {
      if comparison.serial == serial { comparison == own.compared[0] }
    }
  }
}

// Some entry has the dump's file name, message, technician and date.
spec fn shows(all: [Text], origin: Origin) -> Bool {
  opaque
  any entry in all { entry.bytes.contains(origin_lines(origin)) }
}

spec fn lists_superseded(all: [Text], serial: Name, drive: Drive) -> Bool {
  every at, reading in drive.readings {
    at == drive.latest_at
      or (superseded_entry(serial, reading.origin, drive.latest().origin) returns _
        and all.has(superseded_entry(serial, reading.origin, drive.latest().origin)))
  }
}

spec fn is_left_out(attachment: mail.Attachment, checked: Findings) -> Bool {
  survey.contents_of(attachment.bytes) is some(valid)
    and not checked.compared.any(comparison => comparison.serial == valid.serial)
}

fn entries(found: Survey, checked: Findings) -> List<Text> {
  proved require every comparison in checked.compared {
    found.drives.get(comparison.serial) is some(drive)
      and comparison.origin == drive.latest().origin
  }

  // No dump goes missing, whatever its bytes are, unless it's valid and its drive is left out.
  claim every attachment in found.attachments {
    is_left_out(attachment, checked) or shows(result, attachment.origin)
  }

  // All that was found has an entry.
  claim every comparison in checked.compared { result.has(drive_entry(comparison)) }
  claim every serial in checked.without_dump { result.has(no_dump_entry(serial)) }
  claim if checked.unknown is some(serial) { result.has(unknown_entry(serial)) }
  claim every comparison in checked.compared {
    lists_superseded(result, comparison.serial, found.drives[comparison.serial])
  }

  claim every unreadable in found.unreadable { result.has(unreadable_entry(unreadable)) }
  claim every warning in found.warnings { result.has(warning_entry(warning)) }

  var all = checked.compared.map(drive_entry)
  all.append(checked.without_dump.map(no_dump_entry))
  if checked.unknown is some(serial) { all.push(unknown_entry(serial)) }
  all.append(superseded_entries(found, checked.compared))
  all.append(found.unreadable.map(unreadable_entry))
  all.append(found.warnings.map(warning_entry))
  all.push(summary(found, checked))
  prove every comparison in checked.compared { shows(all, comparison.origin) } by {
    prove all.has(drive_entry(comparison))
  }

  prove every unreadable in found.unreadable { shows(all, unreadable.origin) }

  prove every comparison in checked.compared {
    every reading in found.drives[comparison.serial].readings { shows(all, reading.origin) }
  } by {
    prove lists_superseded(all, comparison.serial, found.drives[comparison.serial])
  }

  prove every attachment in found.attachments {
    is_left_out(attachment, checked) or shows(all, attachment.origin)
  } by {
    survey.is_kept(found, attachment)
  }

  all
}

fn superseded_entries(found: Survey, compared: [Comparison]) -> List<Text> {
  proved require every comparison in compared { found.drives.has(comparison.serial) }
  claim every comparison in compared {
    lists_superseded(result, comparison.serial, found.drives[comparison.serial])
  }

  var all = List<Text>()
  for comparison in compared {
    serial = comparison.serial
    drive = found.drives[serial]
    latest = drive.latest().origin
    all.append(drive.superseded().map(origin => superseded_entry(serial, origin, latest)))
  }

  all
}

fn drive_entry(comparison: Comparison) -> Text {
  claim result.contains(origin_lines(comparison.origin))
  claim if comparison.doubt is some(doubt) { result.contains(doubt_line(doubt)) }
  claim if comparison.deviations is some(list) {
    result.ends_with(list.map(deviation_lines).join(""))
  }

  verdict = match comparison.deviations {
    none => "not in the reference"
    some([]) => "matches the reference"
    some(list) => list.size.with_noun("deviation", "deviations")
  }

  var text = line("Drive {comparison.serial}: {verdict}") + origin_lines(comparison.origin)
  if comparison.unreadable_in is some(number) {
    text.add(field("warning", "may be out of date, see the unreadable dump in message {number}"))
  }

  if comparison.doubt is some(doubt) { text.add(doubt_line(doubt)) }
  if comparison.deviations is some(list) { text.add(list.map(deviation_lines).join("")) }
  text
}

fn doubt_line(doubt: Doubt) -> Text {
  place = "{file_name(doubt.origin)} in message {doubt.origin.message.number}"
  field("warning", "may not be the latest, see {place} ({doubt.reason.message})")
}

const missing = "(missing)"

fn deviation_lines(deviation: Deviation) -> Text {
  var text = line("  gain {deviation.name}")
  text.add(line("    dump        {deviation.dumped.map(describe_value) else missing}"))
  text.add(line("    reference   {deviation.expected.map(describe_expected) else missing}"))
  if deviation.dumped is some(dumped) and deviation.expected is some(expected) {
    text.add(line("    difference  {expected.rule.difference(dumped)}"))
  }

  text
}

fn describe_expected(expected: Expected) -> Text {
  rule = describe_rule(expected.rule)
  if expected.profile is some(profile) { "{rule}, from profile {profile}" } else { rule }
}

fn describe_rule(rule: Rule) -> Text {
  match rule {
    :exactly(value) => describe_value(value)
    :nearest(design) => "nearest {design}"
    :within(low, high) => "within {low}..{high}"
  }
}

fn describe_value(value: Fixed) -> Text {
  "{notation.decimal(value)} ({notation.format_name(value.format)})"
}

fn no_dump_entry(serial: Name) -> Text { line("Drive {serial}: no readable dump") }

fn unknown_entry(serial: Name) -> Text {
  line("Drive {serial}: no readable dump, and not in the reference")
}

fn superseded_entry(serial: Name, origin: Origin, latest: Origin) -> Text {
  claim result.contains(origin_lines(origin))

  remark = if survey.is_older(origin, latest) { "" } else { " (the dates tie)" }
  line("Superseded: drive {serial}, by message {latest.message.number}{remark}")
    + origin_lines(origin)
}

fn unreadable_entry(unreadable: Unreadable) -> Text {
  claim result.contains(origin_lines(unreadable.origin))

  var text = line("Unreadable: {unreadable.damage.message}")
  if unreadable.apparent_serial is some(serial) {
    text.add(field("drive", "{serial} (unverified)"))
  }

  text + origin_lines(unreadable.origin)
}

fn warning_entry(warning: Warning) -> Text {
  line("Dumps may have been missed: {warning.reason}") + message_lines(warning.message)
}

fn summary(found: Survey, checked: Findings) -> Text {
  matching = checked.compared.count(comparison => comparison.is_match())
  latest = checked.compared.size
  drives = latest + checked.without_dump.size + if checked.unknown is none { 0 } else { 1 }
  superseded = checked.compared.sum(comparison => found.drives[comparison.serial].readings.size - 1)
  line("Summary")
    + field("messages", "{found.message_count}")
    + field("drives", "{matching} of {drives} matching the reference")
    + field("dumps", "{latest} latest, {superseded} superseded, {found.unreadable.size} unreadable")
}

fn origin_lines(origin: Origin) -> Text {
  field("file", file_name(origin)) + message_lines(origin.message)
}

fn file_name(origin: Origin) -> Text { origin.file_name else "(unnamed)" }

fn message_lines(message: Message) -> Text {
  var title = "{message.number}"
  if message.is_forwarded { title.add(" (forwarded)") }
  if message.subject is some(subject) { title.add(" \"{subject}\"") }
  if message.id is some(id) { title.add(" <{id}>") }
  field("message", title)
    + field("technician", message.technician else "(unknown)")
    + field("date", describe_date(message.date))
}

fn describe_date(date: Date) -> Text {
  match date {
    :stated(moment) => in_utc(moment)
    :zoneless(moment) => "{in_utc(moment)} (assumed, as the message has no known time zone)"
    :delivered(moment) => "{in_utc(moment)} (of delivery, as the message has no usable date)"
    :unknown => "(unknown)"
  }
}

fn in_utc(moment: Moment) -> Text { "{time.date(moment)} {time.time_of_day(moment)} UTC" }

fn field(label: Str, value: Str) -> Text { line("  {label.pad_end(12)}{value}") }

// Senders choose much of the text, and mustn't be able to forge a line or control the terminal.
fn line(text: Str) -> Text { printf.replace_control_chars(text) + "\n" }
