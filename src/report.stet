// Compares each drive's latest dump with the reference, and words the result.
import printf
import time
import ./deviations { Deviation }
import ./dump { Name }
import ./fixed { Fixed }
import ./mail { Message, Origin }
import ./notation
import ./reference { Reference, Values }
import ./survey { Drive, Survey, Unreadable }

// `needs_attention` is false if the report has only matching drives and superseded dumps.
pub data Report { text: Text = "", needs_attention: Bool = false }

pub fn build(found: Survey, wanted: Reference) -> Report {
  var report = Report {}, matching = 0
  suspects = newest_unreadable(found.unreadable)
  for serial in found.drives.keys().sorted() {
    drive = found.drives[serial]
    if report.add_drive(serial, drive, wanted.by_serial.get(serial), suspects.get(serial)) {
      matching += 1
    }
  }

  without_dump = wanted.by_serial.keys().filter(serial => not found.drives.has(serial)).sorted()
  for serial in without_dump { report.add_heading("Drive {serial}: no readable dump") }

  var superseded = 0
  for serial in found.drives.keys().sorted() {
    report.add_superseded(serial, found.drives[serial])
    superseded += found.drives[serial].superseded.size
  }

  for unreadable in found.unreadable { report.add_unreadable(unreadable) }
  for warning in found.warnings {
    report.add_heading("Dumps may have been missed: {warning.reason}")
    report.add_message(warning.message)
  }

  drive_count = found.drives.size + without_dump.size
  report.add_heading("Summary")
  report.add_field("messages", "{found.message_count}")
  report.add_field("drives", "{matching} of {drive_count} matching the reference")
  report.add_field(
    "dumps",
    "{found.drives.size} latest, {superseded} superseded, {found.unreadable.size} unreadable",
  )
  report.needs_attention =
    matching < drive_count or not found.unreadable.is_empty() or not found.warnings.is_empty()
  report
}

// For each drive that an unreadable dump seems to name, returns the newest such dump.
fn newest_unreadable(dumps: [Unreadable]) -> Map<Name, Origin> {
  var newest = Map<Name, Origin>()
  for unreadable in dumps {
    serial = unreadable.apparent_serial else continue
    if newest.get(serial) is some(known) and survey.is_older(unreadable.origin, known) { continue }
    newest[serial] = unreadable.origin
  }

  newest
}

// Returns whether the drive matches its reference.
fn Report.add_drive(
  edit self,
  serial: Name,
  drive: Drive,
  values: read Values?,
  suspect: Origin?,
) -> Bool {
  found = values.map(known => deviations.find(drive.latest.gains, known))
  verdict = match found {
    none => "not in the reference"
    some([]) => "matches the reference"
    some(list) => list.size.with_noun("deviation", "deviations")
  }

  @add_heading("Drive {serial}: {verdict}")
  @add_origin(drive.latest.origin)
  if suspect is some(other) and not survey.is_older(other, drive.latest.origin) {
    @add_field(
      "warning",
      "may be out of date, see the unreadable dump in message {other.message.number}",
    )
  }

  list = found else return false
  for deviation in list { @add_deviation(deviation) }
  list.is_empty()
}

fn Report.add_deviation(edit self, deviation: Deviation) {
  @add_line("  gain {deviation.name}")
  @add_line("    dump        {describe_value(deviation.dumped)}")
  @add_line("    reference   {describe_value(deviation.expected)}")
  if deviation.dumped is some(dumped) and deviation.expected is some(expected) {
    @add_line("    difference  {notation.difference(dumped, expected)}")
  }
}

fn describe_value(optional: Fixed?) -> Text {
  value = optional else return "(missing)"
  "{notation.decimal(value)} ({notation.format_name(value.format)})"
}

fn Report.add_superseded(edit self, serial: Name, drive: Drive) {
  latest = drive.latest.origin
  for origin in drive.superseded.sorted_by(other => other.message.number) {
    remark = if survey.is_older(origin, latest) { "" } else { " (the dates tie)" }
    @add_heading("Superseded: drive {serial}, by message {latest.message.number}{remark}")
    @add_origin(origin)
  }
}

fn Report.add_unreadable(edit self, unreadable: Unreadable) {
  @add_heading("Unreadable: {unreadable.damage.message}")
  if unreadable.apparent_serial is some(serial) { @add_field("drive", "{serial} (unverified)") }
  @add_origin(unreadable.origin)
}

fn Report.add_origin(edit self, origin: Origin) {
  @add_field("file", origin.file_name else "(unnamed)")
  @add_message(origin.message)
}

fn Report.add_message(edit self, message: Message) {
  var title = "{message.number}"
  if message.is_forwarded { title.add(" (forwarded)") }
  if message.subject is some(subject) { title.add(" \"{subject}\"") }
  if message.id is some(id) { title.add(" <{id}>") }
  @add_field("message", title)
  @add_field("technician", message.technician else "(unknown)")
  @add_field("date", describe_date(message.date))
}

fn describe_date(date: mail.Date) -> Text {
  match date {
    :stated(moment) => in_utc(moment)
    :zoneless(moment) => "{in_utc(moment)} (assumed, as the message has no known time zone)"
    :delivered(moment) => "{in_utc(moment)} (of delivery, as the message has no usable date)"
    :unknown => "(unknown)"
  }
}

fn in_utc(moment: Moment) -> Text { "{time.date(moment)} {time.time_of_day(moment)} UTC" }

fn Report.add_heading(edit self, heading: Str) {
  if not @text.is_empty() { @add_line("") }
  @add_line(heading)
}

fn Report.add_field(edit self, label: Str, value: Str) { @add_line("  {label.pad_end(12)}{value}") }

// Senders choose much of the text, and mustn't be able to forge a line or control the terminal.
fn Report.add_line(edit self, line: Str) {
  @text.add(printf.replace_control_chars(line))
  @text.push('\n')
}
