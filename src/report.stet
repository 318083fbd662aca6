// Words the findings.
import printf
import time
import ./deviations { Deviation }
import ./dump { Name }
import ./findings { Comparison }
import ./fixed { Fixed }
import ./mail { Message, Origin }
import ./notation
import ./reference { Reference }
import ./survey { Drive, Survey, Unreadable }

// `needs_attention` is false if the report has only matching drives and superseded dumps.
pub data Report { text: Text = "", needs_attention: Bool = false }

pub fn build(found: Survey, wanted: Reference) -> Report {
  claim result.needs_attention == not findings.is_all_well(found, wanted)

  checked = findings.check(found, wanted)
  var report = Report { needs_attention: checked.needs_attention }
  for comparison in checked.compared { report.add_drive(comparison) }
  for serial in checked.without_dump { report.add_heading("Drive {serial}: no readable dump") }

  var superseded = 0
  for serial in found.drives.keys().sorted() {
    report.add_superseded(serial, found.drives[serial])
    superseded += found.drives[serial].superseded.size
  }

  for unreadable in found.unreadable { report.add_unreadable(unreadable) }
  for warning in found.warnings {
    report.add_heading("Dumps may have been missed: {warning.reason}")
    report.add_message(warning.message)
  }

  matching = checked.compared.count(comparison => comparison.is_match())
  drive_count = found.drives.size + checked.without_dump.size
  report.add_heading("Summary")
  report.add_field("messages", "{found.message_count}")
  report.add_field("drives", "{matching} of {drive_count} matching the reference")
  report.add_field(
    "dumps",
    "{found.drives.size} latest, {superseded} superseded, {found.unreadable.size} unreadable",
  )
  report
}

fn Report.add_drive(edit self, comparison: Comparison) {
  verdict = match comparison.deviations {
    none => "not in the reference"
    some([]) => "matches the reference"
    some(list) => list.size.with_noun("deviation", "deviations")
  }

  @add_heading("Drive {comparison.serial}: {verdict}")
  @add_origin(comparison.origin)
  if comparison.doubted_by is some(number) {
    @add_field("warning", "may be out of date, see the unreadable dump in message {number}")
  }

  list = comparison.deviations else return
  for deviation in list { @add_deviation(deviation) }
}

fn Report.add_deviation(edit self, deviation: Deviation) {
  @add_line("  gain {deviation.name}")
  @add_line("    dump        {describe_value(deviation.dumped)}")
  @add_line("    reference   {describe_value(deviation.expected)}")
  if deviation.dumped is some(dumped) and deviation.expected is some(expected) {
    @add_line("    difference  {notation.difference(dumped, expected)}")
  }
}

fn describe_value(optional: Fixed?) -> Text {
  value = optional else return "(missing)"
  "{notation.decimal(value)} ({notation.format_name(value.format)})"
}

fn Report.add_superseded(edit self, serial: Name, drive: Drive) {
  latest = drive.latest.origin
  for origin in drive.superseded.sorted_by(other => other.message.number) {
    remark = if survey.is_older(origin, latest) { "" } else { " (the dates tie)" }
    @add_heading("Superseded: drive {serial}, by message {latest.message.number}{remark}")
    @add_origin(origin)
  }
}

fn Report.add_unreadable(edit self, unreadable: Unreadable) {
  @add_heading("Unreadable: {unreadable.damage.message}")
  if unreadable.apparent_serial is some(serial) { @add_field("drive", "{serial} (unverified)") }
  @add_origin(unreadable.origin)
}

fn Report.add_origin(edit self, origin: Origin) {
  @add_field("file", origin.file_name else "(unnamed)")
  @add_message(origin.message)
}

fn Report.add_message(edit self, message: Message) {
  var title = "{message.number}"
  if message.is_forwarded { title.add(" (forwarded)") }
  if message.subject is some(subject) { title.add(" \"{subject}\"") }
  if message.id is some(id) { title.add(" <{id}>") }
  @add_field("message", title)
  @add_field("technician", message.technician else "(unknown)")
  @add_field("date", describe_date(message.date))
}

fn describe_date(date: mail.Date) -> Text {
  match date {
    :stated(moment) => in_utc(moment)
    :zoneless(moment) => "{in_utc(moment)} (assumed, as the message has no known time zone)"
    :delivered(moment) => "{in_utc(moment)} (of delivery, as the message has no usable date)"
    :unknown => "(unknown)"
  }
}

fn in_utc(moment: Moment) -> Text { "{time.date(moment)} {time.time_of_day(moment)} UTC" }

fn Report.add_heading(edit self, heading: Str) {
  if not @text.is_empty() { @add_line("") }
  @add_line(heading)
}

fn Report.add_field(edit self, label: Str, value: Str) { @add_line("  {label.pad_end(12)}{value}") }

// Senders choose much of the text, and mustn't be able to forge a line or control the terminal.
fn Report.add_line(edit self, line: Str) {
  @text.add(printf.replace_control_chars(line))
  @text.push('\n')
}
