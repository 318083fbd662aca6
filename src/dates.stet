// Reads the time in a Date header or on a From line. A zone that's missing or unknown is UTC.
import zone

pub type Date =
  | stated(Moment)
  | zoneless(Moment)   // The Date header has no known zone, so it's read as UTC.
  | delivered(Moment)  // There's no usable Date header, so this is the mailbox's delivery time.
  | unknown

pub fn Date.moment(self) -> Moment? {
  match self {
    :stated(moment) | :zoneless(moment) | :delivered(moment) => moment
    :unknown => none
  }
}

pub fn parse_header(field: Str) -> Date {
  parsed = zone.parse_email_date(field) else return :unknown
  if parsed.moment() is some(moment) { return :stated(moment) }
  if as_utc(parsed) is some(moment) { :zoneless(moment) } else { :unknown }
}

// This may have any form that a Date header may, so long as it has a time of day.
pub fn parse_delivery(text: Str) -> Moment? {
  if not text.has(':') { return none }
  parsed = try zone.parse_email_date(text)
  if parsed.offset is none { as_utc(parsed) } else { parsed.moment() }
}

fn as_utc(take parsed: zone.ParsedTime) -> Moment? {
  parsed.offset = 0
  parsed.moment()
}
