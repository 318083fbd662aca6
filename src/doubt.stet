// Finds a superseded dump that may really be its drive's latest.
part doubt_claims

import ./dump { Gain, Name }
import ./fixed { Fixed, is_same_value }
import ./mail { Message, Origin }
import ./survey { Drive, Reading }

pub table Reason | message: Str {
  dates_tie      | "the dates tie"
  no_date        | "it has no date"
  fast_clock     | "the date above is later than its delivery"
}

// A superseded dump that has other gains than the compared one, and why it may be newer.
pub data Doubt { origin: Origin, reason: Reason }

// A clock that's fast by no more than this is believed.
const max_clock_lead = 24h

// Returns the last dump in the mailbox that casts doubt on the drive's compared dump, or on a copy.
pub fn find(drive: Drive) -> Doubt? {
  claim is_right(result, drive)

  if drive.readings.size == 1 { return none }
  compared = drive.latest()
  values = by_name(compared.gains())
  copies = earliest_copies(drive, values)
  soonest = drive.readings[copies.first_delivered].origin.message
  for at, other in reverse drive.readings {
    invariant is_clear_from(drive.readings, drive.latest_at, at)

    if other.bytes == compared.bytes { continue }
    reason = first_reason(other.origin.message, soonest, at > copies.first_filed) else continue
    if not holds_just(other.gains(), values) { return Doubt { origin: other.origin, reason } }
  }

  none
}

// The positions of the copy that's first in the mailbox, and of the one that was delivered first.
// A reason that applies to any copy applies to one of these.
data EarliestCopies { first_filed: Size, first_delivered: Size }

// `values` are the compared dump's gains.
fn earliest_copies(drive: Drive, values: Map<Name, Fixed>) -> EarliestCopies {
  proved require every other: List<Gain> {
    are_values_of(values, other) == are_same(other, drive.latest().gains())
  }

  claim are_earliest(result, drive, drive.readings.size)

  date = drive.latest().origin.message.date.moment()
  var copies = EarliestCopies { first_filed: drive.latest_at, first_delivered: drive.latest_at }
  for at, other in drive.readings {
    invariant are_earliest(copies, drive, at)

    message = other.origin.message
    is_sooner = is_delivered_before(message, drive.readings[copies.first_delivered].origin.message)
    if message.date.moment() == date
        and (at < copies.first_filed or is_sooner)
        and holds_just(other.gains(), values) {
      copies.first_filed = min(copies.first_filed, at)
      if is_sooner { copies.first_delivered = at }
    }
  }

  copies
}

// A message with no delivery time comes after any that has one.
fn is_delivered_before(a: Message, b: Message) -> Bool {
  a_time = a.delivered_at else return false
  b_time = b.delivered_at else return true
  a_time < b_time
}

fn first_reason(superseded: Message, compared: Message, comes_after: Bool) -> Reason? {
  claim if result is some(reason) { applies(reason, superseded, compared, comes_after) }
  claim every other: Reason {
    if applies(other, superseded, compared, comes_after) {
      result is some(reason) and Int(reason) <= Int(other)
    }
  }

  if superseded.date.moment() == compared.date.moment() { return :dates_tie }
  if superseded.date is :unknown and comes_after { return :no_date }
  delivery = try compared.delivered_at
  is_fast = (try compared.date.moment()) - delivery > max_clock_lead
  if is_fast and (try superseded.delivered_at) > delivery { :fast_clock } else { none }
}

// This goes by exact values alone, whatever the reference would allow.
fn holds_just(gains: [Gain], values: Map<Name, Fixed>) -> Bool {
  claim result == are_values_of(values, gains)

  names = dump.names(gains)
  values.all((name, _) => names.has(name)) and gains.all(gain => {
    values.get(gain.name) is some(value) and fixed.compare(gain.value, value) is :equal
  })
}

fn by_name(gains: [Gain]) -> Map<Name, Fixed> {
  proved require gains.all_distinct(gain => gain.name)
  claim every other: List<Gain> { are_values_of(result, other) == are_same(other, gains) }

  Map.of(gains, gain => (gain.name, gain.value))
}
