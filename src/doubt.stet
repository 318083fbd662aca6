// Finds a superseded dump that may really be its drive's latest.
import ./deviations
import ./dump { Gain }
import ./mail { Message, Origin }
import ./reference { Values }
import ./survey { Drive }

pub table Reason | message: Str {
  dates_tie      | "the dates tie"
  no_date        | "it has no date"
  fast_clock     | "the date above is later than its delivery"
}

// A superseded dump that has other gains than the compared one, and why it may be newer.
pub data Doubt { origin: Origin, reason: Reason }

// A clock that's fast by no more than this is believed.
const max_clock_lead = 24h

// Returns the last dump in the mailbox that casts doubt on the drive's compared dump.
pub fn find(drive: Drive) -> Doubt? {
  if drive.superseded.is_empty() { return none }
  compared = drive.latest()
  values = by_name(compared.gains())
  for at, other in reverse drive.readings {
    if other.bytes == compared.bytes { continue }  // It's the compared dump, or a copy of it.
    comes_after = at > drive.latest_at
    reason = first_reason(other.origin.message, compared.origin.message, comes_after) else continue
    if not deviations.find(other.gains(), values).is_empty() {
      return Doubt { origin: other.origin, reason }
    }
  }

  none
}

fn first_reason(superseded: Message, compared: Message, comes_after: Bool) -> Reason? {
  if superseded.date.moment() == compared.date.moment() { return :dates_tie }
  if superseded.date is :unknown and comes_after { return :no_date }
  delivery = try compared.delivered_at
  is_fast = (try compared.date.moment()) - delivery > max_clock_lead
  if is_fast and (try superseded.delivered_at) > delivery { :fast_clock } else { none }
}

fn by_name(gains: [Gain]) -> Values { Map.of(gains, gain => (gain.name, gain.value)) }
