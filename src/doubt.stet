// Finds a superseded dump that may really be its drive's latest.
import ./deviations
import ./dump { Gain, Name }
import ./fixed { Fixed, is_same_value }
import ./mail { Message, Origin }
import ./reference { Values }
import ./rules
import ./survey { Drive, Reading }

pub table Reason | message: Str {
  dates_tie      | "the dates tie"
  no_date        | "it has no date"
  fast_clock     | "the date above is later than its delivery"
}

// A superseded dump that has other gains than the compared one, and why it may be newer.
pub data Doubt { origin: Origin, reason: Reason }

// A clock that's fast by no more than this is believed.
const max_clock_lead = 24h

// ## What a doubt is, for claims

spec fn has_each(gains: [Gain], wanted: [Gain]) -> Bool {
  every gain in wanted {
    any other in gains {
      other.name == gain.name and is_same_value(gain.value, other.value)
    }
  }
}

pub spec fn are_same(a: [Gain], b: [Gain]) -> Bool { has_each(a, b) and has_each(b, a) }

spec fn are_values_of(values: Map<Name, Fixed>, gains: [Gain]) -> Bool {
  (every gain in gains {
    values.get(gain.name) is some(value) and is_same_value(gain.value, value)
  }) and every name, _ in values { gains.any(gain => gain.name == name) }
}

spec fn applies(reason: Reason, superseded: Message, compared: Message, comes_after: Bool) -> Bool {
  match reason {
    :dates_tie => superseded.date.moment() == compared.date.moment()
    :no_date => superseded.date.moment() is none and comes_after
    :fast_clock => compared.date.moment() is some(date)
      and compared.delivered_at is some(delivery)
      and superseded.delivered_at is some(other_delivery)
      and date - delivery > 24h
      and other_delivery > delivery
  }
}

// `readings` are a drive's, in the mailbox's order, and the one at `latest_at` is compared. It
// counts as one of its own copies.
spec fn is_copy(readings: [Reading], latest_at: Int, at: Int) -> Bool {
  0 <= latest_at < readings.size
    and 0 <= at < readings.size
    and readings[at].origin.message.date.moment()
      == readings[latest_at].origin.message.date.moment()
    and are_same(readings[at].gains(), readings[latest_at].gains())
}

spec fn casts_doubt_on(
  readings: [Reading],
  latest_at: Int,
  copy_at: Int,
  at: Int,
  reason: Reason,
) -> Bool {
  is_copy(readings, latest_at, copy_at)
    and 0 <= at < readings.size
    and not are_same(readings[at].gains(), readings[latest_at].gains())
    and applies(reason, readings[at].origin.message, readings[copy_at].origin.message, at > copy_at)
}

spec fn casts_doubt(readings: [Reading], latest_at: Int, at: Int, reason: Reason) -> Bool {
  any copy_at in 0..readings.size { casts_doubt_on(readings, latest_at, copy_at, at, reason) }
}

// No reading at or after `start` casts doubt.
pub spec fn is_clear_from(readings: [Reading], latest_at: Int, start: Int) -> Bool {
  every at in start..readings.size {
    every reason: Reason { not casts_doubt(readings, latest_at, at, reason) }
  }
}

// `found` is the last of the drive's dumps that casts doubt, with the first reason that applies.
pub spec fn is_right(found: Doubt?, drive: Drive) -> Bool {
  doubt = found else return is_clear_from(drive.readings, drive.latest_at, 0)
  any at in 0..drive.readings.size {
    doubt.origin == drive.readings[at].origin
      and casts_doubt(drive.readings, drive.latest_at, at, doubt.reason)
      and is_clear_from(drive.readings, drive.latest_at, at + 1)
      and every reason: Reason {
        if casts_doubt(drive.readings, drive.latest_at, at, reason) {
          Int(doubt.reason) <= Int(reason)
        }
      }
  }
}

// ## Finding it

// Returns the last dump in the mailbox that casts doubt on the drive's compared dump, or on a copy.
pub fn find(drive: Drive) -> Doubt? {
  claim is_right(result, drive)

  if drive.readings.size == 1 { return none }
  compared = drive.latest()
  values = by_name(compared.gains())
  copies = earliest_copies(drive, values)
  soonest = drive.readings[copies.first_delivered].origin.message
  for at, other in reverse drive.readings {
    invariant is_clear_from(drive.readings, drive.latest_at, at)

    if other.bytes == compared.bytes { continue }
    reason = first_reason(other.origin.message, soonest, at > copies.first_filed) else continue
    if not holds_just(other.gains(), values) { return Doubt { origin: other.origin, reason } }
  }

  none
}

// The positions of the copy that's first in the mailbox, and of the one that was delivered first.
// A reason that applies to any copy applies to one of these.
data EarliestCopies { first_filed: Size, first_delivered: Size }

// `values` are the compared dump's gains.
fn earliest_copies(drive: Drive, values: Map<Name, Fixed>) -> EarliestCopies {
  proved require every other: List<Gain> {
    are_values_of(values, other) == are_same(other, drive.latest().gains())
  }

  claim are_earliest(result, drive, drive.readings.size)

  date = drive.latest().origin.message.date.moment()
  var copies = EarliestCopies { first_filed: drive.latest_at, first_delivered: drive.latest_at }
  for at, other in drive.readings {
    invariant are_earliest(copies, drive, at)

    message = other.origin.message
    is_sooner = is_delivered_before(message, drive.readings[copies.first_delivered].origin.message)
    if message.date.moment() == date
        and (at < copies.first_filed or is_sooner)
        and holds_just(other.gains(), values) {
      copies.first_filed = min(copies.first_filed, at)
      if is_sooner { copies.first_delivered = at }
    }
  }

  copies
}

// Both are copies, and none before `end` was filed or delivered earlier.
spec fn are_earliest(copies: EarliestCopies, drive: Drive, end: Int) -> Bool {
  readings = drive.readings
  is_copy(readings, drive.latest_at, copies.first_filed)
    and is_copy(readings, drive.latest_at, copies.first_delivered)
    and every at in 0..end {
      if is_copy(readings, drive.latest_at, at) {
        copies.first_filed <= at
          and not is_delivered_before(
            readings[at].origin.message,
            readings[copies.first_delivered].origin.message,
          )
      }
    }
}

// A message with no delivery time comes after any that has one.
fn is_delivered_before(a: Message, b: Message) -> Bool {
  a_time = a.delivered_at else return false
  b_time = b.delivered_at else return true
  a_time < b_time
}

fn first_reason(superseded: Message, compared: Message, comes_after: Bool) -> Reason? {
  claim if result is some(reason) { applies(reason, superseded, compared, comes_after) }
  claim every other: Reason {
    if applies(other, superseded, compared, comes_after) {
      result is some(reason) and Int(reason) <= Int(other)
    }
  }

  if superseded.date.moment() == compared.date.moment() { return :dates_tie }
  if superseded.date is :unknown and comes_after { return :no_date }
  delivery = try compared.delivered_at
  is_fast = (try compared.date.moment()) - delivery > max_clock_lead
  if is_fast and (try superseded.delivered_at) > delivery { :fast_clock } else { none }
}

// This goes by exact values alone, whatever the reference would allow.
fn holds_just(gains: [Gain], values: Map<Name, Fixed>) -> Bool {
  claim result == are_values_of(values, gains)

  names = dump.names(gains)
  values.all((name, _) => names.has(name)) and gains.all(gain => {
    values.get(gain.name) is some(value) and fixed.compare(gain.value, value) is :equal
  })
}

fn by_name(gains: [Gain]) -> Map<Name, Fixed> {
  proved require gains.all_distinct(gain => gain.name)
  claim every other: List<Gain> { are_values_of(result, other) == are_same(other, gains) }

  Map.of(gains, gain => (gain.name, gain.value))
}

// The harm that more mail could do: a doubt is never cleared by dumps that are no newer than the
// compared one, as forwarded ones are, wherever they're filed and whenever they were delivered.
pub proof fn only_a_newer_dump_clears_doubt(
  readings: [Reading],
  latest_at: Int,
  added: [Reading],
  added_at: Int,
  new_latest_at: Int,
) {
  require survey.is_latest(readings, latest_at) and not is_clear_from(readings, latest_at, 0)
  require every other in added {
    not survey.is_older(readings[latest_at].origin, other.origin)
  }

  require 0 <= added_at <= readings.size

  spec all = readings[..added_at] + added + readings[added_at..]

  require survey.is_latest(all, new_latest_at)

  claim not is_clear_from(all, new_latest_at, 0)

  spec old_latest_at = moved(latest_at, added_at, added.size)
  prove all[old_latest_at] == readings[latest_at]
  prove not survey.is_older(readings[latest_at].origin, all[new_latest_at].origin)
  prove all[new_latest_at].origin.message.date.moment()
    == readings[latest_at].origin.message.date.moment()

  // The dump that was compared is now a copy, or else it ties and differs.
  if are_same(readings[latest_at].gains(), all[new_latest_at].gains()) {
    prove every at in 0..readings.size {
      every copy_at in 0..readings.size {
        every reason: Reason {
          if casts_doubt_on(readings, latest_at, copy_at, at, reason) {
            casts_doubt(all, new_latest_at, moved(at, added_at, added.size), reason)
          }
        }
      }
    } by {
      if casts_doubt_on(readings, latest_at, copy_at, at, reason) {
        sameness_carries(
          readings[at].gains(),
          readings[latest_at].gains(),
          all[new_latest_at].gains(),
        )
        sameness_carries(
          readings[copy_at].gains(),
          readings[latest_at].gains(),
          all[new_latest_at].gains(),
        )
        prove casts_doubt_on(
          all,
          new_latest_at,
          moved(copy_at, added_at, added.size),
          moved(at, added_at, added.size),
          reason,
        )
      }
    }
  } else {
    prove casts_doubt_on(all, new_latest_at, new_latest_at, old_latest_at, :dates_tie)
    prove casts_doubt(all, new_latest_at, old_latest_at, :dates_tie)
  }
}

// ## Lemmas

// Where the reading at `at` is, once `count` others are added at `added_at`.
spec fn moved(at: Int, added_at: Int, count: Int) -> Int {
  if at < added_at { at } else { at + count }
}

proof fn sameness_carries(gains: [Gain], a: [Gain], b: [Gain]) {
  require are_same(a, b)
  claim are_same(gains, a) == are_same(gains, b)

  has_each_is_transitive(gains, a, b)
}

proof fn has_each_is_transitive(a: [Gain], b: [Gain], c: [Gain]) {
  claim if has_each(a, b) and has_each(b, c) { has_each(a, c) }

  prove every x in c {
    every y in b {
      every z in a {
        if is_same_value(x.value, y.value) and is_same_value(y.value, z.value) {
          is_same_value(x.value, z.value)
        }
      }
    }
  } by {
    fixed.same_value_is_transitive(x.value, y.value, z.value)
  }
}

pub proof fn rival_is_same(readings: [Reading], latest_at: Int, at: Int) {
  require 0 <= at < readings.size and 0 <= latest_at < readings.size
  require is_clear_from(readings, latest_at, 0)

  spec date = readings[at].origin.message.date.moment()

  require date == readings[latest_at].origin.message.date.moment()
    or (date is none and at > latest_at)

  claim are_same(readings[at].gains(), readings[latest_at].gains())

  prove not casts_doubt(readings, latest_at, at, :dates_tie)
  prove not casts_doubt(readings, latest_at, at, :no_date)
}

pub proof fn same_gains_agree(a: [Gain], b: [Gain], values: Values) {
  require are_same(a, b) and deviations.agree(b, values)
  claim deviations.agree_in_some_formats(a, values)

  prove every x in a {
    every y in b {
      if values.get(y.name) is some(line) and is_same_value(x.value, y.value) {
        rules.meets_in_some_format(x.value, line.rule)
      }
    }
  } by {
    if values.get(y.name) is some(line) and is_same_value(x.value, y.value) {
      rules.same_value_meets(x.value, y.value, line.rule)
    }
  }
}
