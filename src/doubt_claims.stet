// What a doubt is, and what can't clear one, for the claims in doubt.stet and findings.stet.
part of doubt

// ## What a doubt is

spec fn has_each(gains: [Gain], wanted: [Gain]) -> Bool {
  every gain in wanted {
    any other in gains {
      other.name == gain.name and is_same_value(gain.value, other.value)
    }
  }
}

pub spec fn are_same(a: [Gain], b: [Gain]) -> Bool { has_each(a, b) and has_each(b, a) }

spec fn are_values_of(values: Map<Name, Fixed>, gains: [Gain]) -> Bool {
  (every gain in gains {
    values.get(gain.name) is some(value) and is_same_value(gain.value, value)
  }) and every name, _ in values { gains.any(gain => gain.name == name) }
}

spec fn applies(reason: Reason, superseded: Message, compared: Message, comes_after: Bool) -> Bool {
  match reason {
    :dates_tie => superseded.date.moment() == compared.date.moment()
    :no_date => superseded.date.moment() is none and comes_after
    :fast_clock => compared.date.moment() is some(date)
      and compared.delivered_at is some(delivery)
      and superseded.delivered_at is some(other_delivery)
      and date - delivery > 24h
      and other_delivery > delivery
  }
}

// `readings` are a drive's, in the mailbox's order, and the one at `latest_at` is compared. It
// counts as one of its own copies.
spec fn is_copy(readings: [Reading], latest_at: Int, at: Int) -> Bool {
  0 <= latest_at < readings.size
    and 0 <= at < readings.size
    and readings[at].origin.message.date.moment()
      == readings[latest_at].origin.message.date.moment()
    and are_same(readings[at].gains(), readings[latest_at].gains())
}

spec fn casts_doubt_on(
  readings: [Reading],
  latest_at: Int,
  copy_at: Int,
  at: Int,
  reason: Reason,
) -> Bool {
  is_copy(readings, latest_at, copy_at)
    and 0 <= at < readings.size
    and not are_same(readings[at].gains(), readings[latest_at].gains())
    and applies(reason, readings[at].origin.message, readings[copy_at].origin.message, at > copy_at)
}

spec fn casts_doubt(readings: [Reading], latest_at: Int, at: Int, reason: Reason) -> Bool {
  any copy_at in 0..readings.size { casts_doubt_on(readings, latest_at, copy_at, at, reason) }
}

// No reading at or after `start` casts doubt.
pub spec fn is_clear_from(readings: [Reading], latest_at: Int, start: Int) -> Bool {
  every at in start..readings.size {
    every reason: Reason { not casts_doubt(readings, latest_at, at, reason) }
  }
}

// `found` is the last of the drive's dumps that casts doubt, with the first reason that applies.
pub spec fn is_right(found: Doubt?, drive: Drive) -> Bool {
  doubt = found else return is_clear_from(drive.readings, drive.latest_at, 0)
  any at in 0..drive.readings.size {
    doubt.origin == drive.readings[at].origin
      and casts_doubt(drive.readings, drive.latest_at, at, doubt.reason)
      and is_clear_from(drive.readings, drive.latest_at, at + 1)
      and every reason: Reason {
        if casts_doubt(drive.readings, drive.latest_at, at, reason) {
          Int(doubt.reason) <= Int(reason)
        }
      }
  }
}

// Both are copies, and none before `end` was filed or delivered earlier.
spec fn are_earliest(copies: EarliestCopies, drive: Drive, end: Int) -> Bool {
  readings = drive.readings
  is_copy(readings, drive.latest_at, copies.first_filed)
    and is_copy(readings, drive.latest_at, copies.first_delivered)
    and every at in 0..end {
      if is_copy(readings, drive.latest_at, at) {
        copies.first_filed <= at
          and not is_delivered_before(
            readings[at].origin.message,
            readings[copies.first_delivered].origin.message,
          )
      }
    }
}

// ## What never clears one

// The harm that more mail could do: a doubt is never cleared by dumps that are no newer than the
// compared one, as forwarded ones are, wherever they're filed and whenever they were delivered.
pub proof fn only_a_newer_dump_clears_doubt(
  readings: [Reading],
  latest_at: Int,
  added: [Reading],
  added_at: Int,
  new_latest_at: Int,
) {
  require survey.is_latest(readings, latest_at) and not is_clear_from(readings, latest_at, 0)
  require every other in added {
    not survey.is_older(readings[latest_at].origin, other.origin)
  }

  require 0 <= added_at <= readings.size

  spec all = readings[..added_at] + added + readings[added_at..]

  require survey.is_latest(all, new_latest_at)

  claim not is_clear_from(all, new_latest_at, 0)

  spec old_latest_at = moved(latest_at, added_at, added.size)
  prove all[old_latest_at] == readings[latest_at]
  prove not survey.is_older(readings[latest_at].origin, all[new_latest_at].origin)
  prove all[new_latest_at].origin.message.date.moment()
    == readings[latest_at].origin.message.date.moment()

  // The dump that was compared is now a copy, or else it ties and differs.
  if are_same(readings[latest_at].gains(), all[new_latest_at].gains()) {
    prove every at in 0..readings.size {
      every copy_at in 0..readings.size {
        every reason: Reason {
          if casts_doubt_on(readings, latest_at, copy_at, at, reason) {
            casts_doubt(all, new_latest_at, moved(at, added_at, added.size), reason)
          }
        }
      }
    } by {
      if casts_doubt_on(readings, latest_at, copy_at, at, reason) {
        sameness_carries(
          readings[at].gains(),
          readings[latest_at].gains(),
          all[new_latest_at].gains(),
        )
        sameness_carries(
          readings[copy_at].gains(),
          readings[latest_at].gains(),
          all[new_latest_at].gains(),
        )
        prove casts_doubt_on(
          all,
          new_latest_at,
          moved(copy_at, added_at, added.size),
          moved(at, added_at, added.size),
          reason,
        )
      }
    }
  } else {
    prove casts_doubt_on(all, new_latest_at, new_latest_at, old_latest_at, :dates_tie)
    prove casts_doubt(all, new_latest_at, old_latest_at, :dates_tie)
  }
}

// ## Lemmas

// Where the reading at `at` is, once `count` others are added at `added_at`.
spec fn moved(at: Int, added_at: Int, count: Int) -> Int {
  if at < added_at { at } else { at + count }
}

proof fn sameness_carries(gains: [Gain], a: [Gain], b: [Gain]) {
  require are_same(a, b)
  claim are_same(gains, a) == are_same(gains, b)

  has_each_is_transitive(gains, a, b)
}

proof fn has_each_is_transitive(a: [Gain], b: [Gain], c: [Gain]) {
  claim if has_each(a, b) and has_each(b, c) { has_each(a, c) }

  prove every x in c {
    every y in b {
      every z in a {
        if is_same_value(x.value, y.value) and is_same_value(y.value, z.value) {
          is_same_value(x.value, z.value)
        }
      }
    }
  } by {
    fixed.same_value_is_transitive(x.value, y.value, z.value)
  }
}

// If nothing casts doubt, a dump has the compared one's gains if their dates tie, or if it has no
// date and is filed later.
pub proof fn tied_or_undated_is_same(readings: [Reading], latest_at: Int, at: Int) {
  require 0 <= at < readings.size and 0 <= latest_at < readings.size
  require is_clear_from(readings, latest_at, 0)

  spec date = readings[at].origin.message.date.moment()

  require date == readings[latest_at].origin.message.date.moment()
    or (date is none and at > latest_at)

  claim are_same(readings[at].gains(), readings[latest_at].gains())

  prove not casts_doubt(readings, latest_at, at, :dates_tie)
  prove not casts_doubt(readings, latest_at, at, :no_date)
}
