// Compares each drive's latest dump with the reference, and decides what needs attention.
import ./deviations { Deviation }
import ./doubt { Doubt }
import ./dump { Gain, Name }
import ./fixed { is_same_value }
import ./mail { Origin }
import ./reference { Reference, Values }
import ./rules
import ./survey { Survey, Unreadable, is_latest, readings_for }

pub data Comparison {
  serial: Name,
  origin: Origin,
  deviations: List<Deviation>?,  // none if the drive isn't in the reference
  unreadable_in: Int?,           // a message whose unreadable dump may be this drive's latest
  doubt: Doubt?,                 // a superseded dump that may be
}

// The drives that a report speaks of. It never leaves out an unreadable dump or a warning, since
// nothing shows whose dump that is.
pub type Scope = all_drives | only(Name)

// Both lists are in order of serial number.
pub data Findings {
  compared: List<Comparison>,
  without_dump: List<Name>,
  unknown: Name?,  // the drive that was asked for, if it has no dump and isn't in the reference
  needs_attention: Bool,
}

pub fn Comparison.is_match(self) -> Bool { @deviations is some([]) }

fn Comparison.is_well(self) -> Bool { @is_match() and @doubt is none }

// ## What the findings have to be, for claims

pub spec fn Scope.has(self, serial: Name) -> Bool { self is :all_drives or self == :only(serial) }

// Every dump is valid, and none may have been missed. Of the drives in scope, the reference has
// just those that sent one, and any that was asked for. Each one's latest dump has just its
// reference's gains, at values that it allows, and no superseded dump casts doubt on it.
pub spec fn is_all_well(found: Survey, wanted: Reference, scope: Scope) -> Bool {
  found.warnings.is_empty()
    and found.attachments.all(attachment => survey.contents_of(attachment.bytes) is not none)
    and (if scope is :only(serial) { wanted.by_serial.has(serial) })
    and every serial: Name {
      if scope.has(serial) { is_drive_well(serial, found, wanted) }
    }
}

spec fn is_drive_well(serial: Name, found: Survey, wanted: Reference) -> Bool {
  readings = readings_for(serial, found.attachments)
  values = wanted.by_serial.get(serial) else return readings.is_empty()
  any at in 0..readings.size {
    is_latest(readings, at)
      and deviations.agree(readings[at].gains(), values)
      and doubt.is_clear_from(readings, at, 0)
  }
}

// The drive's latest dump was compared with that same drive's reference values, and has its doubt.
spec fn is_right(comparison: Comparison, found: Survey, wanted: Reference) -> Bool {
  drive = found.drives.get(comparison.serial) else return false
  comparison.origin == drive.latest().origin
    and doubt.is_right(comparison.doubt, drive)
    and match wanted.by_serial.get(comparison.serial) {
      some(values) => comparison.deviations is some(list)
        and deviations.are_just(list, drive.latest().gains(), values)
      none => comparison.deviations is none
    }
}

// Each drive in scope is compared once, or else is listed as having no dump. No other drive is.
pub spec fn has_each_drive(
  compared: [Comparison],
  without_dump: [Name],
  found: Survey,
  wanted: Reference,
  scope: Scope,
) -> Bool {
  compared.all_distinct(item => item.serial)
    and (every serial: Name {
      compared.any(item => item.serial == serial)
        == (scope.has(serial) and found.drives.has(serial))
    })
    and (every item in compared { is_right(item, found, wanted) })
    and every serial: Name {
      without_dump.has(serial)
        == (scope.has(serial) and wanted.by_serial.has(serial) and not found.drives.has(serial))
    }
}

// ## Finding them

pub fn check(found: Survey, wanted: Reference, scope: Scope) -> Findings {
  claim has_each_drive(result.compared, result.without_dump, found, wanted, scope)
  claim every serial: Name {
    (result.unknown == serial)
      == (scope == :only(serial)
        and not found.drives.has(serial)
        and not wanted.by_serial.has(serial))
  }

  // The scope plays no part in a drive's comparison.
  claim every item in result.compared {
    suspect = newest_unreadable(found.unreadable).get(item.serial)
    compare(item.serial, found, wanted, suspect) returns _
      and item == compare(item.serial, found, wanted, suspect)
  }

  claim result.needs_attention == not is_all_well(found, wanted, scope)

  suspects = newest_unreadable(found.unreadable)
  serials = scope.serials_in(found.drives).sorted()
  compared = serials.map(serial => compare(serial, found, wanted, suspects.get(serial)))
  prove compared.map(item => item.serial) == serials
  without_dump =
    scope.serials_in(wanted.by_serial).filter(serial => not found.drives.has(serial)).sorted()
  unknown: Name? = match scope {
    :only(serial) if compared.is_empty() and without_dump.is_empty() => serial
    else => none
  }

  proof when_all_is_well(compared, without_dump, found, wanted, scope)
  is_well = compared.all(item => item.is_well())
    and without_dump.is_empty()
    and unknown is none
    and found.unreadable.is_empty()
    and found.warnings.is_empty()
  Findings { compared, without_dump, unknown, needs_attention: not is_well }
}

fn Scope.serials_in<T>(self, by_serial: Map<Name, T>) -> List<Name> {
  claim result.all_distinct(serial => serial)
  claim every serial: Name {
    result.has(serial) == (@has(serial) and by_serial.has(serial))
  }

  match self {
    :all_drives => by_serial.keys()
    :only(serial) => if by_serial.has(serial) { [serial] } else { [] }
  }
}

fn compare(serial: Name, found: Survey, wanted: Reference, suspect: read Origin?) -> Comparison {
  proved require found.drives.has(serial)
  claim result.serial == serial and is_right(result, found, wanted)

  drive = found.drives[serial]
  latest = drive.latest()
  Comparison {
    serial,
    origin: latest.origin,
    deviations: wanted.by_serial.get(serial).map(values => deviations.find(latest.gains(), values)),
    unreadable_in: if suspect is some(other) and not survey.is_older(other, latest.origin) {
      other.message.number
    } else {
      none
    },
    doubt: doubt.find(drive),
  }
}

// For each drive that an unreadable dump seems to name, returns the newest such dump.
fn newest_unreadable(dumps: [Unreadable]) -> Map<Name, Origin> {
  var newest = Map<Name, Origin>()
  for unreadable in dumps {
    serial = unreadable.apparent_serial else continue
    if newest.get(serial) is some(known) and survey.is_older(unreadable.origin, known) { continue }
    newest[serial] = unreadable.origin
  }

  newest
}

// The harm that a tie or a missing date could do: all isn't well while a dump deviates that has its
// drive's latest date, or that has no date and is the drive's last in the mailbox. A doubt ignores
// formats and `nearest` doesn't, so there such a dump need only equal one that matches.
pub proof fn no_deviation_is_hidden(
  found: Survey,
  wanted: Reference,
  scope: Scope,
  serial: Name,
  at: Int,
) {
  spec readings = readings_for(serial, found.attachments)

  require is_all_well(found, wanted, scope) and scope.has(serial) and 0 <= at < readings.size
  require (every other in readings { not survey.is_older(readings[at].origin, other.origin) })
    or (readings[at].origin.message.date is :unknown and at == readings.size - 1)

  claim wanted.by_serial.get(serial) is some(values)
    and deviations.agree_in_some_formats(readings[at].gains(), values)

  drive = found.drives[serial]
  prove is_drive_well(serial, found, wanted)

  // Nothing casts doubt, so the dump has the same gains as the compared one.
  prove doubt.is_clear_from(readings, drive.latest_at, 0)
  doubt.tied_or_undated_is_same(readings, drive.latest_at, at)
  same_gains_agree(readings[at].gains(), drive.latest().gains(), wanted.by_serial[serial])
}

// The harm that asking for one drive could do: it never passes unless the reference has that very
// serial number, and a valid dump does too. Nor does it while any dump is damaged or may have been
// missed, whichever drive that seems to be from.
pub proof fn no_drive_passes_unchecked(found: Survey, wanted: Reference, serial: Name) {
  require is_all_well(found, wanted, :only(serial))
  claim wanted.by_serial.has(serial) and not readings_for(serial, found.attachments).is_empty()
  claim found.warnings.is_empty()
  claim every attachment in found.attachments { dump.is_intact(attachment.bytes) }
}

// ## Lemmas

proof fn when_all_is_well(
  compared: [Comparison],
  without_dump: [Name],
  found: Survey,
  wanted: Reference,
  scope: Scope,
) {
  require has_each_drive(compared, without_dump, found, wanted, scope)
  claim (every serial: Name {
    if scope.has(serial) { is_drive_well(serial, found, wanted) }
  }) == (compared.all(item => item.is_well()) and without_dump.is_empty())

  claim found.unreadable.is_empty()
    == found.attachments.all(attachment => survey.contents_of(attachment.bytes) is not none)

  prove every item in compared { item.is_well() == is_drive_well(item.serial, found, wanted) } by {
    verdict_is_right(item, found, wanted)
  }

  prove if without_dump.size > 0 { not is_drive_well(without_dump[0], found, wanted) }
}

proof fn verdict_is_right(comparison: Comparison, found: Survey, wanted: Reference) {
  require is_right(comparison, found, wanted)
  claim comparison.is_well() == is_drive_well(comparison.serial, found, wanted)

  latest = found.drives[comparison.serial].latest()

  if wanted.by_serial.get(comparison.serial) is some(values)
      and comparison.deviations is some(list) {
    deviations.none_if_they_agree(list, latest.gains(), values)
  }
}

proof fn same_gains_agree(a: [Gain], b: [Gain], values: Values) {
  require doubt.are_same(a, b) and deviations.agree(b, values)
  claim deviations.agree_in_some_formats(a, values)

  prove every x in a {
    every y in b {
      if values.get(y.name) is some(line) and is_same_value(x.value, y.value) {
        rules.meets_in_some_format(x.value, line.rule)
      }
    }
  } by {
    if values.get(y.name) is some(line) and is_same_value(x.value, y.value) {
      rules.same_value_meets(x.value, y.value, line.rule)
    }
  }
}
