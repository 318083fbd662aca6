// What a whole reference file means, and the lemmas that show it's read that way.
part of reference

// ## What a file means, for claims

// The line with this number, counting from 1, is valid and is for this entry.
spec fn says(lines: [Str], number: Int, entry: Entry) -> Bool {
  1 <= number <= lines.size
    and not is_ignored(lines[number - 1])
    and spells_entry(lines[number - 1], entry)
}

// The drive has a line of its own, or a `uses` line.
spec fn has_drive(lines: [Str], serial: Name) -> Bool {
  any number: Int, entry: Entry { says(lines, number, entry) and entry.is_for_drive(serial) }
}

spec fn has_profile(lines: [Str], profile: Name) -> Bool {
  any number: Int, gain: Name, rule: Rule { says(lines, number, :shared(profile, gain, rule)) }
}

// The line is the drive's own, or else it's of the drive's profile and the drive has none for the
// gain.
spec fn applies(lines: [Str], serial: Name, gain: Name, expected: Expected) -> Bool {
  match expected.profile {
    none => says(lines, expected.line_number, :own(serial, gain, expected.rule))
    some(profile) => says(lines, expected.line_number, :shared(profile, gain, expected.rule))
      and (any number: Int { says(lines, number, :uses(serial, profile)) })
      and not any number: Int, rule: Rule { says(lines, number, :own(serial, gain, rule)) }
  }
}

// There are just the file's drives, and each has just the lines that apply to it.
spec fn is_read_from(reference: Reference, lines: [Str]) -> Bool {
  (every serial: Name { reference.by_serial.has(serial) == has_drive(lines, serial) })
    and every serial: Name, gain: Name, expected: Expected {
      (reference.by_serial.get(serial) is some(values) and values.get(gain) == expected)
        == applies(lines, serial, gain, expected)
    }
}

// Each of the first `count` lines is blank, or is valid and repeats none of those above it.
spec fn are_sound(lines: [Str], count: Int) -> Bool {
  (every at in 0..min(count, lines.size) {
    is_ignored(lines[at]) or any entry: Entry { says(lines, at + 1, entry) }
  })
    and every above: Int, number: Int, first: Entry, second: Entry {
      if above < number <= count and says(lines, above, first) and says(lines, number, second) {
        not second.repeats(first)
      }
    }
}

// Each profile that the first `count` lines use has a line somewhere.
spec fn are_known(lines: [Str], count: Int) -> Bool {
  every number: Int, serial: Name, profile: Name {
    if number <= count and says(lines, number, :uses(serial, profile)) {
      has_profile(lines, profile)
    }
  }
}

// It's the first line that's invalid or repeats one, or failing that, whose profile is unknown.
spec fn is_first_refusable(lines: [Str], number: Int) -> Bool {
  1 <= number <= lines.size
    and if are_sound(lines, lines.size) {
      are_known(lines, number - 1) and not are_known(lines, number)
    } else {
      are_sound(lines, number - 1) and not are_sound(lines, number)
    }
}

// ## What a draft holds, for proofs

spec fn Draft.has(self, line_number: Int, entry: Entry) -> Bool {
  match entry {
    :own(serial, gain, rule) => @by_serial.get(serial) is some(values)
      and values.own.get(gain) == Expected { rule, line_number, profile: none }
    :shared(profile, gain, rule) => @profiles.get(profile) is some(gains)
      and gains.get(gain) == Expected { rule, line_number, profile }
    :uses(serial, profile) => @uses.get(serial) == Use { profile, line_number }
  }
}

// No drive or profile is empty, and each line names its own profile.
spec fn Draft.is_tidy(self) -> Bool {
  (every _, values in @by_serial {
    values.shared is none
      and values.own.size > 0
      and every _, line in values.own { line.profile is none }
  })
    and every name, gains in @profiles {
      gains.size > 0 and every _, line in gains { line.profile == name }
    }
}

// The draft has just what the first `count` lines say.
spec fn Draft.holds(self, lines: [Str], count: Int) -> Bool {
  @is_tidy() and every number: Int, entry: Entry {
    @has(number, entry) == (number <= count and says(lines, number, entry))
  }
}

// The drive has its own lines from the draft, and those of any profile that it uses.
spec fn is_linked(found: Values?, draft: Draft, serial: Name) -> Bool {
  use = draft.uses.get(serial) else return found == draft.by_serial.get(serial)
  found is some(values)
    and values.shared is some(shared)
    and draft.profiles.get(use.profile) == shared.value
    and if draft.by_serial.get(serial) is some(before) {
      values.own == before.own
    } else {
      values.own.is_empty()
    }
}

// ## Lemmas

proof fn repeats_just_when(draft: Draft, entry: Entry) {
  require draft.is_tidy()
  claim (any number: Int, other: Entry { draft.has(number, other) and entry.repeats(other) })
    == match entry {
      :own(serial, gain, _) => draft.by_serial.get(serial) is some(values) and values.own.has(gain)
      :shared(profile, gain, _) => draft.profiles.get(profile) is some(gains) and gains.has(gain)
      :uses(serial, _) => draft.uses.has(serial)
    }

  match entry {
    :own(serial, gain, _) => if draft.by_serial.get(serial) is some(values)
        and values.own.get(gain) is some(line) {
      prove draft.has(line.line_number, :own(serial, gain, line.rule))
    }
    :shared(profile, gain, _) => if draft.profiles.get(profile) is some(gains)
        and gains.get(gain) is some(line) {
      prove draft.has(line.line_number, :shared(profile, gain, line.rule))
    }
    :uses(serial, _) => if draft.uses.get(serial) is some(use) {
      prove draft.has(use.line_number, :uses(serial, use.profile))
    }
  }
}

proof fn profile_is_known(draft: Draft, lines: [Str], profile: Name) {
  require draft.holds(lines, lines.size)
  claim draft.profiles.has(profile) == has_profile(lines, profile)

  if draft.profiles.get(profile) is some(gains) {
    gain = gains.keys()[0]
    prove draft.has(gains[gain].line_number, :shared(profile, gain, gains[gain].rule))
  }
}

proof fn known_just_when(draft: Draft, lines: [Str]) {
  require draft.holds(lines, lines.size)
  claim every count: Int {
    are_known(lines, count)
      == every _, use in draft.uses { use.line_number > count or draft.profiles.has(use.profile) }
  }

  prove every profile: Name { draft.profiles.has(profile) == has_profile(lines, profile) } by {
    profile_is_known(draft, lines, profile)
  }

  prove every serial, use in draft.uses { says(lines, use.line_number, :uses(serial, use.profile)) }
}

proof fn first_unknown(draft: Draft, lines: [Str], first: Use) {
  require draft.holds(lines, lines.size) and are_sound(lines, lines.size)
  require not draft.profiles.has(first.profile) and any _, use in draft.uses { use == first }
  require every _, use in draft.uses {
    draft.profiles.has(use.profile) or first.line_number <= use.line_number
  }

  claim is_first_refusable(lines, first.line_number)

  known_just_when(draft, lines)
  prove every serial, use in draft.uses { 1 <= use.line_number <= lines.size } by {
    prove draft.has(use.line_number, :uses(serial, use.profile))
  }
}

proof fn linked_is_read(reference: Reference, draft: Draft, lines: [Str]) {
  require draft.holds(lines, lines.size)
  require every serial: Name { is_linked(reference.by_serial.get(serial), draft, serial) }
  claim is_read_from(reference, lines)

  prove every serial: Name { reference.by_serial.has(serial) == has_drive(lines, serial) } by {
    drive_is_known(draft, lines, serial)
  }

  prove every serial: Name, gain: Name, expected: Expected {
    (reference.by_serial.get(serial) is some(values) and values.get(gain) == expected)
      == applies(lines, serial, gain, expected)
  } by {
    line_applies(reference.by_serial.get(serial), draft, lines, serial, gain, expected)
  }
}

proof fn drive_is_known(draft: Draft, lines: [Str], serial: Name) {
  require draft.holds(lines, lines.size)
  claim (draft.by_serial.has(serial) or draft.uses.has(serial)) == has_drive(lines, serial)

  if draft.by_serial.get(serial) is some(values) {
    gain = values.own.keys()[0]
    line = values.own[gain]
    prove draft.has(line.line_number, :own(serial, gain, line.rule))
  } else if draft.uses.get(serial) is some(use) {
    prove draft.has(use.line_number, :uses(serial, use.profile))
  }
}

proof fn line_applies(
  found: Values?,
  draft: Draft,
  lines: [Str],
  serial: Name,
  gain: Name,
  expected: Expected,
) {
  require draft.holds(lines, lines.size) and is_linked(found, draft, serial)
  claim (found is some(values) and values.get(gain) == expected)
    == applies(lines, serial, gain, expected)

  own = draft.by_serial.get(serial)?.own.get(gain)
  prove every number: Int, rule: Rule {
    says(lines, number, :own(serial, gain, rule))
      == (own == Expected { rule, line_number: number, profile: none })
  } by {
    prove says(lines, number, :own(serial, gain, rule))
      == draft.has(number, :own(serial, gain, rule))
  }

  if own is some(line) {
    prove says(lines, line.line_number, :own(serial, gain, line.rule))
  }

  if expected.profile is some(profile) {
    prove says(lines, expected.line_number, :shared(profile, gain, expected.rule))
      == draft.has(expected.line_number, :shared(profile, gain, expected.rule))
    prove every number: Int {
      says(lines, number, :uses(serial, profile)) == draft.has(number, :uses(serial, profile))
    }

    if draft.uses.get(serial) is some(use) {
      prove draft.has(use.line_number, :uses(serial, use.profile))
      prove says(lines, use.line_number, :uses(serial, use.profile))
    }
  }
}
