// The reference file, whose lines give a gain of a drive or of a profile, or a drive's profile.
part reference_lines

import ./dump { Name }
import ./rules { Rule }

// What one line asks of a gain. `profile` is none for a drive's own line.
pub data Expected { rule: Rule, line_number: Int, profile: Name? }

// One drive's or profile's lines, by the gain's name.
pub type Gains = Map<Name, Expected>

// One drive's reference values. All the drives that use a profile share its gains.
pub data Values { own: Gains = Map(), shared: Frozen<Gains>? = none }

pub data Reference { by_serial: Map<Name, Values> }

pub data InvalidLine { line_number: Int, problem: Problem }

// Returns the line that applies, which is the drive's own if it has one.
pub fn Values.get(self, gain: Name) -> read Expected? { @own.get(gain) else @shared?.get(gain) }

// Returns the lines that apply to any other gains, in the file's order.
pub fn Values.other_than(self, names: Set<Str>) -> List<(Name, Expected)> {
  claim every (name, expected) in result { not names.has(name) and @get(name) == expected }
  claim every name: Name {
    if not names.has(name) and @get(name) is some(expected) { result.has((name, expected)) }
  }

  var lines = List<(Name, Expected)>()
  for name, expected in @own {
    if not names.has(name) { lines.push((name, expected)) }
  }

  shared = @shared else return lines
  for name, expected in shared {
    if not names.has(name) and not @own.has(name) { lines.push((name, expected)) }
  }

  lines.sort_by(line => line.1.line_number)
  lines
}

// The lines that have been read. A profile's may be anywhere, so no drive has its shared gains yet.
data Draft {
  by_serial: Map<Name, Values> = Map(),
  profiles: Map<Name, Gains> = Map(),
  uses: Map<Name, Use> = Map(),  // by serial number
}

data Use { profile: Name, line_number: Int }

const byte_order_mark: [u8; 3] = [0xef, 0xbb, 0xbf]

pub fn parse(file: [u8]) -> Reference {
  // Only comments can be other than ASCII, so their charset doesn't matter.
  text = (file.strip_prefix(byte_order_mark) else file).utf8_lossy()
  parse_lines(text.replace("\r\n", "\n").replace("\r", "\n").lines())
}

fn parse_lines(lines: [Str]) -> Reference {
  claim if succeeds { is_read_from(result, lines) }
  claim if succeeds {
    are_sound(lines, lines.size) and are_known(lines, lines.size)
  }

  claim if fails InvalidLine { line_number, .. } { is_first_refusable(lines, line_number) }

  draft = read_draft(lines)
  unknown = draft.uses.values().filter(use => not draft.profiles.has(use.profile))
  if unknown.min_by(use => use.line_number) is some(Use { profile, line_number }) {
    fail InvalidLine { line_number, problem: :unknown_profile(profile) }
  }

  draft.share_profiles()
}

fn read_draft(lines: [Str]) -> Draft {
  var draft = Draft {}
  for index, line in lines {
    if is_ignored(line) { continue }
    line_number = index + 1
    draft.add(parse_entry(line), line_number) catch problem {
      fail InvalidLine { line_number, problem }
    }
  }

  draft
}

fn Draft.add(edit self, take entry: Entry, line_number: Int) {
  match take entry {
    :own(serial, gain, rule) => {
      edit gains = @by_serial.get_or_insert(serial, Values {}).own
      if gains.has(gain) { fail Problem.repeated_gain(serial, gain) }
      gains[gain] = Expected { rule, line_number, profile: none }
    }
    :shared(profile, gain, rule) => {
      edit gains = @profiles.get_or_insert(profile, Map())
      if gains.has(gain) { fail Problem.repeated_profile_gain(profile, gain) }
      gains[gain] = Expected { rule, line_number, profile }
    }
    :uses(serial, profile) => {
      if @uses.get(serial) is some(use) { fail Problem.repeated_use(serial, use.profile) }
      @uses[serial] = Use { profile, line_number }
    }
  }
}

fn Draft.share_profiles(take self) -> Reference {
  proved require every _, use in @uses { @profiles.has(use.profile) }

  Draft { by_serial: own, profiles, uses } = take self
  shared = Map.of(profiles.keys(), name => (name, Frozen.of(profiles[name])))
  var by_serial = own
  for serial, use in uses {
    by_serial.get_or_insert(serial, Values {}).shared = shared[use.profile]
  }

  Reference { by_serial }
}

// ## What a file means, for claims

// The line with this number, counting from 1, is valid and is for this entry.
spec fn says(lines: [Str], number: Int, entry: Entry) -> Bool {
  1 <= number <= lines.size
    and not is_ignored(lines[number - 1])
    and spells_entry(lines[number - 1], entry)
}

// The line is the drive's own, or else it's of the drive's profile and the drive has none for the
// gain.
spec fn applies(lines: [Str], serial: Name, gain: Name, expected: Expected) -> Bool {
  match expected.profile {
    none => says(lines, expected.line_number, :own(serial, gain, expected.rule))
    some(profile) => says(lines, expected.line_number, :shared(profile, gain, expected.rule))
      and (any number: Int { says(lines, number, :uses(serial, profile)) })
      and not any number: Int, rule: Rule { says(lines, number, :own(serial, gain, rule)) }
  }
}

// The drives are those with a line of their own or a `uses` line, and each has just the lines that
// apply to it.
spec fn is_read_from(reference: Reference, lines: [Str]) -> Bool {
  (every serial: Name {
    reference.by_serial.has(serial)
      == any number: Int, entry: Entry { says(lines, number, entry) and entry.is_for_drive(serial) }
  })
    and every serial: Name, gain: Name, expected: Expected {
      (reference.by_serial.get(serial) is some(values) and values.get(gain) == expected)
        == applies(lines, serial, gain, expected)
    }
}

// Each of the first `count` lines is blank, or is valid and repeats none of those above it.
spec fn are_sound(lines: [Str], count: Int) -> Bool {
  (every at in 0..min(count, lines.size) {
    is_ignored(lines[at]) or any entry: Entry { says(lines, at + 1, entry) }
  })
    and every above: Int, number: Int, first: Entry, second: Entry {
      if above < number <= count and says(lines, above, first) and says(lines, number, second) {
        not second.repeats(first)
      }
    }
}

// Each profile that the first `count` lines use has a line somewhere.
spec fn are_known(lines: [Str], count: Int) -> Bool {
  every number: Int, serial: Name, profile: Name {
    if number <= count and says(lines, number, :uses(serial, profile)) {
      any other: Int, gain: Name, rule: Rule { says(lines, other, :shared(profile, gain, rule)) }
    }
  }
}

// It's the first line that's invalid or repeats one, or failing that, whose profile is unknown.
spec fn is_first_refusable(lines: [Str], number: Int) -> Bool {
  1 <= number <= lines.size
    and if are_sound(lines, lines.size) {
      are_known(lines, number - 1) and not are_known(lines, number)
    } else {
      are_sound(lines, number - 1) and not are_sound(lines, number)
    }
}
