// The reference file, whose lines give a gain of a drive or of a profile, or a drive's profile.
part reference_lines, reference_claims

import ./dump { Name }
import ./rules { Rule }

// What one line asks of a gain. `profile` is none for a drive's own line.
pub data Expected { rule: Rule, line_number: Int, profile: Name? }

// One drive's or profile's lines, by the gain's name.
pub type Gains = Map<Name, Expected>

// One drive's reference values. All the drives that use a profile share its gains.
pub data Values { own: Gains = Map(), shared: Frozen<Gains>? = none }

pub data Reference { by_serial: Map<Name, Values> }

pub data InvalidLine { line_number: Int, problem: Problem }

// Returns the line that applies, which is the drive's own if it has one.
pub fn Values.get(self, gain: Name) -> read Expected? { @own.get(gain) else @shared?.get(gain) }

// Returns the lines that apply to any other gains, in the file's order.
pub fn Values.other_than(self, names: Set<Str>) -> List<(Name, Expected)> {
  claim every (name, expected) in result { not names.has(name) and @get(name) == expected }
  claim every name: Name {
    if not names.has(name) and @get(name) is some(expected) { result.has((name, expected)) }
  }

  var lines = List<(Name, Expected)>()
  for name, expected in @own {
    invariant every other, line in @own {
      _rest.has(other) or names.has(other) or lines.has((other, line))
    }

    if not names.has(name) { lines.push((name, expected)) }
  }

  shared = @shared else return lines
  for name, expected in shared {
    invariant every other, line in @own { names.has(other) or lines.has((other, line)) }
    invariant every other, line in shared {
      _rest.has(other) or names.has(other) or @own.has(other) or lines.has((other, line))
    }

    if not names.has(name) and not @own.has(name) { lines.push((name, expected)) }
  }

  lines.sort_by(line => line.1.line_number)
  lines
}

// The lines that have been read. A profile's may be anywhere, so no drive has its shared gains yet.
data Draft {
  by_serial: Map<Name, Values> = Map(),
  profiles: Map<Name, Gains> = Map(),
  uses: Map<Name, Use> = Map(),  // by serial number
}

data Use { profile: Name, line_number: Int }

const byte_order_mark: [u8; 3] = [0xef, 0xbb, 0xbf]

pub fn parse(file: [u8]) -> Reference {
  // Only comments can be other than ASCII, so their charset doesn't matter.
  text = (file.strip_prefix(byte_order_mark) else file).utf8_lossy()
  parse_lines(text.replace("\r\n", "\n").replace("\r", "\n").lines())
}

fn parse_lines(lines: [Str]) -> Reference {
  claim if succeeds { is_read_from(result, lines) }
  claim if succeeds {
    are_sound(lines, lines.size) and are_known(lines, lines.size)
  }

  claim if fails InvalidLine { line_number, .. } { is_first_refusable(lines, line_number) }

  draft = read_draft(lines)
  proof known_just_when(draft, lines)
  unknown = draft.uses.values().filter(use => not draft.profiles.has(use.profile))
  if unknown.min_by(use => use.line_number) is some(Use { profile, line_number }) {
    proof first_unknown(draft, lines, Use { profile, line_number })
    fail InvalidLine { line_number, problem: :unknown_profile(profile) }
  }

  spec before = draft
  reference = draft.share_profiles()
  proof linked_is_read(reference, before, lines)
  reference
}

fn read_draft(lines: [Str]) -> Draft {
  claim if succeeds {
    result.holds(lines, lines.size) and are_sound(lines, lines.size)
  }

  claim if fails InvalidLine { line_number, .. } {
    1 <= line_number <= lines.size
      and are_sound(lines, line_number - 1)
      and not are_sound(lines, line_number)
  }

  var draft = Draft {}
  for index, line in lines {
    invariant draft.holds(lines, index) and are_sound(lines, index)

    if is_ignored(line) { continue }
    line_number = index + 1
    draft.add(parse_entry(line), line_number) catch problem {
      fail InvalidLine { line_number, problem }
    }
  }

  draft
}

fn Draft.add(edit self, take entry: Entry, line_number: Int) {
  proved require @is_tidy()
  claim fails == any number: Int, other: Entry {
    (old self).has(number, other) and (old entry).repeats(other)
  }

  claim if succeeds {
    @is_tidy() and every number: Int, other: Entry {
      @has(number, other)
        == ((number == line_number and other == old entry) or (old self).has(number, other))
    }
  }

  proof repeats_just_when(self, entry)
  match take entry {
    :own(serial, gain, rule) => {
      edit gains = @by_serial.get_or_insert(serial, Values {}).own
      if gains.has(gain) { fail Problem.repeated_gain(serial, gain) }
      gains[gain] = Expected { rule, line_number, profile: none }
    }
    :shared(profile, gain, rule) => {
      edit gains = @profiles.get_or_insert(profile, Map())
      if gains.has(gain) { fail Problem.repeated_profile_gain(profile, gain) }
      gains[gain] = Expected { rule, line_number, profile }
    }
    :uses(serial, profile) => {
      if @uses.get(serial) is some(use) { fail Problem.repeated_use(serial, use.profile) }
      @uses[serial] = Use { profile, line_number }
    }
  }
}

fn Draft.share_profiles(take self) -> Reference {
  proved require every _, use in @uses { @profiles.has(use.profile) }
  proved require @is_tidy()
  claim every serial: Name { is_linked(result.by_serial.get(serial), old self, serial) }

  Draft { by_serial: own, profiles, uses } = take self
  shared = Map.of(profiles.keys(), name => (name, Frozen.of(profiles[name])))
  var by_serial = own
  for serial, use in uses {
    invariant every other: Name {
      if uses.has(other) and not _rest.has(other) {
        is_linked(by_serial.get(other), old self, other)
      } else {
        by_serial.get(other) == (old self).by_serial.get(other)
      }
    }

    by_serial.get_or_insert(serial, Values {}).shared = shared[use.profile]
  }

  Reference { by_serial }
}
