// One line of the reference. Its number of words says which kind it is, so no word is reserved.
part of reference

type Entry =
  | own(serial: Name, gain: Name, rule: Rule)      // SERIAL GAIN FORMAT VALUE
  | shared(profile: Name, gain: Name, rule: Rule)  // profile NAME GAIN FORMAT VALUE
  | uses(serial: Name, profile: Name)              // SERIAL uses NAME

pub type Problem =
  | unknown_form
  | bad_name(Text)
  | bad_rule(rules.Problem)
  | repeated_gain(serial: Name, gain: Name)
  | repeated_profile_gain(profile: Name, gain: Name)
  | repeated_use(serial: Name, earlier_profile: Name)
  | unknown_profile(Name)

pub fn Problem.message(self) -> Text {
  match self {
    :unknown_form =>
      "expected SERIAL GAIN FORMAT VALUE, profile NAME GAIN FORMAT VALUE or SERIAL uses NAME"
    :bad_name(word) => "{word} isn't a name of 1 to 255 visible ASCII characters"
    :bad_rule(problem) => problem.message()
    :repeated_gain(serial, gain) => "drive {serial} already has a value for {gain}"
    :repeated_profile_gain(profile, gain) => "profile {profile} already has a value for {gain}"
    :repeated_use(serial, profile) => "drive {serial} already uses profile {profile}"
    :unknown_profile(profile) => "profile {profile} has no lines"
  }
}

// ## What a line means, for claims

spec fn words_of(line: Str) -> List<List<u8>> { line.bytes.cut('#').0.word_list() }

spec fn spells_entry(line: Str, entry: Entry) -> Bool {
  words = words_of(line)
  match entry {
    :own(serial, gain, rule) => words.size == 4
      and words[0] == serial.bytes
      and words[1] == gain.bytes
      and rules.spells_rule(words[2], words[3], rule)
    :shared(profile, gain, rule) => words.size == 5
      and words[0] == "profile".bytes
      and words[1] == profile.bytes
      and words[2] == gain.bytes
      and rules.spells_rule(words[3], words[4], rule)
    :uses(serial, profile) => words.size == 3
      and words[0] == serial.bytes
      and words[1] == "uses".bytes
      and words[2] == profile.bytes
  }
}

spec fn Entry.is_for_drive(self, serial: Name) -> Bool {
  self is :own(drive, _, _) | :uses(drive, _) and drive == serial
}

spec fn Entry.repeats(self, other: Entry) -> Bool {
  match self {
    :own(serial, gain, _) => other is :own(a, b, _) and a == serial and b == gain
    :shared(profile, gain, _) => other is :shared(a, b, _) and a == profile and b == gain
    :uses(serial, _) => other is :uses(a, _) and a == serial
  }
}

// ## Reading one

fn is_ignored(line: Str) -> Bool {
  claim if result {
    every byte in line.bytes.cut('#').0 { not '!' <= byte <= '~' }
  }

  entry = line.cut('#').0
  prove every at in 0..entry.size {
    if entry[at] < 128 { utf8_chars(entry).has(entry[at]) }
  } by {
    if entry[at] < 128 { utf8_chars_cut(entry, at) }
  }

  entry.is_blank()
}

fn parse_entry(line: Str) -> Entry {
  claim if succeeds { spells_entry(line, result) }
  claim every entry: Entry {
    if spells_entry(line, entry) { succeeds and result == entry }
  }

  match line.cut('#').0.words().list() {
    [serial, gain, kind, operand] =>
      :own(parse_name(serial), parse_name(gain), parse_rule(kind, operand))
    ["profile", profile, gain, kind, operand] =>
      :shared(parse_name(profile), parse_name(gain), parse_rule(kind, operand))
    [serial, "uses", profile] => :uses(parse_name(serial), parse_name(profile))
    else => fail Problem.unknown_form
  }
}

fn parse_name(word: Str) -> Name { Name.of(word) else fail Problem.bad_name(word) }

fn parse_rule(kind: Str, operand: Str) -> Rule {
  rules.parse(kind, operand) catch problem { fail Problem.bad_rule(problem) }
}
