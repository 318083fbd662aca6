// The reference file, which has a line of the form `SERIAL GAIN RULE` for each gain.
import ./dump { Name }
import ./rules { Rule }

// One drive's reference values, by the gain's name.
pub type Values = Map<Name, Rule>

pub data Reference { by_serial: Map<Name, Values> }

pub type Problem =
  | wrong_word_count
  | bad_name(Text)
  | bad_rule(rules.Problem)
  | repeated_gain(serial: Name, gain: Name)

pub data InvalidLine { line_number: Int, problem: Problem }

pub fn Problem.message(self) -> Text {
  match self {
    :wrong_word_count => "expected SERIAL GAIN FORMAT VALUE"
    :bad_name(word) => "{word} isn't a name of 1 to 255 visible ASCII characters"
    :bad_rule(problem) => problem.message()
    :repeated_gain(serial, gain) => "drive {serial} already has a value for {gain}"
  }
}

// What one line says.
data Entry { serial: Name, gain: Name, rule: Rule }

spec fn words_of(line: Str) -> List<List<u8>> { line.bytes.cut('#').0.word_list() }

spec fn is_line_for(line: Str, serial: Name, gain: Name) -> Bool {
  words = words_of(line)
  words.size == 4 and words[0] == serial.bytes and words[1] == gain.bytes
}

spec fn spells_entry(line: Str, entry: Entry) -> Bool {
  is_line_for(line, entry.serial, entry.gain)
    and rules.spells_rule(words_of(line)[2], words_of(line)[3], entry.rule)
}

spec fn Reference.has_entry(self, entry: Entry) -> Bool {
  @by_serial.get(entry.serial) is some(values) and values.get(entry.gain) == entry.rule
}

spec fn Reference.has_gain(self, serial: Name, gain: Name) -> Bool {
  @by_serial.get(serial) is some(values) and values.has(gain)
}

// Each line's value is under its own drive and gain, and there are no other values.
spec fn is_read_from(reference: Reference, lines: [Str]) -> Bool {
  (every line in lines {
    is_ignored(line)
      or any entry: Entry { spells_entry(line, entry) and reference.has_entry(entry) }
  })
    and every entry: Entry {
      if reference.has_entry(entry) {
        any line in lines { spells_entry(line, entry) }
      }
    }
}

// The line is invalid, or one of those above it has the same drive and gain.
spec fn is_refusable(line: Str, above: [Str]) -> Bool {
  not is_ignored(line) and every entry: Entry {
    if spells_entry(line, entry) {
      any other in above { is_line_for(other, entry.serial, entry.gain) }
    }
  }
}

const byte_order_mark: [u8; 3] = [0xef, 0xbb, 0xbf]

pub fn parse(file: [u8]) -> Reference {
  // Only comments can be other than ASCII, so their charset doesn't matter.
  text = (file.strip_prefix(byte_order_mark) else file).utf8_lossy()
  parse_lines(text.replace("\r\n", "\n").replace("\r", "\n").lines())
}

fn parse_lines(lines: [Str]) -> Reference {
  claim if succeeds { is_read_from(result, lines) }
  claim if fails InvalidLine { line_number, .. } {
    1 <= line_number <= lines.size
      and is_refusable(lines[line_number - 1], lines[..line_number - 1])
  }

  var reference = Reference { by_serial: Map() }
  for index, line in lines {
    invariant is_read_from(reference, lines[..index])

    if is_ignored(line) { continue }
    line_number = index + 1
    entry = parse_entry(line) catch problem { fail InvalidLine { line_number, problem } }
    prove if reference.by_serial.get(entry.serial) is some(values)
        and values.get(entry.gain) is some(rule) {
      reference.has_entry(Entry { ..entry, rule })
    }

    reference.add(entry) catch problem { fail InvalidLine { line_number, problem } }
  }

  reference
}

fn is_ignored(line: Str) -> Bool {
  claim if result {
    every byte in line.bytes.cut('#').0 { not '!' <= byte <= '~' }
  }

  entry = line.cut('#').0
  prove every at in 0..entry.size {
    if entry[at] < 128 { utf8_chars(entry).has(entry[at]) }
  } by {
    if entry[at] < 128 { utf8_chars_cut(entry, at) }
  }

  entry.is_blank()
}

fn parse_entry(line: Str) -> Entry {
  claim if succeeds { spells_entry(line, result) }
  claim every entry: Entry {
    if spells_entry(line, entry) { succeeds and result == entry }
  }

  [serial_word, gain_word, kind, operand] =
    line.cut('#').0.words().list() else fail Problem.wrong_word_count
  serial = parse_name(serial_word)
  gain = parse_name(gain_word)
  rule = rules.parse(kind, operand) catch problem { fail Problem.bad_rule(problem) }
  Entry { serial, gain, rule }
}

fn Reference.add(edit self, entry: Entry) {
  claim fails == (old self).has_gain(entry.serial, entry.gain)
  claim if succeeds {
    every other: Entry {
      @has_entry(other) == (other == entry or (old self).has_entry(other))
    }
  }

  edit values = @by_serial.get_or_insert(entry.serial, Map())
  if values.has(entry.gain) { fail Problem.repeated_gain(entry.serial, entry.gain) }
  values[entry.gain] = entry.rule
}

fn parse_name(word: Str) -> Name { Name.of(word) else fail Problem.bad_name(word) }
