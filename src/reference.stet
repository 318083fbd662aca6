// The reference file, which has a line of the form `SERIAL GAIN FORMAT VALUE` for each gain.
import ./dump { Name }
import ./fixed { Fixed }
import ./notation

// One drive's reference values, by the gain's name.
pub type Values = Map<Name, Fixed>

pub data Reference { by_serial: Map<Name, Values> }

pub type Problem =
  | wrong_word_count
  | bad_name(Text)
  | bad_format(Text)
  | bad_value(Text, notation.ValueError)
  | repeated_gain(serial: Name, gain: Name)

pub data InvalidLine { line_number: Int, problem: Problem }

pub fn Problem.message(self) -> Text {
  match self {
    :wrong_word_count => "expected SERIAL GAIN FORMAT VALUE"
    :bad_name(word) => "{word} isn't a name of 1 to 255 visible ASCII characters"
    :bad_format(word) =>
      "{word} isn't a format Qm.n or UQm.n of 1 to 64 bits, where m counts any sign bit"
    :bad_value(word, error) => "{word} {error.message}"
    :repeated_gain(serial, gain) => "drive {serial} already has a value for {gain}"
  }
}

const byte_order_mark: [u8; 3] = [0xef, 0xbb, 0xbf]

pub fn parse(file: [u8]) -> Reference {
  // Only comments can be other than ASCII, so their charset doesn't matter.
  text = (file.strip_prefix(byte_order_mark) else file).utf8_lossy()
  var reference = Reference { by_serial: Map() }
  for index, line in text.lines() {
    (entry, _) = line.cut('#')
    if entry.is_blank() { continue }
    reference.add_entry(entry) catch problem {
      fail InvalidLine { line_number: index + 1, problem }
    }
  }

  reference
}

fn Reference.add_entry(edit self, entry: Str) {
  [serial_word, gain_word, format_word, value_word] =
    entry.words().list() else fail Problem.wrong_word_count
  serial = parse_name(serial_word)
  gain = parse_name(gain_word)
  format = notation.parse_format(format_word) else fail Problem.bad_format(format_word)
  value = notation.parse_value(value_word, format) catch e { fail Problem.bad_value(value_word, e) }

  edit values = @by_serial.get_or_insert(serial, Map())
  if values.has(gain) { fail Problem.repeated_gain(serial, gain) }
  values[gain] = value
}

fn parse_name(word: Str) -> Name { Name.of(word) else fail Problem.bad_name(word) }
