// Sees where a message has another run into it or pasted in it, and which files are that other's.
import extra/mbox
import extra/mime
import ./dump_marks
import ./mailbox

// All offsets are counted as a part's are.
data Span { start: Int, end: Int }

pub type Strays {
  run_in_at: Int?,     // where the next message begins, if this one was cut off
  pasted: List<Span>,  // in order, the text in each part that follows a "From:" line
}

pub fn find(message: mime.Part) -> Strays {
  Strays { run_in_at: find_run_in(message), pasted: pasted_spans(message) }
}

// `file` is one of the message's parts, or is uuencoded in one.
pub fn Strays.has(self, file: mime.Part) -> Bool {
  if file.headers.transfer_encoding() is not :uuencode {
    return @run_in_at is some(at) and at < file.body_start
  }

  span = @pasted.get(@pasted.partition_point(span => span.end <= file.body_start))
  (@run_in_at is some(at) and is_uuencoded_after(file, at))
    or (span is some(next) and is_uuencoded_after(file, next.start))
}

// The decoder skips lines of text, so a file that begins before `at` may give a dump from after it.
fn is_uuencoded_after(file: mime.Part, at: Int) -> Bool {
  at < file.body_start
    or (at < file.end and dump_marks.count(file.body[at - file.body_start..]) > 0)
}

fn pasted_spans(part: mime.Part) -> List<Span> {
  if part.is_multipart { return part.parts.flat_map(inner => pasted_spans(inner)) }
  at = if part.body.starts_with("From:") {
    0
  } else {
    part.body.find_bytes("\nFrom:") else return []
  }

  [Span { start: part.body_start + at, end: part.end }]
}

// ## A message that has run into this one

// A message that's cut off in its header takes in the header of the next. Unlike a From line, this
// doesn't show where the next one begins, so it makes no file a stray.
pub fn has_two_origins(headers: mime.Headers) -> Bool {
  Set.of(headers.get_all("from")).size > 1 or Set.of(headers.get_all("date")).size > 1
}

fn find_run_in(message: mime.Part) -> Int? {
  if from_lines(message.headers.raw).any(line => line.interrupts) { return message.start }

  // A From line that's quoted or has no time may only be mentioned. But if its header has this
  // message's boundary, the parts that follow may be either message's.
  boundary = boundary_in(message.headers)
  lines = from_lines(message.body)
  for index, line in lines {
    rest = message.body[line.end..lines.get(index + 1)?.start else message.body.size]
    if line.interrupts
        or (boundary is not none and boundary_in(mime.Headers.parse(rest)) == boundary) {
      return message.body_start + line.start
    }
  }

  none
}

fn boundary_in(headers: mime.Headers) -> Text? { headers.param_lossy("content-type", "boundary") }

// The end of a line, which would begin a message if it stood alone. It interrupts if it has just a
// sender and a time, and comes after more than quote marks.
data FromLine { start: Int, end: Int, interrupts: Bool }

const quote_marks = ascii_set("> \t")

fn from_lines(text: [u8]) -> List<FromLine> {
  var lines = List<FromLine>(), end = 0
  while text[end..].find_bytes("From ") is some(offset) {
    var start = end + offset
    line_start = end + (text[end..start].find_last('\n') else -1) + 1
    end = start + (text[start..].find('\n') else break) + 1

    // The text that was cut off may have the word too.
    while text[start + 1..end].find_bytes("From ") is some(skipped) { start += skipped + 1 }
    line = text[start..end]
    _ = mbox.parse(line) catch _ { continue }
    is_quoted = text.skip(line_start, quote_marks) == start
    lines.push(FromLine {
      start,
      end,
      interrupts: not is_quoted and mailbox.has_just_sender_and_time(line),
    })
  }

  lines
}
