// Finds the dumps that are attached to a message, and who sent them when.
import extra/mbox
import extra/mime
import ./dates { Date }
import ./dump_marks
import ./message_files { File }
import ./strays

// A forwarded message has its own sender and date, and the number and delivery time of the message
// that carries it.
pub data Message {
  number: Int,
  is_forwarded: Bool = false,
  technician: Text?,
  subject: Text?,
  id: Text?,
  date: Date,
  delivered_at: Moment?,  // from the mailbox's From line
}

// Where a dump came from.
pub data Origin { message: Message, file_name: Text? }

pub data Attachment { origin: Origin, bytes: List<u8> }

// A reason why a message may have dumps that weren't found.
pub data Warning { message: Message, reason: Text }

pub data Contents { dumps: List<Attachment> = [], warnings: List<Warning> = [] }

pub const unread_dump = "it has a dump that isn't attached in a way that can be read"
const two_origins = "it has two senders or dates, so it may be two messages run together"
const sealed_content = "its S/MIME or PGP content wasn't opened"

spec fn are_dumps_from(number: Int, dumps: [Attachment]) -> Bool {
  dumps.all(found => found.origin.message.number == number)
}

spec fn are_warnings_from(number: Int, warnings: [Warning]) -> Bool {
  warnings.all(warning => warning.message.number == number)
}

// `number` is the message's position in the mailbox.
pub fn read(stored: mbox.Message, number: Int) -> Contents {
  claim are_dumps_from(number, result.dumps) and are_warnings_from(number, result.warnings)

  (root, problems) = message_files.parse(stored.bytes)
  var message = describe(root.headers, number, stored.received_at)
  if message.date is :unknown and stored.received_at is some(moment) {
    message.date = :delivered(moment)
  }

  var warnings = List<Warning>()
  dumps = dumps_in_message(message, root, problems, 0, edit warnings)
  if not dumps.is_empty() and strays.has_two_origins(root.headers) {
    warn_once(edit warnings, message, two_origins)
  }

  Contents { dumps, warnings }
}

// ## Describing a message

fn describe(headers: mime.Headers, number: Int, delivered_at: Moment?) -> Message {
  Message {
    number,
    technician: sender(headers),
    subject: headers.get_text("subject"),
    id: mime.parse_message_ids(headers.get("message-id") else []).first(),
    date: headers.get_text("date").map(field => dates.parse_header(field)) else :unknown,
    delivered_at,
  }
}

fn forwarded_in(carrier: Message, inner: mime.Part) -> Message {
  Message { ..describe(inner.headers, carrier.number, carrier.delivered_at), is_forwarded: true }
}

fn sender(headers: mime.Headers) -> Text? {
  field = try headers.get("from")
  if field.is_empty() { return none }
  [mailbox] = mime.parse_mailboxes_lossy(field) else return mime.decode_header_text(field)
  if mailbox.name.is_empty() { mailbox.address } else { "{mailbox.name} <{mailbox.address}>" }
}

// ## Searching a message

// Returns the message's own dumps, and those of the messages that it forwards. `depth` counts the
// messages that this one is forwarded in.
fn dumps_in_message(
  message: Message,
  root: mime.Part,
  problems: [mime.RecoverableError],
  depth: Int,
  edit warnings: List<Warning>,
) -> List<Attachment> {
  claim are_dumps_from(message.number, result)
  claim if are_warnings_from(message.number, old warnings) {
    are_warnings_from(message.number, warnings)
  }

  for problem in problems { warn(edit warnings, message, "{problem}") }
  if depth > message_files.limits.max_depth {
    warn(edit warnings, message, "{mime.RecoverableError.too_deep}")
    return []
  }

  var dumps = List<Attachment>(), accounted_for = 0, has_stray_dump = false
  stray_files = strays.find(root)
  for part in message_files.list(root) {
    file = File.new(part)
    accounted_for += file.dumps_accounted_for()
    found = dumps_in_file(message, file, depth, edit warnings)

    // Another message's file is searched like any other, but its dumps only give a warning.
    if not found.is_empty() and stray_files.has(part) {
      has_stray_dump = true
    } else if dumps.is_empty() {
      dumps = found  // Appending would move them all again at each level of forwarding.
    } else {
      dumps.append(found)
    }
  }

  // A dump that no file accounts for is in text, in a header or between the parts.
  if has_stray_dump or dump_marks.count(root.body) > accounted_for {
    warn_once(edit warnings, message, unread_dump)
  }

  dumps
}

fn dumps_in_file(
  message: Message,
  take file: File,
  depth: Int,
  edit warnings: List<Warning>,
) -> List<Attachment> {
  claim are_dumps_from(message.number, result)
  claim if are_warnings_from(message.number, old warnings) {
    are_warnings_from(message.number, warnings)
  }

  if file.damage is some(error) { warn(edit warnings, message, error.message) }
  match file.kind {
    :dump =>
      return [Attachment { origin: Origin { message, file_name: file.name }, bytes: file.bytes }]
    :message => return file.open_message((root, problems) => {
      dumps_in_message(forwarded_in(message, root), root, problems, depth + 1, edit warnings)
    })
    :archive =>
      warn(edit warnings, message, "the archive {file.name else "(unnamed)"} wasn't opened")
    :sealed => warn_once(edit warnings, message, sealed_content)
    :encoded_dump => if file.damage is none { warn_once(edit warnings, message, unread_dump) }
    :other => {}
  }

  []
}

fn warn(edit warnings: List<Warning>, message: Message, reason: Str) {
  warnings.push(Warning { message, reason })
}

// Several parts in a row may give the same reason, as the two of PGP/MIME do.
fn warn_once(edit warnings: List<Warning>, message: Message, reason: Str) {
  claim if are_warnings_from(message.number, old warnings) {
    are_warnings_from(message.number, warnings)
  }

  warning = Warning { message, reason }
  if warnings.last() != warning { warnings.push(warning) }
}
