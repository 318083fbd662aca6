// Finds the dumps that are attached to a message, and who sent them when.
import system
import zone
import extra/mbox
import extra/mime
import ./dump
import ./encodings
import ./sniff { Label }
import ./strays

pub type Date =
  | stated(Moment)
  | zoneless(Moment)   // The Date header has no known zone, so it's read as UTC.
  | delivered(Moment)  // There's no usable Date header, so this is the mailbox's delivery time.
  | unknown

// A forwarded message has its own sender and date, and the number and delivery time of the message
// that carries it.
pub data Message {
  number: Int,
  is_forwarded: Bool = false,
  technician: Text?,
  subject: Text?,
  id: Text?,
  date: Date,
  delivered_at: Moment?,  // from the mailbox's From line
}

// Where a dump came from.
pub data Origin { message: Message, file_name: Text? }

pub data Attachment { origin: Origin, bytes: List<u8> }

// A reason why a message may have dumps that weren't found.
pub data Warning { message: Message, reason: Text }

pub data Contents { dumps: List<Attachment> = [], warnings: List<Warning> = [] }

const unread_dump = "it has a dump that isn't attached in a way that can be read"

// Nesting is limited only to protect the stack, and a message that exceeds it gets a warning.
const limits = mime.Limits { max_header_bytes: system.no_limit, max_parts: system.no_limit }

pub fn Date.moment(self) -> Moment? {
  match self {
    :stated(moment) | :zoneless(moment) | :delivered(moment) => moment
    :unknown => none
  }
}

spec fn Contents.is_all_from(self, number: Int) -> Bool {
  @dumps.all(found => found.origin.message.number == number)
    and @warnings.all(warning => warning.message.number == number)
}

// `number` is the message's position in the mailbox.
pub fn read(stored: mbox.Message, number: Int) -> Contents {
  claim result.is_all_from(number)

  (root, problems) = parse(stored.bytes)
  var message = describe(root.headers, number, stored.received_at), contents = Contents {}
  if message.date is :unknown and stored.received_at is some(moment) {
    message.date = :delivered(moment)
  }

  contents.add_problems(message, problems)
  contents.add_attachments(message, root, 0)
  if not contents.dumps.is_empty() and has_two_origins(root.headers) {
    contents.warn_once(
      message,
      "it has two senders or dates, so it may be two messages run together",
    )
  }

  contents
}

fn parse(message: [u8]) -> (mime.Part, List<mime.RecoverableError>) {
  var (root, problems) = mime.parse(message, limits)
  encodings.mend_names(edit root)
  (root, problems)
}

// A message that's cut off in its header takes in the header of the next.
fn has_two_origins(headers: mime.Headers) -> Bool {
  Set.of(headers.get_all("from")).size > 1 or Set.of(headers.get_all("date")).size > 1
}

fn describe(headers: mime.Headers, number: Int, delivered_at: Moment?) -> Message {
  Message {
    number,
    technician: sender(headers),
    subject: headers.get_text("subject"),
    id: mime.parse_message_ids(headers.get("message-id") else []).first(),
    date: header_date(headers),
    delivered_at,
  }
}

fn sender(headers: mime.Headers) -> Text? {
  field = try headers.get("from")
  if field.is_empty() { return none }
  [mailbox] = mime.parse_mailboxes_lossy(field) else return mime.decode_header_text(field)
  if mailbox.name.is_empty() { mailbox.address } else { "{mailbox.name} <{mailbox.address}>" }
}

fn header_date(headers: mime.Headers) -> Date {
  field = headers.get_text("date") else return :unknown
  var parsed = zone.parse_email_date(field) else return :unknown
  if parsed.moment() is some(moment) { return :stated(moment) }
  parsed.offset = 0
  if parsed.moment() is some(moment) { :zoneless(moment) } else { :unknown }
}

fn Contents.add_problems(edit self, message: Message, problems: [mime.RecoverableError]) {
  for problem in problems { @warnings.push(Warning { message, reason: "{problem}" }) }
}

// Several parts in a row may give the same reason, as the two of PGP/MIME do.
fn Contents.warn_once(edit self, message: Message, reason: Str) {
  claim if (old self).is_all_from(message.number) { @is_all_from(message.number) }

  warning = Warning { message, reason }
  if @warnings.last() != warning { @warnings.push(warning) }
}

// `depth` counts the messages that this one is forwarded in.
fn Contents.add_attachments(edit self, message: Message, root: mime.Part, depth: Int) {
  claim if (old self).is_all_from(message.number) { @is_all_from(message.number) }

  if depth > limits.max_depth {
    @add_problems(message, [:too_deep])
    return
  }

  // A dump that no file accounts for is in text, in a header or between the parts.
  var unread = sniff.count_dumps(root.body), has_stray_dump = false
  stray_files = strays.find(root)
  for part in files_in(root) {
    own_count = @dumps.size
    if part.parts is [inner] {
      forwarded = forwarded_in(message, inner)
      if why_incomplete(part.body, inner) is some(problem) { @add_problems(forwarded, [problem]) }
      @add_attachments(forwarded, inner, depth + 1)
      unread -= sniff.count_dumps(part.body)
    } else {
      unread -= @add_file(message, part, depth)
    }

    // Another message's file is searched like any other, but its dumps only give a warning.
    if @dumps.size > own_count and stray_files.has(part) {
      @dumps.truncate(own_count)
      has_stray_dump = true
    }
  }

  if unread > 0 or has_stray_dump { @warn_once(message, unread_dump) }
}

// Returns the attachments in order, along with any text that is a dump or may hide one.
fn files_in(root: mime.Part) -> List<mime.Part> {
  var files = root.attachments()
  add_mislabeled(edit files, root, Set.of(files.map(file => file.start)))
  files.sort_by(file => file.start)

  // A saved message may be labeled as text, but what's uuencoded in it is still that message's.
  var outer_files = List<mime.Part>()
  for file in take files {
    if outer_files.last() is some(outer)
        and file.start < outer.end
        and Label.in_header(outer.headers).is_message() {
      continue
    }

    outer_files.push(file)
  }

  outer_files
}

fn add_mislabeled(edit files: List<mime.Part>, part: mime.Part, known_starts: Set<Size>) {
  from part

  if known_starts.has(part.start) { return }
  if part.is_multipart {
    for inner in part.parts { add_mislabeled(edit files, inner, known_starts) }
  } else {
    kind = sniff.kind_of(Label {}, part.decoded_body_lossy(), part.headers.transfer_encoding())
    if kind is not :other { files.push(copy part) }
  }
}

// Returns how many of the dumps that show in the part's body are now listed or warned of.
fn Contents.add_file(edit self, message: Message, part: mime.Part, depth: Int) -> Int {
  claim if (old self).is_all_from(message.number) { @is_all_from(message.number) }

  (bytes, damage) = encodings.decode(part)
  label = Label.in_header(part.headers)
  kind = sniff.kind_of(label, bytes, part.headers.transfer_encoding())
  if kind is not :dump and damage is some(error) {
    @warnings.push(Warning { message, reason: error.message })
  }

  match kind {
    :dump => {
      // If bad Base64 loses any of a dump's bytes, the dump's own size or checksum shows it.
      @dumps.push(Attachment { origin: Origin { message, file_name: label.name }, bytes })
      return if sniff.starts_with_dump(bytes) { min(sniff.count_dumps(part.body), 1) } else { 0 }
    }
    :message => {
      (inner, problems) = parse(bytes)
      forwarded = forwarded_in(message, inner)
      @add_problems(forwarded, problems)
      @add_attachments(forwarded, inner, depth + 1)
    }
    :archive => {
      name = label.name else "(unnamed)"
      @warnings.push(Warning { message, reason: "the archive {name} wasn't opened" })
    }
    :sealed => @warn_once(message, "its S/MIME or PGP content wasn't opened")
    :encoded_dump => if damage is none { @warn_once(message, unread_dump) }
    :other => if damage is none { return 0 }
  }

  sniff.count_dumps(part.body)
}

fn forwarded_in(carrier: Message, inner: mime.Part) -> Message {
  Message { ..describe(inner.headers, carrier.number, carrier.delivered_at), is_forwarded: true }
}

// `mime.parse` lets these pass in an attached message, though each can hide a dump.
fn why_incomplete(bytes: [u8], parsed: mime.Part) -> mime.RecoverableError? {
  if parsed.headers.content_type() == "message/partial" { return :partial_message }
  var reader = mime.Reader.new(limits)
  reader.push(bytes)
  reader.end_input()
  loop {
    event = reader.next() catch problem {
      if problem is :boundary_not_found { return problem }
      continue  // `mime.parse` has reported the other kinds.
    }

    if event is none { break }
  }

  if reader.is_truncated() { :missing_final_boundary } else { none }
}
