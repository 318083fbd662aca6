// Says which of a message's parts are files, and what each one holds.
import system
import extra/mime
import ./dump_marks
import ./encodings
import ./sniff { Kind, Label }

// Nesting is limited only to protect the stack, and a message that exceeds it gets a warning.
pub const limits = mime.Limits { max_header_bytes: system.no_limit, max_parts: system.no_limit }

pub fn parse(message: [u8]) -> (mime.Part, List<mime.RecoverableError>) {
  var (root, problems) = mime.parse(message, limits)
  encodings.mend_names(edit root)
  (root, problems)
}

// ## Which parts are files

// Returns the attachments in order, along with any text that is a dump or may hide one.
pub fn list(message: mime.Part) -> List<mime.Part> {
  var files = List<mime.Part>(), attachments = Deque.of(message.attachments())
  add_files_in(message, edit attachments, edit files)
  files
}

// `attachments` are the message's from this part on, and the part's own are taken from the front.
fn add_files_in(part: mime.Part, edit attachments: Deque<mime.Part>, edit files: List<mime.Part>) {
  from part, attachments

  is_attachment = attachments.first()?.start == part.start
  if is_attachment {
    files.push(attachments.remove(0))
  } else if part.is_multipart {
    for inner in part.parts { add_files_in(inner, edit attachments, edit files) }
  } else if is_more_than_text(part) {
    files.push(copy part)
  }

  // Any others are uuencoded in the part's text. If that's a saved message, they're its own.
  while attachments.first() is some(next) and next.start < part.end {
    uuencoded = attachments.remove(0)
    is_in_saved_message = is_attachment and Label.in_header(part.headers).is_message()
    if not is_in_saved_message { files.push(uuencoded) }
  }
}

// The part is labeled as text, so only its bytes can say otherwise.
fn is_more_than_text(part: mime.Part) -> Bool {
  sniff.kind_of(Label {}, part, part.decoded_body_lossy()) is not :other
}

// ## What a file holds

pub data File {
  part: read mime.Part,
  name: Text? = none,
  kind: Kind,
  bytes: List<u8> = [],              // decoded, unless `part` already holds it as a message
  damage: mime.DecodeError? = none,  // why those may not be all of its bytes
}

pub fn File.new(part: mime.Part) -> File {
  if part.parts is [_] { return File { part, kind: :message } }
  label = Label.in_header(part.headers)
  (bytes, damage) = encodings.decode(part)
  kind = sniff.kind_of(label, part, bytes)

  // If bad Base64 loses any of a dump's bytes, the dump's own size or checksum shows it.
  File { part, name: label.name, kind, bytes, damage: if kind is :dump { none } else { damage } }
}

// Counts the dumps that show in the part's body and that this file stands for. A dump stands only
// for itself, a file that's opened or warned of for all that's in it, and any other for none.
pub fn File.dumps_accounted_for(self) -> Int {
  match @kind {
    :dump => if dump_marks.may_begin(@bytes) { min(dump_marks.count(@part.body), 1) } else { 0 }
    :other if @damage is none => 0
    :message | :archive | :sealed | :encoded_dump | :other => dump_marks.count(@part.body)
  }
}

// Gives `search` the message that the file holds, and any problems that its carrier's leave out.
pub fn File.open_message<T: Owned>(self, search: fn(mime.Part, [mime.RecoverableError]) -> T) -> T {
  if @part.parts is [inner] { return search(inner, unreported_problems(@part.body, inner)) }
  (inner, problems) = parse(@bytes)
  search(inner, problems)
}

// `mime.parse` lets these pass in an attached message, though each can hide a dump.
fn unreported_problems(bytes: [u8], parsed: mime.Part) -> List<mime.RecoverableError> {
  if parsed.headers.content_type() == "message/partial" { return [:partial_message] }
  var reader = mime.Reader.new(limits)
  reader.push(bytes)
  reader.end_input()
  loop {
    event = reader.next() catch problem {
      if problem is :boundary_not_found { return [problem] }
      continue  // `mime.parse` has reported the other kinds.
    }

    if event is none { break }
  }

  if reader.is_truncated() { [:missing_final_boundary] } else { [] }
}
