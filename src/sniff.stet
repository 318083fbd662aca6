// Tells what a file is, from its label and its bytes.
import extra/mime
import ./dump
import ./dump_marks
import ./zip_entries

pub type Kind =
  | dump
  | message
  | archive
  | sealed        // by S/MIME or PGP
  | encoded_dump  // Some other file, with a dump inside that its transfer encoding may hide.
  | other

// What a sender says that a file is.
pub data Label { name: Text? = none, content_type: Text = "" }

pub fn Label.in_header(headers: mime.Headers) -> Label {
  Label { name: headers.file_name(), content_type: headers.content_type() }
}

// `bytes` are the part's decoded body. The first kind that fits is the answer.
pub fn kind_of(label: Label, part: mime.Part, bytes: [u8]) -> Kind {
  if dump.is_recognizable(bytes) or label.is_dump() { return :dump }
  if label.is_message() { return :message }
  if archives.has(label) or (is_packed(bytes) and not packed_pictures.has(label)) {
    return :archive
  }

  if sealed_files.has(label) or bytes.contains("-----BEGIN PGP MESSAGE-----") { return :sealed }
  is_encoded = part.headers.transfer_encoding() is not :identity
  if is_encoded and dump_marks.count(bytes) > 0 { :encoded_dump } else { :other }
}

// ## Labels

// The labels that a kind of file goes by.
data Labels { endings: List<Text>, types: List<Text> }

const messages = Labels { endings: [".eml"], types: ["message/rfc822", "message/global"] }

const archives = Labels {
  endings: [
    ".zip", ".7z", ".rar", ".tar", ".gz", ".tgz", ".bz2", ".xz", ".zst", ".cab", ".msg",
    "winmail.dat", ".mbox",
  ],
  types: [
    "application/zip", "application/x-zip-compressed", "application/x-7z-compressed",
    "application/vnd.rar", "application/x-rar-compressed", "application/x-tar", "application/gzip",
    "application/x-gzip", "application/x-bzip2", "application/x-xz", "application/zstd",
    "application/ms-tnef", "application/vnd.ms-tnef", "application/vnd.ms-outlook",
    "application/mbox",
  ],
}

// These begin as a gzip file does. Outlook attaches the first two for pictures in a signature.
const packed_pictures = Labels { endings: [".emz", ".wmz", ".svgz"], types: [] }

const sealed_files = Labels {
  endings: [".p7m", ".pgp", ".gpg"],
  types: ["application/pkcs7-mime", "application/x-pkcs7-mime", "application/pgp-encrypted"],
}

fn Labels.has(self, label: Label) -> Bool {
  @endings.any(ending => label.ends_with(ending)) or @types.has(label.content_type)
}

// Case doesn't matter.
fn Label.ends_with(self, ending: Str) -> Bool {
  @name is some(name) and name.bytes.last_items(ending.size).equals_no_case_ascii(ending)
}

pub fn Label.is_message(self) -> Bool { messages.has(self) }

// A forwarded message may be named for its subject, and a Mac's notes on a file have its name.
fn Label.is_dump(self) -> Bool {
  @ends_with(".qdump")
    and not messages.types.has(@content_type)
    and @content_type != "application/applefile"
}

// ## First bytes

const archive_starts: List<List<u8>> = [
  [0x1f, 0x8b, 8],                     // gzip
  [0xfd, '7', 'z', 'X', 'Z', 0],       // xz
  [0x28, 0xb5, 0x2f, 0xfd],            // Zstandard
  ['7', 'z', 0xbc, 0xaf, 0x27, 0x1c],  // 7z
  ['R', 'a', 'r', '!', 0x1a, 7],       // RAR
  ['M', 'S', 'C', 'F', 0, 0, 0, 0],    // a cabinet
  [0x78, 0x9f, 0x3e, 0x22],            // winmail.dat
]

const office_entry = "[Content_Types].xml"

fn is_packed(bytes: [u8]) -> Bool {
  if zip_entries.is_zip(bytes) {
    return not is_document(bytes) or bytes.lower_ascii().contains(".qdump")
  }

  is_bzip2 = bytes.starts_with("BZh") and bytes.slice(4, 10) == "1AY&SY".bytes
  is_bzip2 or archive_starts.any(start => bytes.starts_with(start))
}

// Office's and OpenDocument's files are zips, each with an entry of a fixed name. It has to be the
// zip's own, since a document that's packed in an archive shows that name too.
fn is_document(zip: [u8]) -> Bool {
  first = zip_entries.first_name(zip)
  first == "mimetype".bytes or first == office_entry.bytes or zip_entries.has(zip, office_entry)
}
