// Reads the names of a zip's own entries, without unpacking any. The zip may be cut off or damaged.
//
// The offsets below are from the start of each record, as in section 4.3 of PKWARE's APPNOTE.

// ## The header before each entry's bytes

const header_signature = "PK\x03\x04"
const header_name_size_at = 26
const header_name_at = 30

pub fn is_zip(bytes: [u8]) -> Bool { bytes.starts_with(header_signature) }

pub fn first_name(zip: [u8]) -> [u8]? {
  zip.slice(header_name_at, header_name_at + try zip.le16(header_name_size_at))
}

// ## The central directory, whose records each end with a name, extra fields and a comment

const record_name_size_at = 28
const record_extra_size_at = 30
const record_comment_size_at = 32
const record_name_at = 46

// Whether the directory lists an entry of this name.
pub fn has(zip: [u8], name: [u8]) -> Bool {
  records = directory(zip) else return false
  var at = 0
  while records.le16(at + record_name_size_at) is some(name_size) {
    name_end = at + record_name_at + name_size
    if records.slice(at + record_name_at, name_end) == name { return true }
    extra_size = records.le16(at + record_extra_size_at) else break
    comment_size = records.le16(at + record_comment_size_at) else break
    at = name_end + extra_size + comment_size
  }

  false
}

// ## The end record, which follows the directory, or else follows Zip64's

const end_signature = "PK\x05\x06"
const zip64_end_signature = "PK\x06\x06"
const directory_size_at = 12
const directory_start_at = 16

// Returns the directory that the last end record points to. If the zip is cut off, that record may
// be an inner zip's, whose directory then isn't where it says.
fn directory(zip: [u8]) -> [u8]? {
  for at in reverse 0..zip.size {
    if not zip[at..].starts_with(end_signature) { continue }
    start = Int(try zip.le32(at + directory_start_at))
    end = start + try zip.le32(at + directory_size_at)
    is_in_place =
      end == at or zip.slice(end, end + zip64_end_signature.size) == zip64_end_signature.bytes
    return if is_in_place { zip.slice(start, end) } else { none }
  }

  none
}
