// Finds where dumps begin in mail that hasn't been decoded.

// A dump's mark is its first six bytes, as they are or in a transfer encoding. They're the magic,
// the version and the top byte of the size. With fewer, photos would match by chance.
const marks: List<List<u8>> = [
  [0x89, 'Q', 'D', 'P', 1, 0],
  copy "iVFEUAEA".bytes,            // Base64
  copy "=89QDP=01=00".bytes,        // quoted-printable
  copy "=89=51=44=50=01=00".bytes,  // the same, with every byte escaped
  copy "B5%$4`$`".bytes,            // uuencode
  copy "B5%$4 $ ".bytes,            // the same, with a space for zero
]

// Counts the marks that are anywhere in `bytes`.
pub fn count(bytes: [u8]) -> Int { marks.sum(mark => count_one(bytes, mark)) }

fn count_one(bytes: [u8], mark: [u8]) -> Int {
  var rest = bytes, found = 0
  while rest.cut_bytes(mark).1 is some(after) {
    found += 1
    rest = after
  }

  found
}

// Whether a file may begin with a mark once it's encoded. Uuencode pads a file with zeros, which
// can complete one.
pub fn may_begin(file: [u8]) -> Bool {
  marks.any(mark => file.starts_with(mark) or mark.strip_suffix("\0") == file)
}
