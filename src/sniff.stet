// Tells from a file's bytes alone what it may hold.

// A dump's first six bytes, as they are and in each transfer encoding. They're the magic, the
// version and the top byte of the size. With fewer, photos would match by chance.
const dump_starts: List<List<u8>> = [
  [0x89, 'Q', 'D', 'P', 1, 0],
  copy "iVFEUAEA".bytes,            // Base64
  copy "=89QDP=01=00".bytes,        // quoted-printable
  copy "=89=51=44=50=01=00".bytes,  // the same, with every byte escaped
  copy "B5%$4`$`".bytes,            // uuencode
  copy "B5%$4 $ ".bytes,            // the same, with a space for zero
]

pub fn starts_with_dump(bytes: [u8]) -> Bool { dump_starts.any(start => bytes.starts_with(start)) }

// Counts the dumps that begin anywhere in `bytes`, whether they're encoded or not.
pub fn count_dumps(bytes: [u8]) -> Int { dump_starts.sum(start => count(bytes, start)) }

fn count(bytes: [u8], start: [u8]) -> Int {
  var rest = bytes, found = 0
  while rest.cut_bytes(start).1 is some(after) {
    found += 1
    rest = after
  }

  found
}

const archive_starts: List<List<u8>> = [
  [0x1f, 0x8b, 8],                     // gzip
  [0xfd, '7', 'z', 'X', 'Z', 0],       // xz
  [0x28, 0xb5, 0x2f, 0xfd],            // Zstandard
  ['7', 'z', 0xbc, 0xaf, 0x27, 0x1c],  // 7z
  ['R', 'a', 'r', '!', 0x1a, 7],       // RAR
  ['M', 'S', 'C', 'F', 0, 0, 0, 0],    // a cabinet
  [0x78, 0x9f, 0x3e, 0x22],            // winmail.dat
]

const zip_start: [u8; 4] = ['P', 'K', 3, 4]

pub fn is_archive(bytes: [u8]) -> Bool {
  if bytes.starts_with(zip_start) { return bytes.contains(".qdump") or not is_document(bytes) }
  is_bzip2 = bytes.starts_with("BZh") and bytes.slice(4, 10) == "1AY&SY".bytes
  is_bzip2 or archive_starts.any(start => bytes.starts_with(start))
}

// Office's and OpenDocument's files are zips, each with an entry of a fixed name.
fn is_document(zip: [u8]) -> Bool {
  zip.contains("[Content_Types].xml") or zip.slice(30, 38) == "mimetype".bytes
}
