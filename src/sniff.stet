// Tells from a file's bytes alone what it may hold.

// A dump's first six bytes, as they are and in each transfer encoding. They're the magic, the
// version and the top byte of the size. With fewer, photos would match by chance.
const dump_starts: List<List<u8>> = [
  [0x89, 'Q', 'D', 'P', 1, 0],
  copy "iVFEUAEA".bytes,            // Base64
  copy "=89QDP=01=00".bytes,        // quoted-printable
  copy "=89=51=44=50=01=00".bytes,  // the same, with every byte escaped
  copy "B5%$4`$`".bytes,            // uuencode
  copy "B5%$4 $ ".bytes,            // the same, with a space for zero
]

pub fn starts_with_dump(bytes: [u8]) -> Bool { dump_starts.any(start => bytes.starts_with(start)) }

// Counts the dumps that begin anywhere in `bytes`, whether they're encoded or not.
pub fn count_dumps(bytes: [u8]) -> Int { dump_starts.sum(start => count(bytes, start)) }

fn count(bytes: [u8], start: [u8]) -> Int {
  var rest = bytes, found = 0
  while rest.cut_bytes(start).1 is some(after) {
    found += 1
    rest = after
  }

  found
}
