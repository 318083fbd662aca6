// Values that the tests of several modules share.
import codec
import crc
import ./dump { Dump, Gain, Name }
import ./fixed { Fixed, Format }

// ## Values and dumps

// `raw` in the signed format Qm.n.
pub fn q(m: Int, n: Int, raw: i128) -> Fixed { in_format(true, m, n, raw) }

// `raw` in the unsigned format UQm.n.
pub fn uq(m: Int, n: Int, raw: i128) -> Fixed { in_format(false, m, n, raw) }

fn in_format(is_signed: Bool, m: Int, n: Int, raw: i128) -> Fixed {
  format = Format.from_bits(is_signed, m, n) else panic("the test names a bad format")
  Fixed.from_raw(format, raw) else panic("the test's value is outside its format")
}

// The gains of a drive that has only kp, which is `raw` in Q8.8.
pub fn kp(raw: i128) -> List<(Name, Fixed)> { [("kp", q(8, 8, raw))] }

pub fn dump_of(serial: Name, values: [(Name, Fixed)]) -> List<u8> {
  dump.encode(Dump { serial, gains: values.map(((name, value)) => Gain { name, value }) })
}

// ## Messages and their parts

// A MIME part that attaches a file.
pub fn file_part(name: Str, bytes: [u8]) -> Text {
  "Content-Type: application/octet-stream; name=\"{name}\"\n"
    + "Content-Transfer-Encoding: base64\n\n{codec.base64(bytes)}\n"
}

// A part that attaches a dump as NAME.qdump.
pub fn dump_part(name: Str, serial: Name, values: [(Name, Fixed)]) -> Text {
  file_part("{name}.qdump", dump_of(serial, values))
}

// A message is forwarded as it is, or as an encoded file.
pub type Forwarding = attached | eml

// A part that forwards a message.
pub fn forwarded(message: Str, how: Forwarding = :attached) -> Text {
  match how {
    :attached => "Content-Type: message/rfc822\n\n{message}"
    :eml => file_part("old.eml", message)
  }
}

// A message with a line of text and these parts. Each line of `headers` ends with a newline.
pub fn message_with(headers: Str, parts: [Text]) -> Text {
  boundary = "b{parts.sum(part => part.size)}b"  // This differs from any that's inside the parts.
  var text =
    "{headers}Content-Type: multipart/mixed; boundary={boundary}\n\n--{boundary}\n\nHello.\n"
  for part in parts { text.add("--{boundary}\n{part}") }
  text + "--{boundary}--\n"
}

// ## Encodings and archives

pub fn unhex(text: Str) -> List<u8> { codec.from_hex(text) else panic("the test has bad hex") }

pub fn uuencoded(bytes: [u8], name: Str = "a.qdump") -> Text {
  var text = "begin 644 {name}\n"
  for line in bytes.chunks(45) {
    text.push_char(Char(u8(32 + line.size)))
    for group in line.chunks(3) {
      bits = concat([group, "\0\0\0"]).be32(0) else panic("the group was padded")
      for shift in [26, 20, 14, 8] { text.push_char(Char(u8(32 + ((bits >> shift) & 63)))) }
    }

    text.add("\n")
  }

  text + "`\nend\n"
}

pub type Encoding = base64 | quoted_printable | all_escaped | uuencode | uuencode_with_spaces

pub fn encoded_part(bytes: [u8], encoding: Encoding) -> Text {
  (name, body) = match encoding {
    :base64 => ("base64", codec.base64(bytes) + "\n")
    :quoted_printable => ("quoted-printable", escaped(bytes, byte => not byte.is_letter()))
    :all_escaped => ("quoted-printable", escaped(bytes, _ => true))
    :uuencode => ("x-uuencode", uuencoded(bytes).replace(" ", "`").replace("`644`", " 644 "))
    :uuencode_with_spaces => ("x-uuencode", uuencoded(bytes))
  }

  "Content-Type: application/octet-stream\nContent-Transfer-Encoding: {name}\n\n{body}"
}

pub fn escaped(bytes: [u8], is_escaped: fn(u8) -> Bool) -> Text {
  bytes
      .map(byte => if is_escaped(byte) { "={byte.hex(2).upper_ascii()}" } else { "{Char(byte)}" })
      .join("")
    + "=\n"
}

// A zip of these names and contents, which aren't compressed.
pub fn zipped(entries: [(Text, List<u8>)]) -> List<u8> {
  var zip = List<u8>(), directory = List<u8>()
  for (name, bytes) in entries {
    size = u32(bytes.size).le_bytes()
    fields = concat([
      [u8(20), 0],
      [u8(0); 8],
      crc.crc32(0, bytes).le_bytes(),
      size,
      size,
      u32(name.size).le_bytes(),
    ])
    directory.extend(concat([
      "PK\x01\x02\x14\0",
      fields,
      [u8(0); 10],
      u32(zip.size).le_bytes(),
      name,
    ]))
    zip.extend(concat(["PK\x03\x04", fields, name, bytes]))
  }

  count = u16(entries.size).le_bytes()
  place = concat([u32(directory.size).le_bytes(), u32(zip.size).le_bytes()])
  concat([zip, directory, "PK\x05\x06\0\0\0\0", count, count, place, "\0\0"])
}

// ## Mailboxes

pub const ann = "From: Ann <ann@example.com>\n"
pub const bo = "From: Bo <bo@example.com>\n"
pub const cy = "From: Cy <cy@example.com>\n"
pub const ann_lee = "From: Ann Lee <ann@example.com>\n"
pub const bo_madsen = "From: Bo Madsen <bo@example.com>\n"

pub fn dated(sender: Str, date: Str) -> Text { "{sender}Date: {date} +0000\n" }

// The line that begins a message in a mailbox.
pub fn from_line(time: Str) -> Text { "From mail@example.com {time}\n" }

// A whole entry of a mailbox.
pub fn delivered(time: Str, headers: Str, parts: [Text]) -> Text {
  message_with(from_line(time) + headers, parts) + "\n"
}

// The From line and the header of a message that's dated and delivered at 09:00 on this day, from 3
// to 7 January 2027.
pub fn heading(day: Int, sender: Str) -> Text {
  weekday = ["Sun", "Mon", "Tue", "Wed", "Thu"][day - 3]
  from_line("{weekday} Jan  {day} 09:00:00 2027")
    + dated(sender, "{weekday}, 0{day} Jan 2027 09:00:00")
}

pub fn sent_on(day: Int, sender: Str, parts: [Text]) -> Text {
  message_with(heading(day, sender), parts) + "\n"
}
