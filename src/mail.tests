import codec
import time
import ./dump
import ./samples {
  Encoding, Forwarding, ann, bo, dump_of, encoded_part, file_part, forwarded, kp, message_with,
  uuencoded,
}

pub const from_ann = "From: Ann Lee <ann@example.com>\nDate: Mon, 4 Jan 2027 10:00:00 +0100\n"
pub const from_bo = "From: bo@example.com\nDate: Wed, 6 Jan 2027 08:00:00 +0000\n"

pub fn at(text: Str) -> Moment { time.parse(text) else panic("the test has a bad time") }
pub fn unhex(text: Str) -> List<u8> { codec.from_hex(text) else panic("the test has bad hex") }
pub fn sample() -> List<u8> { dump_of("A", kp(1)) }
pub fn sample_part() -> Text { file_part("a.qdump", sample()) }

pub fn read_message(bytes: [u8], received_at: Moment? = none) -> Contents {
  read(mbox.Message { bytes: copy bytes, received_at }, 7)
}

pub fn message_of(headers: Str, received_at: Moment? = none) -> Message {
  read_message(message_with(headers, [sample_part()]), received_at).dumps[0].origin.message
}

pub fn reasons_for(part: Str) -> List<Text> {
  read_message(message_with(from_ann, [part])).warnings.map(warning => warning.reason)
}

pub fn origins_of(contents: Contents, bytes: [u8]) -> List<(Text?, Date)> {
  contents.dumps
    .filter(found => found.bytes == bytes)
    .map(found => (found.origin.message.technician, found.origin.message.date))
}

pub fn origin_in(headers: Str) -> (Text?, Date) {
  message = message_of(headers)
  (message.technician, message.date)
}

// ## Technicians and dates

test "a dump comes with its message and technician" {
  headers = from_ann + "Subject: =?utf-8?Q?F=C3=B6rderband?=\nMessage-ID: <1@example.com>\n"
  message = Message {
    number: 7,
    technician: "Ann Lee <ann@example.com>",
    subject: "Förderband",
    id: "1@example.com",
    date: :stated(at("2027-01-04T09:00:00Z")),
    delivered_at: none,
  }

  text = message_with(headers, [sample_part()]).replace("\n", each("\n", "\r\n"))
  expect read_message(text) == Contents {
    dumps: [Attachment { origin: Origin { message, file_name: "a.qdump" }, bytes: sample() }],
  }
}

test "a dump is known by its first bytes or by its name" {
  parts = [
    file_part("renamed.bin", sample()),
    file_part("photo.jpg", "JFIF"),
    file_part("B.QDUMP", ""),
  ]
  expect read_message(message_with(from_ann, parts)).dumps
      .map(found => found.origin.file_name else "")
    == ["renamed.bin", "B.QDUMP"]
}

test "a dump may be the whole message" {
  expect read_message(from_ann + sample_part()).dumps.map(found => found.bytes) == [sample()]
}

test "a dump that's labeled as text, or not at all, is found in its place" {
  label = each("", "Content-Type: text/plain\n", "Content-Type: text/html\n")
  unnamed = "{label}Content-Transfer-Encoding: base64\n\n{codec.base64(sample())}\n"
  kind = each("mixed", "alternative", "related")
  text = message_with(from_ann, [sample_part(), unnamed, file_part("b.qdump", sample())])
  dumps = read_message(text.replace("/mixed", "/{kind}")).dumps
  expect dumps.map(found => found.origin.file_name else "") == ["a.qdump", "", "b.qdump"]
  expect read_message(from_ann + unnamed).dumps.map(found => found.bytes) == [sample()]
}

test "a dump is found in any kind of multipart" {
  kind = each("mixed", "alternative", "related", "signed", "appledouble")
  disposition = each("", "Content-Disposition: inline\n", "Content-Disposition: attachment\n")
  nested = message_with(disposition, [sample_part()]).replace("/mixed", "/{kind}")
  expect read_message(message_with(from_ann, [nested])).dumps.map(found => found.origin.message)
    == [message_of(from_ann)]
}

test "an odd sender is shown as written" {
  expect message_of("From: bo@example.com\n").technician == "bo@example.com"
  expect message_of("From: Bo <bo@example.com\n").technician == "Bo <bo@example.com"
  expect message_of("From: a@example.com, b@example.com\n").technician
    == "a@example.com, b@example.com"
  expect message_of(each("", "From:\n")).technician is none
}

test "the delivery time stands in only for an unusable date" {
  delivery = at("2027-01-07T12:00:00Z")
  expect message_of(from_ann, delivery).date == :stated(at("2027-01-04T09:00:00Z"))
  expect message_of("Date: 4 Jan 2027 10:00 IST\n", delivery).date
    == :zoneless(at("2027-01-04T10:00:00Z"))
  expect message_of(each("", "Date: soon\n"), delivery).date == :delivered(delivery)
  expect message_of("Date: soon\n").date == :unknown
}

test "a forwarded dump keeps its own technician and date" {
  original = message_with(from_ann, [sample_part()])
  part = each(
    forwarded(original),
    forwarded(original, :eml),
    file_part("old", original).replace("application/octet-stream", "message/rfc822"),
  )
  contents = read_message(message_with(from_bo, [part]))
  expect contents.warnings.is_empty()
  expect contents.dumps.map(found => found.origin.message)
    == [Message { ..message_of(from_ann), is_forwarded: true }]
}

test "a Mac's notes on a dump aren't a second dump" {
  notes = file_part("a.qdump", unhex("0005160700020000")).replace("octet-stream", "applefile")
  pair = message_with("", [notes, sample_part()]).replace("/mixed", "/appledouble")
  contents = read_message(message_with(from_ann, [pair]))
  expect contents.dumps.map(found => found.bytes) == [sample()] and contents.warnings.is_empty()
}

test "a forwarded message that's named for its dump is opened" {
  part = file_part("Fwd a.qdump", message_with(from_ann, [sample_part()]))
    .replace("application/octet-stream", "message/rfc822")
  expect read_message(message_with(from_bo, [part])).dumps.map(found => found.bytes) == [sample()]
}

test "forwarding doesn't give an undated dump a new date" {
  text = message_with(from_bo, [forwarded(sample_part())])
  expect read_message(text, at("2027-01-07T12:00:00Z")).dumps[0].origin.message.date == :unknown
}

test "a dump has the delivery time of the message that carries it, however it's forwarded" {
  delivery = at("2027-01-07T12:00:00Z")
  original = message_with(each(from_ann, ""), [sample_part()])
  part = each(
    sample_part(),
    forwarded(original),
    forwarded(original, :eml),
    forwarded(message_with(from_bo, [forwarded(original, :eml)])),
  )
  text = message_with(from_bo, [part])
  expect read_message(text, delivery).dumps[0].origin.message.delivered_at == delivery
  expect read_message(text).dumps[0].origin.message.delivered_at is none
}

test "a message that's cut off has a warning, and what's left of its dump" {
  text = message_with(from_ann, [sample_part()])
  contents = read_message(text[..text.size - 24])
  expect contents.warnings.size == 1
  expect dump.decode(contents.dumps[0].bytes) fails :truncated
}

test "a malformed message has the same warning when it's forwarded" {
  whole = message_with(from_ann, [file_part("photo.jpg", "JFIF"), sample_part()])
  before_the_photo = whole.cut_text("SkZJRg==").0
  cut_in_the_photo = before_the_photo + "SkZJR"
  malformed = each(
    cut_in_the_photo,
    before_the_photo + each("SkZJRg", "SkZJRg="),  // The photo lacks only its padding.
    whole.cut_text("Hello.").0,
    whole.replace("boundary=", "boundary=other"),
    whole.replace("; boundary=", "; other="),
    whole + whole,
    "Content-Type: message/partial; id=a; number=1\n\n{whole}",
    "not a header\n{whole}",
  )
  direct = read_message(malformed)
  reasons = direct.warnings.map(warning => warning.reason)
  expect reasons.count(reason => reason != unread_dump)
    == if malformed == cut_in_the_photo { 2 } else { 1 }
  expect reasons.count(reason => reason == unread_dump)
    == malformed.count(codec.base64(sample())) - direct.dumps.size

  part = each(forwarded(malformed), forwarded(malformed, :eml))
  contents = read_message(message_with(from_bo, [part + "\n"]))
  expect contents.warnings.map(warning => warning.reason) == reasons
}

test "a file that can't be decoded may be a dump, and has a warning" {
  part = file_part("renamed.bin", sample())
  expect reasons_for(part.replace("base64", "x-rot13"))
    == ["a part's Content-Transfer-Encoding isn't known"]
  expect reasons_for(part.replace("\n\niVFE", "\n\n?VFE"))
    == ["a part's Base64, quoted-printable or uuencode is damaged"]
}

test "a dump that can't be decoded is kept, to be listed as unreadable" {
  contents = read_message(message_with(from_ann, [sample_part().replace("base64", "x-rot13")]))
  expect contents.dumps.size == 1 and contents.warnings.is_empty()
}

test "an archive has a warning" {
  contents = read_message(message_with(from_ann, [file_part("Dumps.ZIP", "PK")]))
  expect contents.warnings.map(warning => warning.reason) == ["the archive Dumps.ZIP wasn't opened"]
}

test "an archive is known by its name or by its type" {
  name = each("a.qdump.xz", "a.tar.bz2", "a.zst", "Outlook.msg", "site.mbox", "WINMAIL.DAT")
  expect reasons_for(file_part(name, "packed")) == ["the archive {name} wasn't opened"]

  kind = each("application/zip", "application/gzip", "application/ms-tnef", "application/mbox")
  expect reasons_for("Content-Type: {kind}\n\npacked\n") == ["the archive (unnamed) wasn't opened"]
}

test "a zip that was renamed to pass a mail filter has a warning" {
  name = each("dumps.zi_", "dumps.zip.txt")
  expect reasons_for(file_part(name, unhex("504b030414000000")))
    == ["the archive {name} wasn't opened"]
}

test "an archive that the model can't make is known by its first bytes too" {
  // 7z, RAR, Zstandard, a cabinet and winmail.dat
  start = each("377abcaf271c", "526172211a07", "28b52ffd", "4d53434600000000", "789f3e22")
  expect reasons_for(file_part("dumps", concat([unhex(start), "packed"])))
    == ["the archive dumps wasn't opened"]
}

test "other files have no warning" {
  expect reasons_for(file_part(each("photo.jpg", "notes.docx", "smime.p7s"), "PK")).is_empty()
}

test "an encrypted file has a warning" {
  expect reasons_for(file_part(each("a.qdump.gpg", "a.pgp", "smime.p7m"), "sealed"))
    == ["its S/MIME or PGP content wasn't opened"]
}

test "PGP text has one warning, wherever it is" {
  armored = "\n-----BEGIN PGP MESSAGE-----\n\nsealed\n-----END PGP MESSAGE-----\n"
  file = file_part("encrypted.asc", armored)
  pgp_mime = message_with("", ["Content-Type: application/pgp-encrypted\n\nVersion: 1\n", file])
  expect reasons_for(each(armored, file, pgp_mime)) == ["its S/MIME or PGP content wasn't opened"]
}

test "encrypted mail has a warning" {
  kind = each("application/pkcs7-mime", "application/x-pkcs7-mime", "application/pgp-encrypted")
  part = "Content-Type: {kind}\n\nsealed\n"
  contents = read_message(each(from_ann + part, message_with(from_ann, [part])))
  expect contents.warnings.map(warning => warning.reason)
    == ["its S/MIME or PGP content wasn't opened"]
}

test "forwarding that's too deep to follow has a warning" {
  contents = read_message(forwarded("").repeat(1000) + sample_part())
  expect contents.dumps.is_empty() and not contents.warnings.is_empty()
}

test "a dump in a saved message that isn't named .eml has a warning" {
  saved = file_part(each("Retune", "mail.txt"), message_with(from_bo, [sample_part()]))
  expect reasons_for(saved) == [unread_dump]
}

test "a uuencoded dump that's cut off in its first line has a warning" {
  contents = read_message(from_ann + "\nbegin 644 a.qdump\nMB5%$4`$````0`4$")
  expect contents.warnings.map(warning => warning.reason) == [unread_dump]
}

// ## However a dump is sent, it's found or there's a warning

// Each of these turns a part into another that carries it.
type Carrier = nested | forwarded(Forwarding)

fn carried(part: Text, carrier: Carrier) -> Text {
  match carrier {
    :nested => message_with("", [part])
    :forwarded(how) => forwarded(from_bo + part, how)
  }
}

// Each of these leaves a part in the mail, but not as a part.
type Mishap =
  | saved_as_file
  | saved_as_text
  | pasted
  | quoted
  | header_lost
  | encoding_lost
  | before_first_boundary
  | after_final_boundary
  | after_another_dump

fn mislaid(part: Text, mishap: Mishap, encoding: Encoding) -> Text {
  message = message_with(from_bo, [part])
  match mishap {
    :saved_as_file => encoded_part(message, encoding)
    :saved_as_text =>
      encoded_part(message, encoding).replace("application/octet-stream", "text/plain")
    :pasted => "\nSee below.\n\n{message}"
    :quoted => "\n> " + message.replace("\n", "\n> ") + "\n"
    :header_lost => "\n" + (part.cut_text("\n\n").1 else panic("a part has a header"))
    :encoding_lost => part.replace("Content-Transfer-Encoding", "X-Encoding")
    :before_first_boundary =>
      "Content-Type: multipart/mixed; boundary=z\n\n{part}--z\n\nHello.\n--z--\n"
    :after_final_boundary => message_with("", []) + part
    :after_another_dump => encoded_part(sample(), encoding) + message
  }
}

type Carriers = List<Carrier> where it.size <= 3

fn read_carried(take part: Text, carriers: Carriers) -> Contents {
  for carrier in carriers { part = carried(part, carrier) }
  read_message(message_with(from_ann, [sample_part(), part, file_part("photo.jpg", "JFIF")]))
}

test "a dump in a part of its own is found, with no warning" (
  encoding: Encoding,
  carriers: Carriers,
  raw: i16,
) {
  bytes = dump_of("B", kp(raw))
  contents = read_carried(encoded_part(bytes, encoding), carriers)
  expect contents.dumps.map(found => found.bytes) == [sample(), bytes]
  expect contents.warnings.is_empty()
}

test "a dump that's anywhere else is found, or has a warning" (carriers: Carriers, raw: i16) {
  set_time_limit(120s)
  bytes = dump_of("B", kp(raw))
  part = mislaid(encoded_part(bytes, each(Encoding.all)), each(Mishap.all), each(Encoding.all))
  contents = read_carried(part, carriers)
  expect contents.dumps.any(found => found.bytes == bytes) or not contents.warnings.is_empty()
}

test "a dump that's cut short in a part of its own is kept, with no warning" {
  bytes = sample()[..each(1..sample().size)]
  contents = read_carried(encoded_part(bytes, each(Encoding.all)), [])
  expect contents.dumps.map(found => found.bytes) == [sample(), copy bytes]
  expect contents.warnings.is_empty()
}

test "a file that has a dump's bytes inside it has a warning" (encoding: Encoding) {
  expect reasons_for(encoded_part(concat(["packed", sample()]), encoding)) == [unread_dump]
}

test "dumps that are uuencoded in a message's text are found, with no warning" {
  label = each("", "Content-Type: text/plain; name=notes.txt\n")
  file = uuencoded(sample())
  contents = read_message("{from_ann}{label}\nBefore:\n{file}After:\n{file}")
  expect contents.dumps.map(found => found.bytes) == [sample(), sample()]
  expect contents.warnings.is_empty()
}

test "a dump that's uuencoded in an attached text has a warning" {
  expect reasons_for("Content-Type: text/plain; name=notes.txt\n\n{uuencoded(sample())}")
    == [unread_dump]
}

// ## A dump that isn't named .qdump

test "a renamed dump whose first byte was taken for text is kept, to be listed as unreadable" {
  bytes = concat([each("?", "\t", "‰"), sample()[1..]])
  contents = read_message(message_with(from_ann, [file_part("a.qdump.txt", bytes)]))
  expect contents.dumps.map(found => found.bytes) == [bytes]
}

fn is_kept_unnamed(bytes: [u8], content_type: Str) -> Bool {
  part = encoded_part(bytes, :base64).replace("application/octet-stream", content_type)
  read_message(from_ann + part).dumps.map(found => found.bytes) == [copy bytes]
}

test "an unnamed dump is kept if any one byte is changed, or either end is lost" (
  raw: i16,
  changed_to: u8,
) {
  set_time_limit(120s)
  var bytes = dump_of("B", kp(raw))
  match each("changed", "end lost", "start lost") {
    "changed" => bytes[each(0..bytes.size)] = changed_to
    "end lost" => bytes.truncate(each(1..bytes.size))
    else => bytes.remove_range(0, each(1..=4))
  }

  expect is_kept_unnamed(bytes, each("application/octet-stream", "text/plain"))
}

test "a file that only looks a little like a dump isn't kept" {
  wrong_checksum = concat(["RIFF", sample()[4..sample().size - 1], "x"])
  bytes = each(concat([""]), concat(["QDP notes"]), concat([[u8(0x89)], "PNG"]), wrong_checksum)
  expect not is_kept_unnamed(bytes, "application/octet-stream")
}
