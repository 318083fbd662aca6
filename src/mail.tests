import codec
import time
import ./dump
import ./samples {
  Encoding, Forwarding, ann, bo, dump_of, encoded_part, file_part, forwarded, kp, message_with,
  uuencoded,
}

pub const from_ann = "From: Ann Lee <ann@example.com>\nDate: Mon, 4 Jan 2027 10:00:00 +0100\n"
pub const from_bo = "From: bo@example.com\nDate: Wed, 6 Jan 2027 08:00:00 +0000\n"

pub fn at(text: Str) -> Moment { time.parse(text) else panic("the test has a bad time") }
pub fn sample() -> List<u8> { dump_of("A", kp(1)) }
pub fn sample_part() -> Text { file_part("a.qdump", sample()) }

pub fn read_message(bytes: [u8], received_at: Moment? = none) -> Contents {
  read(mbox.Message { bytes: copy bytes, received_at }, 7)
}

pub fn message_of(headers: Str, received_at: Moment? = none) -> Message {
  read_message(message_with(headers, [sample_part()]), received_at).dumps[0].origin.message
}

pub fn reasons_for(part: Str) -> List<Text> {
  read_message(message_with(from_ann, [part])).warnings.map(warning => warning.reason)
}

pub fn origins_of(contents: Contents, bytes: [u8]) -> List<(Text?, Date)> {
  contents.dumps
    .filter(found => found.bytes == bytes)
    .map(found => (found.origin.message.technician, found.origin.message.date))
}

pub fn origin_in(headers: Str) -> (Text?, Date) {
  message = message_of(headers)
  (message.technician, message.date)
}

// ## Technicians and dates

test "a dump comes with its message and technician" {
  headers = from_ann + "Subject: =?utf-8?Q?F=C3=B6rderband?=\nMessage-ID: <1@example.com>\n"
  message = Message {
    number: 7,
    technician: "Ann Lee <ann@example.com>",
    subject: "Förderband",
    id: "1@example.com",
    date: :stated(at("2027-01-04T09:00:00Z")),
    delivered_at: none,
  }

  text = message_with(headers, [sample_part()]).replace("\n", each("\n", "\r\n"))
  expect read_message(text) == Contents {
    dumps: [Attachment { origin: Origin { message, file_name: "a.qdump" }, bytes: sample() }],
  }
}

test "an odd sender is shown as written" {
  expect message_of("From: bo@example.com\n").technician == "bo@example.com"
  expect message_of("From: Bo <bo@example.com\n").technician == "Bo <bo@example.com"
  expect message_of("From: a@example.com, b@example.com\n").technician
    == "a@example.com, b@example.com"
  expect message_of(each("", "From:\n")).technician is none
}

test "the delivery time stands in only for an unusable date" {
  delivery = at("2027-01-07T12:00:00Z")
  expect message_of(from_ann, delivery).date == :stated(at("2027-01-04T09:00:00Z"))
  expect message_of("Date: 4 Jan 2027 10:00 IST\n", delivery).date
    == :zoneless(at("2027-01-04T10:00:00Z"))
  expect message_of(each("", "Date: soon\n"), delivery).date == :delivered(delivery)
  expect message_of("Date: soon\n").date == :unknown
}

// ## Where a dump is in its message

test "a dump may be the whole message" {
  expect read_message(from_ann + sample_part()).dumps.map(found => found.bytes) == [sample()]
}

test "a dump that's labeled as text, or not at all, is found in its place" {
  label = each("", "Content-Type: text/plain\n", "Content-Type: text/html\n")
  unnamed = "{label}Content-Transfer-Encoding: base64\n\n{codec.base64(sample())}\n"
  kind = each("mixed", "alternative", "related")
  text = message_with(from_ann, [sample_part(), unnamed, file_part("b.qdump", sample())])
  dumps = read_message(text.replace("/mixed", "/{kind}")).dumps
  expect dumps.map(found => found.origin.file_name else "") == ["a.qdump", "", "b.qdump"]
  expect read_message(from_ann + unnamed).dumps.map(found => found.bytes) == [sample()]
}

test "a dump is found in any kind of multipart" {
  kind = each("mixed", "alternative", "related", "signed", "appledouble")
  disposition = each("", "Content-Disposition: inline\n", "Content-Disposition: attachment\n")
  nested = message_with(disposition, [sample_part()]).replace("/mixed", "/{kind}")
  expect read_message(message_with(from_ann, [nested])).dumps.map(found => found.origin.message)
    == [message_of(from_ann)]
}

test "dumps that are uuencoded in a message's text are found, with no warning" {
  label = each("", "Content-Type: text/plain; name=notes.txt\n")
  file = uuencoded(sample())
  contents = read_message("{from_ann}{label}\nBefore:\n{file}After:\n{file}")
  expect contents.dumps.map(found => found.bytes) == [sample(), sample()]
  expect contents.warnings.is_empty()
}

// ## Forwarded messages

test "a forwarded dump keeps its own technician and date" {
  original = message_with(from_ann, [sample_part()])
  part = each(
    forwarded(original),
    forwarded(original, :eml),
    file_part("old", original).replace("application/octet-stream", "message/rfc822"),
  )
  contents = read_message(message_with(from_bo, [part]))
  expect contents.warnings.is_empty()
  expect contents.dumps.map(found => found.origin.message)
    == [Message { ..message_of(from_ann), is_forwarded: true }]
}

test "forwarding doesn't give an undated dump a new date" {
  text = message_with(from_bo, [forwarded(sample_part())])
  expect read_message(text, at("2027-01-07T12:00:00Z")).dumps[0].origin.message.date == :unknown
}

test "a dump has the delivery time of the message that carries it, however it's forwarded" {
  delivery = at("2027-01-07T12:00:00Z")
  original = message_with(each(from_ann, ""), [sample_part()])
  part = each(
    sample_part(),
    forwarded(original),
    forwarded(original, :eml),
    forwarded(message_with(from_bo, [forwarded(original, :eml)])),
  )
  text = message_with(from_bo, [part])
  expect read_message(text, delivery).dumps[0].origin.message.delivered_at == delivery
  expect read_message(text).dumps[0].origin.message.delivered_at is none
}

test "forwarding that's too deep to follow has a warning" {
  contents = read_message(forwarded("").repeat(1000) + sample_part())
  expect contents.dumps.is_empty() and not contents.warnings.is_empty()
}

// ## Malformed messages

test "a message that's cut off has a warning, and what's left of its dump" {
  text = message_with(from_ann, [sample_part()])
  contents = read_message(text[..text.size - 24])
  expect contents.warnings.size == 1
  expect dump.decode(contents.dumps[0].bytes) fails :truncated
}

test "a malformed message has the same warning when it's forwarded" {
  whole = message_with(from_ann, [file_part("photo.jpg", "JFIF"), sample_part()])
  before_the_photo = whole.cut_text("SkZJRg==").0
  cut_in_the_photo = before_the_photo + "SkZJR"
  malformed = each(
    cut_in_the_photo,
    before_the_photo + each("SkZJRg", "SkZJRg="),  // The photo lacks only its padding.
    whole.cut_text("Hello.").0,
    whole.replace("boundary=", "boundary=other"),
    whole.replace("; boundary=", "; other="),
    whole + whole,
    "Content-Type: message/partial; id=a; number=1\n\n{whole}",
    "not a header\n{whole}",
  )
  direct = read_message(malformed)
  reasons = direct.warnings.map(warning => warning.reason)
  expect reasons.count(reason => reason != unread_dump)
    == if malformed == cut_in_the_photo { 2 } else { 1 }
  expect reasons.count(reason => reason == unread_dump)
    == malformed.count(codec.base64(sample())) - direct.dumps.size

  part = each(forwarded(malformed), forwarded(malformed, :eml))
  contents = read_message(message_with(from_bo, [part + "\n"]))
  expect contents.warnings.map(warning => warning.reason) == reasons
}

// ## However a dump is sent, it's found or there's a warning

// Each of these turns a part into another that carries it.
type Carrier = nested | forwarded(Forwarding)

fn carried(part: Text, carrier: Carrier) -> Text {
  match carrier {
    :nested => message_with("", [part])
    :forwarded(how) => forwarded(from_bo + part, how)
  }
}

// Each of these leaves a part in the mail, but not as a part.
type Mishap =
  | saved_as_file
  | saved_as_text
  | pasted
  | quoted
  | header_lost
  | encoding_lost
  | before_first_boundary
  | after_final_boundary
  | after_another_dump

fn mislaid(part: Text, mishap: Mishap, encoding: Encoding) -> Text {
  message = message_with(from_bo, [part])
  match mishap {
    :saved_as_file => encoded_part(message, encoding)
    :saved_as_text =>
      encoded_part(message, encoding).replace("application/octet-stream", "text/plain")
    :pasted => "\nSee below.\n\n{message}"
    :quoted => "\n> " + message.replace("\n", "\n> ") + "\n"
    :header_lost => "\n" + (part.cut_text("\n\n").1 else panic("a part has a header"))
    :encoding_lost => part.replace("Content-Transfer-Encoding", "X-Encoding")
    :before_first_boundary =>
      "Content-Type: multipart/mixed; boundary=z\n\n{part}--z\n\nHello.\n--z--\n"
    :after_final_boundary => message_with("", []) + part
    :after_another_dump => encoded_part(sample(), encoding) + message
  }
}

type Carriers = List<Carrier> where it.size <= 3

fn read_carried(take part: Text, carriers: Carriers) -> Contents {
  for carrier in carriers { part = carried(part, carrier) }
  read_message(message_with(from_ann, [sample_part(), part, file_part("photo.jpg", "JFIF")]))
}

test "a dump in a part of its own is found, with no warning" (
  encoding: Encoding,
  carriers: Carriers,
  raw: i16,
) {
  bytes = dump_of("B", kp(raw))
  contents = read_carried(encoded_part(bytes, encoding), carriers)
  expect contents.dumps.map(found => found.bytes) == [sample(), bytes]
  expect contents.warnings.is_empty()
}

test "a dump that's anywhere else is found, or has a warning" (carriers: Carriers, raw: i16) {
  set_time_limit(120s)
  bytes = dump_of("B", kp(raw))
  part = mislaid(encoded_part(bytes, each(Encoding.all)), each(Mishap.all), each(Encoding.all))
  contents = read_carried(part, carriers)
  expect contents.dumps.any(found => found.bytes == bytes) or not contents.warnings.is_empty()
}

test "a dump that's cut short in a part of its own is kept, with no warning" {
  bytes = sample()[..each(1..sample().size)]
  contents = read_carried(encoded_part(bytes, each(Encoding.all)), [])
  expect contents.dumps.map(found => found.bytes) == [sample(), copy bytes]
  expect contents.warnings.is_empty()
}

test "a file that has a dump's bytes inside it has a warning" (encoding: Encoding) {
  expect reasons_for(encoded_part(concat(["packed", sample()]), encoding)) == [unread_dump]
}

test "a dump that's uuencoded in an attached text has a warning" {
  expect reasons_for("Content-Type: text/plain; name=notes.txt\n\n{uuencoded(sample())}")
    == [unread_dump]
}

test "a dump in a saved message that isn't named .eml has a warning" {
  saved = file_part(each("Retune", "mail.txt"), message_with(from_bo, [sample_part()]))
  expect reasons_for(saved) == [unread_dump]
}

test "a uuencoded dump that's cut off in its first line has a warning" {
  contents = read_message(from_ann + "\nbegin 644 a.qdump\nMB5%$4`$````0`4$")
  expect contents.warnings.map(warning => warning.reason) == [unread_dump]
}
