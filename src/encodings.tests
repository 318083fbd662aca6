import codec
import ./mail {
  Contents, from_ann, from_bo, origin_in, origins_of, read_message, reasons_for, sample,
  sample_part,
}
import ./samples { dump_of, escaped, file_part, kp, message_with, unhex, uuencoded, zipped }

// ## Small slips

type Slip = no_padding | half_padding | bare_equals | seven_bit | eight_bit | eight_bit_with_comment

// Returns the encoding's name and the body, first as they should be and then with the slip.
fn with_and_without(slip: Slip, bytes: [u8]) -> List<(Text, List<u8>)> {
  base64 = codec.base64(bytes)
  printable = escaped(bytes, byte => not byte.is_letter() and not byte.is_digit())
  match slip {
    :no_padding => [("base64", concat([base64])), ("base64", concat([base64.replace("=", "")]))]
    :half_padding => [("base64", concat([base64])), ("base64", concat([base64.trim_suffix("=")]))]
    :bare_equals => [
      ("quoted-printable", concat([printable])),
      ("quoted-printable", concat([printable.replace("=3D=", "==")])),
    ]
    :seven_bit => [("7bit", copy bytes), ("7-BIT", copy bytes)]
    :eight_bit => [("8bit", copy bytes), ("8-bit", copy bytes)]
    :eight_bit_with_comment => [("8bit", copy bytes), ("8-bit (text)", copy bytes)]
  }
}

table Payload    | needs_notice: Bool {
  photo          | false
  log            | false
  document       | false
  whole_dump     | true
  cut_dump       | true
  buried_dump    | true
  archive        | true
  pgp_text       | true
  message        | true
  uuencoded_dump | true
}

fn Payload.bytes(self) -> List<u8> {
  match self {
    :photo => unhex("ffd8ffe03d0a")
    :log => concat(["kp = 1.5\n"])
    :document => zipped([("[Content_Types].xml", [])])
    :whole_dump => dump_of("=!", kp(2))
    :cut_dump => sample()[..7]
    :buried_dump => concat(["kp = 1.5\n", sample()])
    :archive => zipped([("a = b", sample()[1..])])
    :pgp_text => concat(["kp = 1.5\n-----BEGIN PGP MESSAGE-----\n"])
    :message => concat([message_with(from_bo + "Subject: kp = 2\n", [sample_part()])])
    :uuencoded_dump => concat(["kp = 1.5\n", uuencoded(sample())])
  }
}

const labels: List<Text> = [
  "",
  "Content-Type: text/plain; name=log.txt\n",
  "Content-Type: application/octet-stream\n",
  "Content-Type: application/octet-stream; name=old.eml\n",
  "Content-Type: application/octet-stream; name=a.gpg\n",
  "Content-Type: message/rfc822\n",
]

// Each of these is the mail before and after a part.
const surroundings: List<(Text, Text)> = [
  ("", ""),
  ("Content-Type: multipart/mixed; boundary=z\n\n--z\n", "\n--z--\n"),
  ("Content-Type: multipart/mixed; boundary=z\n\n--z\n\nHello.\n--z\n", "\n--z--\n"),
  ("Content-Type: multipart/digest; boundary=z\n\n--z\n", "\n--z--\n"),
  ("Content-Type: message/rfc822\n\nFrom: cy@example.com\n", ""),
  ("Content-Type: message/rfc822\nContent-Transfer-Encoding: 8-bit\n\n", ""),
]

// Returns what's found in a part without the slip, and then with it.
fn read_both_ways(slip: Slip, bytes: [u8], label: Str, around: (Text, Text)) -> List<Contents> {
  with_and_without(slip, bytes).map(((encoding, body)) => {
    header = "{label}Content-Transfer-Encoding: {encoding}\n\n"
    read_message(concat([from_ann, around.0, header, body, around.1]))
  })
}

test "a part with a slip is judged as it is without, so the slip hides nothing" (
  slip: Slip,
  payload: Payload,
  tail: List<u8>,
) {
  set_time_limit(120s)
  label = each(labels)
  around = each(surroundings)
  [proper, slipped] =
    read_both_ways(slip, payload.bytes() + tail, label, around) else panic("there are two")
  claims_to_be_mail = label.contains("rfc822") or (label.is_empty() and around.0.contains("digest"))
  if payload is :message or not claims_to_be_mail {
    expect slipped == proper
  } else {
    // An attached message that's marked 8-bit is opened as an encoded one is. If it isn't mail at
    // all, what's in it may then be the carrier's in place of an unknown sender's.
    expect slipped.dumps.map(found => found.bytes) == proper.dumps.map(found => found.bytes)
    expect (slipped == Contents {}) == (proper == Contents {})
  }
}

test "a dump, an archive or encrypted text with a slip is noticed, and nothing else is" {
  payload = each(Payload.all)
  tail = each("", " ", "  ")  // Base64 has a different padding for each.
  found = read_both_ways(
    each(Slip.all),
    concat([payload.bytes(), tail]),
    each(labels[..3]),
    surroundings[2],
  )[1]
  expect (found != Contents {}) == payload.needs_notice
}

test "a file that's uuencoded in text marked 8-bit is found" {
  text = "{from_ann}Content-Transfer-Encoding: {each("7-bit", "8-bit")}\n\n"
  contents = read_message(text + uuencoded(sample()) + uuencoded("packed", "a.zip"))
  expect contents.dumps.map(found => found.bytes) == [sample()]
  expect contents.warnings.map(warning => warning.reason) == ["the archive a.zip wasn't opened"]
}

test "a header with a stray line loses no field for being marked 8-bit" {
  header = "Content-Transfer-Encoding: 8-bit\nSubject: Kp\nwrapped badly\n{from_ann}\n"
  expect origins_of(read_message(header + uuencoded(sample())), sample()) == [origin_in(from_ann)]
}

// ## Other damage

test "a file that can't be decoded may be a dump, and has a warning" {
  part = file_part("renamed.bin", sample())
  expect reasons_for(part.replace("base64", "x-rot13"))
    == ["a part's Content-Transfer-Encoding isn't known"]
  expect reasons_for(part.replace("\n\niVFE", "\n\n?VFE"))
    == ["a part's Base64, quoted-printable or uuencode is damaged"]
}

test "a dump that can't be decoded is kept, to be listed as unreadable" {
  contents = read_message(message_with(from_ann, [sample_part().replace("base64", "x-rot13")]))
  expect contents.dumps.size == 1 and contents.warnings.is_empty()
}

test "any other damage or spelling still has a warning" {
  photo = "Content-Type: image/jpeg\nContent-Transfer-Encoding:"
  body = each("QUJDR", "QUJD=", "QU?JDRA", "QU-_RA", "QQ=QUJDRA", "QUJDRA===")
  expect reasons_for("{photo} base64\n\n{body}\n") == [mime.DecodeError.damaged.message]
  name = each("8 bit", "9-bit", "8-bits", "base-64")
  expect reasons_for("{photo} {name}\n\nJFIF\n") == [mime.DecodeError.unknown_encoding.message]
}
