import codec
import ./samples { q, uq }

fn sample() -> Dump {
  Dump {
    serial: "D-1",
    gains: [
      Gain { name: "kp", value: q(8, 8, -0x140) },
      Gain { name: "ki", value: uq(0, 64, 0xffff_ffff_ffff_ffff) },
    ],
  }
}

fn from_hex(digits: Str) -> List<u8> {
  codec.from_hex(digits.replace(" ", "")) else panic("the test has bad hex")
}

// These bytes were laid out by hand, and the checksum is zlib's.
fn sample_bytes() -> List<u8> {
  from_hex("89514450 01 00000020  03 442d31")
    + from_hex("02 6b70 01 08 08 fffffffffffffec0")
    + from_hex("02 6b69 00 00 40 ffffffffffffffff")
    + from_hex("18d6565f")
}

test "a dump has the documented layout" {
  expect decode(sample_bytes()) == sample()
  expect encode(sample()) == sample_bytes()
}

test "every dump reads back, unless it repeats a name" (dump: Dump) {
  is_repeated = dump.gains.any(gain => dump.gains.count(other => other.name == gain.name) > 1)
  if is_repeated {
    expect decode(encode(dump)) fails Damage.repeated_gain
  } else {
    expect decode(encode(dump)) == dump
  }
}

test "a dump that's cut off anywhere is truncated" {
  bytes = sample_bytes()
  expect decode(bytes[..each(0..bytes.size)]) fails Damage.truncated
}

test "any flipped bit makes a dump unreadable" {
  var bytes = sample_bytes()
  at = each(0..bytes.size)
  bytes[at] ^= u8(1) << each(0..8)
  if at < 4 {
    expect decode(bytes) fails Damage.not_a_dump
  } else if 5 <= at < 9 and bytes.load_be32(5) > sample_bytes().load_be32(5) {
    expect decode(bytes) fails Damage.truncated
  } else {
    expect decode(bytes) fails Damage.bad_checksum
  }
}

test "bytes after the checksum make a dump unreadable" {
  expect decode(sample_bytes() + [0]) fails Damage.extra_bytes
}

test "a later version isn't guessed at" {
  var bytes = from_hex("89514450 02 00000002 01 41")
  bytes.put_be32(crc.crc32(0, bytes))
  expect decode(bytes) fails Damage.unknown_version
}

fn decode_payload(digits: Str) -> Dump { decode(framed(from_hex(digits))) }

test "a right checksum doesn't excuse bad records" {
  expect decode_payload(each("", "02 41", "01 41  01 6b 01 08 08 00")) fails Damage.partial_record
  expect decode_payload(each("00", "01 20", "01 23", "01 ff")) fails Damage.bad_name
}

test "a gain needs a real format, and a value inside it" {
  for format in ["020808", "010008", "000000", "000140"] {
    expect decode_payload("0141 016b {format} 0000000000000000") fails Damage.bad_format
  }

  expect decode_payload("0141 016b 010808 0000000000008000") fails Damage.bad_value
  expect decode_payload("0141 016b 000808 ffffffffffffffff") fails Damage.bad_value
}

test "a changed payload is refused, or re-encodes to the same bytes" (position: u8, byte: u8) {
  var payload = copy checked_payload(sample_bytes())
  payload[position % payload.size] = byte
  bytes = framed(payload)
  dump = decode(bytes) catch _ { return }
  expect encode(dump) == bytes
}

test "a truncated dump may still show its serial number" {
  expect apparent_serial(sample_bytes()[..13]) == "D-1"
  expect apparent_serial(sample_bytes()[..each(0..13)]) is none
}
