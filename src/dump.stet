// The binary format of a parameter dump. README.md has its layout.
//
// A dump has just one encoding, so the decoder has to refuse anything that it wouldn't write back.
must not panic

import crc
import cursor { Cursor }
import ./fixed { Fixed, Format }

const magic: [u8; 4] = [0x89, 'Q', 'D', 'P']
const version: u8 = 1
const header_size = 9
const checksum_size = 4

// A serial number or a gain's name. Any of them can be a word in the reference file.
pub type Name = Text
  where 1 <= it.size <= 255, it.bytes.all(byte => '!' <= byte <= '~' and byte != '#')

pub data Gain { name: Name, value: Fixed }
pub data Dump { serial: Name, gains: List<Gain> }

pub table Damage  | message: Str {
  not_a_dump      | "it doesn't begin as a dump does"
  truncated       | "it's truncated"
  bad_checksum    | "it fails its checksum"
  extra_bytes     | "it has bytes after its checksum"
  unknown_version | "its format version isn't known"
  partial_record  | "it ends in the middle of a record"
  bad_name        | "it has an invalid serial number or gain name"
  bad_format      | "a gain has an invalid Q format"
  bad_value       | "a gain is outside the range of its Q format"
  repeated_gain   | "it has two gains with the same name"
}

// A payload's size has to fit in 32 bits.
pub type TooLarge {}

pub fn names(gains: [Gain]) -> Set<Str> {
  claim every name: Name { result.has(name) == gains.any(gain => gain.name == name) }

  Set.of(gains.map(gain => gain.name[..]))
}

fn has_magic(bytes: [u8]) -> Bool { bytes.starts_with(magic) }

// ## The layout, for claims

spec fn name_layout(name: Name) -> [u8] { [u8(name.size)] + name.bytes }

spec fn format_layout(format: Format) -> [u8] {
  [if format.is_signed { u8(1) } else { u8(0) }, u8(format.integer_bits), u8(format.fraction_bits)]
}

spec fn word_layout(value: Fixed) -> [u8] { big_endian_bytes(Int(u64.wrap(value.raw)), 8) }

spec fn gain_layout(gain: Gain) -> [u8] {
  name_layout(gain.name) + format_layout(gain.value.format) + word_layout(gain.value)
}

spec fn gains_layout(gains: [Gain]) -> [u8] { gains.flat_map(gain_layout) }

spec fn payload_layout(dump: Dump) -> [u8] { name_layout(dump.serial) + gains_layout(dump.gains) }

spec fn frame_layout(payload: [u8]) -> [u8] {
  covered = magic[..] + [version] + big_endian_bytes(payload.size, 4) + payload
  covered + big_endian_bytes(Int(crc.crc32_of(0, covered)), 4)
}

// The bytes are a valid dump, and `dump` is what they hold.
pub spec fn is_encoding_of(bytes: [u8], dump: Dump) -> Bool {
  bytes == frame_layout(payload_layout(dump))
    and payload_layout(dump).size <= 0xffff_ffff
    and dump.gains.all_distinct(gain => gain.name)
}

// The bytes are as many as their header says, and end with the checksum of the rest.
pub spec fn is_intact(bytes: [u8]) -> Bool {
  bytes.size >= 13
    and big_endian(bytes[5..9]) == bytes.size - 13
    and big_endian(bytes[bytes.size - 4..]) == crc.crc32_of(0, bytes[..bytes.size - 4])
}

spec fn is_cut_from(bytes: [u8], whole: [u8]) -> Bool {
  whole.starts_with(magic)
    and is_intact(whole)
    and bytes.size < whole.size
    and whole.starts_with(bytes)
}

// Decoding a dump and re-encoding its records gives the original bytes.
pub fn reencodes_to_same_bytes(bytes: [u8]) -> Bool {
  claim succeeds and result

  dump = decode(bytes) catch _ { return true }
  encode(dump) == bytes
}

// ## Encoding

pub fn encode(dump: Dump) -> List<u8> {
  claim succeeds == (payload_layout(dump).size <= 0xffff_ffff)
  claim if succeeds { result == frame_layout(payload_layout(dump)) }

  var payload = List<u8>()
  put_name(edit payload, dump.serial)
  for at, gain in dump.gains {
    invariant payload == name_layout(dump.serial) + gains_layout(dump.gains[..at])

    put_gain(edit payload, gain)
  }

  framed(payload)
}

fn framed(payload: [u8]) -> List<u8> {
  claim succeeds == (payload.size <= 0xffff_ffff)
  claim if succeeds { result == frame_layout(payload) }

  var bytes = List<u8>()
  bytes.extend(magic)
  bytes.push(version)
  bytes.put_be32(u32.of(payload.size) else fail TooLarge {})
  bytes.extend(payload)
  bytes.put_be32(crc.crc32(0, bytes))
  bytes
}

fn put_name(edit out: List<u8>, name: Name) {
  out.push(u8(name.size))
  out.extend(name)
}

fn put_gain(edit out: List<u8>, gain: Gain) {
  claim out == old out + gain_layout(gain)

  format = gain.value.format
  put_name(edit out, gain.name)
  out.push(if format.is_signed { 1 } else { 0 })
  out.push(u8(format.integer_bits))
  out.push(u8(format.fraction_bits))
  out.put_be64(u64.wrap(gain.value.raw))
}

// ## Decoding

pub fn decode(bytes: [u8]) -> Dump {
  claim never panics
  claim terminates
  claim if succeeds { is_intact(bytes) }
  claim if succeeds { is_encoding_of(bytes, result) }

  // No valid dump is refused.
  claim every valid: Dump {
    if is_encoding_of(bytes, valid) { succeeds and result == valid }
  }

  // Wherever a dump is cut off, what's left is never taken for a shorter one.
  claim every whole: List<u8> {
    if is_cut_from(bytes, whole) { fails Damage.truncated }
  }

  dump = read_payload(checked_payload(bytes)) catch cursor.Error(_) { fail Damage.partial_record }
  if has_repeated_name(dump.gains) { fail Damage.repeated_gain }
  dump
}

// Whether the bytes are a dump, or can be seen to have been one.
pub fn is_recognizable(bytes: [u8]) -> Bool {
  if bytes.is_empty() { return false }
  if has_magic(bytes) or magic.starts_with(bytes) { return true }

  // A program that takes the dump for text may turn its first byte into as many as three others.
  if bytes.first_items(7).contains([magic[1], magic[2], magic[3], version]) { return true }
  for skipped in 0..=min(magic.size, bytes.size) {
    if lacks_only_magic(bytes[skipped..]) { return true }
  }

  false
}

// Whether the size and the checksum would be right if the magic came first.
fn lacks_only_magic(rest: [u8]) -> Bool {
  payload_size = rest.be32(1) else return false
  end = header_size - magic.size + Int(payload_size)
  rest.size == end + checksum_size and rest.be32(end) == crc.crc32(crc.crc32(0, magic), rest[..end])
}

// Returns the serial number that a damaged dump seems to have. Nothing vouches for it.
pub fn apparent_serial(bytes: [u8]) -> Name? {
  if not has_magic(bytes) or bytes.size < header_size { return none }
  var input = cursor.new(bytes[header_size..])
  read_name(edit input) catch _ { return none }
}

fn checked_payload(bytes: [u8]) -> [u8] {
  claim if succeeds { is_intact(bytes) }
  claim if succeeds { bytes == frame_layout(result) and result.size <= 0xffff_ffff }
  claim every whole: List<u8> {
    if is_cut_from(bytes, whole) { fails Damage.truncated }
  }

  claim every payload: List<u8> {
    if payload.size <= 0xffff_ffff and bytes == frame_layout(payload) {
      succeeds and result == payload
    }
  }

  if not (has_magic(bytes) or magic.starts_with(bytes)) { fail Damage.not_a_dump }
  payload_size = bytes.be32(magic.size + 1) else fail Damage.truncated
  end = header_size + Int(payload_size)
  checksum = bytes.be32(end) else fail Damage.truncated
  if checksum != crc.crc32(0, bytes[..end]) { fail Damage.bad_checksum }
  if bytes.size > end + checksum_size { fail Damage.extra_bytes }
  if bytes[magic.size] != version { fail Damage.unknown_version }

  // The size and the checksum that were read are the only bytes that encode those numbers.
  prove bytes[5..9] == big_endian_bytes(Int(payload_size), 4)

  prove bytes[end..] == big_endian_bytes(Int(checksum), 4)

  bytes[header_size..end]
}

fn read_payload(payload: [u8]) -> Dump {
  claim if succeeds { payload == payload_layout(result) }
  claim every dump: Dump {
    if payload == payload_layout(dump) { succeeds and result == dump }
  }

  var input = cursor.new(payload), gains = List<Gain>()
  serial = read_name(edit input)
  while not input.is_at_end() {
    decreases input.rest.size
    invariant payload == name_layout(serial) + gains_layout(gains) + input.rest
    invariant every dump: Dump {
      if payload == payload_layout(dump) {
        serial == dump.serial
          and gains.is_prefix_of(dump.gains)
          and input.rest == gains_layout(dump.gains[gains.size..])
      }
    }

    gains.push(read_gain(edit input))
  }

  Dump { serial, gains }
}

fn read_name(edit input: Cursor) -> Name {
  claim if succeeds { old input.rest == name_layout(result) + input.rest }
  claim every next: Name {
    if (old input.rest).starts_with(name_layout(next)) { succeeds and result == next }
  }

  size = input.u8()
  text = input.bytes(size).utf8() else fail Damage.bad_name
  Name.of(text) else fail Damage.bad_name
}

fn read_gain(edit input: Cursor) -> Gain {
  claim if succeeds { old input.rest == gain_layout(result) + input.rest }
  claim every next: Gain {
    if (old input.rest).starts_with(gain_layout(next)) { succeeds and result == next }
  }

  name = read_name(edit input)
  format = read_format(edit input)
  Gain { name, value: read_value(edit input, format) }
}

fn read_value(edit input: Cursor, format: Format) -> Fixed {
  claim if succeeds {
    result.format == format and old input.rest == word_layout(result) + input.rest
  }

  claim every next: Fixed {
    if next.format == format and (old input.rest).starts_with(word_layout(next)) {
      succeeds and result == next
    }
  }

  word = input.be64()
  raw = if format.is_signed { i128(Int.wrap(word)) } else { i128(word) }
  Fixed.from_raw(format, raw) else fail Damage.bad_value
}

fn read_format(edit input: Cursor) -> Format {
  claim if succeeds { old input.rest == format_layout(result) + input.rest }
  claim every next: Format {
    if (old input.rest).starts_with(format_layout(next)) { succeeds and result == next }
  }

  sign = input.u8()
  integer_bits = input.u8()
  fraction_bits = input.u8()
  if sign > 1 { fail Damage.bad_format }
  Format.from_bits(sign == 1, integer_bits, fraction_bits) else fail Damage.bad_format
}

fn has_repeated_name(gains: [Gain]) -> Bool {
  claim result == not gains.all_distinct(gain => gain.name)

  Set.of(gains.map(gain => gain.name[..])).size < gains.size
}
