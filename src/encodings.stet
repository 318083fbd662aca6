// Reads transfer encodings as they're meant, despite a few small slips that lose nothing.
import extra/mime

// Turns 7-bit and 8-bit into 7bit and 8bit, in the part and all that's inside it. The header itself
// has to change, since `attachments` only finds uuencoded files in text whose encoding it knows.
pub fn mend_names(edit part: mime.Part) {
  for edit inner in part.parts { mend_names(edit inner) }
  if part.headers.transfer_encoding() is not :unknown { return }

  // A digest's parts have a default type that their own header doesn't show.
  is_typed = part.headers.get("content-type") is not none
  var raw = if is_typed {
    List<u8>()
  } else {
    concat(["Content-Type: {part.headers.content_type()}\n"])
  }

  for field in part.headers.fields() {
    if field.name.equals_no_case_ascii("content-transfer-encoding") {
      raw.extend(field.raw.lower_ascii().replace("7-bit", "7bit").replace("8-bit", "8bit"))
    } else {
      raw.extend(field.raw)
    }
  }

  mended = mime.Headers.parse(concat([raw, "\n"]))
  if mended.transfer_encoding() is :identity { part.headers = mended }
}

// Returns as much of the part's body as can be decoded, and the reason if that may not be all.
pub fn decode(part: mime.Part) -> (List<u8>, mime.DecodeError?) {
  bytes = part.decoded_body_strict() catch damage {
    return (part.decoded_body_lossy(), if is_only_a_slip(part) { none } else { damage })
  }

  (bytes, none)
}

// For a part that doesn't decode strictly, whether lossy decoding gives just what was meant.
fn is_only_a_slip(part: mime.Part) -> Bool {
  match part.headers.transfer_encoding() {
    :base64 => is_base64(part.body, "=") or is_base64(part.body, "==")
    :quoted_printable => true  // Its only fault is an = that begins no escape, which is kept.
    :identity | :uuencode | :unknown => false
  }
}

fn is_base64(body: [u8], padding: Str) -> Bool {
  var decoder = mime.Decoder.new(:base64), bytes = List<u8>()
  decoder.push(body, edit bytes)
  decoder.push(padding, edit bytes)
  decoder.end_strict(edit bytes) catch _ { return false }
  true
}
