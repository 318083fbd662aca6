import ./mail { from_ann, from_bo, read_message, reasons_for, sample, sample_part }
import ./samples { dump_of, encoded_part, file_part, kp, message_with, unhex }

// ## Dumps

test "a dump is known by its first bytes or by its name" {
  parts = [
    file_part("renamed.bin", sample()),
    file_part("photo.jpg", "JFIF"),
    file_part("B.QDUMP", ""),
  ]
  expect read_message(message_with(from_ann, parts)).dumps
      .map(found => found.origin.file_name else "")
    == ["renamed.bin", "B.QDUMP"]
}

test "a Mac's notes on a dump aren't a second dump" {
  notes = file_part("a.qdump", unhex("0005160700020000")).replace("octet-stream", "applefile")
  pair = message_with("", [notes, sample_part()]).replace("/mixed", "/appledouble")
  contents = read_message(message_with(from_ann, [pair]))
  expect contents.dumps.map(found => found.bytes) == [sample()] and contents.warnings.is_empty()
}

test "a forwarded message that's named for its dump is opened" {
  part = file_part("Fwd a.qdump", message_with(from_ann, [sample_part()]))
    .replace("application/octet-stream", "message/rfc822")
  expect read_message(message_with(from_bo, [part])).dumps.map(found => found.bytes) == [sample()]
}

// ## A dump that isn't named .qdump

test "a renamed dump whose first byte was taken for text is kept, to be listed as unreadable" {
  bytes = concat([each("?", "\t", "‰"), sample()[1..]])
  contents = read_message(message_with(from_ann, [file_part("a.qdump.txt", bytes)]))
  expect contents.dumps.map(found => found.bytes) == [bytes]
}

fn is_kept_unnamed(bytes: [u8], content_type: Str) -> Bool {
  part = encoded_part(bytes, :base64).replace("application/octet-stream", content_type)
  read_message(from_ann + part).dumps.map(found => found.bytes) == [copy bytes]
}

test "an unnamed dump is kept if any one byte is changed, or either end is lost" (
  raw: i16,
  changed_to: u8,
) {
  set_time_limit(120s)
  var bytes = dump_of("B", kp(raw))
  match each("changed", "end lost", "start lost") {
    "changed" => bytes[each(0..bytes.size)] = changed_to
    "end lost" => bytes.truncate(each(1..bytes.size))
    else => bytes.remove_range(0, each(1..=4))
  }

  expect is_kept_unnamed(bytes, each("application/octet-stream", "text/plain"))
}

test "a file that only looks a little like a dump isn't kept" {
  wrong_checksum = concat(["RIFF", sample()[4..sample().size - 1], "x"])
  bytes = each(concat([""]), concat(["QDP notes"]), concat([[u8(0x89)], "PNG"]), wrong_checksum)
  expect not is_kept_unnamed(bytes, "application/octet-stream")
}

// ## Archives

test "an archive has a warning" {
  contents = read_message(message_with(from_ann, [file_part("Dumps.ZIP", "PK")]))
  expect contents.warnings.map(warning => warning.reason) == ["the archive Dumps.ZIP wasn't opened"]
}

test "an archive is known by its name or by its type" {
  name = each("a.qdump.xz", "a.tar.bz2", "a.zst", "Outlook.msg", "site.mbox", "WINMAIL.DAT")
  expect reasons_for(file_part(name, "packed")) == ["the archive {name} wasn't opened"]

  kind = each("application/zip", "application/gzip", "application/ms-tnef", "application/mbox")
  expect reasons_for("Content-Type: {kind}\n\npacked\n") == ["the archive (unnamed) wasn't opened"]
}

test "a zip that was renamed to pass a mail filter has a warning" {
  name = each("dumps.zi_", "dumps.zip.txt")
  expect reasons_for(file_part(name, unhex("504b030414000000")))
    == ["the archive {name} wasn't opened"]
}

test "an archive that the model can't make is known by its first bytes too" {
  // 7z, RAR, Zstandard, a cabinet and winmail.dat
  start = each("377abcaf271c", "526172211a07", "28b52ffd", "4d53434600000000", "789f3e22")
  expect reasons_for(file_part("dumps", concat([unhex(start), "packed"])))
    == ["the archive dumps wasn't opened"]
}

test "other files have no warning" {
  expect reasons_for(file_part(each("photo.jpg", "notes.docx", "smime.p7s"), "PK")).is_empty()
}

// ## Encrypted mail

test "an encrypted file has a warning" {
  expect reasons_for(file_part(each("a.qdump.gpg", "a.pgp", "smime.p7m"), "sealed"))
    == ["its S/MIME or PGP content wasn't opened"]
}

test "PGP text has one warning, wherever it is" {
  armored = "\n-----BEGIN PGP MESSAGE-----\n\nsealed\n-----END PGP MESSAGE-----\n"
  file = file_part("encrypted.asc", armored)
  pgp_mime = message_with("", ["Content-Type: application/pgp-encrypted\n\nVersion: 1\n", file])
  expect reasons_for(each(armored, file, pgp_mime)) == ["its S/MIME or PGP content wasn't opened"]
}

test "encrypted mail has a warning" {
  kind = each("application/pkcs7-mime", "application/x-pkcs7-mime", "application/pgp-encrypted")
  part = "Content-Type: {kind}\n\nsealed\n"
  contents = read_message(each(from_ann + part, message_with(from_ann, [part])))
  expect contents.warnings.map(warning => warning.reason)
    == ["its S/MIME or PGP content wasn't opened"]
}
