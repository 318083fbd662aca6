import ./mail {
  Attachment, Contents, Origin, at, from_ann, from_bo, message_of, origin_in, origins_of,
  read_message, sample, sample_part, unread_dump,
}
import ./samples {
  Encoding, Forwarding, dump_of, encoded_part, file_part, forwarded, from_line, kp, message_with,
  uuencoded,
}

const separator = from_line("Thu Jan  7 12:00:00 2027")

fn bos_dump() -> List<u8> { dump_of("B", kp(2)) }

// Each of these is a message that has a dump after some text. All have the same boundary.
type Layout = multipart | nested | whole_message | in_text | in_text_part

fn laid_out(headers: Str, bytes: [u8], layout: Layout, encoding: Encoding) -> Text {
  text = "\nSee this:\n> kp\n  is set\n"
  start = "Content-Type: multipart/mixed; boundary=part\n\n--part\n{text}"
  end = "--part\n\nBye.\n--part--\n"
  part = encoded_part(bytes, encoding)
  headers + match layout {
    :multipart => "{start}--part\n{part}{end}"
    :nested => "{start}--part\n{message_with("", [part])}{end}"
    :whole_message => part
    :in_text => "{text}{uuencoded(bytes)}Bye.\n"
    :in_text_part => "{start}{uuencoded(bytes)}{end}"
  }
}

type Forwardings = List<Forwarding> where it.size <= 3

// Reads each message of a mailbox, after it's forwarded in each of these ways in turn.
fn read_mailbox(text: Str, forwardings: Forwardings = []) -> List<Contents> {
  mbox.parse(text).map(stored => {
    var message = stored.bytes.utf8_lossy()
    for how in forwardings { message = message_with("", [forwarded(message, how) + "\n"]) }
    read_message(message, stored.received_at)
  })
}

fn has_unread_dump(contents: Contents) -> Bool {
  contents.warnings.any(warning => warning.reason == unread_dump)
}

// ## Messages that have run together, as after an interrupted delivery

test "a dump with the header of the message before it has a warning" {
  (run_in, reason) = each(
    (separator, unread_dump),
    ("From x@example.com\n", "it has two senders or dates, so it may be two messages run together"),
  )
  text = "{from_ann}Subject: Lun{run_in}{message_with(from_bo, [sample_part()])}"
  expect read_message(text).warnings.map(warning => warning.reason) == [reason]
}

test "a header that repeats itself, or that has no dump, has no warning" {
  text = each(from_ann + from_ann + sample_part(), from_ann + from_bo + "\nLunch?\n")
  expect read_message(text).warnings.is_empty()
}

test "wherever a message is cut, the next one's dump has its own origin or there's a warning" {
  first = each(from_ann + "\nLunch?\n", from_ann + sample_part(), message_with(from_ann, []))
  bytes = dump_of("B", kp(2))
  second = message_with(from_bo, [file_part("b.qdump", bytes)])
  all = read_mailbox(separator + first[..each(0..=first.size)] + separator + second)
  message = message_of(from_bo, at("2027-01-07T12:00:00Z"))
  own = Attachment { origin: Origin { message, file_name: "b.qdump" }, bytes }
  expect all.any(contents => contents.dumps.has(own) or not contents.warnings.is_empty())
}

test "a message that's cut off anywhere keeps its own dump, and never gets the next one's" (
  layouts: (Layout, Layout),
  encodings: (Encoding, Encoding),
  forwarding: Forwarding?,
  has_crlf: Bool,
) {
  set_time_limit(120s)
  first = laid_out(from_ann, sample(), layouts.0, encodings.0)
  second = laid_out(from_bo, bos_dump(), layouts.1, encodings.1)
  run_in = each(separator, "From - Thu, 7 Jan 2027 12:00 UTC\n")
  for cut in 0..=first.size {
    text = (separator + first[..cut] + run_in + second).replace(
      "\n",
      if has_crlf { "\r\n" } else { "\n" },
    )
    all = read_mailbox(text, forwarding.map(how => [how]) else [])
    if all.size == 2 {
      expect origins_of(all[1], bos_dump()) == [origin_in(from_bo)]
    } else {
      expect origins_of(all[0], bos_dump()).is_empty()

      // If the dump ends up inside a file that can't be decoded, that file's warning stands for it.
      expect has_unread_dump(all[0])
        or all[0].warnings.any(
          warning => mime.DecodeError.all.any(error => warning.reason == error.message)
        )
    }

    if first[..cut].contains("\nBye") {
      expect origins_of(all[0], sample()) == [origin_in(from_ann)]
    }
  }
}

test "a From line with no time hides no dump either, wherever the message before it is cut" (
  layouts: (Layout, Layout),
  encodings: (Encoding, Encoding),
) {
  set_time_limit(120s)
  first = laid_out(from_ann, sample(), layouts.0, encodings.0)
  second = laid_out(from_bo, bos_dump(), layouts.1, encodings.1)
  for cut in 0..=first.size {
    all = read_mailbox("{separator}{first[..cut]}From bo@example.com\n{second}")
    expect all.any(contents => {
      origins_of(contents, bos_dump()) == [origin_in(from_bo)] or not contents.warnings.is_empty()
    })
  }
}

test "a From line in a forwarded message counts for its carrier, which may be the one that was cut" {
  inner = forwarded("{from_bo}\nLun{separator}\n")
  contents =
    read_message(message_with(from_ann, [sample_part(), inner, file_part("b.qdump", bos_dump())]))
  expect contents.dumps.map(found => found.bytes) == [sample()] and has_unread_dump(contents)
}

// ## Mail that is pasted, saved or quoted in another message

test "a pasted message's dump is never the sender's, though one before it is" (
  layout: Layout,
  encoding: Encoding,
  forwardings: Forwardings,
) {
  heading = each("", "-----Original Message-----\n", ">{separator}")
  pasted = laid_out(from_bo, bos_dump(), layout, encoding)
  has_own = each(false, true)
  text = "\n" + (if has_own { uuencoded(sample()) } else { "" }) + heading + pasted
  message = each(from_ann + text, message_with(from_ann, [text]))
  [contents] = read_mailbox(separator + message.replace("\n", each("\n", "\r\n")), forwardings)
    else panic("it's one message")
  expect origins_of(contents, bos_dump()).is_empty() and has_unread_dump(contents)
  expect origins_of(contents, sample()) == if has_own { [origin_in(from_ann)] } else { [] }
}

test "a dump in a saved message that's labeled as text is never its carrier's" {
  label = "Content-Type: text/plain; name=old.eml\n{each("", "Content-Disposition: attachment\n")}"
  header = each(from_bo, "Date: 6 Jan 2027 08:00 +0000\n")
  contents = read_message("{from_ann}{label}\n{header}\n{uuencoded(sample())}")
  expect origins_of(contents, sample()) == [origin_in(header)] and contents.warnings.is_empty()
}

test "a reply that quotes a header and attaches a dump has no warning" (
  encoding: Encoding,
  forwardings: Forwardings,
) {
  header = separator + from_bo + "Content-Type: multipart/mixed; boundary=other\n"
  quoted = each(
    "\n-----Original Message-----\n{from_bo}",
    "\n>{header}",
    "\n> " + header.replace("\n", "\n> ") + "\n",
    "\nReceived: From a.example.com by b.example.com; 7 Jan 2027 12:00 +0000\n{from_bo}",
    "\nIt ran hot. From 10:00 to 11:00 on 4 Jan 2027\nIt's a note From bo@example.com\n{from_bo}",
    forwarded(">{separator}{from_bo}\nLunch?\n"),
  )
  message = message_with(from_ann + "Subject: From bo@example.com\n", [
    quoted,
    encoded_part(sample(), encoding),
    "\n" + uuencoded(bos_dump()),
  ])
  [contents] = read_mailbox(separator + message, forwardings) else panic("it's one message")
  expect origins_of(contents, sample()) + origins_of(contents, bos_dump())
    == [origin_in(from_ann), origin_in(from_ann)]
  expect contents.warnings.is_empty()
}
