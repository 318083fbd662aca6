import time

fn read_in_chunks(text: Str, chunk_size: Int) -> List<mbox.Message> {
  var reader = Reader.new(), chunks = text.bytes.chunks(chunk_size), all = List<mbox.Message>()
  while reader.next(() => chunks.next().map(chunk => copy chunk)) is some(message) {
    all.push(message)
  }

  all
}

test "each message has its own From line's time, wherever the chunks end" {
  line_end = each("\n", "\r\n")
  swallowed = "From x@example.com Sun Jan  3 10:00 UTC 2027{line_end}"
  text = each("", line_end)
    + """
      From ann@example.com Mon Jan  4 10:00:05 2027 CET
      Content-Length: {swallowed.size}

      From x@example.com Sun Jan  3 10:00 UTC 2027

      From bo@example.com

      >From x@example.com Sun Jan  3 10:00 UTC 2027
      From cy@example.com Tue Jan  5 10:00:05 2027
      From di@example.com Wed, 6 Jan 2027 10:00 -0100
      """.replace("\n", line_end)
  messages = read_in_chunks(text, each(1..=text.size))
  expect messages.map(message => message.bytes) == mbox.parse(text).map(message => message.bytes)
  expect messages.map(message => message.received_at)
    == ["2027-01-04T09:00:05Z", "", "2027-01-05T10:00:05Z", "2027-01-06T11:00:00Z"].map(
      moment => time.parse(moment)
    )
}

test "a From line without a whole, valid time has no delivery time" {
  rest = each(
    "",
    "-",
    "- 4 Jan 2027",
    "a 10:00 on 4 Jan 2027",
    "a Mon Jan 32 10:00 UTC 2027",
    "a Mon Jan  4 25:00 2027",
  )
  expect delivery_time("From {rest}") is none
}
