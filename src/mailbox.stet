// Splits a mailbox into messages, each with the delivery time on its From line.
import streams
import system
import extra/mbox
import ./dates

// An `mbox.Reader` reads only two forms of time, and doesn't give the From line. So `input` has a
// copy of the mailbox, from the next message's From line to as far as that reader has read.
pub type Reader { messages: mbox.Reader, input: streams.Buffer }

pub fn Reader.new() -> Reader {
  var messages = mbox.Reader.new()
  messages.max_message_bytes = system.no_limit
  Reader { messages, input: streams.Buffer.new() }
}

// Returns none at the mailbox's end. `source` gives the mailbox's next chunk.
pub fn Reader.next<E>(edit self, source: fn() -> List<u8>? fails E) -> mbox.Message? {
  // No message is skipped, repeated or changed, except in its delivery time.
  claim if succeeds {
    mbox.Reader.next.calls.size == 1
      and last mbox.Reader.next returned found
      and result?.bytes == found?.bytes
  }

  var message = try @messages.next(() => {
    chunk = try source()
    @input.push(chunk)
    chunk
  })

  stored = @input.read(@messages.offset() - @input.position())
  if message.received_at is none {
    message.received_at = delivery_time(stored.trim_start().cut('\n').0)
  }

  message
}

// No time has more words than "Monday, March 3rd, 2021 at 9:05 p.m. +0100 (Central European Time)".
const max_time_words = 11

// The time comes after "From" and the sender, which may be several words.
fn delivery_time(from_line: [u8]) -> Moment? {
  words = words_of(from_line)
  for start in max(2, words.size - max_time_words)..words.size {
    if dates.parse_delivery(words[start..].join(" ")) is some(moment) { return moment }
  }

  none
}

// Whether the sender is one word, and the rest of the line is a time.
pub fn has_just_sender_and_time(from_line: [u8]) -> Bool {
  words = words_of(from_line)
  words.size > 2 and dates.parse_delivery(words[2..].join(" ")) is not none
}

fn words_of(line: [u8]) -> List<Text> { line.words().map(word => word.utf8_lossy()) }
