import time
import extra/mbox
import ./samples { dump_part, forwarded, kp, message_with, q, uq }
import ./survey { Survey }

type Gains = List<(Name, Fixed)>

// A message with one dump of drive A. An empty date or delivery time stands for none.
data Sent { gains: Gains, date: Text, delivery: Text = "", is_forwarded: Bool = false }

const monday = "4 Jan 2027 09:00 GMT"
const tuesday = "5 Jan 2027 09:00 GMT"
const far_future = "4 Jan 2037 09:00 GMT"
const monday_delivery = "2027-01-04T09:00:00Z"
const tuesday_delivery = "2027-01-05T09:00:00Z"

fn Sent.stored(self) -> mbox.Message {
  part = dump_part("a", "A", @gains)
  var text = message_with(if @date.is_empty() { "" } else { "Date: {@date}\n" }, [part])
  if @is_forwarded { text = message_with("", [forwarded(text)]) }
  mbox.Message { bytes: copy text.bytes, received_at: time.parse(@delivery) }
}

fn doubt_among(messages: [mbox.Message]) -> Doubt? {
  var found = Survey.new()
  for stored in messages { found.add_message(stored) }
  find(found.drives["A"])
}

// Returns the number of the message that casts doubt, and the reason.
fn doubt_in(mailbox: [Sent]) -> (Int, Reason)? {
  doubt_among(mailbox.map(sent => sent.stored()))
    .map(doubt => (doubt.origin.message.number, doubt.reason))
}

fn differ_in_a_tie(a: Gains, b: Gains) -> Bool {
  doubt_in([Sent { gains: a, date: monday }, Sent { gains: b, date: monday }]) is not none
}

test "a dump that's alone, or plainly older, casts no doubt" {
  newer = Sent { gains: kp(1), date: tuesday, delivery: monday_delivery }
  older = Sent { gains: kp(2), date: monday, delivery: tuesday_delivery }
  expect doubt_in([newer]) is none
  expect doubt_in([newer, older]) is none and doubt_in([older, newer]) is none
}

test "dates tie however each is known, and if neither is" {
  first = each(
    Sent { gains: kp(1), date: "4 Jan 2027 10:00 +0100" },
    Sent { gains: kp(1), date: "4 Jan 2027 09:00" },
    Sent { gains: kp(1), date: "", delivery: monday_delivery },
  )
  expect doubt_in([first, Sent { gains: kp(2), date: monday }]) == (1, :dates_tie)
  expect doubt_in([Sent { gains: kp(1), date: "" }, Sent { gains: kp(2), date: "" }])
    == (1, :dates_tie)
}

test "an undated dump casts doubt only if it comes after the compared one" {
  dated = Sent { gains: kp(1), date: monday }
  undated = Sent { gains: kp(2), date: "" }
  expect doubt_in([dated, undated]) == (2, :no_date)
  expect doubt_in([undated, dated]) is none
}

test "a clock that's 24 hours fast is believed, and one that's a second faster isn't" {
  other = Sent { gains: kp(2), date: monday, delivery: "2027-01-04T09:00:01Z" }
  fast = Sent { gains: kp(1), date: tuesday, delivery: monday_delivery }
  expect doubt_in([fast, other]) is none
  expect doubt_in([Sent { ..fast, date: "5 Jan 2027 09:00:01 GMT" }, other]) == (2, :fast_clock)
}

test "a fast clock is doubted for a dump that's delivered later, wherever it's filed" {
  is_forwarded = each(false, true)
  fast = Sent { gains: kp(1), date: far_future, delivery: monday_delivery, is_forwarded }
  other = Sent { gains: kp(2), date: tuesday, delivery: tuesday_delivery }
  expect doubt_in([fast, other]) == (2, :fast_clock)
  expect doubt_in([Sent { ..other, is_forwarded }, fast]) == (1, :fast_clock)
  expect doubt_in([fast, Sent { ..other, delivery: each(monday_delivery, "") }]) is none
  expect doubt_in([Sent { ..fast, delivery: "" }, other]) is none
}

test "the first reason that applies is given" {
  fast = Sent { gains: kp(1), date: far_future, delivery: monday_delivery }
  tied = Sent { gains: kp(2), date: far_future, delivery: tuesday_delivery }
  undated = Sent { ..tied, date: "", is_forwarded: true }
  expect doubt_in([tied, fast]) == (1, :dates_tie)
  expect doubt_in([fast, undated]) == (2, :no_date)
  expect doubt_in([undated, fast]) == (1, :fast_clock)
}

test "the last dump in the mailbox that casts doubt is named" {
  fast = Sent { gains: kp(1), date: far_future, delivery: monday_delivery }
  other = Sent { gains: kp(2), date: tuesday, delivery: tuesday_delivery }
  expect doubt_in([Sent { ..fast, gains: kp(3) }, other, Sent { ..other, gains: kp(1) }, fast])
    == (2, :fast_clock)
}

test "a doubt on any copy counts, whatever its format, and the first reason on any is given" {
  fast = Sent { gains: kp(1), date: far_future, delivery: monday_delivery }
  resent = Sent { ..fast, gains: [("kp", q(16, 16, 0x100))], delivery: each(tuesday_delivery, "") }
  other = Sent { gains: kp(2), date: tuesday, delivery: tuesday_delivery }
  undated = Sent { ..other, date: "", is_forwarded: true }
  expect doubt_in([fast, other, resent]) == (2, :fast_clock)
  expect doubt_in([resent, fast, other, resent]) == (3, :fast_clock)
  expect doubt_in([resent, undated, fast]) == (2, :no_date)
}

test "a dump with the same gains and another date isn't a copy" {
  older = Sent { gains: kp(1), date: monday }
  expect doubt_in([older, Sent { gains: kp(2), date: "" }, Sent { ..older, date: tuesday }]) is none
}

test "the gains' order and formats make no difference" {
  ki: (Name, Fixed) = ("ki", q(8, 8, -0x100))
  wide_ki: (Name, Fixed) = ("ki", q(1, 63, -0x8000_0000_0000_0000))
  expect not differ_in_a_tie(kp(0x80) + [ki], [wide_ki, ("kp", uq(0, 64, 0x8000_0000_0000_0000))])
  expect not differ_in_a_tie([], [])
}

test "one bit makes a difference, and so does a gain that only one has" {
  zero = kp(0)
  other: Gains = each(
    [("kp", uq(0, 64, 1))],
    [("kp", q(1, 63, -1))],
    [],
    [("KP", q(8, 8, 0))],
    zero + [("ki", q(8, 8, 0))],
  )
  expect differ_in_a_tie(zero, other) and differ_in_a_tie(other, zero)
}

// ## Forwarding

table Dated | header: Str {
  undated   | ""
  on_monday | monday
  in_2037   | far_future
}

table Delivered | time: Str {
  at_no_time    | ""
  on_monday     | monday_delivery
  on_tuesday    | tuesday_delivery
}

data Drawn { is_retuned: Bool, date: Dated, delivery: Delivered, is_forwarded: Bool }
type Mailbox = List<Drawn> where 2 <= it.size <= 4

fn Drawn.stored(self) -> mbox.Message {
  gains = kp(if @is_retuned { 2 } else { 1 })
  Sent { gains, date: @date.header, delivery: @delivery.time, is_forwarded: @is_forwarded }.stored()
}

test "forwarding any of the mailbox's messages never clears a doubt" (mailbox: Mailbox) {
  var messages = mailbox.map(drawn => drawn.stored())
  if doubt_among(messages) is none { return }
  text = message_with("", [forwarded(messages[each(0..messages.size)].bytes.utf8_lossy())])
  received_at = time.parse(each(Delivered.all).time)
  messages.insert(each(0..=messages.size), mbox.Message { bytes: copy text.bytes, received_at })
  expect doubt_among(messages) is not none
}
