import ./samples { dump_of, dump_part, file_part, forwarded, kp, message_with, q }

// Each message has a Date header, or none if that's empty, and one dump.
fn survey_of(messages: [(Text, List<u8>)]) -> Survey {
  var survey = Survey.new()
  for (date, bytes) in messages {
    text = message_with(if date.is_empty() { "" } else { "Date: {date}\n" }, [
      file_part("a.qdump", bytes),
    ])
    survey.add_message(mbox.Message { bytes: copy text.bytes })
  }

  survey
}

// Returns the number of the message whose dump is compared.
fn latest_of(dates: [Text]) -> Int {
  survey_of(dates.map(date => (date, dump_of("A", kp(0))))).drives["A"]
    .latest().origin.message.number
}

test "the date decides, and not the mailbox's order" {
  expect latest_of(["5 Jan 2027 09:00 GMT", "6 Jan 2027 09:00 GMT", "4 Jan 2027 09:00 GMT"]) == 2
  expect latest_of(["1 Jan 9999 00:00 GMT", "6 Jan 2027 09:00 GMT"]) == 1
}

test "dates are compared across time zones" {
  expect latest_of(["5 Jan 2027 20:00 -0800", "6 Jan 2027 09:00 +0900"]) == 1
}

test "the later message wins a tie" {
  expect latest_of(["5 Jan 2027 10:00 +0100", "5 Jan 2027 09:00 GMT"]) == 2
  expect latest_of(["", ""]) == 2
}

test "an undated dump loses to any dated one" {
  expect latest_of(["", "1 Jan 1960 00:00 GMT", ""]) == 2
}

test "the folder's own data isn't counted as a message" {
  var survey = Survey.new()
  header = "Subject: DON'T DELETE THIS MESSAGE -- FOLDER INTERNAL DATA\nX-IMAP: 1 2\n\n"
  survey.add_message(mbox.Message { bytes: copy header.bytes })
  expect survey.message_count == 0
}

test "a message with a dump or a warning is never taken for folder data" {
  var survey = Survey.new()
  name = each("a.qdump", "a.zip")
  text = message_with("X-IMAP: 1 2\n", [file_part(name, "damaged")])
  survey.add_message(mbox.Message { bytes: copy text.bytes })
  expect survey.message_count == 1 and survey.unreadable.size + survey.warnings.size == 1
}

test "one message's dumps are listed in the order in which they were superseded" {
  parts = [(5, "first"), (4, "older"), (6, "latest")].map(((day, name)) => {
    forwarded(message_with("Date: {day} Jan 2027 09:00 GMT\n", [dump_part(name, "A", kp(0))]))
  })

  var survey = Survey.new()
  survey.add_message(mbox.Message { bytes: copy message_with("", parts).bytes })
  expect survey.drives["A"].superseded().map(origin => origin.file_name else "")
    == ["older.qdump", "first.qdump"]
}

type Serial = a | b
type Day = Int where 0 <= it <= 3  // 0 stands for no date.
type Mailed { serial: Serial, day: Day, is_cut: Bool }

test "each dump is the latest, superseded or unreadable, as a model says" (mailed: List<Mailed>) {
  var messages = List<(Text, List<u8>)>()
  for index, item in mailed {
    var bytes = dump_of(item.serial.name, [("kp", q(32, 0, index))])
    if item.is_cut { bytes.truncate(bytes.size - 1) }
    messages.push((if item.day == 0 { "" } else { "{item.day} Jan 2027 09:00 GMT" }, bytes))
  }

  survey = survey_of(messages)
  indexes = List.filled_by(mailed.size, index => index)
  expect survey.unreadable.map(item => item.origin.message.number - 1)
    == indexes.filter(i => mailed[i].is_cut)
  for serial in Serial.all {
    own = indexes.filter(i => mailed[i].serial == serial and not mailed[i].is_cut)
    expect survey.drives.has(serial.name) == not own.is_empty()
    latest = own.max_by(i => (mailed[i].day, i)) else continue
    drive = survey.drives[serial.name]
    expect drive.latest().origin.message.number - 1 == latest
    expect drive.latest().gains() == [Gain { name: "kp", value: q(32, 0, latest) }]
    expect drive.readings.map(reading => reading.gains()[0].value) == own.map(i => q(32, 0, i))
    expect drive.superseded().map(origin => origin.message.number - 1)
      == own.filter(i => i != latest)
  }
}
