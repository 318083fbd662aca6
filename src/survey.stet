// Sorts a mailbox's dumps into each drive's latest, the superseded and the unreadable.
import extra/mbox
import ./dump { Damage, Dump, Gain, Name }
import ./mail { Attachment, Origin }

// A valid dump. It's kept as bytes, which take about a quarter of the memory that its gains would.
pub type Reading { pub readonly origin: Origin, pub readonly bytes: List<u8> }
  claim contents_of(@bytes) is not none

pub fn Reading.gains(self) -> List<Gain> {
  claim contents_of(@bytes) is some(valid) and result == valid.gains
  claim result.all_distinct(gain => gain.name)
  claim never panics
  claim terminates

  valid = contents_of(@bytes) else panic("only a valid dump is kept")
  valid.gains
}

// Every dump is kept, since any of them may cast doubt on one that's still to come.
pub type Drive {
  pub readonly readings: List<Reading>,  // in the mailbox's order
  pub readonly latest_at: Size = 0,
} where latest_at < readings.size
  // No superseded dump has a later date than the one that's compared.
  claim is_latest(@readings, @latest_at)

pub fn Drive.latest(self) -> read Reading { @readings[@latest_at] }

// Returns the origins of all the other dumps, by message. Those of one message are in the order in
// which they were superseded, which the loop works out by taking the readings in turn again.
pub fn Drive.superseded(self) -> List<Origin> {
  claim is_permutation(result + [@latest().origin], @readings.map(reading => reading.origin))
  claim every at, reading in @readings { at == @latest_at or result.has(reading.origin) }

  var origins = List<Origin>(), latest_at: Size = 0
  for at in 1..@readings.size {
    invariant is_latest(@readings[..at], latest_at)
    invariant is_permutation(
      origins + [@readings[latest_at].origin],
      @readings[..at].map(reading => reading.origin),
    )
    invariant every other in 0..at { other == latest_at or origins.has(@readings[other].origin) }

    older_at = if is_older(@readings[at].origin, @readings[latest_at].origin) {
      at
    } else {
      replace(edit latest_at, at)
    }

    origins.push(@readings[older_at].origin)
  }

  origins.sort_by(origin => origin.message.number)
  origins
}

pub data Unreadable { origin: Origin, damage: Damage, apparent_serial: Name? }

pub type Survey {
  pub readonly drives: Map<Name, Drive> = Map(),
  pub readonly unreadable: List<Unreadable> = [],
  pub readonly warnings: List<mail.Warning> = [],
  pub readonly message_count: Int = 0,
  pub readonly messages: ProofOnly<List<mbox.Message>> = proof_only([]),
  pub readonly attachments: ProofOnly<List<Attachment>> = proof_only([]),  // every dump, in order
}
  // The unreadable dumps are just those that aren't valid, whatever is wrong with them.
  claim @unreadable.map(item => item.origin) == invalid_origins(@attachments)

  // Each drive has all the valid dumps with its serial number, and no others.
  claim every serial: Name {
    match @drives.get(serial) {
      some(drive) => drive.readings == readings_for(serial, @attachments)
      none => readings_for(serial, @attachments).is_empty()
    }
  }

// What the bytes hold, or none if they aren't a valid dump.
pub fn contents_of(bytes: [u8]) -> Dump? {
  claim every valid: Dump { (result == valid) == dump.is_encoding_of(bytes, valid) }
  claim never panics
  claim terminates

  dump.decode(bytes) catch _ { return none }
}

spec fn invalid_origins(attachments: [Attachment]) -> [Origin] {
  attachments.filter(item => contents_of(item.bytes) is none).map(item => item.origin)
}

spec fn reading_for(serial: Name, attachment: Attachment) -> [Reading] {
  found = contents_of(attachment.bytes) else return []
  if found.serial == serial {
    [Reading { origin: attachment.origin, bytes: attachment.bytes }]
  } else {
    []
  }
}

pub spec fn readings_for(serial: Name, attachments: [Attachment]) -> [Reading] {
  attachments.flat_map(attachment => reading_for(serial, attachment))
}

// No reading is newer than the one at `at`, and none that comes after it is as new.
pub spec fn is_latest(readings: [Reading], at: Int) -> Bool {
  0 <= at < readings.size and every index, other in readings {
    if index <= at {
      is_at_least_as_new(readings[at].origin, other.origin)
    } else {
      not is_at_least_as_new(other.origin, readings[at].origin)
    }
  }
}

spec fn is_at_least_as_new(a: Origin, b: Origin) -> Bool {
  b_time = b.message.date.moment() else return true
  a.message.date.moment() is some(a_time) and a_time >= b_time
}

// A dump with no date is older than any that has one.
pub fn is_older(a: Origin, b: Origin) -> Bool {
  match (a.message.date.moment(), b.message.date.moment()) {
    (_, none) => false
    (none, some(_)) => true
    (some(a_time), some(b_time)) => a_time < b_time
  }
}

// If their dates tie, the dump that's added wins.
fn Drive.add(edit self, take reading: Reading) {
  claim @readings == old @readings + [old reading]

  is_newest = not is_older(reading.origin, @latest().origin)
  @readings.push(reading)
  if is_newest { @latest_at = @readings.size - 1 }
}

pub fn Survey.new() -> Survey { Survey {} }

// Messages have to be added in the mailbox's order, which numbers them and breaks ties.
pub fn Survey.add_message(edit self, stored: mbox.Message) {
  claim @messages == old @messages + [stored]
  claim @attachments == old @attachments + mail.read(stored, old @message_count + 1).dumps
  claim @warnings == old @warnings + mail.read(stored, old @message_count + 1).warnings

  // No two messages' dumps or warnings share a number.
  claim @message_count == old @message_count + 1
    or (stored.is_folder_data()
      and @message_count == old @message_count
      and @attachments == old @attachments
      and @warnings == old @warnings)

  @messages = proof_only(@messages + [stored])
  contents = mail.read(stored, @message_count + 1)

  // A sender can write the header that marks folder data, so that alone mustn't hide a dump.
  if stored.is_folder_data() and contents.dumps.is_empty() and contents.warnings.is_empty() {
    return
  }

  @message_count += 1
  for attachment in contents.dumps { @add_dump(attachment) }

  @warnings.extend(contents.warnings)
}

fn Survey.add_dump(edit self, attachment: Attachment) {
  claim @attachments == old @attachments + [attachment]

  // A dump that's truncated or fails its checksum is listed, and changes no drive.
  claim if not dump.is_intact(attachment.bytes) {
    identical(@drives, old @drives)
      and @unreadable.size == old @unreadable.size + 1
      and @unreadable[..old @unreadable.size] == old @unreadable
      and @unreadable[old @unreadable.size].origin == attachment.origin
  }

  @attachments = proof_only(@attachments + [attachment])
  origin = attachment.origin
  decoded = dump.decode(attachment.bytes) catch damage {
    @unreadable.push(Unreadable {
      origin,
      damage,
      apparent_serial: dump.apparent_serial(attachment.bytes),
    })

    return
  }

  add_reading(edit @drives, decoded.serial, Reading { origin, bytes: attachment.bytes })
}

fn add_reading(edit drives: Map<Name, Drive>, serial: Name, take reading: Reading) {
  claim drives.get(serial) is some(after) and match (old drives).get(serial) {
    some(before) => after.readings == before.readings + [old reading]
    none => after.readings == [old reading]
  }

  claim every other: Name {
    other == serial or drives.get(other) == (old drives).get(other)
  }

  if edit drives.get(serial) is some(drive) {
    drive.add(reading)
  } else {
    drives[serial] = Drive { readings: [reading] }
  }
}

pub proof fn is_kept(found: Survey, attachment: Attachment) {
  require found.attachments.has(attachment)
  claim match contents_of(attachment.bytes) {
    some(valid) => found.drives.get(valid.serial) is some(drive)
      and drive.readings.any(reading => reading.origin == attachment.origin)
    none => found.unreadable.any(item => item.origin == attachment.origin)
  }

  if contents_of(attachment.bytes) is some(valid) {
    prove readings_for(valid.serial, found.attachments)
      .has(Reading { origin: attachment.origin, bytes: attachment.bytes })
  } else {
    prove invalid_origins(found.attachments).has(attachment.origin)
  }
}
