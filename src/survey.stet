// Sorts a mailbox's dumps into each drive's latest, the superseded and the unreadable.
import extra/mbox
import ./dump { Damage, Gain, Name }
import ./mail { Attachment, Origin }

pub data Reading { origin: Origin, gains: List<Gain> }

// A superseded dump's gains aren't kept, so nothing can compare them.
pub type Drive { pub readonly latest: Reading, pub readonly superseded: List<Origin> = [] }
  // No superseded dump has a later date than the one that's compared.
  claim every other in @superseded { is_at_least_as_new(@latest.origin, other) }

pub data Unreadable { origin: Origin, damage: Damage, apparent_serial: Name? }

pub type Survey {
  pub readonly drives: Map<Name, Drive> = Map(),
  pub readonly unreadable: List<Unreadable> = [],
  pub readonly warnings: List<mail.Warning> = [],
  pub readonly message_count: Int = 0,
}

spec fn is_at_least_as_new(a: Origin, b: Origin) -> Bool {
  b_time = b.message.date.moment() else return true
  a.message.date.moment() is some(a_time) and a_time >= b_time
}

// A dump with no date is older than any that has one.
pub fn is_older(a: Origin, b: Origin) -> Bool {
  match (a.message.date.moment(), b.message.date.moment()) {
    (_, none) => false
    (none, some(_)) => true
    (some(a_time), some(b_time)) => a_time < b_time
  }
}

// Neither dump is lost, and if their dates tie, the one that's added wins.
spec fn is_after_adding(after: Drive, before: Drive, added: Reading) -> Bool {
  if is_at_least_as_new(added.origin, before.latest.origin) {
    after.latest == added and after.superseded == before.superseded + [before.latest.origin]
  } else {
    after.latest == before.latest and after.superseded == before.superseded + [added.origin]
  }
}

fn Drive.add(edit self, take reading: Reading) {
  claim is_after_adding(self, old self, old reading)

  older = if is_older(reading.origin, @latest.origin) {
    reading
  } else {
    replace(edit @latest, reading)
  }

  @superseded.push(older.origin)
}

pub fn Survey.new() -> Survey { Survey {} }

// Messages have to be added in the mailbox's order, which numbers them and breaks ties.
pub fn Survey.add_message(edit self, stored: mbox.Message) {
  if stored.is_folder_data() { return }
  @message_count += 1
  contents = mail.read(stored, @message_count)
  for attachment in contents.dumps { @add_dump(attachment) }
  @warnings.extend(contents.warnings)
}

fn Survey.add_dump(edit self, attachment: Attachment) {
  // A dump that's truncated or fails its checksum is listed, and changes no drive.
  claim if not dump.is_intact(attachment.bytes) {
    identical(@drives, old @drives)
      and @unreadable.size == old @unreadable.size + 1
      and @unreadable[..old @unreadable.size] == old @unreadable
      and @unreadable[old @unreadable.size].origin == attachment.origin
  }

  origin = attachment.origin
  decoded = dump.decode(attachment.bytes) catch damage {
    @unreadable.push(Unreadable {
      origin,
      damage,
      apparent_serial: dump.apparent_serial(attachment.bytes),
    })

    return
  }

  @add_reading(decoded.serial, Reading { origin, gains: decoded.gains })
}

fn Survey.add_reading(edit self, serial: Name, take reading: Reading) {
  claim @drives.get(serial) is some(after) and match (old @drives).get(serial) {
    some(before) => is_after_adding(after, before, old reading)
    none => after.latest == old reading and after.superseded.is_empty()
  }

  claim every other: Name {
    other == serial or @drives.get(other) == (old @drives).get(other)
  }

  if edit @drives.get(serial) is some(drive) {
    drive.add(reading)
  } else {
    @drives[serial] = Drive { latest: reading }
  }
}
