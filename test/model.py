#!/usr/bin/env python3
"""Compares the whole report of $PROGRAM with a model's, on generated mailboxes.

The model follows README.md and NOTES.md, and shares nothing with the program: Python's own library
writes the mail, and the values are Fractions.
"""
import binascii
import bz2
import gzip
import io
import lzma
import mailbox
import os
import random
import re
import struct
import subprocess
import zipfile
import zlib
from collections import namedtuple
from datetime import datetime, timedelta, timezone
from decimal import Decimal, getcontext
from email.encoders import encode_base64
from email.mime.base import MIMEBase
from email.mime.message import MIMEMessage
from email.mime.multipart import MIMEMultipart
from email.mime.text import MIMEText
from email.utils import format_datetime
from fractions import Fraction

getcontext().prec = 200  # A difference has at most 101 digits before the point, or 99 after.

Value = namedtuple("Value", "signed m n raw")
# `owner` is a serial number or "profile NAME". `rule` is a Value, or text such as "nearest 0.1".
Line = namedtuple("Line", "owner gain rule")
Sender = namedtuple("Sender", "number title technician delivery date date_text")
Dump = namedtuple("Dump", "serial gains damage sender file_name")
Missed = namedtuple("Missed", "reason sender")

UNDATED = datetime.min.replace(tzinfo=timezone.utc)
NOT_A_DUMP, TRUNCATED = "it doesn't begin as a dump does", "it's truncated"
BAD_CHECKSUM, EXTRA_BYTES = "it fails its checksum", "it has bytes after its checksum"
UNKNOWN_VERSION = "its format version isn't known"
UNREAD_DUMP = "it has a dump that isn't attached in a way that can be read"
TIE, NO_DATE, FAST_CLOCK = "the dates tie", "it has no date", "the date above is later than its delivery"


def exact(value):
    return Fraction(value.raw, 2**value.n)


def exact_gains(dump):
    return {name: exact(value) for name, value in dump.gains.items()}


def decimal(fraction):
    return f"{Decimal(fraction.numerator) / fraction.denominator:f}"


def format_name(value):
    return f"{'Q' if value.signed else 'UQ'}{value.m}.{value.n}"


def raw_range(signed, width):
    return (-(2 ** (width - 1)), 2 ** (width - 1) - 1) if signed else (0, 2**width - 1)


def random_value(rng):
    signed, width = rng.randint(0, 1), rng.choice([64, 64, 32, 16, rng.randint(1, 64)])
    m = rng.choice([signed, width, rng.randint(signed, width)])
    low, high = raw_range(signed, width)
    return Value(signed, m, width - m, rng.choice([low, high, 0, rng.randint(low, high)]))


def similar_value(rng, value):
    """Returns a value in a random format, which is usually equal or within one bit."""
    for _ in range(5):
        other = random_value(rng)
        raw = (value.raw << other.n >> value.n) + rng.choice([0, 0, 0, 1, -1])
        low, high = raw_range(other.signed, other.m + other.n)
        if low <= raw <= high:
            return other._replace(raw=raw)
    return rng.choice([value, other])


def record(name, v):
    return bytes([len(name)]) + name.encode() + struct.pack(">BBBQ", v.signed, v.m, v.n, v.raw % 2**64)


# Any of these at a payload's end breaks the layout, though the checksum is right.
BAD_RECORDS = {
    "it ends in the middle of a record": record("x", Value(1, 8, 8, 0))[:-1],
    "it has an invalid serial number or gain name": record("x y", Value(1, 8, 8, 0)),
    "a gain has an invalid Q format": record("x", Value(1, 33, 32, 0)),
    "a gain is outside the range of its Q format": record("x", Value(1, 8, 8, 0x8000)),
    "it has two gains with the same name": record("x", Value(1, 8, 8, 0)) * 2,
}
DAMAGES = [NOT_A_DUMP, TRUNCATED, BAD_CHECKSUM, EXTRA_BYTES, UNKNOWN_VERSION, *BAD_RECORDS]


def encode(rng, serial, gains, damage):
    payload = bytes([len(serial)]) + serial.encode() + b"".join(record(*gain) for gain in gains.items())
    payload += BAD_RECORDS.get(damage, b"")
    covered = b"\x89QDP" + struct.pack(">BI", 1 + (damage == UNKNOWN_VERSION), len(payload)) + payload
    checksum = zlib.crc32(covered) ^ (damage == BAD_CHECKSUM) << rng.randrange(32)
    whole = covered + struct.pack(">I", checksum) + b"\0" * (damage == EXTRA_BYTES)
    if damage == NOT_A_DUMP:
        return b"\x89QDQ" + whole[4:]
    return whole[: rng.randrange(len(whole))] if damage == TRUNCATED else whole


def numeral_near(rng, value):
    """Returns a decimal that's often on an edge of what would allow the value, or just beside one."""
    edge = exact(value) + Fraction(rng.choice([0, 0, 1, -1, 1, -1, 2, -2]), 2 ** (value.n + 1))
    last_place = 100 - len(str(int(abs(edge)) + 1))
    number = edge + Fraction(rng.choice([0, 0, 1, -1]), 10 ** rng.choice([last_place, rng.randint(0, last_place)]))
    text = decimal(rng.choice([number] * 20 + [Fraction(0), Fraction(10**100 - 1), Fraction(1 - 10**100)]))
    if rng.random() < 0.2 and len(text) < 90 and text[0] != "-":
        return f"+0{text}{'0' if '.' in text else '.0'}"
    return text


def random_rule(rng, value):
    ends = sorted([numeral_near(rng, value), numeral_near(rng, value)], key=Fraction)
    return rng.choice([value, value, f"nearest {rng.choice(ends)}", f"within {ends[0]}..{ends[1]}"])


def random_reference(rng, drives):
    """Returns the lines that give gains, in the file's order, and the profile that each drive uses."""
    lines, uses, profiles = [], {}, []
    for serial, gains in drives.items():
        shared = [Line(f"profile {serial}", name, random_rule(rng, v)) for name, v in gains.items() if rng.random() < 0.9]
        if shared and rng.random() < 0.6:
            lines += shared
            profiles.append(serial)
        if profiles and rng.random() < 0.5:
            uses[serial] = rng.choice([profiles[-1], rng.choice(profiles)])
        share = 0.3 if serial in uses else 0.9
        lines += [Line(serial, name, random_rule(rng, v)) for name, v in gains.items() if rng.random() < share]
    rng.shuffle(lines)
    return lines, uses


def write_reference(rng, lines, uses):
    texts = []
    for owner, name, rule in lines:
        if isinstance(rule, Value):
            rule = f"{format_name(rule)} {rng.choice([decimal(exact(rule)), hex(rule.raw % 2 ** (rule.m + rule.n))])}"
        texts.append(f"{owner} {name} {rule}\n")
    for serial, profile in uses.items():
        texts.insert(rng.randint(0, len(texts)), f"{serial} uses {profile}\n")
    with open("reference", "w") as file:
        file.writelines(texts)


def written_out(lines, uses):
    """Returns the lines that apply to each drive, by gain and in the file's order."""
    own, reference = {(line.owner, line.gain) for line in lines}, {}
    users = {}
    for serial, profile in uses.items():
        users.setdefault(f"profile {profile}", []).append(serial)
    for line in lines:
        if " " not in line.owner:
            reference.setdefault(line.owner, {})[line.gain] = line
        for serial in users.get(line.owner, []):
            if (serial, line.gain) not in own:
                reference.setdefault(serial, {})[line.gain] = line
    return reference


def uuencoded(data, name):
    lines = (binascii.b2a_uu(data[at : at + 45], backtick=True).decode() for at in range(0, len(data), 45))
    return f"begin 644 {name}\n{''.join(lines)}`\nend\n"


def text_part(rng, text, name=None):
    part = MIMEBase("text", "plain", **({"name": name} if name else {}))
    part["Content-Transfer-Encoding"] = rng.choice(["7bit", "7-bit", "8-bit", "quoted-printable"])
    part.set_payload(text)
    return part


def file_part(rng, data, name, content_type="application/octet-stream"):
    part = MIMEBase(*content_type.split("/"), **({"name": name} if name else {}))
    encoding = rng.choice(["base64", "base64", "quoted-printable", "x-uuencode"]) if name else "base64"
    if encoding == "base64":
        part.set_payload(data)
        encode_base64(part)
        if rng.random() < 0.2:
            part.set_payload(part.get_payload().replace("=", ""))
        return part
    if encoding == "quoted-printable":
        text = "=\n".join("".join(f"={b:02X}" for b in data[at : at + 25]) for at in range(0, len(data), 25))
    else:
        text = uuencoded(data, name)
    part.set_payload(text)
    part["Content-Transfer-Encoding"] = encoding
    return part


class Pipe(io.BytesIO):
    """A zip that's written to this has each entry's size after its bytes."""

    def seek(self, *_):
        raise OSError


def zipped(rng, entries):
    out = rng.choice([io.BytesIO, Pipe])()
    with zipfile.ZipFile(out, "w") as archive:
        for name, data in entries:
            archive.writestr(zipfile.ZipInfo(name), data, rng.choice([zipfile.ZIP_STORED, zipfile.ZIP_DEFLATED]))
    return out.getvalue()


def random_entries(rng):
    """Returns entries that have a document's marks in their names or bytes, but don't make a zip one."""
    names = ["a.bin", "report/[Content_Types].xml", "[Content_Types].xml.bak", "mimetypes.txt", "report/mimetype"]
    entries = [(name, rng.choice([b"packed", b"[Content_Types].xml"])) for name in rng.sample(names, rng.randint(1, 2))]
    if rng.random() < 0.6:
        entries.insert(rng.randint(0, len(entries)), ("report.docx", random_document(rng)))
    return entries


def random_document(rng, *more):
    entries = [*random_entries(rng), *more]
    if rng.random() < 0.3:
        return zipped(rng, [("mimetype", b"application/vnd.oasis.opendocument.text"), *entries])
    entries.insert(rng.randint(0, len(entries)), ("[Content_Types].xml", b"<Types/>"))
    return zipped(rng, entries)


def random_archive(rng):
    plain = zipped(rng, random_entries(rng))
    document = random_document(rng, (rng.choice(["a.qdump", "A.QDUMP"]), b"packed"))
    return rng.choice([plain, plain, plain[: rng.randint(4, len(plain))], document, rng.choice(OTHER_ARCHIVES)])


OTHER_ARCHIVES = [gzip.compress(b"packed", mtime=0), lzma.compress(b"packed")]
OTHER_ARCHIVES += [bz2.compress(b"packed", level) for level in (1, 9)]


def other_file(rng):
    """Returns a name and bytes that aren't a dump or an archive, though most are packed as an archive is."""
    return rng.choice([
        ("photo.png", b"\x89PNG\r\n\x1a\n"),
        (rng.choice(["notes.docx", "notes.odt"]), random_document(rng)),
        ("image001.emz", gzip.compress(b"a logo", mtime=0)),
    ])


def random_time(rng):
    """Returns one of a few times, so that they often tie, or are about 24 hours apart."""
    year = rng.choice([2027] * 20 + [1971, 9998])
    offset = timedelta(hours=rng.choice([0, 6, 24, 24, 30]), seconds=rng.choice([0, 0, 1]))
    return datetime(year, 1, 4, tzinfo=timezone.utc) + offset


def add_date(rng, message, delivery):
    """Returns the date that counts, and how it's shown."""
    date, kind = random_time(rng), rng.choice(["stated"] * 5 + ["zoneless", "unusable", "missing"])
    if kind == "stated":
        message["Date"] = format_datetime(date.astimezone(timezone(timedelta(hours=rng.randint(-11, 12)))))
        return date, f"{date:%F %T} UTC"
    if kind == "zoneless":
        message["Date"] = f"{date:%d %b %Y %T}" + rng.choice(["", " IST"])
        return date, f"{date:%F %T} UTC (assumed, as the message has no known time zone)"
    if kind == "unusable":
        message["Date"] = "after lunch"
    if delivery:
        return delivery, f"{delivery:%F %T} UTC (of delivery, as the message has no usable date)"
    return UNDATED, "(unknown)"


class Mail:
    """Makes messages, and keeps in order the dumps and the warnings that they should give."""

    def __init__(self, rng, drives, trouble):
        self.rng, self.drives, self.serials, self.trouble = rng, drives, list(drives), trouble
        self.dumps, self.missed, self.sent = [], [], []

    def new_message(self, number, delivery):
        dump_count, missed_count = len(self.dumps), len(self.missed)
        message = self.message(number, delivery)
        self.sent.append((message, self.dumps[dump_count:], self.missed[missed_count:]))
        return message

    def forward_earlier(self, number, delivery):
        """Returns a message that only forwards one of the mailbox's own."""
        message, dumps, missed = self.rng.choice(self.sent)

        def as_forwarded(item):
            title = re.sub(r"^\d+( \(forwarded\))?", f"{number} (forwarded)", item.sender.title)
            sender = item.sender._replace(number=number, title=title, delivery=delivery)
            if "of delivery" in sender.date_text:
                sender = sender._replace(date=UNDATED, date_text="(unknown)")
            return item._replace(sender=sender)

        self.dumps += map(as_forwarded, dumps)
        self.missed += map(as_forwarded, missed)
        return MIMEMultipart(_subparts=[MIMEMessage(message)])

    def message(self, number, delivery, is_forwarded=False):
        rng, message = self.rng, MIMEMultipart()
        title, technician, tag = f"{number}" + " (forwarded)" * is_forwarded, "(unknown)", rng.getrandbits(32)
        if rng.random() < 0.9:
            message["From"] = technician = f"Technician {tag} <t{tag}@example.com>"
        if rng.random() < 0.5:
            message["Subject"] = f"Förderband {tag}"
            message["Message-ID"] = f"<{tag}@example.com>"
            title += f' "Förderband {tag}" <{tag}@example.com>'
        sender = Sender(number, title, technician, delivery, *add_date(rng, message, None if is_forwarded else delivery))
        message.attach(MIMEText("From the site, with thanks.\n"))
        for index in range(rng.randint(0, 2)):
            message.attach(self.part(sender, index))
        if rng.random() < self.trouble / 2:
            message.attach(self.unopened_part(sender))
        return message

    def part(self, sender, index):
        rng = self.rng
        kind = rng.choice(["dump"] * 12 + ["attached", "eml", "nested", "other", "log", "apple"])
        if kind == "attached":
            return MIMEMessage(self.message(sender.number, sender.delivery, is_forwarded=True))
        if kind == "eml":
            data = self.message(sender.number, sender.delivery, is_forwarded=True).as_bytes()
            name = rng.choice(["old.eml", "Fwd", "Fwd a.qdump"])
            content_type = "application/octet-stream" if name == "old.eml" else "message/rfc822"
            return file_part(rng, data, name, content_type)
        if kind == "apple":
            part = self.dump_part(sender, index)
            notes = file_part(rng, b"\0\5\x16\7" + rng.randbytes(60), part.get_filename(), "application/applefile")
            return MIMEMultipart("appledouble", _subparts=[notes, part])
        if kind == "nested":
            parts = [self.part(sender, index) for _ in range(rng.randint(1, 2))]
            return MIMEMultipart(rng.choice(["mixed", "related", "alternative"]), _subparts=parts)
        if kind == "log":
            return text_part(rng, "From: the drive\nkp = 1.5\n", rng.choice(["log.txt", None]))
        if kind == "other":
            name, start = other_file(rng)
            return file_part(rng, start + rng.randbytes(60), name, rng.choice(["image/png", "application/octet-stream"]))
        return self.dump_part(sender, index)

    def dump_part(self, sender, index):
        rng, serial = self.rng, self.rng.choice(self.serials)
        shuffled = rng.sample(list(self.drives[serial].items()), len(self.drives[serial]))
        gains = {n: similar_value(rng, v) for n, v in shuffled if rng.random() < 0.95}
        damage = rng.choice([TRUNCATED, BAD_CHECKSUM, *DAMAGES]) if rng.random() < self.trouble else None
        data = encode(rng, serial, gains, damage)
        has_magic = data.startswith(b"\x89QDP")
        name = rng.choice([f"{index}.qdump", f"{index}.QDUMP"] + [f"{index}.bin", None] * bool(data))
        shows_serial = has_magic and len(data) >= 10 + len(serial)
        self.dumps.append(Dump(serial if shows_serial else None, gains, damage, sender, name or "(unnamed)"))
        return file_part(rng, data, name, rng.choice(["application/octet-stream", "text/plain"]))

    def unopened_part(self, sender):
        if self.rng.random() < 0.3:
            self.missed.append(Missed(UNREAD_DUMP, sender))
            # A From line in a forwarded message counts for its carrier too, which src/mail.tests covers.
            run_in = ["Cut ofFrom - Mon Jan  4 10:00 2027\nTo: Bo"] * ("(forwarded)" not in sender.title)
            before = self.rng.choice(["-----Original Message-----\nFrom: Ann", *run_in])
            data = encode(self.rng, self.serials[0], {}, None)
            return text_part(self.rng, f"{before}\n\n{uuencoded(data, 'a.qdump')}")
        if self.rng.random() < 0.5:
            name = self.rng.choice(["dumps.zi_", "dumps.zip.txt", "dumps", None])
            self.missed.append(Missed(f"the archive {name or '(unnamed)'} wasn't opened", sender))
            content_type = self.rng.choice(["application/octet-stream", "text/plain"])
            return file_part(self.rng, random_archive(self.rng), name, content_type)
        name, content_type, reason = self.rng.choice([
            ("dumps.zip", "application/octet-stream", "the archive dumps.zip wasn't opened"),
            (None, "application/zip", "the archive (unnamed) wasn't opened"),
            (None, "application/pkcs7-mime", "its S/MIME or PGP content wasn't opened"),
        ])
        self.missed.append(Missed(reason, sender))
        return file_part(self.rng, b"packed", name, content_type)


# Hours ahead of UTC. A zone that's missing or unknown is UTC, and IST has several meanings.
ZONES = {"": 0, "UTC": 0, "GMT": 0, "EST": -5, "PDT": -7, "CET": 1, "JST": 9, "IST": 0, "XYZT": 0, "+0000": 0, "-0330": -3.5}


def from_line(rng, delivery):
    if not delivery:
        return "From t@example.com"
    sender = rng.choice(["t@example.com", "t@example.com ", "-", "MAILER-DAEMON", "may", "t at example.com"])
    zone = rng.choice(list(ZONES))
    local = delivery + timedelta(hours=ZONES[zone])
    clock = "%T" if local.second else rng.choice(["%T", "%R"])
    form = rng.choice([f"%a %b %e {clock} {zone} %Y", f"%a %b %d {clock} %Y {zone}", f"%a, %-d %b %Y {clock} {zone}"])
    return f"From {sender} {local.strftime(form.replace('  ', ' ').strip())}"


def write_mailbox(rng, mail, message_count):
    open("mail", "w").close()
    box = mailbox.mbox("mail")
    if rng.random() < 0.2:
        box.add("Subject: DON'T DELETE THIS MESSAGE -- FOLDER INTERNAL DATA\nX-IMAP: 1 2\n\nData.\n")
    for number in range(1, message_count + 1):
        delivery = random_time(rng) if rng.random() < 0.8 else None
        is_resent = mail.sent and rng.random() < 0.2
        message = mail.forward_earlier(number, delivery) if is_resent else mail.new_message(number, delivery)
        message.set_unixfrom(from_line(rng, delivery))
        box.add(message)
    box.close()
    if rng.random() < 0.2:
        with open("mail", "rb") as file:
            contents = file.read()
        with open("mail", "wb") as file:
            file.write(contents.replace(b"\n", b"\r\n"))


def sender_lines(sender):
    return [f"  message     {sender.title}", f"  technician  {sender.technician}", f"  date        {sender.date_text}"]


def origin_lines(dump):
    return [f"  file        {dump.file_name}", *sender_lines(dump.sender)]


def judge(value, rule):
    """Returns whether the rule allows the value, and the number that a difference is from."""
    if isinstance(rule, Value):
        return exact(value) == exact(rule), exact(rule)
    keyword, operand = rule.split()
    ends = [Fraction(end) for end in operand.split("..")]
    nearer = min(ends, key=lambda end: abs(exact(value) - end))
    if keyword == "within":
        return ends[0] <= exact(value) <= ends[1], nearer
    is_close = abs(exact(value) - nearer) <= Fraction(1, 2**value.n) / 2
    return is_close and (value.raw != 0 or nearer == 0), nearer


def shown(side):
    return f"{decimal(exact(side))} ({format_name(side)})" if isinstance(side, Value) else side or "(missing)"


def deviation_entries(gains, expected):
    for name in {**gains, **expected}:
        value, line = gains.get(name), expected.get(name)
        source = f", from {line.owner}" if line and " " in line.owner else ""
        lines = [f"  gain {name}", f"    dump        {shown(value)}", f"    reference   {shown(line and line.rule)}{source}"]
        if value and line:
            is_allowed, target = judge(value, line.rule)
            if is_allowed:
                continue
            lines.append(f"    difference  {'+' * (exact(value) > target)}{decimal(exact(value) - target)}")
        yield lines


def in_listed_order(own):
    """A drive's dumps are listed by message, and within one as each is found to be superseded."""

    def superseded_at(at):
        date = own[at].sender.date
        if any(other.sender.date > date for other in own[:at]):
            return at
        return next((later for later in range(at + 1, len(own)) if own[later].sender.date >= date), len(own))

    return [own[at] for at in sorted(range(len(own)), key=lambda at: (own[at].sender.number, superseded_at(at)))]


def reasons_to_doubt(compared, other, comes_after):
    applies = {
        TIE: other.date == compared.date,
        NO_DATE: other.date == UNDATED and comes_after,
        FAST_CLOCK: compared.delivery
        and other.delivery
        and compared.date - compared.delivery > timedelta(hours=24)
        and other.delivery > compared.delivery,
    }
    return [reason for reason in applies if applies[reason]]


def doubt_warnings(own, latest):
    """Yields a warning for each of a drive's dumps that casts doubt, in the mailbox's order."""
    is_same = [exact_gains(dump) == exact_gains(latest) for dump in own]
    copies = [at for at, dump in enumerate(own) if is_same[at] and dump.sender.date == latest.sender.date]
    for at, dump in enumerate(own):
        reasons = [reason for copy in copies for reason in reasons_to_doubt(own[copy].sender, dump.sender, at > copy)]
        if reasons and not is_same[at]:
            first = min(reasons, key=[TIE, NO_DATE, FAST_CLOCK].index)
            yield f"  warning     may not be the latest, see {dump.file_name} in message {dump.sender.number} ({first})"


def expected_outcome(reference, dumps, missed, message_count, only=None):
    """`only` is the value of --drive."""
    if only:
        reference = {serial: lines for serial, lines in reference.items() if serial == only}
        dumps = [dump for dump in dumps if dump.damage or dump.serial == only]
    readable, damaged = {}, {}
    for dump in dumps:
        (damaged if dump.damage else readable).setdefault(dump.serial, []).append(dump)

    compared, superseded, matching, in_doubt = [], [], 0, 0
    for serial, own in sorted(readable.items()):
        latest = sorted(own, key=lambda dump: dump.sender.date)[-1]
        found, verdict = [], "not in the reference"
        if serial in reference:
            found = list(deviation_entries(latest.gains, reference[serial]))
            matching += not found
            verdict = f"{len(found)} deviation{'s' * (len(found) > 1)}" if found else "matches the reference"
        lines = [f"Drive {serial}: {verdict}", *origin_lines(latest)]
        suspects = [dump.sender for dump in damaged.get(serial, [])]
        not_older = sorted((other.date, other.number) for other in suspects if other.date >= latest.sender.date)
        if not_older:
            lines.append(f"  warning     may be out of date, see the unreadable dump in message {not_older[-1][1]}")
        last_doubt = list(doubt_warnings(own, latest))[-1:]
        in_doubt += len(last_doubt)
        lines += last_doubt
        compared.append(sum(found, lines))
        for dump in in_listed_order(own):
            if dump is not latest:
                tie = " (the dates tie)" * (dump.sender.date == latest.sender.date)
                heading = f"Superseded: drive {serial}, by message {latest.sender.number}{tie}"
                superseded.append([heading, *origin_lines(dump)])

    silent = [[f"Drive {serial}: no readable dump"] for serial in sorted(reference.keys() - readable)]
    if only and not reference and not readable:
        silent = [[f"Drive {only}: no readable dump, and not in the reference"]]
    unreadable = [
        [f"Unreadable: {dump.damage}", *[f"  drive       {dump.serial} (unverified)"] * bool(dump.serial), *origin_lines(dump)]
        for dump in dumps
        if dump.damage
    ]
    warnings = [[f"Dumps may have been missed: {item.reason}", *sender_lines(item.sender)] for item in missed]
    drive_count = 1 if only else len(reference.keys() | readable)
    summary = [
        "Summary",
        f"  messages    {message_count}",
        f"  drives      {matching} of {drive_count} matching the reference",
        f"  dumps       {len(compared)} latest, {len(superseded)} superseded, {len(unreadable)} unreadable",
    ]
    entries = compared + silent + superseded + unreadable + warnings + [summary]
    exit_code = 0 if matching == drive_count and not unreadable and not missed and not in_doubt else 1
    return exit_code, "\n\n".join("\n".join(entry) for entry in entries) + "\n"


def expect_run(seed, options, exit_code, report):
    """Returns what the program printed."""
    run = subprocess.run([os.environ["PROGRAM"], "mail", "reference", *options], capture_output=True, encoding="utf-8")
    for got, wanted in zip(run.stdout.splitlines(), report.splitlines()):
        assert got == wanted, f"seed {seed} {options}: got {got!r}, but expected {wanted!r}"
    assert (run.returncode, run.stdout, run.stderr) == (exit_code, report, ""), f"seed {seed} {options}: {run.stderr}"
    return run.stdout


def entries_of(serial, report):
    return [entry for entry in report.split("\n\n") if entry.startswith((f"Drive {serial}: ", f"Superseded: drive {serial}, "))]


def check(seed, drive_count, gain_count, message_count, trouble):
    """`trouble` is the share of dumps that are damaged. Returns the full outcome, and some with --drive."""
    rng = random.Random(seed)
    drives = {f"D{d}": {f"g{g}": random_value(rng) for g in range(gain_count)} for d in range(drive_count)}
    lines, uses = random_reference(rng, drives)
    write_reference(rng, lines, uses)
    reference = written_out(lines, uses)
    mail = Mail(rng, drives, trouble)
    write_mailbox(rng, mail, message_count)

    full = expected_outcome(reference, mail.dumps, mail.missed, message_count)
    full_report = expect_run(seed, [], *full)
    by_drive = []
    for serial in rng.sample(list(drives), min(drive_count, 3)) + [rng.choice(["d0", "D", "D00"])]:
        by_drive.append(expected_outcome(reference, mail.dumps, mail.missed, message_count, serial))
        report = expect_run(seed, ["--drive", serial], *by_drive[-1])
        entries = entries_of(serial, full_report)
        assert not entries or entries_of(serial, report) == entries, f"seed {seed}: {serial}'s entries differ"
    return full, by_drive


results = [
    check(seed, drive_count=1 + seed % 3, gain_count=1 + seed % 4, message_count=seed % 11, trouble=seed % 5 / 10)
    for seed in range(600)
]
check("a large fleet", drive_count=2_000, gain_count=20, message_count=10_000, trouble=0.15)

# The small mailboxes have to reach every kind of line, or the comparison shows less than it seems to.
outcomes = [full for full, _ in results]
assert any(exit_code == 0 and "Superseded" in report for exit_code, report in outcomes)
assert any(exit_code == 0 and f"({TIE})" in report for exit_code, report in outcomes)
for phrase in DAMAGES + [
    "(forwarded)", "(assumed", "(of delivery", "date        (unknown)", "(the dates tie)", "(unnamed)", "(missing)",
    "may be out of date", "may have been missed", "not in the reference", "no readable dump", "9998-",
    f"({NO_DATE})", f"({FAST_CLOCK})", "may not be the latest, see (unnamed)", UNREAD_DUMP,
    "reference   nearest +0", "reference   within -", "), from profile", "9" * 100,
]:
    assert any(phrase in report for _, report in outcomes), f"no report has {phrase!r}"

# So do the reports on one drive, and some have to pass where the full report doesn't.
assert any(full[0] == 1 and exit_code == 0 for full, by_drive in results for exit_code, _ in by_drive)
for phrase in [
    "deviation", "Superseded", "may not be the latest", "may be out of date", "may have been missed", "(unverified)",
    ": not in the reference", "no readable dump\n", "no readable dump, and not in the reference",
]:
    assert any(phrase in report for _, by_drive in results for _, report in by_drive), f"no --drive has {phrase!r}"
