#!/usr/bin/env python3
"""Compares the whole report of $PROGRAM with a model's, on generated mailboxes.

The model follows README.md and NOTES.md, and shares nothing with the program: Python's own library
writes the mail, and the values are Fractions.
"""
import mailbox
import os
import random
import struct
import subprocess
import zlib
from collections import namedtuple
from datetime import datetime, timedelta, timezone
from decimal import Decimal, getcontext
from email.mime.application import MIMEApplication
from email.mime.multipart import MIMEMultipart
from email.mime.text import MIMEText
from email.utils import format_datetime
from fractions import Fraction

getcontext().prec = 100  # A value has at most 20 digits before the point, and 64 after.

Value = namedtuple("Value", "signed m n raw")
Dump = namedtuple("Dump", "serial gains damage number date file_name")


def exact(value):
    return Fraction(value.raw, 2**value.n)


def decimal(fraction):
    return f"{Decimal(fraction.numerator) / fraction.denominator:f}"


def format_name(value):
    return f"{'Q' if value.signed else 'UQ'}{value.m}.{value.n}"


def raw_range(signed, width):
    return (-(2 ** (width - 1)), 2 ** (width - 1) - 1) if signed else (0, 2**width - 1)


def random_value(rng):
    signed, width = rng.randint(0, 1), rng.choice([64, 64, 32, 16, rng.randint(1, 64)])
    m = rng.choice([signed, width, rng.randint(signed, width)])
    low, high = raw_range(signed, width)
    return Value(signed, m, width - m, rng.choice([low, high, 0, rng.randint(low, high)]))


def similar_value(rng, value):
    """Returns a value in a random format, which is usually equal or within one bit."""
    for _ in range(5):
        other = random_value(rng)
        raw = (value.raw << other.n >> value.n) + rng.choice([0, 0, 0, 1, -1])
        low, high = raw_range(other.signed, other.m + other.n)
        if low <= raw <= high:
            return other._replace(raw=raw)
    return rng.choice([value, other])


def encode(dump):
    payload = bytearray([len(dump.serial)]) + dump.serial.encode()
    for name, v in dump.gains.items():
        payload += bytes([len(name)]) + name.encode()
        payload += struct.pack(">BBBQ", v.signed, v.m, v.n, v.raw % 2**64)
    covered = b"\x89QDP\x01" + struct.pack(">I", len(payload)) + payload
    checksum = zlib.crc32(covered) ^ (dump.damage == "it fails its checksum")
    whole = covered + struct.pack(">I", checksum)
    return whole[:-3] if dump.damage == "it's truncated" else whole


def write_reference(rng, reference):
    with open("reference", "w") as file:
        for serial, gains in reference.items():
            for name, v in gains.items():
                text = rng.choice([decimal(exact(v)), hex(v.raw % 2 ** (v.m + v.n))])
                file.write(f"{serial} {name} {format_name(v)} {text}\n")


def write_mailbox(rng, drives, message_count):
    """Returns the dumps that it attached."""
    open("mail", "w").close()
    box, dumps, serials = mailbox.mbox("mail"), [], list(drives)
    for number in range(1, message_count + 1):
        date = datetime(2027, 1, 4, tzinfo=timezone.utc) + timedelta(hours=rng.randrange(12))
        message = MIMEMultipart()
        message["From"] = f"Technician {number} <t{number}@example.com>"
        message["Date"] = format_datetime(date.astimezone(timezone(timedelta(hours=rng.randint(-11, 12)))))
        message.attach(MIMEText("From the site, with thanks.\n"))
        for index in range(rng.randint(0, 2)):
            serial = rng.choice(serials)
            gains = {n: similar_value(rng, v) for n, v in drives[serial].items() if rng.random() < 0.95}
            damage = rng.choice([None] * 12 + ["it's truncated", "it fails its checksum"])
            dumps.append(Dump(serial, gains, damage, number, date, f"{index}.qdump"))
            message.attach(MIMEApplication(encode(dumps[-1]), name=dumps[-1].file_name))
        box.add(message)
    box.close()
    return dumps


def origin_lines(dump):
    return [
        f"  file        {dump.file_name}",
        f"  message     {dump.number}",
        f"  technician  Technician {dump.number} <t{dump.number}@example.com>",
        f"  date        {dump.date:%Y-%m-%d %H:%M:%S} UTC",
    ]


def deviation_entries(gains, expected):
    for name in {**gains, **expected}:
        a, b = gains.get(name), expected.get(name)
        if a and b and exact(a) == exact(b):
            continue
        shown = [f"{decimal(exact(v))} ({format_name(v)})" if v else "(missing)" for v in (a, b)]
        lines = [f"  gain {name}", f"    dump        {shown[0]}", f"    reference   {shown[1]}"]
        if a and b:
            lines.append(f"    difference  {'+' * (exact(a) > exact(b))}{decimal(exact(a) - exact(b))}")
        yield lines


def expected_outcome(reference, dumps, message_count):
    readable, damaged = {}, {}
    for dump in dumps:
        (damaged if dump.damage else readable).setdefault(dump.serial, []).append(dump)

    compared, superseded, matching = [], [], 0
    for serial, own in sorted(readable.items()):
        latest = sorted(own, key=lambda dump: dump.date)[-1]
        found, verdict = [], "not in the reference"
        if serial in reference:
            found = list(deviation_entries(latest.gains, reference[serial]))
            matching += not found
            verdict = f"{len(found)} deviation{'s' * (len(found) > 1)}" if found else "matches the reference"
        lines = [f"Drive {serial}: {verdict}", *origin_lines(latest)]
        doubts = sorted((d.date, d.number) for d in damaged.get(serial, []) if d.date >= latest.date)
        if doubts:
            lines.append(f"  warning     may be out of date, see the unreadable dump in message {doubts[-1][1]}")
        compared.append(sum(found, lines))
        for dump in own:
            if dump is not latest:
                tie = " (the dates tie)" * (dump.date == latest.date)
                superseded.append([f"Superseded: drive {serial}, by message {latest.number}{tie}", *origin_lines(dump)])

    silent = [[f"Drive {serial}: no readable dump"] for serial in sorted(reference.keys() - readable)]
    unreadable = [
        [f"Unreadable: {dump.damage}", f"  drive       {dump.serial} (unverified)", *origin_lines(dump)]
        for dump in dumps
        if dump.damage
    ]
    drive_count = len(reference.keys() | readable)
    summary = [
        "Summary",
        f"  messages    {message_count}",
        f"  drives      {matching} of {drive_count} matching the reference",
        f"  dumps       {len(compared)} latest, {len(superseded)} superseded, {len(unreadable)} unreadable",
    ]
    entries = compared + silent + superseded + unreadable + [summary]
    exit_code = 0 if matching == drive_count and not unreadable else 1
    return exit_code, "\n\n".join("\n".join(entry) for entry in entries) + "\n"


def check(seed, drive_count, gain_count, message_count):
    rng = random.Random(seed)
    drives = {f"D{d}": {f"g{g}": random_value(rng) for g in range(gain_count)} for d in range(drive_count)}
    reference = {}
    for serial, gains in drives.items():
        known = {name: value for name, value in gains.items() if rng.random() < 0.9}
        if known:
            reference[serial] = known
    write_reference(rng, reference)
    dumps = write_mailbox(rng, drives, message_count)

    exit_code, report = expected_outcome(reference, dumps, message_count)
    run = subprocess.run([os.environ["PROGRAM"], "mail", "reference"], capture_output=True, text=True)
    for got, wanted in zip(run.stdout.splitlines(), report.splitlines()):
        assert got == wanted, f"seed {seed}: got {got!r}, but expected {wanted!r}"
    assert (run.returncode, run.stdout, run.stderr) == (exit_code, report, ""), f"seed {seed}: {run.stderr}"


for seed in range(200):
    check(seed, drive_count=1 + seed % 3, gain_count=1 + seed % 4, message_count=seed % 11)
check("a large fleet", drive_count=2_000, gain_count=20, message_count=10_000)
