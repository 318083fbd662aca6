# dumpcheck

Checks the parameter dumps that technicians mail in from motor drives. It compares every gain in each drive's latest dump with a reference, exactly, whatever their Q formats. The reference can give a value, a design value or a range, and like drives can share a profile. It reports the deviations with their message and technician, and lists the superseded and the unreadable dumps.

    stet build
    tmp/main example/mail.mbox example/reference.txt

The first argument is an mbox file, and the second is the reference, here [example/reference.txt](example/reference.txt). That run prints [example/report.txt](example/report.txt), which begins:

    Drive AX-1001: 1 deviation
      file        infeed.qdump
      message     2 "Infeed retuned" <b1@example.com>
      technician  Bo Madsen <bo@example.com>
      date        2027-01-05 15:40:00 UTC
      gain speed.kp
        dump        1.75 (Q8.8)
        reference   within 1.4..1.6, from profile conveyor
        difference  +0.15

| Exit code | Meaning |
|-|-|
| 0 | Every drive in the report matches the reference, none is in doubt, and nothing was unreadable or may have been missed |
| 1 | Something in the report needs attention |
| 2 | The arguments, the mailbox or the reference can't be used |
| 3 | The report couldn't be written |

## One drive
    tmp/main example/mail.mbox example/reference.txt --drive AX-1002

With `--drive`, before or after the files, the report and the exit code speak of that drive alone. Its entry and its superseded dumps are as in the full report, and messages keep their numbers. Other drives' entries and readable dumps are left out, and don't affect the exit code. The summary counts all the messages, one drive, and the dumps that are listed.

**Every unreadable dump is still listed, and so is all mail that may hide a dump.** Either gives exit code 1 until its message is removed, since it may be this drive's latest dump. That holds even if a dump seems to name another drive, because the damage may be in its serial number. So the run above exits with 1, though AX-1002 matches.

The serial number matches exactly, and case matters. If the reference lacks it and it has no readable dump, the exit code is 1 and its entry is:

    Drive ax-1002: no readable dump, and not in the reference

`--drive` is refused with exit code 2 if it's given twice, or if its value is missing or isn't 1 to 255 visible ASCII characters other than `#`. The whole reference is still checked.

## When a dump may not be the latest
The dump that's compared is the latest by date, and the last in the mailbox of those that tie. If a superseded dump has different gains and may really be newer, the drive is in doubt. The exit code is 1, and its entry names the last such dump:

      warning     may not be the latest, see before.qdump in message 1 (the dates tie)

| Reason | Meaning | To clear it |
|-|-|-|
| the dates tie | The two have the same date, or neither has one | Have a fresh dump sent |
| it has no date | The other dump has no date, and comes later in the mailbox | Have a fresh dump sent |
| the date above is later than its delivery | The compared dump is dated more than 24 hours after its delivery, and the other was delivered later | Remove the message with the wrong clock, and every copy of its dump. Until then, they supersede any fresh dump with an earlier date |

A *copy* is a dump with the compared dump's drive, date and gains, as when its message is forwarded as an attachment. A dump casts doubt if it would on the compared dump or on any copy, so forwarding never clears a doubt.

A delivery time is the one on the mailbox's From line, such as `Mon Jan  4 10:00:05 UTC 2027` or `Mon, 4 Jan 2027 10:00 +0100`, and the last reason needs one for both dumps. Gains are the same if their names and exact values are, in any order and any Q formats, so mail that's merely sent twice casts no doubt. The reference plays no part. One bit casts doubt even if both dumps would match, and equal values cast none even if only one of their formats would match a `nearest`.

## Limits
- A clock that's slow, or at most 24 hours fast, is believed. So is a faster one if the delivery times are missing or equal, as they may be after an export. A time zone that's unknown is read as UTC. The wrong dump may then be compared, with no warning.
- An old dump that's attached again becomes the latest, as in an ordinary Forward. It keeps its date only if its whole message is forwarded as an attachment.
- Mail in which nothing can be seen to be a dump passes silently, so an older dump is compared and the exit code can be 0. NOTES.md lists the cases. A dump with extra bytes after it is unreadable.
- Mail that's run together or pasted is known by a simple rule. These dumps aren't a message's own, so they aren't compared or listed, and the message gets "Dumps may have been missed":
  - One that follows a mailbox From line that begins mid-line. That's `From`, a one-word sender and a time, which end the line. A From line that has another form, or comes after only `>` marks and spaces, counts just if the header below it has the message's own MIME boundary. Ordinary text that ends a line like `Out of office: From Monday January 4, 2027 9:00 AM` is taken for a From line too, so a dump after it has to be sent again.
  - One that's uuencoded in text after a line that begins `From:`, in the same part. So a technician who uuencodes a fresh dump below a quoted header has to send it again, as an attachment.

  The rule misses pasted mail that has no `From:` line, as when a mail program translates it, and pasted MIME mail that has the sender's own boundary and no From line. Such a dump is taken as the sender's, and can supersede a newer one with no warning.
- Each readable dump's bytes stay in memory until the report is made. The rest of the mail doesn't, but a Content-Length that's too large can make the rest of the mailbox load at once.
- A reference that's cut short is believed if what's left is valid. An empty reference with an empty mailbox gives exit code 0.

## Q formats
`Qm.n` is two's complement, with m integer bits that include the sign, and n fraction bits. `UQm.n` is unsigned. A format has 1 to 64 bits in all, so the widest include Q1.63, Q64.0, UQ0.64 and UQ64.0. A value is its raw integer divided by 2^n.

## The reference file
A drive's line has its serial number, a gain's name, a format and a value, which the gain has to equal exactly. Lines can be in any order, and `#` begins a comment.

    AX-1001  speed.kp  Q16.16  1.5
    AX-1001  speed.ki  Q1.15   0x0CCD  # as near to 0.1 as Q1.15 gets

A value is a decimal, or the format's own bits in hexadecimal. A decimal that the format can't hold exactly, such as 0.1, is refused and never rounded.

### Design values and ranges
These can stand wherever a format and a value can. They take decimals of up to 100 digits each, which needn't fit any format, and not hexadecimal.

    AX-1001  speed.ki  nearest  0.1
    AX-1001  speed.kp  within   1.4..1.6

- `nearest X` matches a value at most half a step from X, where a step is 2^-n in the dumped gain's own format. Both sides of a tie match, and a gain that saturated far from X doesn't. Zero matches only if X is zero, since it switches the term off.
- `within LOW..HIGH` matches from LOW to HIGH, including both. They may be equal.

A deviation's difference is the dumped value minus X, or minus the range's nearer end.

**`nearest` is loose in a coarse format, where `within` is safer.** The dump chooses the format, so `nearest 0.6` matches 1 in Q8.0, and `nearest 0.1` matches 0.125 in Q5.3. A range is the same in every format.

### Profiles
A five-word line that begins with `profile` gives a gain of the named profile. `SERIAL uses NAME` puts a drive in the reference, with that profile's gains.

    profile conveyor speed.kp   within  1.4..1.6
    profile conveyor speed.ki   nearest 0.1
    profile conveyor current.kp Q16.16  12.25
    AX-1 uses conveyor
    AX-1 speed.kp nearest 1.7

A drive's own line replaces the profile's for that gain, or adds a gain, for that drive alone. A deviation names the profile if its line applied. Profiles are named like drives, and case matters. A profile isn't a drive, even if they share a name, and it may go unused.

### Refusals
A reference is refused, with its file and line and exit code 2, if a line is invalid, even in an unused profile. So is one with a second line for a drive's or a profile's gain, a second `uses` line for a drive, or a `uses` line whose profile has no lines. The message names the first line that's invalid or repeats an earlier one, or failing that, the first whose profile is unknown.

## Dumps
A part of a message is a dump if it begins with the four bytes below, or if its name ends in `.qdump`. NOTES.md says how a damaged or mislaid one is known. Numbers are big-endian.

| Bytes | Field |
|-|-|
| 4 | 89 51 44 50, in hexadecimal |
| 1 | The version, which is 1 |
| 4 | The size of the next two fields together |
| a name | The serial number |
| the rest | A record for each gain |
| 4 | The CRC-32, as in zlib, of all the bytes before it |

A record is the gain's name, a byte that's 1 if it's signed and 0 if not, a byte for m, a byte for n, and the raw integer in 8 bytes, sign-extended if it's signed. A name is a byte for its length and then 1 to 255 visible ASCII characters other than `#`. No two records have the same name.

Three slips in a part's encoding are read as they're meant, and the part is then judged like any other. Base64 may lack its final padding, an `=` that begins no escape in quoted-printable stands for itself, and `7-bit` and `8-bit` mean `7bit` and `8bit`. An attachment with any other damaged or unknown encoding gives "Dumps may have been missed".

## What's proved
**Values**
- Two values compare as their true rational values do, in every pair of formats.
- Given a dump's gains and its drive's reference values, the deviations that are found are just the gains that their line doesn't allow, or that one side lacks. A gain that equals its reference is never among them.
- A format and a value allow just that value. `nearest` and `within` allow just the values that are described above, with nothing rounded, in every format and for every decimal.
- `nearest X` never lets a term be switched off, switched on or reversed. Nor does it match a value if that value's format has one that's closer to X.
- A format's name, a decimal or a 0x word is read as exactly what it spells. No value that its format can hold is refused, and nor is a design value or range whose decimals have up to 100 digits and are in order.
- A value, a difference or a format is turned into text exactly.

**The reference,** once it's split into lines
- Its drives are just those with a line of their own or a `uses` line. For each gain, a drive has its own line, or else its profile's, and no other. So a profile gives the deviations that its lines would if they were written out, and one drive's own lines never affect another.
- It's refused just when a line is invalid, repeats an earlier one or uses an unknown profile, and the line that's named is the one described above.

**Dumps**
- Bytes decode just when they're a valid dump, and then give the serial number and gains that they hold. No bytes can crash or hang the decoder.
- Whenever a dump decodes, re-encoding its records gives the original bytes.
- A valid dump that's cut off anywhere is refused as truncated.

**A whole mailbox**

These rules and those for `--drive` start from what was found in the mail. Finding the messages and their dumps, reading their technicians and dates, and warning that "Dumps may have been missed" are only tested. So it isn't proved that exit code 0 rests on a drive's real latest dump.
- Every message that's found is taken once, in order. Its dumps have its number, which no other message's have.
- The unreadable dumps are just those that aren't valid, whether they're truncated, fail their checksum or break the layout. None of them is compared.
- Each valid dump goes to its own drive, and keeps the message, technician and date that were found for it. The latest by date, or the last of those that tie, is compared with that drive's reference values. Each of the others is superseded.
- A drive is in doubt just when a superseded dump has different gains and one of the three reasons applies, to the compared dump or to a copy. The same gains never cast doubt, and one bit is a difference in any format. The last such dump in the mailbox is the one that's chosen, with its first reason.
- More dumps never clear a doubt, wherever they're filed, unless one has a later date than the compared dump. That forwarding gives a dump no later date is only tested.
- The full report has an entry for every drive, every superseded or unreadable dump and every warning of missed dumps. A drive's entry has all its deviations, and a line for any doubt. What the entries say is only tested.
- When the command succeeds in checking a mailbox, it prints just its report. Without `--drive`, it exits with 0 if all of these hold, and otherwise with 1:
  - Every dump is valid, and there's no warning of missed dumps.
  - The reference has just the drives that sent a dump.
  - Each drive's latest dump matches the reference, and no drive is in doubt.
- The exit code is never 0 while a drive in the report has a deviating dump that ties for its latest date, or that has no date and is its last in the mailbox. The exception is a value that misses a `nearest` in its own format, but would match in another.

**With `--drive`**
- No other drive is compared, or listed as having no dump.
- If the drive has an entry in the full report, it has the same one here, and all its superseded dumps are listed in the same words. If it's in neither the reference nor a valid dump, it still gets an entry.
- Every unreadable dump and every warning of missed dumps has an entry.
- The command exits with 0 just when every dump is valid, there's no warning of missed dumps, and the drive is in the reference, has a latest dump that matches it, and isn't in doubt. So a serial number that the reference lacks never passes.

Decoding a dump and comparing two Q values can't crash or hang, unless memory runs out. The other rules speak only of runs that finish.

## What's only tested
- Splitting the mailbox into messages, finding the dumps in them, warning of mail that may hide one, and reading each message's date, delivery time and technician. A dump that isn't found is outside every proof above.
- Splitting the reference file into lines, skipping every blank line or comment, and the reason that's given for a bad one.
- That the checksum is zlib's, the reason that's given for other unreadable dumps, and the drive that such a dump seems to name.
- The words within each entry of the report, including whether it says "matches the reference", which file name, technician, date, values and profile it shows, and the words and place of the line for a doubt. So are the order of the entries and of a drive's deviations, the summary's counts, and the remarks on a superseded dump's tie or on a drive that may be out of date.
- That a report has no entries besides those above and the summary. For example, `--drive` prints none of another drive's superseded dumps.
- Reading the command line, and exit codes 2 and 3.

test/model.py checks the whole report against an independent model, on mailboxes of up to 10,000 messages. They have every kind of date, of delivery time, of doubt and of damage, forwarded and nested mail, three transfer encodings, renamed and unnamed dumps, pasted mail, slips in an encoding, and archives under any name, with documents inside. Their references have profiles, and decimals of up to 100 digits on and beside the edges of what's allowed. Each mailbox is also checked with `--drive`, for up to three of its drives and a mistyped one. src/mail.tests has examples of malformed mail, and draws dumps that are mislaid in a message, pasted or damaged at any byte, messages that are cut off at any byte, and parts with each slip in their encoding.
