# dumpcheck

Field technicians tune motor drives, and mail in a parameter dump from each one. dumpcheck tells the controls engineer which drives don't have the gains that they should. It finds the dumps in a mailbox, takes each drive's latest, and compares every gain with a reference file. The comparison is exact, whatever fixed-point formats the two sides use.

## Running it
Build the program, and give it a mailbox in mbox format and a reference file. From this folder, these commands check the example:

    stet build
    tmp/main example/mail.mbox example/reference.txt

They print this report, and the exit code is 1 because some of it needs attention:

    Drive AX-1001: 1 deviation
      file        infeed.qdump
      message     2 "Infeed retuned" <b1@example.com>
      technician  Bo Madsen <bo@example.com>
      date        2027-01-05 15:40:00 UTC
      gain speed.kp
        dump        1.75 (Q8.8)
        reference   within 1.4..1.6, from profile conveyor
        difference  +0.15

    Drive AX-1002: matches the reference
      file        outfeed.qdump
      message     1 "Conveyor, first pass" <a1@example.com>
      technician  Ann Lee <ann@example.com>
      date        2027-01-04 09:15:00 UTC

    Drive AX-1003: no readable dump

    Superseded: drive AX-1001, by message 2
      file        infeed.qdump
      message     1 "Conveyor, first pass" <a1@example.com>
      technician  Ann Lee <ann@example.com>
      date        2027-01-04 09:15:00 UTC

    Unreadable: it's truncated
      drive       AX-1003 (unverified)
      file        lift.qdump
      message     2 "Infeed retuned" <b1@example.com>
      technician  Bo Madsen <bo@example.com>
      date        2027-01-05 15:40:00 UTC

    Summary
      messages    2
      drives      1 of 3 matching the reference
      dumps       2 latest, 1 superseded, 1 unreadable

AX-1001's latest dump has a gain outside its range, and AX-1002 is as it should be. AX-1003 couldn't be checked, because its only dump was cut off.

## The reference file
You write the reference as a text file that says which gains each drive should have. A drive's line has its serial number, a gain's name, a format and a value, which the gain has to equal exactly. Lines can be in any order, and `#` begins a comment. Serial numbers and gain names match exactly, and case matters.

    AX-1001  speed.kp  Q16.16  1.5
    AX-1001  speed.ki  Q1.15   0x0CCD  # as near to 0.1 as Q1.15 gets

A value is a decimal, or the format's own bits in hexadecimal. A decimal that the format can't hold exactly, such as 0.1, is refused and never rounded. A gain that only the dump or only the reference has is a deviation, whatever its line says.

### Q formats
`Qm.n` is two's complement, with m integer bits that include the sign, and n fraction bits. `UQm.n` is unsigned. A format has 1 to 64 bits in all, so the widest include Q1.63, Q64.0, UQ0.64 and UQ64.0. A value is its raw integer divided by 2^n.

### Design values and ranges
`nearest` and `within` can stand wherever a format and a value can. They take decimals of up to 100 digits each, which needn't fit any format, and not hexadecimal.

    AX-1001  speed.ki  nearest  0.1
    AX-1001  speed.kp  within   1.4..1.6

- `nearest X` matches a value at most half a step from X, where a step is 2^-n in the dumped gain's own format. Both sides of a tie match, and a gain that saturated far from X doesn't. Zero matches only if X is zero, since it switches the term off.
- `within LOW..HIGH` matches from LOW to HIGH, including both. They may be equal.

A deviation's difference is the dumped value minus X, or minus the range's nearer end.

**`nearest` is loose in a coarse format, where `within` is safer.** The dump chooses the format, so `nearest 0.6` matches 1 in Q8.0, and `nearest 0.1` matches 0.125 in Q5.3. A range is the same in every format.

### Profiles
Like drives can share their gains as a profile. A five-word line that begins with `profile` gives a gain of the named profile. `SERIAL uses NAME` puts a drive in the reference, with that profile's gains.

    profile conveyor speed.kp   within  1.4..1.6
    profile conveyor speed.ki   nearest 0.1
    profile conveyor current.kp Q16.16  12.25
    AX-1 uses conveyor
    AX-1 speed.kp nearest 1.7

A drive's own line replaces the profile's for that gain, or adds a gain, for that drive alone. A deviation names the profile if its line applied. Profiles are named like drives, and case matters. A profile isn't a drive, even if they share a name, and it may go unused.

### Refusals
A reference is refused, with its file and line and exit code 2, if a line is invalid, even in an unused profile. So is one with a second line for a drive's or a profile's gain, even with the same value, a second `uses` line for a drive, or a `uses` line whose profile has no lines. The message names the first line that's invalid or repeats an earlier one, or failing that, the first whose profile is unknown.

## Reading the report
The report has an entry for each drive, with its deviations and the message and technician that its dump came from. Then it lists the older dumps as superseded, the damaged ones as unreadable, and any mail in which "Dumps may have been missed", such as mail with an archive. A drive that has no readable dump, or that isn't in the reference, needs attention too.

| Exit code | Meaning |
|-|-|
| 0 | Every drive in the report matches the reference, none is in doubt, and nothing was unreadable or may have been missed. |
| 1 | Something in the report needs attention. |
| 2 | The arguments, the mailbox or the reference can't be used. |
| 3 | The report couldn't be written. |

### When a dump may not be the latest
The dump that's compared is the latest by date, and the last in the mailbox of those that tie. If a superseded dump has different gains and may really be newer, the drive is in doubt. The exit code is 1, and its entry names the last such dump:

      warning     may not be the latest, see before.qdump in message 1 (the dates tie)

| Reason | Meaning | To clear it |
|-|-|-|
| the dates tie | The two have the same date, or neither has one. | Have a fresh dump sent. |
| it has no date | The other dump has no date, and comes later in the mailbox. | Have a fresh dump sent. |
| the date above is later than its delivery | The compared dump is dated more than 24 hours after its delivery, and the other was delivered later. | Remove the message with the wrong clock, and every copy of its dump. Until then, they supersede any fresh dump with an earlier date. |

A *copy* is a dump with the compared dump's drive, date and gains, as when its message is forwarded as an attachment. A dump casts doubt if it would on the compared dump or on any copy, so forwarding never clears a doubt.

A delivery time is the one on the mailbox's From line, such as `Mon Jan  4 10:00:05 UTC 2027` or `Mon, 4 Jan 2027 10:00 +0100`, and the last reason needs one for both dumps. Gains are the same if their names and exact values are, in any order and any Q formats, so mail that's merely sent twice casts no doubt. The reference plays no part. One bit casts doubt even if both dumps would match, and equal values cast none even if only one of their formats would match a `nearest`.

### One drive
    tmp/main example/mail.mbox example/reference.txt --drive AX-1002

With `--drive`, before or after the files, the report and the exit code speak of that drive alone. Its entry and its superseded dumps are as in the full report, and messages keep their numbers. Other drives' entries and readable dumps are left out, and don't affect the exit code. The summary counts all the messages, one drive, and the dumps that are listed.

**Every unreadable dump is still listed, and so is all mail that may hide a dump.** Either gives exit code 1 until its message is removed, since it may be this drive's latest dump. That holds even if a dump seems to name another drive, because the damage may be in its serial number. So the run above exits with 1, though AX-1002 matches.

If the reference lacks that exact serial number and it has no readable dump, the exit code is 1 and its entry is:

    Drive ax-1002: no readable dump, and not in the reference

`--drive` is refused with exit code 2 if it's given twice, or if its value is missing or isn't 1 to 255 visible ASCII characters other than `#`. The whole reference is still checked.

## What's proved, and what's only tested
**Finding the dumps in the mail is only tested.** So is reading each one's technician, date and delivery time, and warning that dumps may have been missed. The proofs start from what was found, so they don't show that exit code 0 rests on a drive's real latest dump.

From there on, these things are proved for every run that finishes:
- **Gains are compared exactly.** Nothing is rounded, in any format. A drive's deviations are just the gains that their line doesn't allow, or that one side lacks.
- **The reference means what it says.** Once it's split into lines, each value is read exactly, and each drive gets its own line for a gain, or else its profile's. It's refused just in the cases above.
- **Only a valid dump is compared.** Every other dump is listed as unreadable. A valid one decodes to just what it holds, and re-encodes to the same bytes. No bytes can crash or hang the decoder, unless memory runs out.
- **The latest dump by date is the one that's compared.** The drive is in doubt just in the cases above, and more dumps can't clear a doubt unless one has a later date.
- **Nothing that was found is left out.** The report has an entry for every drive, dump and warning, with all of a drive's deviations. `--drive` leaves out only other drives and their valid dumps, and doesn't change its own drive's entry.
- **The exit code follows the findings.** When a mailbox is checked, it's 0 or 1 as in the table above. `--drive` never passes a serial number that the reference lacks.

Besides the mail, these things are only tested:
- The words of the report are tested, including which values, names and dates an entry shows. So are the order of its entries, that it has no extra ones, and the summary's counts.
- It's tested that forwarding gives a dump no later date, and that the checksum is zlib's.
- Splitting the reference into lines and skipping its comments are tested, as is the reason that's given for a bad line or an unreadable dump.
- Reading the command line is tested, as are exit codes 2 and 3.

`stet prove --list-claims` gives the exact claims, and `stet test --scripts` runs the tests. Each module's tests are beside it in src/, and src/end_to_end/ has whole reports by subject. test/model.py compares the program with an independent model, on generated mailboxes of up to 10,000 messages.

## Limits
- A clock that's slow, or at most 24 hours fast, is believed. So is a faster one if the delivery times are missing or equal, as they may be after an export. A time zone that's unknown is read as UTC. The wrong dump may then be compared, with no warning.
- An old dump that's attached again becomes the latest, as in an ordinary Forward. It keeps its date only if its whole message is forwarded as an attachment.
- Mail in which nothing can be seen to be a dump passes silently, so an older dump is compared and the exit code can be 0. NOTES.md lists the cases.
- Mail that's run together or pasted is known by a simple rule. These dumps aren't a message's own, so they aren't compared or listed, and the message gets "Dumps may have been missed":
  - One that follows a mailbox From line that begins mid-line. That's `From`, a one-word sender and a time, which end the line. A From line that has another form, or comes after only `>` marks and spaces, counts just if the header below it has the message's own MIME boundary. Ordinary text that ends a line like `Out of office: From Monday January 4, 2027 9:00 AM` is taken for a From line too, so a dump after it has to be sent again.
  - One that's uuencoded in text after a line that begins `From:`, in the same part. So a technician who uuencodes a fresh dump below a quoted header has to send it again, as an attachment.

  The rule misses pasted mail that has no `From:` line, as when a mail program translates it, and pasted MIME mail that has the sender's own boundary and no From line. Such a dump is taken as the sender's, and can supersede a newer one with no warning.
- Each readable dump's bytes stay in memory until the report is made. The rest of the mail doesn't, but a Content-Length that's too large can make the rest of the mailbox load at once.
- A reference that's cut short is believed if what's left is valid. An empty reference with an empty mailbox gives exit code 0.

## The dump format
A part of a message is a dump if it begins with the four bytes below, or if its name ends in `.qdump`. NOTES.md says how a damaged or mislaid one is known. Numbers are big-endian.

| Bytes | Field |
|-|-|
| 4 | 89 51 44 50, in hexadecimal |
| 1 | The version, which is 1 |
| 4 | The size of the next two fields together |
| a name | The serial number |
| the rest | A record for each gain |
| 4 | The CRC-32, as in zlib, of all the bytes before it |

A record is the gain's name, a byte that's 1 if it's signed and 0 if not, a byte for m, a byte for n, and the raw integer in 8 bytes, sign-extended if it's signed. A name is a byte for its length and then 1 to 255 visible ASCII characters other than `#`. No two records have the same name. A dump that breaks this layout in any way, or has bytes after its end, is unreadable even if its checksum is right.

Three slips in a part's encoding are read as they're meant, and the part is then judged like any other. Base64 may lack its final padding, an `=` that begins no escape in quoted-printable stands for itself, and `7-bit` and `8-bit` mean `7bit` and `8bit`. An attachment with any other damaged or unknown encoding gives "Dumps may have been missed".
