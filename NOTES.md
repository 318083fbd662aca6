# Notes

## Open questions about the spec
None.

## Rules that must always hold
With `--drive`, other drives' entries and readable dumps are left out, so rules 2, 4, 6, 7 and 9 don't ask for them to be reported.

1. Two gains compare by their true values. No bit is dropped or rounded, whatever their Q formats.
2. A gain that equals its reference is never reported as a deviation, and one that differs always is, unless its line says `nearest` or `within`.
3. Decoding a dump and re-encoding its records gives the original bytes.
4. Only a drive's latest dump, by its message's date, is ever compared with the reference. Its others are listed as superseded.
5. A dump that is truncated or fails its checksum is listed as unreadable, and is never compared.
6. No dump goes missing from the report, and each is shown with its own message and technician.
7. The exit code is never 0 while a superseded dump casts doubt on a drive.
8. A superseded dump with the same gains as the compared one never casts doubt, and a difference of one bit is enough, even at the widest formats.
9. `nearest` and `within` are decided on true values, with nothing rounded, even at the widest formats and the longest decimals. A value that they allow is never a deviation, and any other always is, however close.
10. A profile gives each drive just the deviations that it would have with the lines that apply written out for it. One drive's own lines never affect another.
11. A drive that has an entry in the full report has the same entry and the same superseded dumps with `--drive`. Without `--drive`, the report and the exit code speak of every drive.
12. `--drive` never exits with 0 for a serial number that the reference lacks, or while any dump is unreadable or any mail is listed as perhaps hiding one. Either may be that drive's latest dump.
13. Forwarding one of the mailbox's messages as an attachment never clears a doubt.
14. The slips in an encoding that README.md allows never hide a dump, an archive or encrypted mail.

## Other rules
- Of a drive's dumps that tie for the latest date, the last in the mailbox is compared. The others are listed as superseded, with a remark that the dates tie.
- A superseded dump casts doubt on its drive's compared dump if it holds different gains, and one of these reasons applies:
  1. `the dates tie`: the two have the same date, or neither has one.
  2. `it has no date`: the superseded dump's date is unknown, and it comes after the compared dump in the mailbox.
  3. `the date above is later than its delivery`: the compared dump's date is more than 24 hours after its delivery time, and the superseded dump's delivery time is later than the compared dump's.
- A superseded dump also casts doubt if it would on any copy of the compared dump. Dates are the same for a copy if they're the same moment, however each is known, or if both are unknown.
- A dump's delivery time is the one on the mailbox's From line, and a forwarded dump has that of the message that carries it. If either dump has none, reason 3 doesn't apply.
- A From line's time may be in any form that a Date header's may, so long as it has a time of day and ends the line. A zone's name means what it does there, and a missing or unknown one is UTC.
- A clock that's slow, or at most 24 hours fast, is believed.
- Two dumps hold the same gains if they have the same gain names with exactly equal values, whatever their order and Q formats. The reference and unreadable dumps play no part in a doubt. So one bit casts doubt even if both dumps would match, and equal values cast none even if only one of their formats would match a `nearest`.
- A drive in doubt gets one "may not be the latest" warning, even if it isn't in the reference. It names the last dump in the mailbox that casts doubt, with the first reason that applies to it on any copy. It follows the date and any "may be out of date" warning, and comes before the gains. It doesn't change the entry's first line or the summary.
- An unreadable dump supersedes nothing, since not even its serial number can be trusted. If it seems to name a drive, and isn't older than that drive's compared dump, the drive's entry warns that it "may be out of date".
- The layouts of the dump and the reference are those in README.md.
- Serial numbers and gain names match exactly, and their case matters.
- A format and a value demand exact equality. A gain that only the dump or only the reference has is a deviation, whatever its line says.
- `nearest X` matches a value at most half a step from X, where a step is 2^-n in the dumped gain's own format. Zero matches only if X is zero. `within LOW..HIGH` matches from LOW to HIGH, including both.
- Their decimals have up to 100 digits each. Spare zeros count as digits, and a sign and a point don't. A decimal after a format has no such limit.
- A drive's own line replaces its profile's for that gain, or adds a gain. A profile is never listed or counted as a drive.
- A line's number of words says what it is, so `profile`, `uses`, `nearest` and `within` can all be names. Four words are a drive's gain, five are a profile's, and three are a `uses` line.
- A deviation shows `nearest` or `within` with its decimals as written, and names the profile if its line applied. The difference is from X, or from the range's nearer end.
- The gains that a dump lacks come last, in the order of the lines that apply, whether those are the drive's or its profile's.
- A drive that isn't in the reference, or that has no readable dump, is listed and needs attention.
- The entry for an unknown `--drive` says "no readable dump, and not in the reference" even if an unreadable dump seems to name it, or a profile has its name.
- A second `--drive` is refused even with the same value. A serial number may begin with a dash, so the argument after `--drive` is always its value.
- A reference line ends at LF, CR LF or CR.
- A second reference line for the same drive and gain, or profile and gain, is an error, even with the same value. So is a second `uses` line for a drive, or one whose profile has no lines. An unused profile's lines are checked too.
- A refusal names the first line that's invalid or repeats an earlier one, or failing that, the first whose profile is unknown.
- The technician is the From header. Messages are numbered from 1 in the mailbox's order, leaving out a mail server's folder data, unless it has a dump or may hide one. One that's flagged as deleted counts for as long as it's in the file.
- A Date header with no known time zone is read as UTC. Without a usable one, the mailbox's delivery time is used. With neither, the dump is older than any dated one. The report says which applied.
- A dump in a message that's forwarded as an attachment has that message's own technician and date, so forwarding an old dump doesn't make it the latest.
- Archives and encrypted mail aren't opened, and nesting is followed for 100 levels. Such mail is listed under "Dumps may have been missed". So is an attachment whose transfer encoding is unknown or damaged, beyond the slips that README.md allows. So is malformed mail, even if it's forwarded, except for a piece of a split message that's inside a multipart and is forwarded unencoded, as message/rfc822.
- So is a message with a dump that isn't a part of its own, as in pasted mail, a saved message that isn't named .eml, or a message that has run into the one before it. Such a dump is known by its first six bytes, as they are or in Base64, quoted-printable or uuencode, and isn't compared.
- So is a message with a dump that looks attached but isn't its own, by the rule in README.md's Limits. That dump isn't compared or listed, even if it's damaged or in a message that's forwarded there. The rule applies to forwarded messages too. A From line counts even in the header, or in an earlier attachment that isn't encoded.
- So is a message that has a dump of its own and two different From or Date headers. Its dump is shown with the first of each. A forwarded message with two senders or dates gets no warning.
- Archives and encrypted files are known by their names' endings or content types, which src/mail.stet lists, and PGP text by its BEGIN line. Outlook's .msg and winmail.dat, and an attached mailbox, count as archives.
- Under any other name, an archive is known by its first bytes, which src/sniff.stet lists. An Office or OpenDocument file isn't one unless it has an entry named .qdump, in any case, and nor is an .emz, .wmz or .svgz picture. A zip is such a file only by an entry of its own, so one that holds a Word file is an archive. So is a document that's cut off, unless that entry comes first.
- A file of any name is an unreadable dump if it's just the first one to three bytes of one, if it has "QDP" and the version in its first seven bytes, or if its size and checksum would be right with its first four bytes put back.
- A forwarded message, or a Mac's notes on a file (application/applefile), isn't a dump just because its name ends in .qdump.
- A dump with a right checksum is still unreadable if it breaks the layout in any way, or has bytes after its end.
- Mail in which nothing can be seen to be a dump passes silently, so an older dump is compared and the exit code can be 0. The cases are:
  - A file that isn't named .qdump and is empty, or has lost more than its first four bytes.
  - A renamed dump or saved message that was converted to UTF-16, or a renamed dump that was converted to UTF-8 with a byte order mark.
  - Encrypted mail of a kind that isn't listed, such as message.rpmsg.
  - A dump that's uuencoded in a message's text, if its first six bytes are cut or damaged.
  - An archive or an encoded .eml file inside mail that isn't opened, such as pasted mail, a saved message that isn't named .eml, or a message that has run into the one before it. The mailbox's Content-Length fields are trusted, as mutt and Dovecot need, so a sender who guesses the next message's size can bring that about.
  - An archive that's uuencoded in HTML, in an attached file, in a later text part of a multipart/related, or in text that's sent as Base64 or quoted-printable.
  - A dump inside an Office document, in BinHex, pasted as hexadecimal, behind a link, or in an archive whose name, type and first bytes are all unknown.
  - A message that's cut off before its parts begin, or is overwritten with zeros, anywhere in the mailbox.
- Drives are listed by serial number, and a drive's superseded dumps by message. Control characters in a sender's text are shown as U+FFFD.
