# Notes

## Open questions about the spec
None.

## Rules that must always hold
With `--drive`, other drives' entries and readable dumps are left out, so rules 1, 3, 5 and 6 don't ask for them to be reported.

1. Gains are judged by their true values, with no bit dropped or rounded, even at the widest formats and the longest decimals. A value that its line allows is never a deviation, and any other always is, however close.
2. Decoding a dump and re-encoding its records gives the original bytes.
3. Only a drive's latest dump, by its message's date, is ever compared with the reference. Its others are listed as superseded.
4. A dump that is truncated or fails its checksum is listed as unreadable, and is never compared.
5. No dump goes missing from the report, and each is shown with its own message and technician.
6. The exit code is never 0 while a superseded dump casts doubt on a drive, and forwarding one of the mailbox's messages as an attachment never clears a doubt.
7. A superseded dump with the same gains as the compared one never casts doubt, and a difference of one bit is enough, even at the widest formats.
8. A profile gives each drive just the deviations that it would have with the lines that apply written out for it. One drive's own lines never affect another.
9. A drive that has an entry in the full report has the same entry and the same superseded dumps with `--drive`.
10. `--drive` never exits with 0 for a serial number that the reference lacks, or while any dump is unreadable or any mail is listed as perhaps hiding one. Either may be that drive's latest dump.
11. The slips in an encoding that README.md allows never hide a dump, an archive or encrypted mail.

## Other rules
These are the rules that neither SPEC.md nor README.md gives.

### Messages and dates
- The technician is the From header. Messages are numbered from 1 in the mailbox's order, leaving out a mail server's folder data, unless it has a dump or may hide one. One that's flagged as deleted counts for as long as it's in the file.
- Without a usable Date header, a message's delivery time is its date. With neither, its dump is older than any dated one. The report says when either applied, or when a zone was assumed.
- A From line's time may be in any form that a Date header's may, so long as it has a time of day and ends the line. In both, a zone that's missing or unknown is UTC.
- A dump in a message that's forwarded as an attachment has that message's own technician and date, and the delivery time of the message that carries it.
- For a tie or a copy, two dates are the same if they're the same moment, however each is known, or if both are unknown.

### What a file is
- A file of any name is an unreadable dump if it's just the first one to three bytes of one, if it has "QDP" and the version in its first seven bytes, or if its size and checksum would be right with its first four bytes put back.
- A forwarded message, or a Mac's notes on a file (application/applefile), isn't a dump just because its name ends in .qdump.
- Archives and encrypted files are known by their names' endings or content types, which src/sniff.stet lists, and PGP text by its BEGIN line. Outlook's .msg and winmail.dat, and an attached mailbox, count as archives.
- Under any other name, an archive is known by its first bytes, which are listed there too. An Office or OpenDocument file isn't one unless it has an entry named .qdump, in any case, and nor is an .emz, .wmz or .svgz picture. A zip is such a file only by an entry of its own, so one that holds a Word file is an archive. So is a document that's cut off, unless that entry comes first.

### Mail that's listed under "Dumps may have been missed"
- Archives and encrypted mail are listed, since they aren't opened. So is mail that's nested more than 100 levels deep.
- Malformed mail is listed, even if it's forwarded. The exception is a piece of a split message that's inside a multipart and is forwarded unencoded, as message/rfc822.
- A message is listed if it has a dump that isn't a part of its own, as in pasted mail, a saved message that isn't named .eml, or a message that has run into the one before it. Such a dump is known by its first six bytes, as they are or in Base64, quoted-printable or uuencode, and isn't compared.
- README.md's rule on run-together and pasted mail applies to forwarded messages too, and to a dump that's damaged or is in a message that's forwarded there. A From line counts even in the header, or in an earlier attachment that isn't encoded.
- A message is listed if it has a dump of its own and two different From or Date headers, and its dump is shown with the first of each. A forwarded message with two senders or dates gets no warning.

### Mail that passes silently
Nothing in these can be seen to be a dump:
- A file that isn't named .qdump and is empty, or has lost more than its first four bytes.
- A renamed dump or saved message that was converted to UTF-16, or a renamed dump that was converted to UTF-8 with a byte order mark.
- Encrypted mail of a kind that isn't listed, such as message.rpmsg.
- A dump that's uuencoded in a message's text, if its first six bytes are cut or damaged.
- An archive or an encoded .eml file inside mail that isn't opened, such as pasted mail, a saved message that isn't named .eml, or a message that has run into the one before it. The mailbox's Content-Length fields are trusted, as mutt and Dovecot need, so a sender who guesses the next message's size can bring that about.
- An archive that's uuencoded in HTML, in an attached file, in a later text part of a multipart/related, or in text that's sent as Base64 or quoted-printable.
- A dump inside an Office document, in BinHex, pasted as hexadecimal, behind a link, or in an archive whose name, type and first bytes are all unknown.
- A message that's cut off before its parts begin, or is overwritten with zeros, anywhere in the mailbox.

### The reference and the command line
- A reference line ends at LF, CR LF or CR.
- A line's number of words says what it is, so `profile`, `uses`, `nearest` and `within` can all be names. Four words are a drive's gain, five are a profile's, and three are a `uses` line.
- Spare zeros count toward the 100 digits of `nearest` and `within`, and a sign and a point don't. A decimal after a format has no such limit.
- A second `--drive` is refused even with the same value. A serial number may begin with a dash, so the argument after `--drive` is always its value.

### The report
- Drives are listed by serial number, and a drive's superseded dumps by message. Those of one message are in the order in which they were superseded. One that ties with the compared dump has a remark that says so.
- An unreadable dump supersedes nothing and plays no part in a doubt, since not even its serial number can be trusted. If it seems to name a drive, and isn't older than that drive's compared dump, the drive's entry warns that it "may be out of date".
- A drive in doubt gets one "may not be the latest" warning, even if it isn't in the reference. It gives the first reason in README.md's table that applies to the named dump on any copy. It follows the date and any "may be out of date" warning, and comes before the gains. The entry's first line and the summary take no account of it.
- A deviation shows `nearest` or `within` with its decimals as written.
- The gains that a dump lacks come last, in the order of the lines that apply, whether those are the drive's or its profile's.
- The entry for an unknown `--drive` says "no readable dump, and not in the reference" even if an unreadable dump seems to name it, or a profile has its name.
- Control characters in a sender's text are shown as U+FFFD.
