# Reviews

## 2027-01-07, at a982eda
Three bugs. Each can pass a deviating drive with exit code 0 and no warning.

The cases below share a start. The reference is `AX-1 kp Q8.8 1.5`. Message 1 is Ann's, dated and delivered on 4 January, with a dump of AX-1 that has kp = 1.5. "Bo's dump" is a later one of AX-1 with kp = 2, sent on 5 January.

### Bugs, worst first
**1. A renamed zip passes silently if it also holds a Word file.**
- Input: Bo attaches `site.zi_`, as application/octet-stream. It's made by `zip site.zip AX-1.QDUMP report.docx`, where AX-1.QDUMP is Bo's dump, and report.docx has a 200 KB picture in it (random bytes, in the trial).
- Right: "Dumps may have been missed: the archive site.zi_ wasn't opened", and exit code 1. NOTES.md says that under any name an archive is known by its first bytes. It excepts only Office and OpenDocument files, and this is a plain zip.
- Seen: "Drive AX-1: matches the reference", on Ann's dump, and exit code 0. Bo's message isn't mentioned. It's the same with the dump named AX-1.bin. The warning does appear without report.docx, or with the dump named AX-1.qdump in lower case.

**2. A message that runs into one with the same MIME boundary loses its dump to that one's technician and date.**
- Input: after Ann's comes Cy's message, dated 3 January, which is cut off in the middle of a line of its text, as by an interrupted delivery. Bo's whole message follows at once. Both have `boundary=part`, as mail from one script does, and as the example's messages do.
- Right: Bo's dump is compared and deviates, or else "Dumps may have been missed". Either gives exit code 1. Rule 6 in NOTES.md gives each dump its own message and technician, and NOTES.md promises the warning for "a message that has run into the one before it".
- Seen: Bo's dump is listed as Cy's, of 3 January, and as superseded by Ann's. AX-1 "matches the reference", with exit code 0, with or without `--drive AX-1`. Of the 399 places where Cy's message could be cut, 90 gave exit code 0. With two different boundaries, none did.
- To see it in the example, delete from `attached.` up to `From bo@` in example/mail.mbox. Bo's two dumps are then shown as Ann Lee's, of 4 January, with no warning.

**3. A forwarded message with two senders and dates gets no warning.**
- Input: a message has Bo's dump, and these four header lines: `From: Cy <cy@example.com>`, `Date: 3 Jan 2027 10:00 +0000`, `From: Bo <bo@example.com>` and `Date: Tue, 5 Jan 2027 10:00:00 +0000`. It's forwarded, as message/rfc822 or as a .eml file.
- Right: "Dumps may have been missed: it has two senders or dates, so it may be two messages run together", and exit code 1, as when it isn't forwarded. NOTES.md promises that for "a message that has a dump and two different From or Date headers", and warns of malformed mail "even if it's forwarded".
- Seen: the dump is listed as Cy's and as superseded. AX-1 "matches the reference", with exit code 0.

### Gaps for the owner to decide
Each of these was tried, and gave exit code 0 although the drive's real latest dump deviated. README.md or NOTES.md names the rule behind each.
- **Encrypted mail of a kind that isn't listed,** such as Outlook's `message.rpmsg` or `a.qdump.age`, passes silently. NOTES.md's list of silent cases doesn't mention encryption.
- **A wrong clock is believed** if it's 23 hours fast, or slow by any amount. A dump that's dated 1970 and delivered on 5 January is just listed as superseded.
- **An unknown time zone is read as UTC.** A dump of 14:00 IST, which is 08:30 UTC, supersedes one of 10:00 UTC, though their delivery times show the true order. The report only remarks that the zone was assumed.
- **An old dump that's attached again becomes the latest,** as in an ordinary Forward that doesn't attach the whole message.
- **A message that's flagged as deleted still counts,** so its dump can supersede the real one until the folder is compacted.
- **An undated forwarded dump casts no doubt** if it comes earlier in the mailbox, even if it was delivered later.
- **A dump that can't be seen passes silently:** behind a link, inside a Word file, in a `.lzma` file, pasted as hexadecimal, emptied and renamed, renamed with five bytes lost, or uuencoded and cut in its first six bytes. So does a mailbox that ends in its last message's header.
- **A zip that isn't a part of its own passes silently:** in pasted mail, in a message that the Content-Length before it takes in, or uuencoded in a `.uue` file or in text that's sent as quoted-printable or Base64. NOTES.md doesn't list the uuencoded ones.

Two more are about the rules themselves.
- **`nearest 0.6` matches 1 in Q8.0.** It also hides a dump with the same date whose 1 in Q8.8 would deviate.
- **With `--drive`, another drive's truncated dump gives exit code 1.** That's the open question in NOTES.md.

### What else was tried, with nothing wrong
- Values at the widest formats, a 100-digit range, and a decimal with 20 million spare zeros.
- References with a byte order mark, CR, odd spaces, UTF-16 and stray bytes, and 13 odd uses of `--drive`.
- About 40 forms of Date header and From line, with years from 0 to 9999.
- Ten kinds of multipart, forwarding in several forms and up to the limit, uuencode, binary parts, CR LF, the same mail twice, text that only mentions a dump, and control characters in headers.
- An empty mailbox, a folder, a link, a pipe, and the report piped back in.
- 20,000 randomly damaged mailboxes, none of which crashed it.
- 200,000 dumps of one drive, 50,000 attachments in one message, a million gains in one dump, a 300 MB message and 9,500 levels of nesting. None took over about 3 seconds.
