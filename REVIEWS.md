# Reviews

## 2027-01-07, at a982eda
Three bugs. Each can pass a deviating drive with exit code 0 and no warning.

The cases below share a start. The reference is `AX-1 kp Q8.8 1.5`. Message 1 is Ann's, dated and delivered on 4 January, with a dump of AX-1 that has kp = 1.5. "Bo's dump" is a later one of AX-1 with kp = 2, sent on 5 January.

### Bugs, worst first
**1. A renamed zip passes silently if it also holds a Word file.**
- Input: Bo attaches `site.zi_`, as application/octet-stream. It's made by `zip site.zip AX-1.QDUMP report.docx`, where AX-1.QDUMP is Bo's dump, and report.docx has a 200 KB picture in it (random bytes, in the trial).
- Right: "Dumps may have been missed: the archive site.zi_ wasn't opened", and exit code 1. NOTES.md says that under any name an archive is known by its first bytes. It excepts only Office and OpenDocument files, and this is a plain zip.
- Seen: "Drive AX-1: matches the reference", on Ann's dump, and exit code 0. Bo's message isn't mentioned. It's the same with the dump named AX-1.bin. The warning does appear without report.docx, or with the dump named AX-1.qdump in lower case.

**2. A message that runs into one with the same MIME boundary loses its dump to that one's technician and date.**
- Input: after Ann's comes Cy's message, dated 3 January, which is cut off in the middle of a line of its text, as by an interrupted delivery. Bo's whole message follows at once. Both have `boundary=part`, as mail from one script does, and as the example's messages do.
- Right: Bo's dump is compared and deviates, or else "Dumps may have been missed". Either gives exit code 1. Rule 6 in NOTES.md gives each dump its own message and technician, and NOTES.md promises the warning for "a message that has run into the one before it".
- Seen: Bo's dump is listed as Cy's, of 3 January, and as superseded by Ann's. AX-1 "matches the reference", with exit code 0, with or without `--drive AX-1`. Of the 399 places where Cy's message could be cut, 90 gave exit code 0. With two different boundaries, none did.
- To see it in the example, delete from `attached.` up to `From bo@` in example/mail.mbox. Bo's two dumps are then shown as Ann Lee's, of 4 January, with no warning.

**3. A forwarded message with two senders and dates gets no warning.**
- Input: a message has Bo's dump, and these four header lines: `From: Cy <cy@example.com>`, `Date: 3 Jan 2027 10:00 +0000`, `From: Bo <bo@example.com>` and `Date: Tue, 5 Jan 2027 10:00:00 +0000`. It's forwarded, as message/rfc822 or as a .eml file.
- Right: "Dumps may have been missed: it has two senders or dates, so it may be two messages run together", and exit code 1, as when it isn't forwarded. NOTES.md promises that for "a message that has a dump and two different From or Date headers", and warns of malformed mail "even if it's forwarded".
- Seen: the dump is listed as Cy's and as superseded. AX-1 "matches the reference", with exit code 0.

### Gaps for the owner to decide
Each of these was tried, and gave exit code 0 although the drive's real latest dump deviated. README.md or NOTES.md names the rule behind each.
- **Encrypted mail of a kind that isn't listed,** such as Outlook's `message.rpmsg` or `a.qdump.age`, passes silently. NOTES.md's list of silent cases doesn't mention encryption.
- **A wrong clock is believed** if it's 23 hours fast, or slow by any amount. A dump that's dated 1970 and delivered on 5 January is just listed as superseded.
- **An unknown time zone is read as UTC.** A dump of 14:00 IST, which is 08:30 UTC, supersedes one of 10:00 UTC, though their delivery times show the true order. The report only remarks that the zone was assumed.
- **An old dump that's attached again becomes the latest,** as in an ordinary Forward that doesn't attach the whole message.
- **A message that's flagged as deleted still counts,** so its dump can supersede the real one until the folder is compacted.
- **An undated forwarded dump casts no doubt** if it comes earlier in the mailbox, even if it was delivered later.
- **A dump that can't be seen passes silently:** behind a link, inside a Word file, in a `.lzma` file, pasted as hexadecimal, emptied and renamed, renamed with five bytes lost, or uuencoded and cut in its first six bytes. So does a mailbox that ends in its last message's header.
- **A zip that isn't a part of its own passes silently:** in pasted mail, in a message that the Content-Length before it takes in, or uuencoded in a `.uue` file or in text that's sent as quoted-printable or Base64. NOTES.md doesn't list the uuencoded ones.

Two more are about the rules themselves.
- **`nearest 0.6` matches 1 in Q8.0.** It also hides a dump with the same date whose 1 in Q8.8 would deviate.
- **With `--drive`, another drive's truncated dump gives exit code 1.** That's the open question in NOTES.md.

### What else was tried, with nothing wrong
- Values at the widest formats, a 100-digit range, and a decimal with 20 million spare zeros.
- References with a byte order mark, CR, odd spaces, UTF-16 and stray bytes, and 13 odd uses of `--drive`.
- About 40 forms of Date header and From line, with years from 0 to 9999.
- Ten kinds of multipart, forwarding in several forms and up to the limit, uuencode, binary parts, CR LF, the same mail twice, text that only mentions a dump, and control characters in headers.
- An empty mailbox, a folder, a link, a pipe, and the report piped back in.
- 20,000 randomly damaged mailboxes, none of which crashed it.
- 200,000 dumps of one drive, 50,000 attachments in one message, a million gains in one dump, a 300 MB message and 9,500 levels of nesting. None took over about 3 seconds.

## 2027-01-07, second review, at 0ee78aa
Three more bugs. Each can pass a deviating drive with exit code 0 and no warning. The code hasn't changed since the review above, so its three are still open. The cases have the same start: the reference, Ann's message and Bo's dump.

### Bugs, worst first
**4. A uuencoded dump in run-together or pasted mail is taken as the other message's own.** No MIME is involved, so this isn't bug 2.
- Input: after Ann's comes Cy's plain-text message, dated 3 January, which is cut off in the middle of a line of its text. Bo's whole message follows at once, with its From line and header. Its body is his dump, as `uuencode bo.qdump bo.qdump | mail` sends it:

      begin 644 bo.qdump
      @B5%$4`$````3!$%8+3$":W`!"`@````````"``O!?5P`
      `
      end

- A second input, with no damage: Ann's dump is uuencoded, and Bo's is attached as usual. On 6 January, Cy pastes Ann's whole message under `-----Original Message-----`, with no `>` marks.
- Right: "Dumps may have been missed", and exit code 1, as when the dump is in Base64. NOTES.md promises that for "pasted mail" and "a message that has run into the one before it". It names uuencode, and says that such a dump "isn't compared". Rule 6 gives each dump its own message and technician.
- Seen, for the first: Bo's dump is listed as Cy's, of 3 January, and as superseded by Ann's. AX-1 "matches the reference", with exit code 0, with or without `--drive AX-1`. That happened at all 68 places where Cy's line of text could be cut.
- Seen, for the second: Ann's old dump is compared as Cy's, of 6 January, and supersedes Bo's. The exit code is 0.

**5. A delivery time is ignored if the From line names its zone, so a clock that's a year fast is believed.**
- Input: Ann's message has `Date: Tue, 4 Jan 2028 10:00:00 +0000`, and Bo's is dated 5 January 2027. Their From lines end in `Mon Jan  4 10:00:05 UTC 2027` and `Tue Jan  5 10:00:05 UTC 2027`, as a script writes them with `echo "From $sender $(date)"`.
- Right: "may not be the latest, see bo.qdump in message 2 (the date above is later than its delivery)", and exit code 1, as when `UTC ` is taken out or is `+0000`. README.md and NOTES.md say that the delivery time is the one on the From line, and both lines have one.
- Seen: AX-1 "matches the reference", on Ann's dump, with no warning and exit code 0. It's the same with `GMT` or `CET`, with `UTC` or `GMT` after the year, with no seconds, and with `Mon, 4 Jan 2027 10:00:05 +0000`.
- Also seen: under such a From line, a message with no Date header is shown with the date "(unknown)", where NOTES.md says that its delivery time is used.

**6. A piece of a split message loses its warning when it's forwarded, if it's inside a multipart.**
- Input: Bo's message has his dump in site.zip, and is split into two pieces of type message/partial. Each piece is the first part of a multipart/mixed, whose second is a footer, as a mail gateway adds. Cy forwards both as message/rfc822.
- Right: "Dumps may have been missed: a message is only one piece of a larger one", and exit code 1. That's what the same pieces give when they're sent directly, forwarded as .eml files, or forwarded with no footer. NOTES.md warns of malformed mail "even if it's forwarded".
- Seen: AX-1 "matches the reference", with exit code 0. Cy's message isn't mentioned.

### More gaps for the owner to decide
Each of these was tried, and gave exit code 0 although the drive's real latest dump deviated.
- **Forwarding a suspect dump clears its doubt.** Ann's dump is dated a year ahead, so Bo's casts doubt on it and the exit code is 1. Cy then forwards Ann's message as an attachment, perhaps to ask about it. That copy ties and is compared, and it was delivered after Bo's, so the warning goes. A doubt that says "it has no date" is cleared in the same way. Both follow the rules in NOTES.md, but no fresh dump was sent.
- **A clock that's a year fast is believed** if the From lines have no time, or if both messages have the same delivery time, as they may after a download or an export. README.md's Limits speak only of 24 hours.
- **A message that's lost in the middle of the mailbox passes silently,** if it's cut off in its header or overwritten with zeros. NOTES.md lists only a cut in the last message.
- **Some files that were converted as text pass silently,** unless they're named .qdump or .eml. Those tried were a dump saved as UTF-16, one turned from Windows-1252 into UTF-8 with a byte order mark, and a message in UTF-16, whether attached or appended to the mailbox. NOTES.md lists none of them.
- **A zip passes silently** in a saved message that isn't named .eml, or uuencoded in HTML or in a later text part of a multipart/related.

Two more aren't about hidden dumps.
- **A reference that's cut short is believed** if what's left is valid, as when its last value, 1.5, is cut to 1. An empty reference with an empty mailbox gives exit code 0.
- **One oversized Content-Length loads the rest of the mailbox into memory.** A 405 MB mailbox took 391 MB with `Content-Length: 99999999999` in its first message, and 4 MB without. README.md says that only the dumps stay in memory.

### What else was tried, with nothing else wrong
- 30 kinds of attachment or text, each in 186 nestings of multiparts and forwarding.
- 6,000 messages with damaged lines, each sent directly, as message/rfc822 and as a .eml file. The three always gave the same exit code.
- About 70 more Date headers, 24 From headers and 23 ways to write a file name.
- Saved messages that begin with a From line or a byte order mark, boundaries that begin alike, folder data, and mailboxes that are gzipped or have stray bytes between messages.
- 20 more uses of `--drive`, serial numbers such as `--help`, and a closed standard output.
- About 35 large inputs, including 20,000 dumps of 500 gains from 2,000 drives, 10,000 tied dumps, headers of 400,000 lines, and a 15 MB file that's forwarded 45 times. None took over about a second.
