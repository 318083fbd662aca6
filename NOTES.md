# Notes

## Open questions about the spec
- **What if a drive's newest dump is unreadable?** Nothing in a damaged dump can be trusted, not even its serial number, so it supersedes nothing. The latest *readable* dump is compared. If a newer unreadable one seems to name that drive, the drive's entry warns of it.
- **What if two dumps for a drive have the same date?** The one that comes later in the mailbox is compared, and the other is listed as superseded, with a remark that the dates tie.
- **What if a technician's clock is wrong?** The Date header is believed, even far in the future, so that dump stays the latest until its message is removed from the mailbox.
- **Is this the firm's format?** The spec gives no layout for dumps or for the reference file, so both are invented here.

## Rules that must always hold
1. Two gains compare by their true values. No bit is dropped or rounded, whatever their Q formats.
2. A gain that equals its reference is never reported as a deviation, and one that differs always is.
3. Decoding a dump and re-encoding its records gives the original bytes.
4. Only a drive's latest dump, by its message's date, is compared. Its others are listed as superseded.
5. A dump that is truncated or fails its checksum is listed as unreadable, and is never compared.
6. No dump goes missing from the report, and each is shown with its own message and technician.
