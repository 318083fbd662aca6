Drive AX-1001: 1 deviation
  file        infeed.qdump
  message     2 "Infeed retuned" <b1@example.com>
  technician  Bo Madsen <bo@example.com>
  date        2027-01-05 15:40:00 UTC
  gain speed.kp
    dump        1.75 (Q8.8)
    reference   within 1.4..1.6, from profile conveyor
    difference  +0.15

Drive AX-1002: matches the reference
  file        outfeed.qdump
  message     1 "Conveyor, first pass" <a1@example.com>
  technician  Ann Lee <ann@example.com>
  date        2027-01-04 09:15:00 UTC

Drive AX-1003: no readable dump

Superseded: drive AX-1001, by message 2
  file        infeed.qdump
  message     1 "Conveyor, first pass" <a1@example.com>
  technician  Ann Lee <ann@example.com>
  date        2027-01-04 09:15:00 UTC

Unreadable: it's truncated
  drive       AX-1003 (unverified)
  file        lift.qdump
  message     2 "Infeed retuned" <b1@example.com>
  technician  Bo Madsen <bo@example.com>
  date        2027-01-05 15:40:00 UTC

Summary
  messages    2
  drives      1 of 3 matching the reference
  dumps       2 latest, 1 superseded, 1 unreadable
