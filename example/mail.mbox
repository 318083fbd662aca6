From ann@example.com Mon Jan  4 09:15:02 2027
From: Ann Lee <ann@example.com>
To: controls@example.com
Date: Mon, 4 Jan 2027 10:15:00 +0100
Subject: Conveyor, first pass
Message-ID: <a1@example.com>
MIME-Version: 1.0
Content-Type: multipart/mixed; boundary=part

--part

Both axes are attached.
--part
Content-Type: application/octet-stream
Content-Disposition: attachment; filename=infeed.qdump
Content-Transfer-Encoding: base64

iVFEUAEAAABGB0FYLTEwMDEIc3BlZWQua3ABCAgAAAAAAAABAAhzcGVlZC5raQEBDwAAAAAAAAzN
CmN1cnJlbnQua3ABCAgAAAAAAAAMQKSXzJc=
--part
Content-Type: application/octet-stream
Content-Disposition: attachment; filename=outfeed.qdump
Content-Transfer-Encoding: base64

iVFEUAEAAAAwB0FYLTEwMDIIc3BlZWQua3ABBDwYAAAAAAAAAAhzcGVlZC5raQAAQCAAAAAAAAAA
tDC0Sw==
--part--

From bo@example.com Tue Jan  5 15:40:03 2027
From: Bo Madsen <bo@example.com>
To: controls@example.com
Date: Tue, 5 Jan 2027 16:40:00 +0100
Subject: Infeed retuned
Message-ID: <b1@example.com>
MIME-Version: 1.0
Content-Type: multipart/mixed; boundary=part

--part

The cable came loose while I read the lift.
--part
Content-Type: application/octet-stream
Content-Disposition: attachment; filename=infeed.qdump
Content-Transfer-Encoding: base64

iVFEUAEAAABGB0FYLTEwMDEIc3BlZWQua3ABCAgAAAAAAAABwAhzcGVlZC5raQEBHwAAAAAMzQAA
CmN1cnJlbnQua3AAEBAAAAAAAAxAACsi/hk=
--part
Content-Type: application/octet-stream
Content-Disposition: attachment; filename=lift.qdump
Content-Transfer-Encoding: base64

iVFEUAEAAAAcB0FYLTEwMDMIc3BlZWQu
--part--

