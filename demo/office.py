"""Prints the small mailbox that README.md's examples use."""
import base64

MESSAGES = [
    ("ann", "4 Jan 2010", "Plan", "plan.csv", "plan"),
    ("bob", "5 Jan 2010", "Re: Plan", "copy of plan.csv", "plan"),
    ("cat", "1 Mar 2021", "Figures", "budget.csv", "budget"),
]

for sender, day, subject, name, item in MESSAGES:
    rows = "".join(f"{row},{item},{row * 7}\n" for row in range(1000))
    print(f"""\
From {sender}@example.org Mon Jan  4 09:00:00 2010
From: {sender}@example.org
Date: {day} 09:00:00 +0000
Subject: {subject}
MIME-Version: 1.0
Content-Type: multipart/mixed; boundary=part

--part
Content-Type: text/plain

Here it is.
--part
Content-Type: text/csv
Content-Disposition: attachment; filename="{name}"
Content-Transfer-Encoding: base64

{base64.encodebytes(rows.encode()).decode()}--part--
""")
