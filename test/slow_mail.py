#!/usr/bin/env python3
"""Runs $PROGRAM on mail that was made to keep Python's decoders busy. It should take seconds."""
import encodings
import os
import pkgutil
import subprocess

FROM = "From ann@example.org Mon Jan  4 09:00:00 2010\n"

with open("in", "w") as out:
    for codec in pkgutil.iter_modules(encodings.__path__):
        out.write(f"{FROM}Content-Type: text/plain; charset={codec.name}\n\n-{'9' * 1_000_000}\n\n")
    for start in ['Type: multipart/mixed; boundary="', 'Disposition: inline; filename="', "ID: "]:
        for filler in [";", "(", "=?a?q?"]:
            out.write(f"{FROM}Content-{start}{filler * 500_000}\n\nHello\n\n")

subprocess.run([os.environ["PROGRAM"], "detach", "in", "slim", "files"], check=True, timeout=60)
subprocess.run(["cmp", "in", "slim"], check=True)

# Filters and lists read headers of any length.
with open("headers", "w") as out:
    for start in ["Subject: ", "Date: ", "Content-Type: multipart/mixed; name=", "Content-Transfer-Encoding: "]:
        for filler in [";", '";', '"\\', "(", "=?", "=?a?q?", "=?utf-8?q?=C3?= ", "9", ";name*1*=%"]:
            out.write(f"{FROM}{start}{filler * 100_000}\nContent-Type: message/rfc822\n\nHello\n\n")

for filters, count in [([], 36), (["--name", "absent"], 0)]:
    listing = subprocess.check_output([os.environ["PROGRAM"], "list", "headers", *filters], timeout=60)
    assert listing.count(b"\n") == count

# A letter may have any number of accents, which have to be put in order.
with open("accents", "w", encoding="utf-8") as out:
    out.write(f"{FROM}Subject: a" + "\u0301" * 500_000 + "\u0323" * 500_000 + " plan\n\n")

subprocess.run([os.environ["PROGRAM"], "fetch", "accents", "found", ".", "--subject", "plan"], check=True, timeout=60)

# A container's id is only worth searching for if there's something in it to move.
with open("containers", "w") as out:
    box = "--B\nContent-Type: message/rfc822\nContent-ID: <box@x>\n\n\n"
    out.write(f"{FROM}Content-Type: multipart/mixed; boundary=B\n\n{box * 30_000}--B--\n")

subprocess.run([os.environ["PROGRAM"], "list", "containers"], check=True, timeout=60)
subprocess.run([os.environ["PROGRAM"], "detach", "containers", "same", "files"], check=True, timeout=60)
