#!/usr/bin/env python3
"""Runs $PROGRAM on mail that was made to keep Python's decoders busy. It should take seconds."""
import encodings
import os
import pkgutil
import subprocess

FROM = "From ann@example.org Mon Jan  4 09:00:00 2010\n"

with open("in", "w") as out:
    for codec in pkgutil.iter_modules(encodings.__path__):
        out.write(f"{FROM}Content-Type: text/plain; charset={codec.name}\n\n-{'9' * 1_000_000}\n\n")
    for start in ['Type: multipart/mixed; boundary="', 'Disposition: inline; filename="', "ID: "]:
        for filler in [";", "(", "=?a?q?"]:
            out.write(f"{FROM}Content-{start}{filler * 500_000}\n\nHello\n\n")

subprocess.run([os.environ["PROGRAM"], "detach", "in", "slim", "files"], check=True, timeout=60)
subprocess.run(["cmp", "in", "slim"], check=True)
