#!/usr/bin/env python3
"""Searches mail whose headers were made to break Python. Every message has to be found all the same."""
import base64
import encodings
import itertools
import os
import pkgutil
import subprocess
import urllib.parse

# These shift a decoder's state, or spell half of a character.
PIECES = [b"\x1b.J", b"\x1bNA", b"\x1b$B", b"~{", b"+2AA-", b"\\ud800", b"\x00\xd8", b"\xe9"]
CHARSETS = [codec.name for codec in pkgutil.iter_modules(encodings.__path__)] + ["unknown", "\0"]


def in_every_place(charset, data):
    word = f"=?{charset}?B?{base64.b64encode(data).decode()}?="
    escaped = f"{charset}''{urllib.parse.quote(data)}"
    headers = "".join(f"{name}: {word}\n" for name in ["From", "Cc", "Subject", "Date"])
    return headers + holding(
        f'Content-Type: message/rfc822; name="{word}"\nContent-Transfer-Encoding: {word}\n'
        f"Content-Disposition: inline; filename*={escaped}\n\n",
        "Content-Type: a/b; name=wanted\n\n",
    )


def holding(*parts):
    return "Content-Type: multipart/mixed; boundary=B\n\n" + "".join(f"--B\n{part}\n" for part in parts) + "--B--\n"


def after_wanted(part):
    """The parser may give up at `part`, but the names before it still count."""
    return holding("Content-Type: a/b; name=wanted\n\n", part)


mail = []
for charset, pieces in itertools.product(CHARSETS, itertools.combinations(PIECES, 2)):
    data = b"".join(pieces)
    mail.append(in_every_place(charset, data))
    mail.append(after_wanted(f"Content-Type: multipart/mixed; boundary*={charset}''{urllib.parse.quote(data)}\n\n"))

# At one of these depths, the parser gives up between a forward's headers and its body.
FORWARD = "Content-Type: message/rfc822\n"
for depth in range(960, 1000):
    innermost = f"{FORWARD}Content-Transfer-Encoding: =?utf-8?q?base64?=\n\n"
    mail.append(after_wanted(f"{FORWARD}\n" * depth + innermost))

with open("in", "w") as out:
    out.writelines(f"From eve\nTo: bob\n{message}\n" for message in mail)

filters = ["--person", "bob", "--name", "wanted"]
listing = subprocess.check_output([os.environ["PROGRAM"], "list", "in", *filters], timeout=600)
assert listing.count(b"\n") == len(mail)
