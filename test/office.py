#!/usr/bin/env python3
"""Runs $PROGRAM on a mailbox that Python's own encoders wrote, and checks all that it writes.

The optional argument is the number of messages.
"""
import email.message
import email.policy
import mailbox
import os
import pathlib
import random
import re
import subprocess
import sys

rng = random.Random(1)
LOGO = rng.randbytes(20_000)
SHEET = "".join(f"{n},café,{'word ' * rng.randrange(30)}\n" for n in range(2000)).encode()
FILES = [(rng.randbytes(rng.randrange(10_000, 300_000)), "base64") for _ in range(20)]
FILES += [(SHEET, "base64"), (SHEET, "quoted-printable"), (SHEET, "8bit")]
FILES += [(rng.randbytes(50_000), "quoted-printable")]


def compose(depth=0):
    message = email.message.EmailMessage()
    message["Subject"] = "Figures"
    message.set_content("Hello,\n>From now on, use these.\n")
    if rng.random() < 0.5:
        message.add_alternative('<img src="cid:logo@office">', subtype="html")
        message.get_payload()[1].add_related(LOGO, "image", "png", cid="<logo@office>", filename="logo.png")
    for _ in range(rng.randrange(3)):
        content, encoding = rng.choice(FILES)
        name = rng.choice(["Q1 figures.xls", "Übersicht " * 12 + ".pdf", "../../etc/passwd"])
        message.add_attachment(content, "application", "octet-stream", cte=encoding, filename=name)
    if depth < 2 and rng.random() < 0.3:
        message.add_attachment(compose(depth + 1))
    return message


def leaves(message):
    return [part for part in message.walk() if not part.is_multipart()]


def is_named(message, text):
    return any(text.lower() in part.get_filename("").lower() for part in message.walk())


def run(*arguments):
    subprocess.run([os.environ["PROGRAM"], *arguments], check=True)


with open("in", "wb") as out:
    for _ in range(int(sys.argv[1]) if len(sys.argv) > 1 else 300):
        policy = email.policy.default.clone(linesep=rng.choice(["\n", "\r\n"]))
        out.write(b"From ann@example.org Mon Jan  4 09:00:00 2010\n" + compose().as_bytes(policy=policy) + b"\n")

run("detach", "in", "slim", "files")
stored = {path.name: path.read_bytes() for path in pathlib.Path("files").iterdir()}
assert len(set(stored.values())) == len(stored)

for before, after in zip(mailbox.mbox("in"), mailbox.mbox("slim"), strict=True):
    assert not any(part.defects for part in after.walk())
    for old, new in zip(leaves(before), leaves(after), strict=True):
        if old.get_content_type() == "application/octet-stream":
            name = re.search(r"was moved to (.*)\]", new.get_payload(decode=True).decode()).group(1)
            assert stored[name] == old.get_payload(decode=True)
            assert len(new["X-Detacher-Recipe"]) < len(old.get_payload()) / 10
        else:
            assert (new.items(), new.get_payload()) == (old.items(), old.get_payload())

run("restore", "slim", "out", "files")
subprocess.run(["cmp", "in", "out"], check=True)

# Short names change nothing but the number of digits.
run("detach", "in", "short-slim", "short", "--short-names")
shortened = {re.sub(r"(\.[0-9a-f]{8})[0-9a-f]{56}", r"\1", name): content for name, content in stored.items()}
assert {path.name: path.read_bytes() for path in pathlib.Path("short").iterdir()} == shortened
for source, folder in [("short-slim", "short"), ("short-slim", "files"), ("slim", "short")]:
    os.remove("out")
    run("restore", source, "out", folder)
    subprocess.run(["cmp", "in", "out"], check=True)

# The filters choose what Python's own reader would, in the mailbox and in its slim copy.
original = mailbox.mbox("in")
for text in ["ÜBERSICHT übersicht", "q1 fig", "logo"]:
    keys = [key for key, message in original.items() if is_named(message, text)]
    for source in ["in", "slim"]:
        run("fetch", source, "fetched", "files", "--name", text)
        fetched = pathlib.Path("fetched")
        assert fetched.read_bytes() == b"".join(original.get_bytes(key, from_=True) + b"\n" for key in keys)
        fetched.unlink()
