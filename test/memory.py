#!/usr/bin/env python3
"""Checks that $PROGRAM takes at most twice the memory for many large messages as for one.

The optional arguments are the number of messages, and the bytes in each one's attachment.
"""
import base64
import contextlib
import os
import pathlib
import random
import shutil
import subprocess
import sys
import time

COUNT, SIZE = map(int, sys.argv[1:] or [20, 2_000_000])
rng = random.Random(1)


def attachment():
    return (
        b"Content-Type: multipart/mixed; boundary=B\n\n--B\n\nHello\n--B\n"
        b"Content-Type: application/pdf; name=scan.pdf\nContent-Transfer-Encoding: base64\n\n"
        + base64.encodebytes(rng.randbytes(SIZE))
        + b"\n--B--\n"
    )


def encoded_forward():
    return b"Content-Type: message/rfc822\nContent-Transfer-Encoding: base64\n\n" + base64.encodebytes(attachment())


def stray_line():
    return b">From ann\n" + attachment()


def unreadable():
    """The reader fails at this name, once it has parsed and decoded the rest."""
    return attachment().replace(b"--B--", b"--B\nContent-Type: a/b; name*=iso-2022-jp-2''%1B.J%1BNA\n\n\n--B--")


def record_peaks(pid, peaks):
    """Notes the most memory that a process has had so far, and so for each process below it."""
    with contextlib.suppress(OSError):  # It has ended.
        for line in pathlib.Path(f"/proc/{pid}/status").read_text().splitlines():
            if line.startswith("VmHWM:"):
                peaks[pid] = int(line.split()[1]) // 1024
        for children in pathlib.Path(f"/proc/{pid}/task").glob("*/children"):
            for child in children.read_text().split():
                record_peaks(child, peaks)


def megabytes(command):
    peaks = {}
    with subprocess.Popen([os.environ["PROGRAM"], *command.split()], stdout=subprocess.DEVNULL) as run:
        while run.poll() is None:
            record_peaks(run.pid, peaks)
            time.sleep(0.005)
    assert run.returncode == 0, command
    return sum(peaks.values())


def measure(make_message, count, commands):
    os.mkdir("mail")
    with open("mail/in", "wb") as out:
        for _ in range(count):
            out.write(b"From ann\nSubject: Scan\n" + make_message() + b"\n")
    used = [megabytes(command) for command in commands]
    shutil.rmtree("mail")
    return used


def check(make_message, commands):
    # A short run can end between two looks, so the most of three counts.
    for_one = map(max, *(measure(make_message, 1, commands) for _ in range(3)))
    for command, one, many in zip(commands, for_one, measure(make_message, COUNT, commands)):
        print(f"{make_message.__name__}, {command}: {one} MB for one, {many} MB for {COUNT}", flush=True)
        assert many <= 2 * one


if not os.path.exists(f"/proc/self/task/{os.getpid()}/children"):
    pathlib.Path(os.environ["SKIP_FILE"]).write_text("It reads each process's memory from Linux's /proc.")
    sys.exit()

check(attachment, [
    "detach mail/in mail/slim mail/files",
    "detach mail/slim mail/again mail/files",
    "restore mail/slim mail/restored mail/files",
    "fetch mail/slim mail/fetched mail/files --subject scan",
    "list mail/slim mail/files",
    "list mail/in --name scan",
])

# This list asks each of the reader's questions about each message.
for kind in [encoded_forward, stray_line, unreadable]:
    check(kind, ["list mail/in --name scan"])
