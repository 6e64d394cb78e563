#!/usr/bin/env python3
"""Runs README.md's examples in order, and checks that each prints what's shown below it."""
import os
import pathlib
import re
import subprocess

PROJECT = pathlib.Path(__file__).resolve().parent.parent
EXAMPLE = re.compile(r"```sh\n(.*?)```\n(?:```text\n(.*?)```)?", re.DOTALL)

os.symlink(PROJECT / "demo", "demo")
examples = EXAMPLE.findall((PROJECT / "README.md").read_text(encoding="utf-8"))
assert examples
for commands, shown in examples:
    printed = subprocess.check_output(["sh", "-ec", commands.replace("out/main", '"$PROGRAM"')], text=True)
    assert not shown or printed == shown, printed
