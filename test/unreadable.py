#!/usr/bin/env python3
"""Hides each subset of a chain's files from the launcher, though the kernel can still run them.

A report may then know less, but all that it says has to be true.
"""
import itertools
import os
import re
import subprocess
import sys

from support import PROGRAM, TRUE, can_close_folders, loader_of, put, read, with_loader

CHAIN = ["./first/job", "./inner", "./app", "./loader"]
FILES = [*CHAIN, "./second/job"]  # The last is on PATH too, and is never tried.


def launch(*words):
    return subprocess.run([PROGRAM, *words], env={"PATH": "first:second"},
                          capture_output=True, text=True).stderr


def check_busy(busy, hidden):
    with open(busy, "ab"):
        report = launch("job")
    if not report:
        return  # A few versions of Linux run a file that's open for writing.

    context = f"{busy} is busy and {hidden} are hidden, but the report is\n{report}"
    assert set(re.findall(r"(\S+) is open for writing", report)) <= {busy}, context
    if not set(hidden) & set(CHAIN[:CHAIN.index(busy) + 1]):
        assert f"cause: {busy} is open for writing" in report, context


if not can_close_folders():
    sys.exit()

put("first/job", "#!./inner some words\n")
put("inner", "#!./app some more words\n")
put("app", with_loader("./loader"))
put("loader", read(loader_of(TRUE)))
put("second/job", "#!./gone\n")
for choices in itertools.product([False, True], repeat=len(FILES)):
    hidden = list(itertools.compress(FILES, choices))
    for file in FILES:
        os.chmod(file, 0o311 if file in hidden else 0o755)
    for busy in CHAIN:
        check_busy(busy, hidden)
