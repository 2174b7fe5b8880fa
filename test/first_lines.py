#!/usr/bin/env python3
"""Reads #! lines that end in every way, at each byte around the last that Linux reads."""
import itertools
import subprocess

from support import PROGRAM, put

ENDINGS = ["", "\n", "\0\n"]


def launch():
    return subprocess.run([PROGRAM, "./job"], capture_output=True, text=True)


def check_length(blanks, path, ending):
    """The line is too long exactly if the 256 bytes have no room for the byte after its path."""
    start = f"#!{blanks}{path}"
    put("job", start + ending)
    report = launch().stderr
    context = f"{len(blanks)} blanks, {path!r} and {ending!r} gave\n{report}"
    if len(start) >= 256:
        assert "\ncause: ./job has a #! line that is too long.\n" in report, context
    elif path:
        assert report == "", context
    else:
        assert "\ncause: ./job has a #! line that names no interpreter.\n" in report, context


for path, blank, ending in itertools.product(["", "/bin/true", "/" * 200 + "bin/true"], " \t",
                                             ENDINGS):
    for size in [*range(250, 268), 300, 5000]:
        check_length(blank * (size - len("#!" + path)), path, ending)
