#!/usr/bin/env python3
"""Reads #! lines that end in every way, at each byte around the last that Linux reads."""
import itertools
import os
import re
import subprocess

from support import PROGRAM, put, read_words

ENDINGS = ["", "\n", "\0\n"]


def launch():
    return subprocess.run([PROGRAM, "./job"], capture_output=True, text=True)


def check_length(blanks, path, ending):
    """The line is too long exactly if the 256 bytes have no room for the byte after its path."""
    start = f"#!{blanks}{path}"
    put("job", start + ending)
    report = launch().stderr
    context = f"{len(blanks)} blanks, {path!r} and {ending!r} gave\n{report}"
    if len(start) >= 256:
        assert "\ncause: ./job has a #! line that is too long.\n" in report, context
    elif path:
        assert report == "", context
    else:
        assert "\ncause: ./job has a #! line that names no interpreter.\n" in report, context


def check_argument(line):
    """The chain has to give the argument that the kernel passes, or none if it passes none."""
    put("job", line)
    put("show", "#!/bin/sh\nprintf '%s\\n' \"$@\"\n")
    passed = subprocess.check_output(["./job"], text=True).split("\n")[:-2]
    os.chmod("show", 0o644)
    report = launch().stderr
    shown = re.findall(r"^  ./job is a script for show, with the argument (.*)", report, re.M)
    assert read_words(shown) == passed, f"{line!r} passes {passed}, but the report is\n{report}"


for path, blank, ending in itertools.product(["", "/bin/true", "/" * 200 + "bin/true"], " \t",
                                             ENDINGS):
    for size in [*range(250, 268), 300, 5000]:
        check_length(blank * (size - len("#!" + path)), path, ending)

for tail, ending in itertools.product(["", " ", "\t ", " a", " a ", "  a b\t "], ENDINGS):
    for size in [0, *range(253, 261)]:
        line = "#!" + ("show" + tail).rjust(size - 2)
        if len(line) - len(tail) < 256:
            check_argument(line + ending)
