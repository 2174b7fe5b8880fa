#!/usr/bin/env python3
"""Hides files and variables from the launcher, though the kernel still takes account of them.

A report may then know less, but all that it says has to be true.
"""
import errno
import itertools
import os
import re
import resource
import subprocess
import sys

from support import PROGRAM, TRUE, can_close_folders, execve, loader_of, put, read, with_loader

CHAIN = ["./first/job", "./inner", "./app", "./loader"]
FILES = [*CHAIN, "./second/job"]  # The last is on PATH too, and is never tried.
PLAIN_VARIABLES = [b"PATH=first:second", b"A=1", b"EMPTY=", b"\xff=\xfe=", b"STET_A=1"]
ODD_VARIABLES = [start + b"x" * 50 for start in (b"a/b=", b"A=", b"bare", b"=", b"STET_A=")]


def launch(*words, variables=()):
    def start():
        execve([PROGRAM, *words], [*PLAIN_VARIABLES, *variables])

    return subprocess.run(["/bin/false"], preexec_fn=start, capture_output=True, text=True).stderr


def fits(count, variables):
    """Whether the kernel takes the command with this many arguments."""
    def start():
        os._exit(execve(["job", *["x"] * count], [*PLAIN_VARIABLES, *variables], "first/job"))

    return {0: True, errno.E2BIG: False}[subprocess.call(["/bin/false"], preexec_fn=start)]


def check_oversized(hidden=(), variables=()):
    report = launch("--args-from", "many", "job", variables=variables)
    context = f"{hidden or variables} are hidden, but the report is\n{report}"
    if blamed := re.search(r"cause: argument (\d+) .* does not fit", report):
        position = int(blamed[1])
        assert fits(position - 1, variables) and not fits(position, variables), context
    else:
        assert (variables or set(hidden) & set(CHAIN)) and "cause: unknown" in report, context

    # One that's too long by itself is at fault, whatever else takes up room.
    report = launch("--args-from", "long", "job", variables=variables)
    assert re.search("cause: argument 2 .* is too long", report), report


def check_busy(busy, hidden):
    with open(busy, "ab"):
        report = launch("job")
    if not report:
        return  # A few versions of Linux run a file that's open for writing.

    context = f"{busy} is busy and {hidden} are hidden, but the report is\n{report}"
    assert set(re.findall(r"(\S+) is open for writing", report)) <= {busy}, context
    if not set(hidden) & set(CHAIN[:CHAIN.index(busy) + 1]):
        assert f"cause: {busy} is open for writing" in report, context


if not can_close_folders():
    sys.exit()

put("first/job", "#!./inner some words\n")
put("inner", "#!./app some more words\n")
put("app", with_loader("./loader"))
put("loader", read(loader_of(TRUE)))
put("second/job", "#!./gone\n")
put("many", "x\0" * 20_000)
put("long", "x\0" + "x" * 32 * resource.getpagesize())

# This gives the least room for arguments that Linux allows.
resource.setrlimit(resource.RLIMIT_STACK, (512 << 10, 512 << 10))
for variable in ODD_VARIABLES:
    check_oversized(variables=[variable])

for choices in itertools.product([False, True], repeat=len(FILES)):
    hidden = list(itertools.compress(FILES, choices))
    for file in FILES:
        os.chmod(file, 0o311 if file in hidden else 0o755)
    check_oversized(hidden)
    for busy in CHAIN:
        check_busy(busy, hidden)
