#!/usr/bin/env python3
"""Wherever a program or its loader is cut off, it either runs, or the report names that file."""
import re
import resource
import subprocess

from support import PROGRAM, TRUE, loader_of, put, read, with_loader

DAMAGE = r"(?:cause|note): (\S+) is (?:a damaged|not a loader|shorter than)"

resource.setrlimit(resource.RLIMIT_CORE, (0, 0))
put("script", "#!./cut\n")
put("app", with_loader("./cut"))
for command, whole in [("./cut", TRUE), ("./script", TRUE), ("./app", read(loader_of(TRUE)))]:
    for size in [*range(4, 1500, 41), *range(1500, len(whole), len(whole) // 100), len(whole)]:
        put("cut", whole[:size])
        result = subprocess.run([PROGRAM, command], capture_output=True, errors="replace")
        expected = ["./cut"] if result.returncode else []
        assert re.findall(DAMAGE, result.stderr) == expected, f"at {size} bytes: {result.stderr}"

# A whole program that crashes isn't called damaged.
result = subprocess.run([PROGRAM, "sh", "-c", "kill -SEGV $$"], capture_output=True, text=True)
assert result.stderr == "whystart: sh started, and then was killed by SIGSEGV\n", result.stderr
