#!/usr/bin/env python3
"""Launches random paths in random trees, and compares each report with the real kernel's answer.

Every file can be read, so no cause may be unknown, and what's said of a culprit has to be true.
"""
import collections
import errno
import os
import random
import re
import shutil
import subprocess

NAMES = ["a", "b", "c", "d"]


def random_path(rng):
    names = rng.choices(NAMES * 4 + [".", "..", ""], k=rng.choice([1, 1, 1, 2, 2, 3]))
    return rng.choice(["", "./", os.getcwd() + "/"]) + (names[0] or ".") + "".join(
        "/" + name for name in names[1:])


def fill(rng, folder, depth):
    for name in NAMES:
        path = f"{folder}/{name}"
        kind = rng.choice(["folder", "link", "link", "script", "script", "script", "other", "none"])
        if kind == "folder":
            os.mkdir(path)
            if depth < 2:
                fill(rng, path, depth + 1)
        elif kind == "link":
            os.symlink(random_path(rng), path)
        elif kind != "none":
            interpreter = rng.choice([random_path(rng), random_path(rng), "/bin/true"])
            line = "#!" + rng.choice(["", " \t"]) + interpreter
            line += rng.choice(["", "\n", "\n", "\n", " -x\n", "\r\n", " \r\n", "\0x"])
            with open(path, "w") as file:
                file.write(line if kind == "script" else rng.choice(["", "text\n", "#!", "#! \n"]))
            os.chmod(path, rng.choice([0o755] * 7 + [0o644]))


def errno_of(action):
    try:
        action()
    except OSError as error:
        return error.errno


def first_line(path):
    with open(path, "rb") as file:
        return file.readline()


# What each finding says of its culprit.
FINDINGS = {
    "does not exist": lambda p: errno_of(lambda: os.lstat(p)) == errno.ENOENT,
    "is a broken link": lambda p: os.path.islink(p) and not os.path.exists(p),
    "is a link that leads back": lambda p: (
        os.path.islink(p) and errno_of(lambda: os.stat(p)) == errno.ELOOP),
    "is not a folder": os.path.isfile,
    "is a folder, and not": os.path.isdir,
    "is a file that you may not": lambda p: os.path.isfile(p) and not os.access(p, os.X_OK),
    "has a carriage return": lambda p: first_line(p).endswith(b"\r\n"),
    "has a #! line that names no": lambda p: first_line(p).strip() == b"#!",
    "closes a loop": lambda p: errno_of(lambda: subprocess.run([p])) == errno.ELOOP,
    "is empty": lambda p: os.path.getsize(p) == 0,
    "is text with no": lambda p: first_line(p) == b"text\n",
}


def check(path):
    """Returns the finding, or None if the command started."""
    refusal = errno_of(lambda: subprocess.run([path]))
    result = subprocess.run([os.environ["PROGRAM"], path], capture_output=True, text=True)
    report = result.stderr
    if refusal is None:
        assert (result.returncode, report) == (0, ""), report
        return None

    assert result.returncode == (127 if refusal == errno.ENOENT else 126), report
    assert report.splitlines()[0].endswith(f"({errno.errorcode[refusal]})"), report
    culprit, said = re.search(r"^cause: (\S+) (.*)", report, re.MULTILINE).groups()
    culprit = culprit.strip("$'").replace("\\r", "\r")
    finding = next((known for known in FINDINGS if said.startswith(known)), None)
    assert finding and FINDINGS[finding](culprit), report
    return finding


seen = collections.Counter()
top = os.getcwd()
for seed in range(int(os.environ.get("TREES", 300))):
    rng = random.Random(seed)
    os.makedirs("tree/x/y/z")  # This is deep enough that a path's .. stays in the tree.
    os.chdir("tree/x/y/z")
    fill(rng, ".", 0)
    for path in [f"./{name}" for name in NAMES] + [random_path(rng) + "/a" for _ in range(3)]:
        try:
            seen[check(path)] += 1
        except AssertionError as error:
            raise SystemExit(f"seed {seed}, path {path}:\n{error}")
    os.chdir(top)
    shutil.rmtree("tree")

assert set(seen) == {None, *FINDINGS}, f"some findings never came up: {seen}"
