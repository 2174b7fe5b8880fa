#!/usr/bin/env python3
"""Launches random paths in random trees, and compares each report with the real kernel's answer.

Every file can be read, so no cause may be unknown, and what's said of a culprit has to be true. The
culprit also has to be where the kernel stopped. A model says where that is, and the kernel confirms
it: the errno is the model's, and a tripwire that's put in that place goes off.
"""
import collections
import errno
import os
import random
import re
import resource
import signal
import subprocess

import model
from support import PROGRAM, TRUE, can_close_folders, loader_of, put, read, remove_tree, with_loader

NAMES = ["a", "b", "c", "d"]
KINDS = ["folder"] * 2 + ["link"] * 3 + ["script"] * 4 + ["program"] * 2 + ["other", "none"]
RUNNER = os.path.abspath("runner")
NOT_ON_PATH = "was not found on PATH"
CAN_CLOSE_FOLDERS = can_close_folders()


def random_path(rng):
    names = rng.choices(NAMES * 4 + [".", "..", ""], k=rng.choice([1, 1, 1, 2, 2, 3]))
    return rng.choice(["", "./", os.getcwd() + "/"]) + (names[0] or ".") + "".join(
        "/" + name for name in names[1:])


def random_script(rng):
    interpreter = rng.choice([random_path(rng), random_path(rng), "/bin/true", RUNNER])
    line = "#!" + rng.choice(["", " \t"]) + interpreter
    return line + rng.choice(["", "\n", "\n", "\n", " -x\n", "\r\n", " \r\n", "\0x"])


def random_program(rng):
    foreign = TRUE[:18] + b"\x77\x77" + TRUE[20:]
    loaders = [random_path(rng), *NAMES]
    return rng.choice([TRUE, foreign, TRUE[:10], TRUE[:100], *map(with_loader, loaders)])


def fill(rng, folder, depth):
    for name in NAMES:
        path, kind = f"{folder}/{name}", rng.choice(KINDS)
        mode = rng.choice([0o755] * 7 + [0o644])
        if kind == "folder":
            os.mkdir(path)
            if depth < 2:
                fill(rng, path, depth + 1)
            os.chmod(path, rng.choice([0o755] * 3 + [0o644]))
        elif kind == "link":
            os.symlink(rng.choice([random_path(rng)] * 15 + [loader_of(TRUE)]), path)
        elif kind == "script":
            put(path, random_script(rng), mode)
        elif kind == "program":
            put(path, random_program(rng), mode)
        elif kind == "other":
            put(path, rng.choice(["", "text\n", "#!", "#! \n"]), mode)


def errno_of(action):
    try:
        action()
    except OSError as error:
        return error.errno


def first_line(path):
    with open(path, "rb") as file:
        return file.readline()


# What each finding says of its culprit.
FINDINGS = {
    "does not exist": lambda p: errno_of(lambda: os.lstat(p)) == errno.ENOENT,
    "is a broken link": lambda p: os.path.islink(p) and not os.path.exists(p),
    "is a link that leads back": lambda p: (
        os.path.islink(p) and errno_of(lambda: os.stat(p)) == errno.ELOOP),
    "is not a folder": os.path.isfile,
    "is a folder, and not": os.path.isdir,
    "is a file that you may not": lambda p: os.path.isfile(p) and not os.access(p, os.X_OK),
    "has a carriage return": lambda p: first_line(p).endswith(b"\r\n"),
    "has a #! line that names no": lambda p: first_line(p).strip() == b"#!",
    "closes a loop": lambda p: errno_of(lambda: subprocess.run([p])) == errno.ELOOP,
    "is empty": lambda p: os.path.getsize(p) == 0,
    "is text with no": lambda p: first_line(p) == b"text\n",
    "is a damaged": lambda p: os.path.getsize(p) <= 100,
    "is built for machine type 30583": lambda p: read(p)[18:20] == b"\x77\x77",
    "is not a loader": lambda p: not model.is_program(read(p)),
}
if CAN_CLOSE_FOLDERS:
    FINDINGS["is a folder that you"] = lambda p: os.path.isdir(p) and not os.access(p, os.X_OK)


def refusal_of(path):
    return errno_of(lambda: subprocess.run([path], capture_output=True))


def trips(path, place):
    """Whether the kernel looks at `place` on its way along `path`."""
    if os.path.lexists(place):
        os.rename(place, place + ".aside")
    os.symlink("x" * 256, place)
    refusal = refusal_of(path)
    os.remove(place)
    if os.path.lexists(place + ".aside"):
        os.rename(place + ".aside", place)
    return refusal == errno.ENAMETOOLONG


def named(pattern, report):
    """Returns the path that stands at the pattern's {}."""
    found = re.search(pattern.format(r"(\S+)"), report, re.MULTILINE)
    assert found, f"expected {pattern} in\n{report}"
    return found[1].strip("$'").replace("\\r", "\r")


def real(path):
    """Returns the path with no links in it, but for its last name."""
    folder, name = os.path.split(path)
    return os.path.normpath(os.path.join(os.path.realpath(folder), name))


def check_cause(path, report):
    """Checks that the report blames what stops `path`, and returns its finding."""
    stop = model.find_stop(path)
    assert stop and stop.errno == refusal_of(path), f"the model is wrong about\n{report}"
    if stop.at.startswith(os.getcwd() + "/"):  # Nothing outside the tree may be touched.
        assert trips(path, stop.at), f"the kernel doesn't reach {stop.at}"

    culprit = named("^cause: {} ", report)
    said = re.search(r"^cause: \S+ (.*)", report, re.MULTILINE)[1]
    finding = next((known for known in FINDINGS if said.startswith(known)), None)
    assert finding and FINDINGS[finding](culprit), report

    # A missing name is put down to the link or the line that asked for it.
    if stop.errno != errno.ENOENT:
        is_exact = real(culprit) in (stop.loop or [stop.at])
    elif stop.link:
        absent = named("but {} does not exist", report)
        is_exact = (real(culprit), real(absent)) == (stop.link, stop.at)
    elif stop.asker and stop.at.endswith("\r"):
        sought = named(r"search is for {}\.$", report)
        is_exact = (real(culprit), sought) == (stop.asker, stop.asked)
    elif stop.asker:
        asker = named("(?:line of|loader that) {} (?:names|was linked)", report)
        is_exact = (real(asker), culprit) == (stop.asker, stop.asked)
    else:
        is_exact = real(culprit) == stop.at
    assert is_exact, f"the kernel stopped at {stop.at}, but the report is\n{report}"
    return finding


def check_started(name, direct, result):
    """Checks that the launcher's `result` is that of a `direct` run, with one true line added."""
    code, line = direct.returncode, f"whystart: {name} started, and then "
    if code < 0:
        code, line = 128 - code, line + f"was killed by {signal.Signals(-code).name}\n"
    else:
        line = line + f"exited with code {code}\n" if code else ""
    report = re.sub(r"note: .* carriage return.*\n\Z", "", os.fsdecode(result.stderr))
    assert (result.returncode, result.stdout) == (code, direct.stdout), report
    assert report == os.fsdecode(direct.stderr) + line, report


def is_executable(path):
    return os.path.isfile(path) and os.access(path, os.X_OK)


def candidates(name):
    if "/" in name:
        return [name]
    return [os.path.join(entry or ".", name) for entry in os.environ["PATH"].split(":")]


def choose(name):
    """Returns the one path that NOTES.md says is tried."""
    preferences = [
        lambda p: "/" in name or is_executable(p),
        lambda p: os.path.islink(p) or os.path.isfile(p),
        os.path.lexists,
    ]
    return next((p for is_fit in preferences for p in candidates(name) if is_fit(p)), None)


def check_blame(name, path, report):
    """Checks a report on `name`, for which `path` was the one to try."""
    if path is None:
        assert f"\ncause: {name} was not found on PATH.\n" in report, report
        return NOT_ON_PATH
    assert "/" in name or named(r"^  {} \(tried\):", report) == path, report
    return check_cause(path, report)


def check(name):
    """Returns the finding, or None if the command started."""
    path = choose(name)
    refusal = refusal_of(path) if path else errno.ENOENT
    result = subprocess.run([PROGRAM, name], capture_output=True)
    report = os.fsdecode(result.stderr)
    if refusal is None:
        assert model.find_stop(path) is None, "the model is wrong"
        check_started(name, subprocess.run([name], executable=path, capture_output=True), result)
        return None

    assert result.returncode == (127 if refusal == errno.ENOENT else 126), report
    headline = rf"whystart: \S+ did not start: .* \({errno.errorcode[refusal]}\)\n"
    assert re.match(headline, report), report
    return check_blame(name, path, report)


def may_get_past_env(path, refusal):
    """Env hands a file in no known format to a shell. Some kernels count a bare #! as one."""
    if refusal in (None, errno.ENOEXEC):
        return True
    at = model.find_stop(path).at
    return refusal == errno.EACCES and is_executable(at) and read(at) == b"#!"


def check_env(name):
    """Like `check`, for a script that has env run `name`."""
    put("../job", f"#!/usr/bin/env {name}\n")
    refusals = {path: refusal_of(path) for path in candidates(name)}
    if any(code == errno.ENOEXEC and first_line(path).startswith(b"\x7fELF")
           for path, code in refusals.items()):
        return None  # Env might have a shell run machine code as if it were a script.

    direct = subprocess.run(["../job"], capture_output=True)
    result = subprocess.run([PROGRAM, "../job"], capture_output=True)
    if any(may_get_past_env(path, code) for path, code in refusals.items()):
        check_started("../job", direct, result)
        return None

    assert direct.stderr.startswith(b"/usr/bin/env: "), "env ran something"
    report = os.fsdecode(result.stderr.removeprefix(direct.stderr))
    assert result.returncode == direct.returncode, report
    assert report.startswith("whystart: ../job started, but only as far as env"), report

    # Env gives up at any other error than these, and never tries the later candidates.
    passed_over = (errno.ENOENT, errno.ENOTDIR, errno.EACCES)
    last = next((path for path, code in refusals.items() if code not in passed_over), None)
    assert not last or os.fsencode(os.strerror(refusals[last])) in direct.stderr, direct.stderr
    return check_blame(name, last or choose(name), report)


resource.setrlimit(resource.RLIMIT_CORE, (0, 0))  # A program that serves as a loader crashes.
put(RUNNER, '#!/bin/sh\necho "$@"\nexit 127\n')  # It runs, and then exits as if it were missing.
os.environ["LC_ALL"] = "C"
seen = collections.defaultdict(set)
top = os.getcwd()
for seed in range(int(os.environ.get("TREES", 300))):
    rng = random.Random(seed)
    os.makedirs("tree/x/y/z")  # This is deep enough that a path's .. stays in the tree.
    os.chdir("tree/x/y/z")
    fill(rng, ".", 0)
    paths = [f"./{name}" for name in NAMES] + [random_path(rng) + "/a" for _ in range(3)]
    cases = [("path", check, path) for path in paths]
    cases += [("search", check, name) for name in NAMES]
    cases += [("env", check_env, name) for name in NAMES + [rng.choice(paths)]]
    for way, checker, name in cases:
        entries = rng.choices([random_path(rng), *NAMES, ".", ""], k=rng.randint(1, 4))
        os.environ["PATH"] = ":".join(entries)
        try:
            seen[way].add(checker(name))
        except AssertionError as error:
            raise SystemExit(f"seed {seed}, {way} {name}, PATH={os.environ['PATH']}:\n{error}")
    os.chdir(top)
    remove_tree("tree")

# None of these is sure to stop env.
FORMATS = {"has a #! line that names no", "is empty", "is text with no", "is a damaged",
           "is built for machine type 30583"}
for way, expected in [("path", set(FINDINGS)), ("search", {*FINDINGS, NOT_ON_PATH}),
                      ("env", {*FINDINGS, NOT_ON_PATH} - FORMATS)]:
    assert seen[way] >= {None, *expected}, f"never came up by {way}: {expected - seen[way]}"
