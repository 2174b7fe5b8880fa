#!/usr/bin/env python3
"""Asks the real env which scripts it runs again for ever, and compares the launcher's refusals."""
import bisect
import errno
import itertools
import os
import re
import resource
import subprocess
import sys

from support import PROGRAM, note_skipped, put

VARIABLES = {"PATH": "bin:/usr/bin:/bin", "LC_ALL": "C"}
ROUNDS = 12  # Nothing here that ends takes half as many.


def count_rounds(words, variables):
    """Runs a command directly, and has the loader announce each program that it becomes."""
    rounds = 0
    with subprocess.Popen(words, env={**variables, "LD_SHOW_AUXV": "1"}, stdout=subprocess.PIPE,
                          stderr=subprocess.DEVNULL) as command:
        while rounds < ROUNDS and (line := command.stdout.readline()):
            rounds += line.startswith(b"AT_EXECFN")
        command.kill()
    return rounds


def launch(words, variables=VARIABLES):
    return subprocess.run([PROGRAM, "--", *words], env=variables, capture_output=True, text=True,
                          timeout=30)


def check(words, script, variables=VARIABLES):
    """The command is refused if it never ends, and otherwise does just what it does directly."""
    loops = count_rounds(words, variables) == ROUNDS
    result = launch(words, variables)
    context = f"{words} with {open(script).readline()!r} gave\n{result.stderr}"
    if loops:
        assert (result.returncode, result.stdout) == (126, ""), context
        cause = re.search(r"^cause: (\S+) would be run again by env for ever", result.stderr, re.M)
        assert cause and os.path.abspath(cause[1].strip("'")) == os.path.abspath(script), context
    else:
        direct = subprocess.run(words, env=variables, capture_output=True, text=True)
        assert (result.returncode, result.stderr[:len(direct.stderr)]) == (
            direct.returncode, direct.stderr), context
        assert "did not start" not in result.stderr, context
    return loops


if count_rounds(["/bin/true"], {}) != 1:
    note_skipped("this system's loader can't announce a program")
    sys.exit()

# Each has a script's own path, and a way to spell it. Env finds bin/echo in place of ./echo.
PLACES = [("job", "./job"), ("job", os.path.abspath("job")), ("echo", "echo"), ("a=b", "./a=b"),
          ("c=d/job", "c=d/job"), ("-d/job", "-d/job"), ("job", "./e=f"), ("a=b", "./plain")]
ARGUMENTS = ["", " ", " A=b", " A=b sh", "\tsh --x=1 ", " =", " PATH=/gone", " A=b\r", " \r",
             " true", " -S A=b true", " --x=1", " " + "x" * 250 + "=", " A=" + "x" * 250]
os.symlink("job", "e=f")
os.symlink("a=b", "plain")
os.symlink("/usr/bin/env", "link")
put("bin/echo", "#!/bin/true\n")

seen = set()
for (script, spelled), argument, ending in itertools.product(PLACES, ARGUMENTS, ["\n", ""]):
    put(script, f"#!/usr/bin/env{argument}{ending}")
    if "/" in spelled:
        seen.add(check([spelled, "true"], script))

    # An interpreter is given the inner script's path, so the outer one's spelling doesn't matter.
    # After a path with an = in it, env comes to this argument.
    put("out=er", f"#!{spelled} true\n")
    seen.add(check(["./out=er"], script))
assert seen == {True, False}

for env in "/bin/env", "./link", "//usr/bin/../bin/env", "/bin/true":
    put("job", f"#!{env} A=b\n")
    if os.path.exists(env):
        assert check(["./job"], "job") == (env != "/bin/true")

# A name that's found on PATH is given to env with its folder.
for folder in "a=b.d", "-d", "other":
    put(f"{folder}/found", "#!/usr/bin/env\n")
    check(["found", "/bin/true"], f"{folder}/found", {"PATH": folder})

# A variable may stop env as it's loaded, whether the line sets it or it's inherited.
put("broken/libc.so.6", "")
for name, value, loops in [("LD_TRACE_LOADED_OBJECTS", "", False), ("LD_DEBUG", "help", False),
                           ("LD_LIBRARY_PATH", "gone:broken", False), ("LD_BIND_NOW", "1", True),
                           ("LD_LIBRARY_PATH", "bin:gone", True), ("LD_PRELOAD", "", True)]:
    put("job", f"#!/usr/bin/env {name}={value}\n")
    assert check(["./job"], "job") == loops, name
    put("job", "#!/usr/bin/env\n")
    assert check(["./job"], "job", {name: value}) == loops, name

# Nobody can tell what a library would do. This one is a pipe, which shows that env was launched.
os.mkfifo("library")
for name in "LD_PRELOAD", "LD_AUDIT":
    put("job", f"#!/usr/bin/env {name}=./library\n")
    with subprocess.Popen([PROGRAM, "./job"], stderr=subprocess.DEVNULL) as launcher:
        opened = subprocess.call(["timeout", "30", "sh", "-c", ": > library"])
        launcher.terminate()
    assert opened == 0, f"{name} was refused"


def ending_with(size, command, variables):
    """Returns how a direct run with this many bytes of arguments ends, and leaves them in many."""
    words = ["x" * (size // 2), "x" * (size - size // 2)]
    put("many", "\0".join(words))
    try:
        return "loops" if count_rounds([command, *words], variables) == ROUNDS else "ends"
    except OSError as error:
        return errno.errorcode[error.errno]


# Near the limit on arguments, the kernel may refuse the script, or else env's own launch of it.
resource.setrlimit(resource.RLIMIT_STACK, (1 << 20, 1 << 20))
put("job", "#!/usr/bin/env A=" + "x" * 100 + "\n")
put("outer", "#!." + "/" * 100 + "job -x\n")
for command, variables in itertools.product(["./job", "./outer"], [{}, {"a/b": "hidden"}]):
    sizes = range((256 << 10) - 1000, 256 << 10)
    first = sizes[bisect.bisect(sizes, False,
                                key=lambda size: ending_with(size, command, variables) != "loops")]
    endings = set()
    for size in [first - 400, *range(first, first + 400, 20)]:
        endings.add(ending := ending_with(size, command, variables))
        report = subprocess.run([PROGRAM, "--args-from", "many", command], timeout=30, text=True,
                                env={**variables, "LD_SHOW_AUXV": "1"}, capture_output=True).stderr
        news = {"loops": "it was not launched", "ends": "exited with code 126", "E2BIG": "(E2BIG)"}
        assert news[ending] in report, f"{command} {ending} with {size} bytes, but:\n{report}"
    assert endings == set(news), endings
