#!/usr/bin/env python3
"""Env may meet something other than what the launcher saw before the launch."""
import itertools
import os
import subprocess

from support import PROGRAM, put, remove_tree

# Each makes an entry of PATH in which env can't start lang.
OBSTACLES = {
    "missing": os.mkdir,
    "not a folder": lambda entry: put(entry, ""),
    "loop": lambda entry: os.symlink(entry, entry),
    "not executable": lambda entry: put(f"{entry}/lang", "#!/bin/sh\n", 0o644),
    "no interpreter": lambda entry: put(f"{entry}/lang", "#!./gone\n"),
}


def launch(meanwhile):
    """Calls `meanwhile` once env has been launched, while its loader waits to read a named pipe."""
    os.mkfifo("pause")
    launcher = subprocess.Popen([PROGRAM, "./job"], env={"PATH": "a:b", "LD_PRELOAD": "./pause"},
                                stdout=subprocess.PIPE, stderr=subprocess.PIPE, text=True)
    with open("pause", "wb"):
        os.remove("pause")
        meanwhile()
    return launcher.communicate()


def check_unchanged():
    _, report = launch(lambda: None)
    assert "only as far as env" in report, report


def check_mended(entry, code):
    def mend():
        os.rename(entry, "aside")
        put(f"{entry}/lang", f"#!/bin/sh\necho ran\nexit {code}\n")

    printed, report = launch(mend)
    if printed:
        assert report.endswith(f"started, and then exited with code {code}\n"), report
    else:
        assert os.path.islink("a"), "only a loop makes env give up before the second entry"


def check_busy(entry):
    """No trace sees this obstacle, so the only sign of it is a change in the exit code."""
    def exit_code():
        return subprocess.run(["./job"], env={"PATH": "a:b"}, capture_output=True).returncode

    if os.path.isfile(f"{entry}/lang"):
        usual = exit_code()
        with open(f"{entry}/lang", "ab"):
            _, report = launch(lambda: None)
            assert ("only as far as env" in report) == (exit_code() == usual), report


CHECKS = [(check_unchanged, ()), (check_busy, ("a",)), (check_busy, ("b",))]
CHECKS += [(check_mended, case) for case in itertools.product("ab", (127, 126))]
for first, second, (check, case) in itertools.product(OBSTACLES, OBSTACLES, CHECKS):
    put("scene/job", "#!/usr/bin/env lang\n")
    os.chdir("scene")
    OBSTACLES[first]("a")
    OBSTACLES[second]("b")
    try:
        check(*case)
    except AssertionError as error:
        raise SystemExit(f"{first}, {second}, {check.__name__}{case}:\n{error}")
    os.chdir("..")
    remove_tree("scene")
