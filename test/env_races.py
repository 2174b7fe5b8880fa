#!/usr/bin/env python3
"""Env may meet something other than what the launcher saw before the launch."""
import os
import subprocess

from support import PROGRAM, put

RUNNER = "#!/bin/sh\necho ran\nexit 127\n"


def launch(meanwhile):
    """Calls `meanwhile` once env has been launched, while its loader waits to read a named pipe."""
    os.mkfifo("pause")
    launcher = subprocess.Popen([PROGRAM, "./job"], env={"PATH": "a:b", "LD_PRELOAD": "./pause"},
                                stdout=subprocess.PIPE, stderr=subprocess.PIPE, text=True)
    with open("pause", "wb"):
        os.remove("pause")
        meanwhile()
    return launcher.communicate()


put("job", "#!/usr/bin/env lang\n")
printed, report = launch(lambda: put("a/lang", RUNNER))
assert printed == "ran\n" and report.endswith("started, and then exited with code 127\n"), report
