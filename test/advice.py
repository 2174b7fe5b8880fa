#!/usr/bin/env python3
"""Follows the advice for a broken #! line. The script then has to run as its author meant."""
import itertools
import os
import re
import subprocess

from support import PROGRAM, put


def launch(command):
    return subprocess.run([PROGRAM, command], env={"PATH": "bin"}, capture_output=True, text=True,
                          timeout=20)


def check_namesake(name, argument, is_usable):
    """`argument` may be empty, and `is_usable` says whether bin has a working `name`."""
    put("job", f"#!/gone/{name} {argument}\n")
    report = launch("./job").stderr
    offer = re.search(r"^repair: PATH has (\S+), (?:so the line could be (.*))?", report, re.M)
    assert bool(offer) == is_usable, report
    if offer:
        put("job", (offer[2] or f"#!{offer[1]} {argument}") + "\n")
        meant = subprocess.check_output([f"bin/{name}", *argument.split(), "./job"],
                                        env={"PATH": "bin"}, text=True)
        assert launch("./job").stdout == meant, report


def check_line_ending(line, ending):
    put("job", f"{line}{ending}\n")
    report = launch("./job").stderr
    assert "cause: ./job has a carriage return" in report, report
    subprocess.run(["/bin/bash", "-c", report.splitlines()[-1]], check=True)
    assert launch("./job").stdout == "./job\n", f"{ending!r} wasn't mended by\n{report}"


put("bin/lang", '#!/bin/sh\necho "$@"\n')
put("bin/broken", "#!/gone/other\n")
put("bin/caller", "#!./job\n")
os.symlink("../job", "bin/itself")
os.symlink("/usr/bin/env", "bin/env")
for name, words in itertools.product(["lang", "broken", "caller", "itself"], ["", "-e", "-e -u"]):
    check_namesake(name, words, name == "lang")
check_namesake("env", "lang", True)

for line in "#!bin/lang", "#!/usr/bin/env lang":
    for tail in sorted(set(map("".join, itertools.product(["", *"\r\n\t "], repeat=3)))):
        check_line_ending(line, "\r" + tail)
