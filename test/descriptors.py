#!/usr/bin/env python3
"""Under any limit on open files, the command gets all its descriptors, or isn't launched at all."""
import os
import re
import resource
import subprocess

from support import PROGRAM, put

os.mkdir("empty")
os.symlink("/bin/ls", "list")
put("unmarked/list", "", 0o644)


def launch(command, limit, inherited=()):
    def prepare():
        for number in inherited:
            os.dup2(0, number)
        resource.setrlimit(resource.RLIMIT_NOFILE, (limit, limit))

    return subprocess.run([PROGRAM, *command], preexec_fn=prepare,
                          env={"PATH": "empty:unmarked:."}, stdin=subprocess.DEVNULL,
                          close_fds=False, capture_output=True, text=True)


def is_launched(limit, inherited):
    result = launch(["list", "/proc/self/fd", "/gone"], limit, inherited)
    context = (limit, inherited, result)
    if result.returncode == 2:
        listed = {int(word) for word in result.stdout.split()[1:]}
        assert listed > {0, 1, 2, *inherited} and len(listed) == len(inherited) + 4, context
        assert result.stderr.splitlines()[1:] == [
            "whystart: list started, and then exited with code 2"], context
        return True

    # With only a few to spare, the runtime stops before the launcher's own code begins.
    assert result.stdout == "", context
    if result.returncode == 102:
        assert limit - sum(number < limit for number in inherited) <= 5, context
    else:
        assert result.returncode == 125, context
        asked = re.search(rf"nothing was launched.* from {limit} to (\d+)", result.stderr)
        assert asked and int(asked[1]) > limit, context
    return False


os.closerange(3, 1024)
for inherited, least in [([], 12), ([3], 26), ([3, 4, 5], 28), ([40], 63), (range(3, 30), 52)]:
    for limit in range(3, 70):
        assert is_launched(limit, inherited) == (limit >= least), (limit, inherited)

# The least limit is enough for a whole diagnosis too.
put("job", "#!unmarked/list\n")
reports = [launch(["job"], limit).stderr for limit in (12, 1000)]
assert reports[0] == reports[1] and "cause: ./unmarked/list is a file" in reports[0], reports
