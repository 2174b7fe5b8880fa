#!/usr/bin/env python3
"""Reaches each obstacle from every working folder and descriptor on the way to it.

The repair has to mend the command when it's pasted into a shell that has none of those descriptors.
"""
import itertools
import os
import subprocess

from support import PROGRAM, can_close_folders, put, remove_tree

FILE = "a/b/job"
OBSTACLES = {
    "mode": lambda: os.chmod(f"{TOP}/{FILE}", 0o644),
    "return": lambda: put(f"{TOP}/{FILE}", "#!/bin/true\r\n"),
}
if can_close_folders():
    OBSTACLES["closed folder"] = lambda: os.chmod(f"{TOP}/a/b", 0o600)

TOP = os.getcwd()
ROUTES = [*itertools.product([".", "/proc/self/cwd", "/dev/fd/{}"], ["a", "a/b"]),
          ("/dev/fd/{}", FILE)]

for obstacle, (route, start) in itertools.product(OBSTACLES, ROUTES):
    put(FILE, "#!/bin/true\n")
    descriptor = os.open(start, os.O_RDONLY)
    if "{}" not in route:
        os.chdir(start)
    OBSTACLES[obstacle]()

    command = [PROGRAM, route.format(descriptor) + FILE.removeprefix(start)]
    report = subprocess.run(command, pass_fds=[descriptor], capture_output=True, text=True).stderr
    context = f"{obstacle}, by {route} from {start}:\n{report}"
    if (obstacle, start) == ("closed folder", FILE):
        assert report == "", context  # This route begins beyond the folder.
    else:
        repair = report.splitlines()[-1]
        assert repair.startswith(("  chmod ", "  sed ")), context
        assert subprocess.call(["/bin/bash", "-c", repair]) == 0, context
        assert subprocess.call([PROGRAM, f"{TOP}/{FILE}"]) == 0, context

    os.chdir(TOP)
    os.close(descriptor)
    remove_tree("a")
