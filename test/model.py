"""A plain model of where Linux stops, from path_resolution(7) and execve(2).

It shares no code with the launcher, and random_trees.py checks it against the real kernel too.
"""
import errno
import os
import re
import stat
import struct

from support import TRUE, loader_of, read


class Stop(Exception):
    """The kernel gives `errno` at the real path `at`. For a loop, `loop` has all that are in it."""

    def __init__(self, code, at, loop=(), link=None):
        self.errno, self.at, self.loop = code, at, loop
        self.link = link  # the link whose target has the missing name
        self.asker = self.asked = None  # the file that named the path, and how it spelled that


def resolve(path):
    here = "/" if path.startswith("/") else os.getcwd()
    pending = [(name, None) for name in path.split("/")]  # Each has the link that it came from.
    followed = []
    while pending:
        name, link = pending.pop(0)
        if not os.path.isdir(here):
            raise Stop(errno.ENOTDIR, here)
        if name == "":
            continue
        if not os.access(here, os.X_OK):
            raise Stop(errno.EACCES, here)
        entry = os.path.normpath(os.path.join(here, name))
        if not os.path.lexists(entry):
            raise Stop(errno.ENOENT, entry, link=link)
        if not os.path.islink(entry):
            here = entry
            continue
        if len(followed) == 40:
            raise Stop(errno.ELOOP, entry, [seen for seen in followed if followed.count(seen) > 1])
        followed.append(entry)
        target = os.readlink(entry)
        here = "/" if target.startswith("/") else here
        pending[:0] = [(name, entry) for name in target.split("/")]
    return here


def open_executable(path, asker=None):
    try:
        file = resolve(path)
        if not stat.S_ISREG(os.stat(file).st_mode) or not os.access(file, os.X_OK):
            raise Stop(errno.EACCES, file)
        return file
    except Stop as stop:
        stop.asker, stop.asked = asker, path
        raise


def execute(path):
    file, scripts = open_executable(path), []
    while (contents := read(file)).startswith(b"#!"):
        interpreter, after = re.match(rb"#![ \t]*([^ \t\n\0]*)(\n?)", contents).groups()
        if not interpreter:
            raise Stop(errno.ENOEXEC if after else errno.EACCES, file)
        scripts.append(file)
        file = open_executable(os.fsdecode(interpreter), file)
        if len(scripts) > 5:
            loop = scripts[scripts.index(file):] if file in scripts else ()
            raise Stop(errno.ELOOP, scripts[-1], loop)

    if not is_program(contents):
        raise Stop(errno.ENOEXEC, file)
    if (asked := loader_of(contents)) is not None:
        loader = open_executable(asked, file)
        if not is_program(read(loader)):
            raise Stop(errno.EIO if os.path.getsize(loader) < 64 else errno.ELIBBAD, loader)


def is_program(contents):
    """Whether this is an ELF file for this machine, with all of its program headers."""
    if len(contents) < 64 or contents[:4] != b"\x7fELF" or contents[18:20] != TRUE[18:20]:
        return False
    table, count = struct.unpack_from("=Q16xH", contents, 32)
    return table + 56 * count <= len(contents)


def find_stop(path):
    """Returns None if the file would start."""
    try:
        execute(path)
    except Stop as stop:
        return stop
