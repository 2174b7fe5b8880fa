"""Helpers for the Python scripts beside this file, which run $PROGRAM in an empty folder."""
import ctypes
import os
import re
import shutil
import stat
import struct
import subprocess
import sys

PROGRAM = os.environ["PROGRAM"]

# A word as the report quotes it. The apostrophes of its sentences all follow a letter.
QUOTED = r"(?<![a-z])(?:\$'[^']*'|'[^']*'(?:\\''[^']*')*)"


def note_skipped(reason):
    with open(os.environ["SKIP_FILE"], "w") as file:
        print(reason, file=file)


def can_close_folders():
    """Call this first. It may start the script again, without root's power to override modes."""
    os.mkdir("probe", 0o600)
    is_closed = not os.access("probe", os.X_OK)
    os.rmdir("probe")
    if is_closed:
        return True

    dropping = ["setpriv", "--bounding-set=-dac_override,-dac_read_search"]
    if "again" not in sys.argv and shutil.which("setpriv"):
        if subprocess.run([*dropping, "true"], stderr=subprocess.DEVNULL).returncode == 0:
            os.execvp("setpriv", [*dropping, sys.executable, sys.argv[0], "again"])
    note_skipped("closed folders weren't tried, since modes don't bind this user")
    return False


def execve(words, variables, path=None):
    """Unlike Python's own, this can pass repeated or malformed variables. It returns an errno."""
    def strings(items):
        return (ctypes.c_char_p * (len(items) + 1))(*map(os.fsencode, items), None)

    library = ctypes.CDLL(None, use_errno=True)
    library.execve(os.fsencode(path or words[0]), strings(words), strings(variables))
    return ctypes.get_errno()


def put(path, contents, mode=0o755):
    os.makedirs(os.path.dirname(path) or ".", exist_ok=True)
    with open(path, "wb") as file:
        file.write(os.fsencode(contents))
    os.chmod(path, mode)


def remove_tree(top):
    for folder, inner, _ in os.walk(top):
        for path in (f"{folder}/{name}" for name in inner):
            if not os.path.islink(path):
                os.chmod(path, 0o755)
    shutil.rmtree(top)


def snapshot():
    """Returns the mode and the contents of all that can be seen in the working folder."""
    found = {}
    for folder, inner, files in os.walk("."):
        for path in (f"{folder}/{name}" for name in inner + files):
            if os.path.lexists(path):
                mode = os.lstat(path).st_mode
                found[path] = (mode, read(path) if stat.S_ISREG(mode) else None)
    return found


def read(path):
    with open(path, "rb") as file:
        return file.read()


def read_words(words):
    """Returns what bash makes of each of these words."""
    script = "printf '%s\\0' . " + " ".join(words)
    printed = subprocess.run(["/bin/bash", "-c", script], stdout=subprocess.PIPE, check=True).stdout
    return os.fsdecode(printed).split("\0")[1:-1]


def loader_segment(program):
    """Returns where a 64-bit program's header for its loader is, if it has one."""
    table, count = struct.unpack_from("=Q16xH", program, 32)
    entries = range(table, table + 56 * count, 56)
    return next((at for at in entries if struct.unpack_from("=I", program, at) == (3,)), None)


def loader_of(program):
    if loader_segment(program) is None:
        return None
    at, size = struct.unpack_from("=Q16xQ", program, loader_segment(program) + 8)
    return os.fsdecode(program[at:at + size - 1])


def with_loader(loader):
    """Returns a copy of true that asks for this loader."""
    program, stored = bytearray(TRUE), os.fsencode(loader) + b"\0"
    struct.pack_into("=Q", program, loader_segment(program) + 8, len(program))
    struct.pack_into("=Q", program, loader_segment(program) + 32, len(stored))
    return bytes(program) + stored


TRUE = read("/bin/true")
if TRUE[:5] != b"\x7fELF\x02" or loader_segment(TRUE) is None:
    note_skipped("this system's true isn't a 64-bit program with a loader")
    sys.exit()
