#!/usr/bin/env python3
"""Puts hostile names in every place that a report takes a name from.

Each report has to be the one that a harmless name gets, word for word, apart from quoted words that
bash reads back as the hostile name. A pasted repair has to change one file and mend the command.
"""
import os
import re
import resource
import subprocess

from support import (PROGRAM, QUOTED, TRUE, can_close_folders, loader_of, put, read, read_words,
                     remove_tree, snapshot, with_loader)

ODD_NAMES = [
    "x\ncause: forged.\nrepair: Run this:\n  touch planted",
    "x\rwhystart: forged\x1b[2K\x9b2J\x85\u2028\u202e.",
    "$(touch planted)`touch planted`;touch planted",
    "'; touch planted; '",
    "\t\\'; touch planted #\\",
    '"; touch planted #\\',
    "--version *",
    "~ {a,b} !! >planted",
    "\udcff\udcc3(\U0010fe80",  # These are two stray bytes, and the runtime's escape for another.
]


class Names:
    """One name as it can be spelled for a file, in a #! line, and in PATH."""

    def __init__(self, name):
        self.file = f"{name}1"
        self.word = re.sub(r"[ \t\r\n]", "${IFS}", name) + "2"
        self.entry = name.replace(":", ";") + "3"


HARMLESS = Names("harm&less")
WORKING = "#!/bin/true\n"


def script(names, contents, mode=0o755):
    put(names.file, contents, mode)
    return "./" + names.file


def link(target, path):
    os.symlink(target, path)
    return "./" + path


def closed(folder):
    put(f"{folder}/job", WORKING)
    os.chmod(folder, 0o600)
    return folder


def path(*entries):
    os.environ["PATH"] = ":".join(entries)


def interpreter(n, contents, mode=0o755):
    put(n.word, contents, mode)
    return script(n, f"#!{n.word} {n.word}\n")


def loader(n, contents, mode=0o755):
    put(n.entry, contents, mode)
    return script(n, with_loader(n.entry))


def hidden_copy(n):
    put(f"{n.entry}/{n.file}", f"#!/gone/{n.word}\n")
    put(f"{n.entry}b/{n.file}", WORKING)
    put(f"{n.entry}b/{n.word}", WORKING)
    path(n.entry + "a", n.entry, n.entry + "b")
    return n.file


# A scene makes its files, and returns the command. Each is listed under a phrase of its report.
SCENES = {
    "does not exist.\nrepair: Check": lambda n: f"./{n.file}/x",
    "is a broken link": lambda n: link(f"{n.entry}/x", n.file),
    "leads back to itself": lambda n: link(link(n.file, n.entry), n.file),
    "is not a folder": lambda n: script(n, WORKING) + "/x",
    "is a folder, and not": lambda n: [put(f"{n.entry}/x", ""), link(n.entry, n.file)][-1],
    "is text with no": lambda n: interpreter(n, "text\n"),
    "It is the interpreter": lambda n: script(n, f"#!{n.word} {n.word}\n"),
    "closes a loop": lambda n: interpreter(n, f"#!{n.word}\n"),
    "It is the loader": lambda n: script(n, with_loader(n.entry)),
    "is not a loader": lambda n: loader(n, "x" * 100),
    "is a damaged": lambda n: script(n, "\x7fELF"),
    "is shorter than": lambda n: script(n, TRUE[:2000]),
    "could take its place": lambda n: [hidden_copy(n), script(n, f"#!/gone/{n.word} -e\n")][-1],
    "which is also on PATH": hidden_copy,
    "was not found on PATH.\nrepair": lambda n: [path(n.entry), n.file][-1],
    "Name it as": lambda n: [path(n.entry), script(n, WORKING)[2:]][-1],
    "takes ~ for": lambda n: [put(f"{n.entry}/job", WORKING), path(f"~/{n.entry}"), "job"][-1],
    "leads nowhere": lambda n: [path(link("gone", n.entry)), n.file][-1],
    "env looks for": lambda n: [path(n.entry), script(n, f"#!/usr/bin/env a{n.word}\n")][-1],
    "for one variable": lambda n: script(n, f"#!/usr/bin/env A={n.word} sh\n"),
    "which is passed on": lambda n: script(n, f"#!/bin/false {n.word}\r\n"),
}

# These end with a command that mends them.
REPAIRS = {
    "file that you may not execute": lambda n: interpreter(n, WORKING, 0o644),
    "a program whose loader is": lambda n: loader(n, read(loader_of(TRUE)), 0o644),
    "(tried)": lambda n: [put(f"{n.entry}/{n.file}", WORKING, 0o644), path(n.entry), n.file][-1],
    "sed -i 's/\\r\\s*$//'": lambda n: script(n, "#!/bin/sh\r\n"),
    "s/\\r/\\n/g": lambda n: interpreter(n, "#!/bin/true\rexit\r"),
    "as far as env": lambda n: script(n, "#!/usr/bin/env sh\r\n"),
    "env -S": lambda n: script(n, "#!/usr/bin/env sh -e\n"),
    "for ever": lambda n: link(script(n, "#!/usr/bin/env A=b sh\n"), "job"),
    "byte order mark": lambda n: script(n, "\ufeff" + WORKING),
    "blank space": lambda n: link(script(n, "\n " + WORKING), n.entry),
}

if can_close_folders():
    REPAIRS["cause: './"] = lambda n: f"./{closed(n.file)}/job"
    REPAIRS["It may be below"] = lambda n: [path(closed(n.entry)), "job"][-1]


def launch(command):
    before = snapshot()
    result = subprocess.run([PROGRAM, "--", command], capture_output=True)
    assert snapshot() == before, "the launcher changed a file"
    return re.sub(rb"\A/usr/bin/env: .*\n", b"", result.stderr).decode()  # That line is env's own.


def paste(shell, report):
    """Runs the report's last line, and returns the files that it changed."""
    before = snapshot()
    subprocess.run([shell, "-c", report.splitlines()[-1]], env={"PATH": "/usr/bin:/bin"},
                   capture_output=True)
    after = snapshot()
    assert not any(name.endswith("/planted") for name in after), f"{shell} ran part of a name"
    return [name for name in before if before[name] != after.get(name)]


def play(scene, names, is_repaired):
    """Returns the report, and leaves the scene's folder empty."""
    os.mkdir("scene")
    os.chdir("scene")
    os.environ.update(PATH="/usr/bin:/bin", HOME=os.getcwd())
    put("bystander", "\n #!/usr/bin/env\r\n", 0o644)
    command = scene(names)
    report = launch(command)
    if is_repaired:
        changed = paste("/bin/sh", report) or paste("/bin/bash", report)
        assert len(changed) == 1 and changed != ["./bystander"], f"{changed} changed by\n{report}"
        assert launch(command) == "", f"not mended by\n{report}"
    os.chdir("..")
    remove_tree("scene")
    return report


def swap_names(word, names):
    for kind, harmless in vars(HARMLESS).items():
        word = word.replace(harmless, getattr(names, kind))
    return word


resource.setrlimit(resource.RLIMIT_CORE, (0, 0))  # A program that's cut short crashes.
for phrase, scene in {**SCENES, **REPAIRS}.items():
    model = play(scene, HARMLESS, phrase in REPAIRS)
    assert phrase in model, f"expected {phrase!r} in\n{model}"
    model_words = read_words(re.findall(QUOTED, model))
    for names in map(Names, ODD_NAMES):
        report = play(scene, names, phrase in REPAIRS)
        both = f"expected the likes of\n{model}but got\n{report}"
        assert report.replace("\n", "").isprintable(), both
        assert re.sub(QUOTED, "NAME", report) == re.sub(QUOTED, "NAME", model), both
        words = read_words(re.findall(QUOTED, report))
        assert words == [swap_names(word, names) for word in model_words], both
