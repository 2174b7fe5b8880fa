#!/usr/bin/env python3
"""The time that a diagnosis takes with a very large environment."""
import itertools
import resource
import subprocess

from support import PROGRAM, put


def launch(words, variables):
    """Returns the report, and the seconds of work, which a busy machine changes little."""
    def spent():
        return sum(resource.getrusage(resource.RUSAGE_CHILDREN)[:2])

    before = spent()
    result = subprocess.run([PROGRAM, *words], env={**variables, "PATH": "/usr/bin:/bin"},
                            capture_output=True, text=True)
    return result.stderr, spent() - before


# This gives 2 MiB for the arguments and the variables.
resource.setrlimit(resource.RLIMIT_STACK, (8 << 20, 8 << 20))
put("many", ("x" * 1000 + "\0") * 2200)

report, seconds = launch(["--args-from", "many", "true"], {f"V{n}": "" for n in range(80_000)})
assert "\ncause: argument 821 " in report, report
assert seconds < 2, f"the diagnosis took {seconds:.1f} s"

# Whatever the variables and the obstacle, eight times as many take about eight times as long.
put("long", "x" * 32 * resource.getpagesize())
put("script", "#!/bin/true\n")
put("lost", "#!/usr/bin/env gone\n")
put("endless", "#!/usr/bin/env\n")
CASES = [["true"], ["gone"], ["./lost"], ["./endless"], ["--args-from", "long", "true"],
         ["--args-from", "many", "true"], ["--args-from", "many", "./script"]]
VARIABLES = [("V{}", ""), ("{}\udcff", "a=\udcfe"), ("a/{}", "b")]
for words, (name, value) in itertools.product(CASES, VARIABLES):
    few, many = (launch(words, {name.format(n): value for n in range(count)})[1]
                 for count in (10_000, 80_000))
    assert many < 16 * few + 0.5, f"{words} with {name!r} went from {few:.2f} s to {many:.2f} s"
