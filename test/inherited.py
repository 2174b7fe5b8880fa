#!/usr/bin/env python3
"""Compares what a command inherits through the launcher with what it inherits directly.

The two have to be the same, but for exactly the differences that NOTES.md lists.
"""
import os
import resource
import signal
import subprocess

from support import PROGRAM, execve, put

# The first of these can't be caught or don't end a process, and the runtime keeps the rest for
# itself. 16 is SIGSTKFLT, for which older versions of Python have no name.
NOT_PASSED_ON = {16} | {signal.Signals["SIG" + name] for name in """
    KILL STOP TSTP TTIN TTOU CONT CHLD URG WINCH
    ABRT BUS FPE ILL SEGV SYS TRAP PIPE XFSZ""".split()}


def run(command, prepare):
    result = subprocess.run(command, preexec_fn=prepare, capture_output=True, close_fds=False)
    return result.returncode, result.stdout, result.stderr


def both_ways(command, prepare):
    return run(command, prepare), run([PROGRAM, *command], prepare)


def block(number):
    return lambda: signal.pthread_sigmask(signal.SIG_BLOCK, [number])


def ignore(number):
    return lambda: signal.signal(number, signal.SIG_IGN)


def check_signals():
    show = ["/bin/grep", "-E", "^Sig(Blk|Ign)", "/proc/self/status"]
    signal.pthread_sigmask(signal.SIG_SETMASK, [])
    untouched = run(show, lambda: None)  # With no function, Python would spawn it in another way.
    for number in signal.valid_signals() - {signal.SIGKILL, signal.SIGSTOP}:
        direct, launched = both_ways(show, ignore(number))
        is_reset = number in (signal.SIGPIPE, signal.SIGCHLD, signal.SIGXFSZ)
        assert launched == (untouched if is_reset else direct), (number, launched)
        direct, launched = both_ways(show, block(number))
        assert launched == untouched != direct, (number, launched)

        # Neither costs the exit code, though an ignored SIGCHLD has the kernel discard it.
        for prepare in ignore(number), block(number):
            launched = run([PROGRAM, "/bin/sh", "-c", "exit 3"], prepare)
            assert launched == (3, b"", b"whystart: /bin/sh started, and then exited with code 3\n")


def check_sent_signals():
    """A command that handles a signal gets it, and its exit code comes back."""
    for number in signal.valid_signals() - NOT_PASSED_ON:
        script = f"trap 'exit 9' {int(number)}; echo; for i in $(seq 999); do sleep .02; done"
        with subprocess.Popen([PROGRAM, "/bin/sh", "-c", script], stdin=subprocess.DEVNULL,
                              stdout=subprocess.PIPE, stderr=subprocess.PIPE,
                              preexec_fn=lambda: signal.signal(number, signal.SIG_DFL)) as launcher:
            launcher.stdout.readline()
            launcher.send_signal(number)
            assert launcher.wait() == 9, (number, launcher.returncode)
            assert b"started, and then exited with code 9" in launcher.stderr.read(), number


def check_settings():
    def prepare():
        os.umask(0o27)
        os.nice(3)
        resource.setrlimit(resource.RLIMIT_NOFILE, (100, 1000))
        resource.setrlimit(resource.RLIMIT_CPU, (500, 600))

    show = 'umask; nice; pwd; cat /proc/$$/limits; cut -d " " -f 5,6 /proc/$$/stat'
    direct, launched = both_ways(["/bin/sh", "-c", show], prepare)
    assert launched == direct and direct[1].startswith(b"0027\n"), launched


def check_streams():
    def prepare():
        for number in 0, 3, 9, 200:
            os.dup2(file, number)

    put("stream", "")
    file = os.dup2(os.open("stream", os.O_RDWR | os.O_APPEND), 50, inheritable=False)
    show = "ls /proc/$$/fd; cd /proc/$$; readlink fd/0 fd/3 fd/9 fd/200; cat fdinfo/0 fdinfo/200"
    direct, launched = both_ways(["/bin/sh", "-c", show], prepare)
    assert launched == direct and direct[1].count(b"/stream\n") == 4, launched

    # A standard stream that was closed is /dev/null, which still can't be read.
    show = ["/bin/sh", "-c", "readlink /proc/$$/fd/0; cat 2> /dev/null || echo failed"]
    assert run([PROGRAM, *show], lambda: os.close(0)) == (0, b"/dev/null\nfailed\n", b"")


def variables_seen(entries):
    command = [PROGRAM, "/usr/bin/env", "-0"]
    code, printed, errors = run(["/bin/false"], lambda: execve(command, entries))
    assert (code, errors) == (0, b""), errors
    return printed.split(b"\0")[:-1]


def check_variables():
    odd = [b"Z=1", b"A=1", b"A=2", b"bare", b"=x", b"a/b=", b"\xff=\n\xfe", b"PWD=/gone", b"PATH="]
    assert variables_seen(odd) == odd
    own = [b"STET_=", b"STET_A=a=b", b"STET_\xff=\xfe"]
    assert sorted(variables_seen(own + odd)) == sorted(own + odd)
    assert variables_seen([b"STET_A=1", b"STET_A=2", b"STET_a/b=3", b"STET_bare"]) == [b"STET_A=1"]


check_signals()
check_sent_signals()
check_settings()
check_streams()
check_variables()
