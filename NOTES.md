# Notes

## Open questions about the spec
- **Did a script start if `#!/usr/bin/env NAME` can't find NAME?** The kernel did start env, so the
  report says that it started, and passes env's exit code on. It names NAME as the obstacle only if
  that obstacle was seen before the launch, and env then exits with 126 or 127.
- **How can a launcher be given arguments that are too large to launch anything?** It can't, on its
  own command line. So `--args-from FILE` reads more of them from a file.
- **Should a command be launched if it can't be given all that it would inherit?** It is if that's
  only the signal settings below, which can't be passed on. It isn't if it would lose a descriptor,
  since rule 5 promises those.

## Rules that must always hold
1. My command is launched at most once.
2. If my command started, I'm never told that it didn't, whatever its exit code, and I get that code.
3. If my command didn't start, I never get an exit code of 0.
4. A diagnosis names the exact path or argument at fault, and agrees with the error that the kernel
   gave. Otherwise it says that the cause is unknown.
5. My command gets the arguments, variables and streams that I gave, byte for byte.
6. The launcher changes no file. A repair is only suggested.
7. No file name can forge a line of the report, or run as code when I paste a repair.

## Other rules
- The first executable file on PATH is launched, as in a shell. If it fails, no later one is tried.
- With no executable file on PATH, the first file or link of that name is tried, and then anything
  else of that name. If there's nothing, nothing is launched, and the error is given as ENOENT, even
  if a folder couldn't be searched. The report then names that folder.
- An empty entry of PATH is the working folder, a `~` in one isn't expanded, and an unset PATH is
  `/bin:/usr/bin`. Shell builtins, functions and aliases aren't commands.
- A file with no `#!` line isn't handed to a shell, since that would be a second launch.
- Only the first obstacle is diagnosed, so a repair may uncover another.
- A program whose loader starts but can't find a shared library has started. The loader says why.
- Only /usr/bin/env and /bin/env are looked through, one level deep, and only with a plain name or
  `-S` and a plain name.
- Env is blamed only if every candidate for NAME has an obstacle. The cause is then the one at which
  env gave up, such as a loop of links, or else that of the file that the rules above would choose.
- Arguments from `--args-from` come after those on the command line. The command's name is argument 0.
- A signal that would end the launcher is passed on to the command, but SIGINT and SIGQUIT aren't if
  a standard stream is a terminal, which sends them to the command itself. SIGKILL, SIGABRT and the
  faults can't be caught, and kill both. The launcher ignores SIGPIPE and SIGXFSZ.
- If the command dies of SIGINT, SIGTERM or SIGHUP, the launcher ends by the same signal.
- The command starts with no signals blocked and no ambient capabilities. Signals that were ignored
  still are, except SIGPIPE, SIGCHLD and SIGXFSZ. The runtime resets these, and can't be told not to.
- Nothing is launched, and the exit code is 125, if the hard limit on open files is below 12, or if
  an inherited descriptor above 2 is within 22 of that limit or beyond it. The runtime would drop
  such a descriptor. Without /proc it can't be seen, and is dropped.
- A standard stream that was closed reaches the command as /dev/null, on which reads or writes fail.
- Variables whose names begin with `STET_` may arrive in another order. One of them is dropped if it
  has a slash in its name, has no `=`, or repeats an earlier name.
