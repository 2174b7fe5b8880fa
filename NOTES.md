# Notes

## Open questions about the spec
- **Did a script start if `#!/usr/bin/env NAME` can't find NAME?** The kernel did start env, so the
  report says that it started, and passes env's exit code on. It names NAME as the obstacle only if
  that obstacle was seen both before and after the launch, and env's exit code is the one that it
  would give. An interpreter that comes and goes in between is still missed. Only tracing the command
  would be sure, and that would stop set-user-ID programs and debuggers from working.
- **Did a program start if it's cut short after its headers?** The kernel kills it with SIGSEGV and
  gives no errno, so the report says that it started, and names the file in a note. The alternative is
  to say that it didn't, which would be wrong for one that ran until it needed the missing part.
- **Should `#!/usr/bin/env node --x=1` be launched?** Env takes those words for a variable, and runs
  the script again for ever, as it does without the launcher. It's launched, with no diagnosis. The
  alternative is to refuse it, though the kernel wouldn't.
- **Should the launcher stay to report how the command ended?** It does, and it can't tell who sent a
  signal. So one that's sent to the whole process group may arrive twice, as may Ctrl-C when no stream
  is a terminal. When one is, `kill -INT` of the launcher alone is lost. A shell doesn't see a command
  that stops only itself, and a stream that the command closes stays open. Replacing the launcher
  with the command would mend these, but lose the "started" line and the diagnosis of env.
- **How can a launcher be given arguments that are too large to launch anything?** It can't, on its
  own command line. So `--args-from FILE` reads more of them from a file.
- **Should a command be launched if it can't be given all that it would inherit?** It is if that's
  only the signal settings below, which can't be passed on. It isn't if it would lose a descriptor,
  since rule 5 promises those.

## Rules that must always hold
1. My command is launched at most once.
2. If my command started, I'm never told that it didn't, whatever its exit code, and I get that code.
3. If my command didn't start, I never get an exit code of 0.
4. A diagnosis names the exact path or argument at fault, and agrees with the error that the kernel
   gave. Otherwise it says that the cause is unknown.
5. My command gets the arguments, variables and streams that I gave, byte for byte.
6. The launcher changes no file. A repair is only suggested.
7. No file name can forge a line of the report, or run as code when I paste a repair.

## Other rules
- The first executable file on PATH is launched, as in a shell. If it fails, no later one is tried.
- With no executable file on PATH, the first file or link of that name is tried, and then anything
  else of that name. If there's nothing, nothing is launched, and the error is given as ENOENT, even
  if a folder couldn't be searched. The report then names that folder.
- An empty entry of PATH is the working folder, a `~` in one isn't expanded, and an unset PATH is
  `/bin:/usr/bin`. Shell builtins, functions and aliases aren't commands.
- A file with no `#!` line isn't handed to a shell, since that would be a second launch.
- Only the first obstacle is diagnosed, so a repair may uncover another.
- A program whose loader starts but can't find a shared library has started. The loader says why.
- Only /usr/bin/env and /bin/env are looked through, one level deep, and only with a plain name or
  `-S` and a plain name.
- Env is blamed only if every candidate for NAME has an obstacle. The cause is then the one at which
  env gave up, such as a loop of links, or else that of the file that the rules above would choose.
  A path of over 4,095 bytes doesn't count, since env may then look elsewhere.
- Arguments from `--args-from` come after those on the command line. The command's name is argument 0.
  The option may be given once. Its file is read whole, at some 200 bytes of memory for each argument.
- If the arguments are too large together, the cause is unknown when a file in the chain can't be
  read, or a variable repeats a name, lacks one or has a slash in it. Without /proc such a variable
  isn't noticed, and the wrong argument may be named.
- A program on PATH is suggested for a missing interpreter only if nothing is found in its way.
- A descriptor's file, as in /dev/stdin, and a closed working folder are named by their full paths. If
  this user can't reach them that way, they keep their names in /proc/self.
- A signal that would end the launcher is passed on to the command, but SIGINT and SIGQUIT aren't if
  a standard stream is a terminal, which sends them to the command itself. SIGKILL, SIGABRT and the
  faults can't be caught, and kill both. The launcher ignores SIGPIPE and SIGXFSZ.
- If the command dies of SIGINT, SIGTERM or SIGHUP, the launcher ends by the same signal.
- The command starts with no signals blocked and no ambient capabilities. Signals that were ignored
  still are, except SIGPIPE, SIGCHLD and SIGXFSZ. The runtime resets these, and can't be told not to.
- Nothing is launched, and the exit code is 125, if the hard limit on open files is below 12, or if
  an inherited descriptor above 2 is within 22 of that limit or beyond it. The runtime would drop
  such a descriptor. Without /proc it can't be seen, and is dropped.
- A standard stream that was closed reaches the command as /dev/null, on which reads or writes fail.
- Variables whose names begin with `STET_` may arrive in another order. One of them is dropped if it
  has a slash in its name, has no `=`, or repeats an earlier name.
