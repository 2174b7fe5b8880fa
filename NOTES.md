# Notes

## Rules that must always hold
1. My command is launched at most once.
2. If my command started, I'm never told that it didn't, whatever its exit code, and I get that code.
3. If my command didn't start, I never get an exit code of 0.
4. A diagnosis names the exact path or argument at fault, and agrees with the error that the kernel
   gave. Otherwise it says that the cause is unknown. Only a refusal under rule 8 has no such error.
5. My command gets the arguments, variables and streams that I gave, byte for byte.
6. The launcher changes no file. A repair is only suggested.
7. No file name can forge a line of the report, or run as code when I paste a repair.
8. My command is refused for its env line only if env would really run the script again for ever.
   Any other is launched. A refusal never exits with 0, and names the exact script at fault.

## Other rules
- A script that stops in env has started, and I get env's exit code. NAME is blamed only if its
  obstacle was seen both before and after the launch, and the code is the one that it would give.
  The command is never traced, so an interpreter that comes and goes in between is missed.
- A program that's cut short after its headers has started, though the kernel may kill it with
  SIGSEGV at once. A note names the file.
- The first executable file on PATH is launched, as in a shell. If it fails, no later one is tried.
- With no executable file on PATH, the first file or link of that name is tried, and then anything
  else of that name. If there's nothing, nothing is launched, and the error is given as ENOENT, even
  if a folder couldn't be searched. The report then names that folder.
- An empty entry of PATH is the working folder, a `~` in one isn't expanded, and an unset PATH is
  `/bin:/usr/bin`. Shell builtins, functions and aliases aren't commands.
- A file with no `#!` line isn't handed to a shell, since that would be a second launch.
- Only the first obstacle is diagnosed, so a repair may uncover another.
- A program whose loader starts but can't find a shared library has started. The loader says why.
- Only /usr/bin/env and /bin/env are looked through, one level deep, and only with a plain name or
  `-S` and a plain name. So a looping script that env finds by its name isn't refused.
- A line that names a link to one of those two is refused as they are. Env is taken to be the usual
  program, and a security policy or a binfmt_misc rule that would stop the loop isn't seen.
- Under rule 8, a script that README.md says is refused is still launched if:
  - its line has no argument and its path begins with `-`, which env takes for an option.
  - a file in the chain is known to be open for writing. Linux won't tell that of another user's.
  - the arguments are too large, or would be with the #! lines' words counted twice.
  - the line or the environment sets `LD_PRELOAD`, `LD_AUDIT`, `LD_TRACE_LOADED_OBJECTS`,
    `LD_DEBUG=help`, or an `LD_LIBRARY_PATH` with a folder that holds libc.so.6.
- Env is blamed only if every candidate for NAME has an obstacle. The cause is then the one at which
  env gave up, such as a loop of links, or else that of the file that the rules above would choose.
  A path of over 4,095 bytes doesn't count, since env may then look elsewhere.
- A #! line is too long if the 256 bytes that Linux reads run out before the interpreter's path has
  ended, or begun. A blank line that ends within them names no interpreter.
- Arguments from `--args-from` come after those on the command line. The command's name is argument 0.
  The option may be given once. Its file is read whole, at some 200 bytes of memory for each argument.
- If the arguments are too large together, the cause is unknown when a file in the chain can't be
  read, or a variable repeats a name, lacks one or has a slash in it. Without /proc such a variable
  isn't noticed, so the wrong argument may be named, and tens of thousands of variables take seconds.
- A program on PATH is suggested for a missing interpreter only if nothing is found in its way.
- A descriptor's file, as in /dev/stdin, and a closed working folder are named by their full paths. If
  this user can't reach them that way, they keep their names in /proc/self.
- The launcher stays until the command ends, and can't tell who sent a signal. So one that's sent to
  the whole process group may arrive twice, as may Ctrl-C when no stream is a terminal. When one is,
  `kill -INT` of the launcher alone is lost. A shell doesn't see a command that stops only itself,
  and a stream that the command closes stays open.
- A signal that would end the launcher is passed on to the command, but SIGINT and SIGQUIT aren't if
  a standard stream is a terminal, which sends them to the command itself. SIGKILL, SIGABRT and the
  faults can't be caught, and kill both. The launcher ignores SIGPIPE and SIGXFSZ.
- If the command dies of SIGINT, SIGTERM or SIGHUP, the launcher ends by the same signal.
- The command starts with no signals blocked and no ambient capabilities. Signals that were ignored
  still are, except SIGPIPE, SIGCHLD and SIGXFSZ. The runtime resets these, and can't be told not to.
  The command is launched all the same.
- Nothing is launched, and the exit code is 125, if the hard limit on open files is below 12, or if
  an inherited descriptor above 2 is within 22 of that limit or beyond it. The runtime would drop
  such a descriptor. Without /proc it can't be seen, and is dropped.
- A standard stream that was closed reaches the command as /dev/null, on which reads or writes fail.
- Variables whose names begin with `STET_` may arrive in another order. One of them is dropped if it
  has a slash in its name, has no `=`, or repeats an earlier name. The runtime is slow to pass on
  thousands of these: 20,000 take 2 seconds.
