# Notes

## Open questions about the spec
- **Did a script start if `#!/usr/bin/env NAME` can't find NAME?** The kernel did start env, so the
  report says that it started, and passes env's exit code on. It names NAME as the obstacle only if
  that obstacle was seen before the launch, and env then exits with 126 or 127.
- **How can a launcher be given arguments that are too large to launch anything?** It can't, on its
  own command line. So `--args-from FILE` reads more of them from a file.

## Rules that must always hold
1. My command is launched at most once.
2. If my command started, I'm never told that it didn't, whatever its exit code, and I get that code.
3. If my command didn't start, I never get an exit code of 0.
4. A diagnosis names the exact path or argument at fault, and agrees with the error that the kernel
   gave. Otherwise it says that the cause is unknown.
5. My command gets the arguments, variables and streams that I gave, byte for byte.
6. The launcher changes no file. A repair is only suggested.
7. No file name can forge a line of the report, or run as code when I paste a repair.
