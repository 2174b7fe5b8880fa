#!/bin/bash
# Obstacles in a script's first line, as the real kernel meets them.
set -eu
. "$(dirname "$0")/helpers.sh"

program windows '#!/bin/sh\r\nexit 0\r\n'
ln -s windows deploy
expect_cause 127 './windows has a carriage return in its #! line' ./deploy
expect_report "\$'/bin/sh\\r'"
expect_repair_works ./deploy
[ -L deploy ]

program old_mac '#!/bin/sh\rexit 0\r'
expect_cause 127 './old_mac has a carriage return in its #! line' ./old_mac
expect_repair_works ./old_mac

program padded '#!/bin/sh\r \nexit 0\n'
expect_cause 127 './padded has a carriage return in its #! line' ./padded
expect_repair_works ./padded

program marked '\xef\xbb\xbf#!/bin/sh\n'
expect_cause 126 './marked has a byte order mark' ./marked
expect_repair_works ./marked

program late '\n  #!/bin/sh\n'
expect_cause 126 './late has blank space before its #!' ./late
expect_repair_works ./late

# A shell would run this itself after the kernel refused it, which would be a second launch.
program bare 'touch ran\n'
expect_cause 126 './bare is text with no #! line' ./bare
[ ! -e ran ]

for line in '#!' '#! \n' "#!$(printf %200s)\necho hello\n"; do
  program blank "$line"
  expect_cause 126 './blank has a #! line that names no interpreter' ./blank
done

program longest "#!$(printf '/%.0s' {1..247})bin/sh\n"
expect_exit 0 "$PROGRAM" ./longest
program too_long "#!$(printf '/%.0s' {1..248})bin/sh\n"
expect_cause 126 './too_long has a #! line that is too long' ./too_long

for blanks in 247 300; do
  program wide "#!$(printf "%${blanks}s")/bin/sh\necho hello\n"
  expect_cause 126 './wide has a #! line that is too long' ./wide
  expect_report 'first 256 bytes'
  expect_report 'Remove any blanks before the path, or use a shorter path'
done

program inner '#!/no/such/python -u\n'
program outer '#!./inner\n'
expect_cause 127 '/no/such/python does not exist' ./outer
expect_report 'the #! line of ./inner names'

program relative '#!sh\n'
expect_cause 127 'sh does not exist' ./relative
expect_report 'in the working folder, and not on PATH'

program ping '#!./pong\n'
program pong '#!./ping\n'
expect_cause 126 './pong closes a loop of interpreters' ./ping

program script1 '#!/bin/true\n'
for n in {2..6}; do program "script$n" "#!./script$((n - 1))\n"; done
expect_exit 0 "$PROGRAM" ./script5
expect_cause 126 './script1 is one script too many' ./script6

chmod -x script1
expect_cause 126 './script1 is a file that you may not execute' ./script2
expect_repair_works ./script2

if can_close_folders; then
  chmod 111 inner
  expect_cause 127 unknown ./outer
  expect_report './inner could not be examined'
fi

# Of the files in a chain, the one that's being written is named.
cp /bin/true busy
program waiting '#!./busy\n'
if ! ./waiting 3>> busy 2> /dev/null; then  # A few versions of Linux allow this.
  expect_cause 126 './busy is open for writing' ./waiting 3>> busy
  expect_cause 126 './waiting is open for writing' ./waiting 3>> waiting

  # A script that can't be read isn't accused in place of the interpreter that it hides.
  if can_close_folders; then
    chmod 111 waiting
    expect_cause 126 unknown ./waiting 3>> busy
  fi
fi
