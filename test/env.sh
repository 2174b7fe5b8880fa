#!/bin/bash
# Scripts that the kernel starts, but that may get no further than their #! line.
set -eu
. "$(dirname "$0")/helpers.sh"

mkdir first second
PATH=$PWD/first:$PWD/second:/usr/bin:/bin

expect_only_its_exit_code() {
  expect_exit "$1" "$PROGRAM" "$2"
  [ "$(tail -n 1 err)" = "whystart: $2 started, and then exited with code $1" ] || fail 'said more'
}

program windows '#!/usr/bin/env sh\r\nexit 0\r\n'
expect_cause 127 './windows has a carriage return in its #! line' ./windows
expect_report './windows started, but only as far as env, which exited with code 127'
expect_repair_works ./windows

program unsplit '#!/usr/bin/env sh -e\n'
expect_cause 127 "./unsplit gives env 'sh -e' as one name" ./unsplit
expect_repair_works ./unsplit
program unsplit '#!/usr/bin/env sh /dev/null\n'
expect_cause 127 "./unsplit gives env 'sh /dev/null' as one name" ./unsplit

# Linux only drops the blanks at the end of a line if a line feed follows them.
program unended '#!/usr/bin/env sh '
expect_cause 127 "./unended gives env 'sh ' as one name" ./unended
expect_repair_works ./unended
program unended '#!/usr/bin/env '
expect_only_its_exit_code 127 ./unended

program job '#!/usr/bin/env -S lang -x\nexit 127\n'
expect_cause 127 'lang was not found on PATH' ./job
printf '#!/bin/sh\n' > first/lang
expect_cause 126 "$(pwd -P)/first/lang is a file that you may not execute" ./job

# Env gives up at a loop, and never sees that file.
ln -s loop loop
PATH=loop:$PATH expect_cause 126 './loop is a link that leads back to itself' ./job

# The search stops at the folder, before it comes to the return or the space.
for ending in '\r' ' -e'; do
  program astray "#!/usr/bin/env gone/sh$ending\n"
  expect_cause 127 './gone does not exist' ./astray
done

# Here env gets past a broken candidate, so the 127 is the interpreter's own.
program first/lang '#!/no/such/sh\n'
program second/lang '#!/bin/sh\nexit 127\n'
expect_only_its_exit_code 127 ./job

# Here it hands a file with no #! line to a shell.
program second/lang 'exit 127\n'
expect_only_its_exit_code 127 ./job

# And here the interpreter is only missing after it has run.
program second/lang '#!/bin/sh\nrm "$0"\nexit 127\n'
expect_only_its_exit_code 127 ./job
[ ! -e second/lang ]

# Glibc passes over an entry that's too long, and tries the working folder in its place.
program local '#!/bin/sh\necho ran\nexit 127\n'
program nearby '#!/usr/bin/env local\n'
PATH=$(printf '/x%.0s' {1..2100}):$PATH expect_only_its_exit_code 127 ./nearby

# Nor is env blamed after a run at any length of entry near the limits on a name and on a path.
for size in {254..258} {4088..4098}; do
  for unit in x /; do
    entry=$(printf "%${size}s" | tr ' ' $unit)
    for path in "$entry"{,:gone,:.} {gone,.}":$entry"; do
      PATH=$path "$PROGRAM" ./nearby > out 2> err || true
      [ "$(< out)" != ran ] || expect_report 'started, and then exited with code 127'
    done
  done
done

# Whatever byte is in the line, and wherever, env isn't blamed once the interpreter has run. A line
# with no command would have env run the script for ever, but it takes this name for a variable.
program first/lang '#!/bin/sh\necho ran\nexit 127\n'
runs=0
for byte in $(printf '\\%03o ' {0..127} 133 160); do
  for words in {,"-S "}{"lang${byte}x","${byte}lang"} "-S ${byte}x lang"; do
    program odd= "#!/usr/bin/env $words\n"
    "$PROGRAM" ./odd= > out 2> err || true
    [ "$(< out)" = ran ] || continue
    runs=$((runs + 1))
    expect_report 'started, and then exited with code 127'
  done
done
[ $runs -ge 10 ]

# The shell starts, and then rejects its argument.
program strict '#!/bin/sh -e\r\nexit 0\r\n'
expect_exit 2 "$PROGRAM" ./strict
expect_report './strict started, and then exited with code 2'
expect_report 'note: The #! line of ./strict ends in a carriage return'

# Env stops at a file that's being written, and never comes to that file's missing interpreter.
program first/lang '#!/no/such/sh\n'
if ./job 3>> first/lang 2> /dev/null || [ $? = 126 ]; then  # A few versions of Linux allow this.
  expect_only_its_exit_code 126 ./job 3>> first/lang
fi
