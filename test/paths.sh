#!/bin/bash
# Obstacles on the way to the command's file, as the real kernel meets them.
set -eu
. "$(dirname "$0")/helpers.sh"

mkdir -p app/bin
program app/bin/tool '#!/bin/sh\n'

expect_cause 127 './app/lib does not exist' app/lib/tool
expect_cause 126 './app/bin/tool is not a folder' app/bin/tool/
expect_cause 126 './app is a folder, and not a program' ./app
mkfifo -m 755 pipe
expect_cause 126 './pipe is a pipe' ./pipe
long_name=$(printf 'x%.0s' {1..256})
expect_cause 126 "./$long_name ends in a name of more than 255 bytes" "./$long_name"

ln -s app/old/tool inner
ln -s inner outer
expect_exit 127 "$PROGRAM" ./outer
diff - err <<'END'
whystart: ./outer did not start: no such file or directory (ENOENT)
chain:
  ./outer is a link to inner
  ./inner is a link to app/old/tool
  ./inner is a broken link
cause: ./inner is a broken link.
  It points to app/old/tool, but ./app/old does not exist.
repair: Restore ./app/old, or point the link at something that exists.
END

ln -s ping pong
ln -s pong ping
expect_cause 126 './ping is a link that leads back to itself' ./ping

ln -s app/bin/tool link1
for n in {2..41}; do ln -s "link$((n - 1))" "link$n"; done
expect_exit 0 "$PROGRAM" ./link40
expect_cause 126 './link1 is one link too many' ./link41

# The kernel follows the links in /proc, though they can't be read.
expect_cause 127 '/proc/self/cwd/app/lib does not exist' /proc/self/cwd/app/bin/../lib

# My shell doesn't have the launcher's descriptors, so a repair has to name the file itself.
printf '#!/bin/sh\n' > redirected
expect_cause 126 "$(pwd -P)/redirected is a file that you may not execute" /dev/stdin < redirected

# However odd the name, the suggested command repairs that file and does nothing else.
for name in plain -R "it's \$(touch planted)" $'two\nlines\r\xff\e[2J\\'; do
  printf '#!/bin/sh\n' > "./$name"
  expect_exit 126 "$PROGRAM" "./$name"
  expect_repair_works "./$name"
done

# A shell that has no $'…' may not find the file, but it mustn't run part of the name.
name=$'\'; touch planted #\n'
: > "$name"
expect_exit 126 "$PROGRAM" "./$name"
sh -c "$(tail -n 1 err)" 2> /dev/null || true
[ ! -e planted ]

if can_close_folders; then
  chmod 600 app
  expect_cause 126 './app is a folder that you may not enter' ./link1
  expect_repair_works ./link1

  # The working folder may be closed too, as after sudo -u in someone else's home.
  in_closed_folder() (cd app && chmod 600 . && "$@")
  as_ordinary_user=(in_closed_folder "${as_ordinary_user[@]}")
  expect_cause 126 "$(pwd -P)/app is a folder that you may not enter" bin/tool
  chmod 700 app
fi
