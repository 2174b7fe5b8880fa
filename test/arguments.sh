#!/bin/bash
# The limits on arguments, which have to agree with the real kernel's to the byte.
set -eu
. "$(dirname "$0")/helpers.sh"

letters() { head -c "$1" /dev/zero | tr '\0' x; }

printf 'b c\0\0\xff\n\0' > few
expect_exit 0 "$PROGRAM" --args-from few printf '[%s]' a
printf '[a][b c][][\xff\n]' | cmp - out
expect_exit 125 "$PROGRAM" --args-from absent touch ran
[ ! -e ran ]

# A second file mustn't silently replace the first.
expect_exit 125 "$PROGRAM" --args-from few --args-from /dev/null touch ran
[ ! -e ran ]

# The launcher's own complaints aren't part of a report, but no name can add a line to them either.
for option in --args-from= --unknown; do
  expect_exit 125 "$PROGRAM" "$option"$'a\ncause: forged' true
  [ "$(wc -l < err)" = 1 ] || fail 'a name added a line'
done

longest=$((32 * $(getconf PAGESIZE) - 1))
letters $longest > one
expect_exit 0 "$PROGRAM" --args-from one true first
letters $((longest + 1)) > one
expect_cause 126 "argument 2 ($(letters 40)...) is too long" --args-from one true first

# The report says how many bytes to remove. It still fails with one fewer, and then runs.
program inner '#!/bin/true -x\n'
program outer '#!./inner some words\n'
for stack_kb in 400 8192 65536; do
  ulimit -S -s $stack_kb 2> /dev/null || continue
  limit=$((stack_kb < 512 ? 131072 : stack_kb > 24576 ? 6291456 : stack_kb * 256))
  count=$(((limit - 60000) / 10))
  yes x | head -n $count | tr '\n' '\0' > many
  for command in true ./outer; do
    with_last() { cat many <(letters "$1") > all; }
    with_last 70000
    expect_cause 126 "argument $((count + 1)) " --args-from all $command
    excess=$(sed -n 's/^repair: Remove at least \([0-9,]*\) .*/\1/p' err | tr -d ,)
    with_last $((70000 - excess + 1))
    expect_cause 126 "argument $((count + 1)) " --args-from all $command
    with_last $((70000 - excess))
    expect_exit 0 "${as_ordinary_user[@]}" "$PROGRAM" --args-from all $command
  done
done

# Far more than any limit.
seq 3000000 | tr '\n' '\0' > huge
expect_cause 126 'argument ' --args-from huge true
expect_report 'is the first that does not fit'

# This variable takes up room too, but the launcher can't read it, so it can't tell what fits.
expect_exit 126 env "a/b=$(letters 50000)" "$PROGRAM" --args-from huge true
expect_report 'cause: unknown'
