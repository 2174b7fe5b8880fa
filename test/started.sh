#!/bin/bash
# A command that starts behaves as it would without the launcher.
set -eu
. "$(dirname "$0")/helpers.sh"

# Arguments, variables, input and other descriptors all arrive unchanged.
arguments=('' -- --help 'a b' $'\xff\r' $'\xf4\x8f\xba\x80')
expect_exit 0 "$PROGRAM" /usr/bin/printf '[%s]' "${arguments[@]}"
printf '[%s]' "${arguments[@]}" | cmp - out
[ ! -s err ]
expect_exit 0 env -i A=$'\xff' STET_B=2 "$PROGRAM" /usr/bin/env
printf 'A=\xff\nSTET_B=2\n' | cmp - <(LC_ALL=C sort out)
echo input | expect_exit 0 "$PROGRAM" /bin/sh -c 'cat >&7' 7> seventh
[ "$(cat seventh)" = input ]

# It runs once, and no exit code makes it look missing.
for code in 1 126 127; do
  program job "#!/bin/sh\necho ran >> runs.$code\nexit $code\n"
  expect_exit $code "$PROGRAM" ./job
  [ "$(cat err)" = "whystart: ./job started, and then exited with code $code" ]
  [ "$(cat runs.$code)" = ran ]
done

program vanishes '#!/bin/sh\nrm vanishes\nexit 127\n'
expect_exit 127 "$PROGRAM" ./vanishes
expect_report 'started, and then exited with code 127'

expect_exit 137 "$PROGRAM" /bin/sh -c 'kill -KILL $$'
expect_report 'started, and then was killed by SIGKILL'

expect_exit 127 "$PROGRAM" ./absent
expect_report './absent did not start'

# A signal for the launcher reaches the command, which may handle it.
program patient '#!/bin/sh\ntrap "exit 9" TERM\nkill $PPID\nfor i in $(seq 99); do sleep .1; done\n'
expect_exit 9 "$PROGRAM" ./patient
expect_exit 143 "$PROGRAM" /bin/sh -c 'kill $PPID; exec sleep 20'
expect_report 'started, and then was killed by SIGTERM'

# So may a signal that isn't a request to stop, and the command's exit code still comes back.
program alarmed '#!/bin/sh\ntrap "exit 9" ALRM\nkill -ALRM $PPID\nfor i in 1 2 3; do sleep 1; done\n'
expect_exit 9 "$PROGRAM" ./alarmed
