#!/bin/bash
# The search of PATH. Only the launcher is given the PATH under test.
set -eu
. "$(dirname "$0")/helpers.sh"

with_path() {
  local as_ordinary_user=("${as_ordinary_user[@]}" /usr/bin/env "PATH=$1" "HOME=$PWD")
  "${@:2}"
}

mkdir empty unmarked broken good
printf '#!/bin/sh\n' > unmarked/tool
program broken/tool '#!/no/such/sh\n'
program good/tool '#!/bin/sh\necho good\n'

expect_exit 0 env PATH=empty:unmarked:good:broken "$PROGRAM" tool
[ "$(cat out)" = good ]

# The command sees the name that it was called by, and not its path.
expect_exit 0 "$PROGRAM" sh -c 'echo $0'
[ "$(cat out)" = sh ]

# Every candidate is traced, but no second one is launched.
ln -s /bin/sh good/sh
expect_exit 127 env PATH=empty:unmarked:broken:good "$PROGRAM" tool
[ ! -s out ]
diff - <(head -n 9 err) <<'END'
whystart: tool did not start: no such file or directory (ENOENT)
chain:
  ./empty/tool does not exist
  ./unmarked/tool is a file that you may not execute
  broken/tool (tried):
    ./broken/tool is a script for /no/such/sh
    /no/such/sh does not exist
  good/tool:
    ./good/tool is a script for /bin/sh
END
expect_report 'cause: /no/such/sh does not exist'
expect_report 'repair: PATH has good/sh, so the line could be #!/usr/bin/env sh'
expect_report 'note: Nothing was found in the way of good/tool, which is also on PATH.'

with_path empty:unmarked expect_cause 126 './unmarked/tool is a file that you may not execute' tool
with_path empty expect_cause 127 'tool was not found on PATH' tool
with_path good expect_cause 127 "'' is an empty name" ''
with_path good expect_cause 127 "\$'tool\\r' was not found on PATH" $'tool\r'
expect_report 'carriage return'

# If this script's line asked env for its namesake, the script would run itself for ever.
program broken/python '#!/no/such/python\n'
with_path broken expect_cause 127 '/no/such/python does not exist' python
expect_report 'repair: Install it'

program here '#!/bin/sh\n'
with_path empty expect_cause 127 'here was not found on PATH' here
expect_report 'repair: Name it as ./here'
expect_exit 0 env PATH=empty: "$PROGRAM" here

with_path '~/good' expect_cause 127 'tool was not found on PATH' tool
expect_report "PATH has '~/good'"

ln -s loop loop
with_path empty:loop expect_cause 127 'tool was not found on PATH' tool
expect_report "the link ./loop"

if can_close_folders; then
  chmod 600 good
  with_path empty:good expect_cause 127 'tool was not found on PATH' tool
  expect_report 'It may be below ./good, a folder that you may not enter'
  with_path empty:good expect_repair_works tool
fi
