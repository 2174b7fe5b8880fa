#!/bin/bash
# Scripts that env would run again for ever.
set -eu
. "$(dirname "$0")/helpers.sh"

# A launch of one of these would never end.
as_ordinary_user+=(timeout 20)

program tool '#!/usr/bin/env GREETING=hello sh\necho "$GREETING"\n'
expect_cause 126 './tool would be run again by env for ever' ./tool
[ "$(head -n 1 err)" = 'whystart: ./tool did not start: it was not launched' ] || fail 'headline'
expect_report "./tool is a script for /usr/bin/env, with the argument 'GREETING=hello sh'"
expect_report "sed -i '1s/env/env -S/' ./tool"

program outer '#!./tool\necho outer\n'
expect_cause 126 './tool would be run again' ./outer
expect_repair_works ./outer
[ "$(< out)" = hello ]

program node_tool '#!/usr/bin/env node --max-old-space-size=4096\n'
expect_cause 126 './node_tool would be run again' ./node_tool
expect_report 'env -S'

for words in '' ' A=b' ' A=b\tC=d' ' A=b \r'; do
  program bare "#!/usr/bin/env$words\necho hello\n"
  expect_cause 126 './bare would be run again' ./bare
  expect_report 'repair: Name an interpreter'
done

# The repair is for the script itself, whatever links lead to it or to env.
ln -s /usr/bin/env env.link
ln -s linked alias
program linked '#! ./env.link LC_ALL=C sh\n'
expect_cause 126 './linked would be run again' ./alias
expect_repair_works ./alias
[ -L alias ]

# A later copy on PATH is only pointed out if it wouldn't do the same.
mkdir first second third
cp bare first/job
cp bare second/job
cp tool third/job
PATH=first:second:third:$PATH expect_cause 126 './first/job would be run again' job
expect_report 'first/job (tried):'
expect_report 'note: Nothing was found in the way of third/job'

program split '#!/usr/bin/env -S GREETING=hello sh\necho "$GREETING"\n'
expect_exit 0 "$PROGRAM" ./split
[ "$(< out)" = hello ]

program a=b '#!/usr/bin/env GREETING=hello sh\necho "$GREETING"\n'
expect_exit 0 "$PROGRAM" ./a=b echo other
[ "$(< out)" = other ]

# What the kernel itself would refuse never comes to env, and keeps the kernel's error.
program outer '#!./bare\n'
program quiet '#!/bin/true\n'
if ! ./quiet 3>> quiet 2> /dev/null; then  # A few versions of Linux allow this.
  expect_cause 126 './bare is open for writing' ./outer 3>> bare
  expect_cause 126 './outer is open for writing' ./outer 3>> outer
fi

head -c $((32 * $(getconf PAGESIZE))) /dev/zero | tr '\0' x > long
expect_cause 126 'argument 1 ' --args-from long ./bare
expect_report '(E2BIG)'

# A file that can't be read is launched, and so it runs until it's stopped.
if can_close_folders; then
  chmod 111 bare
  expect_exit 124 "${as_ordinary_user[@]}" timeout 2 "$PROGRAM" ./bare
  ! grep -q 'did not start' err || fail 'refused'
fi
