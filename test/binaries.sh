#!/bin/bash
# Obstacles in a compiled program, as the real kernel meets them. Each is a changed copy of true.
set -eu
. "$(dirname "$0")/helpers.sh"
export LC_ALL=C

# Copies true to $1, with the bytes of the printf format $3 at offset $2.
changed_copy() {
  cp /bin/true "$1"
  printf "$3" | dd of="$1" bs=1 seek="$2" conv=notrunc status=none
}

if ! loader=$(grep -aboE -m 1 '/lib[a-z0-9/_-]*/ld-[a-z0-9._-]+' /bin/true); then
  echo "this system's true has no loader" > "$SKIP_FILE"
  exit 0
fi

changed_copy app "${loader%%:*}" './ld\0'
expect_cause 127 './ld does not exist' ./app
expect_report 'It is the loader that ./app was linked to use'

program job '#!./app\n'
expect_cause 127 './ld does not exist' ./job

cp /bin/true ld
chmod -x ld
expect_cause 126 './ld is a file that you may not execute' ./app

for size in 1 200; do
  program ld "#!/bin/sh\n%${size}s"
  expect_cause 126 './ld is not a loader that ./app can use' ./app
done

# This loader has a whole ELF header, and ends in the table that follows it.
head -c 100 /bin/true > ld
expect_cause 126 './ld is not a loader that ./app can use' ./app

# No emulator is likely to be registered for machine 0x7777.
changed_copy foreign 18 '\x77\x77'
expect_cause 126 './foreign is built for machine type 30583' ./foreign

changed_copy object 16 '\x01'
expect_cause 126 './object is an object file' ./object

for size in 10 100 $((${loader%%:*} + 3)); do
  head -c $size /bin/true > partial
  chmod +x partial
  expect_cause 126 './partial is a damaged or incomplete program' ./partial
done

# The kernel only finds that this one is cut short when it's too late to return an error.
head -c 2000 /bin/true > partial
ulimit -c 0
expect_exit 139 "$PROGRAM" ./partial
expect_report 'note: ./partial is shorter than its ELF headers say'

changed_copy nameless "${loader%%:*}" '\0'
expect_cause 126 './nameless asks for a loader whose path is empty' ./nameless

# In a 64-bit file whose second segment is the loader's path, this makes its offset negative.
if [ "$(od -An -j 120 -N 4 -tu4 /bin/true)" -eq 3 ]; then
  changed_copy negative 135 '\xff'
  expect_cause 126 './negative is a damaged or incomplete program' ./negative
fi
