# Helpers for the scripts beside this file, which run $PROGRAM in an empty folder.

fail() {
  echo "line ${BASH_LINENO[-2]}: $*"
  cat err
  exit 1
}

# Runs a command, saves what it prints in the files out and err, and checks its exit code.
expect_exit() {
  local expected=$1 code=0
  shift
  "$@" > out 2> err || code=$?
  [ "$code" = "$expected" ] || fail "expected exit code $expected, but got $code"
}

expect_report() {
  grep -qF -- "$1" err || fail "expected this in the report: $1"
}

# Makes an executable file from a printf format.
program() {
  printf -- "$2" > "$1"
  chmod +x -- "$1"
}

# Launches a command, and checks the exit code and how the cause begins.
expect_cause() {
  local code=$1 cause=$2
  shift 2
  expect_exit "$code" "${as_ordinary_user[@]}" "$PROGRAM" "$@"
  expect_report "cause: $cause"
}

# Runs the last line of the latest report, after which the command has to succeed.
expect_repair_works() {
  bash -c "$(tail -n 1 err)"
  expect_exit 0 "${as_ordinary_user[@]}" "$PROGRAM" "$@"
}

# No folder is closed to root, unless it gives up the two capabilities that override modes.
as_ordinary_user=()
if [ "$(id -u)" = 0 ] && setpriv=$(command -v setpriv); then
  as_ordinary_user=("$setpriv" --bounding-set=-dac_override,-dac_read_search)
  "${as_ordinary_user[@]}" true 2> /dev/null || as_ordinary_user=()
fi

can_close_folders() {
  mkdir -p -m 600 closed.probe
  "${as_ordinary_user[@]}" test ! -x closed.probe && return
  echo "closed folders weren't tried, since modes don't bind this user" > "$SKIP_FILE"
  return 1
}
