# Helpers for the scripts beside this file, which run $PROGRAM in an empty folder.

fail() {
  echo "line ${BASH_LINENO[-2]}: $*"
  cat err
  exit 1
}

# Runs a command, saves what it prints in the files out and err, and checks its exit code.
expect_exit() {
  local expected=$1 code=0
  shift
  "$@" > out 2> err || code=$?
  [ "$code" = "$expected" ] || fail "expected exit code $expected, but got $code"
}

expect_report() {
  grep -qF -- "$1" err || fail "expected this in the report: $1"
}

# Makes an executable file from a printf format.
program() {
  printf -- "$2" > "$1"
  chmod +x -- "$1"
}
