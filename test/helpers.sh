# Each script reads this in. It has no #! line, so it isn't run as a test.

fail() {
  echo "$1"
  exit 1
}

# Runs a command, and fails unless it exits with $1. What it prints goes to the files stdout and
# stderr.
expect_exit() {
  expected=$1
  shift
  code=0
  "$@" > stdout 2> stderr || code=$?
  [ "$code" = "$expected" ] || fail "$*: exited with $code, not $expected: $(head -n 5 stderr)"
}
