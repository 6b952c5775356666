# What the scripts share. Each runs in an empty folder of its own, with the built program in $PROGRAM.

# Stops the script, and shows the end of what the program last reported.
fail() {
  printf '%s\n' "$1"
  tail err
  exit 1
}

# Runs the program with these arguments, and expects this exit code. What it prints is left in the
# files out and err. The time limit is for a program that waits on a pipe that nobody writes to.
expect_exit() {
  expected_code=$1
  shift
  code=0
  timeout 120 "$PROGRAM" "$@" > out 2> err || code=$?
  [ "$code" = "$expected_code" ] || fail "$*: expected exit code $expected_code, but got $code"
}

# Expects this file to contain this text.
expect_text() {
  grep -qF -- "$2" "$1" || fail "expected '$2' in $1, but got: $(tail "$1")"
}

expect_no_output() {
  [ ! -s out ] || fail "expected no output, but got: $(head out)"
}
