# Runs the built program, $PROGRAM, for the scripts in this folder. Each starts in an empty folder.

# Seconds. A script that has to tell a quick search from a slower one can lower this.
time_limit=60

fail() {
  echo "$1" >&2
  exit 1
}

# expect_exit CODE COMMAND...
# Runs a command, saves what it prints in the files out and err, and checks its exit code.
expect_exit() {
  expected_code=$1
  shift
  code=0
  timeout "$time_limit" "$@" > out 2> err || code=$?
  [ "$code" = "$expected_code" ] || fail "$*: expected exit code $expected_code, but got $code: $(cat err)"
}

# expect_report CODE REPORT ARGUMENT...
# Runs the program, and compares its exit code and the whole of its report.
expect_report() {
  expected_code=$1
  printf '%s\n' "$2" > expected
  shift 2
  expect_exit "$expected_code" "$PROGRAM" "$@"
  diff expected out || fail "$*: the report isn't as expected"
}

# Compares the last line of the latest report, for one that's too long to write out.
expect_totals() {
  [ "$(tail -n 1 out)" = "$1" ] || fail "expected '$1', but got: $(tail -n 1 out)"
}

# expect_text FILE TEXT
expect_text() {
  grep -qF -- "$2" "$1" || fail "expected '$2' in $1, but got: $(cat "$1")"
}
