# Checks that the scripts here share. This file has no #! line, so it isn't run as a test.

# Runs a command with its output in `out`, and checks its exit code and its message.
expect_exit() {
  expected_code=$1
  expected_message=$2
  shift 2
  code=0
  "$@" > out 2> err || code=$?
  if [ "$code" != "$expected_code" ] || ! grep -qF -- "$expected_message" err; then
    echo "expected exit code $expected_code and '$expected_message', but got $code: $(cat err)"
    exit 1
  fi
}

# Checks the same as expect_exit, and that the command printed nothing else.
expect_failure() {
  expect_exit "$@"
  if [ -s out ]; then
    echo "expected only '$expected_message', but it also printed: $(head out)"
    exit 1
  fi
}
