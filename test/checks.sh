# The checks that the scripts in this folder share. Each script runs in an empty folder.

# Runs a command, saves what it prints in the files out and err, and checks its exit code.
# Usage: expect_exit CODE COMMAND...
expect_exit() {
  expected_code=$1
  shift
  code=0
  "$@" > out 2> err || code=$?
  if [ "$code" != "$expected_code" ]; then
    echo "$*: expected exit code $expected_code, but got $code: $(tail -n 20 out err)"
    return 1
  fi
}

# Checks that a line of the file matches the pattern.
# Usage: expect_line FILE PATTERN
expect_line() {
  if ! grep -q -- "$2" "$1"; then
    echo "expected '$2' in $1, but got: $(tail -n 20 "$1")"
    return 1
  fi
}
