#!/bin/sh
# Tests the output and exit codes of the built program, $PROGRAM. It runs in an empty folder.
set -eu

# Runs a command, saves what it prints in the files out and err, and checks its exit code.
expect_exit() {
  expected_code=$1
  shift
  code=0
  "$@" > out 2> err || code=$?
  if [ "$code" != "$expected_code" ]; then
    echo "$*: expected exit code $expected_code, but got $code: $(cat err)"
    exit 1
  fi
}

expect_text() {
  grep -qF -- "$2" "$1" || { echo "expected '$2' in $1, but got: $(cat "$1")"; exit 1; }
}

cat > log <<'END'
Depth | Rock | Fractures | Missing | Description
1.0   | SST  |     /     |         |
1.1   | SST  |           |         |
END
expect_exit 0 "$PROGRAM" log --length 100
expect_text out '1 specimen of 100 mm'
expect_text out '1    1.100       1.200  SST'

if [ -w /dev/full ]; then
  expect_exit 3 sh -c '"$PROGRAM" log > /dev/full'
  expect_text err 'the output is incomplete'
fi

echo 'not a log' > other
expect_exit 1 "$PROGRAM" other
expect_text err 'the log shows no rock'

expect_exit 2 "$PROGRAM" missing
expect_text err 'no such file or folder'

expect_exit 0 "$PROGRAM" --help
expect_text out usage
