#!/bin/sh
# Tests the output and exit codes of the built program, $PROGRAM. It runs in an empty folder.
set -eu

# Runs a command, saves what it prints in the files out and err, and checks its exit code.
expect_exit() {
  expected_code=$1
  shift
  code=0
  "$@" > out 2> err || code=$?
  if [ "$code" != "$expected_code" ]; then
    echo "$*: expected exit code $expected_code, but got $code: $(cat err)"
    exit 1
  fi
}

expect_text() {
  grep -qF -- "$2" "$1" || { echo "expected '$2' in $1, but got: $(cat "$1")"; exit 1; }
}

expect_exit 0 "$PROGRAM" ix create
echo '{"id": "US1", "text": "A finned heat sink."}' > batch
expect_exit 0 "$PROGRAM" ix add batch
expect_exit 0 "$PROGRAM" ix search 'heat sink'
expect_text out US1
expect_exit 1 "$PROGRAM" ix search 'sink heat'
expect_exit 2 "$PROGRAM" ix search "$(printf 'heat \265sink')"
expect_text err UTF-8

# U+FFFD is valid, and so is U+10FEB5, which the runtime uses to stand for the byte above.
expect_exit 0 "$PROGRAM" ix search "$(printf 'heat \357\277\275 \364\217\272\265 sink')"

expect_exit 2 "$PROGRAM" ix add missing
expect_text err 'no such file or folder'

expect_exit 0 "$PROGRAM" --help
expect_text out usage
