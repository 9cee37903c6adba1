#!/bin/sh
# Tests the output and exit codes of the built program, $PROGRAM. It runs in an empty folder.
set -eu

# Runs a command, saves what it prints in the files out and err, and checks its exit code.
expect_exit() {
  expected_code=$1
  shift
  code=0
  "$@" > out 2> err || code=$?
  if [ "$code" != "$expected_code" ]; then
    echo "$*: expected exit code $expected_code, but got $code: $(cat err)"
    exit 1
  fi
}

expect_text() {
  grep -qF -- "$2" "$1" || { echo "expected '$2' in $1, but got: $(cat "$1")"; exit 1; }
}

printf 'add 1 7 A buy 1 1\nend\n' > whole
expect_exit 0 "$PROGRAM" serve feed.sock < whole

# This run also replaces the socket that the last one left.
printf 'add 2 7 A buy 1 1\nend\n' > gap
expect_exit 1 "$PROGRAM" serve feed.sock < gap
expect_text err 'stale after 0'

expect_exit 1 "$PROGRAM" serve feed.sock < .
expect_text err "can't be read"
expect_text err 'cut off'

expect_exit 1 "$PROGRAM" attach feed.sock
expect_exit 2 "$PROGRAM" serve feed.sock --far=-1

expect_exit 0 "$PROGRAM" --help
expect_text out usage
