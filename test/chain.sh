#!/bin/sh
# One distributor feeds another, whose reader has to learn whether the first ended or was killed.
set -eu
. "$(dirname "$0")/helpers.sh"

expect_exit() {
  code=0
  wait "$2" || code=$?
  [ "$code" = "$1" ] || { echo "$ending: expected exit code $1, but got $code"; exit 1; }
}

a= relay= b= reader=
trap 'kill $a $relay $b $reader 2> /dev/null || true' EXIT
mkfifo source between

for ending in end kill; do
  "$PROGRAM" serve a.sock < source &
  a=$!
  exec 3> source
  echo 'add 1 1 ACME buy 10.25 100' >&3
  wait_for status_has a.sock 'live at sequence 1:'

  "$PROGRAM" attach a.sock > between &
  relay=$!
  "$PROGRAM" serve b.sock < between &
  b=$!
  wait_for status_has b.sock 'live at sequence 1:'

  "$PROGRAM" attach b.sock > seen_$ending &
  reader=$!
  wait_for grep -qs ready seen_$ending
  printf 'snapshot 1 1\norder 1 ACME buy 10.25 100\nready 1\n' > expected

  if [ $ending = end ]; then
    echo end >&3
    echo end >> expected
    for process in $a $relay $b $reader; do expect_exit 0 "$process"; done
  else
    kill -KILL $a
    expect_exit 137 $a
    for process in $relay $b $reader; do expect_exit 1 "$process"; done
  fi

  diff expected seen_$ending
  exec 3>&-
done
