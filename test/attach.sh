#!/bin/sh
# Attaches real commands to the built program, $PROGRAM.
set -eu
. "$(dirname "$0")/helpers.sh"

exit_code_of() { "$@" > /dev/null 2>&1 && echo 0 || echo $?; }

mkfifo source
"$PROGRAM" serve feed.sock < source &
server=$!
trap 'kill $server 2> /dev/null || true' EXIT
exec 3> source
wait_for "$PROGRAM" attach feed.sock -- true 2> /dev/null

test "$(exit_code_of "$PROGRAM" attach feed.sock -- sh -c 'read line; exit 7')" = 7
test "$(exit_code_of "$PROGRAM" attach feed.sock -- ./missing)" = 127

# The command has the process id, the variables and the descriptors that attach was started with.
DESK=rates "$PROGRAM" attach feed.sock -- sh -c 'echo $$ $DESK >&4; exec cat' > seen 4> who 3>&- &
reader=$!
wait_for grep -qs ready seen
echo 'add 1 7 A buy 1 1' >&3
echo end >&3
exec 3>&-
wait $reader
wait $server

printf 'snapshot 0 0\nready 0\nadd 1 7 A buy 1 1\nend\n' | diff - seen
echo "$reader rates" | diff - who
