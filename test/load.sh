#!/bin/sh
# Four newcomers join a million orders at once, beside a stuck reader, while the source never pauses.
set -eu
. "$(dirname "$0")/helpers.sh"
patience=60

# The updates go round the orders in turn, and each one's quantity is its sequence number. So a
# reader can work out what the whole list has to be at any point.
awk -v orders=1000000 'BEGIN {
  while ((getline _ < "stop") < 0 && n < 200 * orders)
    for (i = 0; i < 10000; i++) print (++n <= orders ? "add" : "change"), n, n % orders, "A buy 1", n
  print "end"
}' | "$PROGRAM" serve feed.sock &
server=$!
stuck=
trap 'kill $server $stuck 2> /dev/null || true' EXIT

cat > check.awk <<'END'
function need(holds) { if (!holds) { print "wrong: " $0; exit 1 } }
$1 == "order" { need($6 % orders == $2 && $6 <= at && $6 > at - orders && !seen[$2]++); count++; next }
$1 == "change" { need($2 == ++at && $3 == at % orders && $7 == at); next }
$1 == "snapshot" { at = $2 + 0; count = 0; split("", seen); next }
$1 == "ready" { need($2 == at && count == orders); system("touch ready" reader); next }
{ need($0 == "end"); has_ended = 1 }
END { exit !has_ended }
END

wait_for status_has feed.sock '1,000,000 orders'
"$PROGRAM" attach feed.sock -- sleep 120 &
stuck=$!
readers=
for reader in 1 2 3 4; do
  "$PROGRAM" attach feed.sock -- awk -v orders=1000000 -v reader=$reader -f check.awk &
  readers="$readers $!"
done

for reader in 1 2 3 4; do wait_for test -e ready$reader; done
status_has feed.sock "^$stuck *joining"
kill $stuck
touch stop
for process in $readers $server; do wait "$process"; done
