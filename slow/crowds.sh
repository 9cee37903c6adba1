#!/bin/sh
# Checks the figures for crowds by the time on the wall, so it needs an otherwise idle machine.
# Run it after `stet build -o tmp/noon`.
set -eu

top=$(cd "$(dirname "$0")/.." && pwd)
export PROGRAM="${PROGRAM:-$top/tmp/noon}" IDLE_MACHINE=1
folder=$(mktemp -d)
trap 'rm -r "$folder"' EXIT
cd "$folder"
"$top/test/catching_up.py"
"$top/test/paused.py"
"$top/test/newcomers.py"
