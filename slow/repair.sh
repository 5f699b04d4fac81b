#!/bin/sh
# Runs the built program with repair, at the limits on centers x stripes and on the delay together.
# It takes many minutes, so run it by hand: PROGRAM=tmp/main slow/repair.sh
set -eu

out=$(mktemp)
trap 'rm -f "$out"' EXIT
"$PROGRAM" --centers 125000 --stripes 4 --length 100ms --lead-in 0s --repair 1 --delay 60s > "$out"
found=$(grep -cE '^ *[0-9]+ +[0-9]+ +[0-9]+ +[0-9]\.[0-9]{2} ' "$out")
[ "$found" = 125000 ] || { echo "the report has $found rows"; exit 1; }
