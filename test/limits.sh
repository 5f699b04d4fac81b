#!/bin/sh
# Runs the built program, $PROGRAM, at each limit on a run's size, and just over it.
set -eu

# Checks that the options are refused with one line that has these words.
refused() {
  words=$1
  shift
  code=0
  "$PROGRAM" "$@" > out 2> err || code=$?
  [ "$code" = 2 ] && [ ! -s out ] && [ "$(grep -c '' err)" = 1 ] && grep -q -- "$words" err ||
    { echo "$* gave exit code $code, and said: $(cat err)"; exit 1; }
}

# Checks that the options give a report with this many rows.
reported() {
  rows=$1
  shift
  "$PROGRAM" "$@" > out
  found=$(grep -cE '^ *[0-9]+ +[0-9]+ +[0-9]+ +[0-9]\.[0-9]{2} ' out)
  [ "$found" = "$rows" ] || { echo "$* gave $found rows"; exit 1; }
}

reported 1 --centers 1 --length 24h --lead-in 24h
refused '--length.*24h' --centers 1 --length 86400001ms
refused '--lead-in.*24h' --centers 1 --lead-in 86400001ms

reported 125000 --centers 125000 --stripes 4 --length 100ms --lead-in 0s
refused 'too large.*500,000' --centers 125001 --stripes 4 --length 100ms --lead-in 0s

# Losing every message saves time, but the run still takes its full 1 GB.
reported 2500 --centers 2500 --stripes 4 --length 10000s --loss 100
refused 'too large.*1,000,000,000' --centers 2500 --stripes 4 --length 10000001ms --loss 100

# The trees are tended for the whole delay. slow/repair.sh has this run with no loss.
reported 125000 --centers 125000 --stripes 4 --length 100ms --lead-in 0s --repair 1 --delay 60s \
  --loss 100
refused '--delay.*60s' --centers 1 --repair 0 --delay 60001ms
