#!/bin/sh
# Runs the built program, $PROGRAM, on 2,000 centers, and crashes one that the institute feeds.
set -eu

lecture="--centers 2000 --stripes 4 --capacity 8,5,3 --length 10s"
"$PROGRAM" $lecture > calm
top=$(awk '$1 == "institute" { print $4; exit }' calm)
"$PROGRAM" $lecture --crash "$top=2s" > out

[ "$(grep -c '^Stripe . reaches 1999 of 1999$' out)" = 4 ] || { echo "a tree didn't mend"; exit 1; }

# A row's columns are: center, relays, fewest, average, late, missing, gaps in and timeline.
awk -v top="$top" '
  $1 == "center" { in_table = 1; next }
  in_table && NF == 0 { exit }
  in_table && $1 != top {
    rows++
    if ($7 == "1") { interrupted++ } else if ($7 != "-") { wrong++ }
    if ($3 < 3 || NF != 8 || $8 !~ /=====$/) { wrong++ }
  }
  END {
    print rows + 0 " rows, " interrupted + 0 " interrupted in stripe 1, " wrong + 0 " wrong"
    exit !(rows == 1999 && interrupted > 100 && wrong == 0)
  }
' out

# With the largest allowance and the longest delay, that crash costs nobody anything, even with loss.
"$PROGRAM" $lecture --crash "$top=2s" --loss 1 --repair 4294967295 --delay 60s > out
[ "$(tail -n 1 out)" = "Classrooms with no gap: 1999 of 1999" ] || { tail -n 2 out; exit 1; }

# Trust goes to a hundred of the smallest relays, and the trees still reach everyone.
"$PROGRAM" $lecture $(seq -f '--trust %g' 3 3 300) > out
[ "$(grep -c '^Stripe . reaches 2000 of 2000$' out)" = 4 ] || { echo "a tree is short"; exit 1; }

# Each of them hangs under the institute or another of them, in the stripe that it relays.
awk '
  $1 == "Stripe" { stripe = $2 }
  $3 == "->" { for (i = 4; i <= NF; i++) parent[stripe, $i] = $1 }
  $NF == "trusted" { relays[$1] = $2 }
  END {
    for (center in relays) {
      trusted++
      above = parent[relays[center], center]
      if (above != "institute" && !(above in relays)) { wrong++ }
    }
    print trusted + 0 " trusted, " wrong + 0 " under a center that is not"
    exit !(trusted == 100 && wrong == 0)
  }
' out
