#!/bin/sh
# Runs the built program, $PROGRAM, in an empty folder.
set -eu

# Checks how many lines of the file `out` match a pattern.
expect_lines() {
  found=$(grep -cE -- "$2" out || true)
  [ "$found" = "$1" ] || { echo "expected $1 lines to match '$2', but found $found"; exit 1; }
}

# By default, every classroom plays the whole lecture.
"$PROGRAM" > out
expect_lines 3 '^Stripe . reaches 20 of 20$'
expect_lines 20 ' ={30}$'

# The seed decides the whole run.
"$PROGRAM" --loss 5 --seed 7 > first
"$PROGRAM" --loss 5 --seed 7 > second
"$PROGRAM" --loss 5 --seed 8 > other
cmp first second
if cmp -s first other; then echo "another seed gave the same report"; exit 1; fi

# A report that can't be written isn't taken for a success.
if [ -w /dev/full ]; then
  code=0
  "$PROGRAM" > /dev/full 2> out || code=$?
  [ "$code" = 3 ] || { echo "a full disk gave exit code $code"; exit 1; }
  expect_lines 1 '^lecture: the report is incomplete: '
fi

# At 1% loss, no classroom gets the whole lecture unless packets are resent, and then nearly all do.
lossy="--centers 100 --length 2m --loss 1 --delay 2s"
"$PROGRAM" $lossy --repair 0 > out
expect_lines 1 '^Classrooms with no gap: 0 of 100$'
for seed in 1 2 3; do
  "$PROGRAM" $lossy --repair 2 --seed "$seed" > out
  expect_lines 1 '^Classrooms with no gap: (9[5-9]|100) of 100$'
done

# Where latency varies widely, repair needs the longer delay that README.md works out.
uneven="--centers 100 --length 2m --loss 1 --max-latency 300ms --repair 100"
"$PROGRAM" $uneven > out
expect_lines 1 '^Classrooms with no gap: 0 of 100$'
"$PROGRAM" $uneven --delay 4s > out
expect_lines 1 '^Classrooms with no gap: 100 of 100$'

# Trusting small centers makes classrooms late, as README.md warns.
mixed="--centers 300 --capacity 6,4,1 --repair 0"
"$PROGRAM" $mixed > out
expect_lines 1 '^Classrooms with no gap: 300 of 300$'
"$PROGRAM" $mixed $(seq -f '--trust %g' 3 3 300) > out
expect_lines 1 '^Classrooms with no gap: 148 of 300$'
