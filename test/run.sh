#!/bin/sh
# Tries the built program, $PROGRAM, on the examples and on large scenarios.
set -eu

examples=$(dirname "$0")/../examples

"$PROGRAM" "$examples/handover.txt" > out
diff - out <<END
ride     cab    confirmed at  known to
airport  red    0.090s        a b c
station  green  0.100s        a b c

asked a about station at 3.000s: green, at 3.020s
END

# A seed replays exactly in another process, and tracing doesn't change the result.
"$PROGRAM" "$examples/rush-hour.txt" --seed 7 --trace > traced
"$PROGRAM" "$examples/rush-hour.txt" --seed 7 --trace > replayed
cmp traced replayed
"$PROGRAM" "$examples/rush-hour.txt" --seed 7 > out
sed '1,/^$/d' traced | diff - out

# Output that can't be written is reported.
status=0
"$PROGRAM" "$examples/handover.txt" > /dev/full 2> complaint || status=$?
test "$status" -eq 3
grep -q '^rides: the output is incomplete' complaint

# 20,000 rides, each with two rival proposers, through losses and restarts.
awk 'BEGIN {
  print "nodes n0 n1 n2 n3 n4\nat 0s loss 10%\nat 0s repeat 10%"
  for (ride = 0; ride < 20000; ride++) {
    printf "at %dms propose n%d ride-%d red\n", ride * 10, ride % 5, ride
    printf "at %dms propose n%d ride-%d blue\n", ride * 10, (ride + 1) % 5, ride
    if (ride % 200 == 0) printf "at %dms crash n1\nat %dms restart n1\n", ride * 10 + 1, ride * 10 + 9
  }
}' > many-rides
"$PROGRAM" many-rides > out
test "$(grep -cE '^ride-[0-9]+ +(red|blue) ' out)" = 20000

# 201 nodes, which all propose for one ride at once.
awk 'BEGIN {
  printf "nodes"
  for (node = 0; node < 201; node++) printf " n%d", node
  print "\nat 0s loss 30%"
  for (node = 0; node < 201; node++) printf "at 0s propose n%d zoo cab-%d\n", node, node
}' > many-nodes
"$PROGRAM" many-nodes > out
test "$(grep -oE ' n[0-9]+' out | wc -l)" -eq 201
