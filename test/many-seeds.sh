#!/bin/sh
# Tries --runs in the built program, $PROGRAM, with many seeds and with many expectations.
set -eu

rush_hour=$(dirname "$0")/../examples/rush-hour.txt

# Each seed that's named gives the same cab, or the same wait, in a process of its own. The airport
# is first proposed for at 0s, so its wait is the time of its confirmation.
timeout 40 "$PROGRAM" "$rush_hour" --runs 20000 > overview
test "$(awk '$1 == "airport" && NF == 4 { runs += $3 } END { print runs }' overview)" = 20000
grep -E '^[a-z]+ +cab-' overview | while read -r ride cab _ seed; do
  "$PROGRAM" "$rush_hour" --seed "$seed" | grep -E "^$ride +$cab " > /dev/null
done
set -- $(grep -E '^airport +[0-9]' overview)
"$PROGRAM" "$rush_hour" --seed "$5" | grep -E "^airport +cab-[0-9] +$4 " > /dev/null

# Lost output outranks a failed expectation.
status=0
echo 'expect airport waiting' | cat "$rush_hour" - > failing
"$PROGRAM" failing --runs 2 > /dev/full 2> complaint || status=$?
test "$status" -eq 3
grep -q '^rides: the output is incomplete' complaint

# 100,000 rides, half of them left waiting, and each with expectations of its own. This takes
# seconds, unless each ride or expectation costs more for all the others.
awk 'BEGIN {
  print "nodes a b c\nretry 1h\nend 2s\nat 0s split a b | c"
  for (ride = 0; ride < 50000; ride++) {
    printf "at 0s propose a won-%d red\nat 0s propose c lost-%d blue\n", ride, ride
    printf "expect won-%d gets red\nexpect won-%d within 1s\n", ride, ride
    printf "expect won-%d known to b by 1s\nexpect lost-%d waiting\n", ride, ride
  }
}' > many-expectations
timeout 40 "$PROGRAM" many-expectations --runs 2 > out
test "$(grep -c ': held$' out)" = 200000
test "$(grep -cE '^lost-[0-9]+ +still waiting +2 +1$' out)" = 50000
