#!/bin/sh
# Tries --runs in the built program, $PROGRAM, with many seeds.
set -eu

rush_hour=$(dirname "$0")/../examples/rush-hour.txt

# Each seed that's named gives the same cab, or the same wait, in a process of its own. The airport
# is first proposed for at 0s, so its wait is the time of its confirmation.
timeout 40 "$PROGRAM" "$rush_hour" --runs 20000 > overview
test "$(awk '$1 == "airport" && NF == 4 { runs += $3 } END { print runs }' overview)" = 20000
grep -E '^[a-z]+ +cab-' overview | while read -r ride cab _ seed; do
  "$PROGRAM" "$rush_hour" --seed "$seed" | grep -E "^$ride +$cab " > /dev/null
done
set -- $(grep -E '^airport +[0-9]' overview)
"$PROGRAM" "$rush_hour" --seed "$5" | grep -E "^airport +cab-[0-9] +$4 " > /dev/null

# Lost output outranks a failed expectation.
status=0
echo 'expect airport waiting' | cat "$rush_hour" - > failing
"$PROGRAM" failing --runs 2 > /dev/full 2> complaint || status=$?
test "$status" -eq 3
grep -q '^rides: the output is incomplete' complaint
