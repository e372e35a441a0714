#!/bin/sh
# No withdrawal or restart may cost more for the withdrawals before it. Each scenario has 250,000 of
# each, which takes seconds. If one's cost grew with the run, it would take minutes.
set -eu

# Plays one beat a second. In each, the cut-off node c is told to propose a new cab and to withdraw
# it, and then crashes. Once the split heals, b proposes blue for the first ride.
play_beats() {
  awk -v ride_count="$1" 'BEGIN {
    print "nodes a b c\nat 0s split a b | c"
    for (beat = 0; beat < 250000; beat++) {
      offer = "c ride-" beat % ride_count " cab-" beat
      printf "at %ds propose %s\nat %ds withdraw %s\n", beat, offer, beat, offer
      printf "at %ds crash c\nat %ds restart c\n", beat, beat
    }
    print "at 250000s heal\nat 250001s propose b ride-0 blue"
  }' > scenario
  status=0
  timeout 40 "$PROGRAM" scenario > out || status=$?
  test "$status" -eq "$2"
  grep -qE '^ride-0 +blue .* a b c$' out
  test "$(grep -c 'still waiting$' out)" = $(($1 - 1))
}

play_beats 1 0       # One ride gathers all the withdrawals.
play_beats 250000 1  # Each beat has a ride of its own, and all but the first are left waiting.
