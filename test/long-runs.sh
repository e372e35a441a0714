#!/bin/sh
# No event may cost more for all that's finished before it. Each scenario has every kind of event
# 250,000 times, which takes seconds. If one's cost grew with the run, it would take minutes.
set -eu

# Plays one beat a second. In each, the cut-off node c is asked about the ride, and then crashes.
play_beats() {
  awk -v ride_count="$1" 'BEGIN {
    print "nodes a b c"
    event_count = split("delay 5ms;loss 0%;repeat 0%;split a b | c;propose a RIDE red;" \
      "ask b RIDE;ask c RIDE;crash c;restart c;heal;split a b | c", events, ";")
    for (beat = 0; beat < 250000; beat++) {
      for (i = 1; i <= event_count; i++) {
        event = events[i]
        if (at = index(event, "RIDE")) {
          event = substr(event, 1, at - 1) "ride-" beat % ride_count substr(event, at + 4)
        }
        print "at " beat "s " event
      }
    }
  }' > scenario
  timeout 40 "$PROGRAM" scenario > out
  test "$(grep -cE '^ride-[0-9]+ +red .* a b$' out)" = "$1"
  test "$(grep -c '^asked b .*: red, at ' out)" = 250000
  test "$(grep -c '^asked c .*: no answer, since it crashed' out)" = 250000
}

play_beats 1       # One ride gathers all the questions.
play_beats 250000  # Each beat has a ride of its own.
