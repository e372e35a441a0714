#!/bin/sh
# Checks that long runs don't slow down: nothing may cost more for all that came before it. Each
# scenario takes seconds. If some line's cost grew with the run, it would take minutes.
set -eu

# Plays one beat a second. In each, the cut-off node c is asked about the ride, and then crashes.
play_questions() {
  awk -v ride_count="$1" 'BEGIN {
    print "nodes a b c"
    event_count = split("delay 5ms;loss 0%;repeat 0%;split a b | c;propose a RIDE red;" \
      "ask b RIDE;ask c RIDE;crash c;restart c;heal;split a b | c", events, ";")
    for (beat = 0; beat < 250000; beat++) {
      for (i = 1; i <= event_count; i++) {
        event = events[i]
        if (at = index(event, "RIDE")) {
          event = substr(event, 1, at - 1) "ride-" beat % ride_count substr(event, at + 4)
        }
        print "at " beat "s " event
      }
    }
  }' > scenario
  timeout 40 "$PROGRAM" scenario > out
  test "$(grep -cE '^ride-[0-9]+ +red .* a b$' out)" = "$1"
  test "$(grep -c '^asked b .*: red, at ' out)" = 250000
  test "$(grep -c '^asked c .*: no answer, since it crashed' out)" = 250000
}

# Plays one beat a second. In each, the cut-off node c is told to propose a new cab and to withdraw
# it, and then crashes. Once the split heals, b proposes blue for the first ride.
play_withdrawals() {
  awk -v ride_count="$1" 'BEGIN {
    print "nodes a b c\nat 0s split a b | c"
    for (beat = 0; beat < 250000; beat++) {
      offer = "c ride-" beat % ride_count " cab-" beat
      printf "at %ds propose %s\nat %ds withdraw %s\n", beat, offer, beat, offer
      printf "at %ds crash c\nat %ds restart c\n", beat, beat
    }
    print "at 250000s heal\nat 250001s propose b ride-0 blue"
  }' > scenario
  status=0
  timeout 40 "$PROGRAM" scenario > out || status=$?
  test "$status" -eq "$2"
  grep -qE '^ride-0 +blue .* a b c$' out
  test "$(grep -c 'still waiting$' out)" = $(($1 - 1))
}

play_questions 1       # One ride gathers all the questions.
play_questions 250000  # Each beat has a ride of its own.

play_withdrawals 1 0       # One ride gathers all the withdrawals.
play_withdrawals 250000 1  # Each beat has a ride of its own, and all but the first are left waiting.

# 200,000 rides, with a restart after each.
awk 'BEGIN {
  print "nodes a b c"
  for (ride = 0; ride < 200000; ride++) {
    printf "at %ds propose a ride-%d red\nat %d.5s crash c\nat %d.6s restart c\n", ride, ride, ride, ride
  }
}' > many-restarts
timeout 40 "$PROGRAM" many-restarts > out
test "$(grep -cE '^ride-[0-9]+ +red .* a b c$' out)" = 200000

# 100,000 rides, half of them left waiting, and each with expectations of its own.
awk 'BEGIN {
  print "nodes a b c\nretry 1h\nend 2s\nat 0s split a b | c"
  for (ride = 0; ride < 50000; ride++) {
    printf "at 0s propose a won-%d red\nat 0s propose c lost-%d blue\n", ride, ride
    printf "expect won-%d gets red\nexpect won-%d within 1s\n", ride, ride
    printf "expect won-%d known to b by 1s\nexpect lost-%d waiting\n", ride, ride
  }
}' > many-expectations
timeout 40 "$PROGRAM" many-expectations --runs 2 > out
test "$(grep -c ': held$' out)" = 200000
test "$(grep -cE '^lost-[0-9]+ +still waiting +2 +1$' out)" = 50000
