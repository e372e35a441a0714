# Notes

## Open questions
None.

## Rules that must always hold
1. No ride ever has two confirmed cabs, whichever node you ask and whenever you ask it.
2. A proposer that hears of cabs already accepted carries forward the one from the highest ballot,
   even if it wanted another.
3. A ride only gets a cab that somebody proposed for it, and that a majority of the nodes accepted.
4. A node restarts with only what it saved, and still keeps every promise that it made.
5. Once a majority can talk steadily, waiting rides get their answer, even if other nodes keep
   crashing, or new proposals keep coming.
6. The same scenario and seed always give the same run.
7. Every seed that `--runs` counts or names gives that same result when it's run alone with `--seed`.
8. Expectations only watch. They never change what happens in a run or when it ends, and they only
   add to the end of what's printed.
9. An expectation is reported as held exactly when it held in every run.

## Other rules
- Rides are independent, so one cab may win several.
- A majority needn't answer a ride that none of its nodes has heard of. Any node that has heard of
  it takes it over, even if the first proposer never comes back.
- A node needn't learn every cab. One that missed the whole agreement finds out from the others when
  it's asked about the ride, or proposes for it.
- A slow network has no deadline. With no faults and `delay 1s`, one proposal takes about a minute
  among 3 nodes, and an hour among 201. Setting `retry` near the delay brings the first to 10s.
- Names are compared byte for byte. So `Zoo` and `zoo` are two rides, each with its own cab, and so
  are Unicode's two ways to write `café`.
- A node saves its promise, what it accepted, its last round, its count of retries, whether it has
  proposed since the last one, the cab it wants and the cab it has confirmed. A crash loses its
  ballot in progress and its unanswered questions.
- A node retries for the cab that it was last told to propose, or else for the first that it heard of.
- Between two of a node's retries for a ride, only the first `propose` starts a ballot. A later one
  sends that ballot's `prepare` again and changes the cab that the node wants, though not a cab that
  the ballot has already asked for. One for a ride whose cab the node already knows does nothing.
- A scenario is refused, with the line's number, if it proposes at, asks or crashes a node that's
  down, restarts one that's up, asks about a ride that no line proposes for, or has an event at or
  after `end`.
- A message is lost if its two nodes are apart when it's sent or when it arrives, or if its receiver
  is down when it arrives. One that's on its way outlives its sender's crash.
- A node's messages to itself arrive at once, and the network's faults don't touch them.
- A scenario's events come before any message or retry that's due at the same time.
- A new `split` replaces the last one. One of its sides may be empty. `heal` leaves loss, repeats and
  delay as they are.
- "known to" lists the nodes that have saved the cab by the end, including any that are down.
- Times are kept and compared to the microsecond, and printed rounded down to the millisecond. So a
  wait that's printed as `0.040s` may fail `within 40ms`, and two that print alike needn't be a tie.
- Rides are listed in the order of their first `propose` or `ask`. An `ask` doesn't start a wait.
- A scenario is refused, with the line's number, if an expectation names an unknown node, a ride that
  no line proposes for or a cab that no line proposes for that ride, or has an `at` or `by` time at
  or after the end, whether that's written or the default. A `within` time may be of any length.
- Expectations may repeat or contradict each other, and each is judged on its own.
- `--runs` lists a ride's cabs with the most runs first, and ties go to the lower first seed. Runs
  that left it waiting come last, and aren't among its waits. An even count's median is the lower
  middle wait, and a tie for longest goes to the lowest seed.
- `--runs` is refused if it's below 1, if its last seed is larger than `--seed` allows, or with
  `--trace`.
