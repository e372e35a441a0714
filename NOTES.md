# Notes

## Open questions
None.

## Rules that must always hold
1. No ride ever has two confirmed cabs, whichever node you ask and whenever you ask it.
2. A proposer that hears of cabs already accepted carries forward the one from the highest ballot,
   even if it wanted another, and even if that cab was withdrawn.
3. A ride only gets a cab that somebody proposed for it, and that a majority of the nodes accepted.
4. A node restarts with only what it saved, and still keeps every promise that it made.
5. Once a majority can talk steadily, waiting rides get their answer, even if other nodes keep
   crashing, or new proposals keep coming. That takes a cab on offer at one of its nodes. It holds
   after an outage of any length, and while cabs keep being replaced, if each stays long enough for
   a ballot.
6. The same scenario and seed always give the same run.
7. Every seed that `--runs` counts or names gives that same result when it's run alone with `--seed`.
8. Expectations only watch. They never change what happens in a run or when it ends, and they only
   add to the end of what's printed.
9. An expectation is reported as held exactly when it held in every run.
10. A withdrawal lasts through crashes and restarts, until that node is told to propose that cab for
    that ride again.
11. A withdrawal touches no other ride, and a node that wants a different cab goes on trying for it.
12. A scenario with no `withdraw` gives exactly the run that it gave before there were withdrawals,
    with every seed.
13. Once any node has confirmed a cab, an `ask` in a steady majority gets it, whoever has withdrawn
    it. An `ask` never lets a withdrawn cab win if no node had accepted it.
14. A scenario means the same with any of the three line endings.

## Other rules
- Rides are independent, so one cab may win several.
- A majority needn't answer a ride that none of its nodes has heard of. Any node that has heard of
  it takes it over, even if the first proposer never comes back, but not for a cab that it withdrew.
- A node needn't learn every cab. One that missed the whole agreement finds out from the others when
  it's asked about the ride, or proposes for it.
- A slow network has no deadline. With no faults and `delay 1s`, one proposal takes about a minute
  among 3 nodes, and an hour among 201. Setting `retry` near the delay brings the first to 10s.
- Names are compared byte for byte. So `Zoo` and `zoo` are two rides, each with its own cab, and so
  are Unicode's two ways to write `café`.
- A node saves its promise, what it accepted, its last round, its count of retries, whether it has
  proposed since the last one, the cab it wants, those it has withdrawn and the one it has confirmed.
  A crash loses its ballot in progress and its unanswered questions.
- A node retries for the cab that it was last told to propose, or else for the first that it heard of.
  If that's withdrawn, it takes the next that any message names and that it hasn't withdrawn. It
  doesn't go back to one that it heard of or was told to propose earlier. So a ride can stay waiting
  while the only node that still wants a cab for it is down or cut off.
- Withdrawing the cab that a node wants stops its ballot, unless that has already asked for another
  cab, which the node hasn't withdrawn. Then the ballot goes on, and the node takes that cab over.
- A node has a question to answer if it was asked, or if it had accepted a cab when another node's
  inquiry reached it. That lasts until it knows the cab or crashes, even if the other node crashes.
- A node with a question and no cab retries with a ballot if it has accepted a cab, and otherwise
  inquires again. That ballot offers no cab, and only asks for one that its promises report.
- A withdrawal doesn't stop the ballot of a node with a question, unless that has asked for a cab
  other than the one that the node last accepted.
- Withdrawing any other cab leaves the node's ballot alone, even one that has asked for that cab.
- A withdrawal calls back no message, and undoes no acceptance or confirmation.
- Between two of a node's retries for a ride, only the first `propose` starts a ballot. A later one
  sends that ballot's `prepare` again and changes the cab that the node wants, though not a cab that
  the ballot has already asked for. One for a ride whose cab the node already knows does nothing.
- A withdrawal doesn't allow an extra ballot, or withdrawals and proposals that kept coming could
  break rule 5. A `propose` that can't start one takes up the ballot that was stopped, if that hadn't
  asked for a cab yet, and otherwise waits for the next retry.
- A withdrawal doesn't put off a node's next retry. One that finds the node with nothing to try for
  still counts, but sends nothing and isn't traced. The next wait begins when it has something again.
- A cab that's taken over waits for the node's next retry. But once a node has taken over more cabs
  than there are nodes, since it last proposed or started, it treats the latest as a `propose`, if
  that can start a ballot.
- A scenario is refused, with the line's number, if it proposes at, asks or crashes a node that's
  down, restarts one that's up, asks about a ride that no line proposes for, or has an event at or
  after `end`. So is one that withdraws at a node that's down, or withdraws a cab that no line
  proposes for that ride. That line may be for any node, at any time.
- A message is lost if its two nodes are apart when it's sent or when it arrives, or if its receiver
  is down when it arrives. One that's on its way outlives its sender's crash.
- A node's messages to itself arrive at once, and the network's faults don't touch them.
- A scenario's events come before any message or retry that's due at the same time.
- A new `split` replaces the last one. One of its sides may be empty. `heal` leaves loss, repeats and
  delay as they are.
- "known to" lists the nodes that have saved the cab by the end, including any that are down.
- Times are kept and compared to the microsecond, and printed rounded down to the millisecond. So a
  wait that's printed as `0.040s` may fail `within 40ms`, and two that print alike needn't be a tie.
- Rides are listed in the order of their first `propose` or `ask`. Only a `propose` starts a wait.
- A scenario is refused, with the line's number, if an expectation names an unknown node, a ride that
  no line proposes for or a cab that no line proposes for that ride, or has an `at` or `by` time at
  or after the end, whether that's written or the default. A `within` time may be of any length.
- Expectations may repeat or contradict each other, and each is judged on its own.
- `--runs` lists a ride's cabs with the most runs first, and ties go to the lower first seed. Runs
  that left it waiting come last, and aren't among its waits. An even count's median is the lower
  middle wait, and a tie for longest goes to the lowest seed.
- `--runs` is refused if it's below 1, if its last seed is larger than `--seed` allows, or with
  `--trace`.
