# Notes

## Rules that must always hold
1. No ride ever has two confirmed cabs, whichever node you ask and whenever you ask it.
2. A proposer that hears of cabs already accepted carries forward the one from the highest ballot,
   even if it wanted another, and even if that cab was withdrawn.
3. A ride only gets a cab that somebody proposed for it, and that a majority of the nodes accepted.
4. A node restarts with only what it saved, and still keeps every promise that it made.
5. Once a majority can talk steadily, waiting rides get their answer, even if other nodes keep
   crashing, or new proposals keep coming. That takes a cab on offer at one of its nodes. It holds
   after an outage of any length, and while cabs keep being replaced, if each stays long enough for
   a ballot.
6. Once any node has confirmed a cab, an `ask` in a steady majority gets it, whoever has withdrawn
   it. An `ask` never lets a withdrawn cab win if no node had accepted it.
7. A withdrawal lasts through crashes and restarts, until that node is told to propose that cab for
   that ride again. It touches no other ride, and a node that wants a different cab goes on trying
   for it.
8. The same scenario and seed always give the same run, whether the seed is played alone or by
   `--runs`, and with any of the three line endings.
9. Expectations only watch. They never change what happens in a run or when it ends, and they only
   add to the end of what's printed. One is reported as held exactly when it held in every run.
10. No message makes a node lose its ballot, or the promises and acceptances that it has counted for
    its current step, unless it learns the cab, finishes that step, or proposes a cab that it has
    just taken over.

## Other rules

### Nodes
- Rides are independent, so one cab may win several.
- A node saves its promise, what it accepted, its last round, its count of retries, whether it has
  proposed since the last one, the cab it wants, those it has withdrawn and the one it has confirmed.
  A crash loses its ballot in progress and its unanswered questions.
- A node needn't learn every cab. One that missed the whole agreement finds out from the others when
  it's asked about the ride, or proposes for it.
- Between two of a node's retries for a ride, only the first `propose` starts a ballot, whatever is
  withdrawn meanwhile. A later one sends that ballot's `prepare` again and changes the cab that the
  node wants, though not a cab that the ballot has already asked for. If a withdrawal stopped the
  ballot, the `propose` takes it up again if it hadn't asked for a cab yet, and otherwise waits for
  the next retry. One for a ride whose cab the node already knows does nothing.
- A node retries for the cab that it was last told to propose, or else for one that it took over,
  which any message may have named. So a ride can stay waiting while the only node that wants a cab
  for it is down or cut off.
- A cab that's taken over waits for the node's next retry. But once a node has taken over more cabs
  from messages than there are nodes, since it last proposed or started, it treats the latest as a
  `propose`, if that can start a ballot.
- A node has a question to answer if it was asked, or if it had accepted a cab when another node's
  inquiry reached it. That lasts until it knows the cab or crashes, even if the other node crashes.
  If it wants no cab, it retries with a ballot if it has accepted one, and otherwise inquires again.
  That ballot offers no cab, and only asks for one that its promises report.

### Withdrawals
- Only withdrawing the cab that a node wants can stop its ballot, whichever cab the ballot has asked
  for. Even then, the ballot goes on in two cases. If it has asked for another cab, which the node
  hasn't withdrawn, the node takes that cab over. Otherwise it goes on if the node has a question,
  unless it has asked for a cab other than the one that the node last accepted.
- A withdrawal calls back no message, undoes no acceptance or confirmation, and doesn't put off the
  node's next retry. A retry that finds the node with nothing to try for still counts, but sends
  nothing and isn't traced. The next wait begins when it has something again.

### The network and time
- A message is lost if its two nodes are apart when it's sent or when it arrives, or if its receiver
  is down when it arrives. One that's on its way outlives its sender's crash.
- A node's messages to itself arrive at once, and the network's faults don't touch them.
- A new `split` replaces the last one.
- A scenario's events come before any message or retry that's due at the same time.
- A slow network has no deadline. With no faults and `delay 1s`, one proposal takes about a minute
  among 3 nodes, and an hour among 201. Setting `retry` near the delay brings the first to 10s.
- Times are kept and compared to the microsecond, and printed rounded down to the millisecond. So a
  wait that's printed as `0.040s` may fail `within 40ms`, and two that print alike needn't be a tie.

### Scenarios and options
- Names are compared byte for byte. So `Zoo` and `zoo` are two rides, each with its own cab, and so
  are Unicode's two ways to write `café`.
- A scenario is refused, with the line's number, if a line:
  - proposes at, withdraws at, asks or crashes a node that's down, or restarts one that's up;
  - names an unknown node, a ride that no line proposes for, or a cab that no line proposes for that
    ride. The line that proposes it may be for any node, at any time;
  - has an `at` or `by` time at or after the end, whether that's written or the default. A `within`
    time may be of any length.
- Expectations may repeat or contradict each other, and each is judged on its own.
- `--runs` is refused if it's below 1, if its last seed is larger than `--seed` allows, or with
  `--trace`.

### What's printed
- Rides are listed in the order of their first `propose` or `ask`.
- `--runs` lists a ride's cabs with the most runs first, and ties go to the lower first seed. Runs
  that left it waiting come last, and aren't among its waits. An even count's median is the lower
  middle wait, and a tie for longest goes to the lowest seed.
- "known to" lists the nodes that have saved the cab by the end, including any that are down.
