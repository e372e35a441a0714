# Notes

## Open questions
- **Must a majority answer a ride that it has never heard of?** It can't. We take "waiting rides" to
  be those that at least one node of the majority has heard of. Any such node takes the ride over,
  even if the first proposer never comes back.
- **Must every node learn each ride's cab?** We assume not. A node that missed the whole agreement
  finds out from the others when it's asked about the ride, or proposes for it.
- **How soon must a ride be answered on a slow network?** We set no limit. Every node that hears of
  a ride becomes a rival, and waits only grow linearly. With no faults and `delay 1s`, one proposal
  takes about a minute among 3 nodes, and an hour among 201. Setting `retry` near the delay brings
  the first to 10s. Doubling the waits would too, but answers would come later after an outage.
- **Are names that look the same one name?** We assume not, and compare them byte for byte. So `Zoo`
  and `zoo` are two rides, each with its own cab, and so are Unicode's two ways to write `café`.

## Rules that must always hold
1. No ride ever has two confirmed cabs, whichever node you ask and whenever you ask it.
2. A proposer that hears of cabs already accepted carries forward the one from the highest ballot,
   even if it wanted another.
3. A ride only gets a cab that somebody proposed for it, and that a majority of the nodes accepted.
4. A node restarts with only what it saved, and still keeps every promise that it made.
5. Once a majority can talk steadily, waiting rides get their answer, even if other nodes keep
   crashing, or new proposals keep coming.
6. The same scenario and seed always give the same run.

## Other rules
- Rides are independent, so one cab may win several.
- A node saves its promise, what it accepted, its last round, its count of retries, whether it has
  proposed since the last one, the cab it wants and the cab it has confirmed. A crash loses its
  ballot in progress and its unanswered questions.
- A node retries for the cab that it was last told to propose, or else for the first that it heard of.
- Between two of a node's retries for a ride, only the first `propose` starts a ballot. A later one
  sends that ballot's `prepare` again and changes the cab that the node wants, though not a cab that
  the ballot has already asked for. One for a ride whose cab the node already knows does nothing.
- A scenario is refused, with the line's number, if it proposes at, asks or crashes a node that's
  down, restarts one that's up, asks about a ride that no line proposes for, or has an event at or
  after `end`.
- A message is lost if its two nodes are apart when it's sent or when it arrives, or if its receiver
  is down when it arrives. One that's on its way outlives its sender's crash.
- A node's messages to itself arrive at once, and the network's faults don't touch them.
- A scenario's events come before any message or retry that's due at the same time.
- A new `split` replaces the last one. One of its sides may be empty. `heal` leaves loss, repeats and
  delay as they are.
- "known to" lists the nodes that have saved the cab by the end, including any that are down.
- Times are kept to the microsecond, and printed rounded down to the millisecond.
