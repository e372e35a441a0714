# Notes

## Open questions
- **Must a majority answer a ride that it has never heard of?** It can't. We take "waiting rides" to
  be those that at least one node of the majority has heard of. Any such node takes the ride over,
  even if the first proposer never comes back.
- **Must every node learn each ride's cab?** We assume not. A node that missed the whole agreement
  finds out from the others when it's asked about the ride, or proposes for it.

## Rules that must always hold
1. No ride ever has two confirmed cabs, whichever node you ask and whenever you ask it.
2. A proposer that hears of cabs already accepted carries forward the one from the highest ballot,
   even if it wanted another.
3. A ride only gets a cab that somebody proposed for it, and that a majority of the nodes accepted.
4. A node restarts with only what it saved, and still keeps every promise that it made.
5. Once a majority can talk steadily, waiting rides get their answer.
6. The same scenario and seed always give the same run.
