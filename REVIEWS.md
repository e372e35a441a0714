# Reviews

## 2027-01-06, after withdrawals were added (308846d)

No bug found.

### What was tried
- All 16 given cases, in the built program.
- 20,000 random scenarios of 1 to 5 nodes that end with the network healed, three quarters of them
  drawing withdrawals. A separate checker read each `--trace`: one cab a ride and a ballot, a majority
  behind it, an answer wherever a proposal still stood, and the report and exit code to match. The
  5,000 without withdrawals printed the same bytes as the build from before the ticket.
- Withdrawals by hand: before the proposal, in each phase of a ballot, after the confirmation, across
  restarts and hour-long splits, and each of the ticket's refusals.
- Odd text and limits: CRLF, emoji, Persian and Japanese names, `#`, bad percentages, times from `1ns`
  to past the largest, and the highest and lowest seeds.
- Size: 1,001 nodes; 201 nodes with `delay 1s` (11 s); 50,000 rides withdrawn at every node (3 s);
  10,000 rides waiting through 1,000 restarts (5 s). One run was stopped at 30 s: `retry 1us` with
  `delay 1h`, which needs billions of retries and isn't a likely input.

### For the owner to decide
None of these counts as a bug, as each follows from a rule in the ticket or NOTES.md, but each could
hurt a user. The scenarios in 1 to 4 begin with `nodes a b c` and `at 0s delay 10ms`.

1. **A cab that every node withdrew an hour ago can beat one that's on offer.** One node's acceptance
   is enough. Here zoo gets red at 3600s with each of 100 seeds, and nothing in the report says that
   red was withdrawn. The spec's rule of carrying a cab forward needs this. Should the report flag it?

       at 0s withdraw b zoo red
       at 0s withdraw c zoo red
       at 0s propose a zoo red
       at 21ms split a | b c
       at 1s withdraw a zoo red
       at 1h split a b | c
       at 1h propose b zoo blue

2. **A ride can wait for ever, with every node up, though one of its cabs was never withdrawn.** Here
   zoo is `still waiting`. Should a go back to blue? NOTES.md's second question is the same gap for a
   cab that a node only heard of, and that one was seen too.

       at 0s split a | b c
       at 0s propose a zoo blue
       at 1s propose a zoo red
       at 2s withdraw a zoo red
       at 3s heal

3. **An `ask` can go unanswered by a steady majority that has accepted the ride's confirmed cab.** Here
   a confirms red at 0.040s, but b gives `no answer`, and the exit code is 0. Without the two
   withdrawals it answers red. Should a node that's asked finish the agreement?

       at 0s propose a zoo red
       at 35ms withdraw b zoo red
       at 35ms withdraw c zoo red
       at 45ms split a | b c
       at 1s ask b zoo

4. **A node can confirm a cab that it withdrew in the middle of that ballot,** if it was told to
   propose another first. Here a confirms red at 0.040s. The ticket says that it stops "at once", but
   also that a node that wants a different cab goes on. Red was already accepted, so it would win anyway.

       at 0s propose a zoo red
       at 21ms propose a zoo blue
       at 22ms withdraw a zoo red

5. **With the same seed, a withdrawal can change which cab another ride gets,** since all rides share
   the seed's random delays. With `nodes a b c` and seed 1, pier gets y here, and x without the last
   line. Is that within "a withdrawal touches no other ride"? Any other added event can do the same.

       at 0s propose a zoo red
       at 0s propose a pier x
       at 30ms propose c pier y
       at 1ms withdraw a zoo red

6. **Smaller gaps that are already written down.** One cab can win two rides at the same moment. A
   withdrawal at the proposer alone, 1ms after its `propose`, doesn't stop the cab, since the others
   take it over. A name that begins with `#` starts a comment, so `nodes a b #3` plays two nodes with
   no warning. With `delay 1s` and no faults, one proposal takes 53s among 3 nodes, and an hour among 201.
