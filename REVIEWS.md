# Reviews

## 2027-01-06, after withdrawals were added (308846d)

No bug found.

### What was tried
- All 16 given cases, in the built program.
- 20,000 random scenarios of 1 to 5 nodes that end with the network healed, three quarters of them
  drawing withdrawals. A separate checker read each `--trace`: one cab a ride and a ballot, a majority
  behind it, an answer wherever a proposal still stood, and the report and exit code to match. The
  5,000 without withdrawals printed the same bytes as the build from before the ticket.
- Withdrawals by hand: before the proposal, in each phase of a ballot, after the confirmation, across
  restarts and hour-long splits, and each of the ticket's refusals.
- Odd text and limits: CRLF, emoji, Persian and Japanese names, `#`, bad percentages, times from `1ns`
  to past the largest, and the highest and lowest seeds.
- Size: 1,001 nodes; 201 nodes with `delay 1s` (11 s); 50,000 rides withdrawn at every node (3 s);
  10,000 rides waiting through 1,000 restarts (5 s). One run was stopped at 30 s: `retry 1us` with
  `delay 1h`, which needs billions of retries and isn't a likely input.

### For the owner to decide
None of these counts as a bug, as each follows from a rule in the ticket or NOTES.md, but each could
hurt a user. The scenarios in 1 to 4 begin with `nodes a b c` and `at 0s delay 10ms`.

1. **A cab that every node withdrew an hour ago can beat one that's on offer.** One node's acceptance
   is enough. Here zoo gets red at 3600s with each of 100 seeds, and nothing in the report says that
   red was withdrawn. The spec's rule of carrying a cab forward needs this. Should the report flag it?

       at 0s withdraw b zoo red
       at 0s withdraw c zoo red
       at 0s propose a zoo red
       at 21ms split a | b c
       at 1s withdraw a zoo red
       at 1h split a b | c
       at 1h propose b zoo blue

2. **A ride can wait for ever, with every node up, though one of its cabs was never withdrawn.** Here
   zoo is `still waiting`. Should a go back to blue? NOTES.md's second question is the same gap for a
   cab that a node only heard of, and that one was seen too.

       at 0s split a | b c
       at 0s propose a zoo blue
       at 1s propose a zoo red
       at 2s withdraw a zoo red
       at 3s heal

3. **An `ask` can go unanswered by a steady majority that has accepted the ride's confirmed cab.** Here
   a confirms red at 0.040s, but b gives `no answer`, and the exit code is 0. Without the two
   withdrawals it answers red. Should a node that's asked finish the agreement?

       at 0s propose a zoo red
       at 35ms withdraw b zoo red
       at 35ms withdraw c zoo red
       at 45ms split a | b c
       at 1s ask b zoo

4. **A node can confirm a cab that it withdrew in the middle of that ballot,** if it was told to
   propose another first. Here a confirms red at 0.040s. The ticket says that it stops "at once", but
   also that a node that wants a different cab goes on. Red was already accepted, so it would win anyway.

       at 0s propose a zoo red
       at 21ms propose a zoo blue
       at 22ms withdraw a zoo red

5. **With the same seed, a withdrawal can change which cab another ride gets,** since all rides share
   the seed's random delays. With `nodes a b c` and seed 1, pier gets y here, and x without the last
   line. Is that within "a withdrawal touches no other ride"? Any other added event can do the same.

       at 0s propose a zoo red
       at 0s propose a pier x
       at 30ms propose c pier y
       at 1ms withdraw a zoo red

6. **Smaller gaps that are already written down.** One cab can win two rides at the same moment. A
   withdrawal at the proposer alone, 1ms after its `propose`, doesn't stop the cab, since the others
   take it over. A name that begins with `#` starts a comment, so `nodes a b #3` plays two nodes with
   no warning. With `delay 1s` and no faults, one proposal takes 53s among 3 nodes, and an hour among 201.

## 2027-01-06, a second look at the same code (2d92b82)

No bug found. Point 1 below comes closest.

### What was tried
- Files and options: links, a folder, pipes and a slow writer, closed streams, UTF-16, the same file
  twice, the program's own output as input, odd options, and 36 ways to write a time.
- The default `end`: 4,000 random scenarios of 2 to 23 nodes, with 10 seeds each, `retry` from 1ms to
  a minute, and changing delays of up to 150 times that. Each ended with a steady majority, and every
  ride with a proposal standing there got its cab.
- 3,000 random scenarios with withdrawals, where a separate script worked out each `ask`, expectation,
  `--runs` count and wait, and exit code from the traces. Repeating each withdrawal, or shuffling lines
  with different times, changed nothing, and a later `end` only added to the trace.
- Size: six shapes at 50,000 and at 200,000 rides, cabs or questions, where time grew about in step
  (21 s at most); a day of 100,000 rides with an hour's split (5 s); 200,000 seeds (36 s).
- What follows a long split, and characters that look like a space. Those gave the points below.

### For the owner to decide
Each falls in a gap that NOTES.md or README.md names, so none counts as a bug.

1. **After a long split, a ride gets no cab for as long as its cabs keep being replaced,** though every
   node is up, nothing is lost, and a cab is always on offer. Here zoo is `still waiting` with each of
   100 seeds, an hour after the `heal`. Each of its 360 cabs was on offer for 10s, and a ballot takes
   about 0.05s. With each `propose` written before that moment's withdrawals, it gets a cab within 40s
   of the `heal`. Rule 5 in NOTES.md asks for a cab that "stays on offer", but doesn't say how long.
   SPEC.md has no such condition, and README.md only asks that a node "has a cab on offer". Is 10s enough?

       nodes a b c
       at 0s split a | b | c
       at 0s propose b zoo cab-0
       at 0s propose c zoo cab-0
       at 10m propose a zoo cab-0
       at 1h heal
       end 2h
       # Then, for I from 0 to 359, with T = 3600 + 10 * I and J = I + 1:
       at Ts withdraw a zoo cab-I
       at Ts withdraw b zoo cab-I
       at Ts withdraw c zoo cab-I
       at Ts propose a zoo cab-J

2. **After a long split, restarts every 10s can keep a ride waiting too,** even if no node is down for
   any time at all. Here zoo is `still waiting` with each of 100 seeds, since b and c never hear of it.
   It's the same if all three want a cab and all three restart, though a new ride then gets its cab in
   0.04s. Even with no restarts, the cab comes up to 39s after the `heal`, or 206s after a day's split.
   Should a node try again sooner than that?

       nodes a b c
       at 0s split a | b c
       at 0s propose a zoo red
       at 1h heal
       end 2h
       # Then, for T = 3600, 3610 and so on to 7190:
       at Ts crash a
       at Ts restart a

3. **A space that isn't ASCII becomes part of a name, with no warning.** Here `_` stands for a no-break
   space, which pasted text often has. `nodes a b_c` plays two nodes, yet the report says `a b c`, and
   a Japanese full-width space does likewise. `nodes a b c_# three nodes` plays five. The lines below
   print two rows that both read `zoo`, one red and one blue, and exit with 0, which looks just like a
   ride with two cabs. So does a zero-width space. Should such names be refused?

       nodes a b c
       at 0s propose a zoo_ red
       at 1s propose b zoo blue

4. **`--trace` leaves out messages that are still on their way at `end`,** though README.md says that
   it prints every message. With `nodes a b c`, `at 0s propose a zoo red` and `end 10ms`, it never
   shows a's `prepare` to b, as sent or as lost.
