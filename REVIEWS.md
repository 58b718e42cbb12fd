# Reviews

## 2027-01-08, at d83a024

One bug, which takes a hostile resident. No wrong draw, lost data or panic.

### What was tried
All of it against the built server:
- 2,000 garages of up to 8 spaces, against a brute-force draw written for this review. All agreed.
- 50 runs of 400 steps (moves, allowances, approvals, removals, deletions, kills), against a model of
  parking written for this review. Parking, refusals and lapses all agreed.
- Strangers and residents on routes that aren't theirs, repeated requests, 8 joins on one code, 100
  races of 8 moves for one space, and odd JSON, names, numbers and deadlines.
- Replacing the manager, a second server on the same data, and a data file cut short. The last two
  refuse to start.
- Crowded draws of up to 1,000 spaces and 2,000 vehicles (34 s at worst), and canceling a draw that
  had been stuck for 9 minutes. The next one ran at once.

Not tried: data that an earlier release wrote.

### Bug: one resident can break `GET /moves` for everyone, for good
- **Input.** After a draw, 13 has an allowance of 2 and S3 is spare. 13 sends this to `POST /moves`
  500,000 to 600,000 times, which takes about 3 minutes on 16 connections:
  `{"apartments":[{"apartment":"13","vehicles":[{"size":"small","space":"S3"},{"size":"small"}]}]}`
- **Right answer.** Neighbors can still list their moves, as README.md says. That list is the only
  place to find a move that waits for your answer, or to read its terms before you accept.
- **What happened.** Every proposal got 201, though only the first changed the parking. 12's
  `GET /moves` grew to over 60 MB, and then got 500 `over_cpu`. So did the manager's, after a restart.
  No route removes a move or asks for fewer. Seen in both of two runs.

### For the owner to decide
Each was seen, and follows from a rule in README.md or NOTES.md. Worst first. A1 and A2 are bays, and
cars are small unless it says otherwise.

1. **An approved apartment can take a second bay while another need has none.** 11 and 13 are
   approved. 11 has A1 and S1, 13 has S2, and A2 is spare. 11 gets `bay_needed` for moving to A1 and
   A2, but moving to A2 and A1, in that order, is `done`. Its ordinary car now has a bay, and 13 can
   get neither.
2. **A lowered allowance can still put an apartment out of the line, unseen,** which is what the last
   ticket complained of. Approved 12 lists a large car that waits, and then a small one in S2. The
   manager sends an allowance of 1, gets 204, and both cars stay. When A1 is freed, 12 isn't served,
   and A1 is kept for its need, so it stays empty while 13 waits too. Cutting from the end, as the
   ticket says, would have given 12 the bay. Likewise an apartment with two parked cars keeps both at
   an allowance of 1, while a neighbor waits. This is the open question in NOTES.md.
3. **Serving can shut a need out of a free bay.** A1 is paired with P. Approved 13 is in S1, 12 is in
   A1, and 11 waits. Nobody named anybody. 12 gives up A1, and 11 is served P at once. A1 stays empty,
   and 13 gets `no_trust` for it.
4. **The manager can take spaces away.** A draw with a deadline one second off, and one ballot, left
   everyone else with no space, an approved need included. Between draws, the manager removed 12's
   account, joined as 12 and gave up its space. The move shows as 12's own.
5. **An apartment with two cars can stay near the front every year.** 11 ranks only S1 for both. The
   first gets it, and the second misses it, so 11 is `leftover`. Next year it goes ahead of 12, who
   really did lose S1 (`top_five`), and gets S1 again.
6. **A car can be left out because the search gave up.** With 300 cars, 300 spaces all in pairs, and
   trust in a chain, four draws of four were inexact, and two left a car out as `undecided`. With 400
   approved needs, a draw stayed `closed`, and only the log said why.
7. **Parking goes by the last record, even once that's out of date.** 12 was deleted and listed again,
   and its new resident was served the space behind 11, who had named the old one. A space that the
   manager had taken off the map was served too.
