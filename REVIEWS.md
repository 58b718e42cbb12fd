# Reviews

## 2027-01-08, at d83a024

One bug, which takes a hostile resident. No wrong draw, lost data or panic.

### What was tried
All of it against the built server:
- 2,000 garages of up to 8 spaces, against a brute-force draw written for this review. All agreed.
- 50 runs of 400 steps (moves, allowances, approvals, removals, deletions, kills), against a model of
  parking written for this review. Parking, refusals and lapses all agreed.
- Strangers and residents on routes that aren't theirs, repeated requests, 8 joins on one code, 100
  races of 8 moves for one space, and odd JSON, names, numbers and deadlines.
- Replacing the manager, a second server on the same data, and a data file cut short. The last two
  refuse to start.
- Crowded draws of up to 1,000 spaces and 2,000 vehicles (34 s at worst), and canceling a draw that
  had been stuck for 9 minutes. The next one ran at once.

Not tried: data that an earlier release wrote.

### Bug: one resident can break `GET /moves` for everyone, for good
- **Input.** After a draw, 13 has an allowance of 2 and S3 is spare. 13 sends this to `POST /moves`
  500,000 to 600,000 times, which takes about 3 minutes on 16 connections:
  `{"apartments":[{"apartment":"13","vehicles":[{"size":"small","space":"S3"},{"size":"small"}]}]}`
- **Right answer.** Neighbors can still list their moves, as README.md says. That list is the only
  place to find a move that waits for your answer, or to read its terms before you accept.
- **What happened.** Every proposal got 201, though only the first changed the parking. 12's
  `GET /moves` grew to over 60 MB, and then got 500 `over_cpu`. So did the manager's, after a restart.
  No route removes a move or asks for fewer. Seen in both of two runs.

### For the owner to decide
Each was seen, and follows from a rule in README.md or NOTES.md. Worst first. A1 and A2 are bays, and
cars are small unless it says otherwise.

1. **An approved apartment can take a second bay while another need has none.** 11 and 13 are
   approved. 11 has A1 and S1, 13 has S2, and A2 is spare. 11 gets `bay_needed` for moving to A1 and
   A2, but moving to A2 and A1, in that order, is `done`. Its ordinary car now has a bay, and 13 can
   get neither.
2. **A lowered allowance can still put an apartment out of the line, unseen,** which is what the last
   ticket complained of. Approved 12 lists a large car that waits, and then a small one in S2. The
   manager sends an allowance of 1, gets 204, and both cars stay. When A1 is freed, 12 isn't served,
   and A1 is kept for its need, so it stays empty while 13 waits too. Cutting from the end, as the
   ticket says, would have given 12 the bay. Likewise an apartment with two parked cars keeps both at
   an allowance of 1, while a neighbor waits. This is the open question in NOTES.md.
3. **Serving can shut a need out of a free bay.** A1 is paired with P. Approved 13 is in S1, 12 is in
   A1, and 11 waits. Nobody named anybody. 12 gives up A1, and 11 is served P at once. A1 stays empty,
   and 13 gets `no_trust` for it.
4. **The manager can take spaces away.** A draw with a deadline one second off, and one ballot, left
   everyone else with no space, an approved need included. Between draws, the manager removed 12's
   account, joined as 12 and gave up its space. The move shows as 12's own.
5. **An apartment with two cars can stay near the front every year.** 11 ranks only S1 for both. The
   first gets it, and the second misses it, so 11 is `leftover`. Next year it goes ahead of 12, who
   really did lose S1 (`top_five`), and gets S1 again.
6. **A car can be left out because the search gave up.** With 300 cars, 300 spaces all in pairs, and
   trust in a chain, four draws of four were inexact, and two left a car out as `undecided`. With 400
   approved needs, a draw stayed `closed`, and only the log said why.
7. **Parking goes by the last record, even once that's out of date.** 12 was deleted and listed again,
   and its new resident was served the space behind 11, who had named the old one. A space that the
   manager had taken off the map was served too.

## 2027-01-08, second review, at 34c8b53

One bug, which takes a hostile resident, and is a worse end to the flood of moves above. No wrong draw
or panic.

### What was tried
All of it against the built server, where the first review didn't look:
- Data written by builds of four earlier commits (5a19e34, 1c49f16, dd633d4 and 8d39a61), with a draw
  open, overdue or finished, two managers, a deleted apartment and a lowered allowance. Ballots,
  standings and parking carried over, and the records were unchanged and replayed.
- 409 draws by the builds that made versions 1 and 2, replayed by today's. All matched byte for byte,
  including the 7 that were inexact.
- 1,700 full garages of 12 to 140 spaces, each built from a known arrangement. Everyone was placed, and
  the choices were the same under an earlier version, and with the inputs shuffled.
- 8 buildings over 20 draws each, with missed draws, relisted apartments and kills, against a model of
  the standings.
- 2,000 real accounts with full ballots, over two draws (26 s each), and replays from indented inputs.
  The hardest garages of 1,000 spaces that I could make took 87 s, and were inexact.
- Ballots racing a real deadline 60 times, half of them with a kill. A draw canceled while it was being
  worked out, and one restarted 8 times. A login, a ballot and a draw during 20 slow replays.
- Misspelled fields, repeated idempotency keys, and a data folder reached through a link.

Not tried: a full disk, a clock that jumps, or a server that's down for days.

### Bug: one resident can keep the neighbors' ballots out of a draw
- **Input.** Start the server with `STET_MEMORY=256M`. Apartments 11 to 50 each hold one of 40 spaces
  from draw 1. Draw 2 opens, and 13 votes. Until the deadline, 13 then sends `POST /moves` on 24
  connections, listing 11 to 20 just as `GET /parking` shows them. Nobody accepts. In the last minute,
  each neighbor tries ten times to send a ballot of one car and ten choices.
- **Right answer.** A valid ballot that's sent before the deadline gets 204 and counts. A neighbor's
  proposals, which nobody accepted, shouldn't cost anyone their place in the draw.
- **What happened.** 1.43 million proposals got 201 in 5 minutes, and filled the memory. All 390
  ballots then got 507 `memory`. The draw was published at its deadline with only 13 in it, so 39
  apartments lost their spaces, and 39 spaces were spare. A restart changed nothing.
- **How often.** It varies with the room that's left. In a second run, 12 of the 39 were shut out. With
  10 apartments and one choice each, 2 were in one run, and none in another. I only tried 256M, and
  more memory should take longer to fill. `GET /moves` plays no part, so paging it wouldn't end this.

### For the owner to decide
Each was seen, follows from the written rules, and isn't in the list above. Worst first.

1. **Naming nobody, or overstating a car, beats the order every year.** The map is S1 and one pair, and
   all rank S1. 11 (`no_space`) and 12 named each other, and 13 (`first_choice`) named nobody. 13 got S1
   in three draws of three, and the others got `no_room`. Likewise, the last in the order got the only
   large space by entering a large car, and then changed it to a small one by a move.
2. **An approved need that misses one ballot loses its bay until the next draw.** Approved 11 held A1,
   and didn't vote. 12, with no need, was drawn A1. 11 then added its car, and waited with no space.
3. **A space can be handed to a friend, past everyone who waits.** Approved 11 waits with no space. 12
   holds S1, and 13 has no vehicle. They agree a move that leaves 12 with none and 13 in S1. It's
   `done`, and 11 still waits.
4. **A former manager's invitation can outlast an upgrade.** Under dd633d4, the manager invited 21 and
   was replaced. After the upgrade their token got 401, but the code still joined as 21. Rule 11 names
   no such exception, and README.md doesn't say to invite again after upgrading.
5. **A newcomer can read who had an approved need in earlier years.** 14 was listed and joined after
   draw 1, and its record showed them 11's approval, car and ranking. No record is ever withdrawn.
