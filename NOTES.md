# Notes

## Rules that must always hold
1. I'm never given a space that my vehicle doesn't fit.
2. My approved need for an accessible bay is met before anyone without one is served. Between draws,
   that means that while it has none, no ordinary vehicle gains a bay that it fits, or a space that
   shuts me out of a spare one, even from an approved vehicle of its own apartment.
3. I only share a blocking pair with my own apartment, with a neighbor whom I named and who named me,
   or, between draws, with one who accepted that with me in a move.
4. Nobody else is given my space, and each of my vehicles is in the result exactly once.
5. I get my best choice that still leaves room for the rest, and I go ahead of those who did better
   than I did last year. A draw that's marked inexact may have missed that choice.
6. Until closing, nobody else can read or change my ballot, not even the manager, and nobody can
   learn the seed.
7. A published record is never changed or annulled, and replaying it under its version gives the same
   result. The exception is a version 1 record in which an approved need's room was undecided. That may
   break rule 2, which outranks this one.
8. I'm never left out of a draw while a space that I could use stays empty, and afterwards I never
   wait while a space that I could take stays spare.
9. If my neighbor's account is removed while a draw is open, I can see that, and the draw doesn't
   close before its deadline.
10. My standing changes only through a draw that I took part in, or the manager's entry before the
    building's first draw. Losing a choice to my own vehicle never puts me ahead.
11. Once a new manager is made, no former manager can do anything, even with an invitation that they
    kept. README.md has an exception for one whom an earlier release replaced.
12. Between draws, I lose a space or a vehicle only by a move that I accepted, or my apartment's
    deletion. The exception is that the manager's setting my own allowance may drop waiting vehicles that
    are over it.
13. A move happens whole or not at all.
14. However many moves a neighbor sends, my ballot is taken and I can list my moves.

Rules 1, 3 and 4 hold of the parking between draws, as well as of a draw's result.

## Other rules

### The building and its accounts
- Names of spaces and apartments are 1 to 24 ASCII letters, digits or hyphens, and case matters.
- A space is in one pair at most, and any other map is refused.
- A new apartment has an allowance of 1 unless another is sent. After that, an `allowance` or a
  `last_year` that's left out, or is null, does nothing.
- An approved need is for the apartment's first vehicle, so one with no vehicles has no need. Any other
  vehicle is ordinary. An approval lasts from year to year, and counts for the parking at once.
- An apartment has one account. A manager who lives in the building joins with a second one,
  which stays when they're replaced as manager.
- An invitation works once, and a newer one replaces it. A resident who forgets their password is
  removed and invited again.
- A standing, the record's trust and the moves all go with the apartment's name. So a new resident has
  them, and after the first draw so does an apartment that's deleted and listed again.
- A removal needs no `approval` if the apartment has no account or no approval, and then keeps any that
  it has. `withdraw` ends one even with no account, but gets 409 `draw_under_way` while a draw is
  `closed`. `has_ballot` comes before both 409s, and an empty or repeated `approval` gets a 400.

### Ballots and draws
- A ballot is refused if it ranks a space that the vehicle doesn't fit, or names a space or a
  neighbor that doesn't exist or is named twice. Each draw needs new ballots, even after a canceled one.
- Until a record is out, only the manager and the apartment itself are shown its approval, and whether
  it has sent a ballot. But being listed in `replaced` shows that it had none in at that moment, and
  `bay_needed`, or who is served, may give away an approval.
- `replaced` has each apartment once, in the order of `GET /apartments`. Withdrawing an invitation
  doesn't count, and nor does a removal once the draw is `closed`. Closing early gets 409
  `resident_replaced` ahead of `ballots_missing`.
- An earlier apartment keeps its promise of room, even where leaving it out would let two later ones
  share a pair. An apartment's vehicles choose in the order of its ballot.
- An approved need gets a bay if it can, even if it ranked an ordinary space higher. Once the needs are
  met, a bay may go to anyone.
- A search for room that gives up counts as a refusal, and a vehicle that's left out in that way is
  offered the spare spaces at the end. But if the search was for an approved need's bay or room, the
  draw stays `closed` until the manager cancels it, and only the log says why.
- Each account may replay 20 times an hour.

### Standings
- An apartment's standing comes from the last published draw that it took part in, however old. If
  there's none, it's what the manager entered, or else `first_choice`. A draw that was canceled, or had
  no ballots, doesn't count as the building's first.
- Its worst placed vehicle sets it. A vehicle that ranked nothing and got a space had its first choice.
  Ordinary spaces that were missed because a bay was promised don't count as missed, and nor does one
  that the apartment got for another vehicle, whatever reason the record gives.

### Moves
- Until parking has started, `GET /parking` and `POST /moves` get 409 `no_draw`. After that, moves work
  during a draw too.
- A proposal that can be read is refused in this order: 403 for the manager, `no_draw`, 403 if it leaves
  out the proposer, 400, the other 409s, and then 429. The 400 is for a bad fit, an unknown or repeated
  apartment or space, or too many parties. A seventh vehicle is `over_allowance`.
- Answering a move gets 403 for the manager, 404 for anyone else who isn't a party, and 409 `move_over`
  if it isn't pending. A last acceptance that's refused leaves it `pending`.
- A pending move lapses when a party's vehicles or spaces change, a party's account is removed, or
  parking starts afresh. Reordering the vehicles is a change, and so is giving up a space and being
  served the same one at once. Being listed unchanged in a done move isn't.
- Every proposal that isn't refused counts toward the apartment's 100, whatever becomes of it. After
  that it gets 429 `too_many_moves`, but can still accept and decline. The count begins again when
  parking starts afresh, or the apartment's account is removed.
- Sharing one pair gives two apartments no right to share another, or the same one again later.

### Kept bays, waiting and allowances
- Nobody loses a kept space that they hold, and it may pass between an apartment's ordinary vehicles.
  But an approved vehicle may not pass a kept bay, or the kept half of a pair, to an ordinary one.
- A need may still be shut out of a spare bay by whoever already holds the other half of its pair, or by
  another approved vehicle that takes that half.
- Waiting vehicles are served one at a time. After approved needs, the order is apartments that now hold
  fewer spaces, then the record's order, then others by name, and then each apartment's own list. Needs
  go in that order among themselves.
- A vehicle is served the first spare space on the map that its apartment could get by a move alone,
  even with no account. An approved need takes a bay if it can, and that's all that an apartment over
  its allowance is served.
- Sending an `allowance`, even the same one, drops waiting vehicles from the end of the apartment's list
  until it's within that. It passes over any that holds a space, and the first on the list. The reply is
  204 even if too many are left, and raising the allowance brings none back.
