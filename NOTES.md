# Notes

## Rules that must always hold
1. I'm never given a space that my vehicle doesn't fit.
2. My approved need for an accessible bay is met before anyone without one is served. Between draws,
   that means that while it has none, no ordinary vehicle gains a bay that it fits, or a space that
   shuts me out of a spare one, even from an approved vehicle of its own apartment.
3. I only share a blocking pair with my own apartment, with a neighbor whom I named and who named me,
   or, between draws, with one who accepted that with me in a move.
4. Nobody else is given my space, and each of my vehicles is in the result exactly once.
5. I get my best choice that still leaves room for the rest, and I go ahead of those who did better
   than I did last year. A draw that's marked inexact may have missed that choice.
6. Until closing, nobody else can read or change my ballot, not even the manager, and nobody can
   learn the seed.
7. A published record is never changed or annulled, and replaying it under its version gives the same
   result. The exception is a version 1 record in which an approved need's room was undecided. That may
   break rule 2, which outranks this one, so its replay gets a 422.
8. I'm never left out of a draw while a space that I could use stays empty, and afterwards I never
   wait while a space that I could take stays spare.
9. If my neighbor's account is removed while a draw is open, I can see that, and the draw doesn't
   close before its deadline.
10. My standing changes only through a draw that I took part in, or the manager's entry before the
    building's first draw. Losing a choice to my own vehicle never puts me ahead.
11. Once a new manager is made, no former manager can do anything, even with an invitation that they
    kept.
12. Between draws, I lose a space or a vehicle only by a move that I accepted, or my apartment's
    deletion. The exception is that the manager's setting my own allowance may drop waiting vehicles that
    are over it.
13. A move happens whole or not at all.
14. However many moves a neighbor sends, my ballot is taken and I can list my moves.

Rules 1, 3 and 4 hold of the parking between draws, as well as of a draw's result.

## Other rules
- When not every vehicle can be placed, room is promised in turn: to approved needs, then to every
  apartment's first vehicle, then to every second one, and so on. So an earlier apartment keeps its
  place even where leaving it out would let two later ones share a pair.
- "Worst placed" is how far an apartment fell down its own ranking, with no space at all as the
  worst. It's favored strictly: the seed only orders apartments that did equally badly.
- An apartment that sends no ballot gets no space. The record lists the spaces that are left over.
- An accessible bay may go to someone with no approved need, once the needs are met.
- A space is in one pair at most, and any other map is refused.
- A draw in which a search for room gave up is published, marked `"exact": false`. But if the search
  was for an approved need's bay or room, the draw stays `closed` until the manager cancels it, and
  only the log says why.
- A record shows everyone the vehicles, the rankings, the approvals and who named each other,
  since a replay needs those. Naming a neighbor who didn't name you back is never shown.
- An approved need is for the first vehicle on the apartment's ballot, and stays approved from year
  to year. That vehicle gets a bay if it can, even if it ranked an ordinary space higher. If it can't,
  it's still promised room before any vehicle without a need.
- An apartment's vehicles choose in the order of its ballot, and its worst placed one sets its
  standing. Ordinary spaces that were missed because a bay was promised don't count against that, and
  nor does one that it got for another vehicle, whatever reason the record gives. A standing is fixed
  when its draw is published, so those from earlier releases may count such a miss.
- An apartment that ranked nothing and got its spaces counts as having had its first choice. A draw
  that was canceled, or had no ballots, doesn't count as the building's first.
- A standing goes with the apartment's name. A new resident has it, and after the first draw so does
  an apartment that's deleted and listed again.
- A ballot is refused if it ranks a space that the vehicle doesn't fit, or names a space or a
  neighbor that doesn't exist or is named twice.
- Ballots are deleted once their draw is drawn or canceled, so each draw needs new ones.
- Until a record is out, only the manager and the apartment itself are shown its approval, and whether
  it has sent a ballot. But being listed in `replaced` shows that it had none in at that moment.
- `replaced` has each apartment once, in the order of `GET /apartments`. Withdrawing an invitation
  doesn't count, and nor does a removal once the draw is `closed`. Closing early gets
  `resident_replaced` ahead of `ballots_missing`.
- A new apartment has an allowance of 1 unless another is sent. After that, an `allowance` or a
  `last_year` that's left out, or is null, stays as it was.
- An apartment has one account. A manager who lives in the building joins with a second one,
  which stays when they're replaced as manager.
- An invitation works once, and lasts until a newer one replaces it or a new manager is made. A resident
  who forgets their password is removed and invited again, which has to wait if their ballot is in.
- A removal that's refused changes nothing, and `has_ballot` comes before `has_approval` and
  `draw_under_way`. `approval=withdraw` also ends the approval of an apartment that has neither an
  account nor an invitation. An empty or repeated `approval` gets a 400.
- Names of spaces and apartments are 1 to 24 ASCII letters, digits or hyphens, and case matters.
- Each account may replay 20 times an hour.
- A proposal that can be read is refused in this order: 403 for the manager, `no_draw`, 403 if it leaves
  out the proposer, 400, the other 409s, and then 429. A seventh vehicle is `over_allowance`, and not a 400.
- A new resident inherits the apartment's trust, and so does an apartment that's deleted and listed again.
- `bay_needed`, or who is served, may give away an approval that no record shows yet.
- Sharing one pair gives two apartments no right to share another, or the same one again later.
- An approved vehicle may not pass the kept half of a pair to its apartment's ordinary one. That gets
  `bay_needed`, as it does for a bay, since otherwise two moves would get round rule 2.
- An approved apartment with no vehicles has no need.
- A need may still be shut out of a spare bay by whoever already holds the other half of its pair, or by
  another approved vehicle that takes that half.
- Reordering an apartment's vehicles changes them, so its pending moves lapse. They also lapse if it
  gives up a space and is served the same one at once. Being listed unchanged in a done move lapses none.
- A move's parties are apartments, so a new resident sees the moves of the one before.
- Data from before parking was kept doesn't show that an apartment was deleted and listed again. Such an
  apartment starts with the vehicles that the record gave it.
