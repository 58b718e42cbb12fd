# Notes

## Open questions about the spec
- **Who is left out when not every vehicle can be placed?** Room is promised in turn: approved
  needs, then every apartment's first vehicle, then every second one, and so on. So an earlier
  apartment keeps its place even where leaving it out would let two later ones share a pair.
- **What does "worst placed" mean, and how much is it favored?** Here it's how far an apartment fell
  down its own ranking in the previous draw, with no space at all as the worst. It's favored
  strictly: the seed only orders apartments that did equally badly.
- **What does an apartment that sends no ballot get?** Nothing, since no space is known to fit its
  vehicle. The record lists the spaces that are left over.
- **How much of a private ballot may the record show?** A replay needs the vehicles, the rankings,
  the approvals and who named each other, so the building sees those after closing. Naming a
  neighbor who didn't name you back is never shown.
- **May an accessible bay go to someone with no approved need?** Yes, once the needs are met.
- **Can a space block two others?** The spec speaks only of pairs, so such a map is refused.

## Rules that must always hold
1. I'm never given a space that my vehicle doesn't fit.
2. My approved need for an accessible bay is met before anyone without one is served.
3. I only share a blocking pair with my own apartment, or with a neighbor whom I named and who
   named me.
4. Nobody else is given my space.
5. I get my best choice that still leaves room for the rest, and I go ahead of those who did better
   than I did last year.
6. Until closing, nobody else can read or change my ballot, not even the manager, and nobody can
   learn the seed.
7. A published record never changes, and replaying it gives the same result.
