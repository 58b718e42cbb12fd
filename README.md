# Condominium Parking Draw

An HTTP service that redraws one building's parking spaces from sealed preferences. It allows for
car sizes, accessible bays, and pairs of spaces where one car parks behind another, and it publishes
a record that any resident can replay. Between draws it keeps track of who parks where.

## Running it

    stet build
    MANAGER_NAME=manager MANAGER_PASSWORD='a long password' tmp/main

It listens on `HOST` and `PORT` (127.0.0.1 and 8080), and keeps its data in the folder `DATA`
(data/). The manager's account is made at the first start. Here is a whole draw, in another shell:

```sh
api() { curl -sS -X "$2" "127.0.0.1:8080$3" -H 'Content-Type: application/json' \
  ${1:+-H "Authorization: Bearer $1"} ${4:+-d "$4"}; }
field() { python3 -c "import json, sys; print(json.dumps(json.load(sys.stdin)['$1']).strip('\"'))"; }
move_in() {
  api "$manager" PUT "/apartments/$1" '{"allowance": 1}'
  code=$(api "$manager" POST "/apartments/$1/invitation" | field code)
  api '' POST /join "{\"name\": \"$2\", \"password\": \"my own password\", \"code\": \"$code\"}" | field token
}

manager=$(api '' POST /login '{"name": "manager", "password": "a long password"}' | field token)
api "$manager" PUT /garage '{
  "spaces": [{"name": "A1", "size": "large", "accessible": true},
             {"name": "B1", "size": "medium"}, {"name": "B2", "size": "small"}],
  "pairs": [{"front": "B1", "back": "B2"}]}'
ana=$(move_in 11 ana); bia=$(move_in 12 bia); caio=$(move_in 21 caio)
api "$manager" PUT /apartments/21/accessibility '{"approved": true}'
api "$manager" POST /draws '{"closes_at": "2099-03-01T20:00:00-03:00"}'

api "$ana" PUT /draws/1/ballot '{"vehicles": [{"size": "small", "choices": ["B1", "B2"]}], "trusts": ["12"]}'
api "$bia" PUT /draws/1/ballot '{"vehicles": [{"size": "medium", "choices": ["A1", "B1"]}], "trusts": ["11"]}'
api "$caio" PUT /draws/1/ballot '{"vehicles": [{"size": "small", "choices": ["A1"]}]}'

api "$manager" POST /draws/1/close; sleep 1
record=$(api "$ana" GET /draws/1/record)
echo "$record" | field outcome
replay="/replay?version=$(echo "$record" | field version)"
[ "$(api "$ana" POST "$replay" "$(echo "$record" | field inputs)")" = "$record" ] && echo 'It replays.'
```

21 gets A1, 12 gets B1, and 11 gets B2, whoever goes first, since 12's car doesn't fit B2.

## Routes

Send the token from `/login` or `/join` as a bearer token. A refusal has an `error` code and a
`message`, and a `field` if one is at fault.

| Route | Who | What it does |
|-|-|-|
| `POST /join` | invited | Makes an apartment's account, from `name`, `password` and `code` |
| `POST /login`, `POST /logout` | all | Begins a session from `name` and `password`, or ends it |
| `PUT /password` | all | Takes `old_password` and `new_password`, and returns a new token |
| `GET /garage`, `GET /apartments` | all | Shows the building |
| `PUT /garage` | manager | Maps the `spaces` (`small`, `medium` or `large`) and blocking `pairs` |
| `PUT`, `DELETE /apartments/:name` | manager | Sets its `allowance` of spaces and, before the first draw, its `last_year`, or removes it |
| `PUT /apartments/:name/accessibility` | manager | Sets whether its need is `approved`, and returns the first draw that this counts in |
| `POST /apartments/:name/invitation` | manager | Returns a `code` to hand to its resident |
| `DELETE /apartments/:name/resident` | manager | Removes its account or its invitation. Takes `?approval=keep` or `?approval=withdraw` |
| `POST /draws` | manager | Opens a draw, which runs by itself at `closes_at` |
| `POST /draws/:number/close` | manager | Closes it early, if every apartment has sent a ballot and none is `replaced` |
| `POST /draws/:number/cancel` | manager | Cancels one that isn't drawn yet |
| `GET /draws`, `GET /draws/:number` | all | Shows the `status`: `open`, `closed`, `drawn` or `canceled`, and the apartments whose resident was `replaced` |
| `PUT`, `GET`, `DELETE /draws/:number/ballot` | resident | Their own `vehicles`, each with a `size` and ranked `choices`, and the apartments it `trusts` |
| `GET /draws/:number/record` | all | The `inputs`, with the seed, and the `outcome` |
| `POST /replay?version=N` | all | Returns the record for the `inputs` that are sent, and saves nothing. N is the record's `version`, or the latest if it's left out |
| `GET /parking` | all | Who parks where now: the `draw` that it started from, the `apartments` and the `spare_spaces` |
| `POST /moves` | resident | Proposes new `vehicles` for some `apartments`, including their own |
| `POST /moves/:number/accept`, `/decline` | party | Answers a `pending` move |
| `GET /moves` | all | The moves that are `done`, and your own that are `pending`, `declined` or `lapsed`. The manager sees all |
| `GET /healthz` | public | Says that the server is up |

"All" means the manager and the residents. There may be 1,000 spaces and 2,000 vehicles, with 6
vehicles to an apartment, 100 choices to a vehicle and 10 trusted neighbors to a ballot. A move may
have 10 parties.

## Between draws

Parking starts afresh from each published draw that had ballots, and keeps that record's map. Until
there's one, `GET /parking` and `POST /moves` get 409 `no_draw`. Data from an earlier release starts
from its last such record, less the apartments that have been deleted. After the draw above:

```sh
api "$ana" POST /moves '{"apartments": [
  {"apartment": "11", "vehicles": [{"size": "small", "space": "B1"}]},
  {"apartment": "12", "vehicles": [{"size": "small", "space": "B2"}]}]}'
api "$bia" POST /moves/1/accept
api "$caio" GET /parking
```

**A move** lists its parties, and replaces each one's whole list of vehicles. A vehicle with no `space`
waits for one. The move is `done` once every party has accepted, so at once if there's only one. A bad
fit, an unknown or repeated apartment or space, or too many parties gets a 400. Then the first of these
gets a 409, both when it's proposed and at the last acceptance, where a refusal leaves it `pending`:

| Code | As the move would leave the garage |
|-|-|
| `no_resident` | A party has no account |
| `over_allowance` | A party has more vehicles than its allowance |
| `taken` | An apartment that isn't a party holds a space that's named |
| `no_trust` | Two apartments newly share a pair, and they're neither both parties nor named each other in the record |
| `bay_needed` | An ordinary vehicle gains a space that's kept for an approved need |

A pending move is `lapsed` once a party's vehicles or spaces change, a party's account is removed, or
parking starts afresh. Answering one that isn't pending gets 409 `move_over`. Anyone but a party gets
404, and the manager gets 403. Moves work during a draw too, and don't count toward a standing.

**A bay is kept** while an approved need that fits it has no bay. If it's spare, the other half of its
pair is kept too, except from an apartment that every such need belongs to, or named and was named by in
the record. Current approvals count, each for its apartment's first vehicle, and any other vehicle is
ordinary. Nobody loses a kept space that they hold, and it may pass between an apartment's ordinary
vehicles. But one that passes from its approved vehicle to an ordinary one counts as gained.

**An apartment may propose 100 moves,** whatever becomes of them. After that, a proposal that would have
been taken gets 429 `too_many_moves`, though the apartment can still accept and decline. Refused
proposals don't count, and nor do moves from before there was a limit. The count begins again when
parking starts afresh, or the apartment's account is removed. No move is ever deleted, so data that an
earlier release let someone flood stays as large as it was.

**Waiting vehicles are served** after every change, one at a time. Approved needs go first, then
apartments that now hold fewer spaces, then the record's order, then others by name, and then each
apartment's own list. A vehicle takes the first spare space on the map that its apartment could get by
a move alone, even with no account. An approved need takes a bay if it can, even if its apartment is
over its allowance.

**Sending an `allowance`** cuts that apartment's vehicles down to that many, from the end of its list,
even if the allowance is the same as before. If any is dropped, its pending moves lapse. Raising the
allowance again brings nothing back.

That never takes a space away. A vehicle that holds one is passed over, and the last one that waits is
dropped instead, unless it's the first on the list. So an apartment that holds as many spaces as its
allowance, or more, may stay over it until its own move or the next draw. The reply is still 204, so look
at `GET /parking`. While an apartment is over its allowance, it's served nothing but a bay for its
approved need.

Deleting an apartment drops its vehicles. Removing its resident doesn't.

## When people come and go

**To replace a manager,** stop the server, and start it with a `MANAGER_NAME` that no account has ever
had, and a `MANAGER_PASSWORD` for it. That makes the new account, and ends every earlier manager's login
and tokens, and withdraws every unused invitation. Residents, ballots and draws are untouched. Then:
- Log in as the new manager, to see that it worked. A start that makes no account changes nothing, and
  the server still runs. That's so for a name that's missing or used, and for a password that's
  refused. A manager who returns, or forgets their password, needs a new name too.
- Invite again each apartment that has no resident, and soon if a draw is open.

Data from an earlier release may have several managers. They all stay until a new one is made.

**A resident with an approved need is removed.** The service can't tell a move from a forgotten
password, so the manager has to send `?approval=withdraw` or `?approval=keep`, or else gets 409
`has_approval`. If there's no account or no approval it's optional, and leaving it out keeps any
approval. While a draw is `closed`, `withdraw` gets 409 `draw_under_way`.

**A resident is removed during a draw.** The manager may do that unless their ballot is in, since it's
the only cure for a forgotten password. But the manager could then join in their place. So if the draw
is `open`, the apartment goes into its `replaced` list, which everyone sees at once and for good.
Closing early then gets 409 `resident_replaced`, and the draw runs at its deadline. Trust counts as it
was sent, so if a neighbor whom you named is listed, ask them, and change your ballot if need be.

**What the manager can still do unseen.** The service can't tell who is behind an account, and the
manager hands out the invitations. So without appearing in `replaced`, the manager can:
- join and vote as an apartment that has no account yet, or as one that they made up
- remove an account before a draw opens, and join in its place
- cancel a draw, and open another with the new account already in. Only the canceled draw lists it.

Such a draw can be closed early, and the manager's ballot gets the trust that was put in that apartment.
A removed resident does find that their login has stopped working. Nobody is notified of `replaced`, and
a removal may come just before the deadline. In the same way, a manager who joins in a resident's place
can give up that apartment's spaces by a move, though everyone then sees the move.

## How the draw works

1. **Seed.** The server picks a secret seed when the draw opens, and shows its SHA-256 as the
   `commitment`. The record reveals it.
2. **Order.** Apartments go by `last_year`, worst first: `no_space`, `vehicle_left_out`, `leftover`
   (none of its choices), `lower_choice`, `top_five`, `first_choice`. Among equals, the lowest
   SHA-256 of `SEED:APARTMENT` goes first. An apartment's `last_year` comes from the last published
   draw that it took part in, however old. If there's none, it's what the manager entered, or else
   `first_choice`. A choice that went to another of its own vehicles doesn't count as missed.
3. **Room.** In that order, each approved need is promised an accessible bay, if it can have one
   along with those promised already. Ordinary room is then promised in the same way: to needs that
   no bay was left for, to first vehicles, to second vehicles, and so on. A vehicle with no promise
   is left out.
4. **Choices.** Approved needs choose first, and then each apartment in order. A vehicle gets the
   best of its choices that still lets every promise be kept.
5. **Leftovers.** Each vehicle that got none of its choices then takes the first space on the map
   that lets every promise be kept.

The outcome says why each better choice was missed: `taken`, `not_accessible`, `no_trust` (its pair
went to someone you may not share with), `no_room` (a promise would have been broken) or
`undecided`.

### When the search gives up

Telling whether there's room takes a search, which is limited to about a minute's work for the whole
draw. A search that reaches its limit counts as a refusal, and the record then says `undecided` and
`"exact": false`. The rules that are checked on every draw still hold, but someone may have missed a
choice, or a space, that they could have had. A vehicle that was left out in this way is offered the
spare spaces at the end. If an approved need's bay or room is undecided, no record is published, and
the draw stays `closed` until the manager cancels it.

It happens when a full garage is mostly pairs, and trust links many floors together. The garage
needn't be large. These were measured under version 2, on generated buildings with mixed sizes, as
many spaces as vehicles, and everyone ranking much the same single spaces first. They aren't a
guarantee.

| Trust runs | Apartments | Spaces in pairs | Inexact draws | Slowest draw |
|-|-|-|-|-|
| Within floors of 4 | 80 or 120 | 70% to 90% | 0 of 600 | 0.3 s |
| Within floors of 4 | 660 | 80% | 0 of 12 | 11 s |
| Within floors of 8 or 11 | 120 | 80% or 90% | 0 of 140 | 2 s |
| Within floors of 4, and 20 times between them | 80 | 80% | 0 of 60 | 2 s |
| In a chain through the building | 80 | 80% | 1 of 60 | 2 s |
| In a chain through the building | 200 | 95% | 17 of 38 | 15 s |

With such a chain and 1,000 full spaces, expect an inexact draw once about 80% of them are in pairs.

A record has the `version` of the draw that made it, and replays under that one. The latest is 3.
Version 2 gave up more often when there were far more vehicles than spaces. Version 1 gave up far more
often still, and didn't offer the spare spaces. An exact outcome is the same in all three. One kind
of record doesn't replay, and gets a 422: a version 1 record in which an approved need's room was
undecided.

## What's proved, and what's tested

**Checked on every draw.** No record can be made without passing a check of these rules, and the
check is proved to test exactly them (src/safety.stet). That the draw's answer passes is only tested.
- The result lists each entered vehicle exactly once, and no other.
- Nobody is given a space that their vehicle doesn't fit.
- An approved need has an accessible bay, unless it's kept out of each one that it fits by other
  needs that are in bays. It has some space, unless it's kept out of each one by other needs.
- Nobody is left out unless they're kept out of every space that they fit. Version 1 is excused
  where its search was undecided.
- A blocking pair goes only to one apartment, or to two that named each other.
- No space is assigned twice.

A vehicle keeps you out of a space if it holds that space, or holds the other half of its pair and
may not share with you. So the check doesn't ask whether moving it elsewhere would have made room.
Nor does it look at the record's order, its reasons for a miss, or its list of spare spaces.

**Proved:**
- In a record's inputs, no two spaces have the same name, and nor do two apartments.
- Sorting the apartments for a draw lists each once, with the worst `last_year` first. Finding each
  `last_year`, ordering equals by the seed, and that the draw then uses this order are only tested.
- The standing that's worked out from your result is `first_choice`, unless one of your vehicles got no
  space, or missed a choice that none of your others got. Which one you get then is only tested.
- Trimming trust for the record keeps a neighbor whom you named if, and only if, they named you too.
  That every published record is trimmed is only tested.
- A saved ballot is opened only for the account that it's saved under, or by the job that works out
  a closed draw. A seed is opened only by that job.
- Cutting your vehicles to an allowance of N leaves just the first N, if the rest are all waiting. If
  more than N are left, each one after the first holds a space. That sending an `allowance` makes this
  cut, and which vehicles go when one at the end holds a space, are only tested.
- Setting an apartment's allowance drops no other apartment's vehicle.

**Proved of every route and job,** and checked at each change too. These proofs are about what's
saved, and take the store's word for how its tables work. It's only tested that a route saves what you
sent, such as your ballot or your answer to a move, and that the server tells rightly whether a draw
is still open.
- Only the manager changes the map or what an apartment is owed, and an account is attached only to
  an apartment that the manager invited.
- Once anyone has taken part in a published draw, the manager can't change a `last_year` that they
  entered, even by deleting its apartment. Telling whether there was such a draw is only tested.
- During a draw the map and the apartments are fixed, apart from approvals until closing.
- Only its resident changes a ballot, and only until closing, though all are deleted when the draw
  ends. An apartment keeps its resident while its ballot is in.
- Only one draw is under way at a time, and it goes through its steps in order. Only the manager
  closes it early, and only with as many ballots as apartments. That the timer picks a draw whose
  deadline has come is checked each time, and not proved.
- An account that's removed while a draw is open is saved in that draw's `replaced`, and stays there.
  Such a draw isn't closed before its deadline, though it can be canceled.
- A draw's seed and deadline never change, and nor does a published record.
- Between draws, you lose a space only by a move that you accepted, or your apartment's deletion.
- Between draws, a waiting vehicle is dropped only in those two ways, or by the manager if you have
  more vehicles than your allowance, even one that they've just lowered. You're then left with at
  least as many as it allows.
- Once there's parking, it starts afresh only when a record is published. That a draw with no ballots
  leaves it alone is only tested.
- A move is done only when every party has accepted, and then each has all that the move lists for it.
  Only an apartment's own account accepts for it.
- A move's terms never change, and one that's done or declined stays so. Nobody can answer a move
  while it's lapsed, but that it lapses when it should, and stays lapsed, is only tested.
- Each new move adds one to its proposer's count, and no move takes that past 100. Until parking starts
  afresh, only your own account raises your count, and only its removal ends it. That the count does then
  begin again, and that you aren't refused before 100, are only tested.

**Checked at every change to the data,** and not proved:
- A record comes from the seed that was committed to.
- In the parking, every vehicle fits its space, and no space is held twice.
- Two apartments only come to share a pair if they named each other, or by a move that both accepted.
- Between draws, no ordinary vehicle gains a bay while an approved need that fits it has none. Nor does
  one gain the other half of such a bay that's spare, unless every such need may share with it. For the
  serving that's saved along with a draw, this is only tested.

**Only tested:**
- That the draw follows the order, that each vehicle gets its best choice that leaves room, and that
  nobody is left out, or left without a bay, whom moving others would have made room for. Whole
  outcomes are compared with a draw that tries every arrangement, including the reason for each miss
  and next year's standings. That's on 1,500 garages of up to 8 spaces, 240 of up to 24, and 60
  towers of up to 20 apartments.
- That towers of 80 and 120 apartments, and one with 1,000 spaces, are drawn exactly. Nothing
  independent confirms a `no_room` at those sizes, but the versions agree at 60 apartments.
- That once a garage is full, more vehicles at the back of the line change nothing for the rest.
- That a record's inputs are the ballots that were sent, that a record replays, and that each version
  goes on giving the same records.
- That `last_year` comes from the apartment's own last draw, and that editing an apartment keeps
  whatever the request leaves out.
- That a new manager's account ends every earlier one and every unused invitation, even if the start
  crashes, and that any other start ends none.
- That an approval outlasts its resident's account only if the manager says to keep it.
- That parking starts as the record says, also from saved data, and who sees a move.
- That no approved need waits while a bay that it could park in is spare, whatever its allowance, and
  that a start serves one that an earlier release left waiting.
- That a move is refused when it should be, as for `bay_needed` or `over_allowance`, that approved
  needs are served first, and that nobody waits while a space that they could take stays spare.
  Refusals and the order of serving are compared with a plain model on thousands of small garages, and
  so is the whole server, lapses included, on 12 runs of 300 steps.
- That the replies show `replaced` in order, and that it has no other apartments.
- That no reply gives away a sealed ballot, the seed or whether a neighbor has voted, and that closing
  doesn't show that you named someone who didn't name you. Only a record shows a neighbor's approval,
  but it can be worked out sooner, from how moves are answered and who is served.
- That invitation codes are checked, and that closing, accepting a move and setting an allowance survive
  races, crashes and a failing disk.
- The largest sizes, by test/run.py and slow/crowded.sh, which also audit the records independently.

**Taken on trust:** whoever can read the data folder can read the ballots and the seed. The manager is
trusted to give each invitation to the right person, as "When people come and go" explains.
