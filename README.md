# Condominium Parking Draw

This is an HTTP service that redraws one building's parking spaces each year. The manager maps the
garage and lists the apartments, and each resident sends a sealed ballot that ranks the spaces. The draw
allows for car sizes, accessible bays, and pairs of spaces where one car parks behind another. It
favors whoever did worst last year, and publishes a record that any resident can replay. Between draws,
the service keeps track of who parks where, and lets neighbors trade spaces.

NOTES.md has the rules that must always hold, and the finer points that this page leaves out. AGENTS.md
is a guide to the code.

## Running a draw

Build the server and start it. It makes the manager's account at its first start.

    stet build
    MANAGER_NAME=manager MANAGER_PASSWORD='a long password' tmp/main

It listens on `HOST` and `PORT`, which are 127.0.0.1 and 8080 unless you set them, and keeps its data
in the folder `DATA`, or else in data/. With no data yet, run this in another shell. It needs curl and
python3.

```sh
api() { curl -sS -X "$2" "127.0.0.1:8080$3" -H 'Content-Type: application/json' \
  -H "Authorization: ${1:+Bearer $1}" -d "${4-}"; }
field() { python3 -c "import json, sys; print(json.dumps(json.load(sys.stdin)['$1']).strip('\"'))"; }
move_in() {
  api "$manager" PUT "/apartments/$1" '{"allowance": 1}'
  code=$(api "$manager" POST "/apartments/$1/invitation" | field code)
  api '' POST /join "{\"name\": \"$2\", \"password\": \"my own password\", \"code\": \"$code\"}" | field token
}

# The manager maps the garage, invites three residents, approves 21's need for a bay, and opens a draw.
manager=$(api '' POST /login '{"name": "manager", "password": "a long password"}' | field token)
api "$manager" PUT /garage '{
  "spaces": [{"name": "A1", "size": "large", "accessible": true},
             {"name": "B1", "size": "medium"}, {"name": "B2", "size": "small"}],
  "pairs": [{"front": "B1", "back": "B2"}]}' > /dev/null
ana=$(move_in 11 ana); bia=$(move_in 12 bia); caio=$(move_in 21 caio)
api "$manager" PUT /apartments/21/accessibility '{"approved": true}' > /dev/null
api "$manager" POST /draws '{"closes_at": "2099-03-01T20:00:00-03:00"}' | field status

# The residents vote. 11 and 12 name each other, so they may share the pair.
api "$ana" PUT /draws/1/ballot '{"vehicles": [{"size": "small", "choices": ["B1", "B2"]}], "trusts": ["12"]}'
api "$bia" PUT /draws/1/ballot '{"vehicles": [{"size": "medium", "choices": ["A1", "B1"]}], "trusts": ["11"]}'
api "$caio" PUT /draws/1/ballot '{"vehicles": [{"size": "small", "choices": ["A1"]}]}'

# Every ballot is in, so the manager may close early. A resident then checks the result.
api "$manager" POST /draws/1/close | field status; sleep 1
api "$ana" GET /parking | field apartments
record=$(api "$ana" GET /draws/1/record)
replay="/replay?version=$(echo "$record" | field version)"
[ "$(api "$ana" POST "$replay" "$(echo "$record" | field inputs)")" = "$record" ] && echo 'It replays.'
```

It prints the lines below. Whoever goes first, 11 gets B2, since 12's car doesn't fit there.

```text
open
closed
[{"apartment": "11", "vehicles": [{"size": "small", "space": "B2"}]}, {"apartment": "12", "vehicles": [{"size": "medium", "space": "B1"}]}, {"apartment": "21", "vehicles": [{"size": "small", "space": "A1"}]}]
It replays.
```

## How the draw works

1. **The server picks a secret seed** when the draw opens, and shows its SHA-256 as the `commitment`.
   The record reveals the seed.
2. **The apartments are put in order** by their standing, `last_year`. From the front, the standings are
   `no_space`, `vehicle_left_out`, `leftover` (none of its choices), `lower_choice`, `top_five` and
   `first_choice`. Among equals, the lowest SHA-256 of `SEED:APARTMENT` goes first.
3. **Room is promised** in that order. Each approved need is promised an accessible bay, if it can have
   one along with those promised already. Ordinary room then goes in the same way to needs that no bay
   was left for, to first vehicles, to second vehicles, and so on. A vehicle with no promise is left out.
4. **The vehicles choose.** Approved needs go first, and then each apartment in order. A vehicle gets
   the best of its choices that still lets every promise be kept.
5. **The rest take leftovers.** Each vehicle that got none of its choices takes the first space on the
   map that lets every promise be kept.

The record says why each better choice was missed: `taken`, `not_accessible`, `no_trust` (its pair went
to someone you may not share with), `no_room` (a promise would have been broken) or `undecided`.

## Limits to know about

- **Naming nobody, or overstating a car, can beat the order.** Room is kept for every car that's
  promised it. So a car that can't share a pair, or is entered as large, may get the space that those
  ahead of it wanted. Its owner can change it to a small one afterwards.
- **An approved need that sends no ballot loses its bay,** since an apartment with no ballot gets no
  space. It can add its car afterwards, and is then at the front of those who wait.
- **A draw may have any deadline, however short.** Whoever misses it loses their space, unless nobody
  voted at all.
- **A move can hand a space past those who wait,** even past an approved need, unless the space is kept
  for that need.
- **A newcomer can read every old record,** with its approvals, vehicles and rankings, and who named
  each other.
- **The manager is trusted with the invitations,** and so could act as a resident. "When people come and
  go" says how.
- **Whoever can read the data folder can read the ballots and the seed.**
- **The search for room can give up.** It's limited to about a minute's work for a whole draw. The record
  then says `undecided` and `"exact": false`, and someone may have missed a choice, or a space, that they
  could have had. That happens when a full garage is mostly pairs, and trust links many floors together.
  When version 2 of the draw was measured on generated buildings, none of 752 draws gave up while trust
  stayed within floors. With trust in a chain through the building, 1 of 60 did with 80 apartments and
  80% of the spaces in pairs, and 17 of 38 did with 200 apartments and 95%.
- **Data from an earlier release has limits of its own,** which are under "Upgrading".

## What's proved, and what's only tested

`stet prove` checks the proofs, and `stet test --scripts` runs the tests.

### Checked on every draw

No record can be made without passing a check of these rules, and the check is proved to test exactly
them (src/safety.stet). That the draw's answer passes is only tested.
- The result lists each entered vehicle exactly once, and no other.
- Nobody is given a space that their vehicle doesn't fit, and no space is assigned twice.
- A blocking pair goes only to one apartment, or to two that named each other.
- An approved need has an accessible bay, unless it's kept out of each one that it fits by other
  needs that are in bays. It has some space, unless it's kept out of each one by other needs.
- Nobody is left out unless they're kept out of every space that they fit. "Upgrading" has an exception
  for the oldest records.

A vehicle keeps you out of a space if it holds that space, or holds the other half of its pair and
may not share with you. So the check doesn't ask whether moving it elsewhere would have made room.
Nor does it look at the record's order, its reasons for a miss, or its list of spare spaces.

### Proved of every route and job

These are also checked at each change (src/state_rules.stet). The proofs are about what's saved, and
take the store's word for how its tables work. It's only tested that a route saves what you sent, and
that the server tells rightly whether a draw is still open.
- Only the manager changes the map or what an apartment is owed, and an account is attached only to
  an apartment that the manager invited.
- Once anyone has taken part in a published draw, the manager can't change a `last_year` that they
  entered, even by deleting its apartment. Telling whether there was such a draw is only tested.
- During a draw the map and the apartments are fixed, apart from approvals until closing.
- Only its resident changes a ballot, and only until closing, though all are deleted when the draw
  ends. An apartment keeps its resident while its ballot is in.
- Only one draw is under way at a time, and it goes through its steps in order. Only the manager
  closes it early, and only with as many ballots as apartments. That the timer picks a draw whose
  deadline has come is checked each time, and not proved.
- An account that's removed while a draw is open is saved in that draw's `replaced`, and stays there.
  Such a draw isn't closed before its deadline, though it can be canceled.
- A draw's seed and deadline never change, and nor does a published record.
- Once there's parking, it starts afresh only when a record is published. That a draw with no ballots
  leaves it alone is only tested.
- Between draws, you lose a space only by a move that you accepted, or your apartment's deletion. A
  waiting vehicle is dropped only in those two ways, or by the manager if you have more vehicles than
  your allowance, even one that they've just lowered. You're then left with at least as many as it allows.
- A move is done only when every party has accepted, and then each has all that the move lists for it.
  Only an apartment's own account accepts for it.
- A move's terms never change, and one that's done or declined stays so. Nobody can answer a move
  while it's lapsed, but that it lapses when it should, and stays lapsed, is only tested.
- Each new move adds one to its proposer's count, and no move takes that past 100. Until parking starts
  afresh, only your own account raises your count, and only its removal ends it. That the count does then
  begin again, and that you aren't refused before 100, are only tested.

### Proved of single steps

- In a record's inputs, no two spaces have the same name, and nor do two apartments.
- Sorting the apartments for a draw lists each once, with the worst `last_year` first. Finding each
  `last_year`, ordering equals by the seed, and that the draw then uses this order are only tested.
- The standing that's worked out from your result is `first_choice`, unless one of your vehicles got no
  space, or missed a choice that none of your others got. Which one you get then is only tested.
- Trimming trust for the record keeps a neighbor whom you named if, and only if, they named you too.
  That every published record is trimmed is only tested.
- A saved ballot is opened only for the account that it's saved under, or by the job that works out
  a closed draw. A seed is opened only by that job.
- Cutting your vehicles to an allowance of N leaves just the first N, if the rest are all waiting. If
  more than N are left, each one after the first holds a space. That sending an `allowance` makes this
  cut, and which vehicles go when one at the end holds a space, are only tested.
- Setting an apartment's allowance drops no other apartment's vehicle.

### Checked at every change, and not proved

- A record comes from the seed that was committed to.
- In the parking, every vehicle fits its space, and no space is held twice.
- Two apartments only come to share a pair if they named each other, or by a move that both accepted.
- Between draws, no ordinary vehicle gains a bay while an approved need that fits it has none. Nor does
  one gain the other half of such a bay that's spare, unless every such need may share with it. For the
  serving that's saved along with a draw, this is only tested.

### Only tested

Everything else is only tested. These are the main things:
- The draw follows the order, each vehicle gets its best choice that leaves room, and nobody is left
  out, or left without a bay, whom moving others would have made room for. Whole outcomes are compared
  with a draw that tries every arrangement, on 1,800 small garages. Larger ones are audited from their
  records, but nothing independent confirms a `no_room` there.
- A record's inputs are the ballots that were sent, a record replays, and each version of the draw goes
  on giving the same records.
- A move is refused when it should be, approved needs are served first, and nobody waits while a space
  that they could take stays spare. These are compared with a plain model on thousands of small garages,
  and so is the whole server, on 12 runs of 300 steps.
- No reply gives away a sealed ballot, the seed, whether a neighbor has voted, or that you named someone
  who didn't name you.
- Invitations, sessions, replacing the manager and upgrading work as this page says.
- Closing a draw, accepting a move and setting an allowance survive races, crashes and a failing disk.
- The largest sizes work on the built server. test/run.py and slow/crowded.sh try those.

## Routes

Send the token from `/login` or `/join` as a bearer token. A refusal has an `error` code and a
`message`, and a `field` if one is at fault. "All" means the manager and the residents.

| Route | Who | What it does |
|-|-|-|
| `POST /join` | invited | Makes an apartment's account, from `name`, `password` and `code` |
| `POST /login`, `POST /logout` | all | Begins a session from `name` and `password`, or ends just that one |
| `PUT /password` | all | Takes `old_password` and `new_password`, and returns a new token |
| `GET /garage`, `GET /apartments` | all | Shows the building |
| `PUT /garage` | manager | Maps the `spaces` (`small`, `medium` or `large`) and blocking `pairs` |
| `PUT`, `DELETE /apartments/:name` | manager | Sets its `allowance` of spaces and, before the first draw, its `last_year`, or removes it with its vehicles |
| `PUT /apartments/:name/accessibility` | manager | Sets whether its need is `approved`, and returns the first draw that this counts in |
| `POST /apartments/:name/invitation` | manager | Returns a `code` to hand to its resident |
| `DELETE /apartments/:name/resident` | manager | Removes its account or its invitation, but not its vehicles |
| `POST /draws` | manager | Opens a draw, which runs by itself at `closes_at` |
| `POST /draws/:number/close` | manager | Closes it early, if every apartment has sent a ballot and none is `replaced` |
| `POST /draws/:number/cancel` | manager | Cancels one that isn't drawn yet |
| `GET /draws`, `GET /draws/:number` | all | Shows the `status`: `open`, `closed`, `drawn` or `canceled`, and the apartments whose resident was `replaced` |
| `PUT`, `GET`, `DELETE /draws/:number/ballot` | resident | Sends, shows or withdraws their own `vehicles`, each with a `size` and ranked `choices`, and the apartments it `trusts` |
| `GET /draws/:number/record` | all | Shows the `inputs`, with the seed, and the `outcome` |
| `POST /replay?version=N` | all | Returns the record for the `inputs` that are sent, and saves nothing. N is the record's `version`, or the latest if it's left out |
| `GET /parking` | all | Shows who parks where now: the `draw` that it started from, the `apartments` and the `spare_spaces` |
| `POST /moves` | resident | Proposes new `vehicles` for some `apartments`, including their own |
| `POST /moves/:number/accept`, `/decline` | party | Answers a `pending` move |
| `GET /moves` | all | Lists the moves that are `done`, and your own that are `pending`, `declined` or `lapsed`. The manager sees all |
| `GET /healthz` | public | Says that the server is up |

There may be 1,000 spaces and 2,000 vehicles, with 6 vehicles to an apartment, 100 choices to a vehicle
and 10 trusted neighbors to a ballot. A move may have 10 parties, and an apartment may propose 100
moves between draws.

## Between draws

Parking starts afresh from each published draw that had ballots, and keeps that record's map. After the
draw above, 11 and 12 can trade places, once 12 has a smaller car. This prints `pending` and `done`:

```sh
api "$ana" POST /moves '{"apartments": [
  {"apartment": "11", "vehicles": [{"size": "small", "space": "B1"}]},
  {"apartment": "12", "vehicles": [{"size": "small", "space": "B2"}]}]}' | field status
api "$bia" POST /moves/1/accept | field status
```

**A move** lists its parties, and replaces each one's whole list of vehicles. A vehicle with no `space`
waits for one. The move is `done` once every party has accepted, so at once if there's only one. It gets
a 409 with the first of these codes that applies, both when it's proposed and at the last acceptance:

| Code | As the move would leave the garage |
|-|-|
| `no_resident` | A party has no account |
| `over_allowance` | A party has more vehicles than its allowance |
| `taken` | An apartment that isn't a party holds a space that's named |
| `no_trust` | Two apartments newly share a pair, and they're neither both parties nor named each other in the record |
| `bay_needed` | An ordinary vehicle gains a space that's kept for an approved need |

**A bay is kept** while an approved need that fits it has no bay. If it's spare, the other half of its
pair is kept too, except from an apartment that every such need belongs to, or named and was named by.

**Waiting vehicles are served** spare spaces after every change, with approved needs first.

**Sending an `allowance`** drops that apartment's extra waiting vehicles, but never takes a space away.
So an apartment may stay over its allowance, and `GET /parking` shows whether it has.

## When people come and go

**To replace the manager,** stop the server, and start it with a new `MANAGER_NAME` and a
`MANAGER_PASSWORD`. The name can't be one that an account has now, or that a manager has ever had. A
removed resident's name works, unless it was tried here while they still had it. The start ends every
earlier manager's login and tokens, and withdraws every unused invitation, so invite those apartments
again. Log in as the new manager to see that it worked, since the server runs as before if the name or
the password is refused. A manager who forgets their password needs a new name too.

**To remove a resident who has an approved need,** send `?approval=withdraw` or `?approval=keep`, or else
you get 409 `has_approval`. The service can't tell someone who has moved out from a forgotten password.

**A resident can be removed during a draw,** unless their ballot is in. The manager could then join in
their place, so an open draw lists the apartment in `replaced` for good, and can't be closed early. Trust
counts as it was sent, so if a neighbor whom you named is listed, ask them, and change your ballot if
need be. Nobody is notified, and a removal may come just before the deadline.

**The manager can still act unseen,** since the service can't tell who is behind an account. They can
join as an apartment that has no account, or as one that they made up. They can also replace a resident
before a draw opens, or cancel the draw that lists it and open another. Their ballot then gets the trust
that was put in that apartment, and they can give up its spaces by a move. A removed resident does find
that their login has stopped working, and everyone sees the move.

## Upgrading

This section only matters for data that an earlier release wrote. A start brings it up to date
(src/upgrades.stet), and an earlier release may not open it afterwards.

- If the data has records but no parking, that starts from the last record with ballots, less the
  apartments that have been deleted. One that was deleted and listed again gets what the record gave it.
- An approved need that was left waiting, because its apartment was over its allowance, is served a bay
  if one is spare.

A start leaves these as they were:
- **If an earlier release replaced a manager, their unused invitations may still work, so invite again**
  each apartment that has no resident.
- There may be several managers. They all stay until a new one is made.
- An apartment may have more waiting vehicles than its allowance, and even hold no space. Send its
  `allowance` again to drop the extra ones.
- A standing may count a choice that the apartment lost to its own vehicle.
- Moves from before there was a limit don't count toward the 100. None is ever deleted, so data that
  someone flooded with them stays as large as it was.

A record replays under the `version` of the draw that made it, and an exact outcome is the same in all
three. Version 2 gave up more often than version 3 when there were far more vehicles than spaces.
Version 1 gave up far more often still. It didn't offer the spare spaces to a vehicle that it left out
as `undecided`, so the check on every draw excuses it there. A version 1 record in which an approved
need's room was undecided doesn't replay, and gets a 422.
