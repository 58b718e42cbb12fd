// These tests break each rule in state_rules.stet on purpose. The routes never do, so nothing else
// would notice if a rule were weakened or removed.
import random
import ./garage { CarSize, Pair, Space }
import ./order
import ./parking_model
import ./proposal

fn is_allowed(before: State, user_id: Str, make_edit: fn(edit State)) -> Bool {
  role = if user_id == "manager" { manager_role } else { 0 }
  var after = copy before, tx = saved_state.fake_tx(user_id, Moment.epoch(), role: role)
  make_edit(edit after)
  saved_state.run_rules(before, after, edit tx)
  tx.broken_rule is none
}

fn map_garage(edit state: State) {
  state.set_garage(Garage { spaces: [Space { name: "A1", size: :small }] })
}

test "only the manager maps the garage" {
  expect is_allowed(State {}, "manager", map_garage)
  expect not is_allowed(State {}, "ann", map_garage)
}

test "only the manager says what an apartment is owed" {
  var before = State {}
  before.apartments.put("11", Apartment { allowance: 1 })
  changed = each(Apartment { allowance: 2 }, Apartment { allowance: 1, approved_need: true })
  expect is_allowed(before, "manager", state => state.apartments.put("11", changed))
  expect not is_allowed(before, "ann", state => state.apartments.put("11", changed))
  expect not is_allowed(before, "ann", state => state.apartments.remove("11"))
}

fn with_record(entries: List<inputs.Entry>) -> State {
  var state = State {}
  state.apartments.put("11", Apartment { allowance: 1, first_standing: :no_space })
  sent = inputs.Inputs { seed: "seed", garage: Garage { spaces: [] }, entries }
  state.records.put(1, record.Record.of(sent).published())
  state
}

test "only the manager enters a standing, and only before the first draw" {
  entry = inputs.Entry { apartment: "12", vehicles: [inputs.Vehicle { size: :small }] }
  is_first = each(true, false)
  before = with_record(if is_first { [] } else { [entry] })
  reset = Apartment { allowance: 1 }
  expect is_allowed(before, "manager", state => state.apartments.put("11", reset)) == is_first
  expect is_allowed(before, "manager", state => state.apartments.remove("11")) == is_first
  expect is_allowed(before, "manager", state => state.unlisted.put("13", :leftover)) == is_first
  expect not is_allowed(before, "ann", state => state.unlisted.put("13", :leftover))
  expect is_allowed(before, "manager", state => {
    state.apartments.remove("11")
    state.unlisted.put("11", :no_space)
  })
}

test "a resident joins by the manager's invitation" {
  var before = State {}
  before.residences.put("11", :invited("hash"))
  expect is_allowed(before, "ann", state => state.residences.put("11", :joined("ann")))
  expect not is_allowed(before, "ann", state => state.residences.put("12", :joined("ann")))
  expect not is_allowed(before, "manager", state => state.residences.put("11", :joined("ann")))
  expect not is_allowed(before, "ann", state => state.residences.put("12", :invited("other")))
  expect not is_allowed(before, "ann", state => state.residences.remove("11"))
}

// Changes happen at the epoch, so this draw closes `time_left` after them.
fn draw(status: Status, time_left: Duration = 1h) -> Draw {
  Draw { closes_at: Moment.epoch() + time_left, commitment: order.commitment("seed"), status }
}

// Ann lives in 11 and Bob in 12.
fn with_draw(status: Status, time_left: Duration = 1h) -> State {
  var state = State {}
  for (name, account) in [("11", "ann"), ("12", "bob")] {
    state.apartments.put(name, Apartment { allowance: 1 })
    state.residences.put(name, :joined(account))
  }

  state.draws.put(1, draw(status, time_left))
  state.seeds.put(1, Private(seed_owner, "seed"))
  state
}

fn approve(edit state: State) {
  state.apartments.put("11", Apartment { allowance: 1, approved_need: true })
}

test "during a draw only approvals change, and only until closing" {
  expect is_allowed(with_draw(:drawn), "manager", map_garage)
  expect not is_allowed(with_draw(:open), "manager", map_garage)
  expect not is_allowed(with_draw(:open), "manager", state => state.apartments.remove("11"))
  expect is_allowed(with_draw(:open), "manager", approve)
  expect not is_allowed(with_draw(:open, 0s), "manager", approve)
  expect not is_allowed(with_draw(:sealed), "manager", approve)
}

test "a draw goes through its steps in order" {
  expect is_allowed(with_draw(:drawn), "manager", state => state.draws.put(2, draw(:open)))
  expect not is_allowed(with_draw(:drawn), "ann", state => state.draws.put(2, draw(:open)))
  expect not is_allowed(with_draw(:open), "manager", state => state.draws.put(2, draw(:open)))
  expect is_allowed(with_draw(:open), "manager", state => state.draws.put(1, draw(:canceled)))
  expect not is_allowed(with_draw(:open), "ann", state => state.draws.put(1, draw(:canceled)))
  expect not is_allowed(with_draw(:drawn), "manager", state => state.draws.put(1, draw(:canceled)))
  expect not is_allowed(with_draw(:sealed), "manager", state => state.draws.put(1, draw(:open)))
  expect not is_allowed(with_draw(:drawn), "manager", state => state.draws.remove(1))
}

test "a draw's seed and deadline never change" {
  changed = each(draw(:canceled, 2h), Draw { ..draw(:canceled), commitment: "other" })
  expect not is_allowed(with_draw(:open), "manager", state => state.draws.put(1, changed))
  other_seed = Private<Text>(seed_owner, "other")
  expect not is_allowed(with_draw(:open), "manager", state => state.seeds.put(1, other_seed))
}

fn vote(edit state: State, apartment: Str, owner: Str) {
  ballot = Ballot { vehicles: [inputs.Vehicle { size: :small }], trusts: [] }
  state.ballots.put(apartment, Private(owner, ballot))
}

test "only its resident changes a ballot, and only until closing" {
  expect is_allowed(with_draw(:open), "ann", state => vote(edit state, "11", "ann"))
  expect not is_allowed(with_draw(:open), "bob", state => vote(edit state, "11", "bob"))
  expect not is_allowed(with_draw(:open), "ann", state => vote(edit state, "11", "bob"))
  expect not is_allowed(with_draw(:open, 0s), "ann", state => vote(edit state, "11", "ann"))
  expect not is_allowed(with_draw(:sealed), "ann", state => vote(edit state, "11", "ann"))

  var voted = with_draw(:open)
  vote(edit voted, "11", "ann")
  expect not is_allowed(voted, "manager", state => state.discard_ballots())
}

test "an apartment keeps its resident while its ballot is in" {
  var voted = with_draw(:open)
  vote(edit voted, "11", "ann")
  expect is_allowed(voted, "manager", state => remove_and_list(edit state, "12"))
  expect not is_allowed(voted, "manager", state => remove_and_list(edit state, "11"))
}

fn list_as_replaced(edit state: State, apartment: Str) {
  _ = state.draws.update(1, draw => { draw.replaced.add(apartment) })
}

fn remove_and_list(edit state: State, apartment: Str) {
  state.residences.remove(apartment)
  list_as_replaced(edit state, apartment)
}

test "an open draw lists each account that's removed" {
  expect is_allowed(with_draw(:open), "manager", state => remove_and_list(edit state, "12"))
  expect is_allowed(with_draw(:open, 0s), "manager", state => state.residences.remove("12"))
  expect not is_allowed(with_draw(:open), "manager", state => state.residences.remove("12"))
  expect not is_allowed(
    with_draw(:open),
    "manager",
    state => state.residences.put("12", :invited("hash")),
  )
  expect not is_allowed(with_draw(:open), "manager", state => {
    state.residences.remove("12")
    list_as_replaced(edit state, "11")
  })

  expect not is_allowed(with_draw(:open), "ann", state => list_as_replaced(edit state, "12"))
}

fn set_status(edit state: State, status: Status) {
  _ = state.draws.update(1, draw => { draw.status = status })
}

test "a replaced apartment stays listed" {
  var before = with_draw(:open)
  list_as_replaced(edit before, "12")
  expect is_allowed(before, "manager", state => set_status(edit state, :canceled))
  forgetful = draw(each(Status.open, Status.canceled))
  expect not is_allowed(before, "manager", state => state.draws.put(1, forgetful))
}

test "a draw with a replaced resident doesn't close early" {
  time_left = each(0s, 1ms)
  var before = with_draw(:open, time_left)
  vote(edit before, "11", "ann")
  vote(edit before, "12", "bob")
  list_as_replaced(edit before, "12")
  expect is_allowed(before, "manager", state => set_status(edit state, :sealed))
    == (time_left == 0s)
}

test "a draw is sealed only at its deadline, and is drawn only with a record" {
  expect is_allowed(with_draw(:open, 0s), "", state => state.draws.put(1, draw(:sealed, 0s)))
  expect not is_allowed(with_draw(:open), "", state => state.draws.put(1, draw(:sealed)))
  expect not is_allowed(with_draw(:sealed), "", state => state.draws.put(1, draw(:drawn)))
}

fn empty_record(seed: inputs.Seed) -> Published {
  record.Record.of(inputs.Inputs { seed, garage: Garage { spaces: [] }, entries: [] }).published()
}

test "a record is written once, from its sealed draw's seed" {
  (right, wrong) = (empty_record("seed"), empty_record("other"))
  expect is_allowed(with_draw(:sealed), "", state => state.records.put(1, right))
  expect not is_allowed(with_draw(:sealed), "", state => state.records.put(1, wrong))
  expect not is_allowed(with_draw(:open), "", state => state.records.put(1, right))

  var published = with_draw(:sealed)
  published.records.put(1, wrong)
  expect not is_allowed(published, "", state => state.records.put(1, right))
  expect not is_allowed(published, "manager", state => state.records.remove(1))
}

test "only the manager closes a draw early, and only with every ballot in" {
  var before = with_draw(:open)
  vote(edit before, "11", "ann")
  expect not is_allowed(before, "manager", state => state.draws.put(1, draw(:sealed)))
  vote(edit before, "12", "bob")
  expect is_allowed(before, "manager", state => state.draws.put(1, draw(:sealed)))
  expect not is_allowed(before, "ann", state => state.draws.put(1, draw(:sealed)))
}

fn car(space: Name?, size: CarSize = :small) -> List<Parked> { [Parked { size, space }] }

// Ann's car is in S and Bob's in B1, which is paired with B2. Only Ann named the other.
fn with_parking() -> State {
  var state = with_draw(:drawn)
  names: List<Name> = ["S", "B1", "B2"]
  garage = Garage {
    spaces: names.map(name => Space { name, size: :medium }),
    pairs: [Pair { front: "B1", back: "B2" }],
  }

  var basis = Basis { draw: 1, garage, order: ["11", "12"], trusts: Map() }
  basis.trusts["11"] = ["12"]
  state.set_basis(basis)
  state.set_vehicles("11", car("S"))
  state.set_vehicles("12", car("B1"))
  state
}

fn count_proposal(edit state: State, apartment: Str) {
  state.proposals.put(apartment, state.proposals_of(apartment) + 1)
}

// Saves move 1 as done, and gives each of its parties what it says.
fn complete(edit state: State, parties: List<Holding>, accepted: List<Text>) {
  if not state.moves.has(1) { count_proposal(edit state, accepted[0]) }
  state.moves.put(1, Move { parties, accepted, progress: :done })
  for party in parties { state.set_vehicles(party.apartment, party.vehicles) }
}

fn ann_may_move(before: State, vehicles: List<Parked>) -> Bool {
  is_allowed(
    before,
    "ann",
    state => complete(edit state, [Holding { apartment: "11", vehicles }], ["11"]),
  )
}

test "parking never has a bad fit, a space held twice, or a pair that wasn't agreed" {
  expect ann_may_move(with_parking(), car("S", :medium))
  for vehicles in [car("S", :large), car("Z9"), car("B1"), car("S") + car("S"), car("B2")] {
    expect not ann_may_move(with_parking(), vehicles)
  }

  var trusting = with_parking(), basis = trusting.basis() else panic("it has one")
  basis.trusts["12"] = ["11"]
  trusting.set_basis(basis)
  expect ann_may_move(trusting, car("B2"))
}

test "between draws, a space is lost only by an accepted move or with its apartment" {
  // A car that waited and fitted would be served B1 again, as part of the same change.
  for vehicles in [[], car(none, :large), car("B2"), car("B1", :medium)] {
    expect not is_allowed(with_parking(), "manager", state => state.set_vehicles("12", vehicles))
  }

  expect not is_allowed(with_parking(), "ann", state => {
    state.set_vehicles("12", [])
    complete(edit state, [Holding { apartment: "11", vehicles: car("B1") }], ["11"])
  })

  expect is_allowed(with_parking(), "manager", state => {
    state.set_vehicles("12", [])
    state.apartments.remove("12")
  })
}

test "only the manager drops a vehicle, and only one that waits and is over the allowance" {
  (parked, waits) = (car("B1"), car(none, :large))
  var before = with_parking()
  before.apartments.put("12", Apartment { allowance: 2 })
  before.set_vehicles("12", waits + parked + waits)
  expect is_allowed(before, "manager", state => state.set_vehicles("12", waits + parked))
  expect not is_allowed(before, "ann", state => state.set_vehicles("12", waits + parked))
  for vehicles in [parked, waits + waits, waits + car("B2"), waits + car("B1", :medium)] {
    expect not is_allowed(before, "manager", state => state.set_vehicles("12", vehicles))
  }
}

const sharing: List<Holding> = [
  Holding { apartment: "11", vehicles: car("B2") },
  Holding { apartment: "12", vehicles: car("B1") },
]

// Ann has proposed to park behind Bob.
fn with_proposal(progress: Progress = :pending) -> State {
  var state = with_parking()
  state.moves.put(1, Move { parties: sharing, accepted: ["11"], progress })
  state
}

fn agree(edit state: State) { complete(edit state, sharing, ["11", "12"]) }

test "a move is done whole, once each party's own resident has accepted" {
  expect is_allowed(with_proposal(), "bob", agree)
  expect not is_allowed(with_proposal(), each("ann", "manager", ""), agree)
  expect not is_allowed(with_proposal(), "bob", state => {
    agree(edit state)
    state.set_vehicles("11", car("S"))
  })

  unasked = [Holding { apartment: "11", vehicles: [] }, sharing[1]]
  expect not is_allowed(with_parking(), "ann", state => complete(edit state, unasked, ["11"]))
}

test "a move keeps its terms, and only changes while it's pending" {
  var lapsed = with_proposal()
  lapsed.lapse_moves_of("11")
  expect not is_allowed(lapsed, "bob", agree)
    and not is_allowed(with_proposal(:declined), "bob", agree)
  expect not is_allowed(with_proposal(), "bob", state => state.moves.remove(1))
  other_terms = [Holding { apartment: "11", vehicles: [] }, sharing[1]]
  expect not is_allowed(with_proposal(), "bob", state => complete(edit state, other_terms, [
    "11", "12",
  ]))
}

fn add_move(edit state: State) {
  state.moves.insert(state.moves.size() + 1, Move { parties: sharing, accepted: ["11"] })
}

test "each new move counts as one of its proposer's 100" {
  var before = with_proposal()
  before.proposals.put("11", each(99, 100))
  moves = each(1, 2)
  counted: List<Text> = each([], ["11"], ["12"], ["11", "12"])
  is_right = before.proposals_of("11") == 99 and moves == 1 and counted == ["11"]
  expect is_right == is_allowed(before, "ann", state => {
    for _ in 0..moves { add_move(edit state) }
    for apartment in counted { count_proposal(edit state, apartment) }
  })
}

test "a count of proposals doesn't begin again while its resident and the parking stay" {
  var before = with_proposal()
  before.proposals.put("11", 100)
  caller = each("ann", "manager", "")
  expect not is_allowed(before, caller, state => state.proposals.remove("11"))
  expect not is_allowed(before, caller, state => state.proposals.put("11", 1))
  expect is_allowed(before, "manager", state => {
    state.residences.remove("11")
    state.proposals.remove("11")
  })
}

test "parking starts afresh only from a draw, which ends what was accepted before" {
  var before = with_parking(), basis = before.basis() else panic("it has one")
  basis.draw = 2
  expect not is_allowed(before, "manager", state => state.set_basis(basis))

  before.draws.put(2, draw(:sealed))
  is_shared = each(false, true)
  if is_shared { agree(edit before) }
  expect is_shared != is_allowed(before, "", state => {
    state.records.put(2, empty_record("seed"))
    state.set_basis(basis)
  })
}

// Each apartment's account has its name.
fn saved(world: Occupancy) -> State {
  var state = State {}
  state.set_basis(world.basis)
  for name, household in world.households {
    allowance = Allowance.of(household.allowance) else panic("a test's allowance is in range")
    state.apartments.put(name, Apartment { allowance, approved_need: household.approved_need })
    state.residences.put(name, :joined(name))
    state.set_vehicles(name, household.vehicles)
  }

  state
}

// Saves the move that the first party proposed, as the last one accepts it.
fn may_complete(world: Occupancy, parties: List<Holding>) -> Bool {
  var before = saved(world)
  accepted: List<Text> = parties.map(party => party.apartment)
  before.moves.put(1, Move { parties, accepted: accepted[..accepted.size - 1] })
  is_allowed(before, accepted[accepted.size - 1], state => complete(edit state, parties, accepted))
}

// 11 has two cars, and 12 has one, which is large. Both are approved, and only A1 is a bay that
// 12 fits.
fn two_needs(cars_at_11: List<Parked>) -> Occupancy {
  spaces = [
    Space { name: "A1", size: :large, accessible: true },
    Space { name: "A2", size: :small, accessible: true },
    Space { name: "S1", size: :large },
    Space { name: "S2", size: :large },
  ]

  household = Household { allowance: 2, approved_need: true, has_resident: true, vehicles: [] }
  var households = Map<Name, Household>()
  households["11"] = Household { ..household, vehicles: cars_at_11 }
  households["12"] = Household { ..household, vehicles: car("S2", :large) }
  Occupancy {
    basis: Basis { draw: 1, garage: Garage { spaces }, order: [], trusts: Map() },
    households,
  }
}

test "no ordinary vehicle gains a bay that a need lacks, even from its own apartment" {
  bay_second = [Holding { apartment: "11", vehicles: car("A2") + car("A1") }]
  expect not may_complete(two_needs(car(each("A1", "A2")) + car("S1")), bay_second)
  expect may_complete(two_needs(car("S1") + car("A1")), bay_second)

  bay_first = [Holding { apartment: "11", vehicles: car("A1") + car("A2") }]
  expect may_complete(two_needs(car("A2") + car("S1")), bay_first)
}

// As `two_needs`, but the other half of A1's pair is P.
fn with_bay_paired(cars_at_11: List<Parked>) -> Occupancy {
  var world = two_needs(cars_at_11)
  world.basis.garage.spaces.push(Space { name: "P", size: :large })
  world.basis.garage.pairs.push(
    each(Pair { front: "A1", back: "P" }, Pair { front: "P", back: "A1" })
  )
  world
}

test "no ordinary vehicle gains a space that shuts a need out of a spare bay" {
  var world = with_bay_paired(car(each("A2", "P")) + car("S1"))
  beside_bay = [Holding { apartment: "11", vehicles: car("A2") + car("P") }]
  expect not may_complete(world, beside_bay)
  expect may_complete(world, [Holding { apartment: "11", vehicles: car("A1") + car("P") }])

  world.basis.trusts["11"] = ["12"]
  expect not may_complete(world, beside_bay)
  world.basis.trusts["12"] = ["11"]
  expect may_complete(world, beside_bay)
}

test "no move that's let through breaks a rule, and nor does the serving after it" {
  set_time_limit(120s)
  var rng = random.new(3), done = 0
  for _ in 0..6_000 {
    world = parking_model.random_occupancy(edit rng)
    proposer = rng.choice(world.households.keys()) else panic("there's always an apartment")
    parties = parking_model.random_move(edit rng, world, proposer)
    proposal.check(world, parties) catch _ { continue }
    expect may_complete(world, parties)
    done += 1
  }

  expect done > 2_000
}
