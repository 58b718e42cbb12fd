// Slow, plain parking to compare the real one with. It's written from the rules in README.md and
// NOTES.md, and calls none of the real code.
import random
import ./garage { CarSize, Garage, Name, Space }
import ./model
import ./occupancy { Basis, Holding, Household, Occupancy, Parked }

fn fits(vehicle: CarSize, space: Space) -> Bool {
  vehicle == space.size or vehicle == :small or space.size == :large
}

fn space_named(world: Occupancy, name: Name?) -> Space? {
  world.basis.garage.spaces.first_where(space => name == space.name)
}

fn holder_of(world: Occupancy, space: Name) -> Name? {
  for apartment, household in world.households {
    if household.vehicles.any(vehicle => vehicle.space == space) { return apartment }
  }

  none
}

fn named(world: Occupancy, apartment: Name, neighbor: Name) -> Bool {
  world.basis.trusts.get(apartment) is some(names) and names.has(neighbor)
}

pub fn moved(world: Occupancy, parties: [Holding]) -> Occupancy {
  var after = copy world
  for party in parties { after.households[party.apartment].vehicles = party.vehicles }
  after
}

fn is_malformed(world: Occupancy, parties: [Holding]) -> Bool {
  names = parties.map(party => party.apartment)
  parked = parties.flat_map(party => party.vehicles).filter(vehicle => vehicle.space is not none)
  parties.size > 10
    or names.any(name => not world.households.has(name) or names.count(it => it == name) > 1)
    or parked.any(vehicle => {
      space = space_named(world, vehicle.space) else return true
      not fits(vehicle.size, space) or parked.count(it => it.space == vehicle.space) > 1
    })
}

// The code of the move's refusal, or "ok".
pub fn verdict(before: Occupancy, parties: [Holding], needs_account: Bool = true) -> Text {
  if is_malformed(before, parties) { return "invalid" }

  names = parties.map(party => party.apartment)
  if needs_account and names.any(name => not before.households[name].has_resident) {
    return "no_resident"
  }

  if parties.any(party => party.vehicles.size > before.households[party.apartment].allowance) {
    return "over_allowance"
  }

  for space in parties.flat_map(party => party.vehicles).filter_map(vehicle => vehicle.space) {
    if holder_of(before, space) is some(holder) and not names.has(holder) { return "taken" }
  }

  after = moved(before, parties)
  for pair in before.basis.garage.pairs {
    one = holder_of(after, pair.front) else continue
    other = holder_of(after, pair.back) else continue
    earlier = [pair.front, pair.back].filter_map(space => holder_of(before, space))
    if one == other or (earlier.has(one) and earlier.has(other)) { continue }
    if names.has(one) and names.has(other) { continue }
    if not (named(before, one, other) and named(before, other, one)) { return "no_trust" }
  }

  for apartment, household in after.households {
    for at, vehicle in household.vehicles {
      space = space_named(after, vehicle.space) else continue
      was_at = before.households[apartment].vehicles.find_where(it => it.space == space.name)
      is_gained = was_at is none or (household.approved_need and was_at == 0)
      is_need = household.approved_need and at == 0
      if is_need or not is_gained { continue }
      if not wanting(after, space).is_empty() { return "bay_needed" }

      beside = space_named(after, other_half(after, space.name)) else continue
      if holder_of(after, beside.name) is not none { continue }
      for other in wanting(after, beside) {
        is_trusted = named(after, apartment, other) and named(after, other, apartment)
        if other != apartment and not is_trusted { return "bay_needed" }
      }
    }
  }

  "ok"
}

fn other_half(world: Occupancy, space: Name) -> Name? {
  pair = try world.basis.garage.pairs.first_where(it => it.front == space or it.back == space)
  if pair.front == space { pair.back } else { pair.front }
}

// If this is a bay, the apartments whose approved need fits it and has none.
fn wanting(world: Occupancy, space: Space) -> List<Name> {
  world.households.keys().filter(apartment => {
    household = world.households[apartment]
    first = household.vehicles.first() else return false
    has_bay = space_named(world, first.space)?.accessible == true
    space.accessible and household.approved_need and fits(first.size, space) and not has_bay
  })
}

// The garage once no waiting vehicle can be served.
pub fn served(before: Occupancy) -> Occupancy {
  var world = copy before
  while next_served(world) is some(holding) { world = moved(world, [holding]) }
  world
}

fn next_served(world: Occupancy) -> Holding? {
  var line = List<(Bool, Int, Int, Name, Int)>()
  for apartment, household in world.households {
    held = household.vehicles.count(vehicle => vehicle.space is not none)
    turn = world.basis.order.find(apartment) else world.basis.order.size
    for at, vehicle in household.vehicles {
      is_ordinary = not household.approved_need or at > 0
      if vehicle.space is none { line.push((is_ordinary, held, turn, apartment, at)) }
    }
  }

  spare = world.basis.garage.spaces.filter(space => holder_of(world, space.name) is none)
  for (is_ordinary, _, _, apartment, at) in line.sorted() {
    for space in spare.filter(it => it.accessible and not is_ordinary) + spare {
      var holding = Holding { apartment, vehicles: world.households[apartment].vehicles }
      holding.vehicles[at].space = space.name

      // An approved need is served a bay whatever its apartment's allowance is.
      var judged = copy world
      if space.accessible and not is_ordinary { judged.households[apartment].allowance = 6 }
      if verdict(judged, [holding], needs_account: false) == "ok" { return holding }
    }
  }

  none
}

// Whether an approved need waits while a spare bay would take it, with no stranger in its pair.
pub fn wastes_a_bay(world: Occupancy) -> Bool {
  spare = world.basis.garage.spaces.filter(space => holder_of(world, space.name) is none)
  spare.any(bay => wanting(world, bay).any(apartment => {
    if world.households[apartment].vehicles[0].space is not none { return false }
    other = holder_of(world, other_half(world, bay.name) else return true) else return true
    other == apartment or (named(world, apartment, other) and named(world, other, apartment))
  }))
}

pub data Deal { parties: List<Holding>, accepted: Set<Name>, status: Text = "pending" }

pub fn Deal.involves(self, apartment: Name) -> Bool {
  @parties.any(it => it.apartment == apartment)
}

// The garage, and every move so far.
pub data Ledger { world: Occupancy, deals: List<Deal> = [] }

pub fn Ledger.lapse(edit self, apartment: Name) {
  for edit deal in @deals {
    if deal.status == "pending" and deal.involves(apartment) { deal.status = "lapsed" }
  }
}

fn Ledger.become(edit self, take after: Occupancy) {
  for apartment, household in after.households {
    if household.vehicles != @world.households[apartment].vehicles { @lapse(apartment) }
  }

  @world = after
}

pub fn Ledger.serve(edit self) { @become(served(@world)) }

// NOTES.md says which vehicles go, when one at the end holds a space.
pub fn Ledger.set_allowance(edit self, apartment: Name, allowance: Int) {
  @world.households[apartment].allowance = allowance
  var vehicles = @world.households[apartment].vehicles
  while vehicles.size > allowance {
    last_waiting = vehicles.find_last_where(vehicle => vehicle.space is none) else break
    if last_waiting == 0 { break }
    _ = vehicles.remove(last_waiting)
  }

  @become(moved(@world, [Holding { apartment, vehicles }]))
}

// This and `answer` return the move's status, or else the refusal's code, or 403 or 404.
pub fn Ledger.propose(edit self, proposer: Name, parties: List<Holding>) -> Text {
  deal = Deal { parties, accepted: Set() }
  if not deal.involves(proposer) { return "403" }

  code = verdict(@world, parties)
  if code != "ok" { return code }

  @deals.push(deal)
  @answer(proposer, @deals.size, accepts: true)
}

pub fn Ledger.answer(edit self, apartment: Name, number: Int, accepts: Bool) -> Text {
  var deal = @deals.get(number - 1) else return "404"
  if not deal.involves(apartment) { return "404" }
  if deal.status != "pending" { return "move_over" }

  if accepts { deal.accepted.add(apartment) } else { deal.status = "declined" }
  if deal.accepted.size == deal.parties.size {
    code = verdict(@world, deal.parties)
    if code != "ok" { return code }

    @become(moved(@world, deal.parties))
    deal.status = "done"
  }

  @deals[number - 1] = deal
  deal.status
}

// A garage in any state, with many bays and pairs. Some apartments weren't in the draw, some of
// those that were are gone, and some have too many vehicles.
pub fn random_occupancy(edit rng: random.Rng) -> Occupancy {
  drawn = model.random_building(rng.below(1_000_000), 4 + rng.below(12), bay_chance: 0.35)
  var order = drawn.entries.map(entry => entry.apartment), spare = copy drawn.garage.spaces
  rng.shuffle(edit order)
  var households = Map<Name, Household>()
  for apartment in (order + ["10a", "B", "a"]).sorted() {
    if not households.is_empty() and rng.chance(0.1) { continue }

    vehicles = List.filled_by(rng.below(4), _ => {
      size = CarSize.all[rng.below(3)]
      at = rng.below(2 * spare.size + 1)
      is_parked = at < spare.size and fits(size, spare[at])
      Parked { size, space: if is_parked { spare.remove(at).name } else { none } }
    })

    households[apartment] = Household {
      allowance: max(1 + rng.below(3), 1 + rng.below(4)),
      approved_need: rng.chance(0.25),
      has_resident: rng.chance(0.95),
      vehicles,
    }
  }

  trusts = Map.of(drawn.entries, entry => (entry.apartment, entry.trusts))
  Occupancy { basis: Basis { draw: 1, garage: drawn.garage, order, trusts }, households }
}

// The parties mostly name spaces that are spare or their own. The first is `proposer`.
pub fn random_move(edit rng: random.Rng, world: Occupancy, proposer: Name) -> List<Holding> {
  var names: List<Name> = [proposer]
  for other in rng.sample(world.households.keys(), min(rng.below(5) / 2, world.households.size)) {
    if other != proposer or rng.chance(0.1) { names.push(other) }
  }

  if rng.chance(0.01) { names.push("nobody") }
  var offered = world.basis.garage.spaces.filter(space => {
    holder = holder_of(world, space.name) else return true
    names.has(holder) or rng.chance(0.1)
  })

  if rng.chance(0.02) {
    offered += [Space { name: "nowhere", size: :large }] + offered
  }

  rng.shuffle(edit offered)
  names.map(apartment => {
    vehicles = List.filled_by([0, 1, 1, 1, 2, 2, 3][rng.below(7)], _ => {
      space = if rng.chance(0.8) { offered.pop() } else { none }
      size = CarSize.all[rng.below(3)]
      shrinks = space is some(it) and not fits(size, it) and rng.chance(0.95)
      Parked { size: if shrinks { :small } else { size }, space: space?.name }
    })

    Holding { apartment, vehicles }
  })
}
