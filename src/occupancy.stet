// Who parks where between draws.
import json { Json }
import ./garage { CarSize, Garage, Name, Space }
import ./inputs { Inputs, Trusted }
import ./outcome { Outcome }

// A vehicle with no space is waiting for one.
pub data Parked is Json { size: CarSize, space: Name? = none }

// Drops vehicles from the end of the list, until it's within the allowance. It passes over one that
// holds a space, since the manager may not take that away, and the first, which an approved need
// would be for.
pub fn cut_to_allowance(vehicles: [Parked], allowance: Int) -> List<Parked> {
  require allowance >= 1
  claim result == vehicles or allowance <= result.size < vehicles.size
  claim every vehicle in vehicles { vehicle.space is none or result.has(vehicle) }
  claim result.size <= allowance or every at in 1..result.size { result[at].space is not none }
  claim if vehicles.size > allowance and vehicles[allowance..].all(it => it.space is none) {
    result == vehicles[..allowance]
  }

  var kept = copy vehicles
  for at in reverse 1..vehicles.size {
    if kept.size > allowance and kept[at].space is none { _ = kept.remove(at) }
  }

  kept
}

// All of an apartment's vehicles.
pub data Holding is Json { apartment: Name, vehicles: List<Parked> }

// What parking keeps from the record that it started from. The manager's map may have changed
// since. `trusts` has the neighbors whom each apartment named.
pub data Basis { draw: Int, garage: Garage, order: List<Name>, trusts: Map<Name, Trusted> }

// Those whom an apartment may share a pair with, and needn't ask: itself, and each neighbor whom it
// named and who named it.
pub fn Basis.mates_of(self, apartment: Name) -> List<Name> {
  named = @trusts.get(apartment) else return [apartment]
  named.filter(other => @trusts.get(other) is some(back) and back.has(apartment)) + [apartment]
}

// Parking as a draw left it.
pub data Start { basis: Basis, holdings: List<Holding> }

// This isn't read as a Record, since an old one may not pass the check that today's have to.
data RecordBody is Json { inputs: Inputs, outcome: Outcome }

// Reads a published record's body. Returns none if its draw had no ballots.
pub fn Start.of(draw: Int, body: Str) -> Start? {
  // allow(mass-assignment): this server wrote the body.
  RecordBody { inputs, outcome } = json.decode<RecordBody>(body) catch _ {
    panic("a record has its inputs and its outcome")
  }

  if inputs.entries.is_empty() { return none }

  given = Map.of(outcome.placements, it => ((it.apartment, Int(it.vehicle)), it.space))
  holdings = inputs.entries.map(entry => {
    vehicles = List.filled_by(entry.vehicles.size, at => {
      space = given.get((entry.apartment, at)) else panic("a record places every vehicle")
      Parked { size: entry.vehicles[at].size, space }
    })

    Holding { apartment: entry.apartment, vehicles }
  })

  trusts = Map.of(inputs.entries, entry => (entry.apartment, entry.trusts))
  Start { basis: Basis { draw, garage: inputs.garage, order: outcome.order, trusts }, holdings }
}

pub data Household {
  allowance: Int,
  approved_need: Bool,
  has_resident: Bool,
  vehicles: List<Parked>,
}

pub fn Household.spaces_held(self) -> Int { @vehicles.count(it => it.space is not none) }
pub fn Household.is_over_allowance(self) -> Bool { @vehicles.size > @allowance }

// The position in its list of the vehicle that has an approved need, which is always the first.
pub fn Household.need(self) -> Int? {
  if @approved_need and not @vehicles.is_empty() { 0 } else { none }
}

// The spaces of its vehicles that have no approved need.
pub fn Household.ordinary_spaces(self) -> List<Name> {
  var spaces = List<Name>()
  for at, vehicle in @vehicles {
    if vehicle.space is some(space) and @need() != at { spaces.push(space) }
  }

  spaces
}

// `households` has every apartment that's listed, in the order of their names.
pub data Occupancy { basis: Basis, households: Map<Name, Household> }

pub fn Occupancy.with_holdings(self, holdings: [Holding]) -> Occupancy {
  var changed = copy self
  for holding in holdings {
    changed.households[holding.apartment].vehicles = holding.vehicles
  }

  changed
}

// The apartment that holds each space.
pub fn Occupancy.holders(self) -> Map<Name, Name> {
  var holders = Map<Name, Name>()
  for apartment, household in @households {
    for vehicle in household.vehicles {
      if vehicle.space is some(space) { holders[space] = apartment }
    }
  }

  holders
}

// In the order of the map.
pub fn Occupancy.spare_spaces(self) -> List<Space> {
  holders = @holders()
  @basis.garage.spaces.filter(space => not holders.has(space.name))
}

// Which apartments may gain a space for an ordinary vehicle.
pub type OpenTo = anyone | nobody | only(List<Name>)

pub fn OpenTo.has(self, apartment: Name) -> Bool {
  match self {
    :anyone => true
    :nobody => false
    :only(apartments) => apartments.has(apartment)
  }
}

// The spaces that are kept for approved needs which have no bay.
pub type KeptSpaces { by_name: Map<Name, OpenTo> }

pub fn KeptSpaces.open_to(self, space: Name) -> OpenTo { @by_name.get(space) else :anyone }

// A bay is kept if such a need fits it. While it's spare, so is the other half of its pair, except
// from those whom every such need may share with.
pub fn Occupancy.kept_spaces(self) -> KeptSpaces {
  bays = @basis.garage.spaces.filter(space => space.accessible)
  bay_names = Set.of(bays.map(bay => bay.name))
  unmet = @households.filter_map((apartment, household) => {
    vehicle = household.vehicles[try household.need()]
    has_bay = vehicle.space is some(space) and bay_names.has(space)
    if has_bay { none } else { (apartment, vehicle.size) }
  })

  (holders, partners) = (@holders(), @basis.garage.partners())
  var kept = Map<Name, OpenTo>()
  for bay_size in CarSize.all {
    needs = unmet.filter(((_, size)) => size.fits_in(bay_size)).map(((apartment, _)) => apartment)
    mates = @basis.mates_of(needs.first() else continue)
    shared_mates = mates.filter(mate => needs.all(need => @basis.mates_of(need).has(mate)))
    beside_bay: OpenTo = if shared_mates.is_empty() { :nobody } else { :only(shared_mates) }
    for bay in bays.filter(it => it.size == bay_size) {
      kept[bay.name] = :nobody
      half = partners.get(bay.name) else continue
      if not holders.has(bay.name) and not kept.has(half) { kept[half] = beside_bay }
    }
  }

  KeptSpaces { by_name: kept }
}
