// Who parks where between draws.
import json { Json }
import ./garage { CarSize, Garage, Name, Space }
import ./inputs { Inputs, Trusted }
import ./outcome { Outcome }

// A vehicle with no space is waiting for one.
pub data Parked is Json { size: CarSize, space: Name? = none }

// All of an apartment's vehicles. An approved need is for the first.
pub data Holding is Json { apartment: Name, vehicles: List<Parked> }

// What parking keeps from the record that it started from. The manager's map may have changed
// since. `trusts` has the neighbors whom each apartment named.
pub data Basis { draw: Int, garage: Garage, order: List<Name>, trusts: Map<Text, Trusted> }

// Parking as a draw left it.
pub data Start { basis: Basis, holdings: List<Holding> }

// This isn't read as a Record, since an old one may not pass the check that today's have to.
data RecordBody is Json { inputs: Inputs, outcome: Outcome }

// Reads a published record's body. Returns none if its draw had no ballots.
pub fn Start.of(draw: Int, body: Str) -> Start? {
  // allow(mass-assignment): this server wrote the body.
  RecordBody { inputs, outcome } = json.decode<RecordBody>(body) catch _ {
    panic("a record has its inputs and its outcome")
  }

  if inputs.entries.is_empty() { return none }

  given = Map.of(outcome.placements, it => ((it.apartment, Int(it.vehicle)), it.space))
  holdings = inputs.entries.map(entry => {
    vehicles = List.filled_by(entry.vehicles.size, at => {
      space = given.get((entry.apartment, at)) else panic("a record places every vehicle")
      Parked { size: entry.vehicles[at].size, space }
    })

    Holding { apartment: entry.apartment, vehicles }
  })

  trusts = Map.of(inputs.entries, entry => (Text(entry.apartment), entry.trusts))
  Start { basis: Basis { draw, garage: inputs.garage, order: outcome.order, trusts }, holdings }
}

pub data Household { vehicles: List<Parked> }

// `households` has every apartment that's listed, in the order of their names.
pub data Occupancy { basis: Basis, households: Map<Text, Household> }

// The apartment that holds each space.
pub fn Occupancy.holders(self) -> Map<Text, Text> {
  var holders = Map<Text, Text>()
  for apartment, household in @households {
    for vehicle in household.vehicles {
      if vehicle.space is some(space) { holders[space] = apartment }
    }
  }

  holders
}

// In the order of the map.
pub fn Occupancy.spare_spaces(self) -> List<Space> {
  holders = @holders()
  @basis.garage.spaces.filter(space => not holders.has(space.name))
}
