// The draw itself. It reads nothing but its inputs, so it can be replayed.
import ./allocation { Allocation, Effort }
import ./garage { Garage, Name, Space }
import ./inputs { Entry, Inputs, Vehicle }
import ./method { Version }
import ./order
import ./outcome { Miss, Outcome, Placement }
import ./lot { Car, Kind, Lot, Spot }

// A vehicle's part in the draw. Its position among the turns is its number in the Lot.
data Turn { vehicle: Vehicle, has_need: Bool, placement: Placement }

// The inputs have to have passed `Inputs.check`.
pub fn run(
  inputs: Inputs,
  effort: Effort = Effort {},
  version: Version = method.latest,
) -> Outcome {
  Garage { spaces, .. } = inputs.garage
  positions = Map.of_pairs(List.filled_by(spaces.size, at => (copy spaces[at].name, at)))
  entries = order.of(inputs.seed, inputs.entries)
  var turns = turns_of(entries)
  lot = Lot { spots: spots_of(inputs.garage, positions), cars: cars_of(turns, entries) }
  var allocation = Allocation(lot, effort, version)

  promise_room(edit allocation, edit turns)
  for car, edit turn in turns { take_choice(edit allocation, car, edit turn, positions) }

  // Leftovers come last, so that nobody is handed a space that they didn't ask for while someone
  // else still wants it.
  for car, edit turn in turns { take_space(edit allocation, car, edit turn, spaces) }

  // Where the search gave up on promising room, there may have been some after all. That's too
  // late for an approved need, which stays undecided so that the draw is refused.
  for car in promise_order(turns) {
    edit turn = turns[car]
    gets_offer = method.of(version).offers_spares and turn.placement.left_out == :undecided
    if gets_offer and not turn.has_need and allocation.promise(car, needs_bay: false) is none {
      turn.placement.left_out = none
      take_choice(edit allocation, car, edit turn, positions)
      take_space(edit allocation, car, edit turn, spaces)
    }
  }

  taken = Set.of(turns.filter_map(turn => turn.placement.space))
  Outcome {
    order: entries.map(entry => entry.apartment),
    placements: turns.map(turn => turn.placement),
    spare_spaces: spaces.map(space => space.name).filter(name => not taken.has(name)),
    exact: allocation.is_exact,
  }
}

// Vehicles with an approved need choose first, and then each apartment does for all of its others.
fn turns_of(entries: [Entry]) -> List<Turn> {
  var turns = List<Turn>()
  for entry in entries {
    for number, vehicle in entry.vehicles {
      placement = Placement { apartment: entry.apartment, vehicle: number }
      turns.push(Turn { vehicle, has_need: entry.approved_need and number == 0, placement })
    }
  }

  turns.sort_by(turn => not turn.has_need)
  turns
}

fn spots_of(garage: Garage, positions: Map<Name, Int>) -> List<Spot> {
  var spots = garage.spaces.map(space => {
    Spot { kind: Kind { size: space.size, accessible: space.accessible } }
  })

  for pair in garage.pairs {
    (front, back) = (position(positions, pair.front), position(positions, pair.back))
    spots[front].partner = back
    spots[back].partner = front
  }

  spots
}

fn position(positions: Map<Name, Int>, space: Name) -> Int {
  positions.get(space) else panic("checked inputs only name spaces that exist")
}

fn cars_of(turns: [Turn], entries: [Entry]) -> List<Car> {
  trusts = Map.of(entries, entry => (entry.apartment, entry.trusts))
  var cars = turns.map(turn => Car { kind: Kind { size: turn.vehicle.size } })
  for car, turn in turns {
    own = turn.placement.apartment
    named = trusts.get(own) else panic("each turn comes from an entry")
    for mate, other_turn in turns {
      other = other_turn.placement.apartment
      is_mutual = named.has(other) and trusts.get(other) is some(named_back) and named_back.has(own)
      if mate != car and (other == own or is_mutual) { cars[car].mates.push(mate) }
    }
  }

  cars
}

// Bays are promised first. Then everyone's first vehicle is promised room before anyone's second,
// beginning with any approved need that no bay was left for.
fn promise_room(edit allocation: Allocation, edit turns: [Turn]) {
  for car, edit turn in turns {
    if turn.has_need {
      turn.placement.no_bay = allocation.promise(car, needs_bay: true)
    }
  }

  for car in promise_order(turns) {
    if not allocation.is_promised(car) {
      turns[car].placement.left_out = allocation.promise(car, needs_bay: false)
    }
  }
}

fn promise_order(turns: [Turn]) -> List<Int> {
  List.filled_by(turns.size, car => Int(car)).sorted_by(car => turns[car].placement.vehicle)
}

fn take_choice(edit allocation: Allocation, car: Int, edit turn: Turn, positions: Map<Name, Int>) {
  if not allocation.is_promised(car) { return }

  refusals = allocation.choose(car, turn.vehicle.choices.map(name => position(positions, name)))
  for rank, reason in refusals {
    turn.placement.missed.push(Miss { space: turn.vehicle.choices[rank], reason })
  }

  if allocation.spot_of(car) is not none { turn.placement.choice = refusals.size + 1 }
}

// Records a promised car's space, which is a leftover if it got none of its choices.
fn take_space(edit allocation: Allocation, car: Int, edit turn: Turn, spaces: [Space]) {
  if not allocation.is_promised(car) { return }

  if allocation.spot_of(car) is none {
    _ = allocation.choose(car, List.filled_by(spaces.size, at => at))
  }

  spot = allocation.spot_of(car) else panic("a promised car can have its spot in the plan")
  turn.placement.space = spaces[spot].name
}
