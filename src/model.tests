// A slow, plain draw to compare the real one with. It's written from README.md's rules, tries every
// arrangement, and calls none of the real code.
import codec
import random
import sha256
import ./allocation { Refusal }
import ./garage { CarSize, Garage, Name, Pair, Space }
import ./inputs { Entry, Inputs, Standing, Vehicle }
import ./outcome { Miss, Outcome, Placement }

const worst_first: List<Standing> = [
  :no_space,
  :vehicle_left_out,
  :leftover,
  :lower_choice,
  :top_five,
  :first_choice,
]

// A vehicle. `entry` is its apartment's position in the inputs.
data Wanted { entry: Int, number: Size, length: Int, has_need: Bool, needs_bay: Bool = false }

// The garage partway through a draw. For each space, `partners` has the other half of its pair, and
// `holders` the entry that has taken it. `dead_ends` has the vehicles that were found not to fit in
// some empty spaces.
data Floor {
  inputs: Inputs,
  partners: List<Int?>,
  holders: List<Int?>,
  dead_ends: Set<(List<Wanted>, List<Traits>)> = Set(),
}

// All that the rules can tell about an empty space: its kind, its partner's, and who holds that.
type Traits = (Int, Int, Int)

fn length(size: CarSize) -> Int {
  match size {
    :small => 420
    :medium => 470
    :large => 550
  }
}

fn Floor.new(inputs: Inputs) -> Floor {
  Garage { spaces, pairs } = inputs.garage
  partners = spaces.map(
    a => spaces
      .find_where(b => {
        pairs.has(Pair { front: a.name, back: b.name })
          or pairs.has(Pair { front: b.name, back: a.name })
      })
      .map(at => Int(at))
  )

  Floor { inputs, partners, holders: List.filled(spaces.size, none) }
}

fn Floor.obstacle(self, who: Wanted, at: Int) -> Refusal? {
  space = @inputs.garage.spaces[at]
  if who.length > length(space.size) { return :too_small }
  if who.needs_bay and not space.accessible { return :not_accessible }
  if @holders[at] is not none { return :taken }

  a = @inputs.entries[who.entry]
  b = @inputs.entries[try @holders[try @partners[at]]]
  if a.apartment == b.apartment or (a.trusts.has(b.apartment) and b.trusts.has(a.apartment)) {
    return none
  }

  :no_trust
}

fn Floor.traits(self, at: Int) -> Traits {
  spaces = @inputs.garage.spaces
  other = @partners[at] else return (kind(spaces[at]), 0, -1)
  (kind(spaces[at]), kind(spaces[other]), @holders[other] else -1)
}

fn kind(space: Space) -> Int {
  length(space.size) + if space.accessible { 1 } else { 0 }
}

// Two shortcuts let this reach a few dozen spaces. It stops where there are plainly too few, and it
// doesn't go down a dead end twice.
fn Floor.has_room(edit self, waiting: [Wanted]) -> Bool {
  who = waiting.first() else return true
  usable = List.filled_by(@holders.size, at => Int(at)).filter(at => {
    @holders[at] is none and waiting.any(it => @obstacle(it, at) is none)
  })

  for least in CarSize.all.map(length) {
    long_enough = usable.count(at => length(@inputs.garage.spaces[at].size) >= least)
    if long_enough < waiting.count(it => it.length >= least) { return false }
  }

  situation = (copy waiting, usable.map(at => @traits(at)).sorted())
  if @dead_ends.has(situation) { return false }
  for at in usable {
    if @refusal(who, at, waiting[1..]) is none { return true }
  }

  @dead_ends.add(situation)
  false
}

// Why a vehicle can't have this space, given that `others` have yet to park.
fn Floor.refusal(edit self, who: Wanted, at: Int, others: [Wanted]) -> Refusal? {
  if @obstacle(who, at) is some(reason) { return reason }

  @holders[at] = who.entry
  leaves_room = @has_room(others)
  @holders[at] = none
  if leaves_room { none } else { :no_room }
}

// The entries' positions, in the order of their turns.
fn turn_order(inputs: Inputs) -> List<Int> {
  by_ticket = List.filled_by(inputs.entries.size, at => Int(at)).sorted_by(at => {
    codec.hex(sha256.sha256("{inputs.seed}:{inputs.entries[at].apartment}"))
  })

  worst_first.flat_map(standing => by_ticket.filter(at => inputs.entries[at].last_year == standing))
}

pub fn outcome_of(inputs: Inputs) -> Outcome {
  (order, spaces) = (turn_order(inputs), inputs.garage.spaces)
  var vehicles = List<Wanted>()
  for entry in order {
    for number, vehicle in inputs.entries[entry].vehicles {
      has_need = inputs.entries[entry].approved_need and number == 0
      vehicles.push(Wanted { entry, number, length: length(vehicle.size), has_need })
    }
  }

  needs = vehicles.filter(it => it.has_need)
  others = vehicles.filter(it => not it.has_need)
  var asking = needs.map(it => Wanted { ..it, needs_bay: true }) + needs
  for number in 0..6 { asking += others.filter(it => it.number == number) }

  var floor = Floor(inputs), waiting = List<Wanted>()
  for who in asking {
    // Any order gives the same answers, but they come sooner with neighbors together.
    promised = (waiting + [who]).sorted_by(it => (not it.needs_bay, it.entry))
    if position(waiting, who) is none and floor.has_room(promised) { waiting = promised }
  }

  var placements = (needs + others).map(who => Placement {
    apartment: inputs.entries[who.entry].apartment,
    vehicle: who.number,
    no_bay: if who.has_need and not waiting.has(Wanted { ..who, needs_bay: true }) {
      :no_room
    } else {
      none
    },
    left_out: if position(waiting, who) is none { :no_room } else { none },
  })

  for is_leftover in [false, true] {
    for turn, who in needs + others {
      ranked = inputs.entries[who.entry].vehicles[who.number].choices
      options = if is_leftover { spaces.map(it => it.name) } else { copy ranked }
      promised = waiting[position(waiting, who) else continue]
      rest = waiting.filter(it => it != promised)
      for rank, name in options {
        at = spaces.find_where(it => it.name == name) else panic("there is no such space")
        if floor.refusal(promised, at, rest) is some(reason) {
          if not is_leftover { placements[turn].missed.push(Miss { space: name, reason }) }
          continue
        }

        floor.holders[at] = who.entry
        waiting = rest
        placements[turn].space = name
        if not is_leftover { placements[turn].choice = rank + 1 }
        break
      }
    }
  }

  Outcome {
    order: order.map(at => inputs.entries[at].apartment),
    spare_spaces: spaces.map(it => it.name).filter(name => placements.all(it => it.space != name)),
    placements,
    exact: true,
  }
}

fn position(all: [Wanted], who: Wanted) -> Int? {
  all.find_where(it => it.entry == who.entry and it.number == who.number)
}

// Next year's standings. They come from the ballots and the spaces alone, where the real ones come
// from the reasons in the record.
pub fn standings(inputs: Inputs, placements: [Placement]) -> Map<Text, Standing> {
  var found = Map<Text, Standing>()
  for entry in inputs.entries {
    own = placements.filter(it => it.apartment == entry.apartment)
    each_did = own.map(it => standing(inputs.garage, entry, it.vehicle, it.space, own))
    worst = worst_first.first_where(it => each_did.has(it)) else panic("it has no vehicle")
    found[entry.apartment] = if own.all(it => it.space is none) { :no_space } else { worst }
  }

  found
}

fn standing(
  garage: Garage,
  entry: Entry,
  number: Size,
  space: Name?,
  own: [Placement],
) -> Standing {
  given = space else return :vehicle_left_out
  bays = garage.spaces.filter(it => it.accessible).map(it => it.name)
  was_owed_bay = entry.approved_need and number == 0 and bays.has(given)
  ranking = entry.vehicles[number].choices
    .filter(name => bays.has(name) or not was_owed_bay)
    .filter(name => name == given or own.all(it => it.space != name))
  if ranking.is_empty() { return :first_choice }

  match ranking.find(given) else return :leftover {
    0 => :first_choice
    1..=4 => :top_five
    else => :lower_choice
  }
}

// A building with about as many vehicles as spaces. Each apartment names some of the six whose
// numbers are nearest to its own.
pub fn random_building(seed: Int, space_count: Int, bay_chance: F64) -> Inputs {
  var rng = random.new(seed)
  spaces = List.filled_by(space_count, at => {
    Space { name: "S{at}", size: CarSize.all[rng.below(3)], accessible: rng.chance(bay_chance) }
  })

  pair_count = rng.between(space_count / 4, space_count / 2)
  pairs = List.filled_by(pair_count, at => Pair { front: "S{2 * at}", back: "S{2 * at + 1}" })

  var entries = List<Entry>()
  for at in 0..space_count * 3 / 4 + rng.below(2) {
    vehicles = List.filled_by(1 + rng.below(4) / 3 + rng.below(12) / 11, _ => {
      size = CarSize.all[min(rng.below(3), rng.below(4))]
      fitting = spaces.filter(it => length(it.size) >= length(size)).map(it => it.name)
      Vehicle { size, choices: rng.sample(fitting, min(fitting.size, rng.below(6))) }
    })

    var trusts = List<Name>()
    for other in max(0, at - 3)..=at + 3 {
      if other != at and rng.chance(0.6) { trusts.push("{other}") }
    }

    entries.push(Entry {
      apartment: "{at}",
      last_year: Standing.all[rng.below(3)],
      approved_need: rng.chance(bay_chance),
      vehicles,
      trusts,
    })
  }

  Inputs { seed: "{seed}", garage: Garage { spaces, pairs }, entries }
}

// A tower with four apartments to a floor, who only name each other. Half have two vehicles, there
// are as many spaces as vehicles, and everyone ranks much the same single spaces first.
pub fn random_tower(seed: Int, apartments: Int, percent_paired: Int) -> Inputs {
  var rng = random.new(seed)
  sizes = List.filled_by(apartments, _ => {
    List.filled_by(1 + rng.below(2), _ => CarSize.all[rng.below(5) / 2])
  })

  spaces = List.filled_by(sizes.sum(it => it.size), at => {
    Space { name: "S{at}", size: CarSize.all[rng.below(3)], accessible: rng.chance(0.03) }
  })

  pair_count = spaces.size * percent_paired / 200
  pairs = List.filled_by(pair_count, at => Pair { front: "S{2 * at}", back: "S{2 * at + 1}" })

  trust_chance = [0.6, 0.8, 1.0][rng.below(3)]
  var entries = List<Entry>()
  for at, own in sizes {
    vehicles = own.map(size => {
      appeal = List.filled_by(spaces.size, space => (space + rng.below(10), space))
      ranked = appeal.sorted().reversed().map(it => spaces[it.1])
      fitting = ranked.filter(it => length(it.size) >= length(size)).map(it => it.name)
      Vehicle { size, choices: fitting.first_items(20) }
    })

    var trusts = List<Name>()
    for other in at / 4 * 4..at / 4 * 4 + 4 {
      if other != at and rng.chance(trust_chance) { trusts.push("{other}") }
    }

    entries.push(Entry {
      apartment: "{at}",
      last_year: Standing.all[rng.below(6)],
      approved_need: rng.chance(0.04),
      vehicles,
      trusts,
    })
  }

  Inputs { seed: "{seed}", garage: Garage { spaces, pairs }, entries }
}
