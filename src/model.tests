// A slow, plain draw to compare the real one with. It's written from README.md's rules, tries every
// arrangement, and calls none of the real code.
import random
import ./garage { CarSize, Garage, Name, Pair, Space }
import ./inputs { Entry, Inputs, Standing, Vehicle }

data Wanted { entry: Entry, number: Size, needs_bay: Bool = false, space: Space? = none }

fn Wanted.has_need(self) -> Bool { @entry.approved_need and @number == 0 }

fn length(size: CarSize) -> Int {
  match size {
    :small => 420
    :medium => 470
    :large => 550
  }
}

fn may_have(garage: Garage, all: [Wanted], who: Wanted, space: Space) -> Bool {
  if length(who.entry.vehicles[who.number].size) > length(space.size) { return false }
  if who.needs_bay and not space.accessible { return false }
  all.all(other => {
    held = other.space?.name else return true
    blocks = garage.pairs.has(Pair { front: held, back: space.name })
      or garage.pairs.has(Pair { front: space.name, back: held })
    (a, b) = (who.entry, other.entry)
    may_share =
      a.apartment == b.apartment or (a.trusts.has(b.apartment) and b.trusts.has(a.apartment))
    held != space.name and (may_share or not blocks)
  })
}

fn has_room(garage: Garage, all: [Wanted]) -> Bool {
  next = all.find_where(it => it.space is none) else return true
  garage.spaces.any(space => can_take(garage, all, next, space))
}

fn can_take(garage: Garage, all: [Wanted], at: Int, space: Space) -> Bool {
  if not may_have(garage, all, all[at], space) { return false }
  var after = copy all
  after[at].space = space
  has_room(garage, after)
}

// The space of each vehicle that gets one, given the apartments' order.
pub fn spaces_drawn(inputs: Inputs, order: [Text]) -> Map<(Name, Size), Name> {
  garage = inputs.garage
  var vehicles = List<Wanted>()
  for name in order {
    entry = inputs.entries.first_where(it => it.apartment == name) else panic("it wasn't entered")
    for number in 0..entry.vehicles.size { vehicles.push(Wanted { entry, number }) }
  }

  needs = vehicles.filter(it => it.has_need())
  others = vehicles.filter(it => not it.has_need())
  var asking = needs.map(it => Wanted { ..it, needs_bay: true }) + needs
  for number in 0..6 { asking += others.filter(it => it.number == number) }

  var promised = List<Wanted>()
  for who in asking {
    if position(promised, who) is none and has_room(garage, promised + [who]) { promised.push(who) }
  }

  for is_leftover in [false, true] {
    for who in needs + others {
      at = position(promised, who) else continue
      if promised[at].space is not none { continue }

      choices = who.entry.vehicles[who.number].choices
      ranked = choices.flat_map(name => garage.spaces.filter(it => it.name == name))
      options = if is_leftover { copy garage.spaces } else { ranked }
      best = options.find_where(space => can_take(garage, promised, at, space)) else continue
      promised[at].space = options[best]
    }
  }

  Map.of(promised, it => ((it.entry.apartment, it.number), it.space?.name else panic("no space")))
}

fn position(all: [Wanted], who: Wanted) -> Int? {
  all.find_where(it => it.entry.apartment == who.entry.apartment and it.number == who.number)
}

// A building with about as many vehicles as spaces. Each apartment names some of the six whose
// numbers are nearest to its own.
pub fn random_building(seed: Int, space_count: Int, bay_chance: F64) -> Inputs {
  var rng = random.new(seed)
  spaces = List.filled_by(space_count, at => {
    Space { name: "S{at}", size: CarSize.all[rng.below(3)], accessible: rng.chance(bay_chance) }
  })

  pair_count = rng.between(space_count / 4, space_count / 2)
  pairs = List.filled_by(pair_count, at => Pair { front: "S{2 * at}", back: "S{2 * at + 1}" })

  var entries = List<Entry>()
  for at in 0..space_count * 3 / 4 + rng.below(2) {
    vehicles = List.filled_by(1 + rng.below(4) / 3 + rng.below(12) / 11, _ => {
      size = CarSize.all[min(rng.below(3), rng.below(4))]
      fitting = spaces.filter(it => length(it.size) >= length(size)).map(it => it.name)
      Vehicle { size, choices: rng.sample(fitting, min(fitting.size, rng.below(6))) }
    })

    var trusts = List<Name>()
    for other in max(0, at - 3)..=at + 3 {
      if other != at and rng.chance(0.6) { trusts.push("{other}") }
    }

    entries.push(Entry {
      apartment: "{at}",
      last_year: Standing.all[rng.below(3)],
      approved_need: rng.chance(bay_chance),
      vehicles,
      trusts,
    })
  }

  Inputs { seed: "{seed}", garage: Garage { spaces, pairs }, entries }
}
