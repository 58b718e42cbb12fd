// The things that a draw must never get wrong, and a check for each. They're stated on the names
// that residents see, and share no code with the search that they judge.
import ./garage { CarSize, Garage, Name, Space }
import ./inputs { Entry, Inputs }
import ./outcome { Placement }

pub spec fn is_safe(inputs: Inputs, placements: [Placement]) -> Bool {
  every_vehicle_once(inputs, placements)
    and every_vehicle_fits(inputs, placements)
    and needs_come_first(inputs, placements)
    and pairs_are_trusted(inputs, placements)
    and no_space_twice(placements)
}

pub fn passes(inputs: Inputs, placements: [Placement]) -> Bool {
  claim result == is_safe(inputs, placements)

  check_once(inputs, placements)
    and check_fit(inputs, placements)
    and check_needs(inputs, placements)
    and check_pairs(inputs, placements)
    and check_distinct(placements)
}

// ## The result has each entered vehicle exactly once, and no other

spec fn every_vehicle_once(inputs: Inputs, placements: [Placement]) -> Bool {
  every entry in inputs.entries { lists_once(placements, entry) } and every placed in placements {
    any entry in inputs.entries {
      entry.apartment == placed.apartment and placed.vehicle < entry.vehicles.size
    }
  }
}

spec fn lists_once(placements: [Placement], entry: Entry) -> Bool {
  every number in 0..entry.vehicles.size {
    placements.count(it => it.apartment == entry.apartment and it.vehicle == number) == 1
  }
}

fn check_once(inputs: Inputs, placements: [Placement]) -> Bool {
  claim result == every_vehicle_once(inputs, placements)

  inputs.entries.all(entry => is_listed_once(placements, entry))
    and placements.all(placed => inputs.entries.any(entry => {
      entry.apartment == placed.apartment and placed.vehicle < entry.vehicles.size
    }))
}

fn is_listed_once(placements: [Placement], entry: Entry) -> Bool {
  claim result == lists_once(placements, entry)

  for number in 0..entry.vehicles.size {
    times = placements.count(it => it.apartment == entry.apartment and it.vehicle == number)
    if times != 1 { return false }
  }

  true
}

// ## Nobody is given a space that their vehicle doesn't fit

spec fn fits(vehicle: CarSize, space: CarSize) -> Bool {
  vehicle == space or vehicle == :small or space == :large
}

spec fn every_vehicle_fits(inputs: Inputs, placements: [Placement]) -> Bool {
  every placed in placements {
    if placed.space is some(name) {
      any entry in inputs.entries {
        entry.apartment == placed.apartment
          and placed.vehicle < entry.vehicles.size
          and any space in inputs.garage.spaces {
            space.name == name and fits(entry.vehicles[placed.vehicle].size, space.size)
          }
      }
    }
  }
}

fn check_fit(inputs: Inputs, placements: [Placement]) -> Bool {
  claim result == every_vehicle_fits(inputs, placements)

  placements.all(placed => {
    name = placed.space else return true
    inputs.entries.any(entry => {
      if entry.apartment != placed.apartment { return false }
      vehicle = entry.vehicles.get(placed.vehicle) else return false
      inputs.garage.spaces.any(space => space.name == name and vehicle.size.fits_in(space.size))
    })
  })
}

// ## Approved accessibility needs are met first

// An approved vehicle has an accessible bay, unless each one that it fits is held by another
// approved vehicle, or is paired with a space that is.
spec fn needs_come_first(inputs: Inputs, placements: [Placement]) -> Bool {
  every entry in inputs.entries {
    if entry.approved_need and not has_bay(inputs.garage, placements, entry.apartment) {
      every bay in inputs.garage.spaces {
        if bay.accessible and fits(entry.vehicles[0].size, bay.size) {
          serves_need(inputs, placements, bay.name) or any pair in inputs.garage.pairs {
            (pair.front == bay.name and serves_need(inputs, placements, pair.back))
              or (pair.back == bay.name and serves_need(inputs, placements, pair.front))
          }
        }
      }
    }
  }
}

spec fn has_bay(garage: Garage, placements: [Placement], apartment: Name) -> Bool {
  any placed in placements {
    placed.apartment == apartment
      and placed.vehicle == 0
      and any space in garage.spaces { space.accessible and placed.space == space.name }
  }
}

spec fn serves_need(inputs: Inputs, placements: [Placement], space: Name) -> Bool {
  any placed in placements {
    placed.space == space and placed.vehicle == 0 and any entry in inputs.entries {
      entry.approved_need and entry.apartment == placed.apartment
    }
  }
}

fn check_needs(inputs: Inputs, placements: [Placement]) -> Bool {
  claim result == needs_come_first(inputs, placements)

  open_bays = inputs.garage.spaces.filter(space => is_open_bay(inputs, placements, space))
  inputs.entries.all(entry => {
    not entry.approved_need
      or is_in_bay(inputs.garage, placements, entry.apartment)
      or not open_bays.any(bay => entry.vehicles[0].size.fits_in(bay.size))
  })
}

fn is_open_bay(inputs: Inputs, placements: [Placement], bay: Space) -> Bool {
  bay.accessible
    and not is_used_for_need(inputs, placements, bay.name)
    and not inputs.garage.pairs.any(pair => {
      (pair.front == bay.name and is_used_for_need(inputs, placements, pair.back))
        or (pair.back == bay.name and is_used_for_need(inputs, placements, pair.front))
    })
}

fn is_in_bay(garage: Garage, placements: [Placement], apartment: Name) -> Bool {
  claim result == has_bay(garage, placements, apartment)

  placements.any(placed => {
    placed.apartment == apartment
      and placed.vehicle == 0
      and garage.spaces.any(space => space.accessible and placed.space == space.name)
  })
}

fn is_used_for_need(inputs: Inputs, placements: [Placement], space: Name) -> Bool {
  claim result == serves_need(inputs, placements, space)

  placements.any(placed => {
    placed.space == space
      and placed.vehicle == 0
      and inputs.entries.any(entry => entry.approved_need and entry.apartment == placed.apartment)
  })
}

// ## A blocking pair goes only to one apartment, or to two that named each other

spec fn pairs_are_trusted(inputs: Inputs, placements: [Placement]) -> Bool {
  every pair in inputs.garage.pairs {
    every front in placements {
      every back in placements {
        if front.space == pair.front and back.space == pair.back {
          front.apartment == back.apartment
            or (named(inputs.entries, front.apartment, back.apartment)
              and named(inputs.entries, back.apartment, front.apartment))
        }
      }
    }
  }
}

spec fn named(entries: [Entry], apartment: Name, neighbor: Name) -> Bool {
  any entry in entries { entry.apartment == apartment and entry.trusts.has(neighbor) }
}

fn check_pairs(inputs: Inputs, placements: [Placement]) -> Bool {
  claim result == pairs_are_trusted(inputs, placements)

  inputs.garage.pairs.all(pair => placements.all(front => {
    front.space != pair.front or placements.all(back => {
      back.space != pair.back or may_share(inputs.entries, front.apartment, back.apartment)
    })
  }))
}

fn may_share(entries: [Entry], a: Name, b: Name) -> Bool {
  a == b
    or (entries.any(entry => entry.apartment == a and entry.trusts.has(b))
      and entries.any(entry => entry.apartment == b and entry.trusts.has(a)))
}

// ## No space is assigned twice

spec fn no_space_twice(placements: [Placement]) -> Bool {
  every later in 0..placements.size {
    every earlier in 0..later {
      placements[later].space is none or placements[earlier].space != placements[later].space
    }
  }
}

fn check_distinct(placements: [Placement]) -> Bool {
  claim result == no_space_twice(placements)

  for at, placed in placements {
    if placed.space is not none and placements[..at].any(other => other.space == placed.space) {
      return false
    }
  }

  true
}
