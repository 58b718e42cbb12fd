// The things that a draw must never get wrong, and a check for each. They're stated on the names
// that residents see, and share no code with the search that they judge.
import ./garage { CarSize, Garage, Name, Space }
import ./inputs { Entry, Inputs }
import ./outcome { Placement }

// `excuses_undecided` lets a space stay empty if the search gave up on the vehicle that could use
// it.
pub spec fn is_safe(inputs: Inputs, placements: [Placement], excuses_undecided: Bool) -> Bool {
  every_vehicle_once(inputs, placements)
    and every_vehicle_fits(inputs, placements)
    and needs_come_first(inputs, placements)
    and no_space_wasted(inputs, placements, excuses_undecided)
    and pairs_are_trusted(inputs, placements)
    and no_space_twice(placements)
}

pub fn passes(inputs: Inputs, placements: [Placement], excuses_undecided: Bool = false) -> Bool {
  claim result == is_safe(inputs, placements, excuses_undecided)

  check_once(inputs, placements)
    and check_fit(inputs, placements)
    and check_needs(inputs, placements)
    and check_waste(inputs, placements, excuses_undecided)
    and check_pairs(inputs, placements)
    and check_distinct(placements)
}

// ## The result has each entered vehicle exactly once, and no other

spec fn every_vehicle_once(inputs: Inputs, placements: [Placement]) -> Bool {
  every entry in inputs.entries { lists_once(placements, entry) } and every placed in placements {
    any entry in inputs.entries {
      entry.apartment == placed.apartment and placed.vehicle < entry.vehicles.size
    }
  }
}

spec fn lists_once(placements: [Placement], entry: Entry) -> Bool {
  every number in 0..entry.vehicles.size {
    placements.count(it => it.apartment == entry.apartment and it.vehicle == number) == 1
  }
}

fn check_once(inputs: Inputs, placements: [Placement]) -> Bool {
  claim result == every_vehicle_once(inputs, placements)

  inputs.entries.all(entry => is_listed_once(placements, entry))
    and placements.all(placed => inputs.entries.any(entry => {
      entry.apartment == placed.apartment and placed.vehicle < entry.vehicles.size
    }))
}

fn is_listed_once(placements: [Placement], entry: Entry) -> Bool {
  claim result == lists_once(placements, entry)

  for number in 0..entry.vehicles.size {
    times = placements.count(it => it.apartment == entry.apartment and it.vehicle == number)
    if times != 1 { return false }
  }

  true
}

// ## Nobody is given a space that their vehicle doesn't fit

spec fn fits(vehicle: CarSize, space: CarSize) -> Bool {
  vehicle == space or vehicle == :small or space == :large
}

spec fn every_vehicle_fits(inputs: Inputs, placements: [Placement]) -> Bool {
  every placed in placements {
    if placed.space is some(name) {
      any entry in inputs.entries {
        entry.apartment == placed.apartment
          and placed.vehicle < entry.vehicles.size
          and any space in inputs.garage.spaces {
            space.name == name and fits(entry.vehicles[placed.vehicle].size, space.size)
          }
      }
    }
  }
}

fn check_fit(inputs: Inputs, placements: [Placement]) -> Bool {
  claim result == every_vehicle_fits(inputs, placements)

  placements.all(placed => {
    name = placed.space else return true
    inputs.entries.any(entry => {
      if entry.apartment != placed.apartment { return false }
      vehicle = entry.vehicles.get(placed.vehicle) else return false
      inputs.garage.spaces.any(space => space.name == name and vehicle.size.fits_in(space.size))
    })
  })
}

// ## Approved accessibility needs are met first

// An approved vehicle only misses a bay because of approved vehicles that are in bays, and only
// goes without any space because of approved vehicles.
spec fn needs_come_first(inputs: Inputs, placements: [Placement]) -> Bool {
  spaces = inputs.garage.spaces
  needs = placements.filter(placed => is_need(inputs.entries, placed))
  only_kept_out_by(
    inputs,
    rivals: needs.filter(placed => has_bay(spaces, placed)),
    wanting: needs.filter(placed => not has_bay(spaces, placed)),
    spaces: spaces.filter(space => space.accessible),
  ) and only_kept_out_by(inputs, needs, needs.filter(placed => placed.space is none), spaces)
}

spec fn is_need(entries: [Entry], placed: Placement) -> Bool {
  placed.vehicle == 0
    and any entry in entries { entry.approved_need and entry.apartment == placed.apartment }
}

spec fn has_bay(spaces: [Space], placed: Placement) -> Bool {
  any space in spaces { space.accessible and placed.space == space.name }
}

fn check_needs(inputs: Inputs, placements: [Placement]) -> Bool {
  claim result == needs_come_first(inputs, placements)

  spaces = inputs.garage.spaces
  needs = placements.filter(placed => is_approved(inputs.entries, placed))
  check_kept_out(
    inputs,
    rivals: needs.filter(placed => is_in_bay(spaces, placed)),
    wanting: needs.filter(placed => not is_in_bay(spaces, placed)),
    spaces: spaces.filter(space => space.accessible),
  ) and check_kept_out(inputs, needs, needs.filter(placed => placed.space is none), spaces)
}

fn is_approved(entries: [Entry], placed: Placement) -> Bool {
  claim result == is_need(entries, placed)

  placed.vehicle == 0
    and entries.any(entry => entry.approved_need and entry.apartment == placed.apartment)
}

fn is_in_bay(spaces: [Space], placed: Placement) -> Bool {
  claim result == has_bay(spaces, placed)

  spaces.any(space => space.accessible and placed.space == space.name)
}

// ## Nobody is left out while a space that they could use stays empty

spec fn no_space_wasted(inputs: Inputs, placements: [Placement], excuses_undecided: Bool) -> Bool {
  wanting = placements.filter(placed => {
    placed.space is none and not (excuses_undecided and placed.left_out == :undecided)
  })

  only_kept_out_by(inputs, placements, wanting, inputs.garage.spaces)
}

fn check_waste(inputs: Inputs, placements: [Placement], excuses_undecided: Bool) -> Bool {
  claim result == no_space_wasted(inputs, placements, excuses_undecided)

  wanting = placements.filter(placed => {
    placed.space is none and not (excuses_undecided and placed.left_out == :undecided)
  })

  check_kept_out(inputs, placements, wanting, inputs.garage.spaces)
}

// ## Who is in whose way, for the two rules above

// Each of `spaces` that a vehicle in `wanting` fits is held by one of `rivals`, or is paired with
// the space of a rival that it may not share with.
spec fn only_kept_out_by(
  inputs: Inputs,
  rivals: [Placement],
  wanting: [Placement],
  spaces: [Space],
) -> Bool {
  every space in spaces {
    every entry in inputs.entries {
      if wants(wanting, entry, space.size) { is_kept_out(inputs, rivals, entry, space.name) }
    }
  }
}

spec fn wants(wanting: [Placement], entry: Entry, size: CarSize) -> Bool {
  any placed in wanting {
    placed.apartment == entry.apartment
      and placed.vehicle < entry.vehicles.size
      and fits(entry.vehicles[placed.vehicle].size, size)
  }
}

spec fn is_kept_out(inputs: Inputs, rivals: [Placement], entry: Entry, space: Name) -> Bool {
  any rival in rivals {
    is_trusted = rival.apartment == entry.apartment
      or (entry.trusts.has(rival.apartment)
        and named(inputs.entries, rival.apartment, entry.apartment))
    rival.space == space or (is_beside(inputs.garage, rival, space) and not is_trusted)
  }
}

spec fn is_beside(garage: Garage, placed: Placement, space: Name) -> Bool {
  any pair in garage.pairs {
    (pair.front == space and placed.space == pair.back)
      or (pair.back == space and placed.space == pair.front)
  }
}

fn check_kept_out(
  inputs: Inputs,
  rivals: [Placement],
  wanting: [Placement],
  spaces: [Space],
) -> Bool {
  claim result == only_kept_out_by(inputs, rivals, wanting, spaces)

  // Going by size finds who fits just three times, and not once for each of a thousand spaces.
  [CarSize.small, :medium, :large].all(size => {
    fitting = inputs.entries.filter(entry => has_vehicle_for(wanting, entry, size))
    spaces.all(space => space.size != size or is_closed_to(inputs, rivals, fitting, space.name))
  })
}

fn has_vehicle_for(wanting: [Placement], entry: Entry, size: CarSize) -> Bool {
  claim result == wants(wanting, entry, size)

  wanting.any(placed => {
    placed.apartment == entry.apartment
      and placed.vehicle < entry.vehicles.size
      and entry.vehicles[placed.vehicle].size.fits_in(size)
  })
}

fn is_closed_to(inputs: Inputs, rivals: [Placement], entries: [Entry], space: Name) -> Bool {
  claim result == every entry in entries { is_kept_out(inputs, rivals, entry, space) }

  if entries.is_empty() or rivals.any(rival => rival.space == space) { return true }

  pairs = inputs.garage.pairs.filter(pair => pair.front == space or pair.back == space)
  neighbors =
    rivals.filter(rival => pairs.any(pair => rival.space == pair.front or rival.space == pair.back))
  entries.all(
    entry => neighbors.any(rival => not would_share(inputs.entries, entry, rival.apartment))
  )
}

fn would_share(entries: [Entry], entry: Entry, other: Name) -> Bool {
  other == entry.apartment
    or (entry.trusts.has(other)
      and entries.any(it => it.apartment == other and it.trusts.has(entry.apartment)))
}

// ## A blocking pair goes only to one apartment, or to two that named each other

spec fn pairs_are_trusted(inputs: Inputs, placements: [Placement]) -> Bool {
  every pair in inputs.garage.pairs {
    every front in placements {
      every back in placements {
        if front.space == pair.front and back.space == pair.back {
          front.apartment == back.apartment
            or (named(inputs.entries, front.apartment, back.apartment)
              and named(inputs.entries, back.apartment, front.apartment))
        }
      }
    }
  }
}

spec fn named(entries: [Entry], apartment: Name, neighbor: Name) -> Bool {
  any entry in entries { entry.apartment == apartment and entry.trusts.has(neighbor) }
}

fn check_pairs(inputs: Inputs, placements: [Placement]) -> Bool {
  claim result == pairs_are_trusted(inputs, placements)

  inputs.garage.pairs.all(pair => placements.all(front => {
    front.space != pair.front or placements.all(back => {
      back.space != pair.back or may_share(inputs.entries, front.apartment, back.apartment)
    })
  }))
}

fn may_share(entries: [Entry], a: Name, b: Name) -> Bool {
  a == b
    or (entries.any(entry => entry.apartment == a and entry.trusts.has(b))
      and entries.any(entry => entry.apartment == b and entry.trusts.has(a)))
}

// ## No space is assigned twice

spec fn no_space_twice(placements: [Placement]) -> Bool {
  every later in 0..placements.size {
    every earlier in 0..later {
      placements[later].space is none or placements[earlier].space != placements[later].space
    }
  }
}

fn check_distinct(placements: [Placement]) -> Bool {
  claim result == no_space_twice(placements)

  for at, placed in placements {
    if placed.space is not none and placements[..at].any(other => other.space == placed.space) {
      return false
    }
  }

  true
}
