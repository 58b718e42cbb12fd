// What a change may do to the parking, for state_rules.stet. These share no code with the moves and
// the serving that they judge.
import ./garage { CarSize, Name }
import ./occupancy { Basis, Parked }
import ./state { State, is_unchanged }

// Parking starts afresh when a record is published, or from a saved one if it never has.
pub fn may_start_afresh(before: State, after: State) -> Bool {
  not before.has_parking() or not is_unchanged(before.records, after.records)
}

// The same vehicles in the same spaces, though some that waited may have one now.
pub fn is_only_served(earlier: [Parked], later: [Parked]) -> Bool {
  earlier.size == later.size and every at in 0..earlier.size {
    earlier[at].size == later[at].size
      and (earlier[at].space is none or earlier[at].space == later[at].space)
  }
}

// Whether this change completes a move that both apartments accepted. They may be the same one.
fn completes_move(before: State, after: State, one: Str, other: Str) -> Bool {
  not after.moves.all_changes(before.moves, (_, _, later) => {
    move = later else return true
    not (move.progress is :done and move.accepted.has(one) and move.accepted.has(other))
  })
}

// Fewer vehicles, but no fewer than the allowance, and each one that held a space is still in it.
fn only_extras_are_dropped(earlier: [Parked], later: [Parked], allowance: Int) -> Bool {
  allowance <= later.size < earlier.size
    and earlier.all(vehicle => vehicle.space is none or later.has(vehicle))
}

pub fn nobody_is_moved_unasked(before: State, after: State, is_manager: Bool) -> Bool {
  after.vehicles.all_changes(before.vehicles, (apartment, earlier, later) => {
    allowance = after.apartments.get(apartment)?.allowance else return true  // It was deleted.
    is_only_served(earlier else [], later else [])
      or (is_manager and only_extras_are_dropped(earlier else [], later else [], allowance))
      or completes_move(before, after, apartment, apartment)
  })
}

pub fn moves_happen_whole(before: State, after: State) -> Bool {
  after.moves.all_changes(before.moves, (_, _, later) => {
    move = later else return true
    move.progress is not :done or move.parties.all(party => {
      move.accepted.has(party.apartment)
        and is_only_served(party.vehicles, after.vehicles_of(party.apartment))
    })
  })
}

pub fn only_pending_moves_change(before: State, after: State) -> Bool {
  after.moves.all_changes(before.moves, (number, earlier, later) => {
    was = earlier else return true
    was.progress is :pending
      and not before.has_lapsed(number, was)
      and later?.parties == was.parties
  })
}

pub fn acceptances_are_own(before: State, after: State, account: Str) -> Bool {
  after.moves.all_changes(before.moves, (_, earlier, later) => {
    move = later else return true
    move.accepted.all(apartment => {
      (earlier is some(was) and was.accepted.has(apartment))
        or before.resident_of(apartment) == account
    })
  })
}

// A change adds one move at most. The first to accept it is its proposer.
pub fn new_moves_are_counted(before: State, after: State) -> Bool {
  after.moves.all_changes(before.moves, (number, earlier, later) => {
    if earlier is not none { return true }
    proposer = (later else return true).accepted.first() else return false
    number == before.moves.size() + 1
      and before.proposals_of(proposer) + 1 == after.proposals_of(proposer)
      and after.proposals_of(proposer) <= 100
  })
}

pub fn counts_are_kept(before: State, after: State, account: Str) -> Bool {
  after.proposals.all_changes(before.proposals, (apartment, earlier, later) => {
    count = later else return after.resident_of(apartment) is none
    count == (earlier else 0) + 1 and before.resident_of(apartment) == account
  })
}

// Each space that's held, and by whom.
fn held_spaces(state: State) -> List<(Name, Text)> {
  state.vehicles.all().to_list().flat_map(((apartment, vehicles)) => {
    vehicles.filter_map(vehicle => (try vehicle.space, apartment))
  })
}

pub fn no_space_twice(state: State) -> Bool {
  held = held_spaces(state)
  Map.of_pairs(held).size == held.size
}

pub fn every_vehicle_fits(state: State) -> Bool {
  sizes = (state.basis() else return state.vehicles.size() == 0).garage.sizes()
  state.vehicles.all().values().all(vehicles => vehicles.all(vehicle => {
    space = vehicle.space else return true
    sizes.get(space) is some(size) and vehicle.size.fits_in(size)
  }))
}

// Two apartments in a pair named each other, or accepted it in this change, or else were there
// before it. What was accepted before a draw doesn't count after it.
pub fn pairs_are_agreed(before: State, after: State, is_afresh: Bool) -> Bool {
  basis = after.basis() else return true
  (earlier, later) = (Map.of_pairs(held_spaces(before)), Map.of_pairs(held_spaces(after)))
  basis.garage.pairs.all(pair => {
    front = later.get(pair.front) else return true
    back = later.get(pair.back) else return true
    may_share(basis, front, back)
      or (not is_afresh and earlier.get(pair.front) == front and earlier.get(pair.back) == back)
      or completes_move(before, after, front, back)
  })
}

fn may_share(basis: Basis, one: Str, other: Str) -> Bool {
  one == other or (named(basis, one, other) and named(basis, other, one))
}

fn named(basis: Basis, apartment: Str, neighbor: Str) -> Bool {
  basis.trusts.get(apartment) is some(names) and names.any(name => name == neighbor)
}

fn is_approved(state: State, apartment: Str) -> Bool {
  state.apartments.get(apartment)?.approved_need == true
}

// The spaces that vehicles with no approved need came to hold, each with its apartment.
fn ordinary_gains(before: State, after: State) -> List<(Name, Text)> {
  after.vehicles.all().to_list().flat_map(((apartment, later)) => {
    needs = if is_approved(after, apartment) { 1 } else { 0 }
    earlier = before.vehicles_of(apartment)
    had = earlier[min(needs, earlier.size)..].filter_map(vehicle => vehicle.space)
    has = later[min(needs, later.size)..].filter_map(vehicle => vehicle.space)
    has.filter(space => not had.has(space)).map(space => (space, apartment))
  })
}

// Each approved need that isn't in one of these bays, by its apartment.
fn unmet_needs(state: State, bays: Map<Name, CarSize>) -> List<(Text, CarSize)> {
  state.vehicles.all().to_list().filter_map(((apartment, vehicles)) => {
    first = try vehicles.first()
    has_bay = first.space is some(space) and bays.has(space)
    if is_approved(state, apartment) and not has_bay { (apartment, first.size) } else { none }
  })
}

// No gain is a bay that an unmet need fits, or keeps one out of such a bay that's spare.
pub fn needed_bays_are_kept(before: State, after: State) -> Bool {
  basis = after.basis() else return true
  bays = Map.of(basis.garage.spaces.filter(space => space.accessible), bay => (bay.name, bay.size))
  (unmet, held) = (unmet_needs(after, bays), Map.of_pairs(held_spaces(after)))
  gains = Map.of_pairs(ordinary_gains(before, after))
  takes_bay =
    bays.any((name, bay) => gains.has(name) and unmet.any(((_, size)) => size.fits_in(bay)))
  halves = basis.garage.pairs.flat_map(pair => [(pair.front, pair.back), (pair.back, pair.front)])
  shuts_out = halves.any(((half, other)) => {
    gainer = gains.get(half) else return false
    bay = bays.get(other) else return false
    not held.has(other) and unmet.any(((apartment, size)) => {
      size.fits_in(bay) and not may_share(basis, apartment, gainer)
    })
  })

  not takes_bay and not shuts_out
}
