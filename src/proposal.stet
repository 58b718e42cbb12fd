// Whether a move may happen. Its parties are the apartments that it lists.
import error
import ./garage { Name, check_fit, invalid }
import ./occupancy { Holding, Occupancy }

pub const max_parties = 10

pub spec fn are_distinct(parties: [Holding]) -> Bool {
  every later in 0..parties.size {
    every earlier in 0..later { parties[earlier].apartment != parties[later].apartment }
  }
}

// Fails with a 400 that names the field at fault, or else with the first 409 that applies.
pub fn check(before: Occupancy, parties: [Holding]) {
  claim if succeeds { are_distinct(parties) }

  check_form(before, parties)
  if parties.any(party => not before.households[party.apartment].has_resident) {
    fail error.conflict("One of these apartments has no account.", code: "no_resident")
  }

  after = before.with_holdings(parties)
  if parties.any(party => after.households[party.apartment].is_over_allowance()) {
    fail error.conflict("That's more vehicles than the allowance.", code: "over_allowance")
  }

  holders = before.holders()
  if takes_a_space(holders, parties) {
    fail error.conflict("An apartment that isn't listed holds one of these spaces.", code: "taken")
  }

  if shares_without_trust(holders, after, parties) {
    fail error.conflict("The neighbor in that pair has to be listed too.", code: "no_trust")
  }

  if takes_a_kept_space(before, after, parties) {
    fail error.conflict("That space is kept for an approved need.", code: "bay_needed")
  }
}

fn check_form(before: Occupancy, parties: [Holding]) {
  claim if succeeds { are_distinct(parties) }

  if parties.size > max_parties {
    fail invalid("apartments", "a move has at most {max_parties} apartments")
  }

  sizes = before.basis.garage.sizes()
  var named = Set<Text>()
  for at, party in parties {
    if not before.households.has(party.apartment) {
      fail invalid("apartments[{at}].apartment", "there is no such apartment")
    }

    if is_party(parties[..at], party.apartment) {
      fail invalid("apartments[{at}].apartment", "this apartment is listed twice")
    }

    for number, vehicle in party.vehicles {
      space = vehicle.space else continue
      field = "apartments[{at}].vehicles[{number}].space"
      check_fit(sizes, space, vehicle.size, field)
      if named.has(space) { fail invalid(field, "this space is named twice") }
      named.add(space)
    }
  }
}

pub fn is_party(parties: [Holding], apartment: Str) -> Bool {
  parties.any(party => party.apartment == apartment)
}

// Here and in the next, `holders` is who has each space just before the move.
fn takes_a_space(holders: Map<Name, Name>, parties: [Holding]) -> Bool {
  parties.any(party => party.vehicles.any(vehicle => {
    space = vehicle.space else return false
    holders.get(space) is some(holder) and not is_party(parties, holder)
  }))
}

fn shares_without_trust(holders: Map<Name, Name>, after: Occupancy, parties: [Holding]) -> Bool {
  new_holders = after.holders()
  after.basis.garage.pairs.any(pair => {
    front = new_holders.get(pair.front) else return false
    back = new_holders.get(pair.back) else return false

    // Two apartments can only trade places in a pair if both are parties.
    is_as_it_was = holders.get(pair.front) == front and holders.get(pair.back) == back
    are_parties = is_party(parties, front) and is_party(parties, back)
    not (is_as_it_was or are_parties or after.basis.mates_of(front).has(back))
  })
}

// An ordinary vehicle gains a space unless one of its apartment's held that just before.
fn takes_a_kept_space(before: Occupancy, after: Occupancy, parties: [Holding]) -> Bool {
  kept = after.kept_spaces()
  parties.any(party => {
    had = before.households[party.apartment].ordinary_spaces()
    after.households[party.apartment].ordinary_spaces().any(space => {
      not had.has(space) and not kept.open_to(space).has(party.apartment)
    })
  })
}
