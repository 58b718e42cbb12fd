// Giving spare spaces to the vehicles that wait.
import ./garage { Name, Space }
import ./inputs { max_vehicles_per_apartment }
import ./occupancy { Occupancy }

// `vehicle` is a position in the apartment's list.
pub data Served { apartment: Name, vehicle: Int, space: Name }

// `partner` is the other space of its pair, and `neighbor` is the apartment that holds that.
// `open_to` is set on a space that's still kept for a need once the needs have had their turn.
data Spare { space: Space, partner: Name?, neighbor: Name?, open_to: List<Name>? = none }

data Serving { current: Occupancy, spare: List<Spare>, served: List<Served> = [] }

// Serves one vehicle at a time, until none can be. It never has to go back to one that it passed
// over: filling a space only opens another to anyone if it meets a need, and needs come first.
// An apartment that's over its allowance is served nothing but a bay for its approved need.
pub fn serve(take current: Occupancy) -> List<Served> {
  line = line_of(current)
  if line.is_empty() { return [] }

  var serving = Serving { spare: spares_of(current), current }
  needs = line.filter(apartment => serving.current.households[apartment].approved_need)
  for apartment in needs.sorted_by(it => serving.current.households[it].spaces_held()) {
    _ = serving.offer(apartment, 0, only_bays: true)
    if not serving.current.households[apartment].is_over_allowance() {
      _ = serving.offer(apartment, 0)
    }
  }

  kept = serving.current.kept_spaces()
  for edit spare in serving.spare { spare.open_to = kept.get(spare.space.name) }
  serving.spare.retain(spare => spare.open_to != some([]))

  // An apartment that's served comes up again in the next round.
  for held in 0..max_vehicles_per_apartment {
    for apartment in line {
      household = serving.current.households[apartment]
      if household.spaces_held() != held or household.is_over_allowance() { continue }

      for vehicle in 0..household.vehicles.size {
        if serving.offer(apartment, vehicle) { break }
      }
    }
  }

  serving.served
}

// The apartments that wait, in the record's order and then by name.
fn line_of(current: Occupancy) -> List<Name> {
  drawn = Set.of(current.basis.order)
  everyone = current.basis.order + current.households.keys().filter(name => not drawn.has(name))
  everyone.filter(apartment => {
    household = current.households.get(apartment) else return false
    household.spaces_held() < household.vehicles.size
  })
}

fn spares_of(current: Occupancy) -> List<Spare> {
  (holders, partners) = (current.holders(), current.basis.garage.partners())
  current.spare_spaces().map(space => {
    partner = partners.get(space.name) else return Spare { space, partner: none, neighbor: none }
    Spare { space, partner, neighbor: holders.get(partner) }
  })
}

// If the vehicle waits, it takes the first spare space that it may have. Returns whether it did.
fn Serving.offer(edit self, apartment: Name, vehicle: Int, only_bays: Bool = false) -> Bool {
  edit parked = @current.households[apartment].vehicles[vehicle]
  if parked.space is not none { return false }

  mates = @current.basis.mates_of(apartment)
  at = @spare.find_where(spare => {
    if only_bays and not spare.space.accessible { return false }
    if spare.open_to is some(allowed) and not allowed.has(apartment) { return false }
    parked.size.fits_in(spare.space.size) and mates.has(spare.neighbor else return true)
  }) else return false

  space = @spare.remove(at).space.name
  for edit spare in @spare {
    if spare.partner == space { spare.neighbor = apartment }
  }

  parked.space = space
  @served.push(Served { apartment, vehicle, space })
  true
}
