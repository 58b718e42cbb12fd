// Giving spare spaces to the vehicles that wait.
import ./garage { CarSize, Name, Space }
import ./inputs { max_vehicles_per_apartment }
import ./occupancy { Occupancy, OpenTo }

// `vehicle` is a position in the apartment's list.
pub data Served { apartment: Name, vehicle: Int, space: Name }

// `partner` is the other space of its pair, and `neighbor` is the apartment that holds that.
data Spare { space: Space, partner: Name?, neighbor: Name?, open_to: OpenTo = :anyone }

data Serving { current: Occupancy, spare: List<Spare>, served: List<Served> = [] }

// Serves one vehicle at a time, until none can be. It never has to go back to one that it passed
// over: filling a space only opens another to anyone if it meets a need, and needs come first.
pub fn serve(take current: Occupancy) -> List<Served> {
  line = line_of(current)
  if line.is_empty() { return [] }

  var serving = Serving { spare: spares_of(current), current }
  serving.serve_needs(line)
  serving.keep_spaces_for_unmet_needs()
  serving.serve_ordinary_vehicles(line)
  serving.served
}

// The apartments that wait, in the record's order and then by name.
fn line_of(current: Occupancy) -> List<Name> {
  drawn = Set.of(current.basis.order)
  everyone = current.basis.order + current.households.keys().filter(name => not drawn.has(name))
  everyone.filter(apartment => {
    household = current.households.get(apartment) else return false
    household.spaces_held() < household.vehicles.size
  })
}

fn spares_of(current: Occupancy) -> List<Spare> {
  (holders, partners) = (current.holders(), current.basis.garage.partners())
  current.spare_spaces().map(space => {
    partner = partners.get(space.name) else return Spare { space, partner: none, neighbor: none }
    Spare { space, partner, neighbor: holders.get(partner) }
  })
}

fn Serving.serve_needs(edit self, line: [Name]) {
  needs = line.filter_map(apartment => {
    vehicle = try @current.households[apartment].need()
    (apartment, vehicle)
  })

  for (apartment, vehicle) in needs.sorted_by(it => @current.households[it.0].spaces_held()) {
    if @spare_for(apartment, vehicle) is some(at) { @park(apartment, vehicle, at) }
  }
}

// A space that's open to nobody is dropped, or else every vehicle in line would look at it.
fn Serving.keep_spaces_for_unmet_needs(edit self) {
  kept = @current.kept_spaces()
  for edit spare in @spare { spare.open_to = kept.open_to(spare.space.name) }
  @spare.retain(spare => spare.open_to is not :nobody)
}

// Each round is for the apartments that hold that many spaces, so one that's served comes up again
// in the next.
fn Serving.serve_ordinary_vehicles(edit self, line: [Name]) {
  for held in 0..max_vehicles_per_apartment {
    for apartment in line {
      if @current.households[apartment].spaces_held() == held { @serve_one_vehicle(apartment) }
    }
  }
}

// Serves the first of the apartment's ordinary vehicles that can be.
fn Serving.serve_one_vehicle(edit self, apartment: Name) {
  household = @current.households[apartment]
  for vehicle in 0..household.vehicles.size {
    if household.need() != vehicle and @spare_for(apartment, vehicle) is some(at) {
      return @park(apartment, vehicle, at)
    }
  }
}

// The position in `spare` of the space that this vehicle would be served, if it waits. An approved
// need takes a bay if it can, and that's all that an apartment over its allowance is served.
fn Serving.spare_for(self, apartment: Name, vehicle: Int) -> Int? {
  household = @current.households[apartment]
  parked = household.vehicles[vehicle]
  if parked.space is not none { return none }

  if household.need() == vehicle
      and @first_spare(apartment, parked.size, only_bays: true) is some(bay) {
    return bay
  }

  if household.is_over_allowance() { return none }
  @first_spare(apartment, parked.size)
}

fn Serving.first_spare(self, apartment: Name, size: CarSize, only_bays: Bool = false) -> Int? {
  mates = @current.basis.mates_of(apartment)
  @spare.find_where(spare => {
    if only_bays and not spare.space.accessible { return false }
    if not spare.open_to.has(apartment) { return false }
    size.fits_in(spare.space.size) and mates.has(spare.neighbor else return true)
  })
}

// Gives the vehicle the space at this position in `spare`.
fn Serving.park(edit self, apartment: Name, vehicle: Int, at: Int) {
  space = @spare.remove(at).space.name
  for edit spare in @spare {
    if spare.partner == space { spare.neighbor = apartment }
  }

  @current.households[apartment].vehicles[vehicle].space = space
  @served.push(Served { apartment, vehicle, space })
}
