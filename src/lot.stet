// The garage as the draw's search sees it, and who may park where. Cars and spots are known here by
// their positions in a Lot, and not by name.
import ./garage { CarSize }

// What a spot offers, or what a car needs.
pub data Kind { size: CarSize, accessible: Bool = false }

pub fn Kind.can_use(self, offered: Kind) -> Bool {
  @size.fits_in(offered.size) and (offered.accessible or not @accessible)
}

// `partner` is the other spot of a blocking pair. The rules are the same for the front and the
// back.
pub data Spot { kind: Kind, partner: Int? = none }

// `mates` are the cars that this one may share a pair with. Each of them lists this one too.
pub data Car { kind: Kind, mates: List<Int> = [] }

pub data Lot { spots: List<Spot>, cars: List<Car> }

pub type Obstacle = too_small | not_accessible | taken | no_trust

// Some of a lot's cars, each in a spot that it may have.
pub type Plan { spots_by_car: List<Int?>, cars_by_spot: List<Int?> }

pub fn Plan.new(lot: Lot) -> Plan {
  Plan {
    spots_by_car: List.filled(lot.cars.size, none),
    cars_by_spot: List.filled(lot.spots.size, none),
  }
}

pub fn Plan.spot_of(self, car: Int) -> Int? { @spots_by_car[car] }
pub fn Plan.car_in(self, spot: Int) -> Int? { @cars_by_spot[spot] }

// The car in the other half of this spot's pair.
pub fn Plan.car_beside(self, lot: Lot, spot: Int) -> Int? { @car_in(try lot.spots[spot].partner) }

// Why a car that isn't parked can't be added in this spot, or none if it can.
pub fn Plan.obstacle(self, lot: Lot, car: Int, spot: Int) -> Obstacle? {
  (needed, offered) = (lot.cars[car].kind, lot.spots[spot].kind)
  if not needed.size.fits_in(offered.size) { return :too_small }
  if not needed.can_use(offered) { return :not_accessible }
  if @car_in(spot) is not none { return :taken }
  if @car_beside(lot, spot) is some(other) and not lot.cars[car].mates.has(other) {
    return :no_trust
  }

  none
}

pub fn Plan.park(edit self, lot: Lot, car: Int, spot: Int) {
  if @spot_of(car) is not none or @obstacle(lot, car, spot) is not none {
    panic("a car is only parked once, and where it may be")
  }

  @spots_by_car[car] = spot
  @cars_by_spot[spot] = car
}

// This plan with a parked car moved to `spot`, and whoever was there moved to where it came from.
// Returns none if either of them can't go there.
pub fn Plan.with_swap(self, lot: Lot, car: Int, spot: Int) -> Plan? {
  origin = @spot_of(car) else panic("only a parked car is moved")
  var moved = copy self
  moved.empty(origin)
  displaced = moved.car_in(spot)
  moved.empty(spot)

  if moved.obstacle(lot, car, spot) is not none { return none }
  moved.park(lot, car, spot)
  if displaced is some(other) {
    if moved.obstacle(lot, other, origin) is not none { return none }
    moved.park(lot, other, origin)
  }

  moved
}

fn Plan.empty(edit self, spot: Int) {
  if @cars_by_spot[spot].take() is some(car) { @spots_by_car[car] = none }
}
