import ./lot { Car, Spot }

const small = Kind { size: :small }
const large = Kind { size: :large }

fn all_promised(lot: Lot, effort: Effort = Effort {}) -> Allocation {
  var allocation = Allocation(lot, effort)
  for car in 0..lot.cars.size { expect allocation.promise(car, needs_bay: false) is none }
  allocation
}

test "a small car can't have the only spot that a large one fits" {
  spots = [Spot { kind: large }, Spot { kind: small }]
  var allocation = all_promised(Lot { spots, cars: [Car { kind: small }, Car { kind: large }] })
  expect allocation.choose(0, [0, 1]) == [:no_room]
  expect allocation.choose(1, [1, 0]) == [:too_small]
  expect allocation.spot_of(0) == 1 and allocation.spot_of(1) == 0
}

// One single and one pair, for three cars, of which the first two may share.
fn tight_lot() -> Lot {
  Lot {
    spots: [
      Spot { kind: small, partner: 1 },
      Spot { kind: small, partner: 0 },
      Spot { kind: small },
    ],
    cars: [Car { kind: small, mates: [1] }, Car { kind: small, mates: [0] }, Car { kind: small }],
  }
}

test "the single is kept for the car that can't share" {
  var allocation = all_promised(tight_lot())
  expect allocation.choose(0, [2, 1]) == [:no_room]
  expect allocation.choose(2, [1, 0, 2]) == [:taken, :no_trust]
  expect allocation.choose(1, [2]) == [:taken]
  expect allocation.spot_of(1) is none
  expect allocation.choose(1, [0]).is_empty()
}

// Car 4 may only share with car 0. Moving in beside it takes a search, since two others must move.
test "being refused an empty pair says nothing about a like one that has a neighbor in it" {
  spots = List.filled_by(4, at => Spot { kind: large, partner: at ^ 1 }) + [Spot { kind: small }]
  cars = [
    Car { kind: large, mates: [1, 4] },
    Car { kind: large, mates: [0, 2] },
    Car { kind: large, mates: [1, 3] },
    Car { kind: small, mates: [2] },
    Car { kind: small, mates: [0] },
  ]

  var allocation = all_promised(Lot { spots, cars })
  expect allocation.choose(0, [0]).is_empty()
  expect allocation.choose(4, [2, 1]) == [:no_room] and allocation.spot_of(4) == 1
}

test "a promise is refused if it would break an earlier one" {
  spots = [Spot { kind: large }, Spot { kind: Kind { ..small, accessible: true } }]
  cars = [Car { kind: large }, Car { kind: small }, Car { kind: small }]
  var allocation = Allocation(Lot { spots, cars }, Effort {})
  expect allocation.promise(0, needs_bay: true) == :no_room
  expect allocation.promise(0, needs_bay: false) is none
  expect allocation.promise(1, needs_bay: true) is none
  expect allocation.promise(2, needs_bay: false) == :no_room
}

test "with no effort to spend, a hard choice is undecided, and the promises are still kept" {
  effort = each(Effort { per_question: 0 }, Effort { in_all: 0 })
  var allocation = all_promised(tight_lot(), effort)
  expect allocation.choose(0, [2, 1, 0]) == [:undecided] and not allocation.is_exact
  for car in [2, 1] { _ = allocation.choose(car, [0, 1, 2]) }
  expect [0, 1, 2].map(car => allocation.spot_of(car)) == [1, 0, 2]
}
