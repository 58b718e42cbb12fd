// Spot 0 is a small single, 1 and 2 are a large pair, and 3 is a large accessible bay. Cars 0 and 1
// may share, and car 3 needs the bay.
fn sample_lot() -> Lot {
  (small, large) = (Kind { size: :small }, Kind { size: :large })
  Lot {
    spots: [
      Spot { kind: small },
      Spot { kind: large, partner: 2 },
      Spot { kind: large, partner: 1 },
      Spot { kind: Kind { ..large, accessible: true } },
    ],
    cars: [
      Car { kind: large, mates: [1] },
      Car { kind: small, mates: [0] },
      Car { kind: small },
      Car { kind: Kind { ..small, accessible: true } },
    ],
  }
}

test "each obstacle is named" {
  lot = sample_lot()
  var plan = Plan(lot)
  plan.park(lot, 0, 1)
  expect Plan(lot).obstacle(lot, 0, 0) == :too_small
  expect plan.obstacle(lot, 3, 0) == :not_accessible
  expect plan.obstacle(lot, 1, 1) == :taken
  expect plan.obstacle(lot, 2, 2) == :no_trust
  expect plan.obstacle(lot, 1, 2) is none
  expect plan.obstacle(lot, 2, 3) is none
}

test "a swap trades places with whoever is there, if both may" {
  lot = sample_lot()
  var plan = Plan(lot)
  for car, spot in [1, 2, 0] { plan.park(lot, car, spot) }

  expect plan.with_swap(lot, 0, 1)?.spots_by_car == [1, 2, 0, none]
  expect plan.with_swap(lot, 0, 2)?.spots_by_car == [2, 1, 0, none]
  expect plan.with_swap(lot, 0, 3)?.cars_by_spot == [2, none, 1, 0]
  expect plan.with_swap(lot, 0, 0) is none  // It's too large.
  expect plan.with_swap(lot, 1, 0) is none  // Car 2 would end up beside car 0.
}
