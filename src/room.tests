import random
import ./garage { CarSize }
import ./lot { Car, Spot }

fn random_kind(edit rng: random.Rng, accessible_chance: F64) -> Kind {
  Kind { size: CarSize.all[rng.below(3)], accessible: rng.chance(accessible_chance) }
}

fn random_lot(edit rng: random.Rng) -> Lot {
  var spots = List.filled_by(2 + rng.below(7), _ => Spot { kind: random_kind(edit rng, 0.2) })
  for pair in 0..spots.size / 2 {
    if rng.chance(0.25) { continue }
    spots[2 * pair].partner = 2 * pair + 1
    spots[2 * pair + 1].partner = 2 * pair
  }

  var cars = List.filled_by(spots.size - rng.below(3), _ => {
    Car {
      kind: Kind {
        size: CarSize.all[min(rng.below(3), rng.below(3))],
        accessible: rng.chance(0.05),
      },
    }
  })

  for a in 0..cars.size {
    for b in 0..a {
      if rng.chance(0.6) { continue }
      cars[a].mates.push(b)
      cars[b].mates.push(a)
    }
  }

  Lot { spots, cars }
}

fn fits_by_trying_everything(lot: Lot, plan: Plan, waiting: [Int]) -> Bool {
  car = waiting.first() else return true
  for spot in 0..lot.spots.size {
    if plan.obstacle(lot, car, spot) is not none { continue }
    var next = copy plan
    next.park(lot, car, spot)
    if fits_by_trying_everything(lot, next, waiting[1..]) { return true }
  }

  false
}

// Parks about this share of the cars at random.
fn random_plan(lot: Lot, share: F64, edit rng: random.Rng) -> Plan {
  var plan = Plan(lot)
  for car in 0..lot.cars.size {
    spot = rng.below(lot.spots.size)
    if rng.chance(share) and plan.obstacle(lot, car, spot) is none { plan.park(lot, car, spot) }
  }

  plan
}

test "finds room exactly when there is some, whatever plan it starts from" {
  max_circle = each(0, 3, 12)  // No circle is small, some are, or all are.
  var found = 0
  for seed in 0..5_000 {
    var rng = random.new(seed), budget = Budget { work_left: 10_000_000 }
    lot = random_lot(edit rng)
    (settled, earlier) = (random_plan(lot, 0.3, edit rng), random_plan(lot, 1.0, edit rng))
    cars = List.filled_by(lot.cars.size, car => car)
    waiting = cars.filter(car => settled.spot_of(car) is none)

    answer = find(lot, settled, waiting, earlier, edit budget, max_circle)
    expect (answer is not none) == fits_by_trying_everything(lot, settled, waiting)
    plan = answer else continue
    expect cars.all(car => waiting.has(car) or plan.spot_of(car) == settled.spot_of(car))
    expect cars.all(car => plan.spot_of(car) is not none)
    found += 1
  }

  expect 1_500 < found < 3_500
}

// There are enough large spots, and everyone has someone to share with, so neither counting nor
// matching alone would notice.
test "who trusts whom decides which sizes of pair are needed" {
  (small, large) = (Kind { size: :small }, Kind { size: :large })
  spots = List.filled_by(4, at => {
    Spot { kind: if at % 2 == 0 { large } else { small }, partner: at ^ 1 }
  })

  mates = each([1, 0, 3, 2], [2, 3, 0, 1])
  cars =
    List.filled_by(4, at => Car { kind: if at < 2 { large } else { small }, mates: [mates[at]] })
  lot = Lot { spots, cars }
  var budget = Budget { work_left: 100_000 }
  large_cars_share = mates[0] == 1
  found = find(lot, Plan(lot), [0, 1, 2, 3], Plan(lot), edit budget, max_circle: each(0, 12))
  expect (found is none) == large_cars_share
}
