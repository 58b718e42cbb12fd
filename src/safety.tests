import ./garage { Pair }
import ./inputs { Vehicle }

// 11 and 12 named each other, 13 named 11 in vain, and 14 has an approved need. Each vehicle also
// has an ordinary space to fall back on, such as "11-0", so that a test can break just one rule.
fn building() -> Inputs {
  small = Vehicle { size: :small }
  var spaces: List<Space> = [
    Space { name: "bay", size: :medium, accessible: true },
    Space { name: "front", size: :large },
    Space { name: "back", size: :small },
    Space { name: "single", size: :medium },
  ]

  entries = [
    Entry { apartment: "11", vehicles: [Vehicle { size: :large }, small], trusts: ["12"] },
    Entry { apartment: "12", vehicles: [small], trusts: ["11"] },
    Entry { apartment: "13", vehicles: [small], trusts: ["11"] },
    Entry { apartment: "14", vehicles: [small, small], approved_need: true },
  ]

  for entry in entries {
    for number in 0..entry.vehicles.size {
      spaces.push(Space { name: "{entry.apartment}-{number}", size: :large })
    }
  }

  pairs = [Pair { front: "front", back: "back" }]
  Inputs { seed: "", garage: Garage { spaces, pairs }, entries }
}

fn placed(given: [(Name, Size, Name)]) -> List<Placement> {
  given.map(((apartment, vehicle, space)) => Placement { apartment, vehicle, space })
}

// The given placements, and one for each of the building's other vehicles.
fn with_the_rest(given: [(Name, Size, Name)]) -> List<Placement> {
  var placements = placed(given)
  for Entry { apartment, vehicles, .. } in building().entries {
    for vehicle in 0..vehicles.size {
      if given.any(it => it.0 == apartment and it.1 == vehicle) { continue }
      placements.push(Placement { apartment, vehicle, space: "{apartment}-{vehicle}" })
    }
  }

  placements
}

fn passes_with_need_met(given: [(Name, Size, Name)]) -> Bool {
  passes(building(), with_the_rest(given + [("14", 0, "bay")]))
}

test "a vehicle that's missing, listed twice or never entered is caught" {
  whole = with_the_rest([("14", 0, "bay")])
  expect passes(building(), whole)
  expect not passes(building(), whole.filter(it => it.apartment != "12"))
  expect not passes(building(), whole + placed([("12", 0, "single")]))
  for (apartment, vehicle) in [("12", 0), ("12", 1), ("99", 0)] {
    expect not passes(building(), whole + [Placement { apartment, vehicle }])
  }

  no_needs = Inputs { ..building(), entries: building().entries.filter(it => not it.approved_need) }
  expect not passes(no_needs, [])
}

test "a vehicle that doesn't fit is caught, as is one or a space that doesn't exist" {
  expect passes_with_need_met([("11", 0, "front"), ("12", 0, "single")])
  expect not passes_with_need_met([("11", 0, "single")])
  expect not passes_with_need_met([("12", 1, "single")])
  expect not passes_with_need_met([("12", 0, "roof")])
}

test "a need that's passed over is caught" {
  expect not passes(building(), [])
  expect not passes(building(), with_the_rest([]))
  expect not passes(building(), with_the_rest([("14", 0, "single"), ("12", 0, "bay")]))
  expect not passes(building(), with_the_rest([("14", 0, "single"), ("14", 1, "bay")]))
}

fn need(apartment: Name, trusts: List<Name> = []) -> Entry {
  Entry { apartment, approved_need: true, vehicles: [Vehicle { size: :medium }], trusts }
}

fn ordinary(apartment: Name, trusts: List<Name> = []) -> Entry {
  Entry { ..need(apartment, trusts), approved_need: false }
}

// Checks a result in a garage that's just one pair, where `bays` says which halves are accessible.
fn passes_in_pair(bays: [Str], given: [(Entry, Name?)]) -> Bool {
  spaces = ["front", "back"].map(name => Space { name, size: :medium, accessible: bays.has(name) })
  garage = Garage { spaces, pairs: [Pair { front: "front", back: "back" }] }
  passes(
    Inputs { seed: "", garage, entries: given.map(it => it.0) },
    given.map(((entry, space)) => Placement { apartment: entry.apartment, vehicle: 0, space }),
  )
}

test "an empty bay beside another need is only excused if the two may not share" {
  (held, bays) = (each("front", "back"), ["front", "back"])
  expect not passes_in_pair(bays, [(need("11", ["12"]), held), (need("12", ["11"]), none)])
  expect passes_in_pair(bays, [(need("11", ["12"]), held), (need("12"), none)])
  expect passes_in_pair(bays, [(need("11"), held), (need("12", ["11"]), none)])
}

test "a need in an ordinary space is no excuse for an empty bay beside it" {
  expect not passes_in_pair(["front"], [(need("11"), "back")])
  expect passes_in_pair(["front"], [(need("11"), "front"), (need("12"), none)])
}

test "a need that has no space is caught, if only ordinary vehicles are in its way" {
  expect not passes_in_pair([], [(need("11"), none), (ordinary("12"), "front")])
  expect not passes_in_pair([], [(need("11"), none)])
  expect passes_in_pair([], [(need("11"), "front"), (ordinary("12"), none)])
  expect passes_in_pair([], [(need("11"), none), (need("12"), "front")])

  full: List<(Entry, Name?)> = [
    (need("12", ["11", "13"]), "front"),
    (ordinary("13", ["12"]), "back"),
  ]
  expect not passes_in_pair(["front"], full + [(need("11", ["12"]), none)])
  expect passes_in_pair(["front"], full + [(need("11"), none)])
}

test "a need is owed no space that it doesn't fit" {
  van = Entry { ..need("11"), vehicles: [Vehicle { size: :large }] }
  expect passes_in_pair(["front"], [(van, none), (ordinary("12"), "front")])
}

test "a vehicle that's left out is caught, if it could use an empty space" {
  expect not passes_in_pair([], [(ordinary("11"), none), (ordinary("12"), none)])
  first = (ordinary("11", ["12"]), some(each("front", "back")))
  expect not passes_in_pair([], [first, (ordinary("12", ["11"]), none)])
  expect passes_in_pair([], [first, (ordinary("12"), none)])
}

test "an empty space is only excused on request, and only by an undecided search" {
  (is_undecided, excuses_undecided) = (each(true, false), each(true, false))
  left_out = Placement {
    apartment: "12",
    vehicle: 0,
    left_out: if is_undecided { :undecided } else { :no_room },
  }

  others = with_the_rest([("14", 0, "bay")]).filter(it => it.apartment != "12")
  expect passes(building(), others + [left_out], excuses_undecided)
    == (is_undecided and excuses_undecided)
}

test "a pair without trust both ways is caught" {
  expect passes_with_need_met([("11", 0, "front"), ("11", 1, "back")])
  expect passes_with_need_met([("11", 0, "front"), ("12", 0, "back")])
  expect not passes_with_need_met([("11", 0, "front"), ("13", 0, "back")])
  expect not passes_with_need_met([("13", 0, "front"), ("11", 1, "back")])
}

test "a space that's given twice is caught" {
  expect not passes_with_need_met([("12", 0, "single"), ("13", 0, "single")])
}
