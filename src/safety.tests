import ./garage { Pair }
import ./inputs { Vehicle }

// 11 and 12 named each other, 13 named 11 in vain, and 14 has an approved need.
fn building() -> Inputs {
  small = Vehicle { size: :small }
  spaces = [
    Space { name: "bay", size: :medium, accessible: true },
    Space { name: "front", size: :large },
    Space { name: "back", size: :small },
    Space { name: "single", size: :medium },
  ]

  entries = [
    Entry { apartment: "11", vehicles: [Vehicle { size: :large }, small], trusts: ["12"] },
    Entry { apartment: "12", vehicles: [small], trusts: ["11"] },
    Entry { apartment: "13", vehicles: [small], trusts: ["11"] },
    Entry { apartment: "14", vehicles: [small, small], approved_need: true },
  ]

  pairs = [Pair { front: "front", back: "back" }]
  Inputs { seed: "", garage: Garage { spaces, pairs }, entries }
}

fn placed(given: [(Name, Size, Name)]) -> List<Placement> {
  given.map(((apartment, vehicle, space)) => Placement { apartment, vehicle, space })
}

fn passes_with_need_met(given: [(Name, Size, Name)]) -> Bool {
  passes(building(), placed(given) + placed([("14", 0, "bay")]))
}

test "a vehicle that doesn't fit is caught, as is one or a space that doesn't exist" {
  expect passes_with_need_met([("11", 0, "front"), ("12", 0, "single")])
  expect not passes_with_need_met([("11", 0, "single")])
  expect not passes_with_need_met([("12", 1, "single")])
  expect not passes_with_need_met([("12", 0, "roof")])
}

test "a need that's passed over is caught" {
  expect not passes(building(), [])
  expect not passes(building(), placed([("14", 0, "single"), ("12", 0, "bay")]))
  expect not passes(building(), placed([("14", 0, "single"), ("14", 1, "bay")]))
}

test "a pair without trust both ways is caught" {
  expect passes_with_need_met([("11", 0, "front"), ("11", 1, "back")])
  expect passes_with_need_met([("11", 0, "front"), ("12", 0, "back")])
  expect not passes_with_need_met([("11", 0, "front"), ("13", 0, "back")])
  expect not passes_with_need_met([("13", 0, "front"), ("11", 1, "back")])
}

test "a space that's given twice is caught" {
  expect not passes_with_need_met([("12", 0, "single"), ("13", 0, "single")])
}
