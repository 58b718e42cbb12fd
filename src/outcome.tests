fn placed(misses: Size, is_ranked: Bool = true, reason: Refusal = :taken) -> Placement {
  Placement {
    apartment: "11",
    vehicle: 0,
    space: "A",
    choice: if is_ranked { misses + 1 } else { none },
    missed: List.filled(misses, Miss { space: "B", reason }),
  }
}

fn standing_after(placements: List<Placement>) -> Standing? {
  Outcome { order: ["11"], placements, spare_spaces: [], exact: true }.standings().get("11")
}

test "a standing says how far down its ranking an apartment fell" {
  expect standing_after([placed(0)]) == :first_choice
  expect standing_after([placed(1)]) == :top_five and standing_after([placed(4)]) == :top_five
  expect standing_after([placed(5)]) == :lower_choice
  expect standing_after([placed(1, is_ranked: false)]) == :leftover
}

test "the worst placed vehicle counts" {
  left_out = Placement { apartment: "11", vehicle: 1 }
  expect standing_after([placed(5), placed(0)]) == :lower_choice
  expect standing_after([placed(0), left_out]) == :vehicle_left_out
  expect standing_after([left_out]) == :no_space
}

test "ranking nothing, or spaces that were never possible, earns no favor" {
  expect standing_after([placed(0, is_ranked: false)]) == :first_choice
  expect standing_after([placed(9, reason: :not_accessible)]) == :first_choice
}

test "missing a space that the apartment got for another vehicle earns no favor, for any reason" {
  other = Placement { apartment: "11", vehicle: 1, space: "B" }
  missing = placed(1, is_ranked: each(true, false), reason: each(Refusal.all))
  expect standing_after([missing, other]) == :first_choice
  expect standing_after([placed(1), Placement { ..other, apartment: "12" }]) == :top_five
}
