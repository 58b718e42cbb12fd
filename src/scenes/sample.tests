// The building that most scenes about parking start from. It has more cars than it can place.
import ./steps {
  Building, approve, ballot, garage_of, open_draw, put_in_order, record_of, send_ballots,
  set_allowance, set_up, skip_to_deadline,
}

// Opens draw 1, and sends every ballot but 21's. The order is 11 to 16, and 11 is approved.
// `has_trust` has 12 and 14 name each other.
pub fn voted(has_trust: Bool = false, cars_at_15: Int = 1) -> Building {
  garage = garage_of("A1 S1 small:S2 medium:B1 medium:B2", pairs: "B1+B2")
  building = set_up(garage, "11 12 13 14 15 16 21")
  approve(building.manager, "11")
  set_allowance(building.manager, "15", cars_at_15)
  put_in_order(building)
  expect open_draw(building.manager) == 1
  send_ballots(building, [
    ("11", ballot("A1")),
    ("12", ballot("large:S1", trusts: if has_trust { "14" } else { "" })),
    ("13", ballot("S2")),
    ("14", ballot("B1", trusts: if has_trust { "12" } else { "" })),
    ("15", ballot(List.filled(cars_at_15, "small:").join(","))),
    ("16", ballot("")),
  ])

  building
}

pub fn drawn(has_trust: Bool = false) -> Building {
  building = voted(has_trust)
  skip_to_deadline(building.manager)
  _ = record_of(building.manager)
  building
}

// The parking that draw 1 leaves, with or without trust.
pub const as_drawn = "11=A1 12=S1 13=S2 14=B1 15=- 16=- | B2"
