// Returns the field that the map is refused for.
fn fault(spaces: [Str], pairs: [(Str, Str)]) -> Text? {
  garage = Garage {
    spaces: spaces.map(name => Space { name, size: :medium }),
    pairs: pairs.map(((front, back)) => Pair { front, back }),
  }

  garage.check() catch e { return error.field_of(e) }
  none
}

test "a map's names are distinct, and its pairs are of two spaces that are in no other" {
  expect fault(["A", "B", "C", "D"], [("A", "B"), ("D", "C")]) is none
  expect fault(["A", "B", "A"], []) == "spaces[2].name"
  expect fault(["A"], [("A", "B")]) == "pairs[0]"
  expect fault(["A"], [("A", "A")]) == "pairs[0]"
  expect fault(["A", "B", "C"], [("A", "B"), ("B", "C")]) == "pairs[1]"
}

test "a garage has at most 1,000 spaces" {
  names = List.filled_by(1_001, number => "S{number}")
  expect fault(names.first_items(1_000).map(name => name[..]), []) is none
  expect fault(names.map(name => name[..]), []) == "spaces"
}
