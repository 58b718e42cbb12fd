import error
import ./garage { Space }

fn entry(apartment: Name, size: CarSize, choices: Choices) -> Entry {
  Entry { apartment, vehicles: [Vehicle { size, choices }] }
}

// Returns the field that these entries are refused for.
fn fault(entries: List<Entry>) -> Text? {
  spaces = [Space { name: "S", size: :small }, Space { name: "L", size: :large }]
  inputs = Inputs { seed: "", garage: Garage { spaces }, entries }
  inputs.check() catch e { return error.field_of(e) }
  none
}

test "a vehicle ranks spaces that exist and that it fits, once each" {
  expect fault([entry("11", :small, ["L", "S"]), entry("12", :large, [])]) is none
  expect fault([entry("11", :small, ["X"])]) == "entries[0].vehicles[0].choices[0]"
  expect fault([entry("11", :medium, ["L", "S"])]) == "entries[0].vehicles[0].choices[1]"
  expect fault([entry("11", :small, ["L", "L"])]) == "entries[0].vehicles[0].choices[1]"
}

test "an apartment is entered once" {
  expect fault([entry("11", :small, []), entry("11", :large, [])]) == "entries[1].apartment"
}

test "a draw has at most 2,000 vehicles" {
  expect fault(List.filled_by(2_000, number => entry("{number}", :small, []))) is none
  expect fault(List.filled_by(2_001, number => entry("{number}", :small, []))) == "entries"
}
