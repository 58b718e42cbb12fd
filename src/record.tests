import ./model

test "every draw passes the check, and its published inputs give the same record again" {
  set_time_limit(120s)
  for seed in 0..600 {
    published = json.encode(Record.of(model.random_building(seed, seed % 30, bay_chance: 0.3)))
    inputs = json.parse(published).at("inputs").decode<Inputs>()
    expect json.encode(Record.of(inputs)) == published
  }
}
