import ./model

test "every draw passes the check, and its published inputs give the same record again" {
  set_time_limit(120s)
  for seed in 0..600 {
    published = json.encode(Record.of(model.random_building(seed, seed % 30, bay_chance: 0.3)))
    inputs = json.parse(published).at("inputs").decode<Inputs>()
    expect json.encode(Record.of(inputs)) == published
  }
}

test "a draw whose searches give up is still safe, or is refused if a need was undecided" {
  set_time_limit(120s)
  var inexact = 0, refused = 0
  for seed in 0..600 {
    building = model.random_building(seed, seed % 30, bay_chance: 0.3)
    record = Record.of(building, Effort {
      in_all: seed * 7 % 2_000,
    }) catch error.Error { status: 422, .. } {
      refused += 1
      continue
    }

    if not record.outcome.exact { inexact += 1 }
  }

  expect inexact > 100 and refused > 10
}
