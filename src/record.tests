import ./garage { CarSize, Garage, Space }
import ./inputs { Entry, Vehicle }
import ./model
import ./tableau

test "every draw passes the check, and its published inputs give the same record again" {
  set_time_limit(120s)
  for seed in 0..600 {
    published = json.encode(Record.of(model.random_building(seed, seed % 30, bay_chance: 0.3)))
    inputs = json.parse(published).at("inputs").decode<Inputs>()
    expect json.encode(Record.of(inputs)) == published
  }
}

test "a draw whose searches give up is still safe, or is refused if a need was undecided" {
  set_time_limit(120s)
  var inexact = 0, refused = 0
  for seed in 0..600 {
    building = model.random_building(seed, seed % 30, bay_chance: 0.3)
    record = Record.of(building, Effort {
      in_all: seed * 7 % 2_000,
    }) catch error.Error { status: 422, .. } {
      refused += 1
      continue
    }

    if not record.outcome.exact { inexact += 1 }
  }

  expect inexact > 100 and refused > 10
}

// There's no bay. 11 is first promised the large space, so finding room for 12 takes a search.
test "wherever the search runs out, a need never loses its only space to an ordinary vehicle" {
  (small, large) = (Vehicle { size: :small, choices: ["S"] }, Vehicle { size: :large })
  spaces = [Space { name: "L", size: :large }, Space { name: "S", size: :small }]
  entries = [
    Entry { apartment: "11", last_year: :no_space, approved_need: true, vehicles: [small] },
    Entry { apartment: "12", approved_need: true, vehicles: [large] },
    Entry { apartment: "13", vehicles: [small] },
  ]

  var published = 0
  for in_all in 0..200 {
    building = Inputs { seed: "", garage: Garage { spaces }, entries }
    record = Record.of(building, Effort { in_all }) catch error.Error { status: 422, .. } {
      continue
    }

    expect record.outcome.placements.map(it => it.space else "none") == ["S", "L", "none"]
    published += 1
  }

  expect 100 < published < 200
}

// A hash of many records, about half of them from searches that ran out.
fn fingerprint(version: Version) -> Text {
  var records = ""
  for seed in 0..120 {
    building = if seed % 2 == 0 {
      model.random_building(seed, 40, bay_chance: 0.1)
    } else {
      model.random_tower(seed, apartments: 24, percent_paired: 80)
    }

    effort = Effort { per_question: 1_000 * seed, in_all: 12_000 * seed }
    record = Record.of(building, effort, version) catch error.Error { status: 422, .. } { continue }
    records.add(record.published().body)
  }

  order.commitment(records)
}

// If this fails, records that are already published no longer replay. Don't change the hash.
test "the same inputs give the same record as they did in earlier releases" {
  set_time_limit(120s)

  // These small draws reach none of the real limits, though a large one may.
  expect Effort {} == Effort { per_question: 200_000_000, in_all: 10_000_000_000 }
  expect tableau.Budget { work_left: 0 }.max_terms == 2_000_000

  expect fingerprint(1) == "a0a71d1c45af381573b0e0358ada2d16eb500b032bb357c38d37824eaa52182f"
  expect fingerprint(2) == "49a23f551a01c2996679342bfa2fca2d36458378296b7579348268bfff10c676"
  expect fingerprint(3) == "25158cbe753cb20a3603180c1e52d4d8b4698e73511fed4760e0ab4006f4f82f"
}
