import ./garage { CarSize, Pair, Space }
import ./model

fn space(name: Name, size: CarSize = :medium) -> Space { Space { name, size } }
fn bay(name: Name) -> Space { Space { name, size: :medium, accessible: true } }
fn car(choices: List<Name>, size: CarSize = :medium) -> Vehicle { Vehicle { size, choices } }

// Runs a draw in which the apartments go in the order given. Each space whose name ends in "f" is
// in front of the one that ends in "b".
fn drawn(spaces: List<Space>, take entries: List<Entry>) -> Outcome {
  for at, edit entry in entries { entry.last_year = inputs.Standing.all[5 - at] }
  pairs = spaces.filter_map(it => Pair { front: it.name, back: "{try it.name.strip_suffix("f")}b" })
  run(Inputs { seed: "seed", garage: Garage { spaces, pairs }, entries })
}

fn Outcome.summary(self) -> Text {
  @placements.map(it => "{it.apartment}={it.space else "none"}").join(" ")
}

test "the earlier apartment gets a space that two want, and the record says so" {
  result = drawn(
    [space("A"), space("B"), space("C")],
    [
      Entry { apartment: "11", vehicles: [car(["B", "A"])] },
      Entry { apartment: "12", vehicles: [car(["B", "C"])] },
    ],
  )

  expect result.summary() == "11=B 12=C" and result.spare_spaces == ["A"] and result.exact
  expect result.placements[1].missed == [Miss { space: "B", reason: :taken }]
  expect result.placements[1].choice == 2
}

test "a first choice is passed over if it would leave a later vehicle out" {
  result = drawn(
    [space("L", :large), space("M")],
    [
      Entry { apartment: "11", vehicles: [car(["L", "M"])] },
      Entry { apartment: "12", vehicles: [car([], :large)] },
    ],
  )

  expect result.summary() == "11=M 12=L"
  expect result.placements[0].missed == [Miss { space: "L", reason: :no_room }]
}

test "a pair is shared only by two who named each other" {
  is_mutual = each(true, false)
  result = drawn(
    [space("1f"), space("1b")],
    [
      Entry { apartment: "11", vehicles: [car(["1f"])], trusts: ["12"] },
      Entry {
        apartment: "12",
        vehicles: [car(["1b"])],
        trusts: if is_mutual { ["11"] } else { [] },
      },
    ],
  )

  expect result.summary() == if is_mutual { "11=1f 12=1b" } else { "11=1f 12=none" }
  expect result.placements[1].left_out == if is_mutual { none } else { :no_room }
}

test "one apartment takes a whole pair, so that its neighbor has the single" {
  result = drawn(
    [space("S"), space("1f"), space("1b")],
    [
      Entry { apartment: "11", vehicles: [car(["S", "1b"]), car(["S", "1f"])] },
      Entry { apartment: "12", vehicles: [car(["1f"])] },
    ],
  )

  expect result.summary() == "11=1b 11=1f 12=S"
}

test "an approved need has the bay, even from last in the order" {
  result = drawn(
    [bay("A"), space("B")],
    [
      Entry { apartment: "11", vehicles: [car(["A"])] },
      Entry { apartment: "12", vehicles: [car(["B"])], approved_need: true },
    ],
  )

  expect result.summary() == "12=A 11=B"
  expect result.placements[0].missed == [Miss { space: "B", reason: :not_accessible }]
}

test "an approved need that no bay is left for still comes before the others" {
  result = drawn(
    [bay("A"), space("B")],
    [
      Entry { apartment: "11", vehicles: [car(["B"])] },
      Entry { apartment: "12", vehicles: [car([])], approved_need: true },
      Entry { apartment: "13", vehicles: [car([])], approved_need: true },
    ],
  )

  expect result.summary() == "12=A 13=B 11=none" and result.placements[1].no_bay == :no_room
}

test "nobody's second vehicle costs a neighbor their first" {
  result = drawn(
    [space("A"), space("B")],
    [
      Entry { apartment: "11", vehicles: [car(["A"]), car(["B"])] },
      Entry { apartment: "12", vehicles: [car([])] },
    ],
  )

  expect result.summary() == "11=A 11=none 12=B"
}

test "a leftover is never a space that someone later asked for" {
  result = drawn(
    [space("A"), space("B")],
    [
      Entry { apartment: "11", vehicles: [car([])] },
      Entry { apartment: "12", vehicles: [car(["A"])] },
    ],
  )

  expect result.summary() == "11=B 12=A" and result.placements[0].choice is none
}

test "a draw may have no entries, or no spaces" {
  expect drawn([space("A")], []).spare_spaces == ["A"]
  expect drawn([], [Entry { apartment: "11", vehicles: [car([])] }]).summary() == "11=none"
}

// Runs a draw, and compares the whole outcome with the model's: the order, the spaces, the reason
// for each miss, and the standings that follow.
fn run_against_model(building: Inputs) -> Outcome {
  building.check()
  result = run(building)
  expect result == model.outcome_of(building)
  expect result.standings() == model.standings(building, result.placements)
  result
}

test "gives the same outcome as a draw that tries every arrangement" {
  set_time_limit(120s)
  var reasons = Set<allocation.Refusal>()
  for seed in 0..1_500 {
    result = run_against_model(model.random_building(seed, 2 + seed % 7, bay_chance: 0.2))
    for placement in result.placements { reasons.extend(placement.missed.map(it => it.reason)) }
  }

  expect reasons == Set.of([:not_accessible, :taken, :no_trust, :no_room])
}

test "gives the model's outcome in garages of 9 to 24 spaces" {
  set_time_limit(5m)
  for seed in 0..240 {
    _ = run_against_model(model.random_building(seed, 9 + seed % 16, bay_chance: 0.1))
  }
}

test "gives the model's outcome in towers of 2 to 5 floors" {
  set_time_limit(5m)
  var standings = Set<inputs.Standing>()
  for seed in 0..60 {
    tower = model.random_tower(seed, apartments: 8 + seed % 4 * 4, percent_paired: 80)
    standings.extend(run_against_model(tower).standings().values())
  }

  expect standings == Set.of(inputs.Standing.all)
}

test "no search is undecided in a crowded garage of 150 spaces" {
  set_time_limit(120s)
  expect run(model.random_building(each(0..5), 150, bay_chance: 0.03)).exact
}

test "no search is undecided in an ordinary tower" {
  set_time_limit(5m)
  (apartments, percent_paired) = each((80, 80), (120, 70))
  expect run(model.random_tower(each(0..20), apartments, percent_paired)).exact
}

// Version 1 poses the question of room differently, so it checks the others at sizes that the model
// can't reach.
test "all versions give the same outcome in a tower, if the first can finish" {
  set_time_limit(5m)
  var compared = 0
  for seed in 0..20 {
    tower = model.random_tower(seed, apartments: 60, percent_paired: 70)
    first = run(tower, Effort { per_question: 1_000_000 }, version: 1)
    if not first.exact { continue }

    expect run(tower, version: 2) == first and run(tower) == first
    compared += 1
  }

  expect compared >= 10
}

// The same building, in which every apartment has copied its first vehicle until it has `count`.
fn with_vehicles_each(take building: Inputs, count: Int) -> Inputs {
  for edit entry in building.entries {
    entry.vehicles = List.filled_by(count, at => entry.vehicles.get(at) else entry.vehicles[0])
  }

  building
}

test "nobody loses a choice to the search for room in a garage that's already full" {
  tower = with_vehicles_each(model.random_tower(1, apartments: 24, percent_paired: 80), 6)
  result = run(tower, Effort { in_all: 1_000_000 })
  expect result.spare_spaces.is_empty()
  expect result.placements.count(it => it.missed.any(miss => miss.reason == :undecided)) == 0
}

fn Outcome.parked(self) -> List<Placement> { @placements.filter(it => it.space is not none) }

// Fourth and later vehicles are the last to be promised room, so they can't take anyone's space.
test "however little effort there is, more vehicles for a full garage change nothing for the rest" {
  set_time_limit(120s)
  var compared = 0
  for seed in 0..200 {
    building = if seed % 2 == 0 {
      model.random_building(seed, 10 + seed % 23, bay_chance: 0.1)
    } else {
      model.random_tower(seed, apartments: 8 + seed % 13, percent_paired: 80)
    }

    effort = Effort { in_all: 10_000 << (seed % 7) }
    full = run(with_vehicles_each(building, 3), effort)
    if not full.exact or not full.spare_spaces.is_empty() { continue }

    crowded = run(with_vehicles_each(building, 6), effort)
    expect crowded.exact and crowded.parked() == full.parked()
    compared += 1
  }

  expect compared >= 50
}

test "the order in which ballots arrive makes no difference" {
  building = model.random_building(each(0..5), 30, bay_chance: 0.1)
  expect run(Inputs { ..building, entries: building.entries.reversed() }) == run(building)
}
