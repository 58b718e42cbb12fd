import random
import ./garage { Garage }
import ./occupancy { Basis, Household }
import ./parking_model

fn verdict(before: Occupancy, parties: [Holding]) -> Text {
  check(before, parties) catch e { return "{e.code}" }
  "ok"
}

test "a move gets the same answer as in the model" {
  set_time_limit(120s)
  var rng = random.new(1), answers = Map<Text, Int>()
  for _ in 0..20_000 {
    before = parking_model.random_occupancy(edit rng)
    proposer = rng.choice(before.households.keys()) else panic("there's always an apartment")
    parties = parking_model.random_move(edit rng, before, proposer)
    answer = verdict(before, parties)
    expect answer == parking_model.verdict(before, parties)
    answers.increment(answer)
  }

  expect answers.size == 7 and answers.all((_, times) => times > 200)
}

test "a move has up to ten parties" {
  parties = List.filled_by(11, at => Holding { apartment: "{at}", vehicles: [] })
  household = Household { allowance: 1, approved_need: false, has_resident: true, vehicles: [] }
  before = Occupancy {
    basis: Basis { draw: 1, garage: Garage { spaces: [] }, order: [], trusts: Map() },
    households: Map.of(parties, party => (party.apartment, household)),
  }

  expect verdict(before, parties[..10]) == "ok" and verdict(before, parties) == "invalid"
}
