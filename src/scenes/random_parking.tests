// The whole server against parking_model.tests, over long runs of random steps.
import json
import random
import server/scenarios
import ../garage { Garage, Name }
import ../inputs { Inputs }
import ../occupancy { Basis, Holding, Household, Occupancy, Parked }
import ../parking_model { Ledger }
import ../record
import ./sample
import ./steps {
  Building, accept, add_apartment, answer_in, approve, ballot, decline, hold_draw, move_in,
  moves_shown, record_of, same_ballot, send_move, set_allowance, with_server,
}

const newly_listed = Household {
  allowance: 1,
  approved_need: false,
  has_resident: false,
  vehicles: [],
}

// What a record says, as the model keeps it.
fn start_ledger(edit ledger: Ledger, draw: Int, published: record.Record) {
  Inputs { garage, entries, .. } = published.inputs
  trusts = Map.of(entries, entry => (entry.apartment, entry.trusts))
  ledger.world.basis = Basis { draw, garage, order: published.outcome.order, trusts }
  for apartment in ledger.world.households.keys() {
    ledger.lapse(apartment)
    ledger.world.households[apartment].vehicles = []
  }

  for placed in published.outcome.placements.sorted_by(it => it.vehicle) {
    entry = entries.first_where(it => it.apartment == placed.apartment) else panic("it was entered")
    parked = Parked { size: entry.vehicles[placed.vehicle].size, space: placed.space }
    ledger.world.households[placed.apartment].vehicles.push(parked)
  }
}

// Takes one step at random, in the server and in the model. Returns the answer to a move, or "".
fn take_step(edit rng: random.Rng, edit building: Building, edit ledger: Ledger) -> Text {
  manager = copy building.manager
  names = ledger.world.households.keys()
  name = names[rng.below(names.size)]
  if not ledger.world.households[name].has_resident {
    if rng.chance(0.5) { return "" }
    building.residents[name] = move_in(manager, "at-{name}", name)
    ledger.world.households[name].has_resident = true
  }

  match rng.below(40) {
    0..=15 => {
      parties = parking_model.random_move(edit rng, ledger.world, name)
      answer = answer_in(send_move(building.residents[name], parties))
      expect answer == ledger.propose(name, parties)
      return answer
    }
    16..=29 => {
      asked = ledger.deals.find_last_where(it => it.involves(name) and not it.accepted.has(name))
      number = 1 + (asked else rng.below(ledger.deals.size + 1))
      accepts = rng.chance(0.9)
      resident = building.residents[name]
      answer = answer_in(if accepts { accept(resident, number) } else { decline(resident, number) })
      expect answer == ledger.answer(name, number, accepts)
      return answer
    }
    30..=33 => {
      allowance = 1 + rng.below(3)
      set_allowance(manager, name, allowance)
      ledger.set_allowance(name, allowance)
    }
    34..=36 => {
      approved = rng.chance(0.4)
      approve(manager, name, approved)
      ledger.world.households[name].approved_need = approved
    }
    37 => {
      expect manager.delete("/apartments/{name}/resident?approval=keep").status() == 204
      ledger.world.households[name].has_resident = false
      ledger.lapse(name)
    }
    38 => {
      expect manager.delete("/apartments/{name}").status() == 204
      add_apartment(manager, name)
      ledger.world.households[name] = newly_listed
      ledger.lapse(name)
    }
    else => {
      voters = names.filter(it => ledger.world.households[it].has_resident and rng.chance(0.5))
      published = hold_draw(building, same_ballot(voters.map(it => "{it}"), ballot("B1")))
      draw = manager.get("/draws").int_at("draws.size")
      if not voters.is_empty() { start_ledger(edit ledger, draw, published) }
    }
  }

  ""
}

test "whatever residents and the manager do, parking and the moves agree with the model"
    with scenarios {
  set_time_limit(5m)
  seed = each(0..12)
  with_server(() => {
    var rng = random.new(seed), building = sample.drawn(has_trust: true), answers = Set<Text>()
    var households = Map<Name, Household>()
    for name in building.residents.keys() {
      households[Name.of(name) else panic("it was listed")] = Household {
        ..newly_listed,
        has_resident: true,
        approved_need: name == "11",
      }
    }

    no_basis = Basis { draw: 0, garage: Garage { spaces: [] }, order: [], trusts: Map() }
    var ledger = Ledger { world: Occupancy { basis: no_basis, households } }
    start_ledger(edit ledger, 1, record_of(building.manager))
    for _ in 0..300 {
      answers.add(take_step(edit rng, edit building, edit ledger))
      ledger.serve()

      shown = building.manager.get("/parking")
      expected = ledger.world.households
        .map((apartment, household) => Holding { apartment, vehicles: household.vehicles })
        .filter(holding => not holding.vehicles.is_empty())
      expect json.decode<List<Holding>>(shown.json_at("apartments")) == expected
      expect shown.int_at("draw") == ledger.world.basis.draw

      statuses = List.filled_by(ledger.deals.size, at => "{at + 1}={ledger.deals[at].status}")
      expect moves_shown(building.manager) == statuses.join(" ")
    }

    expect ["done", "pending", "move_over", "over_allowance"].all(answer => answers.has(answer))
  })
}
