// These tests run the real server on a simulated network, disk and clock.
import json
import random
import tasks
import server/access_test { Customer }
import server/request_search
import server/rules
import server/scenarios { Reply, TestClient, anonymous, kill, power_loss, start, wait }
import server/store
import server/verbs { Verbs }
import ./garage { Garage, Name }
import ./inputs { Entry, Inputs }
import ./occupancy { Basis, Holding, Household, Occupancy, Parked }
import ./parking_model { Ledger }
import ./record
import ./state
import ./scenes/sample { as_drawn }
import ./scenes/steps {
  Ballots, Building, accept, add_apartment, answer_in, approve, ballot, can_manage, cars,
  conflict_of, decline, garage_of, hold_draw, invite, log_in, manager_settings, map_garage, move_in,
  moves_shown, open_draw, parking_shown, propose, proposed, record_of, restart_with_manager,
  same_ballot, send_ballots, send_login, send_move, set_allowance, set_up, standings_shown, week,
  with_server,
}

// Earlier releases added a manager and kept the others.
fn add_two_managers() {
  with saved_state.Store = database.open() {
    members.add_admin_from_env("FIRST_NAME", "FIRST_PASSWORD", database, role: manager_role)
    members.add_admin_from_env("SECOND_NAME", "SECOND_PASSWORD", database, role: manager_role)
    database.close()
  }
}

fn main_after_two_managers() -> u8 {
  add_two_managers() catch _ { return 1 }
  main()
}

test "a new manager ends every earlier one, and a start that makes none ends none" with scenarios {
  settings = manager_settings("nova") + [
    "FIRST_NAME=manager",
    "FIRST_PASSWORD=manager password",
    "SECOND_NAME=nova",
    "SECOND_PASSWORD=nova password",
  ]

  scenarios.run(main_after_two_managers, settings: settings, () => {
    earlier = [log_in("manager"), log_in("nova")]
    expect earlier.all(can_manage)
    restart_with_manager("third")
    expect not earlier.any(can_manage) and can_manage(log_in("third"))
    expect send_login("manager").status() == 401 and send_login("nova").status() == 401
  })
}

// Logs in every apartment's resident, including those of an earlier set-up. Each is named after
// their apartment.
fn whole_building(manager: TestClient) -> Building {
  listed = manager.get("/apartments")
  names =
    List.filled_by(listed.int_at("apartments.size"), at => listed.text_at("apartments.{at}.name"))
  Building { manager, residents: Map.of(names, name => (name, log_in(name))) }
}

// The search replays parts of this as other people, in other orders and with other values. It ends
// with every ballot in, since the search would seldom get there by chance, and couldn't close a
// draw.
fn set_up_draws(name: Str) -> Customer {
  manager = log_in("manager")
  earlier = manager.get("/draws").int_at("draws.size")
  if earlier > 0 {
    expect manager.post("/draws/{earlier}/cancel", "").status() == 200
  }

  expect map_garage(manager).status() == 200
  resident = move_in(manager, name, name)
  approve(manager, name)
  add_apartment(manager, "{name}-2")
  _ = invite(manager, "{name}-2")
  expect manager.delete("/apartments/{name}-2/resident").status() == 204
  expect manager.delete("/apartments/{name}-2").status() == 204
  neighbor = move_in(manager, "{name}-3", "{name}-3")

  building = whole_building(manager)
  ballots = same_ballot(building.residents.keys(), ballot("medium:C1 A1"))
  draw = open_draw(manager)
  send_ballots(building, ballots, draw)
  expect manager.post("/draws/{draw}/close", "").status() == 202
  wait(5s)
  sent = resident.get("/draws/{draw}/record").json_at("inputs")
  expect resident.post("/replay", sent).status() == 200

  for apartment, client in building.residents { expect proposed(client, "{apartment}=") == "done" }

  expect proposed(resident, "{name}=-") == "done"
  shared = "{name}=C1 {name}-3=C2"
  expect decline(neighbor, propose(resident, shared).int_at("number")).status() == 200
  expect accept(neighbor, propose(resident, shared).int_at("number")).text_at("status") == "done"
  expect proposed(resident, "{name}=C2 {name}-3=C1") == "pending"

  send_ballots(building, ballots, open_draw(manager))
  Customer { people: [resident, neighbor], staff: [manager] }
}

test "no sequence of requests breaks a rule or causes a panic" (seed: request_search.Seed)
    with scenarios {
  set_time_limit(5m)
  request_search.run(with_server, seed, set_up_draws)
}

// Closes draw 1 as earlier releases did, which kept no parking.
fn publish_without_parking() {
  with saved_state.Store = database.open() {
    database.change(rules.no_caller(), (state, _) => {
      _ = state.draws.update(1, draw => { draw.status = :sealed })
    })

    unsealed = access.unseal(database.state(), 1) else panic("draw 1 is sealed")
    entries = unsealed.ballots.map(((name, sent)) => Entry {
      apartment: Name.of(name) else panic("an apartment is saved under a Name"),
      last_year: database.state().entered_standing(name),
      approved_need: name == "11",
      vehicles: sent.vehicles,
    })

    sent = Inputs { seed: unsealed.seed, garage: database.state().garage(), entries }
    published = record.Record.of(sent).published()
    database.change(rules.no_caller(), (state, _) => {
      state.records.insert(1, published)
      _ = state.draws.update(1, draw => { draw.status = :drawn })
      state.discard_ballots()
    })

    database.close()
  }
}

fn main_after_earlier_release() -> u8 {
  if Env.get("EARLIER_RELEASE") == "yes" {
    publish_without_parking() catch _ { return 1 }
  }

  main()
}

test "parking starts from a record that an earlier release published" with scenarios {
  scenarios.run(main_after_earlier_release, settings: manager_settings(), () => {
    manager = sample.voted().manager
    kill()
    wait(week)
    start(["EARLIER_RELEASE=yes"])
    expect parking_shown(manager) == as_drawn
  })
}

test "a proposal that's refused leaves no trace" with scenarios {
  with_server(() => {
    Building { manager, residents } = sample.drawn()
    expect propose(manager, "13=S2").status() == 403
      and propose(anonymous(), "13=S2").status() == 401
    for move in ["12=large:S1", "", "99=Z9"] {
      expect propose(residents["13"], move).status() == 403
    }

    for (move, field) in [
      ("13=S2 99=", "apartments[1].apartment"),
      ("13=S2 13=", "apartments[1].apartment"),
      ("13=Z9", "apartments[0].vehicles[0].space"),
      ("13=medium:S2", "apartments[0].vehicles[0].space"),
      ("13=S2 15=-,S2", "apartments[1].vehicles[1].space"),
    ] {
      refused = propose(residents["13"], move)
      expect refused.status() == 400 and refused.text_at("field") == field
    }

    expect residents["13"].post("/moves", `{"apartments":[{"apartment":"13"}]}`).status() == 400
    expect conflict_of(propose(residents["13"], "13=-,-,-,-,-,-,-")) == "over_allowance"
    expect conflict_of(propose(residents["13"], "13=S1")) == "taken"
    expect parking_shown(manager) == as_drawn and moves_shown(manager) == ""
    expect propose(residents["14"], "14=S2 13=B1").body
      == `{"number":1,"status":"pending","apartments":[`
        + `{"apartment":"14","vehicles":[{"size":"small","space":"S2"}]},`
        + `{"apartment":"13","vehicles":[{"size":"small","space":"B1"}]}],"accepted":["14"]}`
  })
}

test "two neighbors share a pair once both have accepted that" with scenarios {
  with_server(() => {
    Building { manager, residents } = sample.drawn()
    expect conflict_of(propose(residents["16"], "16=B2")) == "no_trust"
    first = propose(residents["16"], "16=B2 14=B1")
    expect first.int_at("number") == 1 and first.json_at("accepted") == `["16"]`
    expect propose(residents["15"], "15=B2 14=B1").int_at("number") == 2
    expect moves_shown(residents["13"]) == "" and moves_shown(residents["15"]) == "2=pending"
    expect moves_shown(manager) == "1=pending 2=pending"
    expect accept(residents["13"], 1).status() == 404
      and decline(residents["13"], 1).status() == 404

    power_loss()
    start([])
    done = accept(residents["14"], 1)
    expect done.status() == 200 and done.text_at("status") == "done"
    expect done.json_at("accepted") == `["14","16"]`
    expect parking_shown(manager) == "11=A1 12=S1 13=S2 14=B1 15=- 16=B2 | "
    expect moves_shown(residents["13"]) == "1=done" and accept(residents["13"], 1).status() == 404
    expect conflict_of(decline(residents["16"], 1)) == "move_over"

    expect conflict_of(accept(residents["14"], 2)) == "taken"
    expect moves_shown(residents["14"]) == "1=done 2=pending"
    expect manager.get("/moves").json_at("moves.1.accepted") == `["15"]`
    declined = decline(residents["14"], 2)
    expect declined.status() == 200 and declined.text_at("status") == "declined"
    expect conflict_of(accept(residents["14"], 2)) == "move_over"
    expect proposed(residents["14"], "14=medium:B1") == "done"
    expect moves_shown(residents["13"]) == "1=done 3=done"
  })
}

test "three apartments trade places when the last accepts, and the record stays as it was"
    with scenarios {
  with_server(() => {
    Building { manager, residents } = sample.drawn()
    (published, standings) = (manager.get("/draws/1/record").body, standings_shown(manager))
    expect propose(residents["12"], "12=large:S2 13=B1 14=S1").status() == 400
    expect proposed(residents["12"], "12=S2 13=B1 14=S1") == "pending"
    for _ in 0..2 {
      expect accept(residents["13"], 1).json_at("accepted") == `["12","13"]`
      expect parking_shown(manager) == as_drawn
    }

    expect accept(residents["14"], 1).text_at("status") == "done"
    expect parking_shown(manager) == "11=A1 12=S2 13=B1 14=S1 15=- 16=- | B2"
    expect manager.get("/draws/1/record").body == published
      and standings_shown(manager) == standings
  })
}

test "when two moves race for one space, exactly one is done" with scenarios {
  with_server(() => {
    Building { manager, residents } = sample.drawn()
    rivals = ["15", "16"]
    for name in rivals {
      expect proposed(residents["14"], "14=B1 {name}=B2") == "pending"
    }

    replies =
      simulate(only: [], () => tasks.map_index(2, at => accept(residents[rivals[at]], at + 1)))

    winner = replies.find_where(reply => reply.status() == 200) else panic("one of them is first")
    expect conflict_of(replies[1 - winner]) == "taken"
    expect parking_shown(manager).ends_with(["15=B2 16=- | ", "15=- 16=B2 | "][winner])
  })
}

test "whatever fails as a move is accepted, it happens whole, with its serving, or not at all"
    with scenarios {
  set_time_limit(5m)
  with_server(() => {
    Building { manager, residents } = sample.drawn()
    expect proposed(residents["13"], "13=B1 14=B2") == "pending"
    reply = simulate(() => accept(residents["14"], 1))

    seen = (moves_shown(manager), parking_shown(manager))
    is_done = seen == ("1=done", "11=A1 12=S1 13=B1 14=B2 15=S2 16=- | ")
    expect is_done or (seen == ("1=pending", as_drawn) and reply.end is not :status(200))
  })
}

test "a move lapses when a party's account is removed, and a newcomer can't accept it"
    with scenarios {
  with_server(() => {
    Building { manager, residents } = sample.drawn()
    expect proposed(residents["13"], "13=B1 14=S2") == "pending"
    expect accept(manager, 1).status() == 403 and decline(manager, 1).status() == 403
    expect manager.delete("/apartments/14/resident").status() == 204
    expect moves_shown(residents["13"]) == "1=lapsed"
    expect conflict_of(propose(residents["13"], "13=B1 14=S2")) == "no_resident"
    expect conflict_of(propose(residents["13"], "13=S1")) == "taken"
    expect propose(residents["13"], "12=large:S1").status() == 403

    newcomer = move_in(manager, "newcomer", "14")
    expect conflict_of(accept(newcomer, 1)) == "move_over"
    expect conflict_of(decline(newcomer, 1)) == "move_over"
    expect proposed(residents["13"], "13=B1 14=S2") == "pending"
    expect accept(newcomer, 2).text_at("status") == "done"
  })
}

test "a move lapses when a party is served or changes its car, and not when it stays put"
    with scenarios {
  with_server(() => {
    Building { manager, residents } = sample.drawn()
    for name in ["15", "16"] {
      expect proposed(residents[name], "{name}=B2 14=B1") == "pending"
    }

    expect proposed(residents["14"], "14=B1") == "done"
    expect moves_shown(manager) == "1=pending 2=pending 3=done"
    expect manager.delete("/apartments/13").status() == 204
    expect moves_shown(manager) == "1=lapsed 2=pending 3=done"

    // Changing back doesn't revive it.
    for move in ["14=medium:B1", "14=B1"] { expect proposed(residents["14"], move) == "done" }
    expect conflict_of(accept(residents["14"], 2)) == "move_over"
  })
}

test "a draw lapses a move even if it leaves its parties as they were" with scenarios {
  with_server(() => {
    building = sample.drawn()
    Building { manager, residents } = building
    expect proposed(residents["14"], "14=B1 21=B2") == "pending"
    _ = hold_draw(building, [])
    expect moves_shown(manager) == "1=pending"
    _ = hold_draw(building, [("14", ballot("B1"))])
    expect moves_shown(manager) == "1=lapsed" and parking_shown(manager) == "14=B1 | A1 S1 S2 B2"
  })
}

// What a record says, as the model keeps it.
fn start_ledger(edit ledger: Ledger, draw: Int, published: record.Record) {
  Inputs { garage, entries, .. } = published.inputs
  trusts = Map.of(entries, entry => (entry.apartment, entry.trusts))
  ledger.world.basis = Basis { draw, garage, order: published.outcome.order, trusts }
  for apartment in ledger.world.households.keys() {
    ledger.lapse(apartment)
    ledger.world.households[apartment].vehicles = []
  }

  for placed in published.outcome.placements.sorted_by(it => it.vehicle) {
    entry = entries.first_where(it => it.apartment == placed.apartment) else panic("it was entered")
    parked = Parked { size: entry.vehicles[placed.vehicle].size, space: placed.space }
    ledger.world.households[placed.apartment].vehicles.push(parked)
  }
}

// Takes one step at random, in the server and in the model. Returns the answer to a move, or "".
fn take_step(edit rng: random.Rng, edit building: Building, edit ledger: Ledger) -> Text {
  manager = copy building.manager
  names = ledger.world.households.keys()
  name = names[rng.below(names.size)]
  if not ledger.world.households[name].has_resident {
    if rng.chance(0.5) { return "" }
    building.residents[name] = move_in(manager, "at-{name}", name)
    ledger.world.households[name].has_resident = true
  }

  match rng.below(40) {
    0..=15 => {
      parties = parking_model.random_move(edit rng, ledger.world, name)
      answer = answer_in(send_move(building.residents[name], parties))
      expect answer == ledger.propose(name, parties)
      return answer
    }
    16..=29 => {
      asked = ledger.deals.find_last_where(it => it.involves(name) and not it.accepted.has(name))
      number = 1 + (asked else rng.below(ledger.deals.size + 1))
      accepts = rng.chance(0.9)
      resident = building.residents[name]
      answer = answer_in(if accepts { accept(resident, number) } else { decline(resident, number) })
      expect answer == ledger.answer(name, number, accepts)
      return answer
    }
    30..=33 => {
      allowance = 1 + rng.below(3)
      set_allowance(manager, name, allowance)
      ledger.set_allowance(name, allowance)
    }
    34..=36 => {
      approved = rng.chance(0.4)
      approve(manager, name, approved)
      ledger.world.households[name].approved_need = approved
    }
    37 => {
      expect manager.delete("/apartments/{name}/resident?approval=keep").status() == 204
      ledger.world.households[name].has_resident = false
      ledger.lapse(name)
    }
    38 => {
      expect manager.delete("/apartments/{name}").status() == 204
      add_apartment(manager, name)
      ledger.world.households[name] = newly_listed
      ledger.lapse(name)
    }
    else => {
      voters = names.filter(it => ledger.world.households[it].has_resident and rng.chance(0.5))
      published = hold_draw(building, same_ballot(voters.map(it => "{it}"), ballot("B1")))
      draw = manager.get("/draws").int_at("draws.size")
      if not voters.is_empty() { start_ledger(edit ledger, draw, published) }
    }
  }

  ""
}

const newly_listed = Household {
  allowance: 1,
  approved_need: false,
  has_resident: false,
  vehicles: [],
}

test "whatever residents and the manager do, parking and the moves agree with the model"
    with scenarios {
  set_time_limit(5m)
  seed = each(0..12)
  with_server(() => {
    var rng = random.new(seed), building = sample.drawn(has_trust: true), answers = Set<Text>()
    var households = Map<Name, Household>()
    for name in building.residents.keys() {
      households[Name.of(name) else panic("it was listed")] = Household {
        ..newly_listed,
        has_resident: true,
        approved_need: name == "11",
      }
    }

    no_basis = Basis { draw: 0, garage: Garage { spaces: [] }, order: [], trusts: Map() }
    var ledger = Ledger { world: Occupancy { basis: no_basis, households } }
    start_ledger(edit ledger, 1, record_of(building.manager))
    for _ in 0..300 {
      answers.add(take_step(edit rng, edit building, edit ledger))
      ledger.serve()

      shown = building.manager.get("/parking")
      expected = ledger.world.households
        .map((apartment, household) => Holding { apartment, vehicles: household.vehicles })
        .filter(holding => not holding.vehicles.is_empty())
      expect json.decode<List<Holding>>(shown.json_at("apartments")) == expected
      expect shown.int_at("draw") == ledger.world.basis.draw

      statuses = List.filled_by(ledger.deals.size, at => "{at + 1}={ledger.deals[at].status}")
      expect moves_shown(building.manager) == statuses.join(" ")
    }

    expect ["done", "pending", "move_over", "over_allowance"].all(answer => answers.has(answer))
  })
}

// Lowers an allowance to 1 as earlier releases did, which dropped nothing.
fn lower_without_dropping(
  manager: http.Staff<Text>,
  request: http.Request,
  name: Name,
) -> http.Response {
  database.write(request, manager, (state, _) => {
    _ = state.apartments.update(name, apartment => { apartment.allowance = 1 })
    http.empty(204)
  })
}

fn serve_earlier_allowances() {
  with saved_state.Store = database.open() {
    http.serve(
      "127.0.0.1",
      8090,
      http.Config { staff_role: manager_role },
      sign_in,
      http.coded_errors,
      router => router.write("PUT /apartments/:name", lower_without_dropping),
      store: database.upkeep(),
    )
  }
}

fn main_or_earlier_allowances() -> u8 {
  if Env.get("EARLIER_RELEASE") != "yes" { return main() }
  serve_earlier_allowances() catch _ { return 1 }
  0
}

// Runs a scene on data in which these apartments have two waiting cars and an allowance of 1, and
// nobody else waits.
fn with_extra_cars(names: List<Text>, scene: fn(TestClient)) {
  scenarios.run(main_or_earlier_allowances, settings: manager_settings(), () => {
    Building { manager, residents } = sample.drawn()
    expect proposed(residents["16"], "16=") == "done"
    for name in names {
      set_allowance(manager, name, 2)
      expect proposed(residents[name], "{name}=-,-") == "done"
    }

    kill()
    start(["EARLIER_RELEASE=yes"])
    for name in names { set_allowance(manager, name, 1) }
    kill()
    start(["EARLIER_RELEASE=no"])
    expect proposed(residents["13"], "13=") == "done"
    scene(manager)
  })
}

const left_out_of_line = "11=A1 12=S1 14=B1 15=-,- | S2 B2"
const put_right = "11=A1 12=S1 14=B1 15=S2 | B2"

test "sending the same allowance puts older data right, and nothing else does" with scenarios {
  with_extra_cars(["15"], manager => {
    kill()
    start([])
    expect parking_shown(manager) == left_out_of_line
    for body in [`{}`, `{"allowance":null}`] {
      expect manager.put("/apartments/15", body).status() == 204
      expect parking_shown(manager) == left_out_of_line
    }

    set_allowance(manager, "15", 1)
    expect parking_shown(manager) == put_right
  })
}

test "a neighbor's allowance drops no car, even of an apartment that's over its own"
    with scenarios {
  with_extra_cars(["15", "16"], manager => {
    set_allowance(manager, "16", 1)
    expect parking_shown(manager) == "11=A1 12=S1 14=B1 15=-,- 16=S2 | B2"
  })
}

test "whatever fails as an allowance is set, the car is dropped and the rest served, or neither"
    with scenarios {
  set_time_limit(5m)
  with_extra_cars(["15"], manager => {
    reply = simulate(() => manager.put("/apartments/15", `{"allowance":1}`))
    seen = parking_shown(manager)
    expect seen == put_right or (seen == left_out_of_line and reply.end is not :status(204))
  })
}

fn two_neighbors() -> Ballots { [("12", ballot("S1")), ("13", ballot("S2"))] }

fn drawn_neighbors() -> Building {
  building = set_up(garage_of("S1 S2"), "12 13")
  _ = hold_draw(building, two_neighbors())
  building
}

const swap_move = "12=S2 13=S1"

fn is_over_limit(reply: Reply) -> Bool {
  reply.status() == 429 and reply.text_at("error") == "too_many_moves"
}

test "an apartment proposes 100 moves, and then only answers until parking starts afresh"
    with scenarios {
  with_server(() => {
    building = drawn_neighbors()
    Building { manager, residents } = copy building
    expect conflict_of(propose(residents["13"], "13=S1")) == "taken"
    for _ in 0..100 { expect proposed(residents["13"], "13=S2") == "done" }

    kill()
    start([])
    expect is_over_limit(propose(residents["13"], each("13=S2", "13=")))
    expect conflict_of(propose(residents["13"], "13=S1")) == "taken"
    expect parking_shown(manager) == "12=S1 13=S2 | "
    expect propose(residents["12"], swap_move).int_at("number") == 101
    expect accept(residents["13"], 101).text_at("status") == "done"

    // None of these starts parking afresh, or removes 13's account.
    _ = hold_draw(building, [])
    set_allowance(manager, "13", 2)
    expect is_over_limit(propose(residents["13"], "13=S1"))

    _ = hold_draw(building, two_neighbors())
    expect propose(residents["13"], "13=S2").int_at("number") == 102
  })
}

test "of 500 proposals on 16 connections 100 are taken, and a new resident begins again"
    with scenarios {
  set_time_limit(5m)
  with_server(() => {
    Building { manager, residents } = drawn_neighbors()
    replies = tasks
      .map_index(16, connection => {
        List.filled_by((500 - connection).ceil_div(16), _ => propose(residents["13"], swap_move))
      })
      .flat_map(it => it)

    expect replies.count(reply => reply.status() == 201) == 100
    expect replies.count(reply => is_over_limit(reply)) == 400
    expect residents["12"].get("/moves").int_at("moves.size") == 100
    expect decline(residents["12"], 1).status() == 200
    expect decline(residents["13"], 2).status() == 200
    expect is_over_limit(propose(residents["13"], swap_move))

    expect manager.delete("/apartments/13/resident").status() == 204
    expect propose(move_in(manager, "newcomer", "13"), swap_move).int_at("number") == 101
  })
}

// Some of State's tables. Any change to State itself would serve whoever can be.
type Unserved {
  apartments: store.Table<Text, state.Apartment> = store.Table(),
  bases: store.Table<Text, Basis> = store.Table(),
  vehicles: store.Table<Text, List<Parked>> = store.Table(),
}

Unserved is store.Tables

Unserved is saved_state.Stored {
  keeps_members = true
  keeps_jobs = true
  fn rules(_before: Unserved, _after: Unserved, edit _tx: saved_state.Tx) {}
}

// Saves what earlier releases could: approved 12 is over its allowance, and waits while A1 is
// spare.
fn save_unserved_need() {
  earlier = saved_state.Database<Unserved>.new()
  with saved_state.Store = earlier.open() {
    earlier.change(rules.no_caller(), (tables, _) => {
      garage = garage_of("S1 S2 A1")
      tables.bases.put("garage", Basis { draw: 1, garage, order: [], trusts: Map() })
      tables.apartments.put("12", state.Apartment { allowance: 1, approved_need: true })
      tables.vehicles.put("12", cars("-,S2,-"))
    })

    earlier.close()
  }
}

fn main_after_unserved_need() -> u8 {
  save_unserved_need() catch _ { return 1 }
  main()
}

test "a need that an earlier release left waiting gets its bay at the start" with scenarios {
  scenarios.run(main_after_unserved_need, settings: manager_settings(), () => {
    expect parking_shown(log_in("manager")) == "12=A1,S2,- | S1"
  })
}
