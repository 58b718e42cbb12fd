// These tests run the real server on a simulated network, disk and clock.
import server/access_test { Customer }
import server/request_search
import server/rules
import server/scenarios { TestClient, kill, start, wait }
import server/store
import server/verbs { Verbs }
import ./garage { Name }
import ./inputs { Entry, Inputs }
import ./occupancy { Basis, Parked }
import ./record
import ./state
import ./scenes/sample { as_drawn }
import ./scenes/steps {
  Building, accept, add_apartment, approve, ballot, can_manage, cars, decline, garage_of, invite,
  log_in, manager_settings, map_garage, move_in, open_draw, parking_shown, propose, proposed,
  restart_with_manager, same_ballot, send_ballots, send_login, set_allowance, week, with_server,
}

// Earlier releases added a manager and kept the others.
fn add_two_managers() {
  with saved_state.Store = database.open() {
    members.add_admin_from_env("FIRST_NAME", "FIRST_PASSWORD", database, role: manager_role)
    members.add_admin_from_env("SECOND_NAME", "SECOND_PASSWORD", database, role: manager_role)
    database.close()
  }
}

fn main_after_two_managers() -> u8 {
  add_two_managers() catch _ { return 1 }
  main()
}

test "a new manager ends every earlier one, and a start that makes none ends none" with scenarios {
  settings = manager_settings("nova") + [
    "FIRST_NAME=manager",
    "FIRST_PASSWORD=manager password",
    "SECOND_NAME=nova",
    "SECOND_PASSWORD=nova password",
  ]

  scenarios.run(main_after_two_managers, settings: settings, () => {
    earlier = [log_in("manager"), log_in("nova")]
    expect earlier.all(can_manage)
    restart_with_manager("third")
    expect not earlier.any(can_manage) and can_manage(log_in("third"))
    expect send_login("manager").status() == 401 and send_login("nova").status() == 401
  })
}

// Logs in every apartment's resident, including those of an earlier set-up. Each is named after
// their apartment.
fn whole_building(manager: TestClient) -> Building {
  listed = manager.get("/apartments")
  names =
    List.filled_by(listed.int_at("apartments.size"), at => listed.text_at("apartments.{at}.name"))
  Building { manager, residents: Map.of(names, name => (name, log_in(name))) }
}

// The search replays parts of this as other people, in other orders and with other values. It ends
// with every ballot in, since the search would seldom get there by chance, and couldn't close a
// draw.
fn set_up_draws(name: Str) -> Customer {
  manager = log_in("manager")
  earlier = manager.get("/draws").int_at("draws.size")
  if earlier > 0 {
    expect manager.post("/draws/{earlier}/cancel", "").status() == 200
  }

  expect map_garage(manager).status() == 200
  resident = move_in(manager, name, name)
  approve(manager, name)
  add_apartment(manager, "{name}-2")
  _ = invite(manager, "{name}-2")
  expect manager.delete("/apartments/{name}-2/resident").status() == 204
  expect manager.delete("/apartments/{name}-2").status() == 204
  neighbor = move_in(manager, "{name}-3", "{name}-3")

  building = whole_building(manager)
  ballots = same_ballot(building.residents.keys(), ballot("medium:C1 A1"))
  draw = open_draw(manager)
  send_ballots(building, ballots, draw)
  expect manager.post("/draws/{draw}/close", "").status() == 202
  wait(5s)
  sent = resident.get("/draws/{draw}/record").json_at("inputs")
  expect resident.post("/replay", sent).status() == 200

  for apartment, client in building.residents { expect proposed(client, "{apartment}=") == "done" }

  expect proposed(resident, "{name}=-") == "done"
  shared = "{name}=C1 {name}-3=C2"
  expect decline(neighbor, propose(resident, shared).int_at("number")).status() == 200
  expect accept(neighbor, propose(resident, shared).int_at("number")).text_at("status") == "done"
  expect proposed(resident, "{name}=C2 {name}-3=C1") == "pending"

  send_ballots(building, ballots, open_draw(manager))
  Customer { people: [resident, neighbor], staff: [manager] }
}

test "no sequence of requests breaks a rule or causes a panic" (seed: request_search.Seed)
    with scenarios {
  set_time_limit(5m)
  request_search.run(with_server, seed, set_up_draws)
}

// Closes draw 1 as earlier releases did, which kept no parking.
fn publish_without_parking() {
  with saved_state.Store = database.open() {
    database.change(rules.no_caller(), (state, _) => {
      _ = state.draws.update(1, draw => { draw.status = :sealed })
    })

    unsealed = access.unseal(database.state(), 1) else panic("draw 1 is sealed")
    entries = unsealed.ballots.map(((name, sent)) => Entry {
      apartment: Name.of(name) else panic("an apartment is saved under a Name"),
      last_year: database.state().entered_standing(name),
      approved_need: name == "11",
      vehicles: sent.vehicles,
    })

    sent = Inputs { seed: unsealed.seed, garage: database.state().garage(), entries }
    published = record.Record.of(sent).published()
    database.change(rules.no_caller(), (state, _) => {
      state.records.insert(1, published)
      _ = state.draws.update(1, draw => { draw.status = :drawn })
      state.discard_ballots()
    })

    database.close()
  }
}

fn main_after_earlier_release() -> u8 {
  if Env.get("EARLIER_RELEASE") == "yes" {
    publish_without_parking() catch _ { return 1 }
  }

  main()
}

test "parking starts from a record that an earlier release published" with scenarios {
  scenarios.run(main_after_earlier_release, settings: manager_settings(), () => {
    manager = sample.voted().manager
    kill()
    wait(week)
    start(["EARLIER_RELEASE=yes"])
    expect parking_shown(manager) == as_drawn
  })
}

// Lowers an allowance to 1 as earlier releases did, which dropped nothing.
fn lower_without_dropping(
  manager: http.Staff<Text>,
  request: http.Request,
  name: Name,
) -> http.Response {
  database.write(request, manager, (state, _) => {
    _ = state.apartments.update(name, apartment => { apartment.allowance = 1 })
    http.empty(204)
  })
}

fn serve_earlier_allowances() {
  with saved_state.Store = database.open() {
    http.serve(
      "127.0.0.1",
      8090,
      http.Config { staff_role: manager_role },
      sign_in,
      http.coded_errors,
      router => router.write("PUT /apartments/:name", lower_without_dropping),
      store: database.upkeep(),
    )
  }
}

fn main_or_earlier_allowances() -> u8 {
  if Env.get("EARLIER_RELEASE") != "yes" { return main() }
  serve_earlier_allowances() catch _ { return 1 }
  0
}

// Runs a scene on data in which these apartments have two waiting cars and an allowance of 1, and
// nobody else waits.
fn with_extra_cars(names: List<Text>, scene: fn(TestClient)) {
  scenarios.run(main_or_earlier_allowances, settings: manager_settings(), () => {
    Building { manager, residents } = sample.drawn()
    expect proposed(residents["16"], "16=") == "done"
    for name in names {
      set_allowance(manager, name, 2)
      expect proposed(residents[name], "{name}=-,-") == "done"
    }

    kill()
    start(["EARLIER_RELEASE=yes"])
    for name in names { set_allowance(manager, name, 1) }
    kill()
    start(["EARLIER_RELEASE=no"])
    expect proposed(residents["13"], "13=") == "done"
    scene(manager)
  })
}

const left_out_of_line = "11=A1 12=S1 14=B1 15=-,- | S2 B2"
const put_right = "11=A1 12=S1 14=B1 15=S2 | B2"

test "sending the same allowance puts older data right, and nothing else does" with scenarios {
  with_extra_cars(["15"], manager => {
    kill()
    start([])
    expect parking_shown(manager) == left_out_of_line
    for body in [`{}`, `{"allowance":null}`] {
      expect manager.put("/apartments/15", body).status() == 204
      expect parking_shown(manager) == left_out_of_line
    }

    set_allowance(manager, "15", 1)
    expect parking_shown(manager) == put_right
  })
}

test "a neighbor's allowance drops no car, even of an apartment that's over its own"
    with scenarios {
  with_extra_cars(["15", "16"], manager => {
    set_allowance(manager, "16", 1)
    expect parking_shown(manager) == "11=A1 12=S1 14=B1 15=-,- 16=S2 | B2"
  })
}

test "whatever fails as an allowance is set, the car is dropped and the rest served, or neither"
    with scenarios {
  set_time_limit(5m)
  with_extra_cars(["15"], manager => {
    reply = simulate(() => manager.put("/apartments/15", `{"allowance":1}`))
    seen = parking_shown(manager)
    expect seen == put_right or (seen == left_out_of_line and reply.end is not :status(204))
  })
}

// Some of State's tables. Any change to State itself would serve whoever can be.
type Unserved {
  apartments: store.Table<Text, state.Apartment> = store.Table(),
  bases: store.Table<Text, Basis> = store.Table(),
  vehicles: store.Table<Text, List<Parked>> = store.Table(),
}

Unserved is store.Tables

Unserved is saved_state.Stored {
  keeps_members = true
  keeps_jobs = true
  fn rules(_before: Unserved, _after: Unserved, edit _tx: saved_state.Tx) {}
}

// Saves what earlier releases could: approved 12 is over its allowance, and waits while A1 is
// spare.
fn save_unserved_need() {
  earlier = saved_state.Database<Unserved>.new()
  with saved_state.Store = earlier.open() {
    earlier.change(rules.no_caller(), (tables, _) => {
      garage = garage_of("S1 S2 A1")
      tables.bases.put("garage", Basis { draw: 1, garage, order: [], trusts: Map() })
      tables.apartments.put("12", state.Apartment { allowance: 1, approved_need: true })
      tables.vehicles.put("12", cars("-,S2,-"))
    })

    earlier.close()
  }
}

fn main_after_unserved_need() -> u8 {
  save_unserved_need() catch _ { return 1 }
  main()
}

test "a need that an earlier release left waiting gets its bay at the start" with scenarios {
  scenarios.run(main_after_unserved_need, settings: manager_settings(), () => {
    expect parking_shown(log_in("manager")) == "12=A1,S2,- | S1"
  })
}
