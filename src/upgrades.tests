// Today's server on the data of earlier releases, which are faked here.
import server/http
import server/members
import server/saved_state
import server/scenarios { TestClient, kill, start, wait }
import server/store
import server/verbs { Verbs }
import ./access
import ./garage { Garage, Name, Space }
import ./inputs { Entry, Inputs, Vehicle }
import ./main
import ./occupancy { Basis, Parked }
import ./record { Published }
import ./scenes/sample { as_drawn }
import ./scenes/steps {
  Building, can_manage, cars, garage_of, log_in, manager_settings, parking_shown, proposed,
  restart_with_manager, send_login, set_allowance, week,
}
import ./state { Apartment, empty_state, manager_role }

// ## The earlier releases

// Each earlier one is named for how it differed from today's.
type Release = today | kept_managers | kept_no_parking | dropped_no_cars | left_needs_waiting

// Runs the release that RELEASE names. `dropped_no_cars` serves until it's stopped. The other
// earlier ones just save their data, and then today's starts on it.
fn run_release() -> u8 {
  release = Release.from_name(Env.get("RELEASE") else "") else panic("a scene names its release")
  {
    match release {
      :today => {}
      :kept_managers => add_two_managers()
      :kept_no_parking => publish_without_parking()
      :left_needs_waiting => save_unserved_need()
      :dropped_no_cars => {
        serve_earlier_allowances()
        return 0
      }
    }
  } catch _ {
    return 1
  }

  main.main()
}

fn with_release(first: Release, settings: List<Text> = manager_settings(), scene: fn()) {
  scenarios.run(run_release, settings: settings + ["RELEASE={first.name}"], scene)
}

fn start_release(release: Release) { start(["RELEASE={release.name}"]) }

// Earlier releases added a manager and kept the others.
fn add_two_managers() {
  with saved_state.Store = database.open() {
    members.add_admin_from_env("FIRST_NAME", "FIRST_PASSWORD", database, role: manager_role)
    members.add_admin_from_env("SECOND_NAME", "SECOND_PASSWORD", database, role: manager_role)
    database.close()
  }
}

// Closes draw 1 as earlier releases did, which kept no parking.
fn publish_without_parking() {
  with saved_state.Store = database.open() {
    database.change(rules.no_caller(), (state, _) => {
      _ = state.draws.update(1, draw => { draw.status = :sealed })
    })

    unsealed = access.unseal(database.state(), 1) else panic("draw 1 is sealed")
    entries = unsealed.ballots.map(((name, sent)) => Entry {
      apartment: Name.of(name) else panic("an apartment is saved under a Name"),
      last_year: database.state().entered_standing(name),
      approved_need: name == "11",
      vehicles: sent.vehicles,
    })

    sent = Inputs { seed: unsealed.seed, garage: database.state().garage(), entries }
    published = record.Record.of(sent).published()
    database.change(rules.no_caller(), (state, _) => {
      state.records.insert(1, published)
      _ = state.draws.update(1, draw => { draw.status = :drawn })
      state.discard_ballots()
    })

    database.close()
  }
}

// Lowers an allowance to 1 as earlier releases did, which dropped nothing.
fn lower_without_dropping(
  manager: http.Staff<Text>,
  request: http.Request,
  name: Name,
) -> http.Response {
  database.write(request, manager, (state, _) => {
    _ = state.apartments.update(name, apartment => { apartment.allowance = 1 })
    http.empty(204)
  })
}

fn serve_earlier_allowances() {
  with saved_state.Store = database.open() {
    http.serve(
      "127.0.0.1",
      8090,
      http.Config { staff_role: manager_role },
      request => members.identify_caller(request, database.members()),
      http.coded_errors,
      router => router.write("PUT /apartments/:name", lower_without_dropping),
      store: database.upkeep(),
    )
  }
}

// Some of State's tables. Any change to State itself would serve whoever can be.
type Unserved {
  apartments: store.Table<Text, Apartment> = store.Table(),
  bases: store.Table<Text, Basis> = store.Table(),
  vehicles: store.Table<Text, List<Parked>> = store.Table(),
}

Unserved is store.Tables

Unserved is saved_state.Stored {
  keeps_members = true
  keeps_jobs = true
  fn rules(_before: Unserved, _after: Unserved, edit _tx: saved_state.Tx) {}
}

// Saves what earlier releases could: approved 12 is over its allowance, and waits while A1 is
// spare.
fn save_unserved_need() {
  earlier = saved_state.Database<Unserved>.new()
  with saved_state.Store = earlier.open() {
    earlier.change(rules.no_caller(), (tables, _) => {
      garage = garage_of("S1 S2 A1")
      tables.bases.put("garage", Basis { draw: 1, garage, order: [], trusts: Map() })
      tables.apartments.put("12", Apartment { allowance: 1, approved_need: true })
      tables.vehicles.put("12", cars("-,S2,-"))
    })

    earlier.close()
  }
}

// ## What a start puts right

// Each voter has a large car and then a small one, and ranks the spaces that are named after it.
fn record_for(voters: List<Name>) -> Published {
  var spaces = List<Space>(), entries = List<Entry>()
  for apartment in voters {
    (large, small): (Name, Name) = ("L{apartment}", "S{apartment}")
    spaces += [Space { name: small, size: :small }, Space { name: large, size: :large }]
    vehicles = [
      Vehicle { size: :large, choices: [large] },
      Vehicle { size: :small, choices: [small] },
    ]
    entries.push(Entry { apartment, vehicles })
  }

  record.Record.of(Inputs { seed: "seed", garage: Garage { spaces }, entries }).published()
}

test "saved data starts from its last record that had ballots, less the deleted apartments" {
  var state = empty_state()
  for name in ["11", "12"] { state.apartments.put(name, Apartment { allowance: 2 }) }
  state.records.put(1, record_for([]))
  expect missed_start(state) is none

  state.records.put(2, record_for(["11"]))
  state.records.put(10, record_for(["12", "13"]))
  state.records.put(11, record_for([]))
  parking.start_afresh(edit state, missed_start(state) else panic("two draws had ballots"))

  current = parking.occupancy_of(state)
  expect current.basis.draw == 10 and current.spare_spaces().map(it => it.name) == ["S13", "L13"]
  expect state.vehicles.all().keys() == ["12"]
  expect state.vehicles_of("12")
    == [Parked { size: :large, space: "L12" }, Parked { size: :small, space: "S12" }]
  expect missed_start(state) is none
}

test "parking starts from a record that an earlier release published" with scenarios {
  with_release(:today, () => {
    manager = sample.voted().manager
    kill()
    wait(week)
    start_release(:kept_no_parking)
    expect parking_shown(manager) == as_drawn
  })
}

test "a need that an earlier release left waiting gets its bay at the start" with scenarios {
  with_release(:left_needs_waiting, () => {
    expect parking_shown(log_in("manager")) == "12=A1,S2,- | S1"
  })
}

// ## What a start leaves as it was

test "a new manager ends every earlier one, and a start that makes none ends none" with scenarios {
  settings = manager_settings("nova") + [
    "FIRST_NAME=manager",
    "FIRST_PASSWORD=manager password",
    "SECOND_NAME=nova",
    "SECOND_PASSWORD=nova password",
  ]

  with_release(:kept_managers, settings, () => {
    earlier = [log_in("manager"), log_in("nova")]
    expect earlier.all(can_manage)
    restart_with_manager("third")
    expect not earlier.any(can_manage) and can_manage(log_in("third"))
    expect send_login("manager").status() == 401 and send_login("nova").status() == 401
  })
}

// Runs a scene on data in which these apartments have two waiting cars and an allowance of 1, and
// nobody else waits.
fn with_extra_cars(names: List<Text>, scene: fn(TestClient)) {
  with_release(:today, () => {
    Building { manager, residents } = sample.drawn()
    expect proposed(residents["16"], "16=") == "done"
    for name in names {
      set_allowance(manager, name, 2)
      expect proposed(residents[name], "{name}=-,-") == "done"
    }

    kill()
    start_release(:dropped_no_cars)
    for name in names { set_allowance(manager, name, 1) }
    kill()
    start_release(:today)
    expect proposed(residents["13"], "13=") == "done"
    scene(manager)
  })
}

const left_out_of_line = "11=A1 12=S1 14=B1 15=-,- | S2 B2"
const put_right = "11=A1 12=S1 14=B1 15=S2 | B2"

test "sending the same allowance puts older data right, and nothing else does" with scenarios {
  with_extra_cars(["15"], manager => {
    kill()
    start([])
    expect parking_shown(manager) == left_out_of_line
    for body in [`{}`, `{"allowance":null}`] {
      expect manager.put("/apartments/15", body).status() == 204
      expect parking_shown(manager) == left_out_of_line
    }

    set_allowance(manager, "15", 1)
    expect parking_shown(manager) == put_right
  })
}

test "a neighbor's allowance drops no car, even of an apartment that's over its own"
    with scenarios {
  with_extra_cars(["15", "16"], manager => {
    set_allowance(manager, "16", 1)
    expect parking_shown(manager) == "11=A1 12=S1 14=B1 15=-,- 16=S2 | B2"
  })
}

test "whatever fails as an allowance is set, the car is dropped and the rest served, or neither"
    with scenarios {
  set_time_limit(5m)
  with_extra_cars(["15"], manager => {
    reply = simulate(() => manager.put("/apartments/15", `{"allowance":1}`))
    seen = parking_shown(manager)
    expect seen == put_right or (seen == left_out_of_line and reply.end is not :status(204))
  })
}
