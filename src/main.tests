// A search of the whole server for requests that break it. The scenes about each subject are in
// scenes/.
import server/access_test { Customer }
import server/request_search
import server/scenarios { TestClient, wait }
import ./scenes/steps {
  Building, accept, add_apartment, approve, ballot, decline, invite, log_in, map_garage, move_in,
  open_draw, propose, proposed, same_ballot, send_ballots, with_server,
}

// Logs in every apartment's resident, including those of an earlier set-up. Each is named after
// their apartment.
fn whole_building(manager: TestClient) -> Building {
  listed = manager.get("/apartments")
  names =
    List.filled_by(listed.int_at("apartments.size"), at => listed.text_at("apartments.{at}.name"))
  Building { manager, residents: Map.of(names, name => (name, log_in(name))) }
}

// The search replays parts of this as other people, in other orders and with other values. It ends
// with every ballot in, since the search would seldom get there by chance, and couldn't close a
// draw.
fn set_up_draws(name: Str) -> Customer {
  manager = log_in("manager")
  earlier = manager.get("/draws").int_at("draws.size")
  if earlier > 0 {
    expect manager.post("/draws/{earlier}/cancel", "").status() == 200
  }

  expect map_garage(manager).status() == 200
  resident = move_in(manager, name, name)
  approve(manager, name)
  add_apartment(manager, "{name}-2")
  _ = invite(manager, "{name}-2")
  expect manager.delete("/apartments/{name}-2/resident").status() == 204
  expect manager.delete("/apartments/{name}-2").status() == 204
  neighbor = move_in(manager, "{name}-3", "{name}-3")

  building = whole_building(manager)
  ballots = same_ballot(building.residents.keys(), ballot("medium:C1 A1"))
  draw = open_draw(manager)
  send_ballots(building, ballots, draw)
  expect manager.post("/draws/{draw}/close", "").status() == 202
  wait(5s)
  sent = resident.get("/draws/{draw}/record").json_at("inputs")
  expect resident.post("/replay", sent).status() == 200

  for apartment, client in building.residents { expect proposed(client, "{apartment}=") == "done" }

  expect proposed(resident, "{name}=-") == "done"
  shared = "{name}=C1 {name}-3=C2"
  expect decline(neighbor, propose(resident, shared).int_at("number")).status() == 200
  expect accept(neighbor, propose(resident, shared).int_at("number")).text_at("status") == "done"
  expect proposed(resident, "{name}=C2 {name}-3=C1") == "pending"

  send_ballots(building, ballots, open_draw(manager))
  Customer { people: [resident, neighbor], staff: [manager] }
}

test "no sequence of requests breaks a rule or causes a panic" (seed: request_search.Seed)
    with scenarios {
  set_time_limit(5m)
  request_search.run(with_server, seed, set_up_draws)
}
