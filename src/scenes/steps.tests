// The steps that the scenes share. A scene runs the real server on a simulated network, disk and
// clock. A step that returns a Reply leaves it to the test, and the others expect to succeed.
import json
import server/scenarios {
  Reply, TestClient, anonymous, as_user, becomes_true, checkpoint, day, kill, move_clock, start,
}
import ../garage { CarSize, Garage, Name, Pair, Space }
import ../inputs { Standing, Vehicle }
import ../main
import ../occupancy { Holding, Parked }
import ../record

fn name_of(word: Str) -> Name { Name.of(word) else panic("a test writes a valid name") }

// Splits "medium:B1" into its size and the rest. Without a colon, the size is `usual`.
fn cut_size(word: Str, usual: CarSize) -> (CarSize, Text) {
  (size, some(rest)) = word.cut(':') else return (usual, word)
  (CarSize.from_name(size) else panic("a test names a size"), rest)
}

// ## The server

// Every account's password is its name and then " password".
pub fn manager_settings(name: Str = "manager") -> List<Text> {
  ["MANAGER_NAME={name}", "MANAGER_PASSWORD={name} password"]
}

pub fn with_server(scene: fn()) {
  scenarios.run(main.main, settings: manager_settings(), scene)
}

pub fn restart_with_manager(name: Str) {
  kill()
  start(manager_settings(name))
}

// ## Accounts

pub fn send_login(name: Str) -> Reply {
  anonymous().post("/login", "name={name}&password={name}+password", :form)
}

pub fn log_in(name: Str) -> TestClient { as_user(name).with_login(send_login(name)) }

pub fn invite(manager: TestClient, apartment: Str) -> Text {
  manager.post("/apartments/{apartment}/invitation", "").text_at("code")
}

pub fn join(name: Str, code: Str) -> Reply {
  body = json.object().put("name", name).put("password", "{name} password").put("code", code)
  anonymous().post("/join", body.finish())
}

// Adds an apartment, and returns its resident.
pub fn move_in(manager: TestClient, name: Str, apartment: Str) -> TestClient {
  add_apartment(manager, apartment)
  as_user(name).with_login(join(name, invite(manager, apartment)))
}

// ## The building

// Reads spaces such as "A1 B1 small:B2", and pairs such as "B1+B2". A space is large unless it has
// a size, and is a bay if its name begins with A.
pub fn garage_of(spaces: Str, pairs: Str = "") -> Garage {
  Garage {
    spaces: spaces.words().map(word => {
      (size, name) = cut_size(word, usual: :large)
      Space { name: name_of(name), size, accessible: name.starts_with("A") }
    }),
    pairs: pairs.words().map(word => {
      (front, back) = word.cut('+')
      Pair { front: name_of(front), back: name_of(back else "") }
    }),
  }
}

pub const usual_garage = garage_of("A1 B1 medium:C1 small:C2", pairs: "C1+C2")

pub fn map_garage(client: TestClient, garage: Garage = usual_garage) -> Reply {
  client.put("/garage", json.encode(garage))
}

// Whether the client is a manager. If not, it mustn't be signed in at all.
pub fn can_manage(client: TestClient) -> Bool {
  status = map_garage(client).status()
  expect status is 200 | 401
  status == 200
}

// `residents` are by their apartment.
pub data Building { manager: TestClient, residents: Map<Text, TestClient> }

// Maps the garage, and moves a resident into each apartment. 11's account is named "at-11".
pub fn set_up(garage: Garage = usual_garage, apartments: Str = "11 12 13") -> Building {
  manager = log_in("manager")
  expect map_garage(manager, garage).status() == 200
  var residents = Map<Text, TestClient>()
  for name in apartments.words() { residents[name] = move_in(manager, "at-{name}", name) }
  Building { manager, residents }
}

// Enters a different standing for each of the first five apartments, so that the first draw takes
// them in the order that they were set up, and ahead of any others.
pub fn put_in_order(building: Building) {
  for at, apartment in building.residents.keys().first_items(5) {
    enter_standing(building.manager, apartment, Standing.all[5 - at])
  }
}

pub fn add_apartment(manager: TestClient, apartment: Str) {
  expect manager.put("/apartments/{apartment}", `{}`).status() == 204
}

pub fn set_allowance(manager: TestClient, apartment: Str, allowance: Int) {
  body = json.object().put("allowance", allowance).finish()
  expect manager.put("/apartments/{apartment}", body).status() == 204
}

pub fn send_standing(client: TestClient, apartment: Str, standing: Standing) -> Reply {
  client.put("/apartments/{apartment}", json.object().put("last_year", standing.name).finish())
}

pub fn enter_standing(manager: TestClient, apartment: Str, standing: Standing) {
  expect send_standing(manager, apartment, standing).status() == 204
}

pub fn send_approval(client: TestClient, apartment: Str, approved: Bool = true) -> Reply {
  body = json.object().put("approved", approved).finish()
  client.put("/apartments/{apartment}/accessibility", body)
}

pub fn approve(manager: TestClient, apartment: Str, approved: Bool = true) {
  expect send_approval(manager, apartment, approved).status() == 200
}

pub fn standings_shown(viewer: TestClient) -> Text {
  listed = viewer.get("/apartments")
  List
    .filled_by(listed.int_at("apartments.size"), at => {
      "{listed.text_at("apartments.{at}.name")}={listed.text_at("apartments.{at}.last_year")}"
    })
    .join(" ")
}

// ## Draws

pub const week = 7 * day

fn now() -> Moment { Moment.from_ms(checkpoint().at) }

// The body that opens a draw. Its deadline is on the hour, so it's a little sooner than `time`.
pub fn closing_in(time: Duration) -> Text {
  closes_at = (now() + time).round_down(1h)
  json.object().put("closes_at", closes_at).finish()
}

// Returns the draw's number.
pub fn open_draw(manager: TestClient, runs_for: Duration = week) -> Int {
  opened = manager.post("/draws", closing_in(runs_for))
  expect opened.status() == 201
  opened.int_at("number")
}

// Reads a ranking for each car, as in "large:S1 S2,S1", and the neighbors whom it names. A car is
// small unless it has a size, so "" is a small car that ranks nothing.
pub fn ballot(rankings: Str, trusts: Str = "") -> Text {
  vehicles = rankings.split(',').map(ranking => {
    (size, choices) = cut_size(ranking, usual: :small)
    Vehicle { size, choices: choices.words().map(name_of) }
  })

  json.object().put("vehicles", vehicles).put("trusts", trusts.words().map(name_of)).finish()
}

// Each is an apartment and its ballot.
pub type Ballots = List<(Text, Text)>

pub fn same_ballot(apartments: [Text], body: Str) -> Ballots {
  apartments.map(apartment => (apartment, body))
}

// These suit the usual garage. 11 and 12 name each other and want the pair. 13 names 11 in vain.
pub fn usual_ballots() -> Ballots {
  [
    ("11", ballot("medium:C1", trusts: "12")),
    ("12", ballot("C2", trusts: "11")),
    ("13", ballot("large:B1", trusts: "11")),
  ]
}

pub fn vote(resident: TestClient, body: Str, draw: Int = 1) -> Reply {
  resident.put("/draws/{draw}/ballot", body)
}

pub fn send_ballots(building: Building, ballots: Ballots, draw: Int = 1) {
  for (apartment, body) in ballots {
    expect vote(building.residents[apartment], body, draw).status() == 204
  }
}

// Waits for a draw that has closed to be published.
pub fn record_of(reader: TestClient, draw: Int = 1) -> record.Record {
  expect becomes_true(10m, () => reader.get("/draws/{draw}").text_at("status") == "drawn")
  json.decode<record.Record>(reader.get("/draws/{draw}/record").body)
}

pub fn skip_to_deadline(manager: TestClient, draw: Int = 1) {
  closes_at = json.decode<Moment>(manager.get("/draws/{draw}").json_at("closes_at"))
  move_clock(closes_at - now())
}

// Opens a draw, sends these ballots, and has it run at its deadline, which is a day later.
pub fn hold_draw(building: Building, ballots: Ballots) -> record.Record {
  draw = open_draw(building.manager, runs_for: day)
  send_ballots(building, ballots, draw)
  skip_to_deadline(building.manager, draw)
  record_of(building.manager, draw)
}

pub fn spaces_given(published: record.Record) -> Text {
  given = published.outcome.placements.map(it => "{it.apartment}={it.space else "none"}")
  given.sorted().join(" ")
}

// ## Parking and moves

// Such as "11=A1 12=S1,- | B2". A vehicle is written as its space, or as "-" if it waits, and the
// spare spaces come last.
pub fn parking_shown(viewer: TestClient) -> Text {
  shown = viewer.get("/parking")
  apartments = json.decode<List<Holding>>(shown.json_at("apartments")).map(holding => {
    "{holding.apartment}={holding.vehicles.map(it => "{it.space else "-"}").join(",")}"
  })

  "{apartments.join(" ")} | {json.decode<List<Text>>(shown.json_at("spare_spaces")).join(" ")}"
}

pub fn vehicles_shown(viewer: TestClient, apartment: Str) -> List<Parked> {
  shown = json.decode<List<Holding>>(viewer.get("/parking").json_at("apartments"))
  shown.first_where(holding => holding.apartment == apartment)?.vehicles else []
}

pub fn moves_shown(viewer: TestClient) -> Text {
  listed = viewer.get("/moves")
  shown = List.filled_by(listed.int_at("moves.size"), at => {
    "{listed.int_at("moves.{at}.number")}={listed.text_at("moves.{at}.status")}"
  })

  shown.join(" ")
}

// Reads a move such as "11=A1 12=large:S1,- 13=", in which 12's second car waits, and 13 has none.
fn holdings_of(move: Str) -> List<Holding> {
  move.words().map(word => {
    (apartment, listed) = word.cut('=')
    Holding { apartment: name_of(apartment), vehicles: cars(listed else "") }
  })
}

// Reads one apartment's vehicles, such as "large:S1,-". A car is small unless it has a size.
pub fn cars(listed: Str) -> List<Parked> {
  listed.split(',').filter(it => not it.is_empty()).map(vehicle => {
    (size, space) = cut_size(vehicle, usual: :small)
    Parked { size, space: if space == "-" { none } else { name_of(space) } }
  })
}

pub fn send_move(resident: TestClient, parties: List<Holding>) -> Reply {
  resident.post("/moves", json.object().put("apartments", parties).finish())
}

pub fn propose(resident: TestClient, move: Str) -> Reply { send_move(resident, holdings_of(move)) }

// Returns the status of a move that isn't refused.
pub fn proposed(resident: TestClient, move: Str) -> Text {
  reply = propose(resident, move)
  expect reply.status() == 201
  reply.text_at("status")
}

pub fn accept(resident: TestClient, move: Int) -> Reply {
  resident.post("/moves/{move}/accept", "")
}

pub fn decline(resident: TestClient, move: Int) -> Reply {
  resident.post("/moves/{move}/decline", "")
}

// ## Replies

pub fn conflict_of(reply: Reply) -> Text {
  expect reply.status() == 409
  reply.text_at("error")
}

pub fn answer_in(reply: Reply) -> Text {
  match reply.status() {
    200 | 201 => reply.text_at("status")
    400 | 409 => reply.text_at("error")
    else => "{reply.status()}"
  }
}
