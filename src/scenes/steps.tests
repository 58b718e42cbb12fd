// The steps that the scenes share. A scene runs the real server on a simulated network, disk and
// clock.
import json
import server/scenarios { Reply, TestClient, anonymous, as_user, becomes_true }
import ../garage { CarSize, Name }
import ../occupancy { Holding, Parked }
import ../record

// ## Accounts

pub fn log_in(name: Str) -> TestClient {
  as_user(name)
    .with_login(anonymous().post("/login", "name={name}&password={name}+password", :form))
}

pub fn login_status(name: Str) -> Int {
  anonymous().post("/login", "name={name}&password={name}+password", :form).status()
}

pub fn invite(manager: TestClient, apartment: Str) -> Text {
  manager.post("/apartments/{apartment}/invitation", "").text_at("code")
}

pub fn join(name: Str, code: Str) -> Reply {
  body = json.object().put("name", name).put("password", "{name} password").put("code", code)
  anonymous().post("/join", body.finish())
}

// Adds an apartment, and returns its resident.
pub fn move_in(manager: TestClient, name: Str, apartment: Str) -> TestClient {
  expect manager.put("/apartments/{apartment}", `{}`).status() == 204
  as_user(name).with_login(join(name, invite(manager, apartment)))
}

// ## The building

pub fn set_allowance(manager: TestClient, apartment: Str, allowance: Int) {
  body = json.object().put("allowance", allowance).finish()
  expect manager.put("/apartments/{apartment}", body).status() == 204
}

pub fn approve(manager: TestClient, apartment: Str) {
  expect manager.put("/apartments/{apartment}/accessibility", `{"approved":true}`).status() == 200
}

pub fn standings_shown(viewer: TestClient) -> Text {
  listed = viewer.get("/apartments")
  List
    .filled_by(listed.int_at("apartments.size"), at => {
      "{listed.text_at("apartments.{at}.name")}={listed.text_at("apartments.{at}.last_year")}"
    })
    .join(" ")
}

// ## Draws

pub fn ballot(size: Str, choices: List<Text>, trusts: List<Text> = []) -> Text {
  vehicle = json.object().put("size", size).put("choices", choices).finish()
  "\{\"vehicles\":[{vehicle}],\"trusts\":{json.encode(trusts)}}"
}

pub fn vote(resident: TestClient, body: Str, draw: Int = 1) -> Reply {
  resident.put("/draws/{draw}/ballot", body)
}

pub fn record_of(reader: TestClient, draw: Int = 1) -> record.Record {
  expect becomes_true(10m, () => reader.get("/draws/{draw}").text_at("status") == "drawn")
  json.decode<record.Record>(reader.get("/draws/{draw}/record").body)
}

pub fn spaces_given(published: record.Record) -> Text {
  given = published.outcome.placements.map(it => "{it.apartment}={it.space else "none"}")
  given.sorted().join(" ")
}

// ## Parking and moves

pub fn parking_shown(viewer: TestClient) -> Text {
  shown = viewer.get("/parking")
  apartments = json.decode<List<Holding>>(shown.json_at("apartments")).map(holding => {
    "{holding.apartment}={holding.vehicles.map(it => "{it.space else "-"}").join(",")}"
  })

  "{apartments.join(" ")} | {json.decode<List<Text>>(shown.json_at("spare_spaces")).join(" ")}"
}

pub fn vehicles_shown(viewer: TestClient, apartment: Str) -> List<Parked> {
  shown = json.decode<List<Holding>>(viewer.get("/parking").json_at("apartments"))
  shown.first_where(holding => holding.apartment == apartment)?.vehicles else []
}

pub fn moves_shown(viewer: TestClient) -> Text {
  listed = viewer.get("/moves")
  shown = List.filled_by(listed.int_at("moves.size"), at => {
    "{listed.int_at("moves.{at}.number")}={listed.text_at("moves.{at}.status")}"
  })

  shown.join(" ")
}

// Reads a move that's written like `as_drawn`. A car is small, unless it's written as "large:S1".
pub fn holdings_of(move: Str) -> List<Holding> {
  move.words().map(word => {
    (apartment, listed) = word.cut('=')
    vehicles = (listed else "").split(',').filter(it => not it.is_empty()).map(vehicle => {
      (size, space) = if vehicle.cut(':') is (first, some(rest)) {
        (first, rest)
      } else {
        ("small", vehicle)
      }

      Parked {
        size: CarSize.from_name(size) else panic("a test names a size"),
        space: if space == "-" { none } else { Name.of(space) },
      }
    })

    Holding { apartment: Name.of(apartment) else panic("a test names an apartment"), vehicles }
  })
}

// Reads one apartment's vehicles, written as in a move.
pub fn cars(listed: Str) -> List<Parked> { holdings_of("any={listed}")[0].vehicles }

pub fn send_move(resident: TestClient, parties: List<Holding>) -> Reply {
  resident.post("/moves", json.object().put("apartments", parties).finish())
}

pub fn propose(resident: TestClient, move: Str) -> Reply { send_move(resident, holdings_of(move)) }

// Returns the status of a move that isn't refused.
pub fn proposed(resident: TestClient, move: Str) -> Text {
  reply = propose(resident, move)
  expect reply.status() == 201
  reply.text_at("status")
}

pub fn accept(resident: TestClient, move: Int) -> Reply {
  resident.post("/moves/{move}/accept", "")
}

pub fn decline(resident: TestClient, move: Int) -> Reply {
  resident.post("/moves/{move}/decline", "")
}

// ## Replies

pub fn conflict_of(reply: Reply) -> Text {
  expect reply.status() == 409
  reply.text_at("error")
}

pub fn answer_in(reply: Reply) -> Text {
  match reply.status() {
    200 | 201 => reply.text_at("status")
    400 | 409 => reply.text_at("error")
    else => "{reply.status()}"
  }
}
