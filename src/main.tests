// These tests run the real server on a simulated network, disk and clock.
import server/scenarios { TestClient, anonymous, as_user, kill, start }

fn with_server(scene: fn()) {
  scenarios.run(
    main,
    settings: ["MANAGER_NAME=manager", "MANAGER_PASSWORD=manager password"],
    scene,
  )
}

fn log_in(name: Str) -> TestClient {
  as_user(name)
    .with_login(anonymous().post("/login", "name={name}&password={name}+password", :form))
}

const garage_map = `
  {
    "spaces": [
      {"name": "A1", "size": "large", "accessible": true},
      {"name": "B1", "size": "large"},
      {"name": "C1", "size": "medium"},
      {"name": "C2", "size": "small"}
    ],
    "pairs": [{"front": "C1", "back": "C2"}]
  }
  `

test "the manager maps the garage, and the map survives a crash" with scenarios {
  with_server(() => {
    manager = log_in("manager")
    expect manager.get("/garage").int_at("spaces.size") == 0
    expect anonymous().put("/garage", garage_map).status() == 401
    expect manager.put("/garage", garage_map).status() == 200

    refused = manager.put("/garage", garage_map.replace(`"back": "C2"`, `"back": "Z9"`))
    expect refused.status() == 400 and refused.text_at("field") == "pairs[0]"

    kill()
    start([])
    expect manager.get("/garage").text_at("pairs.0.back") == "C2"
    expect anonymous().get("/garage").status() == 401
  })
}

test "the manager lists apartments, and approves a need" with scenarios {
  with_server(() => {
    manager = log_in("manager")
    expect manager.put("/apartments/11", `{"last_year":"no_space"}`).status() == 204
    expect manager.put("/apartments/12", `{}`).status() == 204
    expect manager.put("/apartments/11/accessibility", `{"approved":true}`).status() == 204
    expect manager.put("/apartments/11", `{"allowance":2}`).status() == 204
    expect manager.put("/apartments/11", `{"allowance":0}`).status() == 400
    expect manager.put("/apartments/13/accessibility", `{"approved":true}`).status() == 404
    expect manager.delete("/apartments/12").status() == 204

    listed = manager.get("/apartments")
    expect listed.int_at("apartments.size") == 1 and listed.int_at("apartments.0.allowance") == 2
    expect listed.text_at("apartments.0.last_year") == "no_space"
    expect listed.json_at("apartments.0.approved_need") == "true"
  })
}

test "the allowances add up to no more vehicles than a draw takes" with scenarios {
  with_server(() => {
    manager = log_in("manager")
    for name in 0..333 {
      expect manager.put("/apartments/{name}", `{"allowance":6}`).status() == 204
    }

    expect manager.put("/apartments/last", `{"allowance":3}`).text_at("error") == "too_many"
    expect manager.put("/apartments/last", `{"allowance":2}`).status() == 204
  })
}
