// These tests run the real server on a simulated network, disk and clock.
import server/scenarios { TestClient, anonymous, as_user, kill, start }

fn with_server(scene: fn()) {
  scenarios.run(
    main,
    settings: ["MANAGER_NAME=manager", "MANAGER_PASSWORD=manager password"],
    scene,
  )
}

fn log_in(name: Str) -> TestClient {
  as_user(name)
    .with_login(anonymous().post("/login", "name={name}&password={name}+password", :form))
}

const garage_map = `
  {
    "spaces": [
      {"name": "A1", "size": "large", "accessible": true},
      {"name": "B1", "size": "large"},
      {"name": "C1", "size": "medium"},
      {"name": "C2", "size": "small"}
    ],
    "pairs": [{"front": "C1", "back": "C2"}]
  }
  `

test "the manager maps the garage, and the map survives a crash" with scenarios {
  with_server(() => {
    manager = log_in("manager")
    expect manager.get("/garage").int_at("spaces.size") == 0
    expect anonymous().put("/garage", garage_map).status() == 401
    expect manager.put("/garage", garage_map).status() == 200

    refused = manager.put("/garage", garage_map.replace(`"back": "C2"`, `"back": "Z9"`))
    expect refused.status() == 400 and refused.text_at("field") == "pairs[0]"

    kill()
    start([])
    expect manager.get("/garage").text_at("pairs.0.back") == "C2"
    expect anonymous().get("/garage").status() == 401
  })
}
