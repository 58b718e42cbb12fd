// Mapping the garage, and listing the apartments.
import json
import server/scenarios { anonymous, kill, start }
import ../inputs { Standing }
import ../state { Allowance }
import ./steps {
  add_apartment, approve, enter_standing, log_in, map_garage, send_approval, set_allowance, set_up,
  with_server,
}

const garage_map = `
  {
    "spaces": [
      {"name": "A1", "size": "large", "accessible": true},
      {"name": "B1", "size": "large"},
      {"name": "C1", "size": "medium"},
      {"name": "C2", "size": "small"}
    ],
    "pairs": [{"front": "C1", "back": "C2"}]
  }
  `

type Edit = rights(Allowance?, Standing?) | approve(Bool) | invite | move_out

test "the manager maps the garage, and the map survives a crash" with scenarios {
  with_server(() => {
    manager = log_in("manager")
    expect manager.get("/garage").int_at("spaces.size") == 0
    expect anonymous().put("/garage", garage_map).status() == 401
    expect manager.put("/garage", garage_map).status() == 200

    refused = manager.put("/garage", garage_map.replace(`"back": "C2"`, `"back": "Z9"`))
    expect refused.status() == 400 and refused.text_at("field") == "pairs[0]"

    kill()
    start([])
    expect manager.get("/garage").text_at("pairs.0.back") == "C2"
    expect anonymous().get("/garage").status() == 401
  })
}

test "the manager lists apartments, and approves a need" with scenarios {
  with_server(() => {
    manager = log_in("manager")
    enter_standing(manager, "11", :no_space)
    add_apartment(manager, "12")
    expect send_approval(manager, "11").int_at("from_draw") == 1
    set_allowance(manager, "11", 2)
    expect manager.put("/apartments/11", `{"allowance":0}`).status() == 400
    expect send_approval(manager, "13").status() == 404
    expect manager.delete("/apartments/12").status() == 204

    listed = manager.get("/apartments")
    expect listed.int_at("apartments.size") == 1 and listed.int_at("apartments.0.allowance") == 2
    expect listed.text_at("apartments.0.last_year") == "no_space"
    expect listed.json_at("apartments.0.approved_need") == "true"
  })
}

test "entering last year's standing doesn't cost an apartment its second space" with scenarios {
  with_server(() => {
    manager = log_in("manager")
    set_allowance(manager, "11", 2)
    enter_standing(manager, "11", :leftover)
    expect manager.get("/apartments").int_at("apartments.0.allowance") == 2
  })
}

test "an apartment keeps whatever a request doesn't mention" (edits: List<Edit>) with scenarios {
  with_server(() => {
    manager = log_in("manager")
    add_apartment(manager, "11")
    var allowance = 1, last_year = Standing.first_choice, is_approved = false
    for change in edits {
      reply = match change {
        :rights(new_allowance, new_standing) => {
          allowance = new_allowance else allowance
          last_year = new_standing else last_year
          var body = json.object()
          if new_allowance is not none { body = body.put("allowance", allowance) }
          if new_standing is not none { body = body.put("last_year", last_year.name) }
          manager.put("/apartments/11", body.finish())
        }
        :approve(approved) => {
          is_approved = approved
          send_approval(manager, "11", approved)
        }
        :invite => manager.post("/apartments/11/invitation", "")
        :move_out => manager.delete("/apartments/11/resident")
      }

      expect reply.status() < 300
      listed = manager.get("/apartments")
      expect listed.int_at("apartments.0.allowance") == allowance
      expect listed.text_at("apartments.0.last_year") == last_year.name
      expect listed.json_at("apartments.0.approved_need") == "{is_approved}"
    }
  })
}

test "the allowances add up to no more vehicles than a draw takes" with scenarios {
  with_server(() => {
    manager = log_in("manager")
    for name in 0..333 { set_allowance(manager, "{name}", 6) }

    expect manager.put("/apartments/last", `{"allowance":3}`).text_at("error") == "too_many"
    set_allowance(manager, "last", 2)
  })
}

test "a resident sees the building, but can't manage it or see a neighbor's need" with scenarios {
  with_server(() => {
    ann = set_up(apartments: "11 12").residents["11"]
    listed = ann.get("/apartments")
    expect listed.text_at("yours") == "11"
    expect listed.json_at("apartments.0").contains("approved_need")
    expect not listed.json_at("apartments.1").contains("approved_need")

    expect map_garage(ann).status() == 403
    expect ann.put("/apartments/11", `{"allowance":2}`).status() == 403
    expect send_approval(ann, "11").status() == 403
    expect ann.post("/apartments/12/invitation", "").status() == 403
    expect ann.delete("/apartments/12/resident").status() == 403
    expect ann.delete("/apartments/12").status() == 403
  })
}
