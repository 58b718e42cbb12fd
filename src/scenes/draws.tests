// A draw from its opening to its record.
import json
import tasks
import server/scenarios { anonymous, day, kill, power_loss, start, wait }
import ../model
import ../order
import ../outcome { Miss }
import ../record
import ./steps {
  Building, ballot, closing_in, garage_of, hold_draw, log_in, map_garage, move_in, open_draw,
  put_in_order, record_of, send_approval, send_ballots, set_up, spaces_given, usual_ballots, vote,
  week, with_server,
}

// ## Opening

test "a draw needs a building and a deadline, and only one runs at a time" with scenarios {
  with_server(() => {
    expect log_in("manager").post("/draws", closing_in(week)).text_at("error") == "empty_building"
    Building { manager, residents } = set_up()
    expect open_draw(manager) == 1
    expect manager.post("/draws", closing_in(week)).text_at("error") == "draw_under_way"
    expect residents["11"].post("/draws/1/cancel", "").status() == 403
    expect manager.post("/draws/1/cancel", "").text_at("status") == "canceled"
    expect manager.post("/draws/1/cancel", "").status() == 409

    expect manager.post("/draws", closing_in(-365 * day)).text_at("field") == "closes_at"
    expect residents["11"].post("/draws", closing_in(week)).status() == 403
    expect open_draw(manager) == 2

    listed = residents["11"].get("/draws")
    expect listed.text_at("draws.0.commitment") != listed.text_at("draws.1.commitment")
    expect residents["11"].get("/draws/2").text_at("status") == "open"
      and residents["11"].get("/draws/3").status() == 404
  })
}

test "the building is fixed during a draw, but needs are approved until closing" with scenarios {
  with_server(() => {
    manager = set_up().manager
    expect open_draw(manager) == 1
    expect map_garage(manager).status() == 409
    expect manager.put("/apartments/11", `{"allowance":2}`).status() == 409
    expect manager.delete("/apartments/11").status() == 409
    expect send_approval(manager, "11").int_at("from_draw") == 1

    wait(week)
    expect manager.get("/draws/1").text_at("status") == "drawn"
    expect map_garage(manager).status() == 200
    expect send_approval(manager, "12").int_at("from_draw") == 2
  })
}

// ## Ballots

test "a resident can revise or withdraw a ballot until the deadline" with scenarios {
  with_server(() => {
    Building { manager, residents } = set_up()
    expect open_draw(manager) == 1
    expect vote(residents["11"], ballot("C1")).status() == 204
    expect vote(residents["11"], ballot("B1", trusts: "12")).status() == 204
    expect vote(residents["12"], ballot("")).status() == 204
    expect residents["12"].delete("/draws/1/ballot").status() == 204
    expect residents["12"].get("/draws/1/ballot").status() == 404
    expect vote(manager, ballot("")).status() == 403
    expect manager.get("/apartments").json_at("apartments.0.has_ballot") == "true"
    expect manager.delete("/apartments/11/resident").text_at("error") == "has_ballot"

    expect residents["11"].get("/draws/1/ballot").body == ballot("B1", trusts: "12")

    wait(week)
    expect vote(residents["11"], ballot("C2")).text_at("error") == "closed"
    expect residents["11"].delete("/draws/1/ballot").text_at("error") == "closed"
  })
}

test "a ballot that makes no sense is refused, with the field at fault" with scenarios {
  with_server(() => {
    Building { manager, residents } = set_up()
    expect open_draw(manager) == 1
    for (body, field) in [
      (`{"vehicles":[{"size":"huge","choices":[]}],"trusts":[]}`, "vehicles[0].size"),
      (ballot("large:B1 C1"), "vehicles[0].choices[1]"),
      (ballot("", trusts: "11"), "trusts[0]"),
      (ballot("", trusts: "99"), "trusts[0]"),
      (ballot("", trusts: "12 12"), "trusts[1]"),
      (`{"vehicles":[]}`, "vehicles"),
      (`{"vehicles":[{"size":"small"},{"size":"small"}]}`, "vehicles"),
    ] {
      refused = vote(residents["11"], body)
      expect refused.status() == 400 and refused.text_at("field") == field
    }
  })
}

test "a canceled draw's ballots don't carry over" with scenarios {
  with_server(() => {
    Building { manager, residents } = set_up()
    expect open_draw(manager) == 1
    expect vote(residents["11"], ballot("C1")).status() == 204
    expect manager.post("/draws/1/cancel", "").status() == 200
    expect open_draw(manager) == 2
    expect residents["11"].get("/draws/2/ballot").status() == 404
    expect vote(residents["11"], ballot(""), draw: 1).text_at("error") == "closed"
  })
}

// ## Closing

test "the draw runs by itself at the deadline, from the seed that was promised" with scenarios {
  with_server(() => {
    building = set_up()
    Building { manager, residents } = building
    expect open_draw(manager) == 1
    commitment = residents["13"].get("/draws/1").text_at("commitment")
    send_ballots(building, usual_ballots())
    expect send_approval(manager, "13").int_at("from_draw") == 1
    expect manager.get("/draws/1/record").status() == 404

    wait(week)
    published = record_of(residents["13"])
    expect spaces_given(published) == "11=C1 12=C2 13=A1"
    expect order.commitment(published.inputs.seed) == commitment
    expect published.inputs.entries.map(entry => entry.trusts.join(",")) == ["12", "11", ""]
    expect anonymous().get("/draws/1/record").status() == 401
    expect manager.post("/draws/1/cancel", "").text_at("error") == "draw_over"

    power_loss()
    start([])
    expect record_of(manager) == published
  })
}

test "a server that was down at the deadline draws when it's back" with scenarios {
  with_server(() => {
    Building { manager, residents } = set_up()
    expect open_draw(manager) == 1
    expect vote(residents["11"], ballot("B1")).status() == 204
    kill()
    wait(8 * day)
    start([])
    published = record_of(residents["11"])
    expect spaces_given(published) == "11=B1" and published.outcome.spare_spaces.size == 3
  })
}

test "the manager can close early once every ballot is in" with scenarios {
  with_server(() => {
    building = set_up()
    Building { manager, residents } = building
    expect open_draw(manager) == 1
    expect manager.post("/draws/1/close", "").text_at("error") == "ballots_missing"
    send_ballots(building, usual_ballots())
    expect residents["11"].post("/draws/1/close", "").status() == 403
    expect manager.post("/draws/1/close", "").text_at("status") == "closed"
    expect manager.post("/draws/1/close", "").status() == 409
    expect spaces_given(record_of(residents["11"])) == "11=C1 12=C2 13=B1"
  })
}

test "a ballot or an approval that races with closing counts if, and only if, it's accepted"
    with scenarios {
  with_server(() => {
    building = set_up()
    Building { manager, residents } = building
    expect open_draw(manager) == 1
    send_ballots(building, usual_ballots())
    replies = simulate(only: [], () => tasks.map_index(3, at => match at {
      0 => manager.post("/draws/1/close", "")
      1 => vote(residents["11"], ballot("A1"))
      else => send_approval(manager, "13")
    }))

    entries = record_of(residents["13"]).inputs.entries
    expect replies[0].status() == 202
    expect replies[1].status() == if entries[0].vehicles[0].choices == ["A1"] { 204 } else { 409 }

    // An approval is refused while the draw is worked out, and after that it's for the next one.
    if manager.get("/apartments").json_at("apartments.2.approved_need") == "true" {
      expect replies[2].int_at("from_draw") == if entries[2].approved_need { 1 } else { 2 }
    } else {
      expect replies[2].status() == 409 and not entries[2].approved_need
    }
  })
}

test "a draw that's canceled as it closes is either published or canceled, never both"
    with scenarios {
  with_server(() => {
    building = set_up()
    manager = building.manager
    expect open_draw(manager) == 1
    send_ballots(building, usual_ballots())
    steps = ["close", "cancel"]
    statuses = simulate(only: [], () => {
      tasks.map_index(2, at => manager.post("/draws/1/{steps[at]}", "").status())
    })

    wait(8 * day)
    seen = (manager.get("/draws/1").text_at("status"), manager.get("/draws/1/record").status())
    expect seen == if statuses[1] == 200 { ("canceled", 404) } else { ("drawn", 200) }
  })
}

test "whatever fails while a draw closes, it's drawn from every ballot" with scenarios {
  set_time_limit(5m)
  with_server(() => {
    building = set_up()
    expect open_draw(building.manager) == 1
    send_ballots(building, usual_ballots())
    simulate(() => {
      _ = building.manager.post("/draws/1/close", "")
      wait(5s)
    })

    wait(week)
    expect spaces_given(record_of(building.residents["11"])) == "11=C1 12=C2 13=B1"
  })
}

// ## The record

test "naming nobody can beat the order, and a newcomer can read that in the record" with scenarios {
  with_server(() => {
    building = set_up(garage_of("S1 B1 B2", pairs: "B1+B2"))
    put_in_order(building)
    published = hold_draw(building, [
      ("11", ballot("S1", trusts: "12")),
      ("12", ballot("S1", trusts: "11")),
      ("13", ballot("S1")),
    ])

    expect published.outcome.order == ["11", "12", "13"] and published.outcome.exact
    expect spaces_given(published) == "11=B1 12=B2 13=S1"
    no_room = Miss { space: "S1", reason: :no_room }
    expect published.outcome.placements.map(it => it.missed) == [[no_room], [no_room], []]

    earlier = building.manager.get("/draws/1/record").body
    expect move_in(building.manager, "at-14", "14").get("/draws/1/record").body == earlier
  })
}

test "replaying a record's inputs gives the record, byte for byte" with scenarios {
  with_server(() => {
    building = set_up()
    expect open_draw(building.manager) == 1
    residents = building.residents
    send_ballots(building, usual_ballots())
    wait(week)
    _ = record_of(residents["13"])

    published = residents["13"].get("/draws/1/record")
    sent = published.json_at("inputs")
    expect residents["13"].post("/replay", sent).body == published.body
    expect anonymous().post("/replay", sent).status() == 401
    expect residents["13"].post("/replay", sent.replace(`["C2"]`, `["Z9"]`)).status() == 400

    for _ in 2..20 { expect residents["13"].post("/replay", sent).status() == 200 }
    expect residents["13"].post("/replay", sent).status() == 429
    expect residents["11"].post("/replay", sent).status() == 200
  })
}

test "a record replays under the version that made it" with scenarios {
  with_server(() => {
    manager = log_in("manager")
    tower = model.random_tower(1, apartments: 8, percent_paired: 80)
    earlier = record.Record.of(tower, version: each(1, 2))
    sent = json.encode(earlier.inputs)
    expect manager.post("/replay?version={earlier.version}", sent).body == earlier.published().body
    expect manager.post("/replay", sent).int_at("version") == 3
    for unknown in [0, 4] {
      expect manager.post("/replay?version={unknown}", sent).status() == 400
    }
  })
}
