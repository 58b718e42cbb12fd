// What setting an allowance does to the parking.
import tasks
import server/scenarios { power_loss, start }
import ./sample { as_drawn }
import ./steps {
  Building, accept, answer_in, cars, conflict_of, moves_shown, open_draw, parking_shown, propose,
  proposed, record_of, set_allowance, skip_to_deadline, spaces_given, standings_shown,
  vehicles_shown, with_server,
}

test "a lowered allowance drops the last car, and the apartment keeps its place in line"
    with scenarios {
  with_server(() => {
    Building { manager, residents } = sample.drawn()
    set_allowance(manager, "15", 2)
    expect proposed(residents["15"], "15=-,medium:-") == "done"
    set_allowance(manager, "15", 1)
    expect vehicles_shown(manager, "15") == cars("-")
    expect proposed(residents["13"], "13=") == "done"
    expect parking_shown(manager) == "11=A1 12=S1 14=B1 15=S2 16=- | B2"
  })
}

test "a dropped car stays dropped, and the move that added it stays as it was sent" with scenarios {
  with_server(() => {
    Building { manager, residents } = sample.drawn()
    set_allowance(manager, "12", 3)
    move = propose(residents["12"], "12=large:S1,medium:-,-")
    expect move.text_at("status") == "done" and move.int_at("apartments.0.vehicles.size") == 3
    set_allowance(manager, "12", 2)
    expect vehicles_shown(manager, "12") == cars("large:S1,medium:-")

    power_loss()
    start([])
    expect vehicles_shown(manager, "12") == cars("large:S1,medium:-")
    set_allowance(manager, "12", 3)
    expect vehicles_shown(manager, "12") == cars("large:S1,medium:-")
    expect manager.get("/moves").json_at("moves") == "[{move.body}]"
  })
}

test "an allowance lapses the apartment's own moves, and only if it drops a car" with scenarios {
  with_server(() => {
    Building { manager, residents } = sample.drawn()
    set_allowance(manager, "12", 3)
    expect proposed(residents["12"], "12=large:S1,-") == "done"
    expect proposed(residents["13"], "13=B1 14=S2") == "pending"
    expect proposed(residents["12"], "12=large:S1,B2 14=B1") == "pending"
    set_allowance(manager, "12", 2)
    expect moves_shown(manager) == "1=done 2=pending 3=pending"
    set_allowance(manager, "12", 1)
    expect vehicles_shown(manager, "12") == cars("large:S1")
    expect moves_shown(manager) == "1=done 2=pending 3=lapsed"
  })
}

test "an allowance that's refused drops nothing" with scenarios {
  with_server(() => {
    Building { manager, residents } = sample.drawn()
    set_allowance(manager, "15", 2)
    expect proposed(residents["15"], "15=-,-") == "done"
    expect residents["15"].put("/apartments/15", `{"allowance":1}`).status() == 403
    expect manager.put("/apartments/15", `{"allowance":0}`).status() == 400
    expect conflict_of(manager.put("/apartments/15", `{"allowance":1,"last_year":"leftover"}`))
      == "already_drawn"
    expect open_draw(manager) == 2
    expect conflict_of(manager.put("/apartments/15", `{"allowance":1}`)) == "draw_under_way"
    expect vehicles_shown(manager, "15") == cars("-,-")

    expect manager.post("/draws/2/cancel", "").status() == 200
    set_allowance(manager, "15", 1)
    expect parking_shown(manager) == as_drawn
  })
}

test "a lowered allowance takes no space away, and drops a car that waits in its place"
    with scenarios {
  with_server(() => {
    Building { manager, residents } = sample.drawn(has_trust: true)
    set_allowance(manager, "12", 4)
    expect proposed(residents["12"], "12=large:S1,medium:-,large:-,B2") == "done"
    set_allowance(manager, "12", 3)
    expect vehicles_shown(manager, "12") == cars("large:S1,medium:-,B2")
    set_allowance(manager, "12", 1)
    expect parking_shown(manager) == "11=A1 12=S1,B2 13=S2 14=B1 15=- 16=- | "

    expect proposed(residents["12"], "12=large:S1 14=B2") == "pending"
    set_allowance(manager, "12", 1)
    expect vehicles_shown(manager, "12") == cars("large:S1,B2")
    expect accept(residents["14"], 2).text_at("status") == "done"
  })
}

test "an apartment over its allowance keeps its spaces, and gains none until that's raised"
    with scenarios {
  with_server(() => {
    Building { manager, residents } = sample.drawn()
    set_allowance(manager, "12", 2)
    expect proposed(residents["12"], "12=large:-,large:S1") == "done"
    set_allowance(manager, "12", 1)
    for name in ["15", "16", "11"] { expect proposed(residents[name], "{name}=") == "done" }
    expect parking_shown(manager) == "12=-,S1 13=S2 14=B1 | A1 B2"
    set_allowance(manager, "12", 2)
    expect parking_shown(manager) == "12=A1,S1 13=S2 14=B1 | B2"
  })
}

test "an apartment with no account loses its extra car, and its record and standing stay"
    with scenarios {
  with_server(() => {
    manager = sample.voted(cars_at_15: 2).manager
    skip_to_deadline(manager)
    expect spaces_given(record_of(manager)).contains("15=none 15=none")
    (published, standings) = (manager.get("/draws/1/record"), standings_shown(manager))
    expect manager.delete("/apartments/15/resident").status() == 204
    expect vehicles_shown(manager, "15") == cars("-,-")

    set_allowance(manager, "15", 1)
    expect parking_shown(manager) == as_drawn and moves_shown(manager) == ""
    expect manager.get("/draws/1/record").body == published.body
    expect manager.post("/replay", published.json_at("inputs")).body == published.body
    expect standings_shown(manager) == standings and standings.contains("15=no_space")
  })
}

test "a move that races with a lowered allowance keeps its space, or else has lapsed"
    with scenarios {
  with_server(() => {
    Building { manager, residents } = sample.drawn()
    set_allowance(manager, "12", 2)
    expect proposed(residents["12"], "12=large:S1,-") == "done"
    expect proposed(residents["12"], "12=large:S1,B2 14=B1") == "pending"
    replies = simulate(only: [], () => tasks.map_index(2, at => match at {
      0 => manager.put("/apartments/12", `{"allowance":1}`)
      else => accept(residents["14"], 2)
    }))

    expect replies[0].status() == 204
    seen = (answer_in(replies[1]), vehicles_shown(manager, "12"))
    expect seen == ("done", cars("large:S1,B2")) or seen == ("move_over", cars("large:S1"))
  })
}
