// Where parking starts from, and who is served a space that comes free.
import server/scenarios { anonymous, day, power_loss, start }
import ./sample { as_drawn }
import ./steps {
  Building, add_apartment, ballot, conflict_of, garage_of, hold_draw, map_garage, moves_shown,
  open_draw, parking_shown, propose, proposed, record_of, set_allowance, skip_to_deadline, vote,
  with_server,
}

test "parking starts afresh from each draw that had ballots, and keeps its map" with scenarios {
  with_server(() => {
    building = sample.voted()
    Building { manager, residents } = building
    expect conflict_of(manager.get("/parking")) == "no_draw"
    expect conflict_of(propose(residents["13"], "13=S2")) == "no_draw"
    skip_to_deadline(manager)
    _ = record_of(manager)

    first = residents["21"].get("/parking")
    expect first.int_at("draw") == 1 and parking_shown(manager) == as_drawn
    expect first.json_at("apartments.1")
      == `{"apartment":"12","vehicles":[{"size":"large","space":"S1"}]}`
    expect first.json_at("apartments.4") == `{"apartment":"15","vehicles":[{"size":"small"}]}`
    expect anonymous().get("/parking").status() == 401

    without_s2 = garage_of("A1 S1 medium:B1 medium:B2", pairs: "B1+B2")
    expect map_garage(manager, without_s2).status() == 200
    _ = hold_draw(building, [])
    power_loss()
    start([])
    expect manager.get("/parking").body == first.body

    expect open_draw(manager, runs_for: day) == 3
    expect proposed(residents["13"], "13=B1 14=S2") == "pending"
    expect vote(residents["21"], ballot("S1"), draw: 3).status() == 204
    skip_to_deadline(manager, draw: 3)
    _ = record_of(manager, draw: 3)
    expect manager.get("/parking").int_at("draw") == 3
    expect parking_shown(manager) == "21=S1 | A1 B1 B2" and moves_shown(manager) == "1=lapsed"
  })
}

test "a deleted apartment loses its vehicles, and one that's listed again has none" with scenarios {
  with_server(() => {
    manager = sample.drawn().manager
    for name in ["15", "16", "13"] { expect manager.delete("/apartments/{name}").status() == 204 }
    add_apartment(manager, "13")
    expect parking_shown(manager) == "11=A1 12=S1 14=B1 | S2 B2"
  })
}

test "a space that's freed goes to the first who waits, with or without an account" with scenarios {
  with_server(() => {
    manager = sample.drawn().manager
    for name in ["13", "15"] {
      expect manager.delete("/apartments/{name}/resident").status() == 204
    }

    expect parking_shown(manager) == as_drawn
    expect manager.delete("/apartments/13").status() == 204
    expect parking_shown(manager) == "11=A1 12=S1 14=B1 15=S2 16=- | B2"
  })
}

test "a latecomer waits behind those who were in the draw" with scenarios {
  with_server(() => {
    Building { manager, residents } = sample.drawn()
    expect proposed(residents["21"], "21=-") == "done"
    expect proposed(residents["13"], "13=") == "done"
    expect manager.delete("/apartments/12/resident").status() == 204
    expect parking_shown(manager) == "11=A1 12=S1 14=B1 15=S2 16=- 21=- | B2"
    expect manager.delete("/apartments/12").status() == 204
    expect parking_shown(manager) == "11=A1 14=B1 15=S2 16=S1 21=- | B2"
  })
}

test "a second car may share with a neighbor who was named, and a third waits its turn"
    with scenarios {
  with_server(() => {
    Building { manager, residents } = sample.drawn(has_trust: true)
    expect parking_shown(manager) == as_drawn
    expect conflict_of(propose(residents["12"], "12=large:S1,-")) == "over_allowance"
    set_allowance(manager, "12", 3)
    expect proposed(residents["12"], "12=large:S1,-") == "done"
    expect parking_shown(manager) == "11=A1 12=S1,B2 13=S2 14=B1 15=- 16=- | "
    expect proposed(residents["12"], "12=large:S1,B2,-") == "done"
    expect proposed(residents["13"], "13=") == "done"
    expect parking_shown(manager) == "11=A1 12=S1,B2,- 14=B1 15=S2 16=- | "
  })
}
