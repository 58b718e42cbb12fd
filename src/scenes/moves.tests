// Proposing and answering moves.
import tasks
import server/scenarios { Reply, anonymous, kill, power_loss, start }
import ./sample { as_drawn }
import ./steps {
  Ballots, Building, accept, ballot, conflict_of, decline, garage_of, hold_draw, move_in,
  moves_shown, parking_shown, propose, proposed, put_in_order, same_ballot, set_allowance, set_up,
  standings_shown, with_server,
}

test "a proposal that's refused leaves no trace" with scenarios {
  with_server(() => {
    Building { manager, residents } = sample.drawn()
    expect propose(manager, "13=S2").status() == 403
      and propose(anonymous(), "13=S2").status() == 401
    for move in ["12=large:S1", "", "99=Z9"] {
      expect propose(residents["13"], move).status() == 403
    }

    for (move, field) in [
      ("13=S2 99=", "apartments[1].apartment"),
      ("13=S2 13=", "apartments[1].apartment"),
      ("13=Z9", "apartments[0].vehicles[0].space"),
      ("13=medium:S2", "apartments[0].vehicles[0].space"),
      ("13=S2 15=-,S2", "apartments[1].vehicles[1].space"),
    ] {
      refused = propose(residents["13"], move)
      expect refused.status() == 400 and refused.text_at("field") == field
    }

    expect residents["13"].post("/moves", `{"apartments":[{"apartment":"13"}]}`).status() == 400
    expect conflict_of(propose(residents["13"], "13=-,-,-,-,-,-,-")) == "over_allowance"
    expect conflict_of(propose(residents["13"], "13=S1")) == "taken"
    expect parking_shown(manager) == as_drawn and moves_shown(manager) == ""
    expect propose(residents["14"], "14=S2 13=B1").body
      == `{"number":1,"status":"pending","apartments":[`
        + `{"apartment":"14","vehicles":[{"size":"small","space":"S2"}]},`
        + `{"apartment":"13","vehicles":[{"size":"small","space":"B1"}]}],"accepted":["14"]}`
  })
}

test "two neighbors share a pair once both have accepted that" with scenarios {
  with_server(() => {
    Building { manager, residents } = sample.drawn()
    expect conflict_of(propose(residents["16"], "16=B2")) == "no_trust"
    first = propose(residents["16"], "16=B2 14=B1")
    expect first.int_at("number") == 1 and first.json_at("accepted") == `["16"]`
    expect propose(residents["15"], "15=B2 14=B1").int_at("number") == 2
    expect moves_shown(residents["13"]) == "" and moves_shown(residents["15"]) == "2=pending"
    expect moves_shown(manager) == "1=pending 2=pending"
    expect accept(residents["13"], 1).status() == 404
      and decline(residents["13"], 1).status() == 404

    power_loss()
    start([])
    done = accept(residents["14"], 1)
    expect done.status() == 200 and done.text_at("status") == "done"
    expect done.json_at("accepted") == `["14","16"]`
    expect parking_shown(manager) == "11=A1 12=S1 13=S2 14=B1 15=- 16=B2 | "
    expect moves_shown(residents["13"]) == "1=done" and accept(residents["13"], 1).status() == 404
    expect conflict_of(decline(residents["16"], 1)) == "move_over"

    expect conflict_of(accept(residents["14"], 2)) == "taken"
    expect moves_shown(residents["14"]) == "1=done 2=pending"
    expect manager.get("/moves").json_at("moves.1.accepted") == `["15"]`
    declined = decline(residents["14"], 2)
    expect declined.status() == 200 and declined.text_at("status") == "declined"
    expect conflict_of(accept(residents["14"], 2)) == "move_over"
    expect proposed(residents["14"], "14=medium:B1") == "done"
    expect moves_shown(residents["13"]) == "1=done 3=done"
  })
}

test "three apartments trade places when the last accepts, and the record stays as it was"
    with scenarios {
  with_server(() => {
    Building { manager, residents } = sample.drawn()
    (published, standings) = (manager.get("/draws/1/record").body, standings_shown(manager))
    expect propose(residents["12"], "12=large:S2 13=B1 14=S1").status() == 400
    expect proposed(residents["12"], "12=S2 13=B1 14=S1") == "pending"
    for _ in 0..2 {
      expect accept(residents["13"], 1).json_at("accepted") == `["12","13"]`
      expect parking_shown(manager) == as_drawn
    }

    expect accept(residents["14"], 1).text_at("status") == "done"
    expect parking_shown(manager) == "11=A1 12=S2 13=B1 14=S1 15=- 16=- | B2"
    expect manager.get("/draws/1/record").body == published
      and standings_shown(manager) == standings
  })
}

test "a move can hand a space past those who wait" with scenarios {
  with_server(() => {
    building = set_up(garage_of("S1"))
    Building { manager, residents } = building
    put_in_order(building)
    _ = hold_draw(building, same_ballot(["11", "12"], ballot("S1")))
    expect parking_shown(manager) == "11=S1 12=- | "

    expect proposed(residents["11"], "11= 13=S1") == "pending"
    expect accept(residents["13"], 1).text_at("status") == "done"
    expect parking_shown(manager) == "12=- 13=S1 | "
    expect proposed(residents["13"], "13=") == "done"
    expect parking_shown(manager) == "12=S1 | "
  })
}

test "when two moves race for one space, exactly one is done" with scenarios {
  with_server(() => {
    Building { manager, residents } = sample.drawn()
    rivals = ["15", "16"]
    for name in rivals {
      expect proposed(residents["14"], "14=B1 {name}=B2") == "pending"
    }

    replies =
      simulate(only: [], () => tasks.map_index(2, at => accept(residents[rivals[at]], at + 1)))

    winner = replies.find_where(reply => reply.status() == 200) else panic("one of them is first")
    expect conflict_of(replies[1 - winner]) == "taken"
    expect parking_shown(manager).ends_with(["15=B2 16=- | ", "15=- 16=B2 | "][winner])
  })
}

test "whatever fails as a move is accepted, it happens whole, with its serving, or not at all"
    with scenarios {
  set_time_limit(5m)
  with_server(() => {
    Building { manager, residents } = sample.drawn()
    expect proposed(residents["13"], "13=B1 14=B2") == "pending"
    reply = simulate(() => accept(residents["14"], 1))

    seen = (moves_shown(manager), parking_shown(manager))
    is_done = seen == ("1=done", "11=A1 12=S1 13=B1 14=B2 15=S2 16=- | ")
    expect is_done or (seen == ("1=pending", as_drawn) and reply.end is not :status(200))
  })
}

// ## Lapsing

test "a move lapses when a party's account is removed, and a newcomer can't accept it"
    with scenarios {
  with_server(() => {
    Building { manager, residents } = sample.drawn()
    expect proposed(residents["13"], "13=B1 14=S2") == "pending"
    expect accept(manager, 1).status() == 403 and decline(manager, 1).status() == 403
    expect manager.delete("/apartments/14/resident").status() == 204
    expect moves_shown(residents["13"]) == "1=lapsed"
    expect conflict_of(propose(residents["13"], "13=B1 14=S2")) == "no_resident"
    expect conflict_of(propose(residents["13"], "13=S1")) == "taken"
    expect propose(residents["13"], "12=large:S1").status() == 403

    newcomer = move_in(manager, "newcomer", "14")
    expect conflict_of(accept(newcomer, 1)) == "move_over"
    expect conflict_of(decline(newcomer, 1)) == "move_over"
    expect proposed(residents["13"], "13=B1 14=S2") == "pending"
    expect accept(newcomer, 2).text_at("status") == "done"
  })
}

test "a move lapses when a party is served or changes its car, and not when it stays put"
    with scenarios {
  with_server(() => {
    Building { manager, residents } = sample.drawn()
    for name in ["15", "16"] {
      expect proposed(residents[name], "{name}=B2 14=B1") == "pending"
    }

    expect proposed(residents["14"], "14=B1") == "done"
    expect moves_shown(manager) == "1=pending 2=pending 3=done"
    expect manager.delete("/apartments/13").status() == 204
    expect moves_shown(manager) == "1=lapsed 2=pending 3=done"

    // Changing back doesn't revive it.
    for move in ["14=medium:B1", "14=B1"] { expect proposed(residents["14"], move) == "done" }
    expect conflict_of(accept(residents["14"], 2)) == "move_over"
  })
}

test "a move lapses when a party reorders its cars, or is served the space that it gave up"
    with scenarios {
  with_server(() => {
    building = set_up(garage_of("S1 S2 S3"), "11 12")
    Building { manager, residents } = building
    set_allowance(manager, "11", 2)
    put_in_order(building)
    _ = hold_draw(building, [("11", ballot("S1,S2")), ("12", ballot("S3"))])
    expect parking_shown(manager) == "11=S1,S2 12=S3 | "

    expect proposed(residents["12"], "12=S1 11=S3,S2") == "pending"
    expect proposed(residents["11"], "11=S2,S1") == "done"
    expect moves_shown(manager) == "1=lapsed 2=done"

    expect proposed(residents["11"], "11=S2,S3 12=S1") == "pending"
    expect proposed(residents["12"], "12=-") == "done"
    expect parking_shown(manager) == "11=S2,S1 12=S3 | "
    expect moves_shown(manager) == "1=lapsed 2=done 3=lapsed 4=done"
  })
}

test "a draw lapses a move even if it leaves its parties as they were" with scenarios {
  with_server(() => {
    building = sample.drawn()
    Building { manager, residents } = building
    expect proposed(residents["14"], "14=B1 21=B2") == "pending"
    _ = hold_draw(building, [])
    expect moves_shown(manager) == "1=pending"
    _ = hold_draw(building, [("14", ballot("B1"))])
    expect moves_shown(manager) == "1=lapsed" and parking_shown(manager) == "14=B1 | A1 S1 S2 B2"
  })
}

// ## The limit on proposals

fn two_neighbors() -> Ballots { [("12", ballot("S1")), ("13", ballot("S2"))] }

fn drawn_neighbors() -> Building {
  building = set_up(garage_of("S1 S2"), "12 13")
  _ = hold_draw(building, two_neighbors())
  building
}

const swap_move = "12=S2 13=S1"

fn is_over_limit(reply: Reply) -> Bool {
  reply.status() == 429 and reply.text_at("error") == "too_many_moves"
}

test "an apartment proposes 100 moves, and then only answers until parking starts afresh"
    with scenarios {
  with_server(() => {
    building = drawn_neighbors()
    Building { manager, residents } = copy building
    expect conflict_of(propose(residents["13"], "13=S1")) == "taken"
    for _ in 0..100 { expect proposed(residents["13"], "13=S2") == "done" }

    kill()
    start([])
    expect is_over_limit(propose(residents["13"], each("13=S2", "13=")))
    expect conflict_of(propose(residents["13"], "13=S1")) == "taken"
    expect parking_shown(manager) == "12=S1 13=S2 | "
    expect propose(residents["12"], swap_move).int_at("number") == 101
    expect accept(residents["13"], 101).text_at("status") == "done"

    // None of these starts parking afresh, or removes 13's account.
    _ = hold_draw(building, [])
    set_allowance(manager, "13", 2)
    expect is_over_limit(propose(residents["13"], "13=S1"))

    _ = hold_draw(building, two_neighbors())
    expect propose(residents["13"], "13=S2").int_at("number") == 102
  })
}

test "of 500 proposals on 16 connections 100 are taken, and a new resident begins again"
    with scenarios {
  set_time_limit(5m)
  with_server(() => {
    Building { manager, residents } = drawn_neighbors()
    replies = tasks
      .map_index(16, connection => {
        List.filled_by((500 - connection).ceil_div(16), _ => propose(residents["13"], swap_move))
      })
      .flat_map(it => it)

    expect replies.count(reply => reply.status() == 201) == 100
    expect replies.count(reply => is_over_limit(reply)) == 400
    expect residents["12"].get("/moves").int_at("moves.size") == 100
    expect decline(residents["12"], 1).status() == 200
    expect decline(residents["13"], 2).status() == 200
    expect is_over_limit(propose(residents["13"], swap_move))

    expect manager.delete("/apartments/13/resident").status() == 204
    expect propose(move_in(manager, "newcomer", "13"), swap_move).int_at("number") == 101
  })
}
