// What nobody may learn: a neighbor's ballot or approval, and the seed.
import server/scenarios { Reply, anonymous, day, wait }
import server/two_worlds
import ./steps {
  Building, accept, approve, ballot, closing_in, open_draw, proposed, record_of, send_ballots,
  set_up, usual_ballots, vote, week, with_server,
}

// The probing takes weeks of simulated time, and a deadline would end the draw.
const years = 70 * 365 * day

// Closes draw 1 and begins a move, which shows the probing how those are done, and opens draw 2.
fn open_second_draw() -> Building {
  building = set_up()
  expect open_draw(building.manager) == 1
  send_ballots(building, usual_ballots())
  expect building.manager.post("/draws/1/close", "").status() == 202
  _ = record_of(building.manager)
  expect proposed(building.residents["12"], "11=medium:C1 12=B1 13=C2") == "pending"
  expect accept(building.residents["13"], 1).status() == 200
  expect open_draw(building.manager, runs_for: years) == 2
  building
}

// 13 doesn't vote, since closing is meant to reveal the ballots.
test "nobody else can tell what's on a ballot, not even a neighbor whom it names" with scenarios {
  set_time_limit(5m)
  two_worlds.run(with_server, worlds => {
    Building { manager, residents } = open_second_draw()
    expect vote(residents["12"], ballot("C2", trusts: "11"), draw: 2).status() == 204
    _ = worlds.secretly_either(
      owner: residents["11"],
      outsiders: [manager, residents["12"], residents["13"], anonymous()],
      () => vote(residents["11"], ballot("medium:C1", trusts: "12"), draw: 2),
      () => vote(residents["11"], ballot("large:B1", trusts: "13"), draw: 2),
    )

    expect residents["12"].delete("/draws/2/ballot").status() == 204
    expect vote(residents["12"], ballot("C1", trusts: "11"), draw: 2).status() == 204
    expect manager.post("/draws/2/close", "").text_at("error") == "ballots_missing"
    expect [residents["12"], residents["13"], anonymous()].map(
      it => it.post("/draws/2/close", "").status()
    ) == [403, 403, 401]
    worlds.also_get(["/draws/2/ballot", "/draws/2/record"])
  })
}

// Every ballot is in, so here the draw is closed, and its record is compared too.
test "not even closing shows which neighbor was named in vain" with scenarios {
  set_time_limit(5m)
  two_worlds.run(with_server, worlds => {
    Building { manager, residents } = set_up()
    expect open_draw(manager, runs_for: years) == 1
    expect vote(residents["12"], ballot("C2", trusts: "13")).status() == 204
    expect vote(residents["13"], ballot("C2")).status() == 204
    _ = worlds.secretly_either(
      owner: residents["11"],
      outsiders: [manager, residents["12"], residents["13"]],
      () => vote(residents["11"], ballot("medium:C1", trusts: "12")),
      () => vote(residents["11"], ballot("medium:C1", trusts: "13")),
    )

    expect residents["11"].get("/draws/1/ballot").status() == 200
    expect manager.post("/draws/1/close", "").status() == 202
    expect record_of(residents["12"]).inputs.entries.size == 3
    expect proposed(residents["12"], "12= 13=") == "pending"
  })
}

// A move for a bay is meant to depend on the approvals.
test "a neighbor can't tell whether an apartment has voted, or, but by a move, has an approved need"
    with scenarios {
  set_time_limit(5m)
  is_approved = each(true, false)
  meant_to_tell: List<Str> = if is_approved { ["POST /moves"] } else { [] }
  two_worlds.run(with_server, except: meant_to_tell, worlds => {
    Building { manager, residents } = open_second_draw()
    _ = worlds.secretly(owner: residents["11"], outsiders: [residents["12"], anonymous()], () => {
      if is_approved { approve(manager, "11") }
      vote(residents["11"], ballot("medium:A1", trusts: "12"), draw: 2)
    })

    expect residents["12"].delete("/draws/2/ballot").status() == 204
    for neighbor in [residents["12"], residents["13"]] {
      expect vote(neighbor, ballot("A1", trusts: "11"), draw: 2).status() == 204
    }
  })
}

// The two worlds always have the same seed, so they wouldn't notice this one.
test "no reply has the seed until the record is out" with scenarios {
  with_server(() => {
    Building { manager, residents } = set_up()
    expect open_draw(manager) == 1
    expect manager.post("/draws/1/cancel", "").status() == 200
    var replies: List<Reply> = [
      manager.post("/draws", closing_in(week)),
      vote(residents["11"], ballot("C1"), draw: 2),
      manager.post("/draws/2/close", ""),
    ]

    for path in [
      "/garage", "/apartments", "/draws", "/draws/2", "/draws/2/ballot", "/draws/2/record",
    ] {
      replies += [manager.get(path), residents["11"].get(path)]
    }

    wait(week)
    seed = record_of(residents["11"], draw: 2).inputs.seed
    expect seed.size == 64 and not replies.any(reply => reply.contains(seed))
  })
}
