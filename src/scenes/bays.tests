// Keeping bays, and the other halves of their pairs, for approved needs.
import server/scenarios
import ./sample
import ./steps {
  Ballots, Building, accept, approve, ballot, conflict_of, garage_of, hold_draw, parking_shown,
  propose, proposed, put_in_order, send_approval, set_allowance, set_up, with_server,
}

test "a bay is kept for an approved need that has none" with scenarios {
  with_server(() => {
    Building { manager, residents } = sample.drawn()
    expect conflict_of(propose(residents["11"], "11=S2 13=A1")) == "bay_needed"
    approve(manager, "13")
    expect proposed(residents["11"], "11=") == "done"
    expect parking_shown(manager) == "12=S1 13=S2 14=B1 15=- 16=- | A1 B2"
    expect proposed(residents["13"], "13=A1") == "done"
    expect parking_shown(manager) == "12=S1 13=A1 14=B1 15=S2 16=- | B2"

    approve(manager, "21")
    expect proposed(residents["21"], "21=-") == "done"
    expect proposed(residents["13"], "13=") == "done"
    expect parking_shown(manager) == "12=S1 14=B1 15=S2 16=- 21=A1 | B2"
  })
}

test "a bay that's kept for a need is given out as soon as the approval ends" with scenarios {
  with_server(() => {
    manager = sample.drawn().manager
    approve(manager, "13")
    expect manager.delete("/apartments/11").status() == 204
    expect parking_shown(manager) == "12=S1 13=S2 14=B1 15=- 16=- | A1 B2"
    ended = if each(true, false) {
      send_approval(manager, "13", approved: false)
    } else {
      manager.delete("/apartments/13/resident?approval=withdraw")
    }

    expect ended.status() < 300
    expect parking_shown(manager) == "12=S1 13=S2 14=B1 15=A1 16=- | B2"
  })
}

test "an approved apartment can't pass its bay to its other car while a need lacks one"
    with scenarios {
  with_server(() => {
    ballots: Ballots = [("11", ballot("A1,S1")), ("13", ballot("S2"))]
    building = set_up(garage_of("A1 A2 S1 S2"), "11 13")
    Building { manager, residents } = building
    set_allowance(manager, "11", 2)
    approve(manager, "11")
    put_in_order(building)
    _ = hold_draw(building, ballots)
    expect parking_shown(manager) == "11=A1,S1 13=S2 | A2"
    if each(true, false) {
      approve(manager, "13")
      for move in ["11=A2,A1", "11=S1,A1"] {
        expect conflict_of(propose(residents["11"], move)) == "bay_needed"
      }

      expect proposed(residents["11"], "11=A2,S1") == "done"
      expect proposed(residents["13"], "13=A1") == "done"
    } else {
      expect proposed(residents["11"], "11=A2,A1") == "done"

      // The ordinary car held A1 before this need was approved, so it may stay.
      approve(manager, "13")
      expect proposed(residents["11"], "11=S1,medium:A1") == "done"
    }
  })
}

test "an approved need is served a bay, and nothing else, while it's over its allowance"
    with scenarios {
  with_server(() => {
    ballots: Ballots = [
      ("11", ballot("A1")),
      ("12", ballot("S2")),
      ("13", ballot("S1")),
      ("14", ballot("")),
    ]

    building = set_up(garage_of("A1 S1 S2"), "11 12 13 14")
    Building { manager, residents } = building
    approve(manager, "11")
    put_in_order(building)
    _ = hold_draw(building, ballots)
    set_allowance(manager, "12", 2)
    expect proposed(residents["12"], "12=-,S2") == "done"
    approve(manager, "12")
    set_allowance(manager, "12", 1)
    expect proposed(residents["13"], "13=") == "done"
    expect parking_shown(manager) == "11=A1 12=-,S2 14=S1 | "
    expect proposed(residents["11"], "11=") == "done"
    expect parking_shown(manager) == "12=A1,S2 14=S1 | "
    expect conflict_of(propose(residents["12"], "12=A1,S2")) == "over_allowance"
  })
}

test "an approved need that sent no ballot waits until a bay comes free" with scenarios {
  with_server(() => {
    building = set_up(garage_of("A1 S1"))
    Building { manager, residents } = building
    approve(manager, "11")
    put_in_order(building)
    _ = hold_draw(building, [("12", ballot("A1")), ("13", ballot("S1"))])
    expect proposed(residents["11"], "11=-") == "done"
    expect parking_shown(manager) == "11=- 12=A1 13=S1 | "

    expect proposed(residents["13"], "13= 12=S1") == "pending"
    expect accept(residents["12"], 2).text_at("status") == "done"
    expect parking_shown(manager) == "11=A1 12=S1 | "
  })
}

// ## Bays in pairs

// A1 is paired with P. After the draw 12 is approved, and 11 gives up A1.
fn with_paired_bay_freed(has_trust: Bool) -> Building {
  ballots: Ballots = [
    ("11", ballot("A1")),
    ("12", ballot("S1", trusts: if has_trust { "14" } else { "" })),
    ("13", ballot("")),
    ("14", ballot("", trusts: if has_trust { "12" } else { "" })),
  ]

  building = set_up(garage_of("A1 P S1", pairs: "A1+P"), "11 12 13 14")
  approve(building.manager, "11")
  put_in_order(building)
  _ = hold_draw(building, ballots)
  expect parking_shown(building.manager) == "11=A1 12=S1 13=- 14=- | P"
  approve(building.manager, "12")
  expect proposed(building.residents["11"], "11=") == "done"
  building
}

test "the other half of a spare bay's pair is kept while a need lacks that bay" with scenarios {
  with_server(() => {
    Building { manager, residents } = with_paired_bay_freed(has_trust: false)
    expect parking_shown(manager) == "12=S1 13=- 14=- | A1 P"
    expect conflict_of(propose(residents["13"], "13=P")) == "bay_needed"
    expect proposed(residents["12"], "12=A1") == "done"
    expect parking_shown(manager) == "12=A1 13=S1 14=- | P"
  })
}

test "the other half of a spare bay's pair goes to a neighbor whom the need trusts" with scenarios {
  with_server(() => {
    Building { manager, residents } = with_paired_bay_freed(has_trust: true)
    expect parking_shown(manager) == "12=S1 13=- 14=P | A1"
    expect proposed(residents["12"], "12=A1") == "done"
    expect parking_shown(manager) == "12=A1 13=S1 14=P | "
  })
}

test "an approved vehicle can't pass the kept half of a pair to its apartment's other car"
    with scenarios {
  with_server(() => {
    building = set_up(garage_of("A1 A2 P S1 S2", pairs: "A1+P"), "11 12")
    Building { manager, residents } = building
    set_allowance(manager, "11", 2)
    put_in_order(building)
    _ = hold_draw(building, [("11", ballot("P,S1")), ("12", ballot("S2"))])
    expect parking_shown(manager) == "11=P,S1 12=S2 | A1 A2"

    for name in ["11", "12"] { approve(manager, name) }
    expect conflict_of(propose(residents["11"], "11=A2,P")) == "bay_needed"
    expect proposed(residents["11"], "11=A2,S1") == "done"
    expect proposed(residents["12"], "12=A1") == "done"
  })
}

test "another approved vehicle may take the other half of a spare bay's pair" with scenarios {
  with_server(() => {
    building = set_up(garage_of("A1 P S1 S2", pairs: "A1+P"), "11 12")
    Building { manager, residents } = building
    put_in_order(building)
    _ = hold_draw(building, [("11", ballot("S1")), ("12", ballot("S2"))])
    expect parking_shown(manager) == "11=S1 12=S2 | A1 P"

    for name in ["11", "12"] { approve(manager, name) }
    expect proposed(residents["11"], "11=P") == "done"
    expect conflict_of(propose(residents["12"], "12=A1")) == "no_trust"
  })
}
