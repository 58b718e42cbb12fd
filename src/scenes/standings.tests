// How an apartment's `last_year` is earned and kept.
import server/scenarios { day, wait }
import ../inputs { Standing }
import ../model
import ./steps {
  Ballots, Building, add_apartment, ballot, enter_standing, garage_of, hold_draw, move_in,
  open_draw, parking_shown, put_in_order, record_of, same_ballot, send_ballots, send_standing,
  set_allowance, set_up, spaces_given, standings_shown, week, with_server,
}

fn want_b1(apartments: [Text]) -> Ballots { same_ballot(apartments, ballot("B1")) }

// Everyone wants B1 and then A1, so the last to choose gets a leftover, and is first the next year.
test "last year's worst placed go first" with scenarios {
  with_server(() => {
    building = set_up()
    Building { manager, residents } = building
    expect open_draw(manager) == 1
    expect manager.post("/draws/1/cancel", "").status() == 200
    enter_standing(manager, "12", :no_space)
    enter_standing(manager, "13", :leftover)

    for (draw, expected) in [
      (2, "11=C1 12=B1 13=A1"),
      (3, "11=B1 12=C1 13=A1"),
      (4, "11=C1 12=B1 13=A1"),
    ] {
      expect open_draw(manager) == draw
      send_ballots(building, same_ballot(residents.keys(), ballot("medium:B1 A1")), draw)
      expect manager.post("/draws/{draw}/close", "").status() == 202
      expect spaces_given(record_of(residents["11"], draw)) == expected
    }

    expect send_standing(manager, "12", :no_space).status() == 409
    expect residents["11"].get("/apartments").text_at("apartments.0.last_year") == "leftover"
  })
}

test "a draw that closes before anyone has voted doesn't cost the worst placed their turn"
    with scenarios {
  with_server(() => {
    manager = set_up(apartments: "").manager
    enter_standing(manager, "11", :no_space)
    expect open_draw(manager) == 1
    wait(week)
    expect record_of(manager).inputs.entries.is_empty()

    expect manager.get("/apartments").text_at("apartments.0.last_year") == "no_space"
    enter_standing(manager, "11", :leftover)
  })
}

test "an apartment that misses the first draw keeps the standing that was entered" with scenarios {
  with_server(() => {
    building = set_up(garage_of("B1 B2"), "11 12")
    Building { manager, residents } = building
    enter_standing(manager, "11", :no_space)
    enter_standing(manager, "12", :leftover)
    expect spaces_given(hold_draw(building, want_b1(["12"]))) == "12=B1"
    expect standings_shown(residents["11"]) == "11=no_space 12=first_choice"

    published = hold_draw(building, want_b1(["11", "12"]))
    expect published.outcome.order == ["11", "12"]
    expect published.inputs.entries[0].last_year == :no_space
  })
}

test "an apartment that misses two draws keeps the standing that it earned" with scenarios {
  with_server(() => {
    building = set_up(garage_of("B1"), "11 12")
    Building { manager, residents } = building
    enter_standing(manager, "11", :leftover)
    expect spaces_given(hold_draw(building, want_b1(["11", "12"]))) == "11=B1 12=none"
    for _ in 0..2 {
      expect spaces_given(hold_draw(building, want_b1(["11"]))) == "11=B1"
      expect standings_shown(residents["12"]) == "11=first_choice 12=no_space"
    }

    expect spaces_given(hold_draw(building, want_b1(["11", "12"]))) == "11=none 12=B1"
    expect standings_shown(residents["12"]) == "11=no_space 12=first_choice"
  })
}

test "deleting an apartment and listing it again doesn't wipe out its standing" with scenarios {
  with_server(() => {
    building = set_up(garage_of("B1"), "12")
    Building { manager, residents } = building
    enter_standing(manager, "11", :no_space)
    _ = hold_draw(building, want_b1(["12"]))
    expect manager.delete("/apartments/11").status() == 204
    add_apartment(manager, "11")
    expect standings_shown(residents["12"]) == "11=no_space 12=first_choice"
  })
}

// ## With several cars

test "an apartment that wants one space for both its cars doesn't win it every year"
    with scenarios {
  with_server(() => {
    ballots: Ballots = [("11", ballot("S1,S1")), ("12", ballot("S1 S2"))]
    building = set_up(garage_of("S1 S2 S3"), "11 12")
    set_allowance(building.manager, "11", 2)
    put_in_order(building)
    _ = hold_draw(building, ballots)
    expect parking_shown(building.manager) == "11=S1,S3 12=S2 | "
    expect standings_shown(building.manager) == "11=first_choice 12=top_five"

    _ = hold_draw(building, ballots)
    expect parking_shown(building.manager) == "11=S2,S3 12=S1 | "
    expect standings_shown(building.manager) == "11=leftover 12=first_choice"
  })
}

test "the record shows a miss to the apartment's own car, though it doesn't count" with scenarios {
  with_server(() => {
    all = "S1 S2 S3 S4 S5 S6"
    ballots: Ballots = [("11", ballot("{all},{all},{all},{all}")), ("12", ballot("{all},{all}"))]
    building = set_up(garage_of(all), "11 12")
    manager = building.manager
    set_allowance(manager, "11", 4)
    set_allowance(manager, "12", 2)
    put_in_order(building)
    _ = hold_draw(building, ballots)
    expect parking_shown(manager) == "11=S1,S2,S3,S4 12=S5,S6 | "
    expect standings_shown(manager) == "11=first_choice 12=top_five"

    published = manager.get("/draws/1/record")
    expect published.int_at("outcome.placements.5.missed.size") == 5
    expect manager.post("/replay", published.json_at("inputs")).body == published.body
  })
}

// ## Over any history

type Ending = canceled | nobody_votes | one_votes | all_vote

// Everyone wants the same spaces, so a draw that they all vote in leaves them unequal.
test "each standing always comes from the last draw that its apartment took part in"
    with scenarios {
  set_time_limit(5m)
  history = [each(Ending.all), each(Ending.all), each(Ending.all)]
  with_server(() => {
    building = set_up()
    Building { manager, residents } = building
    expect open_draw(manager) == 1
    expect manager.post("/draws/1/cancel", "").status() == 200
    enter_standing(manager, "12", :no_space)
    var expected = Map<Text, Standing>(), has_history = false
    for name in ["11", "12", "13"] { expected[name] = :first_choice }
    expected["12"] = :no_space

    for ending in history {
      draw = open_draw(manager, runs_for: day)
      voters = match ending {
        :nobody_votes => 0
        :one_votes => 1
        :canceled | :all_vote => 3
      }

      ballots = same_ballot(residents.keys().first_items(voters), ballot("medium:B1 A1"))
      send_ballots(building, ballots, draw)
      if ending is :canceled {
        expect manager.post("/draws/{draw}/cancel", "").status() == 200
      }

      wait(day)
      if ending is :nobody_votes { _ = record_of(residents["11"], draw) }
      if ending is :one_votes | :all_vote {
        published = record_of(residents["11"], draw)
        expect published.inputs.entries.all(it => expected.get(it.apartment) == it.last_year)
        earned = model.standings(published.inputs, published.outcome.placements)
        for name, edit standing in expected { standing = earned.get(name) else standing }
        has_history = true
      }

      listed = residents["11"].get("/apartments")
      for at, standing in expected.values() {
        expect listed.text_at("apartments.{at}.last_year") == standing.name
      }
    }

    entered = send_standing(manager, "12", :leftover)
    expect entered.status() == if has_history { 409 } else { 204 }
  })
}

type Door = Int where 0 <= it < 3

type Event = draw([Bool; 3]) | enter(Door, Standing) | relist(Door) | new_resident(Door)

type Events = List<Event> where it.size <= 8

// There's one space, so all but one of a draw's voters get none.
test "a standing changes only by its own draw, or by the manager before the first" (
  first: [Standing; 3],
  events: Events,
) with scenarios {
  set_time_limit(5m)
  with_server(() => {
    var building = set_up(garage_of("B1"), "0 1 2")
    manager = copy building.manager
    var expected = [Standing.first_choice; 3], has_history = false
    for event in List.filled_by(3, door => Event.enter(door, first[door])) + events {
      match event {
        :draw(votes) => {
          voters = [0, 1, 2].filter(door => votes[door]).map(door => "{door}")
          published = hold_draw(building, want_b1(voters))
          for placement in published.outcome.placements {
            door = placement.apartment.to_int() else panic("it's named after its door")
            entry = published.inputs.entries.first_where(it => it.apartment == placement.apartment)
            expect entry?.last_year == expected[door]
            expected[door] = if placement.space is none { :no_space } else { :first_choice }
            has_history = true
          }
        }
        :enter(door, standing) => {
          entered = send_standing(manager, "{door}", standing)
          expect entered.status() == if has_history { 409 } else { 204 }
          if not has_history { expected[door] = standing }
        }
        :relist(door) => {
          expect manager.delete("/apartments/{door}").status() == 204
          building.residents["{door}"] = move_in(manager, "at-{door}", "{door}")
          if not has_history { expected[door] = :first_choice }
        }
        :new_resident(door) => {
          expect manager.delete("/apartments/{door}/resident").status() == 204
          building.residents["{door}"] = move_in(manager, "at-{door}", "{door}")
        }
      }

      expect standings_shown(manager)
        == List.filled_by(3, at => "{at}={expected[at].name}").join(" ")
    }
  })
}
