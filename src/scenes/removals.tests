// Removing a resident: what an open draw then shows, and what becomes of an approval.
import json
import tasks
import server/scenarios { TestClient, anonymous, as_user, power_loss, start, wait }
import ./steps {
  Building, add_apartment, approve, ballot, closing_in, garage_of, invite, join, log_in, move_in,
  open_draw, record_of, send_ballots, set_up, skip_to_deadline, spaces_given, usual_ballots, vote,
  week, with_server,
}

// ## During a draw

// As numbers, or with case ignored, these would go in another order.
const odd_names: List<Text> = ["9", "b", "10", "C"]

type Stay = vacant | invited | joined | replaced_once | replaced_twice

test "a resident who is replaced during a draw is shown, and it runs to its deadline"
    with scenarios {
  with_server(() => {
    Building { manager, residents } = set_up(garage_of("B1 B2", pairs: "B1+B2"), "11 12")
    ann = residents["11"]
    opened = manager.post("/draws", closing_in(week))
    expect vote(ann, ballot("B1", trusts: "12")).status() == 204
    expect manager.delete("/apartments/12/resident").status() == 204
    newcomer = as_user("cal").with_login(join("cal", invite(manager, "12")))
    expect vote(newcomer, ballot("B2", trusts: "11")).status() == 204

    refused = manager.post("/draws/1/close", "")
    expect refused.status() == 409 and refused.text_at("error") == "resident_replaced"
    expect opened.json_at("replaced") == "[]"

    power_loss()
    start([])
    expect ann.get("/draws/1").json_at("replaced") == `["12"]`
    expect ann.get("/draws").json_at("draws.0.replaced") == `["12"]`

    wait(week)
    expect spaces_given(record_of(ann)) == "11=B1 12=B2"
    published = ann.get("/draws/1/record")
    expect ann.post("/replay", published.json_at("inputs")).body == published.body
    expect ann.get("/draws/1").json_at("replaced") == `["12"]`

    expect manager.post("/draws", closing_in(week)).json_at("replaced") == "[]"
    for resident in [ann, newcomer] { expect vote(resident, ballot(""), draw: 2).status() == 204 }

    closed = manager.post("/draws/2/close", "")
    expect closed.status() == 202 and closed.json_at("replaced") == "[]"
  })
}

test "withdrawing an unused invitation replaces nobody" with scenarios {
  with_server(() => {
    Building { manager, residents } = set_up(garage_of("B1 B2"), "11")
    ann = residents["11"]
    add_apartment(manager, "12")
    _ = invite(manager, "12")
    expect open_draw(manager) == 1

    expect manager.delete("/apartments/12/resident").status() == 204
    bob = as_user("bob").with_login(join("bob", invite(manager, "12")))
    for resident in [ann, bob] { expect vote(resident, ballot("")).status() == 204 }
    expect ann.get("/draws/1").json_at("replaced") == "[]"
    expect manager.post("/draws/1/close", "").status() == 202
  })
}

// The manager removes whoever is there in each apartment, in the order of `odd_names`.
test "a draw lists just the accounts removed while it was open, in the building's order" (
  stays: [Stay; 4],
  has_every_ballot: Bool,
  is_canceled: Bool,
) with scenarios {
  set_time_limit(5m)
  with_server(() => {
    manager = set_up(garage_of("B1"), odd_names.join(" ")).manager
    var residents = Map<Text, TestClient>(), removed = Set<Text>()
    for name in odd_names {
      expect manager.delete("/apartments/{name}/resident").status() == 204
    }

    expect manager.post("/draws", closing_in(week)).json_at("replaced") == "[]"
    for at, name in odd_names {
      if stays[at] is :invited { _ = invite(manager, name) }
      if stays[at] is :vacant | :invited {
        expect manager.delete("/apartments/{name}/resident").status() == 204
      }

      removals = if stays[at] is :replaced_twice {
        2
      } else if stays[at] is :replaced_once {
        1
      } else {
        0
      }

      for _ in 0..removals {
        expect join("passing", invite(manager, name)).status() == 201
        expect manager.delete("/apartments/{name}/resident").status() == 204
        removed.add(name)
        expect manager.get("/draws/1").int_at("replaced.size") == removed.size
      }

      residents[name] = as_user(name).with_login(join("last-{name}", invite(manager, name)))
    }

    for name in odd_names[if has_every_ballot { 0 } else { 1 }..] {
      expect vote(residents[name], ballot("")).status() == 204
    }

    listed = manager.get("/apartments")
    in_order = List.filled_by(odd_names.size, at => listed.text_at("apartments.{at}.name"))
    expected = json.encode(in_order.filter(name => removed.has(name)))

    if is_canceled {
      expect manager.post("/draws/1/cancel", "").json_at("replaced") == expected
    } else {
      closed = manager.post("/draws/1/close", "")
      if not removed.is_empty() {
        expect closed.text_at("error") == "resident_replaced"
      } else {
        expect closed.status() == if has_every_ballot { 202 } else { 409 }
      }

      skip_to_deadline(manager)
      _ = record_of(manager)
    }

    // Nothing that happens to the building afterwards changes the list.
    for name in odd_names[1..] { expect manager.delete("/apartments/{name}").status() == 204 }
    expect residents["9"].get("/draws/1").json_at("replaced") == expected
    expect residents["9"].get("/draws").json_at("draws.0.replaced") == expected
  })
}

test "a removal after the deadline isn't listed, even before the timer has noticed" with scenarios {
  with_server(() => {
    Building { manager, residents } = set_up()
    expect open_draw(manager) == 1
    skip_to_deadline(manager)
    expect manager.delete("/apartments/12/resident").status() == 204
    expect residents["11"].get("/draws/1").text_at("status") == "closed"
    expect residents["11"].get("/draws/1").json_at("replaced") == "[]"
  })
}

test "a removal that races with a ballot and closing either fails or keeps the draw open"
    with scenarios {
  with_server(() => {
    building = set_up()
    Building { manager, residents } = building
    expect open_draw(manager) == 1
    send_ballots(building, usual_ballots())
    expect residents["12"].delete("/draws/1/ballot").status() == 204
    statuses = simulate(only: [], () => tasks.map_index(3, at => match at {
      0 => manager.delete("/apartments/12/resident").status()
      1 => vote(residents["12"], ballot("")).status()
      else => manager.post("/draws/1/close", "").status()
    }))

    shown = residents["11"].get("/draws/1")
    if statuses[1] == 204 {
      expect shown.json_at("replaced") == "[]"
    } else {
      expect statuses[0] == 204 and statuses[2] == 409
      expect shown.json_at("replaced") == `["12"]` and shown.text_at("status") == "open"
    }
  })
}

// ## With an approved need

// Whether the first apartment is shown as having an approved need.
fn sees_approval(viewer: TestClient) -> Bool {
  json.decode<Bool>(viewer.get("/apartments").json_at("apartments.0.approved_need"))
}

type Occupant = nobody | invitee | resident | voter

type Stage = before_draw | open | closed | drawn

type Told = nothing | keep | withdraw | nonsense

table answer_to_removal(told: Told, occupant: Occupant, is_approved: Bool, stage: Stage) -> Str {
  :nonsense | _                   | _    | _                => "400"
  _         | :voter              | _    | :open or :closed => "has_ballot"
  :nothing  | :resident or :voter | true | _                => "has_approval"
  :withdraw | _                   | _    | :closed          => "draw_under_way"
  _         | _                   | _    | _                => "204"
}

test "a newcomer doesn't inherit the last resident's approval" with scenarios {
  with_server(() => {
    manager = log_in("manager")
    ann = move_in(manager, "ann", "21")
    approve(manager, "21")
    refused = manager.delete("/apartments/21/resident")
    expect refused.status() == 409 and refused.text_at("error") == "has_approval"
    expect manager.delete("/apartments/21/resident?approval=maybe").status() == 400
    expect sees_approval(ann)

    expect manager.delete("/apartments/21/resident?approval=withdraw").status() == 204
    expect not sees_approval(move_in(manager, "bob", "21"))
    expect manager.delete("/apartments/21/resident").status() == 204
  })
}

test "a resident who forgot their password keeps their approval" with scenarios {
  with_server(() => {
    manager = set_up(garage_of("B1"), "21").manager
    approve(manager, "21")
    expect manager.delete("/apartments/21/resident?approval=keep").status() == 204
    ann = move_in(manager, "at-21", "21")
    expect sees_approval(ann)

    expect open_draw(manager) == 1
    expect vote(ann, ballot("B1")).status() == 204
    refused = manager.delete("/apartments/21/resident?approval=withdraw")
    expect refused.status() == 409 and refused.text_at("error") == "has_ballot"
    expect sees_approval(ann)
  })
}

test "an approval outlasts an account only if the manager says so, and a refusal changes nothing"
    with scenarios {
  set_time_limit(5m)
  (told, occupant, stage) = (each(Told.all), each(Occupant.all), each(Stage.all))
  is_approved = each(false, true)
  query = match told {
    :nothing => ""
    :keep | :withdraw => "?approval={told.name}"
    :nonsense => "?approval=maybe"
  }

  with_server(() => {
    manager = set_up(garage_of("B1"), apartments: "").manager
    add_apartment(manager, "21")
    if is_approved { approve(manager, "21") }
    code = if occupant is :nobody { "none" } else { invite(manager, "21") }
    has_account = occupant is :resident | :voter
    ann = if has_account { as_user("ann").with_login(join("ann", code)) } else { anonymous() }
    if stage is not :before_draw {
      expect open_draw(manager) == 1
      if occupant is :voter { expect vote(ann, ballot("B1")).status() == 204 }
    }

    // The timer takes a moment to notice, and until then the draw is `closed`.
    if stage is :closed | :drawn { skip_to_deadline(manager) }
    if stage is :drawn { _ = record_of(manager) }

    reply = manager.delete("/apartments/21/resident{query}")
    answer = if reply.status() == 409 { reply.text_at("error") } else { "{reply.status()}" }
    expect answer == answer_to_removal(told, occupant, is_approved, stage)

    is_removed = reply.status() == 204
    expect sees_approval(manager) == (is_approved and not (is_removed and told is :withdraw))
    expect ann.get("/garage").status() == if has_account and not is_removed { 200 } else { 401 }
    expect (join("bob", code).status() == 201) == (occupant is :invitee and not is_removed)
    if stage is not :before_draw {
      is_listed = is_removed and has_account and stage is :open
      expect manager.get("/draws/1").json_at("replaced") == if is_listed { `["21"]` } else { "[]" }
    }
  })
}

test "only keep and withdraw say what becomes of an approval" with scenarios {
  with_server(() => {
    manager = log_in("manager")
    ann = move_in(manager, "ann", "21")
    for value in ["", "Keep", "null", "withdraw+", "keep&approval=withdraw"] {
      expect manager.delete("/apartments/21/resident?approval={value}").status() == 400
    }

    expect ann.get("/garage").status() == 200
  })
}
