// Invitations, sessions, and replacing the manager.
import tasks
import server/scenarios { TestClient, anonymous, as_user, kill, start }
import ./steps {
  Building, add_apartment, ballot, can_manage, invite, join, log_in, map_garage, move_in, open_draw,
  restart_with_manager, send_login, set_up, vote, with_server,
}

// ## Residents and sessions

test "only the latest invitation works, and only once" with scenarios {
  with_server(() => {
    manager = log_in("manager")
    add_apartment(manager, "11")
    (first, second) = (invite(manager, "11"), invite(manager, "11"))
    expect join("ann", first).status() == 403 and join("manager", "guess").status() == 403

    replies = simulate(only: [], () => tasks.map_index(2, at => join(["ann", "bob"][at], second)))
    expect replies.map(reply => reply.status()).sorted() == [201, 403]
    expect manager.post("/apartments/11/invitation", "").text_at("error") == "has_resident"
  })
}

test "someone who has moved out can't get back in" with scenarios {
  with_server(() => {
    manager = log_in("manager")
    ann = move_in(manager, "ann", "11")
    expect manager.delete(each("/apartments/11/resident", "/apartments/11")).status() == 204
    expect ann.get("/garage").status() == 401
    expect send_login("ann").status() == 401
    expect move_in(manager, "bob", "11").get("/apartments").text_at("yours") == "11"
  })
}

test "logging out ends that session for good, and no other" with scenarios {
  with_server(() => {
    joined = set_up(apartments: "11").residents["11"]
    logged_in = log_in("at-11")
    expect joined.post("/logout", "").status() == 204
    expect joined.get("/garage").status() == 401 and logged_in.get("/garage").status() == 200

    kill()
    start([])
    expect joined.get("/garage").status() == 401 and logged_in.get("/garage").status() == 200
  })
}

test "a new password ends the old sessions" with scenarios {
  with_server(() => {
    manager = log_in("manager")
    body = `{"old_password":"manager password","new_password":"a better password"}`
    renewed = manager.with_login(manager.put("/password", body))
    expect manager.get("/garage").status() == 401 and renewed.get("/garage").status() == 200
  })
}

// ## Replacing the manager

test "a new manager's account ends the old one's" with scenarios {
  with_server(() => {
    Building { manager, residents } = set_up()
    expect open_draw(manager) == 1
    expect vote(residents["11"], ballot("B1")).status() == 204

    restart_with_manager("nova")
    expect manager.get("/garage").status() == 401 and send_login("manager").status() == 401
    expect residents["11"].get("/draws/1/ballot").body == ballot("B1")
    nova = log_in("nova")
    expect nova.post("/draws/1/cancel", "").status() == 200

    for name in ["manager", "at-11", ""] {
      restart_with_manager(name)
      expect manager.get("/garage").status() == 401 and send_login("manager").status() == 401
      expect map_garage(nova).status() == 200
      expect map_garage(log_in("at-11")).status() == 403
      expect residents["11"].get("/apartments").text_at("yours") == "11"
    }
  })
}

test "a removed resident's name can be a new manager's" with scenarios {
  with_server(() => {
    Building { manager, residents } = set_up(apartments: "11")
    expect manager.delete("/apartments/11/resident").status() == 204

    kill()
    start(["MANAGER_NAME=at-11", "MANAGER_PASSWORD=a new password"])
    login = anonymous().post("/login", `{"name":"at-11","password":"a new password"}`)
    expect can_manage(as_user("successor").with_login(login))
    expect send_login("manager").status() == 401
    expect manager.get("/garage").status() == 401 and residents["11"].get("/garage").status() == 401
  })
}

test "a new manager's start withdraws the unused invitations, and no other start does"
    with scenarios {
  with_server(() => {
    manager = log_in("manager")
    add_apartment(manager, "22")
    first_code = invite(manager, "22")
    restart_with_manager("manager")
    ann = as_user("ann").with_login(join("ann", first_code))

    add_apartment(manager, "23")
    second_code = invite(manager, "23")
    restart_with_manager("nova")
    refused = join("bob", second_code)
    expect refused.status() == 403 and refused.text_at("error") == "bad_code"
    expect ann.get("/apartments").text_at("yours") == "22"
    expect join("bob", invite(log_in("nova"), "23")).status() == 201
  })
}

// The last three make no account: a resident's name, no name, and a password that's too short.
type Start = manager | nova | third | ann | unnamed | weak

test "after any three starts, only the newest manager has a login or a token" with scenarios {
  set_time_limit(5m)
  starts = [each(Start.all), each(Start.all), each(Start.all)]
  with_server(() => {
    var tokens: List<(Text, TestClient)> = [("manager", log_in("manager"))], newest = "manager"
    ann = move_in(log_in("manager"), "ann", "11")
    for next in starts {
      if next is :weak {
        kill()
        start(["MANAGER_NAME=weak", "MANAGER_PASSWORD=short"])
      } else {
        restart_with_manager(if next is :unnamed { "" } else { next.name })
      }

      if next is :nova | :third and not tokens.any(it => it.0 == next.name) { newest = next.name }
      tokens.push((newest, log_in(newest)))
      for (name, token) in tokens {
        expect can_manage(token) == (name == newest)
        expect send_login(name).status() == if name == newest { 200 } else { 401 }
      }

      expect ann.get("/apartments").text_at("yours") == "11"
      expect map_garage(ann).status() == 403
    }
  })
}

test "whatever fails while a manager is replaced, there's exactly one, and only their codes work"
    with scenarios {
  set_time_limit(5m)
  with_server(() => {
    manager = log_in("manager")
    add_apartment(manager, "11")
    code = invite(manager, "11")
    simulate(() => restart_with_manager("nova"))
    restart_with_manager("")
    expect can_manage(manager) != (send_login("nova").status() == 200)
    expect join("ann", code).status() == if can_manage(manager) { 201 } else { 403 }
  })
}
