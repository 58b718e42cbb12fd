// These tests break each rule in `State.rules` on purpose. The routes never do, so nothing else
// would notice if a rule were weakened or removed.
import ./garage { Space }

fn is_allowed(before: State, user_id: Str, make_edit: fn(edit State)) -> Bool {
  role = if user_id == "manager" { manager_role } else { 0 }
  var after = copy before, tx = saved_state.fake_tx(user_id, Moment.epoch(), role: role)
  make_edit(edit after)
  saved_state.run_rules(before, after, edit tx)
  tx.broken_rule is none
}

fn map_garage(edit state: State) {
  state.set_garage(Garage { spaces: [Space { name: "A1", size: :small }] })
}

test "only the manager maps the garage" {
  expect is_allowed(State {}, "manager", map_garage)
  expect not is_allowed(State {}, "ann", map_garage)
}

test "only the manager says what an apartment is owed" {
  var before = State {}
  before.apartments.put("11", Apartment { allowance: 1 })
  changed = each(Apartment { allowance: 2 }, Apartment { allowance: 1, approved_need: true })
  expect is_allowed(before, "manager", state => state.apartments.put("11", changed))
  expect not is_allowed(before, "ann", state => state.apartments.put("11", changed))
  expect not is_allowed(before, "ann", state => state.apartments.remove("11"))
}

test "a resident joins by the manager's invitation" {
  var before = State {}
  before.residences.put("11", :invited("hash"))
  expect is_allowed(before, "ann", state => state.residences.put("11", :joined("ann")))
  expect not is_allowed(before, "ann", state => state.residences.put("12", :joined("ann")))
  expect not is_allowed(before, "manager", state => state.residences.put("11", :joined("ann")))
  expect not is_allowed(before, "ann", state => state.residences.put("12", :invited("other")))
  expect not is_allowed(before, "ann", state => state.residences.remove("11"))
}
