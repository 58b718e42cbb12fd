// The routes for the list of apartments, and what each is owed.
import error
import json { Json }
import server/http { MaybeStaff, Request, Response, Staff }
import server/verbs { Verbs }
import ./access
import ./accounts
import ./garage { Name }
import ./inputs { Standing, max_vehicles }
import ./occupancy { cut_to_allowance }
import ./state { Allowance, Apartment, State, database }

pub fn add_routes(edit router: http.Router<Text>) {
  router.read("GET /apartments", list)
  router.write("PUT /apartments/:name", save)
  router.write("DELETE /apartments/:name", remove)
  router.write("PUT /apartments/:name/accessibility", decide_need)
}

// The last two are left out for a resident's neighbors.
data ApartmentView is Json {
  name: Text,
  allowance: Int,
  last_year: Standing,
  has_resident: Bool,
  approved_need: Bool?,
  has_ballot: Bool?,
}

data ApartmentList is Json { yours: Text?, apartments: List<ApartmentView> }

fn list(viewer: MaybeStaff<Text>, request: Request) -> ApartmentList {
  database.read(request, state => {
    standings = state.standings()
    apartments = state.apartments.all().to_list().map(((name, apartment)) => {
      sees_details = access.sees_details(state, viewer, name)
      ApartmentView {
        name,
        allowance: apartment.allowance,
        last_year: standings.get(name) else panic("every apartment has a standing"),
        has_resident: state.resident_of(name) is not none,
        approved_need: if sees_details { apartment.approved_need } else { none },
        has_ballot: if sees_details { state.ballots.has(name) } else { none },
      }
    })

    ApartmentList { yours: access.apartment_of(state, viewer.caller.id), apartments }
  })
}

// A field that's left out stays as it is.
data Rights is Json { allowance: Allowance? = none, last_year: Standing? = none }

fn save(manager: Staff<Text>, request: Request, name: Name, rights: Rights) -> Response {
  database.write(request, manager, (state, _) => {
    set_rights(edit state, name, rights)
    http.empty(204)
  })
}

fn set_rights(edit state: State, name: Name, rights: Rights) {
  claim every neighbor: Text {
    neighbor == name or state.vehicles.row(neighbor) == (old state).vehicles.row(neighbor)
  }

  state.check_building_may_change()
  var apartment = state.apartments.get(name)
    else Apartment { allowance: 1, first_standing: state.entered_standing(name) }
  apartment.allowance = rights.allowance else apartment.allowance
  if rights.last_year is some(standing) {
    if state.has_history() {
      fail error.conflict("last_year now comes from the last record.", code: "already_drawn")
    }

    apartment.first_standing = standing
  }

  state.apartments.put(name, apartment)
  state.unlisted.remove(name)
  if rights.allowance is some(allowance) {
    state.set_vehicles(name, cut_to_allowance(state.vehicles_of(name), allowance))
  }

  if state.apartments.all().values().sum(it => Int(it.allowance)) > max_vehicles {
    fail error.conflict("The allowances can add up to {max_vehicles} at most.", code: "too_many")
  }
}

fn remove(manager: Staff<Text>, request: Request, name: Name) -> Response {
  database.write(request, manager, (state, tx) => {
    apartment = error.found(state.apartments.get(name))
    state.check_building_may_change()
    if state.has_history() { state.unlisted.put(name, apartment.first_standing) }
    accounts.vacate(edit state, edit tx, manager, name)
    state.set_vehicles(name, [])
    state.apartments.remove(name)
    http.empty(204)
  })
}

data Decision is Json { approved: Bool }

// The first draw that a decision counts in. Without it, a manager who decided just after a draw had
// finished would think that they were in time.
data Decided is Json { from_draw: Int }

fn decide_need(manager: Staff<Text>, request: Request, name: Name, decision: Decision) -> Response {
  database.write(request, manager, (state, tx) => {
    apartment = error.found(state.apartments.get(name))
    state.check_approvals_may_change(tx.now)
    state.apartments.put(name, Apartment { ..apartment, approved_need: decision.approved })
    from_draw = state.draws.size() + if state.has_draw_under_way() { 0 } else { 1 }
    http.json_of(200, Decided { from_draw })
  })
}
