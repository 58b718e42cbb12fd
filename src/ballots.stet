// The routes by which a resident sends, reads and withdraws their sealed ballot.
import error
import json { Json }
import server/http { Request, Response, SignedIn }
import server/private_rows { Private }
import server/verbs { Verbs }
import ./access
import ./garage { invalid }
import ./inputs { Trusted, Vehicles }
import ./state { Ballot, State, database }

pub fn add_routes(edit router: http.Router<Text>) {
  router.read("GET /draws/:number/ballot", show)
  router.write("PUT /draws/:number/ballot", send)
  router.write("DELETE /draws/:number/ballot", withdraw)
}

data BallotForm is Json { vehicles: Vehicles, trusts: Trusted = [] }

fn show(caller: SignedIn<Text>, request: Request, number: Int) -> BallotForm {
  database.read(request, state => {
    if not error.found(state.draws.get(number)).is_under_way() { fail error.not_found() }

    ballot = error.found(access.own_ballot(state, caller))
    BallotForm { vehicles: ballot.vehicles, trusts: ballot.trusts }
  })
}

// The reply never depends on a neighbor's ballot, so nobody can find out who has named them.
fn send(caller: SignedIn<Text>, request: Request, number: Int, form: BallotForm) -> Response {
  database.write(request, caller, (state, tx) => {
    apartment = voter(state, tx.user_id, number, tx.now)
    check_form(state, apartment, form)
    ballot = Ballot { vehicles: form.vehicles, trusts: form.trusts }
    state.ballots.put(apartment, Private(tx.user_id, ballot))
    http.empty(204)
  })
}

fn withdraw(caller: SignedIn<Text>, request: Request, number: Int) -> Response {
  database.write(request, caller, (state, tx) => {
    apartment = voter(state, tx.user_id, number, tx.now)
    state.ballots.remove(apartment)
    http.empty(204)
  })
}

// Returns the account's apartment, if it may change its ballot in this draw now.
fn voter(state: State, account: Str, number: Int, now: Moment) -> Text {
  apartment = access.resident_apartment(state, account, "Only a resident has a ballot.")
  if not error.found(state.draws.get(number)).takes_ballots(now) {
    fail error.conflict("This draw takes no more ballots.", code: "closed")
  }

  apartment
}

fn check_form(state: State, apartment: Str, form: BallotForm) {
  allowance = state.apartments.get(apartment)?.allowance else panic("a resident's apartment exists")
  if form.vehicles.size > allowance {
    fail invalid("vehicles", "this apartment may enter {allowance} at most")
  }

  inputs.check_choices(form.vehicles, state.garage().sizes())
  for at, neighbor in form.trusts {
    if neighbor == apartment or not state.apartments.has(neighbor) {
      fail invalid("trusts[{at}]", "there is no such neighbor")
    }

    if form.trusts[..at].has(neighbor) { fail invalid("trusts[{at}]", "this one is named twice") }
  }
}
