// Appointing the manager, inviting residents, logging in, and moving out.
import codec
import error
import json { Json }
import sha256
import server/account { Password }
import server/http { Anyone, NoLimit, Request, Response, SignedIn, Staff }
import server/members
import server/saved_state { Draft, Tx }
import server/verbs { Verbs }
import ./garage { Name }
import ./state { Apartment, State, database, manager_role }

pub fn add_routes(edit router: http.Router<Text>) {
  router.write("POST /apartments/:name/invitation", invite)
  router.write("DELETE /apartments/:name/resident", move_out)
  router.write("POST /logout", log_out)

  // These hash a password, so they get a longer time limit.
  router.with(members.slow, group => {
    group.write("POST /join", join)
    group.write("POST /login", log_in)
    group.write("PUT /password", change_password)
  })
}

// Makes the account that the settings name, if that name is new. The same change removes every
// earlier manager and the invitations that they handed out, so no crash can leave two managers, or
// none, or a former one with a code that works.
pub fn appoint_manager() {
  members.add_admin_from_env_with(
    "MANAGER_NAME",
    "MANAGER_PASSWORD",
    database,
    role: manager_role,
    (Draft { state, tx }, manager) => {
      remove_other_managers(edit tx, manager.id)
      withdraw_invitations(edit state)
    },
  )
}

fn remove_other_managers(edit tx: Tx, manager_id: Str) {
  for member in tx.members.list().items {
    if member.role >= manager_role and member.id != manager_id {
      // One manager doesn't outrank another, but whoever starts the server does.
      members.remove_account(edit tx, member.id, members.allowed_by_app(), database)
    }
  }
}

fn withdraw_invitations(edit state: State) {
  for apartment in state.residences.all().keys() {
    if state.residences.get(apartment) is some(:invited(_)) { state.residences.remove(apartment) }
  }
}

fn hash(code: Str) -> Text { codec.hex(sha256.sha256(code)) }

data Invitation is Json { code: Text }

fn invite(manager: Staff<Text>, request: Request, name: Name) -> Response {
  database.write(request, manager, (state, tx) => {
    _ = error.found(state.apartments.get(name))
    if state.resident_of(name) is not none {
      fail error.conflict("This apartment already has a resident.", code: "has_resident")
    }

    code = codec.hex(Random.bytes(16))
    state.residences.put(name, :invited(hash(code)))
    tx.mark_response_secret()
    http.json_of(201, Invitation { code })
  })
}

fn invited_apartment(state: State, code: Str) -> Text {
  (apartment, _) = state.residences.find(it => it.code_hash, hash(code))
    else fail error.forbidden("This code is wrong, or has been used or replaced.", code: "bad_code")

  apartment
}

data Joining is Json { name: Text, password: Password, code: Text }
data Joined is Json { apartment: Text }

// server/members limits the rate of sign-ups and logins itself.
fn join(_: Anyone<NoLimit>, request: Request, form: Joining) -> Response {
  // Checking this first too keeps a stranger from learning which names are taken.
  _ = invited_apartment(database.state(), form.code)
  login = members.Login(form.name, form.password)
  members.sign_up_and_log_in(request, login, database, (Draft { state, tx }, _) => {
    apartment = invited_apartment(state, form.code)
    state.residences.put(apartment, :joined(tx.user_id))
    http.json_of(201, Joined { apartment })
  })
}

fn log_in(_: Anyone<NoLimit>, request: Request) -> Response {
  members.log_in_by_name(request, database)
}

fn log_out(caller: SignedIn<Text>, request: Request) -> Response {
  members.log_out(request, caller, database)
}

data Passwords is Json { old_password: Password, new_password: Password }

fn change_password(caller: SignedIn<Text>, request: Request, form: Passwords) -> Response {
  members.new_password(request, caller, form.old_password, form.new_password, database, (_, _) => {
    http.json(200, `{}`)
  })
}

// A move looks just like a forgotten password, so the manager has to say whether an approval stays.
type Approval = keep | withdraw
data Leaving { approval: Approval? }
Leaving is http.Query { null_is_none = false }

fn move_out(manager: Staff<Text>, request: Request, name: Name, leaving: Leaving) -> Response {
  database.write(request, manager, (state, tx) => {
    apartment = error.found(state.apartments.get(name))
    if state.ballots.has(name) {
      fail error.conflict("Its ballot is in, so wait until the draw is over.", code: "has_ballot")
    }

    if leaving.approval is none
        and apartment.approved_need
        and state.resident_of(name) is not none {
      fail error.conflict("Send approval=keep or approval=withdraw.", code: "has_approval")
    }

    if leaving.approval == :withdraw {
      state.check_approvals_may_change(tx.now)
      state.apartments.put(name, Apartment { ..apartment, approved_need: false })
    }

    vacate(edit state, edit tx, manager, name)
    http.empty(204)
  })
}

// Removes the apartment's account, which an open draw then shows, or withdraws its invitation.
pub fn vacate(edit state: State, edit tx: Tx, manager: Staff<Text>, apartment: Str) {
  if state.resident_of(apartment) is some(account) {
    members.remove_account(edit tx, account, members.as_staff(manager), database)
    state.lapse_moves_of(apartment)
    state.proposals.remove(apartment)
    if state.takes_ballots(tx.now) {
      _ = state.draws.update(state.draws.size(), draw => { draw.replaced.add(apartment) })
    }
  }

  state.residences.remove(apartment)
}
