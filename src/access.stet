// Who may see and do what, beyond the routes that are only for the manager.
import server/http { MaybeStaff, SignedIn }
import server/private_rows
import ./state { Ballot, State }

// The manager's account has no apartment. A manager who lives here has a second account.
pub fn apartment_of(state: State, account: Str) -> Text? {
  (apartment, _) = try state.residences.find(it => it.account, account)
  apartment
}

pub fn sees_details(state: State, viewer: MaybeStaff<Text>, apartment: Str) -> Bool {
  viewer.staff is not none or state.resident_of(apartment) == viewer.caller.id
}

pub fn own_ballot(state: State, caller: SignedIn<Text>) -> Ballot? {
  claim before private_rows.read_as(owner) { owner == caller.id }

  stored = try state.ballots.get(try apartment_of(state, caller.id))
  stored.read(private_rows.read_as(caller.id))
}
