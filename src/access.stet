// Who may see and do what, beyond the routes that are only for the manager.
import error
import server/http { MaybeStaff, SignedIn }
import server/private_rows
import ./state { Ballot, Move, State, seed_owner }

// The manager's account has no apartment. A manager who lives here has a second account.
pub fn apartment_of(state: State, account: Str) -> Text? {
  (apartment, _) = try state.residences.find(it => it.account, account)
  apartment
}

// Returns the account's apartment, or fails with a 403 whose message is `refusal`.
pub fn resident_apartment(state: State, account: Str, take refusal: error.Sentence) -> Text {
  apartment_of(state, account) else fail error.forbidden(refusal, code: "not_a_resident")
}

pub fn sees_details(state: State, viewer: MaybeStaff<Text>, apartment: Str) -> Bool {
  viewer.staff is not none or state.resident_of(apartment) == viewer.caller.id
}

pub fn sees_move(state: State, viewer: MaybeStaff<Text>, move: Move) -> Bool {
  move.progress is :done or move.parties.any(party => sees_details(state, viewer, party.apartment))
}

pub fn own_ballot(state: State, caller: SignedIn<Text>) -> Ballot? {
  claim before private_rows.read_as(owner) { owner == caller.id }

  stored = try state.ballots.get(try apartment_of(state, caller.id))
  stored.read(private_rows.read_as(caller.id))
}

pub data Unsealed { seed: Text, ballots: List<(Text, Ballot)> }

// Opens a draw's seed and every ballot, to work out its outcome. Returns none unless it's sealed.
pub fn unseal(state: State, number: Int) -> Unsealed? {
  claim before private_rows.read_as(_) { state.draws.get(number)?.status == :sealed }

  if state.draws.get(number)?.status != :sealed { return none }

  stored_seed = state.seeds.get(number) else panic("a draw is saved with its seed")
  seed = stored_seed.read(private_rows.read_as(seed_owner)) else panic("a seed has one owner")
  var ballots = List<(Text, Ballot)>()
  for (apartment, stored) in state.ballots.all().to_list() {
    ballot = stored.read(private_rows.read_as(stored.owner)) else panic("its owner may read it")
    ballots.push((apartment, ballot))
  }

  Unsealed { seed, ballots }
}
