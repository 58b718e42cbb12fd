// The stored data. state_rules.stet lists the rules that every change to it has to follow.
part state_rules

import error
import server/private_rows { Private }
import server/saved_state { Tx }
import server/store
import ./draw_rules
import ./garage { Garage, Name }
import ./inputs { Standing, Trusted, Vehicles, max_vehicles_per_apartment }
import ./occupancy { Basis, Holding, Household, Occupancy, Parked }
import ./parking_rules
import ./record { Published }
import ./waiting

// The role of the manager's account. A resident's is 0.
pub const manager_role = 1

// The server looks after one building, so its map is a table with one row, under this key. So is
// the basis of its parking.
const garage_key = "garage"

// How many spaces an apartment has a right to.
pub type Allowance = Int where 1 <= it <= max_vehicles_per_apartment

pub data Apartment {
  allowance: Allowance,
  first_standing: Standing = :first_choice,  // How it did before this server's first draw.
  approved_need: Bool = false,
}

// An apartment has one account, which its resident makes with a code from the manager.
pub type Residence = invited(Text) | joined(Text)  // the code's hash, or the account's id

pub data ResidenceIndexes { code_hash: store.Index<Text>, account: store.Index<Text> }

pub ResidenceIndexes is store.Indexes<Text, Residence> {
  fn add_keys(edit self, _apartment: Text, residence: Residence) {
    match residence {
      :invited(hash) => @code_hash.add_unique(hash)
      :joined(account) => @account.add_unique(account)
    }
  }
}

// A draw is sealed before its outcome is worked out, so that nothing can change meanwhile.
pub type Status = open | sealed | drawn | canceled

pub data Draw {
  closes_at: Moment,
  commitment: Text,
  status: Status = :open,
  replaced: Set<Text> = Set(),  // The apartments whose account was removed while it was open.
}

pub fn Draw.is_under_way(self) -> Bool { @status is :open | :sealed }
pub fn Draw.takes_ballots(self, now: Moment) -> Bool { @status is :open and now < @closes_at }

pub data DrawIndexes { closes: store.Due }

pub DrawIndexes is store.Indexes<Int, Draw> {
  fn add_keys(edit self, _number: Int, draw: Draw) {
    if draw.status is :open { @closes.add(draw.closes_at) }
  }
}

// No account has this id, so no caller's Reader opens a seed.
pub const seed_owner = "the draw"

pub data Ballot { vehicles: Vehicles, trusts: Trusted }

// A move that has lapsed is still saved as pending. See `State.has_lapsed`.
pub type Progress = pending | done | declined

// `parties` is as the proposer sent it.
pub data Move { parties: List<Holding>, accepted: List<Text>, progress: Progress = :pending }

pub fn Move.is_agreed(self) -> Bool { @parties.all(party => @accepted.has(party.apartment)) }

// `apartments`, `residences`, `ballots` and `vehicles` are by the apartment's name. `draws`,
// `seeds` and `records` are by the draw's number, from 1. Only the last draw can be under way, and
// the ballots are for that one. `unlisted` has the `first_standing` of each apartment that was
// deleted once that could no longer be entered, in case it's listed again. `vehicles` is who parks
// where now, and has no row for an apartment with none. `moves` is by number, from 1.
// `proposals` is how many of those count against each apartment's limit.
pub type State {
  garages: store.Table<Text, Garage> = store.Table(),
  pub apartments: store.Table<Text, Apartment> = store.Table(),
  pub unlisted: store.Table<Text, Standing> = store.Table(),
  pub residences: store.Table<Text, Residence, store.InMemory, ResidenceIndexes> = store.Table(),
  pub draws: store.Table<Int, Draw, store.InMemory, DrawIndexes> = store.Table(),
  pub seeds: store.Table<Int, Private<Text>> = store.Table(),
  pub ballots: store.Table<Text, Private<Ballot>> = store.Table(),
  pub records: store.Table<Int, Published> = store.Table(),
  bases: store.Table<Text, Basis> = store.Table(),
  pub vehicles: store.Table<Text, List<Parked>> = store.Table(),
  pub moves: store.Table<Int, Move> = store.Table(),
  lapsed_through: store.Table<Text, Int> = store.Table(),
  pub proposals: store.Table<Text, Int> = store.Table(),
}

pub State is store.Tables

pub const database = saved_state.Database<State>.new()

// Whether a change left this table as it was. `all_changes` only asks about rows that were added,
// edited or removed, so a test that always fails passes just when there are none.
pub inline fn is_unchanged<K: store.SavedKey, V: Copy + Owned + Equal>(
  before: store.Table<K, V>,
  after: store.Table<K, V>,
) -> Bool {
  after.all_changes(before, (_, _, _) => false)
}

// Whether a change edited and removed none of this table's rows, though it may have added some.
pub inline fn only_grows<K: store.SavedKey, V: Copy + Owned + Equal>(
  before: store.Table<K, V>,
  after: store.Table<K, V>,
) -> Bool {
  after.all_old_rows(before, _ => false)
}

pub fn State.garage(self) -> Garage { @garages.get(garage_key) else Garage { spaces: [] } }
pub fn State.set_garage(edit self, take garage: Garage) { @garages.put(garage_key, garage) }

pub fn State.has_same_garage(self, before: State) -> Bool { is_unchanged(before.garages, @garages) }

// The id of the apartment's account.
pub fn State.resident_of(self, apartment: Str) -> Text? {
  if @residences.get(apartment) is some(:joined(account)) { account } else { none }
}

pub fn State.last_draw(self) -> Draw? { @draws.get(@draws.size()) }
pub fn State.has_draw_under_way(self) -> Bool { @last_draw() is some(draw) and draw.is_under_way() }

pub fn State.takes_ballots(self, now: Moment) -> Bool {
  @last_draw() is some(draw) and draw.takes_ballots(now)
}

pub fn State.has_every_ballot(self) -> Bool { @ballots.size() == @apartments.size() }

// Residents rank spaces and name neighbors from the building as it was when the draw opened.
pub fn State.check_building_may_change(self) {
  if @has_draw_under_way() {
    fail error.conflict("The building can't change during a draw.", code: "draw_under_way")
  }
}

pub fn State.check_approvals_may_change(self, now: Moment) {
  if not @takes_ballots(now) { @check_building_may_change() }
}

// Whether anyone has taken part in a published draw. Until then, the manager enters the standings.
pub fn State.has_history(self) -> Bool {
  @records.all().keys().any(number => @records.read(number, it => it.standings.is_empty()) == false)
}

pub fn State.entered_standing(self, apartment: Str) -> Standing {
  @apartments.get(apartment)?.first_standing else @unlisted.get(apartment) else :first_choice
}

// How each apartment did in the last draw that it took part in, or else what the manager entered.
pub fn State.standings(self) -> Map<Text, Standing> {
  var standings = Map.of(@apartments.all().to_list(), ((name, it)) => (name, it.first_standing))
  var not_found = standings.keys()
  for number in @records.all().reversed().keys() {
    @records.read(number, record => not_found.retain(name => {
      standings[name] = record.standings.get(name) else return true
      false
    })) else panic("a key that was just listed has a row")
  }

  standings
}

pub fn State.discard_ballots(edit self) {
  for apartment in @ballots.all().keys() { @ballots.remove(apartment) }
}

pub fn State.has_parking(self) -> Bool { @bases.has(garage_key) }
pub fn State.basis(self) -> Basis? { @bases.get(garage_key) }
pub fn State.set_basis(edit self, take basis: Basis) { @bases.put(garage_key, basis) }

pub fn State.vehicles_of(self, apartment: Str) -> List<Parked> { @vehicles.get(apartment) else [] }

pub fn State.set_vehicles(edit self, apartment: Str, take vehicles: List<Parked>) {
  if vehicles == @vehicles_of(apartment) { return }

  @lapse_moves_of(apartment)
  if vehicles.is_empty() { @vehicles.remove(apartment) } else { @vehicles.put(apartment, vehicles) }
}

pub fn State.proposals_of(self, apartment: Str) -> Int { @proposals.get(apartment) else 0 }

// This saves one number, and edits no move. There may be a great many of them, and that mustn't
// make it slow, or impossible, to publish a draw or to remove an account.
pub fn State.lapse_moves_of(edit self, apartment: Str) {
  @lapsed_through.put(apartment, @moves.size())
}

pub fn State.has_lapsed(self, number: Int, move: Move) -> Bool {
  move.progress is :pending
    and move.parties.any(
      party => @lapsed_through.get(party.apartment) is some(last) and number <= last
    )
}

// Returns none until a draw that had ballots is published.
pub fn State.occupancy(self) -> Occupancy? {
  basis = try @basis()
  var households = Map<Name, Household>()
  for (name, apartment) in @apartments.all().to_list() {
    households[Name.of(name) else panic("an apartment is saved under a Name")] = Household {
      allowance: apartment.allowance,
      approved_need: apartment.approved_need,
      has_resident: @resident_of(name) is not none,
      vehicles: @vehicles_of(name),
    }
  }

  Occupancy { basis, households }
}

// Whether a change touched something that a waiting vehicle's chances depend on.
fn may_end_a_wait(before: State, after: State) -> Bool {
  is_same = is_unchanged(before.bases, after.bases)
    and is_unchanged(before.vehicles, after.vehicles)
    and after.apartments.all_changes(
      before.apartments,
      (name, _, _) => not after.vehicles.has(name),
    )

  not is_same
}

pub fn State.serve_waiting(edit self) {
  claim every apartment: Text {
    parking_rules.is_only_served((old self).vehicles_of(apartment), @vehicles_of(apartment))
  }

  for served in waiting.serve(@occupancy() else return) {
    invariant every apartment: Text {
      parking_rules.is_only_served((old self).vehicles_of(apartment), @vehicles_of(apartment))
    }

    var vehicles = @vehicles_of(served.apartment)
    edit vehicle = vehicles[served.vehicle]
    if vehicle.space is not none { panic("only a vehicle that waits is served") }

    vehicle.space = served.space
    @set_vehicles(served.apartment, vehicles)
  }
}

pub State is saved_state.Stored {
  keeps_members = true
  keeps_jobs = true

  // This is part of every change, so no route can forget it, and no crash can come in between.
  fn add_to_change(before: State, edit after: State, edit _tx: Tx) {
    if may_end_a_wait(before, after) { after.serve_waiting() }
  }

  fn rules(before: State, after: State, edit tx: Tx) {
    proved_building_rules(before, after, edit tx)
    proved_draw_rules(before, after, edit tx)
    proved_parking_rules(before, after, edit tx)
    rules_proved_if_valid(before, after, edit tx)
    unproved_rules(before, after, edit tx)

    // This has to stay here. A function only passes its helpers' `proved require` lines on to its
    // callers, which are the routes and jobs, if it has one of its own.
    if not tx.skips_proof {
      proved require if before.is_valid() { after.is_valid() }
    }
  }
}
