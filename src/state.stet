// The stored data, and the rules that every change to it has to follow.
import error
import server/private_rows { Private }
import server/saved_state { Tx }
import server/store
import ./garage { Garage, Name }
import ./inputs { Standing, Trusted, Vehicles, max_vehicles_per_apartment }
import ./occupancy { Basis, Holding, Household, Occupancy, Parked }
import ./parking_rules
import ./record { Published }
import ./waiting

// The role of the manager's account. A resident's is 0.
pub const manager_role = 1

// The server looks after one building, so its map is a table with one row, under this key. So is
// the basis of its parking.
const garage_key = "garage"

// How many spaces an apartment has a right to.
pub type Allowance = Int where 1 <= it <= max_vehicles_per_apartment

pub data Apartment {
  allowance: Allowance,
  first_standing: Standing = :first_choice,  // How it did before this server's first draw.
  approved_need: Bool = false,
}

// An apartment has one account, which its resident makes with a code from the manager.
pub type Residence = invited(Text) | joined(Text)  // the code's hash, or the account's id

pub data ResidenceIndexes { code_hash: store.Index<Text>, account: store.Index<Text> }

pub ResidenceIndexes is store.Indexes<Text, Residence> {
  fn add_keys(edit self, _apartment: Text, residence: Residence) {
    match residence {
      :invited(hash) => @code_hash.add_unique(hash)
      :joined(account) => @account.add_unique(account)
    }
  }
}

// A draw is sealed before its outcome is worked out, so that nothing can change meanwhile.
pub type Status = open | sealed | drawn | canceled

pub data Draw {
  closes_at: Moment,
  commitment: Text,
  status: Status = :open,
  replaced: Set<Text> = Set(),  // The apartments whose account was removed while it was open.
}

pub fn Draw.is_under_way(self) -> Bool { @status is :open | :sealed }
pub fn Draw.takes_ballots(self, now: Moment) -> Bool { @status is :open and now < @closes_at }

pub data DrawIndexes { closes: store.Due }

pub DrawIndexes is store.Indexes<Int, Draw> {
  fn add_keys(edit self, _number: Int, draw: Draw) {
    if draw.status is :open { @closes.add(draw.closes_at) }
  }
}

// No account has this id, so no caller's Reader opens a seed.
pub const seed_owner = "the draw"

pub data Ballot { vehicles: Vehicles, trusts: Trusted }

// A move that has lapsed is still saved as pending. See `State.has_lapsed`.
pub type Progress = pending | done | declined

// `parties` is as the proposer sent it.
pub data Move { parties: List<Holding>, accepted: List<Text>, progress: Progress = :pending }

pub fn Move.is_agreed(self) -> Bool { @parties.all(party => @accepted.has(party.apartment)) }

// `apartments`, `residences`, `ballots` and `vehicles` are by the apartment's name. `draws`,
// `seeds` and `records` are by the draw's number, from 1. Only the last draw can be under way, and
// the ballots are for that one. `unlisted` has the `first_standing` of each apartment that was
// deleted once that could no longer be entered, in case it's listed again. `vehicles` is who parks
// where now, and has no row for an apartment with none. `moves` is by number, from 1.
// `proposals` is how many of those count against each apartment's limit.
pub type State {
  garages: store.Table<Text, Garage> = store.Table(),
  pub apartments: store.Table<Text, Apartment> = store.Table(),
  pub unlisted: store.Table<Text, Standing> = store.Table(),
  pub residences: store.Table<Text, Residence, store.InMemory, ResidenceIndexes> = store.Table(),
  pub draws: store.Table<Int, Draw, store.InMemory, DrawIndexes> = store.Table(),
  pub seeds: store.Table<Int, Private<Text>> = store.Table(),
  pub ballots: store.Table<Text, Private<Ballot>> = store.Table(),
  pub records: store.Table<Int, Published> = store.Table(),
  bases: store.Table<Text, Basis> = store.Table(),
  pub vehicles: store.Table<Text, List<Parked>> = store.Table(),
  pub moves: store.Table<Int, Move> = store.Table(),
  lapsed_through: store.Table<Text, Int> = store.Table(),
  pub proposals: store.Table<Text, Int> = store.Table(),
}

pub State is store.Tables

pub const database = saved_state.Database<State>.new()

pub fn State.garage(self) -> Garage { @garages.get(garage_key) else Garage { spaces: [] } }
pub fn State.set_garage(edit self, take garage: Garage) { @garages.put(garage_key, garage) }

// The id of the apartment's account.
pub fn State.resident_of(self, apartment: Str) -> Text? {
  if @residences.get(apartment) is some(:joined(account)) { account } else { none }
}

pub fn State.last_draw(self) -> Draw? { @draws.get(@draws.size()) }
pub fn State.has_draw_under_way(self) -> Bool { @last_draw() is some(draw) and draw.is_under_way() }

pub fn State.takes_ballots(self, now: Moment) -> Bool {
  @last_draw() is some(draw) and draw.takes_ballots(now)
}

pub fn State.has_every_ballot(self) -> Bool { @ballots.size() == @apartments.size() }

// Residents rank spaces and name neighbors from the building as it was when the draw opened.
pub fn State.check_building_may_change(self) {
  if @has_draw_under_way() {
    fail error.conflict("The building can't change during a draw.", code: "draw_under_way")
  }
}

pub fn State.check_approvals_may_change(self, now: Moment) {
  if not @takes_ballots(now) { @check_building_may_change() }
}

// Whether anyone has taken part in a published draw. Until then, the manager enters the standings.
pub fn State.has_history(self) -> Bool {
  @records.all().keys().any(number => @records.read(number, it => it.standings.is_empty()) == false)
}

pub fn State.entered_standing(self, apartment: Str) -> Standing {
  @apartments.get(apartment)?.first_standing else @unlisted.get(apartment) else :first_choice
}

// How each apartment did in the last draw that it took part in, or else what the manager entered.
pub fn State.standings(self) -> Map<Text, Standing> {
  var standings = Map.of(@apartments.all().to_list(), ((name, it)) => (name, it.first_standing))
  var not_found = standings.keys()
  for number in @records.all().reversed().keys() {
    @records.read(number, record => not_found.retain(name => {
      standings[name] = record.standings.get(name) else return true
      false
    })) else panic("a key that was just listed has a row")
  }

  standings
}

pub fn State.discard_ballots(edit self) {
  for apartment in @ballots.all().keys() { @ballots.remove(apartment) }
}

pub fn State.has_parking(self) -> Bool { @bases.has(garage_key) }
pub fn State.basis(self) -> Basis? { @bases.get(garage_key) }
pub fn State.set_basis(edit self, take basis: Basis) { @bases.put(garage_key, basis) }

pub fn State.vehicles_of(self, apartment: Str) -> List<Parked> { @vehicles.get(apartment) else [] }

pub fn State.set_vehicles(edit self, apartment: Str, take vehicles: List<Parked>) {
  if vehicles == @vehicles_of(apartment) { return }

  @lapse_moves_of(apartment)
  if vehicles.is_empty() { @vehicles.remove(apartment) } else { @vehicles.put(apartment, vehicles) }
}

pub fn State.proposals_of(self, apartment: Str) -> Int { @proposals.get(apartment) else 0 }

// This saves one number, and edits no move. There may be a great many of them, and that mustn't
// make it slow, or impossible, to publish a draw or to remove an account.
pub fn State.lapse_moves_of(edit self, apartment: Str) {
  @lapsed_through.put(apartment, @moves.size())
}

pub fn State.has_lapsed(self, number: Int, move: Move) -> Bool {
  move.progress is :pending
    and move.parties.any(
      party => @lapsed_through.get(party.apartment) is some(last) and number <= last
    )
}

// Returns none until a draw that had ballots is published.
pub fn State.occupancy(self) -> Occupancy? {
  basis = try @basis()
  var households = Map<Name, Household>()
  for (name, apartment) in @apartments.all().to_list() {
    households[Name.of(name) else panic("an apartment is saved under a Name")] = Household {
      allowance: apartment.allowance,
      approved_need: apartment.approved_need,
      has_resident: @resident_of(name) is not none,
      vehicles: @vehicles_of(name),
    }
  }

  Occupancy { basis, households }
}

// Whether a change touched something that a waiting vehicle's chances depend on.
fn may_end_a_wait(before: State, after: State) -> Bool {
  is_same = after.bases.all_changes(before.bases, (_, _, _) => false)
    and after.vehicles.all_changes(before.vehicles, (_, _, _) => false)
    and after.apartments.all_changes(
      before.apartments,
      (name, _, _) => not after.vehicles.has(name),
    )

  not is_same
}

pub fn State.serve_waiting(edit self) {
  claim every apartment: Text {
    parking_rules.is_only_served((old self).vehicles_of(apartment), @vehicles_of(apartment))
  }

  for served in waiting.serve(@occupancy() else return) {
    invariant every apartment: Text {
      parking_rules.is_only_served((old self).vehicles_of(apartment), @vehicles_of(apartment))
    }

    var vehicles = @vehicles_of(served.apartment)
    edit vehicle = vehicles[served.vehicle]
    if vehicle.space is not none { panic("only a vehicle that waits is served") }

    vehicle.space = served.space
    @set_vehicles(served.apartment, vehicles)
  }
}

// What the rules' proofs need to know about the rows that a change doesn't read.
spec fn State.is_valid(self) -> Bool { @only_last_draw_runs() and @ballots_are_current() }

spec fn State.only_last_draw_runs(self) -> Bool {
  every number: Int {
    if @draws.row(number) is some(draw) {
      number == @draws.size() or (number < @draws.size() and not draw.is_under_way())
    }
  }
}

spec fn State.ballots_are_current(self) -> Bool {
  every apartment: Text {
    if @ballots.row(apartment) is not none {
      @has_draw_under_way() and @residences.row(apartment) is some(:joined(_))
    }
  }
}

pub proof fn new_state_is_valid() { claim State {}.is_valid() }

fn same_entry(before: State, after: State, apartment: Str) -> Bool {
  before.entered_standing(apartment) == after.entered_standing(apartment)
}

pub State is saved_state.Stored {
  keeps_members = true
  keeps_jobs = true

  // This is part of every change, so no route can forget it, and no crash can come in between.
  fn add_to_change(before: State, edit after: State, edit _tx: Tx) {
    if may_end_a_wait(before, after) { after.serve_waiting() }
  }

  // Every rule is checked at every change. Those with `keeps_rule` are proved too, and so are those
  // at the end, which need `is_valid`. A proof can't follow a record through its job, so the rule
  // about its seed is only checked.
  fn rules(before: State, after: State, edit tx: Tx) {
    State { garages, apartments, unlisted, residences, draws, seeds, ballots, records, .. } = after
    is_manager = tx.role >= manager_role

    garage_is_same = garages.all_changes(before.garages, (_, _, _) => false)
    kept_garage = tx.keeps_rule("only the manager maps the garage", is_manager or garage_is_same)
    proved require kept_garage

    rights_are_same = apartments.all_changes(before.apartments, (_, _, _) => false)
    kept_rights = tx.keeps_rule(
      "only the manager says what an apartment is owed",
      is_manager or rights_are_same,
    )
    proved require kept_rights

    entries_are_same = apartments.all_changes(
      before.apartments,
      (name, _, _) => same_entry(before, after, name),
    ) and unlisted.all_changes(before.unlisted, (name, _, _) => same_entry(before, after, name))

    kept_entries = tx.keeps_rule(
      "only the manager enters a standing, and only before the first draw",
      entries_are_same or (is_manager and not before.has_history()),
    )
    proved require kept_entries

    by_invitation = residences.all_changes(before.residences, (_, earlier, later) => match later {
      some(:joined(account)) => earlier is some(:invited(_)) and account == tx.user_id
      some(:invited(_)) | none => is_manager
    })

    kept_by_invitation =
      tx.keeps_rule("a resident joins by the manager's invitation", by_invitation)
    proved require kept_by_invitation

    only_needs_change = before.takes_ballots(tx.now)
      and apartments.all_changes(before.apartments, (_, earlier, later) => {
        earlier?.allowance == later?.allowance and earlier?.first_standing == later?.first_standing
      })

    building_is_fixed =
      not before.has_draw_under_way() or (garage_is_same and (rights_are_same or only_needs_change))
    kept_building_is_fixed = tx.keeps_rule(
      "during a draw only approvals change, and only until closing",
      building_is_fixed,
    )
    proved require kept_building_is_fixed

    in_order = draws.all_changes(
      before.draws,
      (number, earlier, later) => match (earlier?.status, later?.status) {
        (none, some(:open)) => is_manager and not before.has_draw_under_way()
        (some(:open), some(:open)) | (some(:open) | some(:sealed), some(:canceled)) => is_manager
        (some(:open), some(:sealed)) =>
          not before.takes_ballots(tx.now) or (is_manager and before.has_every_ballot())
        (some(:sealed), some(:drawn)) => records.has(number)
        _ => false
      },
    )

    tx.guard_rule("a draw goes through its steps in order", in_order)

    terms_are_fixed = seeds.all_old_rows(before.seeds, _ => false)
      and draws.all_changes(before.draws, (_, earlier, later) => {
        earlier is none
          or (earlier?.closes_at == later?.closes_at and earlier?.commitment == later?.commitment)
      })

    kept_terms_are_fixed = tx.keeps_rule("a draw's seed and deadline never change", terms_are_fixed)
    proved require kept_terms_are_fixed

    own_and_in_time = ballots.all_changes(before.ballots, (apartment, _, later) => {
      is_discarded = later is none and not after.has_draw_under_way()
      is_own = before.resident_of(apartment) == tx.user_id
        and (later is none or later?.owner == tx.user_id)
      is_discarded or (is_own and before.takes_ballots(tx.now))
    })

    tx.guard_rule("only its resident changes a ballot, and only until closing", own_and_in_time)

    // Otherwise the manager could take over an apartment's account, and replace its ballot.
    voters_stay = residences.all_changes(
      before.residences,
      (apartment, _, _) => not before.ballots.has(apartment),
    )
    tx.guard_rule("an apartment keeps its resident while its ballot is in", voters_stay)

    // Before its ballot is in, the manager can. These three let the neighbors see that in time.
    removals_are_listed = residences.all_changes(before.residences, (apartment, earlier, _) => {
      earlier is not some(:joined(_))
        or not before.takes_ballots(tx.now)
        or (after.last_draw() is some(draw) and draw.replaced.has(apartment))
    })

    kept_removals_are_listed =
      tx.keeps_rule("an open draw lists each account that's removed", removals_are_listed)
    proved require kept_removals_are_listed

    lists_only_grow = draws.all_changes(before.draws, (_, earlier, later) => {
      was = earlier else return true
      later is some(draw) and draw.replaced.has_all(was.replaced)
    })

    kept_lists_only_grow = tx.keeps_rule("a replaced apartment stays listed", lists_only_grow)
    proved require kept_lists_only_grow

    runs_its_time = draws.all_changes(before.draws, (_, earlier, later) => {
      draw = later else return true
      is_closing = earlier?.status == :open and draw.status is :sealed
      not is_closing or draw.replaced.is_empty() or draw.closes_at <= tx.now
    })

    kept_runs_its_time =
      tx.keeps_rule("a draw with a replaced resident doesn't close early", runs_its_time)
    proved require kept_runs_its_time

    records_are_fixed = records.all_old_rows(before.records, _ => false)
    kept_records_are_fixed = tx.keeps_rule("a published record never changes", records_are_fixed)
    proved require kept_records_are_fixed

    from_own_seed = records.all_changes(before.records, (number, _, later) => {
      draw = before.draws.get(number) else return false
      draw.status is :sealed and later?.commitment == draw.commitment
    })

    tx.guard_rule("a record comes from its sealed draw's seed", from_own_seed)

    // Parking starts afresh when a record is published, or from a saved one if it never has.
    basis_is_same = after.bases.all_changes(before.bases, (_, _, _) => false)
    may_start =
      not before.has_parking() or not records.all_changes(before.records, (_, _, _) => false)
    kept_start = tx.keeps_rule("parking starts afresh only from a draw", basis_is_same or may_start)
    proved require kept_start

    kept_spaces = tx.keeps_rule(
      "a space, or a vehicle within the allowance, is lost only by an accepted move or a deletion",
      not basis_is_same or parking_rules.nobody_is_moved_unasked(before, after, is_manager),
    )
    proved require kept_spaces

    kept_whole = tx.keeps_rule(
      "a move is done whole, once every party has accepted",
      parking_rules.moves_happen_whole(before, after),
    )
    proved require kept_whole

    kept_terms = tx.keeps_rule(
      "a move keeps its terms, and only changes while it's pending",
      parking_rules.only_pending_moves_change(before, after),
    )
    proved require kept_terms

    kept_acceptances = tx.keeps_rule(
      "only its resident accepts for an apartment",
      parking_rules.acceptances_are_own(before, after, tx.user_id),
    )
    proved require kept_acceptances

    kept_limit = tx.keeps_rule(
      "each new move counts as one of its proposer's 100",
      parking_rules.new_moves_are_counted(before, after),
    )
    proved require kept_limit

    kept_counts = tx.keeps_rule(
      "a count of proposals only rises by its own resident, until a draw or their removal",
      not basis_is_same or parking_rules.counts_are_kept(before, after, tx.user_id),
    )
    proved require kept_counts

    if not (basis_is_same and after.vehicles.all_changes(before.vehicles, (_, _, _) => false)) {
      tx.guard_rule("no space is held twice", parking_rules.no_space_twice(after))
      tx.guard_rule("every vehicle fits its space", parking_rules.every_vehicle_fits(after))
      tx.guard_rule(
        "a pair is shared only by agreement",
        parking_rules.pairs_are_agreed(before, after, is_afresh: not basis_is_same),
      )
      tx.guard_rule(
        "between draws, no ordinary vehicle gains what an approved need lacks",
        not basis_is_same or parking_rules.needed_bays_are_kept(before, after),
      )
    }

    if not tx.skips_proof {
      proved require if before.is_valid() { after.is_valid() }
      proved require if before.is_valid() { in_order }
      proved require if before.is_valid() { own_and_in_time }
      proved require if before.is_valid() { voters_stay }
    }
  }
}
