// The list of rules that every change to the stored data has to pass. What each one tests is in
// draw_rules.stet or parking_rules.stet, unless it takes just a line.
part of state

// ## Proved of every route and job, and checked at each change

fn proved_building_rules(before: State, after: State, edit tx: Tx) {
  is_manager = tx.role >= manager_role
  kept_garage =
    tx.keeps_rule("only the manager maps the garage", is_manager or after.has_same_garage(before))
  proved require kept_garage

  kept_rights = tx.keeps_rule(
    "only the manager says what an apartment is owed",
    is_manager or is_unchanged(before.apartments, after.apartments),
  )
  proved require kept_rights

  kept_entries = tx.keeps_rule(
    "only the manager enters a standing, and only before the first draw",
    draw_rules.standings_are_entered_first(before, after, is_manager),
  )
  proved require kept_entries

  kept_by_invitation = tx.keeps_rule(
    "a resident joins by the manager's invitation",
    draw_rules.residents_are_invited(before, after, is_manager, tx.user_id),
  )
  proved require kept_by_invitation

  kept_building_is_fixed = tx.keeps_rule(
    "during a draw only approvals change, and only until closing",
    draw_rules.building_is_fixed(before, after, tx.now),
  )
  proved require kept_building_is_fixed
}

fn proved_draw_rules(before: State, after: State, edit tx: Tx) {
  kept_terms_are_fixed = tx.keeps_rule(
    "a draw's seed and deadline never change",
    draw_rules.terms_are_fixed(before, after),
  )
  proved require kept_terms_are_fixed

  kept_removals_are_listed = tx.keeps_rule(
    "an open draw lists each account that's removed",
    draw_rules.removals_are_listed(before, after, tx.now),
  )
  proved require kept_removals_are_listed

  kept_lists_only_grow = tx.keeps_rule(
    "a replaced apartment stays listed",
    draw_rules.replaced_stay_listed(before, after),
  )
  proved require kept_lists_only_grow

  kept_runs_its_time = tx.keeps_rule(
    "a draw with a replaced resident doesn't close early",
    draw_rules.replacing_stops_early_closing(before, after, tx.now),
  )
  proved require kept_runs_its_time

  kept_records_are_fixed =
    tx.keeps_rule("a published record never changes", only_grows(before.records, after.records))
  proved require kept_records_are_fixed
}

fn proved_parking_rules(before: State, after: State, edit tx: Tx) {
  is_manager = tx.role >= manager_role
  is_afresh = not is_unchanged(before.bases, after.bases)
  kept_start = tx.keeps_rule(
    "parking starts afresh only from a draw",
    not is_afresh or parking_rules.may_start_afresh(before, after),
  )
  proved require kept_start

  kept_spaces = tx.keeps_rule(
    "a space, or a vehicle within the allowance, is lost only by an accepted move or a deletion",
    is_afresh or parking_rules.nobody_is_moved_unasked(before, after, is_manager),
  )
  proved require kept_spaces

  kept_whole = tx.keeps_rule(
    "a move is done whole, once every party has accepted",
    parking_rules.moves_happen_whole(before, after),
  )
  proved require kept_whole

  kept_terms = tx.keeps_rule(
    "a move keeps its terms, and only changes while it's pending",
    parking_rules.only_pending_moves_change(before, after),
  )
  proved require kept_terms

  kept_acceptances = tx.keeps_rule(
    "only its resident accepts for an apartment",
    parking_rules.acceptances_are_own(before, after, tx.user_id),
  )
  proved require kept_acceptances

  kept_limit = tx.keeps_rule(
    "each new move counts as one of its proposer's 100",
    parking_rules.new_moves_are_counted(before, after),
  )
  proved require kept_limit

  kept_counts = tx.keeps_rule(
    "a count of proposals only rises by its own resident, until a draw or their removal",
    is_afresh or parking_rules.counts_are_kept(before, after, tx.user_id),
  )
  proved require kept_counts
}

// ## Proved of every change to a valid state, and checked at each change

// A new state is valid, and `State.rules` ends by proving that every change keeps it so.
fn rules_proved_if_valid(before: State, after: State, edit tx: Tx) {
  in_order = draw_rules.steps_are_in_order(before, after, tx.role >= manager_role, tx.now)
  tx.guard_rule("a draw goes through its steps in order", in_order)

  own_and_in_time = draw_rules.ballots_are_own_and_in_time(before, after, tx.user_id, tx.now)
  tx.guard_rule("only its resident changes a ballot, and only until closing", own_and_in_time)

  voters_stay = draw_rules.voters_stay(before, after)
  tx.guard_rule("an apartment keeps its resident while its ballot is in", voters_stay)

  if not tx.skips_proof {
    proved require if before.is_valid() { in_order }
    proved require if before.is_valid() { own_and_in_time }
    proved require if before.is_valid() { voters_stay }
  }
}

// What the rules' proofs need to know about the rows that a change doesn't read.
spec fn State.is_valid(self) -> Bool { @only_last_draw_runs() and @ballots_are_current() }

spec fn State.only_last_draw_runs(self) -> Bool {
  every number: Int {
    if @draws.row(number) is some(draw) {
      number == @draws.size() or (number < @draws.size() and not draw.is_under_way())
    }
  }
}

spec fn State.ballots_are_current(self) -> Bool {
  every apartment: Text {
    if @ballots.row(apartment) is not none {
      @has_draw_under_way() and @residences.row(apartment) is some(:joined(_))
    }
  }
}

pub proof fn new_state_is_valid() { claim State {}.is_valid() }

// ## Checked at each change, and not proved

fn unproved_rules(before: State, after: State, edit tx: Tx) {
  // A proof can't follow a record through its job.
  tx.guard_rule(
    "a record comes from its sealed draw's seed",
    draw_rules.records_have_own_seed(before, after),
  )

  // The rest read the whole garage, so they're skipped unless the parking has changed.
  is_afresh = not is_unchanged(before.bases, after.bases)
  if not is_afresh and is_unchanged(before.vehicles, after.vehicles) { return }

  tx.guard_rule("no space is held twice", parking_rules.no_space_twice(after))
  tx.guard_rule("every vehicle fits its space", parking_rules.every_vehicle_fits(after))
  tx.guard_rule(
    "a pair is shared only by agreement",
    parking_rules.pairs_are_agreed(before, after, is_afresh),
  )
  tx.guard_rule(
    "between draws, no ordinary vehicle gains what an approved need lacks",
    is_afresh or parking_rules.needed_bays_are_kept(before, after),
  )
}
