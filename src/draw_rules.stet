// What a change may do to the building, the draws and the ballots, for state_rules.stet.
import ./state { State, is_unchanged, only_grows }

// ## The building

fn same_entry(before: State, after: State, apartment: Str) -> Bool {
  before.entered_standing(apartment) == after.entered_standing(apartment)
}

pub fn standings_are_entered_first(before: State, after: State, is_manager: Bool) -> Bool {
  are_same = after.apartments.all_changes(
    before.apartments,
    (name, _, _) => same_entry(before, after, name),
  ) and after.unlisted.all_changes(before.unlisted, (name, _, _) => same_entry(before, after, name))

  are_same or (is_manager and not before.has_history())
}

pub fn residents_are_invited(before: State, after: State, is_manager: Bool, account: Str) -> Bool {
  after.residences.all_changes(before.residences, (_, earlier, later) => match later {
    some(:joined(joiner)) => earlier is some(:invited(_)) and joiner == account
    some(:invited(_)) | none => is_manager
  })
}

fn only_approvals_change(before: State, after: State) -> Bool {
  after.apartments.all_changes(before.apartments, (_, earlier, later) => {
    earlier?.allowance == later?.allowance and earlier?.first_standing == later?.first_standing
  })
}

pub fn building_is_fixed(before: State, after: State, now: Moment) -> Bool {
  if not before.has_draw_under_way() { return true }

  after.has_same_garage(before)
    and (is_unchanged(before.apartments, after.apartments)
      or (before.takes_ballots(now) and only_approvals_change(before, after)))
}

// ## Draws and their records

pub fn steps_are_in_order(before: State, after: State, is_manager: Bool, now: Moment) -> Bool {
  after.draws.all_changes(
    before.draws,
    (number, earlier, later) => match (earlier?.status, later?.status) {
      (none, some(:open)) => is_manager and not before.has_draw_under_way()
      (some(:open), some(:open)) | (some(:open) | some(:sealed), some(:canceled)) => is_manager
      (some(:open), some(:sealed)) =>
        not before.takes_ballots(now) or (is_manager and before.has_every_ballot())
      (some(:sealed), some(:drawn)) => after.records.has(number)
      _ => false
    },
  )
}

pub fn terms_are_fixed(before: State, after: State) -> Bool {
  only_grows(before.seeds, after.seeds)
    and after.draws.all_changes(before.draws, (_, earlier, later) => {
      earlier is none
        or (earlier?.closes_at == later?.closes_at and earlier?.commitment == later?.commitment)
    })
}

pub fn records_have_own_seed(before: State, after: State) -> Bool {
  after.records.all_changes(before.records, (number, _, later) => {
    draw = before.draws.get(number) else return false
    draw.status is :sealed and later?.commitment == draw.commitment
  })
}

// ## Ballots

pub fn ballots_are_own_and_in_time(before: State, after: State, account: Str, now: Moment) -> Bool {
  after.ballots.all_changes(before.ballots, (apartment, _, later) => {
    is_discarded = later is none and not after.has_draw_under_way()
    is_own = before.resident_of(apartment) == account and (later is none or later?.owner == account)
    is_discarded or (is_own and before.takes_ballots(now))
  })
}

// Otherwise the manager could take over an apartment's account, and replace its ballot.
pub fn voters_stay(before: State, after: State) -> Bool {
  after.residences.all_changes(
    before.residences,
    (apartment, _, _) => not before.ballots.has(apartment),
  )
}

// ## Replaced residents

// The manager can take over an account before its ballot is in. These three rules let the neighbors
// see that in time.

pub fn removals_are_listed(before: State, after: State, now: Moment) -> Bool {
  after.residences.all_changes(before.residences, (apartment, earlier, _) => {
    earlier is not some(:joined(_))
      or not before.takes_ballots(now)
      or (after.last_draw() is some(draw) and draw.replaced.has(apartment))
  })
}

pub fn replaced_stay_listed(before: State, after: State) -> Bool {
  after.draws.all_changes(before.draws, (_, earlier, later) => {
    was = earlier else return true
    later is some(draw) and draw.replaced.has_all(was.replaced)
  })
}

pub fn replacing_stops_early_closing(before: State, after: State, now: Moment) -> Bool {
  after.draws.all_changes(before.draws, (_, earlier, later) => {
    draw = later else return true
    is_closing = earlier?.status == :open and draw.status is :sealed
    not is_closing or draw.replaced.is_empty() or draw.closes_at <= now
  })
}
