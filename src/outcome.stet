// What a draw decided, and why.
import json { Json }
import ./allocation { Refusal }
import ./garage { Name }
import ./inputs { Standing }

pub data Miss is Json { space: Name, reason: Refusal }

pub data Placement {
  apartment: Name,
  vehicle: Size,              // Its position in the apartment's ballot, from 0.
  space: Name? = none,        // None if it was left out.
  choice: Size? = none,       // 1 for its first choice, or none for a space that it didn't rank.
  missed: List<Miss> = [],    // The choices that it would rather have had.
  no_bay: Refusal? = none,    // Why an approved need wasn't met.
  left_out: Refusal? = none,  // Why it has no space.
}

pub Placement is Json

// The search gave up on a bay for an approved need, or on the ordinary room that it's owed instead.
pub fn Placement.has_undecided_need(self) -> Bool {
  @no_bay == :undecided or (@no_bay is not none and @left_out == :undecided)
}

// `order` lists the apartments, and `placements` the vehicles in the order that they chose. `exact`
// is false if any search for room was undecided, so that a choice may have been refused needlessly.
pub data Outcome is Json {
  order: List<Name>,
  placements: List<Placement>,
  spare_spaces: List<Name>,
  exact: Bool,
}

// How each apartment that took part did, which is how its worst placed vehicle did.
pub fn Outcome.standings(self) -> Map<Text, Standing> {
  claim every placement in @placements { result.has(placement.apartment) }

  // Nobody is put ahead unless one of their vehicles has no space, or missed one that none of their
  // others got.
  claim every apartment: Text {
    if result.get(apartment) is some(standing) and standing != :first_choice {
      any placement in @placements { placement.apartment == apartment and @lost_out(placement) }
    }
  }

  parked = Set.of(@placements.filter(it => it.space is not none).map(it => it.apartment))
  var standings = Map<Text, Standing>()
  for placement in @placements {
    standing = if parked.has(placement.apartment) { @standing_of(placement) } else { :no_space }
    edit worst = standings.get_or_insert(placement.apartment, standing)
    if Int(standing) > Int(worst) { worst = standing }
  }

  standings
}

spec fn Outcome.lost_out(self, placement: Placement) -> Bool {
  placement.space is none or any miss in placement.missed {
    every other in @placements {
      other.apartment != placement.apartment
        or other.vehicle == placement.vehicle
        or other.space != miss.space
    }
  }
}

fn Outcome.standing_of(self, placement: Placement) -> Standing {
  if placement.space is none { return :vehicle_left_out }

  others = @placements.filter(
    it => it.apartment == placement.apartment and it.vehicle != placement.vehicle
  )

  // A vehicle that was promised a bay could never have had an ordinary space, so ranking some
  // earns it nothing. Nor does ranking one that its apartment got anyway.
  misses = placement.missed.count(miss => {
    miss.reason != :not_accessible and others.all(other => other.space != miss.space)
  })

  if misses == 0 { return :first_choice }
  if placement.choice is none { return :leftover }
  if misses < 5 { :top_five } else { :lower_choice }
}
