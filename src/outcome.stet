// What a draw decided, and why.
import json { Json }
import ./allocation { Refusal }
import ./garage { Name }

pub data Miss is Json { space: Name, reason: Refusal }

pub data Placement {
  apartment: Name,
  vehicle: Size,              // Its position in the apartment's ballot, from 0.
  space: Name? = none,        // None if it was left out.
  choice: Size? = none,       // 1 for its first choice, or none for a space that it didn't rank.
  missed: List<Miss> = [],    // The choices that it would rather have had.
  no_bay: Refusal? = none,    // Why an approved need wasn't met.
  left_out: Refusal? = none,  // Why it has no space.
}

pub Placement is Json

// `order` lists the apartments, and `placements` the vehicles in the order that they chose. `exact`
// is false if any search for room was undecided, so that a choice may have been refused needlessly.
pub data Outcome is Json {
  order: List<Name>,
  placements: List<Placement>,
  spare_spaces: List<Name>,
  exact: Bool,
}
