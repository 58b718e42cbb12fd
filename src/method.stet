// The versions of the draw. A record only replays under the version that made it, so each is kept.
// They differ only in what happens when a search is hard, and exact outcomes are the same in all.

// Add a version with any change that could give the same inputs another outcome, even a change to
// how much the search may try.
pub const latest = 3

pub type Version = Int where 1 <= it <= latest

pub data Method {
  attempts: Int,        // How many fresh starts share the work that's allowed for one question.
  max_circle: Int,      // The largest circle whose arrangements room.stet works out beforehand.
  offers_spares: Bool,  // Whether a vehicle that's left out as undecided may have a spare space.
  counts_first: Bool,   // Whether a promise is refused with no search if the spots are too few.
}

pub fn of(version: Version) -> Method {
  if version == 1 {
    Method { attempts: 1, max_circle: 0, offers_spares: false, counts_first: false }
  } else {
    Method { attempts: 8, max_circle: 12, offers_spares: true, counts_first: version >= 3 }
  }
}
