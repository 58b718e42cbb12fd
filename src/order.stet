// The seeded order in which apartments take their turns.
import codec
import sha256
import ./inputs { Entry }

// Published when a draw opens, so that the seed can't be swapped once the ballots are in.
pub fn commitment(seed: Str) -> Text { codec.hex(sha256.sha256(seed)) }

// A ticket depends on nothing that a resident or the manager can change once a draw is open.
fn ticket(seed: Str, apartment: Str) -> Text { codec.hex(sha256.sha256("{seed}:{apartment}")) }

// Those who did worse last year go first, and among equals the lowest ticket does.
pub fn of(seed: Str, entries: [Entry]) -> List<Entry> {
  claim is_permutation(result, entries)
  claim every later in 0..result.size {
    every earlier in 0..later {
      Int(result[earlier].last_year) >= Int(result[later].last_year)
    }
  }

  // Sorts are stable, so the second keeps the first's order among equals.
  var ordered = entries.sorted_by(entry => ticket(seed, entry.apartment))
  ordered.sort_by(entry => -Int(entry.last_year))
  ordered
}
