// What a draw publishes.
import json { Json }
import server/store
import ./draw
import ./inputs { Inputs }
import ./order
import ./outcome { Outcome }
import ./safety

// Raise this with any change that could give the same inputs another outcome, even a change to how
// much the search may try. A record only replays under the version that made it.
const draw_version = 1

// Only this module can make a Record, so none that's saved or sent breaks a rule in safety.stet.
pub type Record {
  pub readonly version: Int,
  pub readonly commitment: Text,
  pub readonly inputs: Inputs,
  pub readonly outcome: Outcome,
}
  // allow(slow-guard): a Record is only ever read from the store, and Inputs.check limits its size.
  claim safety.is_safe(@inputs, @outcome.placements)

pub Record is Json
pub Record is store.Row

// Runs the draw. Fails with a 400 if the inputs make no sense.
pub fn Record.of(take inputs: Inputs) -> Record {
  claim if succeeds { result.inputs == old inputs }

  inputs.check()
  outcome = draw.run(inputs)
  if not safety.passes(inputs, outcome.placements) { panic("the draw broke one of its rules") }
  Record { version: draw_version, commitment: order.commitment(inputs.seed), inputs, outcome }
}
