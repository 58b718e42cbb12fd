// What a draw publishes.
import error
import json { Json }
import server/store
import ./allocation { Effort }
import ./draw
import ./inputs { Inputs, Standing }
import ./method { Version }
import ./order
import ./outcome { Outcome }
import ./safety

// Only this module can make a Record, so none that's saved or sent breaks a rule in safety.stet.
pub type Record {
  pub readonly version: Int,
  pub readonly commitment: Text,
  pub readonly inputs: Inputs,
  pub readonly outcome: Outcome,
}
  // allow(slow-guard): the server only writes Records, and it's the tests that read them.
  claim safety.passes(@inputs, @outcome.placements, excuses_undecided: @version == 1)

pub Record is Json

// Runs the draw. Fails with a 400 if the inputs make no sense, or with a 422 in the unlikely case
// that the search gave up on a need, and so may have given its space to someone else.
pub fn Record.of(
  take inputs: Inputs,
  effort: Effort = Effort {},
  version: Version = method.latest,
) -> Record {
  claim if succeeds {
    result.inputs == old inputs and result.inputs.has_distinct_names()
  }

  inputs.check()
  outcome = draw.run(inputs, effort, version)
  if outcome.placements.any(placement => placement.has_undecided_need()) {
    fail error.new(422, "The search couldn't settle the accessibility needs.", code: "undecided")
  }

  if not safety.passes(inputs, outcome.placements, excuses_undecided: version == 1) {
    panic("the draw broke one of its rules")
  }

  Record { version, commitment: order.commitment(inputs.seed), inputs, outcome }
}

// A record as it's saved. Keeping its JSON means that residents are sent the same bytes for good,
// whatever later releases do to the types. `standings` is all that the next draw needs from it.
pub type Published {
  pub readonly commitment: Text,
  pub readonly standings: Map<Text, Standing>,
  pub readonly body: Text,
}

pub Published is store.Row
pub Published is Equal

pub fn Record.published(self) -> Published {
  Published { commitment: @commitment, standings: @outcome.standings(), body: json.encode(self) }
}
