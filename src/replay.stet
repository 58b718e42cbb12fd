// The route that runs a draw again from a record's inputs. It reads and saves nothing, so a
// resident who doubts this server can get the same answer from a copy of their own.
import server/http { Request, SignedIn }
import server/rate
import server/verbs { Verbs }
import ./inputs { Inputs }
import ./method { Version }
import ./record { Record }

// The largest draw's inputs take about 6 MB, or twice that if they're indented.
const options = http.Options { max_body: 16_000_000, time_limit: 10m, cpu: 2s }

// A large draw can keep a core busy for a minute.
const replays = rate.Rate { name: "replays", n: 20, per: 1h }

pub fn add_routes(edit router: http.Router<Text>) {
  // allow(mass-assignment): what is sent here is never saved.
  router.with(options, group => group.read("POST /replay", replay))
}

data Asked is http.Query { version: Version = method.latest }

fn replay(caller: SignedIn<Text>, request: Request, asked: Asked, inputs: Inputs) -> Record {
  rate.enforce(replays, caller.id)
  request.compute(() => Record.of(inputs, version: asked.version))
}
