// Closing a draw. One change seals it and adds a job, the job works out the record while the server
// goes on answering, and a second change publishes that. A crash in between only repeats the job.
import cores
import error
import tasks
import server/http
import server/jobs
import server/saved_state { Tx }
import ./access
import ./garage { Name }
import ./inputs { Entry, Inputs, with_mutual_trust_only }
import ./occupancy { Start }
import ./parking
import ./record { Published, Record }
import ./state { State, database }

// Each job holds the number of a sealed draw.
data Outcomes {}
Outcomes is jobs.Queue { name = "outcomes" }

// The draw limits its own work, to about a minute. These only have to be beyond that on any
// machine.
const job_options = jobs.Options { try_timeout: 30m, limits: tasks.Limits { cpu: :total(30m) } }

pub fn add_routes(edit router: http.Router<Text>) {
  router.background(
    () => jobs.when_due(database, state => state.draws.times(it => it.closes), seal_at_deadline)
  )
  router.background(() => Outcomes {}.run(database, :one_peer, work_out, publish, job_options))
}

fn seal_at_deadline(edit state: State, edit tx: Tx, number: Int) {
  // A proof doesn't know which rows `when_due` picks.
  is_due =
    state.draws.get(number) is some(draw) and draw.status is :open and draw.closes_at <= tx.now
  if not is_due {
    panic("only an open draw falls due, and only at its deadline")
  }

  seal(edit state, edit tx, number)
}

pub fn seal(edit state: State, edit tx: Tx, number: Int) {
  _ = state.draws.update(number, draw => { draw.status = :sealed })
  Outcomes {}.add(edit tx, "building", "{number}")
}

fn draw_number(job_value: Str) -> Int { job_value.to_int() else panic("`seal` saves a number") }

// `start` is none if the draw had no ballots.
pub data WorkedOut { record: Published, start: Start? }

// Returns none if the draw has been canceled.
pub fn work_out(job: jobs.Job<Text>) -> WorkedOut? {
  number = draw_number(job.value)
  sent = try inputs_of(database.state(), number)
  worked_out = cores.compute(() => {
    record = Record.of(Inputs { ..sent, entries: with_mutual_trust_only(sent.entries) }).published()
    WorkedOut { start: Start.of(number, record.body), record }
  })

  worked_out else fail error.unavailable("the draw was interrupted")
}

fn inputs_of(state: State, number: Int) -> Inputs? {
  unsealed = try access.unseal(state, number)
  standings = state.standings()
  entries = unsealed.ballots.map(((name, ballot)) => {
    apartment = state.apartments.get(name) else panic("no apartment is removed during a draw")
    Entry {
      apartment: Name.of(name) else panic("an apartment is saved under a Name"),
      last_year: standings.get(name) else panic("every apartment has a standing"),
      approved_need: apartment.approved_need,
      vehicles: ballot.vehicles,
      trusts: ballot.trusts,
    }
  })

  Inputs { seed: unsealed.seed, garage: state.garage(), entries }
}

fn publish(edit state: State, edit _tx: Tx, job_value: Text, worked_out: WorkedOut?) {
  number = draw_number(job_value)
  WorkedOut { record, start } = worked_out else return
  if state.draws.get(number)?.status != :sealed { return }  // It was canceled meanwhile.

  state.records.insert(number, record)
  _ = state.draws.update(number, draw => { draw.status = :drawn })
  state.discard_ballots()
  if start is some(fresh) { parking.start_afresh(edit state, fresh) }
}
