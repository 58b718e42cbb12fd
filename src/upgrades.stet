// All that a start does to the data of an earlier release, once the store has opened it. Each step
// does nothing to data that doesn't need it. README.md, under "Upgrading", also says what's left
// as it was, such as a second manager or the vehicles that are over an allowance.
import server/rules
import ./occupancy { Start }
import ./parking
import ./state { State, database }
import ./waiting

pub fn run() {
  start_from_saved_records()
  serve_saved_needs()
}

// Earlier releases published records, and kept no parking.
fn start_from_saved_records() {
  start = missed_start(database.state()) else return
  database.change(rules.no_caller(), (state, _) => {
    if state.has_parking() {
      panic("nothing else changes the data until the server is up")
    }

    parking.start_afresh(edit state, start)
  })
}

// The parking that the last record with ballots would have started, if none has been.
fn missed_start(state: State) -> Start? {
  if state.has_parking() { return none }

  for row in state.records.all().reversed() {
    if Start.of(row.key(), row.value().body) is some(start) { return start }
  }

  none
}

// Earlier releases didn't serve an approved need whose apartment was over its allowance.
fn serve_saved_needs() {
  if waiting.serve(database.state().occupancy() else return).is_empty() { return }

  database.change(rules.no_caller(), (state, tx) => {
    tx.allow_when_full()  // Or else data that a flood of moves has filled would stop the start.
    state.serve_waiting()
  })
}
