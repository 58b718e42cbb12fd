// The route that shows who parks where, and starting that afresh from a draw.
import error
import json { Json }
import server/http { Request, SignedIn }
import server/rules
import server/verbs { Verbs }
import ./garage { Name }
import ./occupancy { Holding, Occupancy, Start }
import ./state { State, database }
import ./waiting

pub fn add_routes(edit router: http.Router<Text>) { router.read("GET /parking", show) }

data ParkingView is Json { draw: Int, apartments: List<Holding>, spare_spaces: List<Name> }

fn show(_: SignedIn<Text>, request: Request) -> ParkingView {
  database.read(request, state => {
    current = occupancy_of(state)
    apartments = current.households
      .map((apartment, household) => Holding { apartment, vehicles: household.vehicles })
      .filter(holding => not holding.vehicles.is_empty())

    spare_spaces = current.spare_spaces().map(space => space.name)
    ParkingView { draw: current.basis.draw, apartments, spare_spaces }
  })
}

pub fn occupancy_of(state: State) -> Occupancy {
  state.occupancy()
    else fail error.conflict("No draw with ballots has been published.", code: "no_draw")
}

pub fn start_afresh(edit state: State, start: Start) {
  require state.basis()?.draw != start.basis.draw

  state.set_basis(start.basis)
  for apartment in state.apartments.all().keys() {
    state.vehicles.remove(apartment)
    state.lapse_moves_of(apartment)
    state.proposals.remove(apartment)
  }

  for holding in start.holdings {
    // In an earlier release's data, an apartment may have been deleted since.
    if state.apartments.has(holding.apartment) {
      state.set_vehicles(holding.apartment, holding.vehicles)
    }
  }
}

// Earlier releases published records, and kept no parking.
pub fn start_from_saved_records() {
  start = missed_start(database.state()) else return
  database.change(rules.no_caller(), (state, _) => {
    if state.has_parking() {
      panic("nothing else changes the data until the server is up")
    }

    start_afresh(edit state, start)
  })
}

// Earlier releases didn't serve an approved need whose apartment was over its allowance.
pub fn serve_saved_needs() {
  if waiting.serve(database.state().occupancy() else return).is_empty() { return }

  database.change(rules.no_caller(), (state, tx) => {
    tx.allow_when_full()  // Or else data that a flood of moves has filled would stop the start.
    state.serve_waiting()
  })
}

pub fn missed_start(state: State) -> Start? {
  if state.has_parking() { return none }

  for row in state.records.all().reversed() {
    if Start.of(row.key(), row.value().body) is some(start) { return start }
  }

  none
}
