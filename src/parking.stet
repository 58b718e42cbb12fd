// The route that shows who parks where, and starting that afresh from a draw.
import error
import json { Json }
import server/http { Request, SignedIn }
import server/verbs { Verbs }
import ./garage { Name }
import ./occupancy { Holding, Occupancy, Start }
import ./state { State, database }

pub fn add_routes(edit router: http.Router<Text>) { router.read("GET /parking", show) }

data ParkingView is Json { draw: Int, apartments: List<Holding>, spare_spaces: List<Name> }

fn show(_: SignedIn<Text>, request: Request) -> ParkingView {
  database.read(request, state => {
    current = occupancy_of(state)
    apartments = current.households
      .map((apartment, household) => Holding { apartment, vehicles: household.vehicles })
      .filter(holding => not holding.vehicles.is_empty())

    spare_spaces = current.spare_spaces().map(space => space.name)
    ParkingView { draw: current.basis.draw, apartments, spare_spaces }
  })
}

pub fn occupancy_of(state: State) -> Occupancy {
  state.occupancy()
    else fail error.conflict("No draw with ballots has been published.", code: "no_draw")
}

pub fn start_afresh(edit state: State, start: Start) {
  require state.basis()?.draw != start.basis.draw

  state.set_basis(start.basis)
  for apartment in state.apartments.all().keys() {
    state.vehicles.remove(apartment)
    state.lapse_moves_of(apartment)
    state.proposals.remove(apartment)
  }

  for holding in start.holdings {
    // In an earlier release's data, an apartment may have been deleted since.
    if state.apartments.has(holding.apartment) {
      state.set_vehicles(holding.apartment, holding.vehicles)
    }
  }
}
