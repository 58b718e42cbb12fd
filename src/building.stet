// The routes for the map of the garage.
import server/http { Request, Response, SignedIn, Staff }
import server/verbs { Verbs }
import ./garage { Garage }
import ./state { database }

pub fn add_routes(edit router: http.Router<Text>) {
  router.read("GET /garage", show_garage)

  // allow(mass-assignment): the manager is meant to set every field of the map.
  router.with(http.Options { max_body: 1_000_000 }, group => group.write("PUT /garage", map_garage))
}

fn show_garage(_: SignedIn<Text>, request: Request) -> Garage {
  database.read(request, state => state.garage())
}

fn map_garage(manager: Staff<Text>, request: Request, garage: Garage) -> Response {
  garage.check()
  database.write(request, manager, (state, _) => {
    state.check_building_may_change()
    state.set_garage(garage)
    http.json_of(200, garage)
  })
}
