// A server that redraws one building's parking spaces. NOTES.md lists the rules that must hold.

import cores
import settings
import system
import server/auth
import server/config
import server/http
import server/members
import server/private_rows
import server/saved_state
import ./access
import ./accounts
import ./apartments
import ./ballots
import ./building
import ./closing
import ./draws
import ./moves
import ./parking
import ./replay
import ./state { database, manager_role }
import ./upgrades

// These are the only ways to look inside a ballot or a seed, and each has a claim about when it
// may.
claim never uses private_rows.read_as except [access.own_ballot, access.unseal]

// No route may unseal, or it could show a closed draw's ballots in full, or show the manager an
// outcome while there's still time to cancel it.
claim never uses access.unseal except [closing.work_out]

fn add_routes(edit router: http.Router<Text>) {
  accounts.add_routes(edit router)
  apartments.add_routes(edit router)
  ballots.add_routes(edit router)
  building.add_routes(edit router)
  closing.add_routes(edit router)
  draws.add_routes(edit router)
  moves.add_routes(edit router)
  parking.add_routes(edit router)
  replay.add_routes(edit router)
  router.health("/healthz", () => true)
}

fn sign_in(request: http.SignInRequest) -> auth.SignIn<Text> {
  members.identify_caller(request, database.members())
}

fn main() {
  system.private_file_modes()  // so that this machine's other users can't read the ballots
  host = settings.host("HOST") else "127.0.0.1"
  port = settings.port("PORT") else 8080
  http_config = http.Config { max_body: 65_536, staff_role: manager_role }

  // Check the settings first, since opening the data may upgrade it, and that can't be undone.
  http_config.validate(host)
  with saved_state.Store = database.open() {
    accounts.appoint_manager()
    upgrades.run()
    cores.each(config.core_count(port), _ => {
      http.serve(
        host,
        port,
        http_config,
        sign_in,
        http.coded_errors,
        add_routes,
        store: database.upkeep(),
      )
    })
  }
}
