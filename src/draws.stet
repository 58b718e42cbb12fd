// The routes that open, show, close and cancel draws.
import codec
import error
import json { Json }
import server/http { Request, Response, SignedIn, Staff }
import server/private_rows { Private }
import server/verbs { Verbs }
import ./closing
import ./garage { invalid }
import ./order
import ./state { Draw, database, seed_owner }

pub fn add_routes(edit router: http.Router<Text>) {
  router.read("GET /draws", list)
  router.read("GET /draws/:number", show)
  router.read("GET /draws/:number/record", show_record)
  router.write("POST /draws", open)
  router.write("POST /draws/:number/close", close_early)
  router.write("POST /draws/:number/cancel", cancel)
}

// `closed` means that ballots are over, and the outcome isn't out yet.
type Phase = open | closed | drawn | canceled

data DrawView is Json {
  number: Int,
  status: Phase,
  closes_at: Moment,
  commitment: Text,
  replaced: List<Text>,
}

data DrawList is Json { draws: List<DrawView> }

fn view(number: Int, draw: Draw, now: Moment) -> DrawView {
  status: Phase = match draw.status {
    :open | :sealed => if draw.takes_ballots(now) { :open } else { :closed }
    :drawn => :drawn
    :canceled => :canceled
  }

  replaced = draw.replaced.keys().sorted()
  DrawView { number, status, closes_at: draw.closes_at, commitment: draw.commitment, replaced }
}

fn list(_: SignedIn<Text>, request: Request) -> DrawList {
  now = Clock.now()
  database.read(request, state => {
    DrawList { draws: state.draws.all().to_list().map(((number, draw)) => view(number, draw, now)) }
  })
}

fn show(_: SignedIn<Text>, number: Int) -> DrawView {
  view(number, error.found(database.state().draws.get(number)), Clock.now())
}

fn show_record(_: SignedIn<Text>, request: Request, number: Int) -> Response {
  http.json(200, database.read(request, state => error.found(state.records.get(number)).body))
}

data Opening is Json { closes_at: Moment }

fn open(manager: Staff<Text>, request: Request, opening: Opening) -> Response {
  database.write(request, manager, (state, tx) => {
    if opening.closes_at <= tx.now { fail invalid("closes_at", "this has already passed") }
    if state.has_draw_under_way() {
      fail error.conflict("Another draw hasn't finished.", code: "draw_under_way")
    }

    if state.garage().spaces.is_empty() or state.apartments.size() == 0 {
      fail error.conflict("Map the garage and list the apartments first.", code: "empty_building")
    }

    // The server picks the seed, so that nobody can try several and keep the one that suits them.
    seed = codec.hex(Random.bytes(32))
    number = state.draws.size() + 1
    draw = Draw { closes_at: opening.closes_at, commitment: order.commitment(seed) }
    state.draws.insert(number, draw)
    state.seeds.insert(number, Private(seed_owner, seed))
    http.json_of(201, view(number, draw, tx.now))
  })
}

fn close_early(manager: Staff<Text>, request: Request, number: Int) -> Response {
  database.write(request, manager, (state, tx) => {
    draw = error.found(state.draws.get(number))
    if not draw.takes_ballots(tx.now) {
      fail error.conflict("This draw isn't open.", code: "closed")
    }

    if not draw.replaced.is_empty() {
      fail error.conflict(
        "A resident was replaced, so this draw runs at its deadline.",
        code: "resident_replaced",
      )
    }

    if not state.has_every_ballot() {
      fail error.conflict("Some apartments haven't sent a ballot.", code: "ballots_missing")
    }

    closing.seal(edit state, edit tx, number)
    http.json_of(202, view(number, Draw { ..draw, status: :sealed }, tx.now))
  })
}

// Nothing about a canceled draw is ever revealed, so canceling is no way to get a second try.
fn cancel(manager: Staff<Text>, request: Request, number: Int) -> Response {
  database.write(request, manager, (state, tx) => {
    var draw = error.found(state.draws.get(number))
    if not draw.is_under_way() { fail error.conflict("This draw is over.", code: "draw_over") }

    draw.status = :canceled
    state.draws.put(number, draw)
    state.discard_ballots()
    http.json_of(200, view(number, draw, tx.now))
  })
}
