// The routes by which residents change who parks where.
import error
import json { Json }
import server/http { MaybeStaff, Request, Response, SignedIn }
import server/verbs { Verbs }
import ./access
import ./occupancy { Holding }
import ./parking { occupancy_of }
import ./proposal { is_party }
import ./state { Move, State, database }

pub fn add_routes(edit router: http.Router<Text>) {
  router.read("GET /moves", list)
  router.write("POST /moves/:number/accept", accept)
  router.write("POST /moves/:number/decline", decline)

  // allow(mass-assignment): the proposer is meant to set every field of a holding.
  router.write("POST /moves", propose)
}

type Phase = pending | done | declined | lapsed

data MoveView is Json {
  number: Int,
  status: Phase,
  apartments: List<Holding>,
  accepted: List<Text>,
}

data MoveList is Json { moves: List<MoveView> }

fn view(state: State, number: Int, move: Move) -> MoveView {
  status: Phase = match move.progress {
    :pending => if state.has_lapsed(number, move) { :lapsed } else { :pending }
    :done => :done
    :declined => :declined
  }

  MoveView { number, status, apartments: move.parties, accepted: move.accepted.sorted() }
}

fn list(viewer: MaybeStaff<Text>, request: Request) -> MoveList {
  database.read(request, state => {
    var moves = List<MoveView>()
    for row in state.moves.all() {
      move = row.value()
      if access.sees_move(state, viewer, move) { moves.push(view(state, row.key(), move)) }
    }

    MoveList { moves }
  })
}

// Moves are kept for good, so without a limit one resident could fill the server's memory.
const max_proposals = 100

data Proposal is Json { apartments: List<Holding> }

fn propose(caller: SignedIn<Text>, request: Request, form: Proposal) -> Response {
  database.write(request, caller, (state, tx) => {
    proposer = mover(state, tx.user_id)
    current = occupancy_of(state)
    if not is_party(form.apartments, proposer) {
      fail error.forbidden("A move has to list your own apartment.", code: "not_a_party")
    }

    proposal.check(current, form.apartments)
    proposed = state.proposals_of(proposer)
    if proposed >= max_proposals {
      fail error.new(429, "You may propose more after the next draw.", code: "too_many_moves")
    }

    state.proposals.put(proposer, proposed + 1)
    number = state.moves.size() + 1
    var move = Move { parties: form.apartments, accepted: [proposer] }
    if move.is_agreed() { carry_out(edit state, edit move) }

    state.moves.insert(number, move)
    http.json_of(201, view(state, number, move))
  })
}

fn accept(caller: SignedIn<Text>, request: Request, number: Int) -> Response {
  database.write(request, caller, (state, tx) => {
    apartment = mover(state, tx.user_id)
    var move = pending_move(state, number, apartment)
    move.accepted.push_unique(apartment)
    if move.is_agreed() {
      proposal.check(occupancy_of(state), move.parties)
      carry_out(edit state, edit move)
    }

    state.moves.put(number, move)
    http.json_of(200, view(state, number, move))
  })
}

fn decline(caller: SignedIn<Text>, request: Request, number: Int) -> Response {
  database.write(request, caller, (state, tx) => {
    var move = pending_move(state, number, mover(state, tx.user_id))
    move.progress = :declined
    state.moves.put(number, move)
    http.json_of(200, view(state, number, move))
  })
}

// Returns the move, if this apartment may answer it now.
fn pending_move(state: State, number: Int, apartment: Str) -> Move {
  move = error.found(state.moves.get(number))
  if not is_party(move.parties, apartment) { fail error.not_found() }
  if move.progress is not :pending or state.has_lapsed(number, move) {
    fail error.conflict("This move is over.", code: "move_over")
  }

  move
}

fn mover(state: State, account: Str) -> Text {
  access.resident_apartment(state, account, "Only a resident takes part in a move.")
}

// Finishes a move that every party has accepted, and that has passed `proposal.check`.
fn carry_out(edit state: State, edit move: Move) {
  proved require proposal.are_distinct(move.parties)
  claim move == Move { ..old move, progress: :done }
  claim every party in move.parties { state.vehicles_of(party.apartment) == party.vehicles }
  claim every other: Text {
    is_party(move.parties, other) or state.vehicles.row(other) == (old state).vehicles.row(other)
  }

  for party in move.parties { state.set_vehicles(party.apartment, party.vehicles) }
  move.progress = :done
}
