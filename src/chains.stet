// The routes that show the record of moves. A citizen sees their own, and clerks see whole chains.
import error
import json { Json }
import server/http { Request, SignedIn, Staff }
import server/verbs { Verbs }
import ./history { Cause, Move, MoveKey }
import ./state { database }
import ./views { Paging, PlaceView }

pub fn add_routes(edit router: http.Router<Text>) {
  router.read("GET /appointment/moves", list_own_moves)
  router.read("GET /chains", list_chains)
  router.read("GET /chains/:id", list_chain_moves)
}

data MoveView {
  chain: Text,
  citizen: Text,
  people: Int,
  from: PlaceView,
  to: PlaceView,
  at: Moment,
}

data Moves is Json { moves: List<MoveView>, next: Text? }

fn view_of(key: MoveKey, move: Move) -> MoveView {
  Move { citizen, people, from, to, at } = move
  MoveView { chain: key.0, citizen, people, from: views.of_place(from), to: views.of_place(to), at }
}

fn list_own_moves(citizen: SignedIn<Text>, request: Request, paging: Paging) -> Moves {
  database.read(request, state => {
    rows = state.history.moves.all_by(it => it.citizen).under(citizen.id).reversed()
    page = rows.page(paging.cursor, paging.limit, (key, move) => view_of(key, move))
    Moves { moves: page.items, next: page.next }
  })
}

data ChainView { id: Text, cause: Cause, at: Moment }
data Chains is Json { chains: List<ChainView>, next: Text? }

fn list_chains(_: Staff<Text>, request: Request, paging: Paging) -> Chains {
  database.read(request, state => {
    page = state.history.chains.all().reversed().page(paging.cursor, paging.limit, (id, origin) => {
      ChainView { id, cause: origin.cause, at: origin.at }
    })

    Chains { chains: page.items, next: page.next }
  })
}

fn list_chain_moves(_: Staff<Text>, request: Request, id: Str, paging: Paging) -> Moves {
  database.read(request, state => {
    if not state.history.chains.has(id) { fail error.not_found() }
    rows = state.history.moves.all().under(id)
    page = rows.page(paging.cursor, paging.limit, (key, move) => view_of(key, move))
    Moves { moves: page.items, next: page.next }
  })
}
