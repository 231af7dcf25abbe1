// The routes for keys, and for issuing their pieces.
import error
import json { Json }
import server/http { Created, Reply, Request, Response }
import server/saved_state { Tx }
import server/verbs { Verbs }
import ./access { Auditor, Recorder }
import ./generation { Allotment, Generation, max_pieces, Threshold }
import ./history
import ./parties { Name, PersonId }
import ./state { database, Key, State }
import ./views { GenerationView }

pub fn add_routes(edit router: http.Router<Text>) {
  router.read("GET /keys", list)
  router.write("POST /keys", create)
  router.read("GET /keys/:key/history", show_history)
  router.write("POST /keys/:key/generations", reissue)
  router.read("GET /keys/:key/generations/:number", show_generation)
}

data KeyView is Json { id: Text, name: Text, current_generation: Int }
data KeyList is Json { keys: List<KeyView> }

fn view(state: State, id: Str, key: Key) -> KeyView {
  KeyView { id, name: key.name, current_generation: state.current_number(id) }
}

fn list(_: Auditor, request: Request) -> KeyList {
  database.read(request, state => {
    KeyList { keys: state.keys.all().to_list().map(((id, key)) => view(state, id, key)) }
  })
}

fn show_history(_: Auditor, request: Request, key: Str, wanted: history.Wanted) -> history.Page {
  database.read(request, state => {
    _ = error.found(state.keys.get(key))
    state.history_of(key, wanted)
  })
}

fn show_generation(_: Auditor, request: Request, key: Str, number: Int) -> GenerationView {
  database.read(request, state => views.of_generation(state, number, state.generation(key, number)))
}

data NewPiece is Json { holder: PersonId, envelope: Name? }
type NewPieces = List<NewPiece> where it.size <= max_pieces, "can't have more than 50 pieces"
data NewGeneration is Json { threshold: Threshold, pieces: NewPieces }
data NewKey is Json { name: Name, threshold: Threshold, pieces: NewPieces }

fn create(by: Recorder, request: Request, new: NewKey) -> Response {
  database.write(request, by.caller, (state, tx) => {
    (id, key) = (tx.new_id(), Key { name: new.name })
    allotments = allot(state, new.threshold, new.pieces)
    first = Generation(new.threshold, allotments) catch e { return views.refusal(state, e) }
    state.keys.insert(id, key)
    _ = add_generation(edit state, tx, id, first, allotments)
    Created(view(state, id, key)).respond()
  })
}

fn reissue(by: Recorder, request: Request, key: Str, new: NewGeneration) -> Response {
  database.write(request, by.caller, (state, tx) => {
    _ = error.found(state.keys.get(key))
    allotments = allot(state, new.threshold, new.pieces)
    next = Generation(new.threshold, allotments) catch e { return views.refusal(state, e) }
    number = add_generation(edit state, tx, key, next, allotments)
    Created(views.of_generation(state, number, next)).respond()
  })
}

fn allot(state: State, threshold: Threshold, pieces: [NewPiece]) -> List<Allotment> {
  error.check(threshold <= pieces.size, "The threshold can't be more than the number of pieces.")
  pieces.map(new => Allotment {
    holder: state.available_custodian(new.holder),
    envelope: new.envelope,
  })
}

// Returns the new generation's number.
fn add_generation(
  edit state: State,
  tx: Tx,
  key: Str,
  generation: Generation,
  pieces: [Allotment],
) -> Int {
  number = state.current_number(key) + 1
  state.generations.insert((key, number), generation)
  issue = history.Issue { generation: number, threshold: generation.threshold, pieces }
  state.add_to_history(tx, key, :generation_issued(issue))
  number
}
