// The routes for keys, for issuing their pieces and for closing them.
import error
import json { Json }
import server/http { Created, Reply, Request, Response }
import server/saved_state { Tx }
import server/verbs { Verbs }
import ./access { Auditor, Recorder }
import ./generation { Allotment, Generation, max_pieces, Threshold, WouldActAlone }
import ./handovers
import ./history { Closing, Note }
import ./lookups
import ./parties { Name, Party, PersonId }
import ./refusals
import ./state { database, Key, max_generations, State }
import ./verdict { Status }
import ./views { GenerationView }

pub fn add_routes(edit router: http.Router<Text>) {
  router.read("GET /keys", list)
  router.write("POST /keys", create)
  router.write("POST /keys/:key/close", close)
  router.read("GET /keys/:key/history", show_history)
  router.write("POST /keys/:key/generations", reissue)
  router.read("GET /keys/:key/generations/:number", show_generation)
}

data KeyView is Json {
  id: Text,
  name: Text,
  current_generation: Int,
  is_closed: Bool,
  status: Status,
}

data KeyList is Json { keys: List<KeyView> }

fn view(state: State, id: Str, key: Key, available: Set<PersonId>) -> KeyView {
  proved require verdict.are_available_ids(state, available)

  KeyView {
    id,
    name: key.name,
    current_generation: state.current_number(id),
    is_closed: key.is_closed,
    status: verdict.status(state, id, available),
  }
}

fn list(_: Auditor, request: Request) -> KeyList {
  database.read(request, state => {
    available = state.available_ids()
    KeyList { keys: state.keys.all().to_list().map(((id, key)) => view(state, id, key, available)) }
  })
}

fn show_history(_: Auditor, request: Request, key: Str, wanted: history.Wanted) -> history.Page {
  database.read(request, state => {
    _ = error.found(state.keys.get(key))
    state.history_of(key, wanted)
  })
}

fn show_generation(_: Auditor, request: Request, key: Str, number: Int) -> GenerationView {
  database.read(
    request,
    state => views.of_generation(state, number, lookups.generation(state, key, number)),
  )
}

data NewPiece is Json { holder: PersonId, envelope: Name? }
type NewPieces = List<NewPiece> where it.size <= max_pieces, "can't have more than 50 pieces"
data NewGeneration is Json { threshold: Threshold, pieces: NewPieces }
data NewKey is Json { name: Name, threshold: Threshold, pieces: NewPieces }

fn create(by: Recorder, request: Request, new: NewKey) -> Response {
  database.write(request, by.caller, (state, tx) => {
    (id, key) = (tx.new_id(), Key { name: new.name })
    _ = issue(edit state, tx, id, new.threshold, new.pieces) catch WouldActAlone(reason) {
      return refusals.would_act_alone(state, reason)
    }

    state.keys.insert(id, key)
    Created(view(state, id, key, state.available_ids())).respond()
  })
}

fn reissue(by: Recorder, request: Request, key: Str, new: NewGeneration) -> Response {
  database.write(request, by.caller, (state, tx) => {
    _ = error.found(state.keys.get(key))
    issued = issue(edit state, tx, key, new.threshold, new.pieces) catch WouldActAlone(reason) {
      return refusals.would_act_alone(state, reason)
    }

    Created(issued).respond()
  })
}

spec fn are_new_envelopes(state: State, key: Str, pieces: [NewPiece]) -> Bool {
  every at, new in pieces {
    new.envelope is not some(serial)
      or (not state.has_envelope(key, state.generations.count_under(key) + 1, serial)
        and every other in 0..at { pieces[other].envelope != serial })
  }
}

// Adds the key's next generation.
fn issue(
  edit state: State,
  tx: Tx,
  key: Str,
  threshold: Threshold,
  pieces: [NewPiece],
) -> GenerationView {
  spec row = (key, old state.generations.count_under(key) + 1)

  // No earlier generation has a say in this, except by its envelope numbers.
  claim succeeds
    == (not (old state).is_closed(key)
      and threshold <= pieces.size
      and pieces.all(new => (old state).available_row(new.holder) is not none)
      and (every party: Party {
        pieces.count(new => (old state).stands_for(new.holder, party)) < threshold
      })
      and (old state).generations.count_in(:all) < max_generations
      and are_new_envelopes(old state, key, pieces))

  // Nothing is carried over to the new pieces, and the old ones are left alone.
  claim if succeeds {
    state.generations.differs_only_at(old state.generations, row)
      and state.generations.row(row) is some(issued)
      and issued.threshold == threshold
      and issued.pieces.size == pieces.size
      and every at, piece in issued.pieces {
        not piece.is_at_large() and every party: Party {
          piece.reaches(party) == (old state).stands_for(pieces[at].holder, party)
        }
      }
  }

  // A piece is known from the start just if it has no envelope.
  claim if succeeds {
    state.generations.row(row) is some(issued) and every at, piece in issued.pieces {
      every party: Party {
        piece.known_to.has(party) == (pieces[at].envelope is none and piece.reaches(party))
      }
    }
  }

  lookups.check_open(state, key)
  allotments = allot(state, threshold, pieces)
  generation = Generation(threshold, allotments)
  number = state.current_number(key) + 1
  if state.generations.size() >= max_generations {
    fail error.conflict("There can be at most {max_generations} generations, over all keys.")
  }

  prove every at, new in pieces { generation.pieces[at].envelope == new.envelope }
  if not state.has_own_envelopes(key, number, generation) {
    fail error.conflict(
      "Two of the key's pieces would have the same envelope number.",
      code: "envelope_taken",
    )
  }

  state.generations.insert((key, number), generation)

  entry = history.Issue { generation: number, threshold, pieces: allotments }
  state.add_to_history(tx, key, :generation_issued(entry))
  views.of_generation(state, number, generation)
}

fn allot(state: State, threshold: Threshold, pieces: [NewPiece]) -> List<Allotment> {
  claim succeeds
    == (threshold <= pieces.size and pieces.all(new => state.available_row(new.holder) is not none))
  claim if succeeds {
    result.size == pieces.size and every at, it in result {
      state.custodian_row(pieces[at].holder) == it.holder and it.envelope == pieces[at].envelope
    }
  }

  error.check(threshold <= pieces.size, "The threshold can't be more than the number of pieces.")
  var allotments = List<Allotment>()
  for done, new in pieces {
    invariant allotments.size == done
    invariant every at, it in allotments {
      state.available_row(pieces[at].holder) == it.holder and it.envelope == pieces[at].envelope
    }

    allotments.push(Allotment {
      holder: lookups.available_custodian(state, new.holder),
      envelope: new.envelope,
    })
  }

  allotments
}

// The key's name is asked for, since this can't be undone.
data SentClosing is Json { name: Text, note: Note? }

fn close(by: Recorder, request: Request, key: Str, sent: SentClosing) -> Response {
  database.write(request, by.caller, (state, tx) => {
    closed = save_closing(edit state, tx, key, sent)
    http.json_of(200, view(state, key, closed, state.available_ids()))
  })
}

fn save_closing(edit state: State, tx: Tx, id: Str, sent: SentClosing) -> Key {
  claim succeeds
    == ((old state).keys.row(id) is some(was) and not was.is_closed and was.name == sent.name)
  claim if succeeds {
    state.is_closed(id) and state.keys.differs_only_at(old state.keys, id)
  }

  var key = error.found(state.keys.get(id))
  lookups.check_open(state, id)
  if sent.name != key.name {
    fail error.conflict("That isn't the key's name.", code: "wrong_name")
  }

  handovers.cancel_all(edit state, tx, id)
  key.is_closed = true
  state.keys.put(id, key)
  state.add_to_history(tx, id, :key_closed(Closing { note: sent.note }))
  key
}
