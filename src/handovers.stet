// The routes for planned handovers. A piece has at most one at a time.
import error
import json { Json }
import server/http { Request, Response }
import server/verbs { Verbs }
import ./access { Recorder }
import ./custody
import ./generation { WouldActAlone }
import ./history { HandoverRecord, Note }
import ./parties { Custodian, PersonId }
import ./piece { Contradiction, Piece }
import ./state { database }
import ./views

pub fn add_routes(edit router: http.Router<Text>) {
  router.write("PUT /keys/:key/generations/:number/pieces/:piece/handover", plan)
  router.write("DELETE /keys/:key/generations/:number/pieces/:piece/handover", cancel)
  router.write("POST /keys/:key/generations/:number/pieces/:piece/handover/complete", complete)
}

data Plan is Json { to: PersonId, note: Note? }

// `to` is sent again, in case someone has changed the plan in the meantime.
data Completion is Json { to: PersonId, seal_intact: Bool, note: Note? }

fn recipient(piece: Piece) -> Custodian {
  piece.planned_for else fail error.conflict("No handover is planned.", code: "not_planned")
}

fn plan(by: Recorder, request: Request, key: Str, number: Int, piece: Int, sent: Plan) -> Response {
  database.write(request, by.caller, (state, tx) => {
    var generation = state.generation(key, number)
    at = custody.position(generation, piece)
    to = state.available_custodian(sent.to)
    generation.plan_handover(at, to) catch e {
      match e {
        WouldActAlone(reason) => return views.refusal(state, reason)
        Contradiction(reason) => fail custody.conflict(reason)
      }
    }

    state.generations.put((key, number), generation)
    entry = HandoverRecord { generation: number, piece, to, note: sent.note }
    state.add_to_history(tx, key, :handover_planned(entry))
    http.json_of(200, views.of_piece(state, at, generation.pieces[at]))
  })
}

fn cancel(by: Recorder, request: Request, key: Str, number: Int, piece: Int) -> Response {
  database.write(request, by.caller, (state, tx) => {
    var generation = state.generation(key, number)
    at = custody.position(generation, piece)
    entry = HandoverRecord { generation: number, piece, to: recipient(generation.pieces[at]) }
    generation.cancel_handover(at)
    state.generations.put((key, number), generation)
    state.add_to_history(tx, key, :handover_canceled(entry))
    http.empty(204)
  })
}

fn complete(
  by: Recorder,
  request: Request,
  key: Str,
  number: Int,
  piece: Int,
  sent: Completion,
) -> Response {
  database.write(request, by.caller, (state, tx) => {
    var generation = state.generation(key, number)
    at = custody.position(generation, piece)
    if recipient(generation.pieces[at]).id != sent.to {
      fail error.conflict("The handover is planned for someone else.", code: "not_planned")
    }

    to = state.available_custodian(sent.to)
    generation.hand_over(at, to, sent.seal_intact) catch e {
      match e {
        WouldActAlone(reason) => return views.refusal(state, reason)
        Contradiction(reason) => fail custody.conflict(reason)
      }
    }

    state.generations.put((key, number), generation)
    entry = HandoverRecord {
      generation: number,
      piece,
      to,
      seal_intact: sent.seal_intact,
      note: sent.note,
    }

    state.add_to_history(tx, key, :handover_completed(entry))
    http.json_of(200, views.of_piece(state, at, generation.pieces[at]))
  })
}
