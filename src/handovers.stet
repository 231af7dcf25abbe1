// The routes for planned handovers. A piece has at most one at a time.
import error
import format { Flat }
import json { Json }
import server/http { Request, Response }
import server/saved_state { Tx }
import server/verbs { Verbs }
import ./access { Recorder }
import ./generation { WouldActAlone }
import ./history { HandoverRecord, Note }
import ./lookups
import ./parties { Custodian, PersonId }
import ./piece { Contradiction, Handover, Piece }
import ./refusals
import ./risk
import ./state { database, State }
import ./views { PartyView, PieceView }

pub fn add_routes(edit router: http.Router<Text>) {
  router.write("PUT /keys/:key/generations/:number/pieces/:piece/handover", plan)
  router.write("DELETE /keys/:key/generations/:number/pieces/:piece/handover", cancel)
  router.write("POST /keys/:key/generations/:number/pieces/:piece/handover/complete", complete)
}

data Plan is Json { to: PersonId, note: Note? }

// `to` is sent again, in case someone has changed the plan in the meantime.
data Completion is Json { to: PersonId, seal_intact: Bool, note: Note? }

// A plan isn't refused on account of lost and leaked pieces, so the reply warns of them.
data PlanView is Json { piece: Flat<PieceView>, would_expose: List<PartyView> }

fn recipient(piece: Piece) -> Custodian {
  piece.planned_for else fail error.conflict("No handover is planned.", code: "not_planned")
}

// Whether that one generation, and the recipient's own record, allow the handover.
spec fn is_allowed(state: State, row: (Text, Int), piece: Int, to: PersonId) -> Bool {
  state.generations.row(row) is some(generation)
    and 1 <= piece <= generation.pieces.size
    and state.available_row(to) is some(custodian)
    and generation.allows_handover(piece - 1, custodian)
}

spec fn planned_for(state: State, row: (Text, Int), piece: Int) -> PersonId? {
  state.generations.row(row)?.pieces.get(piece - 1)?.planned_for?.id
}

fn plan(by: Recorder, request: Request, key: Str, number: Int, piece: Int, sent: Plan) -> Response {
  database.write(request, by.caller, (state, tx) => {
    view = save_plan(edit state, tx, key, number, piece, sent) catch WouldActAlone(reason) {
      return refusals.would_act_alone(state, reason)
    }

    http.json_of(200, view)
  })
}

fn save_plan(edit state: State, tx: Tx, key: Str, number: Int, piece: Int, sent: Plan) -> PlanView {
  claim succeeds
    == (not (old state).is_closed(key) and is_allowed(old state, (key, number), piece, sent.to))
  claim if succeeds {
    planned_for(state, (key, number), piece) == sent.to
      and state.changes_one_piece(old state, (key, number), piece)
  }

  var generation = lookups.generation(state, key, number)
  at = lookups.position(generation, piece)
  lookups.check_open(state, key)
  to = lookups.available_custodian(state, sent.to)
  generation.plan_handover(at, to) catch Contradiction(reason) {
    fail refusals.contradiction(reason)
  }

  state.generations.put((key, number), generation)

  entry = HandoverRecord { generation: number, piece, to, note: sent.note }
  state.add_to_history(tx, key, :handover_planned(entry))
  PlanView {
    piece: Flat(views.of_piece(state, at, generation.pieces[at])),
    would_expose: risk.exposed_by_plans(generation, to).map(party => views.of_party(state, party)),
  }
}

fn cancel(by: Recorder, request: Request, key: Str, number: Int, piece: Int) -> Response {
  database.write(request, by.caller, (state, tx) => {
    drop_plan(edit state, tx, key, number, piece)
    http.empty(204)
  })
}

fn drop_plan(edit state: State, tx: Tx, key: Str, number: Int, piece: Int) {
  claim succeeds == (planned_for(old state, (key, number), piece) is not none)
  claim if succeeds {
    planned_for(state, (key, number), piece) is none
      and state.changes_one_piece(old state, (key, number), piece)
  }

  var generation = lookups.generation(state, key, number)
  at = lookups.position(generation, piece)
  entry = HandoverRecord { generation: number, piece, to: recipient(generation.pieces[at]) }
  generation.cancel_handover(at)
  state.generations.put((key, number), generation)
  state.add_to_history(tx, key, :handover_canceled(entry))
}

// Cancels every plan, in each of the key's generations.
pub fn cancel_all(edit state: State, tx: Tx, key: Str) {
  for number in 1..=state.current_number(key) {
    invariant every row: (Text, Int) {
      if state.generations.row(row) is some(now) {
        (old state).generations.row(row) is some(was) and now.only_drops_plans(was)
      } else {
        (old state).generations.row(row) is none
      }
    }

    if state.generations.read((key, number), it => it.has_plans()) != true { continue }
    var generation = lookups.generation(state, key, number)
    for at in 0..generation.pieces.size {
      invariant state.generations.row((key, number)) is some(was)
        and generation.only_drops_plans(was)

      to = generation.pieces[at].planned_for else continue
      entry = HandoverRecord { generation: number, piece: at + 1, to }
      generation.cancel_handover(at)
      state.add_to_history(tx, key, :handover_canceled(entry))
    }

    state.generations.put((key, number), generation)
  }
}

fn complete(
  by: Recorder,
  request: Request,
  key: Str,
  number: Int,
  piece: Int,
  sent: Completion,
) -> Response {
  database.write(request, by.caller, (state, tx) => {
    view = carry_out(edit state, tx, key, number, piece, sent) catch WouldActAlone(reason) {
      return refusals.would_act_alone(state, reason)
    }

    http.json_of(200, view)
  })
}

fn carry_out(
  edit state: State,
  tx: Tx,
  key: Str,
  number: Int,
  piece: Int,
  sent: Completion,
) -> PieceView {
  claim succeeds
    == (planned_for(old state, (key, number), piece) == sent.to
      and is_allowed(old state, (key, number), piece, sent.to)
      and (old state).generations.row((key, number))?.pieces.get(piece - 1) is some(named)
      and (sent.seal_intact or named.admits_broken_seal()))
  claim if succeeds {
    (old state).custodian_row(sent.to) is some(to)
      and state.records_fact(old state, (key, number), piece, :handed_over(Handover {
        to,
        seal_intact: sent.seal_intact,
      }))
  }

  var generation = lookups.generation(state, key, number)
  at = lookups.position(generation, piece)
  if recipient(generation.pieces[at]).id != sent.to {
    fail error.conflict("The handover is planned for someone else.", code: "not_planned")
  }

  to = lookups.available_custodian(state, sent.to)
  generation.hand_over(at, to, sent.seal_intact) catch Contradiction(reason) {
    fail refusals.contradiction(reason)
  }

  state.generations.put((key, number), generation)

  entry = HandoverRecord {
    generation: number,
    piece,
    to,
    seal_intact: sent.seal_intact,
    note: sent.note,
  }

  state.add_to_history(tx, key, :handover_completed(entry))
  views.of_piece(state, at, generation.pieces[at])
}
