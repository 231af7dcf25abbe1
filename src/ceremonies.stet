// The routes for key ceremonies.
import error
import json { Json }
import time { Date }
import server/http { Created, Reply, Request, Response }
import server/saved_state { Tx }
import server/verbs { Verbs }
import ./access { Auditor, Recorder }
import ./advice
import ./attendance
import ./generation { Generation, NoQuorum, Use }
import ./history { CeremonyPlan, CeremonyRecord, Minutes, Note, UsedPiece }
import ./lookups
import ./parties { Name, PersonId }
import ./piece { Contradiction, FormerEmployer, Piece }
import ./refusals
import ./state { Ceremony, database, State }
import ./views { PartyView }

pub fn add_routes(edit router: http.Router<Text>) {
  router.read("GET /keys/:key/ceremonies", list)
  router.write("POST /keys/:key/ceremonies", create)
  router.read("GET /keys/:key/ceremonies/:id", show)
  router.write("PUT /keys/:key/ceremonies/:id", update)
  router.write("POST /keys/:key/ceremonies/:id/minutes", record_minutes)
}

data Attendee { piece: Int, holder: PartyView }

data ProposalView {
  generation: Int,
  attendees: List<Attendee>,
  reserves: List<Attendee>,
  would_know_quorum: List<PartyView>,
  would_expose: List<PartyView>,
}

data CeremonyView {
  id: Text,
  purpose: Text,
  date: Date,
  absent: List<PartyView>,
  proposal: ProposalView?,
  minutes: Minutes?,
}

CeremonyView is Json { writes_null = true }

fn view(state: State, id: Str, ceremony: Ceremony, take proposal: ProposalView?) -> CeremonyView {
  CeremonyView {
    id,
    purpose: ceremony.purpose,
    date: ceremony.date,
    absent: ceremony.absent.map(person => views.of_person(state, person)),
    proposal,
    minutes: ceremony.minutes,
  }
}

spec fn can_bring(state: State, ceremony: Ceremony, piece: Piece) -> Bool {
  piece.whereabouts is :held
    and state.people.row(piece.holder.id)?.is_available == true
    and not ceremony.absent.has(piece.holder.id)
}

// This is worked out afresh each time, so that it follows every loss, handover and reissue.
fn proposal(state: State, key: Str, ceremony: Ceremony, crowding: [Size]) -> ProposalView? {
  spec current = state.generations.row((key, state.generations.count_under(key)))

  // No piece of an earlier generation makes up the numbers.
  claim if current is some(last) {
    succeeds
      and (result is none)
        == (state.is_closed(key)
          or last.pieces.count(piece => can_bring(state, ceremony, piece)) < last.threshold)
  }

  claim if succeeds and result is some(shown) {
    current is some(last)
      and shown.attendees.size == last.threshold
      and every it in shown.attendees {
        shown.attendees.count(other => other.piece == it.piece) == 1
          and last.pieces.get(it.piece - 1) is some(piece)
          and piece.holder.id == it.holder.id
          and can_bring(state, ceremony, piece)
      }
  }

  if state.is_closed(key) { return none }
  number = state.current_number(key)
  generation = lookups.generation(state, key, number)
  can_come = state.available_ids().difference(ceremony.absent)
  prove every piece in generation.pieces {
    piece.is_available(can_come) == can_bring(state, ceremony, piece)
  }

  proposed = try attendance.propose(generation, can_come, crowding)
  prove every at in proposed.chosen {
    generation.pieces.get(at) is some(piece) and can_bring(state, ceremony, piece)
  }

  ProposalView {
    generation: number,
    attendees: attendees(state, generation, proposed.chosen),
    reserves: attendees(state, generation, proposed.reserves),
    would_know_quorum: attendance.would_know_quorum(generation, proposed.chosen)
      .map(party => views.of_party(state, party)),
    would_expose: attendance.would_expose(generation, proposed.chosen)
      .map(party => views.of_party(state, party)),
  }
}

// The pieces that the key's recommendation takes from holders who are available. A proposal keeps
// them in reserve if it can.
fn crowding_pieces(state: State, key: Str) -> List<Size> {
  if state.is_closed(key) { return [] }
  generation = lookups.generation(state, key, state.current_number(key))
  advice.crowding_pieces(generation, state.available_custodians())
}

// The search for a recommendation can take longer than a change may, so a route that writes makes
// it first.
data Forecast { crowding: List<Size>, version: Int }

fn Forecast.new(request: Request, key: Str) -> Forecast {
  database.read(request, state => Forecast {
    crowding: crowding_pieces(state, key),
    version: state.version(),
  })
}

// This searches again only if something has been recorded since.
fn Forecast.brought_up_to_date(self, state: State, key: Str) -> List<Size> {
  if @version == state.version() { @crowding } else { crowding_pieces(state, key) }
}

fn attendees(state: State, generation: Generation, positions: [Size]) -> List<Attendee> {
  claim result.size == positions.size
  claim every it in result {
    generation.pieces.get(it.piece - 1)?.holder.id == it.holder.id
      and positions.any(at => at + 1 == it.piece)
  }

  claim every number: Int {
    result.count(it => it.piece == number) == positions.count(at => at + 1 == number)
  }

  positions.sorted().map(at => Attendee {
    piece: at + 1,
    holder: views.of_person(state, generation.pieces[at].holder.id),
  })
}

data Summary { id: Text, purpose: Text, date: Date, is_held: Bool }
data Summaries { ceremonies: List<Summary>, next: Text? }
Summaries is Json { writes_null = true }

fn list(_: Auditor, request: Request, key: Str, wanted: history.Wanted) -> Summaries {
  database.read(request, state => {
    _ = error.found(state.keys.get(key))
    page = state.ceremonies.all()
      .under(key)
      .page(wanted.from, wanted.limit, ((_, id), ceremony) => {
        Summary {
          id,
          purpose: ceremony.purpose,
          date: ceremony.date,
          is_held: ceremony.minutes is not none,
        }
      })

    Summaries { ceremonies: page.items, next: page.next }
  })
}

fn show(_: Auditor, request: Request, key: Str, id: Str) -> CeremonyView {
  database.read(request, state => {
    ceremony = error.found(state.ceremonies.get((key, id)))
    if ceremony.minutes is not none { return view(state, id, ceremony, proposal: none) }
    view(state, id, ceremony, proposal(state, key, ceremony, crowding_pieces(state, key)))
  })
}

data Plan is Json { purpose: Name, date: Date, absent: List<PersonId> = [] }

fn create(by: Recorder, request: Request, key: Str, plan: Plan) -> Response {
  forecast = Forecast(request, key)
  database.write(request, by.caller, (state, tx) => {
    _ = error.found(state.keys.get(key))
    id = tx.new_id()
    Created(save_plan(edit state, tx, key, id, plan, forecast)).respond()
  })
}

fn update(by: Recorder, request: Request, key: Str, id: Str, plan: Plan) -> Response {
  forecast = Forecast(request, key)
  database.write(request, by.caller, (state, tx) => {
    _ = error.found(state.ceremonies.get((key, id)))
    http.json_of(200, save_plan(edit state, tx, key, id, plan, forecast))
  })
}

// Adds the ceremony, or replaces its plan.
fn save_plan(
  edit state: State,
  tx: Tx,
  key: Str,
  id: Str,
  plan: Plan,
  forecast: Forecast,
) -> CeremonyView {
  lookups.check_open(state, key)
  if state.ceremonies.get((key, id)) is some(saved) { check_not_held(saved) }
  ceremony = to_ceremony(state, plan)

  // This comes before the new entry, which would make any forecast look out of date.
  crowding = forecast.brought_up_to_date(state, key)
  state.ceremonies.put((key, id), ceremony)
  state.add_to_history(tx, key, planned(id, plan))
  view(state, id, ceremony, proposal(state, key, ceremony, crowding))
}

fn to_ceremony(state: State, plan: Plan) -> Ceremony {
  for person in plan.absent { _ = lookups.custodian(state, person) }
  Ceremony { purpose: plan.purpose, date: plan.date, absent: Set.of(plan.absent) }
}

fn planned(id: Str, plan: Plan) -> history.Event {
  :ceremony_planned(CeremonyPlan {
    ceremony: id,
    purpose: plan.purpose,
    date: plan.date,
    absent: plan.absent,
  })
}

fn check_not_held(ceremony: Ceremony) {
  if ceremony.minutes is not none {
    fail error.conflict("That ceremony has been held.", code: "already_held")
  }
}

data SentPiece { piece: Int, holder: PersonId?, seal_intact: Bool, new_envelope: Name? }

// The pieces are numbered within one generation, so there's no way to send a mixture.
data SentMinutes is Json { generation: Int, pieces: List<SentPiece>, note: Note? }

fn to_uses(generation: Generation, pieces: [SentPiece]) -> List<Use> {
  claim if succeeds { result.size == pieces.size }
  claim if succeeds {
    every it in pieces {
      result.any(use => use.at == it.piece - 1)
        and result.all(
          use => use.at != it.piece - 1
            or (use.holder == it.holder and use.seal_intact == it.seal_intact)
        )
    }
  }

  error.check(Set.of(pieces.map(it => it.piece)).size == pieces.size, "A piece is listed twice.")
  pieces.map(it => Use {
    at: lookups.position(generation, it.piece),
    holder: it.holder,
    seal_intact: it.seal_intact,
    new_envelope: it.new_envelope,
  })
}

fn record_minutes(
  by: Recorder,
  request: Request,
  key: Str,
  id: Str,
  sent: SentMinutes,
) -> Response {
  database.write(request, by.caller, (state, tx) => {
    ceremony = save_minutes(edit state, tx, key, id, sent) catch FormerEmployer(reason) {
      return refusals.former_employer(state, reason)
    }

    http.json_of(200, view(state, id, ceremony, proposal: none))
  })
}

// Whether the piece is known to whoever is said to have opened it, and to their employers.
spec fn counts_opener(state: State, piece: Piece, named: PersonId?) -> Bool {
  if named is some(id) and id != piece.holder.id {
    piece.former_holders.has(id)
      and state.custodian_row(id) is some(opener)
      and opener.is_within(piece.known_to)
  } else {
    piece.holder.is_within(piece.known_to)
      and (named is not none or piece.former_holders.is_empty())
  }
}

fn save_minutes(edit state: State, tx: Tx, key: Str, id: Str, sent: SentMinutes) -> Ceremony {
  spec row = (key, sent.generation)
  claim if succeeds {
    state.generations.differs_only_at(old state.generations, row)
  }

  // That generation alone supplies the quorum, and each piece counts against whoever opened it.
  claim if succeeds {
    state.generations.row(row) is some(used)
      and sent.pieces.size >= used.threshold
      and every it in sent.pieces {
        used.pieces.get(it.piece - 1) is some(piece) and counts_opener(state, piece, it.holder)
      }
  }

  claim if succeeds {
    Set.of(sent.pieces.map(it => it.piece)).size == sent.pieces.size
  }

  // The minutes clear no organization that's still in use.
  claim if succeeds {
    (old state).generations.row(row) is some(was)
      and state.generations.row(row) is some(now)
      and state.clears_only_by_a_check(
        was,
        now,
        sent.generation,
        state.new_event_row(old state, key),
      )
  }

  // A seal that the minutes call broken leaks its piece.
  claim if succeeds {
    every it in sent.pieces {
      it.seal_intact or state.generations.row(row)?.pieces.get(it.piece - 1)?.is_leaked == true
    }
  }

  var ceremony = error.found(state.ceremonies.get((key, id)))
  check_not_held(ceremony)
  var generation = lookups.generation(state, key, sent.generation)
  used = to_uses(generation, sent.pieces)
  jobs = state.jobs_of_former_holders(generation)
  generation.hold_ceremony(used, jobs, state.merged_ids()) catch e {
    match e {
      NoQuorum(_) => fail refusals.no_quorum()
      Contradiction(reason) => fail refusals.contradiction(reason)
      FormerEmployer(reason) => fail reason
    }
  }

  pieces = used.map(it => UsedPiece {
    piece: it.at + 1,
    holder: it.holder else generation.pieces[it.at].holder.id,
    seal_intact: it.seal_intact,
    new_envelope: it.new_envelope,
  })

  minutes = Minutes { generation: sent.generation, pieces, note: sent.note }
  event = history.Event.ceremony_held(CeremonyRecord { ceremony: id, minutes })
  prove (old state).generations.row(row) is some(was) and every at, piece in generation.pieces {
    piece.keeps_suspects(was.pieces[at])
      or event.checks_seal(sent.generation, at + 1, piece.holder.id)
  }

  ceremony.minutes = minutes
  state.generations.put((key, sent.generation), generation)
  state.ceremonies.put((key, id), ceremony)
  state.add_to_history(tx, key, event)
  ceremony
}
