// The routes for key ceremonies.
import error
import json { Json }
import time { Date }
import server/http { Created, Reply, Request, Response }
import server/saved_state { Tx }
import server/verbs { Verbs }
import ./access { Auditor, Recorder }
import ./attendance
import ./generation { Generation }
import ./history { CeremonyPlan }
import ./parties { Name, PersonId }
import ./state { Ceremony, database, State }
import ./views { PartyView }

pub fn add_routes(edit router: http.Router<Text>) {
  router.read("GET /keys/:key/ceremonies", list)
  router.write("POST /keys/:key/ceremonies", create)
  router.read("GET /keys/:key/ceremonies/:id", show)
  router.write("PUT /keys/:key/ceremonies/:id", update)
}

data Attendee { piece: Int, holder: PartyView }

data ProposalView {
  generation: Int,
  attendees: List<Attendee>,
  reserves: List<Attendee>,
  would_know_quorum: List<PartyView>,
}

data CeremonyView {
  id: Text,
  purpose: Text,
  date: Date,
  absent: List<PartyView>,
  proposal: ProposalView?,
}

CeremonyView is Json { writes_null = true }

fn view(state: State, key: Str, id: Str, ceremony: Ceremony) -> CeremonyView {
  CeremonyView {
    id,
    purpose: ceremony.purpose,
    date: ceremony.date,
    absent: ceremony.absent.map(person => views.of_person(state, person)),
    proposal: proposal(state, key, ceremony),
  }
}

// This is worked out afresh each time, so that it follows every loss, handover and reissue.
fn proposal(state: State, key: Str, ceremony: Ceremony) -> ProposalView? {
  number = state.current_number(key)
  generation = state.generation(key, number)
  proposed = try attendance.propose(generation, state.available_ids().difference(ceremony.absent))
  ProposalView {
    generation: number,
    attendees: attendees(state, generation, proposed.chosen),
    reserves: attendees(state, generation, proposed.reserves),
    would_know_quorum: attendance.would_know_quorum(generation, proposed.chosen)
      .map(party => views.of_party(state, party)),
  }
}

fn attendees(state: State, generation: Generation, positions: [Size]) -> List<Attendee> {
  positions.sorted().map(at => Attendee {
    piece: at + 1,
    holder: views.of_person(state, generation.pieces[at].holder.id),
  })
}

data Summary { id: Text, purpose: Text, date: Date }
data Summaries { ceremonies: List<Summary>, next: Text? }
Summaries is Json { writes_null = true }

fn list(_: Auditor, request: Request, key: Str, wanted: history.Wanted) -> Summaries {
  database.read(request, state => {
    _ = error.found(state.keys.get(key))
    page = state.ceremonies.all()
      .under(key)
      .page(wanted.from, wanted.limit, ((_, id), ceremony) => {
        Summary { id, purpose: ceremony.purpose, date: ceremony.date }
      })

    Summaries { ceremonies: page.items, next: page.next }
  })
}

fn show(_: Auditor, request: Request, key: Str, id: Str) -> CeremonyView {
  database.read(
    request,
    state => view(state, key, id, error.found(state.ceremonies.get((key, id)))),
  )
}

data Plan is Json { purpose: Name, date: Date, absent: List<PersonId> = [] }

fn create(by: Recorder, request: Request, key: Str, plan: Plan) -> Response {
  database.write(request, by.caller, (state, tx) => {
    _ = error.found(state.keys.get(key))
    id = tx.new_id()
    Created(save(edit state, tx, key, id, plan)).respond()
  })
}

fn update(by: Recorder, request: Request, key: Str, id: Str, plan: Plan) -> Response {
  database.write(request, by.caller, (state, tx) => {
    _ = error.found(state.ceremonies.get((key, id)))
    http.json_of(200, save(edit state, tx, key, id, plan))
  })
}

fn save(edit state: State, tx: Tx, key: Str, id: Str, plan: Plan) -> CeremonyView {
  Plan { purpose, date, absent } = plan
  for person in absent { _ = state.custodian(person) }
  ceremony = Ceremony { purpose, date, absent: Set.of(absent) }
  state.ceremonies.put((key, id), ceremony)
  state.add_to_history(tx, key, :ceremony_planned(CeremonyPlan {
    ceremony: id,
    purpose,
    date,
    absent,
  }))

  view(state, key, id, ceremony)
}
