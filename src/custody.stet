// The routes that record what has happened to a piece.
import error
import format { Flat }
import json { Json }
import server/http { Request, Response }
import server/verbs { Verbs }
import ./access { Auditor, Recorder }
import ./generation { Generation }
import ./history { FactRecord, Note }
import ./parties { OrganizationId, Party, PersonId }
import ./piece { Contradiction, Fact, Handover, SealCheck, Sealing, Sighting }
import ./state { database, State }
import ./views { PieceView }

pub fn add_routes(edit router: http.Router<Text>) {
  router.write("POST /keys/:key/generations/:number/pieces/:piece/facts", record)
  router.read("GET /people/:id/pieces", pieces_of)
}

// A Fact as a client sends it. It names people by id, and their employers are looked up here.
type SentFact =
  | sealed(Sealing)
  | inspected(SealCheck)
  | opened(SealCheck)
  | handed_over(SentHandover)
  | destroyed(SealCheck)
  | lost
  | seen(SentSighting)

SentFact is Json { tag = :member("type") }

data SentHandover { to: PersonId, seal_intact: Bool }
data SentSighting { people: List<PersonId> = [], organizations: List<OrganizationId> = [] }
data Report is Json { fact: Flat<SentFact>, note: Note? }

fn to_fact(state: State, sent: SentFact) -> Fact {
  match sent {
    :sealed(sealing) => :sealed(sealing)
    :inspected(check) => :inspected(check)
    :opened(check) => :opened(check)
    :handed_over(SentHandover { to, seal_intact }) =>
      :handed_over(Handover { to: state.custodian(to), seal_intact })
    :destroyed(check) => :destroyed(check)
    :lost => :lost
    :seen(SentSighting { people, organizations }) => {
      var by = Set<Party>()
      for id in people { by.extend(state.custodian(id).parties()) }
      for id in organizations {
        state.check_organization(id)
        by.add(:organization(id))
      }

      error.check(not by.is_empty(), "Say who has seen the piece.")
      :seen(Sighting { by: by.keys() })
    }
  }
}

// Returns where the piece with this number is in the generation's list, or fails with 404.
pub fn position(generation: Generation, piece: Int) -> Size {
  if not 1 <= piece <= generation.pieces.size { fail error.not_found() }
  piece - 1
}

pub fn conflict(reason: Contradiction) -> error.Error {
  match reason {
    :piece_destroyed => error.conflict("That piece was destroyed.", code: "piece_destroyed")
    :piece_lost => error.conflict("That piece is lost.", code: "piece_lost")
    :already_sealed => error.conflict("That piece is already sealed.", code: "already_sealed")
    :already_holder => error.conflict("They already hold that piece.", code: "already_holder")
  }
}

fn record(
  by: Recorder,
  request: Request,
  key: Str,
  number: Int,
  piece: Int,
  report: Report,
) -> Response {
  database.write(request, by.caller, (state, tx) => {
    var generation = state.generation(key, number)
    at = position(generation, piece)
    fact = to_fact(state, report.fact.value)
    generation.record(at, fact) catch reason { fail conflict(reason) }
    state.generations.put((key, number), generation)

    entry = FactRecord { generation: number, piece, fact, note: report.note }
    state.add_to_history(tx, key, :fact_recorded(entry))
    http.json_of(200, views.of_piece(state, at, generation.pieces[at]))
  })
}

// How a person is connected to a piece. `is_holder` is false once it's lost or destroyed.
data Connection is Json {
  key: Text,
  generation: Int,
  piece: Int,
  is_holder: Bool,
  has_ever_held: Bool,
  knows: Bool,
}

data Connections is Json { pieces: List<Connection> }

// Lists the pieces that a person has ever held or seen, in every generation of every key.
fn pieces_of(_: Auditor, request: Request, id: Str) -> Connections {
  database.read(request, state => {
    _ = error.found(state.people.get(id))
    var pieces = List<Connection>()
    for row in state.generations.all() {
      (key, generation) = row.key()
      for at, piece in row.value().pieces {
        is_holder = piece.holder.id == id and piece.whereabouts is :held
        has_ever_held = piece.holder.id == id or piece.former_holders.has(id)
        knows = piece.known_to.has(:person(id))
        if has_ever_held or knows {
          pieces.push(Connection {
            key,
            generation,
            piece: at + 1,
            is_holder,
            has_ever_held,
            knows,
          })
        }
      }
    }

    Connections { pieces }
  })
}
