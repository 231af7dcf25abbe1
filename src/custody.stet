// The routes that record what has happened to a piece.
import error
import format { Flat }
import json { Json }
import server/http { Request, Response }
import server/saved_state { Tx }
import server/verbs { Verbs }
import ./access { Auditor, Recorder }
import ./history { FactRecord, Note }
import ./lookups
import ./parties { OrganizationId, Party, PersonId }
import ./piece {
  Contradiction, Fact, FormerEmployer, Handover, Piece, SealCheck, Sealing, Sighting,
}
import ./refusals
import ./state { database, State }
import ./views { PieceView }

pub fn add_routes(edit router: http.Router<Text>) {
  router.write("POST /keys/:key/generations/:number/pieces/:piece/facts", record)
  router.read("GET /people/:id/pieces", pieces_of)
}

// A Fact as a client sends it. It names people by id, and their employers are looked up here.
type SentFact =
  | sealed(Sealing)
  | inspected(SealCheck)
  | opened(SentOpening)
  | handed_over(SentHandover)
  | destroyed(SealCheck)
  | lost
  | seen(SentSighting)

SentFact is Json { tag = :member("type") }

data SentOpening { holder: PersonId?, seal_intact: Bool }
data SentHandover { to: PersonId, seal_intact: Bool }
data SentSighting { people: List<PersonId> = [], organizations: List<OrganizationId> = [] }
data Report is Json { fact: Flat<SentFact>, note: Note? }

// Whether the sighting names the party, or someone who works for it.
spec fn is_witness(state: State, sent: SentSighting, party: Party) -> Bool {
  (party is :organization(id) and sent.organizations.has(id))
    or sent.people.any(it => state.stands_for(it, party))
}

spec fn names_witnesses(state: State, sent: SentSighting) -> Bool {
  sent.people.size + sent.organizations.size > 0
    and sent.people.all(id => state.people.row(id) is not none)
    and sent.organizations.all(id => state.is_in_use(id))
}

fn witnesses(state: State, sent: SentSighting) -> List<Party> {
  claim succeeds == names_witnesses(state, sent)
  claim if succeeds {
    every party: Party { result.has(party) == is_witness(state, sent, party) }
  }

  var by = Set<Party>()
  for done, id in sent.people {
    invariant sent.people[..done].all(it => state.people.row(it) is not none)
    invariant by.is_empty() == (done == 0)
    invariant every party: Party {
      by.has(party) == sent.people[..done].any(it => state.stands_for(it, party))
    }

    by.extend(lookups.custodian(state, id).parties())
  }

  for done, id in sent.organizations {
    invariant sent.organizations[..done].all(it => state.organizations.row(it) is not none)
    invariant by.is_empty() == (done + sent.people.size == 0)
    invariant every party: Party {
      by.has(party)
        == ((party is :organization(it) and sent.organizations[..done].has(it))
          or sent.people.any(it => state.stands_for(it, party)))
    }

    lookups.check_organization(state, id)
    by.add(:organization(id))
  }

  error.check(not by.is_empty(), "Say who has seen the piece.")
  lookups.check_unmerged(state, sent.organizations)
  by.keys()
}

fn to_fact(state: State, sent: SentFact) -> Fact {
  claim succeeds == match sent {
    :handed_over(it) => state.people.row(it.to) is not none
    :seen(it) => names_witnesses(state, it)
    else => true
  }

  claim if succeeds {
    match sent {
      :sealed(sealing) => result == :sealed(sealing)
      :inspected(check) => result == :inspected(check)
      :opened(it) => result is :opened(check) and check.seal_intact == it.seal_intact
      :destroyed(check) => result == :destroyed(check)
      :lost => result == :lost
      :handed_over(it) => result is :handed_over(handover)
        and state.custodian_row(it.to) == handover.to
        and handover.seal_intact == it.seal_intact
      :seen(it) => result is :seen(sighting)
        and every party: Party { sighting.by.has(party) == is_witness(state, it, party) }
    }
  }

  match sent {
    :sealed(sealing) => :sealed(sealing)
    :inspected(check) => :inspected(check)
    :opened(it) => :opened(SealCheck { seal_intact: it.seal_intact })
    :handed_over(SentHandover { to, seal_intact }) =>
      :handed_over(Handover { to: lookups.custodian(state, to), seal_intact })
    :destroyed(check) => :destroyed(check)
    :lost => :lost
    :seen(sighting) => :seen(Sighting { by: witnesses(state, sighting) })
  }
}

fn record(
  by: Recorder,
  request: Request,
  key: Str,
  number: Int,
  piece: Int,
  report: Report,
) -> Response {
  database.write(request, by.caller, (state, tx) => {
    view = save_fact(edit state, tx, key, number, piece, report) catch FormerEmployer(reason) {
      return refusals.former_employer(state, reason)
    }

    http.json_of(200, view)
  })
}

// An opening has to name today's holder, unless nobody else has ever held the piece.
spec fn names_holder(sent: SentFact, piece: Piece) -> Bool {
  sent is not :opened(opening)
    or opening.holder == piece.holder.id
    or (opening.holder is none and piece.former_holders.is_empty())
}

fn save_fact(
  edit state: State,
  tx: Tx,
  key: Str,
  number: Int,
  piece: Int,
  report: Report,
) -> PieceView {
  // No fact is refused for being bad news.
  claim succeeds
    == (to_fact(old state, report.fact.value) returns fact
      and (old state).generations.row((key, number))?.pieces.get(piece - 1) is some(named)
      and named.admits(fact)
      and names_holder(report.fact.value, named)
      and not (fact is :opened(check)
        and check.seal_intact
        and named.has_former_employer((old state).merged_ids())))

  claim if succeeds {
    to_fact(old state, report.fact.value) returns fact
      and state.records_fact(old state, (key, number), piece, fact)
  }

  var generation = lookups.generation(state, key, number)
  at = lookups.position(generation, piece)
  fact = to_fact(state, report.fact.value)
  {
    if report.fact.value is :opened(SentOpening { holder, seal_intact }) {
      generation.record_opening(at, holder, SealCheck { seal_intact }, state.merged_ids())
    } else {
      generation.record(at, fact)
    }
  } catch Contradiction(reason) {
    fail refusals.contradiction(reason)
  }

  state.generations.put((key, number), generation)

  entry = FactRecord { generation: number, piece, fact, note: report.note }
  state.add_to_history(tx, key, :fact_recorded(entry))
  views.of_piece(state, at, generation.pieces[at])
}

// How a person is connected to a piece. `is_holder` is false once it's lost or destroyed.
data Connection is Json {
  key: Text,
  generation: Int,
  piece: Int,
  is_holder: Bool,
  has_ever_held: Bool,
  knows: Bool,
}

data Connections is Json { pieces: List<Connection> }

// Lists the pieces that a person has ever held or seen, in every generation of every key.
fn pieces_of(_: Auditor, request: Request, id: Str) -> Connections {
  database.read(request, state => {
    _ = error.found(state.people.get(id))
    var pieces = List<Connection>()
    for row in state.generations.all() {
      (key, generation) = row.key()
      for at, piece in row.value().pieces {
        is_holder = piece.holder.id == id and piece.whereabouts is :held
        has_ever_held = piece.holder.id == id or piece.former_holders.has(id)
        knows = piece.known_to.has(:person(id))
        if has_ever_held or knows {
          pieces.push(Connection {
            key,
            generation,
            piece: at + 1,
            is_holder,
            has_ever_held,
            knows,
          })
        }
      }
    }

    Connections { pieces }
  })
}
