// What several routes send. Pieces are numbered from 1, and their positions in a list from 0.
import json { Json }
import server/http { Response }
import ./generation { Generation, WouldActAlone }
import ./parties { Party, PersonId }
import ./piece { FormerEmployer, Piece, Whereabouts }
import ./state { State }

pub type PartyKind = person | organization
pub data PartyView is Json { kind: PartyKind, id: Text, name: Text }

pub fn of_party(state: State, party: Party) -> PartyView {
  match party {
    :person(id) => of_person(state, id)
    :organization(id) => {
      organization = state.organizations.get(id) else panic("an organization is never removed")
      PartyView { kind: :organization, id, name: organization.name }
    }
  }
}

pub fn of_person(state: State, id: PersonId) -> PartyView {
  person = state.people.get(id) else panic("a person is never removed")
  PartyView { kind: :person, id, name: person.name }
}

pub data PieceView {
  piece: Int,
  holder: PartyView,
  former_holders: List<PartyView>,
  whereabouts: Whereabouts,
  envelope: Text?,
  known_to: List<PartyView>,
  could_open: List<PartyView>,
  is_leaked: Bool,
  planned_for: PartyView?,
}

pub PieceView is Json { writes_null = true }

pub fn of_piece(state: State, at: Int, piece: Piece) -> PieceView {
  PieceView {
    piece: at + 1,
    holder: of_person(state, piece.holder.id),
    former_holders: piece.former_holders.map(id => of_person(state, id)),
    whereabouts: piece.whereabouts,
    envelope: piece.envelope,
    known_to: piece.known_to.map(party => of_party(state, party)),
    could_open: piece.had_access.map(party => of_party(state, party)),
    is_leaked: piece.is_leaked,
    planned_for: piece.planned_for.map(to => of_person(state, to.id)),
  }
}

pub data GenerationView is Json { generation: Int, threshold: Int, pieces: List<PieceView> }

pub fn of_generation(state: State, number: Int, generation: Generation) -> GenerationView {
  pieces = List.filled_by(generation.pieces.size, at => of_piece(state, at, generation.pieces[at]))
  GenerationView { generation: number, threshold: generation.threshold, pieces }
}

data Refusal is Json { error: Text, message: Text, party: PartyView }

// This has the form of any other error, and also says who would have too many pieces.
pub fn refusal(state: State, reason: WouldActAlone) -> Response {
  party = of_party(state, reason.party)
  message = "{party.name} would have enough pieces to act alone."
  http.json(409, json.encode(Refusal { error: "would_act_alone", message, party }))
}

// The same, for an opening that has to wait.
pub fn former_employer(state: State, reason: FormerEmployer) -> Response {
  party = of_party(state, :organization(reason.employer))
  message = "{of_person(state, reason.holder).name} has left {party.name}, which could have opened "
    + "their piece. First record `seen` for it if the opening came before they left, or else `inspected`."
  http.json(409, json.encode(Refusal { error: "former_employer", message, party }))
}
