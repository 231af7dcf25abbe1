// What several routes send. Pieces are numbered from 1, and their positions in a list from 0.
import json { Json }
import ./generation { Generation }
import ./parties { Party, PersonId }
import ./piece { Piece, Whereabouts }
import ./state { State }

pub type PartyKind = person | organization
pub data PartyView is Json { kind: PartyKind, id: Text, name: Text }

pub fn of_party(state: State, party: Party) -> PartyView {
  match party {
    :person(id) => of_person(state, id)
    :organization(id) => {
      organization = state.organizations.get(id) else panic("an organization is never removed")
      PartyView { kind: :organization, id, name: organization.name }
    }
  }
}

pub fn of_person(state: State, id: PersonId) -> PartyView {
  person = state.people.get(id) else panic("a person is never removed")
  PartyView { kind: :person, id, name: person.name }
}

pub data PieceView {
  piece: Int,
  holder: PartyView,
  former_holders: List<PartyView>,
  whereabouts: Whereabouts,
  envelope: Text?,
  known_to: List<PartyView>,
  could_open: List<PartyView>,
  is_leaked: Bool,
  planned_for: PartyView?,
}

pub PieceView is Json { writes_null = true }

pub fn of_piece(state: State, at: Int, piece: Piece) -> PieceView {
  PieceView {
    piece: at + 1,
    holder: of_person(state, piece.holder.id),
    former_holders: piece.former_holders.map(id => of_person(state, id)),
    whereabouts: piece.whereabouts,
    envelope: piece.envelope,
    known_to: piece.known_to.map(party => of_party(state, party)),
    could_open: piece.had_access.map(party => of_party(state, party)),
    is_leaked: piece.is_leaked,
    planned_for: piece.planned_for.map(to => of_person(state, to.id)),
  }
}

pub data GenerationView is Json { generation: Int, threshold: Int, pieces: List<PieceView> }

pub fn of_generation(state: State, number: Int, generation: Generation) -> GenerationView {
  pieces = List.filled_by(generation.pieces.size, at => of_piece(state, at, generation.pieces[at]))
  GenerationView { generation: number, threshold: generation.threshold, pieces }
}
