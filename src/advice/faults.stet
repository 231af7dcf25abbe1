// What handovers could mend in a generation, and which pieces would have to move.
import ../generation { Generation }
import ../parties { Custodian, Party, PersonId }
import ../piece { Piece }
import ../risk

// Whether nobody could have a quorum, and every piece in hand is with someone who's available.
pub fn is_sound(generation: Generation, available: Set<PersonId>) -> Bool {
  not risk.is_exposed(generation)
    and generation.pieces.all(
      piece => piece.whereabouts is not :held or available.has(piece.holder.id)
    )
}

// Whether its holder is unavailable, or it's one too many for someone who could open it.
pub fn must_move(generation: Generation, at: Size, available: Set<PersonId>) -> Bool {
  piece = generation.pieces[at]
  not piece.is_available(available) or crowds_someone(generation, piece)
}

pub fn pieces_to_move(generation: Generation, available: Set<PersonId>) -> List<Size> {
  held_positions(generation, available).filter(at => must_move(generation, at, available))
}

pub fn crowds_someone(generation: Generation, piece: Piece) -> Bool {
  piece.had_access.any(party => is_one_too_many(generation, piece, party))
}

// Whether the party could have a quorum, and taking this piece from it would lower its count.
pub fn is_one_too_many(generation: Generation, piece: Piece, party: Party) -> Bool {
  not piece.known_to.has(party)
    and not piece.is_at_large()
    and risk.worst_case(generation, party) >= generation.threshold
}

// Those whose holders have to go anyway come first, so that one handover may do for both reasons.
pub fn held_positions(generation: Generation, available: Set<PersonId>) -> List<Size> {
  positions(generation)
    .filter(at => generation.pieces[at].whereabouts is :held)
    .sorted_by(at => generation.pieces[at].is_available(available))
}

pub fn positions(generation: Generation) -> List<Size> {
  List.filled_by(generation.pieces.size, at => Size(at))
}

pub fn ids_of(people: [Custodian]) -> Set<PersonId> { Set.of(people.map(person => person.id)) }
