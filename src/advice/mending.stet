// Says when a single handover would put a generation right. Only claims use this, so it's spelled
// out apart from the searches that it judges.
import ../generation { Generation }
import ../parties { Custodian, Party }
import ../piece { Piece }

// Whether the piece would still count against the party once its seal had been found intact.
pub spec fn still_counts(piece: Piece, party: Party) -> Bool {
  piece.known_to.has(party)
    or piece.is_leaked
    or piece.whereabouts is :lost
    or (piece.whereabouts is :held and piece.holder.includes(party))
}

pub spec fn would_count(piece: Piece, party: Party) -> Bool {
  still_counts(piece, party) or (piece.planned_for is some(to) and to.includes(party))
}

// Whether canceling every plan, inspecting the seals and then handing this piece to `to` would put
// everything right: the other holders are available, the recipient's side stays short of a quorum,
// and so does everyone else.
pub spec fn would_mend_without_plans(
  generation: Generation,
  candidates: [Custodian],
  at: Int,
  to: Custodian,
) -> Bool {
  pieces = generation.pieces
  piece = pieces.get(at) else return false
  piece.whereabouts is :held
    and to.id != piece.holder.id
    and (every i, other in pieces {
      i == at or other.whereabouts is not :held or candidates.any(it => it.id == other.holder.id)
    })
    and (every party: Party {
      others = pieces.count(it => still_counts(it, party)) - Int(still_counts(piece, party))
      not to.includes(party) or others + 1 < generation.threshold
    })
    and every party: Party {
      is_cleared =
        piece.holder.includes(party) and not piece.known_to.has(party) and not piece.is_leaked
      pieces.count(it => still_counts(it, party)) - Int(is_cleared) < generation.threshold
    }
}

// The same, with no plan canceled.
pub spec fn would_mend(
  generation: Generation,
  candidates: [Custodian],
  at: Int,
  to: Custodian,
) -> Bool {
  pieces = generation.pieces
  piece = pieces.get(at) else return false
  would_mend_without_plans(generation, candidates, at, to) and every party: Party {
    others = pieces.count(it => would_count(it, party)) - Int(would_count(piece, party))
    not to.includes(party) or others + 1 < generation.threshold
  }
}

pub spec fn none_would_mend(generation: Generation, candidates: [Custodian]) -> Bool {
  every at in 0..generation.pieces.size {
    every to in candidates { not would_mend(generation, candidates, at, to) }
  }
}

pub spec fn none_would_mend_without_plans(generation: Generation, candidates: [Custodian]) -> Bool {
  every at in 0..generation.pieces.size {
    every to in candidates { not would_mend_without_plans(generation, candidates, at, to) }
  }
}
