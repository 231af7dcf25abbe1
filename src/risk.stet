// Whether a generation has enough pieces left, and whether anyone could have seen too many.
import json { Json }
import ./generation { Generation }
import ./parties { Custodian, Party, PersonId }

pub fn held_count(generation: Generation) -> Int {
  generation.pieces.count(piece => piece.whereabouts is :held)
}

pub fn available_count(generation: Generation, available: Set<PersonId>) -> Int {
  generation.pieces.count(piece => piece.is_available(available))
}

pub fn at_large_count(generation: Generation) -> Int {
  generation.pieces.count(piece => piece.is_at_large())
}

pub fn known_count(generation: Generation, party: Party) -> Int {
  generation.pieces.count(piece => piece.known_to.has(party))
}

// How many pieces the party may have seen already, if those at large all came to it.
pub fn may_know(generation: Generation, party: Party) -> Int {
  generation.pieces.count(piece => piece.known_to.has(party) or piece.is_at_large())
}

// The same, if it also opened every envelope that it could.
pub fn worst_case(generation: Generation, party: Party) -> Int {
  generation.pieces.count(piece => piece.reaches(party) or piece.is_at_large())
}

// Those of the person and their employers whose worst case would be a quorum, once every planned
// handover to them was done.
pub fn exposed_by_plans(generation: Generation, person: Custodian) -> List<Party> {
  claim every party: Party {
    count = generation.pieces.count(piece => {
      piece.known_to.has(party)
        or piece.had_access.has(party)
        or (piece.planned_for is some(to) and to.includes(party))
        or piece.is_leaked
        or piece.whereabouts is :lost
    })

    result.has(party) == (person.includes(party) and count >= generation.threshold)
  }

  person.parties().filter(party => {
    generation.pieces.count(piece => piece.will_reach(party) or piece.is_at_large())
      >= generation.threshold
  })
}

// Whether the piece has a plan that would be refused if it were completed now.
pub fn is_plan_blocked(generation: Generation, at: Size, available: Set<PersonId>) -> Bool {
  generation.pieces[at].planned_for is some(to)
    and (not available.has(to.id) or generation.party_at_quorum(at, to) is not none)
}

// Everyone who knows or could open a piece.
pub fn involved(generation: Generation) -> Set<Party> {
  claim every party: Party {
    result.has(party) == generation.pieces.any(piece => piece.reaches(party))
  }

  var parties = Set<Party>()
  for piece in generation.pieces {
    parties.add_all(piece.known_to)
    parties.add_all(piece.had_access)
  }

  parties
}

// Whether some party could have a quorum. It's spelled out, so that a slip in one of the counts
// above isn't in the claims too.
pub spec fn could_be_used(generation: Generation) -> Bool {
  any party: Party {
    generation.pieces.count(piece => {
      piece.known_to.has(party)
        or piece.had_access.has(party)
        or piece.is_leaked
        or piece.whereabouts is :lost
    }) >= generation.threshold
  }
}

// Whether anyone, even a stranger to the records, could have a quorum in the worst case.
pub fn is_exposed(generation: Generation) -> Bool {
  claim result == any party: Party { worst_case(generation, party) >= generation.threshold }
  claim result == could_be_used(generation)

  at_large_count(generation) >= generation.threshold
    or involved(generation).any(party => worst_case(generation, party) >= generation.threshold)
}

// Whether some party may know a quorum, spelled out like `could_be_used`.
pub spec fn may_be_known(generation: Generation) -> Bool {
  any party: Party {
    generation.pieces.count(
      piece => piece.known_to.has(party) or piece.is_leaked or piece.whereabouts is :lost
    ) >= generation.threshold
  }
}

// Whether anyone may have seen a quorum already, so that moving envelopes wouldn't help.
pub fn is_compromised(generation: Generation) -> Bool {
  claim result == any party: Party { may_know(generation, party) >= generation.threshold }
  claim result == may_be_known(generation)

  at_large_count(generation) >= generation.threshold
    or involved(generation).any(party => may_know(generation, party) >= generation.threshold)
}

pub type ReissueReason =
  | quorum_seen          // Someone may have seen enough pieces to use the key.
  | quorum_lost          // Too few pieces are left to use it.
  | no_spare_piece       // Pieces have gone, and one more would be too many.
  | no_safe_replacement  // Handovers might have done, but nobody was found to take the pieces.

pub ReissueReason is Json

// Returns what's wrong with the generation that no handover could mend.
pub fn reissue_reasons(generation: Generation) -> List<ReissueReason> {
  claim result.has(:quorum_seen) == is_compromised(generation)
  claim result.has(:quorum_lost) == (held_count(generation) < generation.threshold)
  claim result.has(:no_spare_piece)
    == (held_count(generation) == generation.threshold
      and generation.pieces.any(it => it.whereabouts is not :held))
  claim not result.has(:no_safe_replacement)

  var reasons = List<ReissueReason>()
  held = held_count(generation)
  if is_compromised(generation) { reasons.push(:quorum_seen) }
  if held < generation.threshold { reasons.push(:quorum_lost) }
  if held == generation.threshold and held < generation.pieces.size {
    reasons.push(:no_spare_piece)
  }

  reasons
}
