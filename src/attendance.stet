// Chooses whose pieces to use at a ceremony.
import ./generation { Generation }
import ./parties { Party, PersonId }
import ./risk
import ./safe_quorum

// These are positions of pieces. The reserves are all the others that could be brought.
pub data Proposal { chosen: List<Size>, reserves: List<Size> }

// Returns none if those who can come don't hold a quorum. `moving` has the pieces that are to be
// handed over. Opening one could leave a reissue as the only cure, so they're kept in reserve if
// the others are a quorum.
pub fn propose(generation: Generation, can_come: Set<PersonId>, moving: [Size] = []) -> Proposal? {
  claim (result is none) == (risk.available_count(generation, can_come) < generation.threshold)
  claim if result is some(Proposal { chosen, .. }) {
    chosen.size == generation.threshold and every at in chosen {
      chosen.count(other => other == at) == 1
        and generation.pieces.get(at) is some(piece)
        and piece.whereabouts is :held
        and can_come.has(piece.holder.id)
    }
  }

  var chosen = List<Size>(), reserves = List<Size>()
  for at, piece in generation.pieces {
    invariant every i: Size {
      reserves.count(other => other == i) == Int(i < at and can_bring(generation, can_come, i))
    }

    invariant reserves.size == generation.pieces[..at].count(it => it.is_available(can_come))

    if piece.is_available(can_come) { reserves.push(at) }
  }

  if reserves.size < generation.threshold { return none }

  staying = reserves.filter(at => not moving.has(at))
  eligible = if staying.size >= generation.threshold { staying } else { copy reserves }

  // If there's no safe quorum, `drawbacks` still spares whom it can.
  safe = safe_quorum.find(generation, eligible) else []
  while chosen.size < generation.threshold {
    invariant every i: Size {
      chosen.count(other => other == i) + reserves.count(other => other == i)
        == Int(can_bring(generation, can_come, i))
    }

    best = reserves.find_min_by(
      at => (not eligible.has(at), not safe.has(at), drawbacks(generation, chosen, at))
    ) else panic("some are left")
    chosen.push(reserves.remove(best))
  }

  Proposal { chosen, reserves }
}

spec fn can_bring(generation: Generation, can_come: Set<PersonId>, at: Size) -> Bool {
  generation.pieces.get(at) is some(piece) and piece.is_available(can_come)
}

// What counts against choosing this piece next, with the worst first.
fn drawbacks(generation: Generation, chosen: [Size], at: Size) -> (Bool, Int, Bool) {
  piece = generation.pieces[at]
  parties = piece.holder.parties()
  gives_a_quorum = parties.any(party => {
    not piece.known_to.has(party)
      and known_after(generation, chosen, party) + 1 >= generation.threshold
  })

  colleagues =
    chosen.count(other => parties.any(party => generation.pieces[other].holder.includes(party)))
  is_new_to_holder = not piece.holder.is_within(piece.known_to)
  (gives_a_quorum, colleagues, is_new_to_holder)
}

// How many pieces the party would know once the chosen ones were opened.
fn known_after(generation: Generation, chosen: [Size], party: Party) -> Int {
  require chosen.all(at => at < generation.pieces.size)

  risk.known_count(generation, party) + chosen.count(at => {
    piece = generation.pieces[at]
    piece.holder.includes(party) and not piece.known_to.has(party)
  })
}

// How many different pieces the party knows, or would be shown by opening the chosen ones.
pub spec fn would_know(generation: Generation, chosen: [Size], party: Party) -> Int {
  range_list(0, generation.pieces.size).count(at => {
    piece = generation.pieces[at]
    piece.known_to.has(party) or (chosen.any(it => it == at) and piece.holder.includes(party))
  })
}

spec fn are_different_held_pieces(generation: Generation, chosen: [Size]) -> Bool {
  every at in chosen {
    chosen.count(other => other == at) == 1 and generation.pieces.get(at)?.whereabouts == :held
  }
}

spec fn shows_anew(generation: Generation, at: Size, party: Party) -> Bool {
  generation.pieces.get(at) is some(piece)
    and piece.holder.includes(party)
    and not piece.known_to.has(party)
}

proof fn no_piece_counts_twice(generation: Generation, chosen: [Size], party: Party) {
  require are_different_held_pieces(generation, chosen)
  claim would_know(generation, chosen, party)
    == generation.pieces.count(piece => piece.known_to.has(party))
      + chosen.count(at => shows_anew(generation, at, party))

  if chosen.last() is some(last) {
    rest = chosen[..chosen.size - 1]
    prove not rest.has(last)
    no_piece_counts_twice(generation, rest, party)
    prove would_know(generation, chosen, party)
      == would_know(generation, rest, party) + Int(shows_anew(generation, last, party))
  }
}

// Returns those who would know a quorum once the chosen pieces were opened.
pub fn would_know_quorum(generation: Generation, chosen: [Size]) -> List<Party> {
  proved require are_different_held_pieces(generation, chosen)
  claim every party: Party {
    result.has(party) == (would_know(generation, chosen, party) >= generation.threshold)
  }

  prove every party: Party {
    known_after(generation, chosen, party) == would_know(generation, chosen, party)
  } by {
    no_piece_counts_twice(generation, chosen, party)
  }

  prove every party: Party {
    would_know(generation, chosen, party) == 0
      or generation.pieces.any(piece => piece.reaches(party))
  }

  risk.involved(generation)
    .filter(party => known_after(generation, chosen, party) >= generation.threshold)
    .keys()
}

// Whether the party may know this piece once the chosen ones are opened.
spec fn may_know(generation: Generation, chosen: [Size], at: Int, party: Party) -> Bool {
  generation.pieces.get(at) is some(piece)
    and (piece.known_to.has(party)
      or piece.is_leaked
      or piece.whereabouts is :lost
      or (chosen.any(it => it == at) and piece.holder.includes(party)))
}

// Returns those attendees and employers who would then know a quorum, if they also had the lost and
// leaked pieces.
pub fn would_expose(generation: Generation, chosen: [Size]) -> List<Party> {
  require chosen.all(at => at < generation.pieces.size)
  claim every party: Party {
    count =
      range_list(0, generation.pieces.size).count(at => may_know(generation, chosen, at, party))
    attends = chosen.any(at => generation.pieces[at].holder.includes(party))
    result.has(party) == (attends and count >= generation.threshold)
  }

  attending = Set.of(chosen.flat_map(at => generation.pieces[at].holder.parties()))
  prove every party: Party {
    attending.has(party) == chosen.any(at => generation.pieces[at].holder.includes(party))
  }

  attending
    .filter(party => may_know_after(generation, chosen, party) >= generation.threshold)
    .keys()
}

// The same count as `known_after`, adding the lost and leaked pieces.
fn may_know_after(generation: Generation, chosen: [Size], party: Party) -> Int {
  claim result
    == range_list(0, generation.pieces.size).count(at => may_know(generation, chosen, at, party))

  var count = 0
  for at, piece in generation.pieces {
    invariant count == range_list(0, at).count(i => may_know(generation, chosen, i, party))

    is_shown = chosen.has(at) and piece.holder.includes(party)
    if is_shown or piece.known_to.has(party) or piece.is_at_large() { count += 1 }
  }

  count
}
