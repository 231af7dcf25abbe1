// Searches for the inspections and handovers that would make a generation sound, with its plans
// left as they are. There are three searches, and each runs only if those before it found nothing:
// 1. `find_greedily` gives each piece that has to move to its best recipient, and never goes back.
//    It's quick and usually enough, and it inspects only the seals of those who could have a
//    quorum.
// 2. `find_one_handover` is proved to find a single handover if one would do.
// 3. `find_several_handovers` goes back over recipients and orders, until it reaches its limit.
// The first answer is kept, even if a later search would have found a shorter one.
import ../generation { Generation }
import ../parties { Custodian, Party, PersonId }
import ../piece { Piece }
import ../risk
import ./faults {
  crowds_someone, held_positions, ids_of, is_one_too_many, is_sound, pieces_to_move,
}
import ./mending { none_would_mend, still_counts, would_count, would_mend }
import ./recipients { best_recipient, is_safe_recipient }
import ./repairs { Repairs, Replacement, ReplacementReason, hand_over, inspect }

// `max_work` limits only the last of the three.
pub fn find_with_plans_kept(
  generation: Generation,
  candidates: [Custodian],
  max_work: Size,
) -> Repairs? {
  claim if result is none { none_would_mend(generation, candidates) }

  find_greedily(generation, candidates)
    else find_one_handover(generation, candidates)
    else find_several_handovers(generation, candidates, max_work)
}

// Tries each step on a copy, and returns them only if they leave it sound. It takes the best
// candidate for each piece in turn, so with several to replace it can miss an arrangement that
// works.
fn find_greedily(generation: Generation, candidates: [Custodian]) -> Repairs? {
  available = ids_of(candidates)
  held = held_positions(generation, available)
  var trial = copy generation, repairs = Repairs {}
  for at in held {
    piece = trial.pieces[at]
    if piece.had_access.any(
      party => not piece.holder.includes(party) and is_one_too_many(trial, piece, party)
    ) {
      inspect(edit trial, at)
      repairs.inspections.push(at)
    }
  }

  // Thinning out a crowded organization first may make its other people fit to take a piece.
  for reason in ReplacementReason.all {
    for at in held {
      piece = trial.pieces[at]
      has_to_move = match reason {
        :too_many_pieces => crowds_someone(trial, piece)
        :holder_unavailable => not piece.is_available(available)
      }

      if has_to_move and best_recipient(trial, at, candidates) is some(to) {
        hand_over(edit trial, at, to)
        repairs.replacements.push(Replacement { at, to, reason })
      }
    }
  }

  if is_sound(trial, available) { repairs } else { none }
}

// Inspects every seal that would clear someone, which can free a recipient, and then looks for a
// single piece whose handover would be enough.
fn find_one_handover(generation: Generation, candidates: [Custodian]) -> Repairs? {
  claim if result is none { none_would_mend(generation, candidates) }

  available = ids_of(candidates)
  var trial = copy generation
  inspections = inspect_seals(edit trial)
  crowded = risk.involved(trial).filter(party => risk.worst_case(trial, party) >= trial.threshold)
  prove every party: Party {
    risk.worst_case(trial, party) == generation.pieces.count(it => still_counts(it, party))
  }

  prove every party: Party {
    trial.pieces.count(it => it.will_reach(party) or it.is_at_large())
      == generation.pieces.count(it => would_count(it, party))
  }

  for at, piece in trial.pieces {
    invariant every i in 0..at {
      every to in candidates { not would_mend(generation, candidates, i, to) }
    }

    prove is_inspected(piece, generation.pieces[at])
    prove every to in candidates {
      if would_mend(generation, candidates, at, to) { is_safe_recipient(trial, at, to) }
    }

    prove every to in candidates {
      if would_mend(generation, candidates, at, to) {
        is_sound_without(trial, at, available, crowded)
      }
    }

    if not is_sound_without(trial, at, available, crowded) { continue }
    to = best_recipient(trial, at, candidates) else continue

    var moved = copy trial
    hand_over(edit moved, at, to)
    if not is_sound(moved, available) { panic("that piece was all that was wrong") }
    reason = reason_to_move(piece, available)
    return Repairs { inspections, replacements: [Replacement { at, to, reason }] }
  }

  none
}

// Whether the piece is in hand, and nothing would be wrong once its holder had parted with it.
// `crowded` is those who could have a quorum.
fn is_sound_without(
  generation: Generation,
  at: Size,
  available: Set<PersonId>,
  crowded: Set<Party>,
) -> Bool {
  piece = generation.pieces[at]
  piece.whereabouts is :held
    and (every i, other in generation.pieces {
      i == at or other.whereabouts is not :held or available.has(other.holder.id)
    })
    and crowded.all(party => {
      piece.had_access.has(party)
        and is_one_too_many(generation, piece, party)
        and risk.worst_case(generation, party) == generation.threshold
    })
}

fn reason_to_move(piece: Piece, available: Set<PersonId>) -> ReplacementReason {
  if piece.is_available(available) { :too_many_pieces } else { :holder_unavailable }
}

// Inspects each piece in hand that an employer which its holder has left could have opened.
fn inspect_seals(edit trial: Generation) -> List<Size> {
  claim trial.threshold == old trial.threshold and trial.pieces.size == old trial.pieces.size
  claim every at, piece in trial.pieces { is_inspected(piece, (old trial).pieces[at]) }

  var inspections = List<Size>()
  for at in 0..trial.pieces.size {
    invariant every i, it in trial.pieces {
      if i < at {
        is_inspected(it, (old trial).pieces[i])
      } else {
        identical(it, (old trial).pieces[i])
      }
    }

    piece = trial.pieces[at]
    if piece.whereabouts is :held
        and piece.had_access.any(
          party => not piece.holder.includes(party) and not piece.known_to.has(party)
        ) {
      inspect(edit trial, at)
      inspections.push(at)
    }
  }

  inspections
}

spec fn is_inspected(piece: Piece, earlier: Piece) -> Bool {
  piece.holder == earlier.holder
    and piece.whereabouts == earlier.whereabouts
    and piece.planned_for == earlier.planned_for
    and piece.is_leaked == earlier.is_leaked
    and every party: Party {
      piece.known_to.has(party) == earlier.known_to.has(party)
        and (piece.reaches(party) or piece.is_at_large()) == still_counts(earlier, party)
    }
}

// The arrangements grow exponentially, so the search has a limit. Each try uses up one unit for
// each pair of a piece and a party, which keeps the time about the same at any size.
pub const max_search_work = 3_000_000

data Search {
  start: Generation,
  available: Set<PersonId>,
  tries_left: Int,
  dead_ends: Set<List<PersonId>> = Set(),  // The holders, in each arrangement that led nowhere.
}

// After the same inspections as `find_one_handover`, it tries the other recipients and orders for
// the pieces that have to move.
fn find_several_handovers(
  generation: Generation,
  candidates: [Custodian],
  max_work: Size,
) -> Repairs? {
  var start = copy generation, parties = risk.involved(generation)
  inspections = inspect_seals(edit start)
  for candidate in candidates { parties.extend(candidate.parties()) }
  tries_left = max_work / (generation.pieces.size * parties.size)
  var search = Search { start, available: ids_of(candidates), tries_left }
  Repairs { inspections, replacements: try search.finish([], candidates) }
}

// Returns `moves` and then whatever other handovers would leave the generation sound.
// allow(may-not-terminate): each call uses up a try, and no piece has to move twice.
fn Search.finish(
  edit self,
  moves: List<Replacement>,
  candidates: [Custodian],
) -> List<Replacement>? {
  var holders = @start.pieces.map(piece => piece.holder.id)
  for move in moves { holders[move.at] = move.to.id }
  if @dead_ends.has(holders) { return none }
  if is_sound(@after(moves), @available) { return moves }

  to_move = pieces_to_move(@after(moves), @available)
  for at in to_move {
    reason = reason_to_move(@start.pieces[at], @available)
    var untried = copy candidates
    loop {
      if @tries_left == 0 { return none }
      @tries_left -= 1
      to = best_recipient(@after(moves), at, untried) else break
      untried.retain(it => it.id != to.id)
      longer = copy moves + [Replacement { at, to, reason }]
      if @finish(longer, candidates) is some(all) { return all }
    }
  }

  @dead_ends.add(holders)
  none
}

// This is worked out each time, since a copy at every depth could use up a request's memory.
fn Search.after(self, moves: [Replacement]) -> Generation {
  var trial = copy @start
  for move in moves { hand_over(edit trial, move.at, move.to) }
  trial
}
