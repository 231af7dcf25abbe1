// Decides what to do about a generation: nothing, a few handovers, or a full reissue.
import ./generation { Generation }
import ./parties { Custodian, Party, PersonId }
import ./piece { Piece }
import ./risk { ReissueReason }
import ./advice/faults {
  crowds_someone, held_positions, ids_of, is_one_too_many, is_sound, must_move, pieces_to_move,
  positions,
}
import ./advice/mending {
  none_would_mend, none_would_mend_without_plans, still_counts, would_count, would_mend,
  would_mend_without_plans,
}
import ./advice/recipients { best_recipient, is_safe_recipient }
import ./advice/repairs { Repairs, Replacement, ReplacementReason, hand_over, inspect }

pub type Advice = all_is_well | repair(Repairs) | reissue(List<ReissueReason>)

// `candidates` is everyone who is available.
pub fn advise(generation: Generation, candidates: [Custodian]) -> Advice {
  // All is well only if a quorum can come, and nobody could have seen one.
  claim if result is :all_is_well {
    generation.pieces.count(
      piece => piece.whereabouts is :held and candidates.any(it => it.id == piece.holder.id)
    ) >= generation.threshold
      and every party: Party { generation.reach(party) < generation.threshold }
  }

  claim if result is :all_is_well { not risk.could_be_used(generation) }

  // Nothing less than a reissue will do once a quorum may be known, or is no longer held.
  claim result is :reissue(_) or every party: Party {
    generation.pieces.count(
      piece => piece.known_to.has(party) or piece.is_leaked or piece.whereabouts is :lost
    ) < generation.threshold
  }

  claim result is :reissue(_)
    or generation.pieces.count(piece => piece.whereabouts is :held) >= generation.threshold

  // There are no false alarms.
  claim (result is :all_is_well)
    == (risk.reissue_reasons(generation).is_empty() and is_sound(generation, ids_of(candidates)))

  // A reissue has a reason that no handover could mend, or else no single one would do, even
  // without the plans.
  claim if result is :reissue(given) {
    if risk.reissue_reasons(generation).is_empty() {
      given == [:no_safe_replacement] and none_would_mend_without_plans(generation, candidates)
    } else {
      given == risk.reissue_reasons(generation)
    }
  }

  reasons = risk.reissue_reasons(generation)
  if not reasons.is_empty() { return :reissue(reasons) }
  available = ids_of(candidates)
  if is_sound(generation, available) { return :all_is_well }
  repairs = find_with_plans_kept(generation, candidates, max_search_work)
    else find_with_plans_canceled(generation, candidates)
    else return :reissue([:no_safe_replacement])
  repaired = repairs.applied_to(generation) else panic("the searches only take safe steps")
  if not is_sound(repaired, available) { panic("the searches leave nothing wrong") }
  :repair(repairs)
}

// Whether `advise` would say so.
pub fn is_all_well(generation: Generation, available: Set<PersonId>) -> Bool {
  risk.reissue_reasons(generation).is_empty() and is_sound(generation, available)
}

// The pieces that `advise` would take from holders who are available.
pub fn crowding_pieces(generation: Generation, candidates: [Custodian]) -> List<Size> {
  // There are none unless someone could have a quorum, so the search can usually be skipped.
  if not risk.is_exposed(generation) { return [] }
  :repair(repairs) = advise(generation, candidates) else return []
  available = ids_of(candidates)
  repairs.replacements.map(it => it.at).filter(at => generation.pieces[at].is_available(available))
}

fn find_with_plans_kept(
  generation: Generation,
  candidates: [Custodian],
  max_work: Size,
) -> Repairs? {
  claim if result is none { none_would_mend(generation, candidates) }

  find_repairs(generation, candidates)
    else find_one_handover(generation, candidates)
    else find_several_handovers(generation, candidates, max_work)
}

// Cancels the plans that are worth least, and searches again, until none are left. The rounds share
// one search's limit.
fn find_with_plans_canceled(generation: Generation, candidates: [Custodian]) -> Repairs? {
  proved require none_would_mend(generation, candidates)
  claim if result is none { none_would_mend_without_plans(generation, candidates) }

  available = ids_of(candidates)
  worths = positions(generation).map(at => worth_of_plan(generation, at, available))
  rounds = Set.of(worths.filter_map(it => it)).keys().sorted()
  var trial = copy generation, cancellations = List<Size>()
  for done, round in rounds {
    invariant trial.differs_only_in_plans(generation) and none_would_mend(trial, candidates)
    invariant every i, piece in trial.pieces {
      piece.planned_for is none or (worths[i] is some(it) and not rounds[..done].has(it))
    }

    for at, worth in worths {
      invariant trial.differs_only_in_plans(generation)
      invariant every i, piece in trial.pieces {
        piece.planned_for is none
          or (worths[i] is some(it) and not rounds[..done].has(it) and (i >= at or it != round))
      }

      if worth == round {
        trial.cancel_handover(at)
        cancellations.push(at)
      }
    }

    max_work = max_search_work / rounds.size
    if find_with_plans_kept(trial, candidates, max_work) is some(repairs) {
      return settle(Repairs { ..repairs, cancellations }, generation, candidates, max_work)
    }
  }

  prove every piece in trial.pieces { piece.planned_for is none }
  prove every party: Party {
    trial.pieces.count(it => still_counts(it, party))
        == generation.pieces.count(it => still_counts(it, party))
      and trial.pieces.count(it => would_count(it, party))
        == generation.pieces.count(it => still_counts(it, party))
  }

  prove every at in 0..generation.pieces.size {
    every to in candidates {
      would_mend(trial, candidates, at, to)
        or not would_mend_without_plans(generation, candidates, at, to)
    }
  }

  none
}

// Blocked plans are worth least. After that, one for a piece that has to move anyway is worth more,
// since it may be part of the repairs.
fn worth_of_plan(generation: Generation, at: Size, available: Set<PersonId>) -> (Bool, Bool)? {
  if generation.pieces[at].planned_for is none { return none }
  (not risk.is_plan_blocked(generation, at, available), must_move(generation, at, available))
}

// Spares the plans that it can. The recipients were chosen as if those were gone, so it then
// chooses again with them in place, which may spare more.
fn settle(
  found: Repairs,
  generation: Generation,
  candidates: [Custodian],
  max_work: Size,
) -> Repairs {
  var repairs = copy found
  loop {
    decreases repairs.cancellations.size

    fewer = spare_plans(repairs, generation)
    if fewer.cancellations.size >= repairs.cancellations.size { return fewer }
    var trial = copy generation
    for at in fewer.cancellations { trial.cancel_handover(at) }
    again = find_with_plans_kept(trial, candidates, max_work) else return fewer
    repairs = Repairs { ..again, cancellations: fewer.cancellations }
  }
}

// Leaves out each cancellation that the other steps don't need, starting with the last.
fn spare_plans(found: Repairs, generation: Generation) -> Repairs {
  var repairs = copy found
  for at in found.cancellations.reversed() {
    fewer = Repairs { ..repairs, cancellations: repairs.cancellations.filter(it => it != at) }
    if fewer.applied_to(generation) is not none { repairs = fewer }
  }

  repairs.cancellations.sort()
  repairs
}

// Tries each step on a copy, and returns them only if they leave it sound. It takes the best
// candidate for each piece in turn, so with several to replace it can miss an arrangement that
// works.
fn find_repairs(generation: Generation, candidates: [Custodian]) -> Repairs? {
  available = ids_of(candidates)
  held = held_positions(generation, available)
  var trial = copy generation, repairs = Repairs {}
  for at in held {
    piece = trial.pieces[at]
    if piece.had_access.any(
      party => not piece.holder.includes(party) and is_one_too_many(trial, piece, party)
    ) {
      inspect(edit trial, at)
      repairs.inspections.push(at)
    }
  }

  // Thinning out a crowded organization first may make its other people fit to take a piece.
  for reason in ReplacementReason.all {
    for at in held {
      piece = trial.pieces[at]
      has_to_move = match reason {
        :too_many_pieces => crowds_someone(trial, piece)
        :holder_unavailable => not piece.is_available(available)
      }

      if has_to_move and best_recipient(trial, at, candidates) is some(to) {
        hand_over(edit trial, at, to)
        repairs.replacements.push(Replacement { at, to, reason })
      }
    }
  }

  if is_sound(trial, available) { repairs } else { none }
}

// Inspects every seal that would clear someone, which can free a recipient, and then looks for a
// single piece whose handover would be enough.
fn find_one_handover(generation: Generation, candidates: [Custodian]) -> Repairs? {
  claim if result is none { none_would_mend(generation, candidates) }

  available = ids_of(candidates)
  var trial = copy generation
  inspections = inspect_seals(edit trial)
  crowded = risk.involved(trial).filter(party => risk.worst_case(trial, party) >= trial.threshold)
  prove every party: Party {
    risk.worst_case(trial, party) == generation.pieces.count(it => still_counts(it, party))
  }

  prove every party: Party {
    trial.pieces.count(it => it.will_reach(party) or it.is_at_large())
      == generation.pieces.count(it => would_count(it, party))
  }

  for at, piece in trial.pieces {
    invariant every i in 0..at {
      every to in candidates { not would_mend(generation, candidates, i, to) }
    }

    prove is_inspected(piece, generation.pieces[at])
    prove every to in candidates {
      if would_mend(generation, candidates, at, to) { is_safe_recipient(trial, at, to) }
    }

    prove every to in candidates {
      if would_mend(generation, candidates, at, to) {
        is_sound_without(trial, at, available, crowded)
      }
    }

    if not is_sound_without(trial, at, available, crowded) { continue }
    to = best_recipient(trial, at, candidates) else continue

    var moved = copy trial
    hand_over(edit moved, at, to)
    if not is_sound(moved, available) { panic("that piece was all that was wrong") }
    reason = reason_to_move(piece, available)
    return Repairs { inspections, replacements: [Replacement { at, to, reason }] }
  }

  none
}

fn reason_to_move(piece: Piece, available: Set<PersonId>) -> ReplacementReason {
  if piece.is_available(available) { :too_many_pieces } else { :holder_unavailable }
}

// The arrangements grow exponentially, so the search has a limit. Each try uses up one unit for
// each pair of a piece and a party, which keeps the time about the same at any size.
const max_search_work = 3_000_000

data Search {
  start: Generation,
  available: Set<PersonId>,
  tries_left: Int,
  dead_ends: Set<List<PersonId>> = Set(),  // The holders, in each arrangement that led nowhere.
}

// The last resort. After the same inspections, it tries the other recipients and
// orders for the pieces that have to move.
fn find_several_handovers(
  generation: Generation,
  candidates: [Custodian],
  max_work: Size,
) -> Repairs? {
  var start = copy generation, parties = risk.involved(generation)
  inspections = inspect_seals(edit start)
  for candidate in candidates { parties.extend(candidate.parties()) }
  tries_left = max_work / (generation.pieces.size * parties.size)
  var search = Search { start, available: ids_of(candidates), tries_left }
  Repairs { inspections, replacements: try search.finish([], candidates) }
}

// Returns `moves` and then whatever other handovers would leave the generation sound.
// allow(may-not-terminate): each call uses up a try, and no piece has to move twice.
fn Search.finish(
  edit self,
  moves: List<Replacement>,
  candidates: [Custodian],
) -> List<Replacement>? {
  var holders = @start.pieces.map(piece => piece.holder.id)
  for move in moves { holders[move.at] = move.to.id }
  if @dead_ends.has(holders) { return none }
  if is_sound(@after(moves), @available) { return moves }

  to_move = pieces_to_move(@after(moves), @available)
  for at in to_move {
    reason = reason_to_move(@start.pieces[at], @available)
    var untried = copy candidates
    loop {
      if @tries_left == 0 { return none }
      @tries_left -= 1
      to = best_recipient(@after(moves), at, untried) else break
      untried.retain(it => it.id != to.id)
      longer = copy moves + [Replacement { at, to, reason }]
      if @finish(longer, candidates) is some(all) { return all }
    }
  }

  @dead_ends.add(holders)
  none
}

// This is worked out each time, since a copy at every depth could use up a request's memory.
fn Search.after(self, moves: [Replacement]) -> Generation {
  var trial = copy @start
  for move in moves { hand_over(edit trial, move.at, move.to) }
  trial
}

spec fn is_inspected(piece: Piece, earlier: Piece) -> Bool {
  piece.holder == earlier.holder
    and piece.whereabouts == earlier.whereabouts
    and piece.planned_for == earlier.planned_for
    and piece.is_leaked == earlier.is_leaked
    and every party: Party {
      piece.known_to.has(party) == earlier.known_to.has(party)
        and (piece.reaches(party) or piece.is_at_large()) == still_counts(earlier, party)
    }
}

// Inspects each piece in hand that an employer which its holder has left could have opened.
fn inspect_seals(edit trial: Generation) -> List<Size> {
  claim trial.threshold == old trial.threshold and trial.pieces.size == old trial.pieces.size
  claim every at, piece in trial.pieces { is_inspected(piece, (old trial).pieces[at]) }

  var inspections = List<Size>()
  for at in 0..trial.pieces.size {
    invariant every i, it in trial.pieces {
      if i < at {
        is_inspected(it, (old trial).pieces[i])
      } else {
        identical(it, (old trial).pieces[i])
      }
    }

    piece = trial.pieces[at]
    if piece.whereabouts is :held
        and piece.had_access.any(
          party => not piece.holder.includes(party) and not piece.known_to.has(party)
        ) {
      inspect(edit trial, at)
      inspections.push(at)
    }
  }

  inspections
}

// Whether the piece is in hand, and nothing would be wrong once its holder had parted with it.
// `crowded` is those who could have a quorum.
fn is_sound_without(
  generation: Generation,
  at: Size,
  available: Set<PersonId>,
  crowded: Set<Party>,
) -> Bool {
  piece = generation.pieces[at]
  piece.whereabouts is :held
    and (every i, other in generation.pieces {
      i == at or other.whereabouts is not :held or available.has(other.holder.id)
    })
    and crowded.all(party => {
      piece.had_access.has(party)
        and is_one_too_many(generation, piece, party)
        and risk.worst_case(generation, party) == generation.threshold
    })
}
