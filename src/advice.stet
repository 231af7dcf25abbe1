// Decides what to do about a generation: nothing, a few handovers, or a full reissue.
import ./generation { Generation }
import ./parties { Custodian, Party, PersonId }
import ./risk { ReissueReason }
import ./advice/faults { ids_of, is_sound, must_move, positions }
import ./advice/mending {
  none_would_mend, none_would_mend_without_plans, still_counts, would_count, would_mend,
  would_mend_without_plans,
}
import ./advice/repairs { Repairs }
import ./advice/searches { find_with_plans_kept, max_search_work }

pub type Advice = all_is_well | repair(Repairs) | reissue(List<ReissueReason>)

// `candidates` is everyone who is available.
pub fn advise(generation: Generation, candidates: [Custodian]) -> Advice {
  // All is well only if a quorum can come, and nobody could have seen one.
  claim if result is :all_is_well {
    generation.pieces.count(
      piece => piece.whereabouts is :held and candidates.any(it => it.id == piece.holder.id)
    ) >= generation.threshold
      and every party: Party { generation.reach(party) < generation.threshold }
  }

  claim if result is :all_is_well { not risk.could_be_used(generation) }

  // Nothing less than a reissue will do once a quorum may be known, or is no longer held.
  claim result is :reissue(_) or every party: Party {
    generation.pieces.count(
      piece => piece.known_to.has(party) or piece.is_leaked or piece.whereabouts is :lost
    ) < generation.threshold
  }

  claim result is :reissue(_)
    or generation.pieces.count(piece => piece.whereabouts is :held) >= generation.threshold

  // There are no false alarms.
  claim (result is :all_is_well)
    == (risk.reissue_reasons(generation).is_empty() and is_sound(generation, ids_of(candidates)))

  // A reissue has a reason that no handover could mend, or else no single one would do, even
  // without the plans.
  claim if result is :reissue(given) {
    if risk.reissue_reasons(generation).is_empty() {
      given == [:no_safe_replacement] and none_would_mend_without_plans(generation, candidates)
    } else {
      given == risk.reissue_reasons(generation)
    }
  }

  reasons = risk.reissue_reasons(generation)
  if not reasons.is_empty() { return :reissue(reasons) }
  available = ids_of(candidates)
  if is_sound(generation, available) { return :all_is_well }
  repairs = find_with_plans_kept(generation, candidates, max_search_work)
    else find_with_plans_canceled(generation, candidates)
    else return :reissue([:no_safe_replacement])
  repaired = repairs.applied_to(generation) else panic("the searches only take safe steps")
  if not is_sound(repaired, available) { panic("the searches leave nothing wrong") }
  :repair(repairs)
}

// Whether `advise` would say so.
pub fn is_all_well(generation: Generation, available: Set<PersonId>) -> Bool {
  risk.reissue_reasons(generation).is_empty() and is_sound(generation, available)
}

// The pieces that `advise` would take from holders who are available.
pub fn crowding_pieces(generation: Generation, candidates: [Custodian]) -> List<Size> {
  // There are none unless someone could have a quorum, so the search can usually be skipped.
  if not risk.is_exposed(generation) { return [] }
  :repair(repairs) = advise(generation, candidates) else return []
  available = ids_of(candidates)
  repairs.replacements.map(it => it.at).filter(at => generation.pieces[at].is_available(available))
}

// Cancels the plans that are worth least, and searches again, until none are left. The rounds share
// one search's limit.
fn find_with_plans_canceled(generation: Generation, candidates: [Custodian]) -> Repairs? {
  proved require none_would_mend(generation, candidates)
  claim if result is none { none_would_mend_without_plans(generation, candidates) }

  available = ids_of(candidates)
  worths = positions(generation).map(at => worth_of_plan(generation, at, available))
  rounds = Set.of(worths.filter_map(it => it)).keys().sorted()
  var trial = copy generation, cancellations = List<Size>()
  for done, round in rounds {
    invariant trial.differs_only_in_plans(generation) and none_would_mend(trial, candidates)
    invariant every i, piece in trial.pieces {
      piece.planned_for is none or (worths[i] is some(it) and not rounds[..done].has(it))
    }

    for at, worth in worths {
      invariant trial.differs_only_in_plans(generation)
      invariant every i, piece in trial.pieces {
        piece.planned_for is none
          or (worths[i] is some(it) and not rounds[..done].has(it) and (i >= at or it != round))
      }

      if worth == round {
        trial.cancel_handover(at)
        cancellations.push(at)
      }
    }

    max_work = max_search_work / rounds.size
    if find_with_plans_kept(trial, candidates, max_work) is some(repairs) {
      return settle(Repairs { ..repairs, cancellations }, generation, candidates, max_work)
    }
  }

  prove every piece in trial.pieces { piece.planned_for is none }
  prove every party: Party {
    trial.pieces.count(it => still_counts(it, party))
        == generation.pieces.count(it => still_counts(it, party))
      and trial.pieces.count(it => would_count(it, party))
        == generation.pieces.count(it => still_counts(it, party))
  }

  prove every at in 0..generation.pieces.size {
    every to in candidates {
      would_mend(trial, candidates, at, to)
        or not would_mend_without_plans(generation, candidates, at, to)
    }
  }

  none
}

// Blocked plans are worth least. After that, one for a piece that has to move anyway is worth more,
// since it may be part of the repairs.
fn worth_of_plan(generation: Generation, at: Size, available: Set<PersonId>) -> (Bool, Bool)? {
  if generation.pieces[at].planned_for is none { return none }
  (not risk.is_plan_blocked(generation, at, available), must_move(generation, at, available))
}

// Spares the plans that it can. The recipients were chosen as if those were gone, so it then
// chooses again with them in place, which may spare more.
fn settle(
  found: Repairs,
  generation: Generation,
  candidates: [Custodian],
  max_work: Size,
) -> Repairs {
  var repairs = copy found
  loop {
    decreases repairs.cancellations.size

    fewer = spare_plans(repairs, generation)
    if fewer.cancellations.size >= repairs.cancellations.size { return fewer }
    var trial = copy generation
    for at in fewer.cancellations { trial.cancel_handover(at) }
    again = find_with_plans_kept(trial, candidates, max_work) else return fewer
    repairs = Repairs { ..again, cancellations: fewer.cancellations }
  }
}

// Leaves out each cancellation that the other steps don't need, starting with the last.
fn spare_plans(found: Repairs, generation: Generation) -> Repairs {
  var repairs = copy found
  for at in found.cancellations.reversed() {
    fewer = Repairs { ..repairs, cancellations: repairs.cancellations.filter(it => it != at) }
    if fewer.applied_to(generation) is not none { repairs = fewer }
  }

  repairs.cancellations.sort()
  repairs
}
