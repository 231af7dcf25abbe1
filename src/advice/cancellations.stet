// The last resort before a reissue: cancels planned handovers, and runs the searches again.
import ../generation { Generation }
import ../parties { Custodian, Party, PersonId }
import ../risk
import ./faults { ids_of, must_move, positions }
import ./mending {
  none_would_mend, none_would_mend_without_plans, still_counts, would_count, would_mend,
  would_mend_without_plans,
}
import ./repairs { Repairs }
import ./searches { find_with_plans_kept, max_search_work }

// Cancels the plans that are worth least, and searches again, until none are left. The rounds share
// one search's limit.
pub fn find_with_plans_canceled(generation: Generation, candidates: [Custodian]) -> Repairs? {
  proved require none_would_mend(generation, candidates)
  claim if result is none { none_would_mend_without_plans(generation, candidates) }

  available = ids_of(candidates)
  worths = positions(generation).map(at => worth_of_plan(generation, at, available))
  rounds = Set.of(worths.filter_map(it => it)).keys().sorted()
  var trial = copy generation, cancellations = List<Size>()
  for done, round in rounds {
    invariant trial.differs_only_in_plans(generation) and none_would_mend(trial, candidates)
    invariant every i, piece in trial.pieces {
      piece.planned_for is none or (worths[i] is some(it) and not rounds[..done].has(it))
    }

    for at, worth in worths {
      invariant trial.differs_only_in_plans(generation)
      invariant every i, piece in trial.pieces {
        piece.planned_for is none
          or (worths[i] is some(it) and not rounds[..done].has(it) and (i >= at or it != round))
      }

      if worth == round {
        trial.cancel_handover(at)
        cancellations.push(at)
      }
    }

    max_work = max_search_work / rounds.size
    if find_with_plans_kept(trial, candidates, max_work) is some(repairs) {
      return settle(Repairs { ..repairs, cancellations }, generation, candidates, max_work)
    }
  }

  prove every piece in trial.pieces { piece.planned_for is none }
  prove every party: Party {
    trial.pieces.count(it => still_counts(it, party))
        == generation.pieces.count(it => still_counts(it, party))
      and trial.pieces.count(it => would_count(it, party))
        == generation.pieces.count(it => still_counts(it, party))
  }

  prove every at in 0..generation.pieces.size {
    every to in candidates {
      would_mend(trial, candidates, at, to)
        or not would_mend_without_plans(generation, candidates, at, to)
    }
  }

  none
}

// Blocked plans are worth least. After that, one for a piece that has to move anyway is worth more,
// since it may be part of the repairs.
fn worth_of_plan(generation: Generation, at: Size, available: Set<PersonId>) -> (Bool, Bool)? {
  if generation.pieces[at].planned_for is none { return none }
  (not risk.is_plan_blocked(generation, at, available), must_move(generation, at, available))
}

// Spares the plans that it can. The recipients were chosen as if those were gone, so it then
// chooses again with them in place, which may spare more.
fn settle(
  found: Repairs,
  generation: Generation,
  candidates: [Custodian],
  max_work: Size,
) -> Repairs {
  var repairs = copy found
  loop {
    decreases repairs.cancellations.size

    fewer = spare_plans(repairs, generation)
    if fewer.cancellations.size >= repairs.cancellations.size { return fewer }
    var trial = copy generation
    for at in fewer.cancellations { trial.cancel_handover(at) }
    again = find_with_plans_kept(trial, candidates, max_work) else return fewer
    repairs = Repairs { ..again, cancellations: fewer.cancellations }
  }
}

// Leaves out each cancellation that the other steps don't need, starting with the last.
fn spare_plans(found: Repairs, generation: Generation) -> Repairs {
  var repairs = copy found
  for at in found.cancellations.reversed() {
    fewer = Repairs { ..repairs, cancellations: repairs.cancellations.filter(it => it != at) }
    if fewer.applied_to(generation) is not none { repairs = fewer }
  }

  repairs.cancellations.sort()
  repairs
}
