// Decides what to do about a generation: nothing, a few handovers, or a full reissue.
//
// What no handover could mend means a reissue (src/risk.stet). For anything else that's wrong,
// advice/searches.stet looks for repairs that leave the plans alone, and failing that,
// advice/cancellations.stet runs those searches again with fewer plans. If neither finds any, it's
// a reissue after all. The searches only propose, and `advise` tries their steps before it gives
// them.
import ./generation { Generation }
import ./parties { Custodian, Party, PersonId }
import ./risk { ReissueReason }
import ./advice/cancellations { find_with_plans_canceled }
import ./advice/faults { ids_of, is_sound }
import ./advice/mending { none_would_mend_without_plans }
import ./advice/repairs { Repairs }
import ./advice/searches { find_with_plans_kept, max_search_work }

pub type Advice = all_is_well | repair(Repairs) | reissue(List<ReissueReason>)

// `candidates` is everyone who is available.
pub fn advise(generation: Generation, candidates: [Custodian]) -> Advice {
  // All is well only if a quorum can come, and nobody could have seen one.
  claim if result is :all_is_well {
    generation.pieces.count(
      piece => piece.whereabouts is :held and candidates.any(it => it.id == piece.holder.id)
    ) >= generation.threshold
      and every party: Party { generation.reach(party) < generation.threshold }
  }

  claim if result is :all_is_well { not risk.could_be_used(generation) }

  // Nothing less than a reissue will do once a quorum may be known, or is no longer held.
  claim result is :reissue(_) or every party: Party {
    generation.pieces.count(
      piece => piece.known_to.has(party) or piece.is_leaked or piece.whereabouts is :lost
    ) < generation.threshold
  }

  claim result is :reissue(_)
    or generation.pieces.count(piece => piece.whereabouts is :held) >= generation.threshold

  // There are no false alarms.
  claim (result is :all_is_well)
    == (risk.reissue_reasons(generation).is_empty() and is_sound(generation, ids_of(candidates)))

  // A reissue has a reason that no handover could mend, or else no single one would do, even
  // without the plans.
  claim if result is :reissue(given) {
    if risk.reissue_reasons(generation).is_empty() {
      given == [:no_safe_replacement] and none_would_mend_without_plans(generation, candidates)
    } else {
      given == risk.reissue_reasons(generation)
    }
  }

  reasons = risk.reissue_reasons(generation)
  if not reasons.is_empty() { return :reissue(reasons) }
  available = ids_of(candidates)
  if is_sound(generation, available) { return :all_is_well }
  repairs = find_with_plans_kept(generation, candidates, max_search_work)
    else find_with_plans_canceled(generation, candidates)
    else return :reissue([:no_safe_replacement])
  repaired = repairs.applied_to(generation) else panic("the searches only take safe steps")
  if not is_sound(repaired, available) { panic("the searches leave nothing wrong") }
  :repair(repairs)
}

// Whether `advise` would say so.
pub fn is_all_well(generation: Generation, available: Set<PersonId>) -> Bool {
  risk.reissue_reasons(generation).is_empty() and is_sound(generation, available)
}

// The pieces that `advise` would take from holders who are available.
pub fn crowding_pieces(generation: Generation, candidates: [Custodian]) -> List<Size> {
  // There are none unless someone could have a quorum, so the search can usually be skipped.
  if not risk.is_exposed(generation) { return [] }
  :repair(repairs) = advise(generation, candidates) else return []
  available = ids_of(candidates)
  repairs.replacements.map(it => it.at).filter(at => generation.pieces[at].is_available(available))
}
