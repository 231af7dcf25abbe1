// Works out a stored row from what the history says was done to it, so that the two can be
// compared.
import ./generation { Generation, Threshold, Use }
import ./history { Event, HandoverRecord, MergeRecord, Minutes }
import ./parties { Merge, Name }
import ./state { Ceremony, State }

// The events couldn't have happened to that row.
data Impossible {}

// Returns none if the events couldn't have happened, starting from `start`. `state` only says where
// people work, and which organizations are merged.
pub fn generation(take start: Generation?, events: [Event], state: State) -> Generation? {
  var replayed = start
  for event in events {
    if event is :generation_issued(issue) {
      if replayed is not none or issue.threshold > issue.pieces.size { return none }
      threshold = try Threshold.of(issue.threshold)
      replayed = Generation(threshold, issue.pieces) catch _ { return none }
    } else {
      edit current = replayed else return none
      apply(edit current, event, state) catch _ { return none }
    }
  }

  replayed
}

fn apply(edit current: Generation, event: Event, state: State) {
  match event {
    :fact_recorded(it) => current.record(position(current, it.piece), it.fact)
    :handover_planned(it) => current.plan_handover(position(current, it.piece), it.to)
    :handover_canceled(it) => current.cancel_handover(planned_position(current, it))
    :handover_completed(it) => {
      seal_intact = it.seal_intact else fail Impossible {}
      current.hand_over(planned_position(current, it), it.to, seal_intact)
    }
    :employers_changed(it) => current.update_employers(it.person)
    :organization_merged(MergeRecord { duplicate, into, .. }) => {
      if duplicate == into or state.merged_into(duplicate) != into { fail Impossible {} }
      current.merge_organizations(Merge { duplicate, into })
    }
    :ceremony_held(it) => current.hold_ceremony(
      uses(current, it.minutes),
      state.jobs_of_former_holders(current),
      state.merged_ids(),
    )
    :generation_issued(_)
      | :person_recorded(_)
      | :ceremony_planned(_)
      | :key_closed(_) => fail Impossible {}
  }
}

fn position(current: Generation, piece: Int) -> Size {
  if not 1 <= piece <= current.pieces.size { fail Impossible {} }
  piece - 1
}

fn planned_position(current: Generation, handover: HandoverRecord) -> Size {
  at = position(current, handover.piece)
  if current.pieces[at].planned_for != handover.to { fail Impossible {} }
  at
}

fn uses(current: Generation, minutes: Minutes) -> List<Use> {
  if Set.of(minutes.pieces.map(it => it.piece)).size < minutes.pieces.size { fail Impossible {} }
  minutes.pieces.map(it => {
    at = position(current, it.piece)
    new_envelope = it.new_envelope.map(serial => Name.of(serial) else fail Impossible {})
    Use { at, holder: it.holder, seal_intact: it.seal_intact, new_envelope }
  })
}

// Returns none if the events couldn't have happened, starting from `start`.
pub fn ceremony(take start: Ceremony?, events: [Event]) -> Ceremony? {
  var replayed = start
  for event in events {
    if replayed?.minutes is not none { return none }
    replayed = match event {
      :ceremony_planned(plan) => Ceremony {
        purpose: try Name.of(plan.purpose),
        date: plan.date,
        absent: Set.of(plan.absent),
      }
      :ceremony_held(held) => Ceremony { ..try replayed, minutes: held.minutes }
      else => return none
    }
  }

  replayed
}
