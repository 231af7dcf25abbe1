// The steps that the advice may recommend, and how they're tried on a copy of the generation.
import json { Json }
import ../generation { Generation }
import ../parties { Custodian }
import ../piece { SealCheck }
import ../risk

// The plans to cancel, then the seals to inspect, and then the handovers to make in order. They
// assume intact seals.
pub data Repairs {
  cancellations: List<Size> = [],
  inspections: List<Size> = [],
  replacements: List<Replacement> = [],
}

pub data Replacement { at: Size, to: Custodian, reason: ReplacementReason }

pub type ReplacementReason = too_many_pieces | holder_unavailable
pub ReplacementReason is Json

// Takes the steps as a recorder would. Returns none if a cancellation or a handover is refused, or
// if a recipient's side could have a quorum with its planned, lost and leaked pieces.
pub fn Repairs.applied_to(self, generation: Generation) -> Generation? {
  var trial = copy generation
  for at in @cancellations {
    if trial.pieces[at].planned_for is none { return none }
    trial.cancel_handover(at)
  }

  for at in @inspections { inspect(edit trial, at) }
  for it in @replacements {
    trial.plan_handover(it.at, it.to) catch _ { return none }
    if not risk.exposed_by_plans(trial, it.to).is_empty() { return none }
    trial.hand_over(it.at, it.to, true) catch _ { return none }
  }

  trial
}

// Supposes that the seal of a piece in hand is found intact. `trial` is a copy of the generation.
pub fn inspect(edit trial: Generation, at: Size) {
  trial.record(at, :inspected(SealCheck { seal_intact: true })) catch _ { panic("it's held") }
}

// Supposes that the piece is handed, with its seal intact, to whoever `best_recipient` chose.
pub fn hand_over(edit trial: Generation, at: Size, to: Custodian) {
  trial.hand_over(at, to, true) catch _ { panic("best_recipient is stricter than a handover") }
}
