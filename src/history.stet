// The entries of the history, which says what was recorded about each person and each key.
import json { Json }
import time { Date }
import server/http
import ./generation { Allotment }
import ./parties { Custodian, OrganizationId, Person, PersonId }
import ./piece { Fact }

pub type Note = Text where it.char_count() <= 2_000, "can't have more than 2,000 characters"

pub type Event =
  | person_recorded(Person)
  | generation_issued(Issue)
  | fact_recorded(FactRecord)
  | handover_planned(HandoverRecord)
  | handover_canceled(HandoverRecord)
  | handover_completed(HandoverRecord)
  | employers_changed(EmployerChange)
  | ceremony_planned(CeremonyPlan)
  | ceremony_held(CeremonyRecord)
  | key_closed(Closing)
  | organization_merged(MergeRecord)

pub Event is Json { tag = :member("type") }

pub data Issue { generation: Int, threshold: Int, pieces: List<Allotment> }
pub data FactRecord { generation: Int, piece: Int, fact: Fact, note: Note? }

pub data HandoverRecord {
  generation: Int,
  piece: Int,
  to: Custodian,
  seal_intact: Bool? = none,
  note: Note? = none,
}

pub data EmployerChange { generation: Int, person: Custodian }
pub data MergeRecord { generation: Int, duplicate: OrganizationId, into: OrganizationId }
pub data CeremonyPlan { ceremony: Text, purpose: Text, date: Date, absent: List<PersonId> }
pub data CeremonyRecord { ceremony: Text, minutes: Minutes }
pub data Closing { note: Note? }

// Which pieces were used at a ceremony, and who opened them.
pub data Minutes { generation: Int, pieces: List<UsedPiece>, note: Note? }
pub data UsedPiece { piece: Int, holder: PersonId, seal_intact: Bool, new_envelope: Text? }

// The number of the generation that the event changes.
pub fn Event.generation(self) -> Int? {
  match self {
    :generation_issued(it) => it.generation
    :fact_recorded(it) => it.generation
    :handover_planned(it) | :handover_canceled(it) | :handover_completed(it) => it.generation
    :employers_changed(it) => it.generation
    :organization_merged(it) => it.generation
    :ceremony_held(it) => it.minutes.generation
    :person_recorded(_) | :ceremony_planned(_) | :key_closed(_) => none
  }
}

// The id of the ceremony that the event changes.
pub fn Event.ceremony(self) -> Text? {
  match self {
    :ceremony_planned(it) => it.ceremony
    :ceremony_held(it) => it.ceremony
    else => none
  }
}

// Whether the event says that someone looked at the seal of this piece, which `holder` has today.
// Minutes that name a former holder are about an earlier seal.
pub fn Event.checks_seal(self, generation: Int, piece: Int, holder: PersonId) -> Bool {
  match self {
    :fact_recorded(it) =>
      it.generation == generation and it.piece == piece and it.fact.seal_intact() is not none
    :handover_completed(it) =>
      it.generation == generation and it.piece == piece and it.seal_intact is not none
    :ceremony_held(CeremonyRecord { minutes, .. }) => minutes.generation == generation
      and minutes.pieces.any(it => it.piece == piece and it.holder == holder)
    else => false
  }
}

// An opening may be entered long after it was made, and so after a change of jobs.
pub fn Event.is_opening(self) -> Bool {
  self is :ceremony_held(_) or (self is :fact_recorded(it) and it.fact is :opened(_))
}

// Whether the event says that this piece has changed hands without a plan.
pub fn Event.is_unplanned_handover(self, generation: Int, piece: Int) -> Bool {
  self is :fact_recorded(it)
    and it.generation == generation
    and it.piece == piece
    and it.fact is :handed_over(_)
}

// `at` is when it was recorded, and `recorded_by` is the id of an account.
pub data Entry is Json { at: Moment, recorded_by: Text, event: Event }

type PageSize = Int where 1 <= it <= 200

// `from` is the previous page's `next`.
pub data Wanted is http.Query { from: Text = "", limit: PageSize = 100 }

pub data Page { entries: List<Entry>, next: Text? }
pub Page is Json { writes_null = true }
