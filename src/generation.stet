// One generation of a key's pieces. Pieces are only ever counted here, within their generation.
import json { Json }
import server/store
import ./parties { Custodian, Jobs, Merge, Name, OrganizationId, Party, PersonId }
import ./piece { Contradiction, Fact, Handover, LateOpening, Piece, SealCheck, Sealing }

pub const max_pieces = 50

// How many pieces it takes to use the key. With 1, every custodian could act alone.
pub type Threshold = Int where 2 <= it <= max_pieces

// Who gets a new piece, and in which envelope.
pub data Allotment is Json { holder: Custodian, envelope: Text? }

pub data WouldActAlone { party: Party }

pub type Generation { pub readonly threshold: Threshold, pub readonly pieces: List<Piece> }
  claim @threshold <= @pieces.size
  claim every method { @remembers(old self) }

pub Generation is store.Row

// Whether this keeps all that an earlier state of the generation said about each piece.
pub fn Generation.remembers(self, earlier: Generation) -> Bool {
  @threshold == earlier.threshold
    and @pieces.size == earlier.pieces.size
    and every at, piece in @pieces { piece.remembers(earlier.pieces[at]) }
}

fn share(allotments: [Allotment], party: Party) -> Int {
  allotments.count(it => it.holder.includes(party))
}

pub fn Generation.new(threshold: Threshold, allotments: [Allotment]) -> Generation {
  require threshold <= allotments.size
  claim succeeds == every party: Party { share(allotments, party) < threshold }

  claim if succeeds {
    every party: Party { result.reach(party) < threshold }
  }

  claim if succeeds {
    result.threshold == threshold and result.pieces.size == allotments.size
  }

  claim if succeeds {
    every at, piece in result.pieces {
      piece.planned_for is none and not piece.is_at_large() and every party: Party {
        piece.reaches(party) == allotments[at].holder.includes(party)
      }
    }
  }

  for done, allotment in allotments {
    invariant every party: Party {
      if allotments[..done].any(it => it.holder.includes(party)) {
        share(allotments, party) < threshold
      }
    }

    parties = allotment.holder.parties()
    if parties.first_where(party => share(allotments, party) >= threshold) is some(party) {
      fail WouldActAlone { party }
    }
  }

  Generation { threshold, pieces: allotments.map(it => Piece(it.holder, it.envelope)) }
}

// How many pieces the party knows or could have opened.
pub fn Generation.reach(self, party: Party) -> Int { @pieces.count(piece => piece.reaches(party)) }

// Whether every piece but the one at `at` is as it was.
pub spec fn Generation.differs_only_at(self, earlier: Generation, at: Int) -> Bool {
  @pieces.size == earlier.pieces.size
    and every i, piece in @pieces { i == at or identical(piece, earlier.pieces[i]) }
}

pub fn Generation.record(edit self, at: Size, fact: Fact) {
  require at < @pieces.size
  claim succeeds == (old @pieces)[at].admits(fact)
  claim if fails { identical(self, old self) }
  claim if succeeds { @pieces[at].results_from((old @pieces)[at], fact) }
  claim @differs_only_at(old self, at)

  @pieces[at].record(fact)
}

pub fn Generation.record_opening(
  edit self,
  at: Size,
  named: PersonId?,
  check: SealCheck,
  merged: Set<OrganizationId>,
) {
  require at < @pieces.size
  claim succeeds == (old @pieces)[at].admits_opening(named, check, merged)
  claim if fails { identical(self, old self) }
  claim if succeeds { @pieces[at].results_from((old @pieces)[at], :opened(check)) }
  claim @differs_only_at(old self, at)

  @pieces[at].record_opening(named, check, merged)
}

// The party's reach once every planned handover to it is done. Handovers away from it aren't taken
// off, since they may never happen.
pub fn Generation.planned_reach(self, party: Party) -> Int {
  @pieces.count(piece => piece.will_reach(party))
}

// Whether the person and each of their employers would lack a quorum, with every plan carried out.
pub fn Generation.keeps_short(self, person: Custodian) -> Bool {
  person.parties().all(party => @planned_reach(party) < @threshold)
}

// Whether the party would have a quorum with the piece at `at`, and those others that it has seen,
// could open or is due to be given.
spec fn Generation.completes_quorum(self, at: Size, party: Party) -> Bool {
  others = @pieces[..at] + @pieces[at + 1..]
  others.count(piece => piece.will_reach(party)) + 1 >= @threshold
}

pub spec fn Generation.allows_handover(self, at: Size, to: Custodian) -> Bool {
  @pieces[at].whereabouts is :held
    and @pieces[at].holder.id != to.id
    and every party: Party { not (to.includes(party) and @completes_quorum(at, party)) }
}

// Returns the recipient or an employer of theirs, if this handover would leave it with a quorum.
pub fn Generation.party_at_quorum(self, at: Size, to: Custodian) -> Party? {
  require at < @pieces.size

  to.parties().first_where(party => {
    @planned_reach(party) + Int(not @pieces[at].will_reach(party)) >= @threshold
  })
}

fn Generation.check_handover(self, at: Size, to: Custodian) {
  require at < @pieces.size
  claim succeeds == @allows_handover(at, to)

  if @pieces[at].obstacle(to) is some(reason) { fail reason }
  if @party_at_quorum(at, to) is some(party) { fail WouldActAlone { party } }
}

// This replaces any handover that was planned for the piece.
pub fn Generation.plan_handover(edit self, at: Size, to: Custodian) {
  require at < @pieces.size
  claim succeeds == (old self).allows_handover(at, to)
  claim if succeeds { @pieces[at].planned_for == to } else { identical(self, old self) }
  claim if succeeds { @keeps_short(to) }
  claim @differs_only_at(old self, at)

  // Nobody who was short of a quorum has one, even if every plan is carried out.
  claim every party: Party {
    @planned_reach(party) < @threshold or (old self).planned_reach(party) >= @threshold
  }

  // None of the recipient's employers could put a quorum together from what it has seen, what its
  // people hold and what they're due to be given.
  claim if succeeds {
    every employer in to.employers {
      @pieces.count(piece => {
        piece.known_to.has(:organization(employer))
          or (piece.whereabouts is :held and piece.holder.employers.has(employer))
          or (piece.planned_for is some(next) and next.employers.has(employer))
      }) < @threshold
    }
  }

  @check_handover(at, to)
  @pieces[at].set_plan(to)
}

pub spec fn Generation.differs_only_in_plans(self, earlier: Generation) -> Bool {
  @threshold == earlier.threshold
    and @pieces.size == earlier.pieces.size
    and every at, piece in @pieces { piece.differs_only_in_plan(earlier.pieces[at]) }
}

pub spec fn Generation.only_drops_plans(self, earlier: Generation) -> Bool {
  @differs_only_in_plans(earlier) and every at, piece in @pieces {
    piece.planned_for is none or piece.planned_for == earlier.pieces[at].planned_for
  }
}

// A lost piece counts, since its envelope may turn up.
pub fn Generation.uses_any_envelope(self, serials: Set<Text>) -> Bool {
  @pieces.any(
    piece => piece.whereabouts is not :destroyed and piece.envelope is some(it) and serials.has(it)
  )
}

pub fn Generation.has_plans(self) -> Bool { @pieces.any(piece => piece.planned_for is not none) }

pub fn Generation.cancel_handover(edit self, at: Size) {
  require at < @pieces.size

  @pieces[at].set_plan(none)
}

// Carries out a handover. It's checked again, since much may have changed since it was planned.
pub fn Generation.hand_over(edit self, at: Size, to: Custodian, seal_intact: Bool) {
  require at < @pieces.size
  claim succeeds
    == ((old self).allows_handover(at, to)
      and (seal_intact or (old @pieces)[at].admits_broken_seal()))
  claim if succeeds { @pieces[at].holder == to } else { identical(self, old self) }
  claim if succeeds { @keeps_short(to) }
  claim if succeeds {
    @pieces[at].results_from((old @pieces)[at], :handed_over(Handover { to, seal_intact }))
  }

  claim @differs_only_at(old self, at)

  // Nobody who was short of a quorum has one.
  claim every party: Party {
    @reach(party) < @threshold or (old self).reach(party) >= @threshold
  }

  // None of the recipient's employers has seen or holds a quorum.
  claim if succeeds {
    every employer in to.employers {
      @pieces.count(piece => {
        piece.known_to.has(:organization(employer))
          or (piece.whereabouts is :held and piece.holder.employers.has(employer))
      }) < @threshold
    }
  }

  @check_handover(at, to)
  @pieces[at].record(:handed_over(Handover { to, seal_intact }))
}

pub fn Generation.is_up_to_date(self, person: Custodian) -> Bool {
  @pieces.all(piece => piece.is_up_to_date(person))
}

// Whether this clears nobody who counted in an earlier state of the generation, and has the same
// holders and plans.
pub spec fn Generation.only_adds_to(self, earlier: Generation) -> Bool {
  @pieces.size == earlier.pieces.size and every at, piece in @pieces {
    previous = earlier.pieces[at]
    piece.keeps_suspects(previous)
      and piece.holder.id == previous.holder.id
      and piece.planned_for?.id == previous.planned_for?.id
  }
}

pub fn Generation.update_employers(edit self, person: Custodian) {
  claim @is_up_to_date(person) and @only_adds_to(old self)

  for edit piece in @pieces { piece.update_employers(person) }
}

pub fn Generation.reflects(self, merge: Merge) -> Bool {
  @pieces.all(piece => piece.reflects(merge))
}

pub fn Generation.merge_organizations(edit self, merge: Merge) {
  claim @reflects(merge) and @only_adds_to(old self)

  for edit piece in @pieces { piece.merge_organizations(merge) }
}

// A piece that was used at a ceremony. It stays open unless it was put in a new envelope. `holder`
// is who opened it, if the minutes say.
pub data Use { at: Size, holder: PersonId?, seal_intact: Bool, new_envelope: Name? }

pub data NoQuorum {}

spec fn Use.is_late(self, piece: Piece) -> Bool {
  @holder is some(id) and (id != piece.holder.id or piece.whereabouts is :destroyed)
}

// Whether minutes may have the piece at all. One that's been destroyed since needs a `holder`.
spec fn Use.can_have(self, piece: Piece) -> Bool {
  piece.whereabouts is :held or (piece.whereabouts is :destroyed and @holder is not none)
}

// Whether something else has to be recorded of the piece first.
spec fn Use.has_to_wait(self, piece: Piece, merged: Set<OrganizationId>) -> Bool {
  if @is_late(piece) { return false }
  if @seal_intact { piece.has_former_employer(merged) } else { not piece.admits_broken_seal() }
}

spec fn keeps_organizations(piece: Piece, earlier: Piece, merged: Set<OrganizationId>) -> Bool {
  every id: Text {
    piece.reaches(:organization(id)) or not earlier.reaches(:organization(id)) or merged.has(id)
  }
}

// Whether the opening counts against whoever made it, and a broken seal has leaked the piece.
spec fn counts_use(piece: Piece, use: Use, jobs: Jobs) -> Bool {
  id = use.holder else piece.holder.id
  is_known = if id == piece.holder.id {
    piece.holder.is_within(piece.known_to)
  } else {
    jobs.get(id) is some(employers) and Custodian { id, employers }.is_within(piece.known_to)
  }

  is_known and (use.seal_intact or piece.is_leaked)
}

spec fn reflects_use(piece: Piece, earlier: Piece, at: Int, used: [Use]) -> Bool {
  if used.all(it => it.at != at) { return identical(piece, earlier) }
  piece.holder == earlier.holder
    and piece.whereabouts == earlier.whereabouts
    and piece.former_holders == earlier.former_holders
    and piece.planned_for == earlier.planned_for
    and (piece.had_access == earlier.had_access
      or used.any(it => it.at == at and not it.is_late(earlier)))
}

// Records that these pieces were opened together, to use the key. If it fails, some may have been
// opened, so discard the generation. `jobs` has every former holder, and `merged` the organizations
// that have been merged away.
pub fn Generation.hold_ceremony(edit self, used: [Use], jobs: Jobs, merged: Set<OrganizationId>) {
  require used.all(it => it.at < @pieces.size)
  require every done, it in used { used[..done].all(earlier => earlier.at != it.at) }
  claim succeeds
    == (used.size >= @threshold and every it in used {
      piece = (old @pieces)[it.at]
      it.can_have(piece) and piece.admits_opener(it.holder) and not it.has_to_wait(piece, merged)
    })

  claim if succeeds {
    used.size >= @threshold and every it in used { counts_use(@pieces[it.at], it, jobs) }
  }

  // No piece changes hands or comes back, a former holder's opening clears nobody, and the pieces
  // that stayed away are left alone.
  claim if succeeds {
    every at, piece in old @pieces { reflects_use(@pieces[at], piece, at, used) }
  }

  claim if succeeds {
    every at, piece in old @pieces { keeps_organizations(@pieces[at], piece, merged) }
  }

  if used.size < @threshold { fail NoQuorum {} }
  for done, it in used {
    invariant every earlier in used[..done] { earlier.can_have(@pieces[earlier.at]) }

    reason = @pieces[it.at].absence() else continue
    if reason is :piece_lost or it.holder is none { fail reason }
  }

  // Every opener is checked first, since that refusal comes before any of `record_use`'s.
  for done, it in used {
    invariant every earlier in used[..done] { @pieces[earlier.at].admits_opener(earlier.holder) }

    @pieces[it.at].check_opener(it.holder)
  }

  for done, it in used {
    invariant @remembers(old self)
    invariant every at, piece in old @pieces { reflects_use(@pieces[at], piece, at, used[..done]) }

    invariant every earlier in used[..done] { counts_use(@pieces[earlier.at], earlier, jobs) }

    prove identical(@pieces[it.at], (old @pieces)[it.at])
    record_use(edit @pieces[it.at], it, jobs, merged)
  }
}

fn record_use(edit piece: Piece, use: Use, jobs: Jobs, merged: Set<OrganizationId>) {
  proved require use.can_have(piece) and piece.admits_opener(use.holder)
  claim fails == use.has_to_wait(old piece, merged)
  claim keeps_organizations(piece, old piece, merged)
  claim piece.remembers(old piece) and piece.whereabouts == old piece.whereabouts
  claim piece.holder == old piece.holder
    and piece.former_holders == old piece.former_holders
    and piece.planned_for == old piece.planned_for
  claim if succeeds { counts_use(piece, use, jobs) }
  claim if use.is_late(piece) { piece.had_access == old piece.had_access }

  by = use.holder else piece.holder.id
  if by == piece.holder.id and piece.whereabouts is :held {
    piece.record_opening(use.holder, SealCheck { seal_intact: use.seal_intact }, merged)
    if use.new_envelope is some(envelope) { piece.record(:sealed(Sealing { envelope })) }
  } else {
    late = LateOpening { by, seal_intact: use.seal_intact, new_envelope: use.new_envelope }
    piece.record_late_opening(late, jobs)
  }
}
