// Recording that a piece was opened. Today's holder's opening goes through `record_opening`, and a
// former holder's, which only minutes can report, through `record_late_opening`.
part of piece

// Whether a report that names this person, or nobody, says who opened the piece.
pub spec fn Piece.admits_opener(self, named: PersonId?) -> Bool {
  if named is some(id) {
    id == @holder.id or @former_holders.has(id)
  } else {
    @former_holders.is_empty()
  }
}

// Fails unless the report names someone who has held the piece. It may be entered after a later
// handover, so it can only name nobody if there's never been one.
pub fn Piece.check_opener(self, named: PersonId?) {
  claim succeeds == @admits_opener(named)

  if named is none and not @former_holders.is_empty() { fail Contradiction.holder_needed }
  if named is some(id) and id != @holder.id and not @former_holders.has(id) {
    fail Contradiction.not_holder
  }
}

pub data FormerEmployer { holder: PersonId, employer: OrganizationId }

// Whether an intact seal would clear an organization that isn't among those `merged` away.
pub spec fn Piece.has_former_employer(self, merged: Set<OrganizationId>) -> Bool {
  any id: Text {
    @had_access.has(:organization(id))
      and not @holder.employers.has(id)
      and not @known_to.has(:organization(id))
      and not merged.has(id)
  }
}

// An opening doesn't say when it was made. So an employer that the holder has left may have seen
// the piece, or may be cleared by its intact seal, and the recorder has to say which first.
fn Piece.check_no_former_employer(self, merged: Set<OrganizationId>) {
  claim fails == @has_former_employer(merged)

  for party in @had_access {
    :organization(id) = party else continue
    if not (@holder.includes(party) or @known_to.has(party) or merged.has(id)) {
      fail FormerEmployer { holder: @holder.id, employer: id }
    }
  }
}

// Whether today's holder, who is `named`, may be recorded as having opened the piece.
pub spec fn Piece.admits_opening(
  self,
  named: PersonId?,
  check: SealCheck,
  merged: Set<OrganizationId>,
) -> Bool {
  @admits(:opened(check))
    and (named == @holder.id or (named is none and @former_holders.is_empty()))
    and not (check.seal_intact and @has_former_employer(merged))
}

// Records that today's holder opened the piece, whether a fact or minutes say so. That's a check of
// today's seal, so it can't name a former holder. The refusals are in the order that they're given.
pub fn Piece.record_opening(
  edit self,
  named: PersonId?,
  check: SealCheck,
  merged: Set<OrganizationId>,
) {
  claim succeeds == (old self).admits_opening(named, check, merged)
  claim if succeeds { @results_from(old self, :opened(check)) } else { identical(self, old self) }

  if @whereabouts is :destroyed { fail Contradiction.piece_destroyed }
  @check_opener(named)
  if named is some(id) and id != @holder.id { fail Contradiction.not_holder }
  if check.seal_intact { @check_no_former_employer(merged) }
  @record(:opened(check))
}

// A former holder opened the piece at a ceremony, before they handed it on or destroyed it.
pub data LateOpening { by: PersonId, seal_intact: Bool, new_envelope: Text? }

spec fn stands_for(jobs: Jobs, id: PersonId, party: Party) -> Bool {
  match party {
    :person(other) => other == id
    :organization(employer) => jobs.get(id) is some(employers) and employers.has(employer)
  }
}

// The people, and everyone that they work for.
fn with_employers(people: [PersonId], jobs: Jobs) -> Set<Party> {
  claim every id in people { jobs.has(id) }
  claim every party: Party {
    result.has(party) == people.any(id => stands_for(jobs, id, party))
  }

  var parties = Set<Party>()
  for done, id in people {
    invariant every party: Party {
      parties.has(party) == people[..done].any(it => stands_for(jobs, it, party))
    }

    parties.extend(Custodian { id, employers: jobs[id] }.parties())
  }

  parties
}

// Whether the late opening shows this piece to the party.
spec fn Piece.is_revealed_late(self, opening: LateOpening, jobs: Jobs, party: Party) -> Bool {
  if opening.new_envelope is not none {
    return if opening.by == @holder.id {
      @holder.includes(party)
    } else {
      stands_for(jobs, opening.by, party)
    }
  }

  @had_access.has(party)
    or @holder.includes(party)
    or (@former_holders.find(opening.by) is some(first)
      and @former_holders[first..].any(id => stands_for(jobs, id, party)))
}

// Nobody has looked at today's seal, so this clears nobody. `jobs` has every former holder.
pub fn Piece.record_late_opening(edit self, opening: LateOpening, jobs: Jobs) {
  proved require @whereabouts is not :lost and @admits_opener(opening.by)
  proved require opening.by != @holder.id or @whereabouts is :destroyed
  claim identical(self, Piece {
    ..old self,
    envelope: @envelope,
    known_to: @known_to,
    is_leaked: @is_leaked,
  })

  claim @is_leaked == (old @is_leaked or not opening.seal_intact)
  claim @envelope == if old @envelope is none { none } else { opening.new_envelope }
  claim every party: Party {
    @known_to.has(party)
      == ((old @known_to).has(party) or (old self).is_revealed_late(opening, jobs, party))
  }

  claim if opening.by == @holder.id {
    @holder.is_within(@known_to)
  } else {
    jobs.get(opening.by) is some(employers)
      and Custodian { id: opening.by, employers }.is_within(@known_to)
  }

  if not opening.seal_intact { @is_leaked = true }
  if opening.new_envelope is some(serial) {
    if opening.by == @holder.id {
      @known_to.extend(@holder.parties())
    } else {
      @known_to.add_all(with_employers([opening.by], jobs))
    }

    if @envelope is not none { @envelope = serial }
  } else {
    // It has been open ever since.
    if @former_holders.find(opening.by) is some(first) {
      @known_to.add_all(with_employers(@former_holders[first..], jobs))
    }

    @known_to.add_all(@had_access)
    @known_to.extend(@holder.parties())  // A destroyed piece's last holder has no access.
    @envelope = none
  }
}
