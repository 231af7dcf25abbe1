// One piece of a key: where it is, who has held it, and who could have seen it.
part opening

import json { Json }
import server/store
import ./parties { Custodian, Jobs, Merge, Name, OrganizationId, Party, PersonId }

pub type Whereabouts = held | lost | destroyed
pub Whereabouts is Json

// Something that has happened to a piece. A fact is recorded however much it gives away.
pub type Fact =
  | sealed(Sealing)
  | inspected(SealCheck)
  | opened(SealCheck)
  | handed_over(Handover)
  | destroyed(SealCheck)
  | lost
  | seen(Sighting)

pub Fact is Json { tag = :member("type") }

pub data Sealing { envelope: Name }
pub data SealCheck { seal_intact: Bool }
pub data Handover { to: Custodian, seal_intact: Bool }
pub data Sighting { by: List<Party> }

// Whether the seal was found intact, or none if the fact doesn't include a look at it.
pub fn Fact.seal_intact(self) -> Bool? {
  match self {
    :inspected(check) | :opened(check) | :destroyed(check) => check.seal_intact
    :handed_over(handover) => handover.seal_intact
    :sealed(_) | :lost | :seen(_) => none
  }
}

// Why a fact can't be true of a piece.
pub type Contradiction =
  | piece_destroyed
  | piece_lost
  | already_sealed
  | already_holder
  | holder_needed
  | not_holder
  | not_sealed

pub type Piece {
  pub readonly holder: Custodian,               // If it's lost or destroyed, the last holder.
  pub readonly former_holders: List<PersonId>,  // in order
  pub readonly whereabouts: Whereabouts,
  pub readonly envelope: Text?,  // The envelope's serial number, or none if it's open.
  pub readonly known_to: Set<Party>,
  pub readonly had_access: Set<Party>,          // Who could have opened it since the last check.
  pub readonly is_leaked: Bool,                 // Someone may have seen it, and nobody knows who.
  pub readonly planned_for: Custodian? = none,  // The recipient of a planned handover.
}
  claim @whereabouts is :destroyed or @holder.is_within(@had_access)
  claim @envelope is not none or @holder.is_within(@known_to)
  claim @whereabouts is not :destroyed or @had_access.is_empty()
  claim @envelope is not none or @known_to.has_all(@had_access)
  claim @envelope is not none or @whereabouts is not :lost or @is_leaked
  claim if @planned_for is some(to) { @whereabouts is :held and to.id != @holder.id }
  claim every method { @remembers(old self) }

pub Piece is store.Row

// Whether this keeps all that an earlier state of the piece said about who has held, seen or
// destroyed it.
pub fn Piece.remembers(self, earlier: Piece) -> Bool {
  count = earlier.former_holders.size
  keeps_holders = @former_holders.size >= count
    and @former_holders[..count] == earlier.former_holders
    and (@former_holders.get(count) else @holder.id) == earlier.holder.id
  stays_destroyed = earlier.whereabouts is not :destroyed
    or (@whereabouts is :destroyed and @former_holders.size == count)
  keeps_holders
    and stays_destroyed
    and @known_to.has_all(earlier.known_to)
    and (@is_leaked or not earlier.is_leaked)
}

// Whether everyone who could have opened the earlier piece, or come upon it, still counts.
pub fn Piece.keeps_suspects(self, earlier: Piece) -> Bool {
  @had_access.has_all(earlier.had_access)
    and (@whereabouts is :lost or earlier.whereabouts is not :lost)
}

// A piece that's issued without an envelope is known to its holder from the start.
pub fn Piece.new(holder: Custodian, envelope: Text?) -> Piece {
  claim result.holder == holder and result.whereabouts is :held
  claim every party: Party { result.reaches(party) == holder.includes(party) }

  had_access = Set.of(holder.parties())
  Piece {
    holder,
    former_holders: [],
    whereabouts: :held,
    envelope,
    known_to: if envelope is none { had_access } else { Set() },
    had_access,
    is_leaked: false,
  }
}

// Whether the party knows this piece, or could have opened it without that being noticed yet.
pub fn Piece.reaches(self, party: Party) -> Bool {
  // The rules and their claims both call this, so only these claims would notice a mistake in it.
  claim if @known_to.has(party) { result }
  claim if @whereabouts is not :destroyed {
    match party {
      :person(id) => result or id != @holder.id
      :organization(id) => result or not @holder.employers.has(id)
    }
  }

  @known_to.has(party) or @had_access.has(party)
}

// The same, once its planned handover has brought it to its recipient too.
pub fn Piece.will_reach(self, party: Party) -> Bool {
  @reaches(party) or (@planned_for is some(to) and to.includes(party))
}

// Whether it could be brought to a ceremony, given the people who can come.
pub fn Piece.is_available(self, people: Set<PersonId>) -> Bool {
  @whereabouts is :held and people.has(@holder.id)
}

// Whether anyone at all might have this piece.
pub fn Piece.is_at_large(self) -> Bool { @is_leaked or @whereabouts is :lost }

fn Piece.contradiction(self, fact: Fact) -> Contradiction? {
  match fact {
    :seen(_) => none  // A sighting may come to light long afterward.
    _ if @whereabouts is :destroyed => :piece_destroyed
    :sealed(_) | :lost if @whereabouts is :lost => :piece_lost
    :sealed(_) if @envelope is not none => :already_sealed
    :handed_over(handover) if handover.to.id == @holder.id => :already_holder

    // Either a resealing is missing from the record, or there was no seal to break.
    _ if fact.seal_intact() == false and @envelope is none and not @is_leaked => :not_sealed
    else => none
  }
}

// Why this piece isn't in anyone's hands.
pub fn Piece.absence(self) -> Contradiction? {
  match @whereabouts {
    :destroyed => :piece_destroyed
    :lost => :piece_lost
    :held => none
  }
}

// Why a handover of this piece can't be planned or completed, whatever the other pieces are.
pub fn Piece.obstacle(self, to: Custodian) -> Contradiction? {
  if @absence() is some(reason) { return reason }
  if to.id == @holder.id { :already_holder } else { none }
}

pub spec fn Piece.differs_only_in_plan(self, earlier: Piece) -> Bool {
  identical(self, Piece { ..earlier, planned_for: @planned_for })
}

pub fn Piece.set_plan(edit self, to: Custodian?) {
  proved require if to is some(next) { @obstacle(next) is none }

  @planned_for = to
}

// Whether there's a seal on record to be broken, or else a broken one would be no news.
pub spec fn Piece.admits_broken_seal(self) -> Bool { @envelope is not none or @is_leaked }

// Whether the fact could be true of this piece.
pub spec fn Piece.admits(self, fact: Fact) -> Bool {
  (fact.seal_intact() != false or @admits_broken_seal()) and match fact {
    :seen(_) => true
    :lost => @whereabouts is :held
    :sealed(_) => @whereabouts is :held and @envelope is none
    :handed_over(handover) => @whereabouts is not :destroyed and handover.to.id != @holder.id
    :inspected(_) | :opened(_) | :destroyed(_) => @whereabouts is not :destroyed
  }
}

// Whether the fact shows this piece to the party.
spec fn Piece.is_revealed(self, fact: Fact, party: Party) -> Bool {
  is_tampered = fact.seal_intact() == false
  (is_tampered and @had_access.has(party)) or match fact {
    :opened(_) => @holder.includes(party)
    :handed_over(handover) => (@envelope is none or is_tampered) and handover.to.includes(party)
    :seen(sighting) => sighting.by.has(party)
    else => false
  }
}

// Whether this is the earlier piece with just what the fact exposes added, and just what it clears
// taken away.
pub spec fn Piece.results_from(self, earlier: Piece, fact: Fact) -> Bool {
  is_tampered = fact.seal_intact() == false
  is_checked = fact.seal_intact() is not none
  leaks = is_tampered or (fact is :lost and earlier.envelope is none)
  is_open =
    fact is not :sealed(_) and (earlier.envelope is none or is_tampered or fact is :opened(_))
  whereabouts = match fact {
    :lost => Whereabouts.lost
    :destroyed(_) => :destroyed
    else => if is_checked { :held } else { earlier.whereabouts }
  }

  ends_plan = fact is :handed_over(_) | :destroyed(_) | :lost
  @is_leaked == (earlier.is_leaked or leaks)
    and (if ends_plan { @planned_for is none } else { @planned_for == earlier.planned_for })
    and (@envelope is none) == is_open
    and @whereabouts == whereabouts
    and @holder == (if fact is :handed_over(handover) { handover.to } else { earlier.holder })
    and every party: Party {
      has_it_in_hand = fact is not :destroyed(_) and @holder.includes(party)
      @known_to.has(party) == (earlier.known_to.has(party) or earlier.is_revealed(fact, party))
        and @had_access.has(party)
          == if is_checked { has_it_in_hand } else { earlier.had_access.has(party) }
    }
}

// A new report of an opening goes through `record_opening`, which has more to check.
pub fn Piece.record(edit self, fact: Fact) {
  claim succeeds == (old self).admits(fact)
  claim if succeeds { @results_from(old self, fact) } else { identical(self, old self) }

  // A broken seal is never ignored.
  claim if succeeds and fact.seal_intact() == false { @is_leaked }

  // Once a piece may be in a stranger's hands, only its own unbroken seal can clear it.
  claim if succeeds and fact is :lost { @is_at_large() }
  claim if (old self).is_at_large() and not @is_at_large() {
    old @envelope is not none and not old @is_leaked and fact.seal_intact() == true
  }

  // The same goes for anyone who could have opened it.
  claim every party: Party {
    @reaches(party) or not (old self).reaches(party) or fact.seal_intact() == true
  }

  claim if succeeds and fact is :opened(_) { @holder.is_within(@known_to) }
  claim if fact is :seen(sighting) {
    succeeds and every party in sighting.by { @known_to.has(party) }
  }

  // A handover moves the piece to its recipient, and brings it within nobody else's reach.
  claim if succeeds and fact is :handed_over(handover) {
    @holder == handover.to and every party: Party {
      not @reaches(party) or (old self).reaches(party) or handover.to.includes(party)
    }
  }

  if @contradiction(fact) is some(reason) { fail reason }
  if fact is :handed_over(_) | :destroyed(_) | :lost { @planned_for = none }
  match fact {
    :sealed(sealing) => @envelope = sealing.envelope
    :inspected(check) => @check_seal(check.seal_intact)
    :opened(check) => {
      @check_seal(check.seal_intact)
      @known_to.extend(@holder.parties())
      @envelope = none
    }
    :handed_over(handover) => {
      @check_seal(handover.seal_intact)
      @former_holders.push(@holder.id)
      @holder = handover.to
      @had_access = Set.of(handover.to.parties())
      if @envelope is none { @known_to.extend(handover.to.parties()) }
    }
    :destroyed(check) => {
      @check_seal(check.seal_intact)
      @whereabouts = :destroyed
      @had_access.clear()
    }
    :lost => {
      @whereabouts = :lost
      if @envelope is none { @is_leaked = true }
    }
    :seen(sighting) => @known_to.extend(sighting.by)
  }
}

// An intact seal clears everyone who has had the envelope, and a broken one clears nobody. Whoever
// checks the seal has the piece in hand, so one that was lost has been found.
fn Piece.check_seal(edit self, is_intact: Bool) {
  proved require @whereabouts is not :destroyed

  if not is_intact {
    @known_to.add_all(@had_access)
    @known_to.extend(@holder.parties())
    @is_leaked = true
    @envelope = none
  }

  @had_access = Set.of(@holder.parties())
  @whereabouts = :held
}

// Whether the piece takes account of everyone that this person works for now.
pub fn Piece.is_up_to_date(self, person: Custodian) -> Bool {
  // A change of jobs and the rule that checks it both call this, so it needs a claim of its own.
  claim if result {
    every id in person.employers {
      (@known_to.has(:organization(id)) or not @known_to.has(:person(person.id)))
        and (@had_access.has(:organization(id))
          or @holder.id != person.id
          or @whereabouts is :destroyed)
        and (@will_reach(:organization(id)) or @planned_for?.id != person.id)
    }
  }

  (not @known_to.has(:person(person.id)) or person.is_within(@known_to))
    and (@holder.id != person.id or @holder == person)
    and (@planned_for?.id != person.id or @planned_for == person)
}

// A person takes what they know or hold to each new employer. An employer that they've left keeps
// what it knew, and counts as having had access until the seal is next checked.
pub fn Piece.update_employers(edit self, person: Custodian) {
  claim @is_up_to_date(person) and @had_access.has_all(old @had_access)
  claim every party: Party {
    is_told = (old @known_to).has(:person(person.id)) and person.includes(party)
    @known_to.has(party) == ((old @known_to).has(party) or is_told)
  }

  claim every party: Party {
    person.includes(party) or @reaches(party) == (old self).reaches(party)
  }

  if @known_to.has(:person(person.id)) { @known_to.extend(person.parties()) }
  if @planned_for?.id == person.id { @planned_for = person }
  if @holder.id == person.id {
    @holder = person
    if @whereabouts is not :destroyed { @had_access.extend(person.parties()) }
  }
}

// Whether the merge would leave this piece as it is.
pub fn Piece.reflects(self, merge: Merge) -> Bool {
  // A merge and the rule that checks it both call this, so it needs a claim of its own.
  claim if result {
    (@known_to.has(:organization(merge.into)) or not @known_to.has(:organization(merge.duplicate)))
      and (@reaches(:organization(merge.into)) or not @will_reach(:organization(merge.duplicate)))
  }

  (duplicate, kept) = (Party.organization(merge.duplicate), Party.organization(merge.into))
  (@known_to.has(kept) or not @known_to.has(duplicate))
    and (@had_access.has(kept) or not @had_access.has(duplicate))
    and not @holder.includes(duplicate)
    and not (@planned_for is some(to) and to.includes(duplicate))
}

// The kept organization gets all that the duplicate knew or could open, even if none of its present
// staff did. The duplicate stays on record, like an employer that someone has left.
pub fn Piece.merge_organizations(edit self, merge: Merge) {
  claim @reflects(merge) and @keeps_suspects(old self)
  claim @holder.id == old @holder.id and @planned_for?.id == (old @planned_for)?.id

  // Nobody else gains anything, and the kept one no more than that.
  claim every party: Party {
    source = if party == :organization(merge.into) { :organization(merge.duplicate) } else { party }
    @known_to.has(party) == ((old @known_to).has(party) or (old @known_to).has(source))
      and @had_access.has(party) == ((old @had_access).has(party) or (old @had_access).has(source))
      and (@will_reach(party)
        or not (old self).will_reach(source)
        or party == :organization(merge.duplicate))
  }

  (duplicate, kept) = (Party.organization(merge.duplicate), Party.organization(merge.into))
  if @known_to.has(duplicate) { @known_to.add(kept) }
  if @had_access.has(duplicate) { @had_access.add(kept) }
  @holder.employers = merge.applied_to(@holder.employers)
  if edit @planned_for is some(to) { to.employers = merge.applied_to(to.employers) }
}
