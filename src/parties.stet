// The people and organizations that could come to know a piece.
import json { Json }
import unicode

pub type PersonId = Text
pub type OrganizationId = Text

pub type Name = Text
  where not unicode.trim(it).is_empty() and it.char_count() <= 200, "must have 1 to 200 characters"

pub type Employers = List<OrganizationId> where it.size <= 10, "can't have more than 10 employers"

// Where people work today.
pub type Jobs = Map<PersonId, Employers>

// `merged_into` is the one that it was merged into, which may itself have been merged since.
pub data Organization { name: Name, merged_into: OrganizationId? = none }

// Someone who isn't available can't attend a ceremony or be given a piece. No field has a default,
// so that leaving one out of a request can't end a job by accident.
pub data Person is Json { name: Name, employers: Employers, is_available: Bool }

pub type Party = person(PersonId) | organization(OrganizationId)
pub Party is Json

// A person along with their employers, who may have whatever that person has.
pub data Custodian is Json { id: PersonId, employers: Employers }

pub fn Custodian.includes(self, party: Party) -> Bool {
  match party {
    :person(id) => id == @id
    :organization(id) => @employers.has(id)
  }
}

pub fn Custodian.parties(self) -> List<Party> {
  claim every party: Party { result.has(party) == @includes(party) }

  var parties = @employers.map(id => Party.organization(id))
  parties.push(:person(@id))
  parties
}

pub fn Custodian.is_within(self, parties: Set<Party>) -> Bool {
  parties.has(:person(@id)) and @employers.all(id => parties.has(:organization(id)))
}

// Two organizations turn out to be one. `into` is the one that's kept.
pub data Merge { duplicate: OrganizationId, into: OrganizationId } where duplicate != into

// The kept organization takes the duplicate's place, unless it's already there.
pub fn Merge.applied_to(self, employers: Employers) -> Employers {
  claim every id: Text {
    result.has(id)
      == (id != @duplicate and (employers.has(id) or (id == @into and employers.has(@duplicate))))
  }

  if employers.has(@into) { return employers.filter(id => id != @duplicate) }
  employers.map(id => if id == @duplicate { @into } else { id })
}
