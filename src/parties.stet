// The people and organizations that could come to know a piece.
import json { Json }
import unicode

pub type PersonId = Text
pub type OrganizationId = Text

pub type Name = Text
  where not unicode.trim(it).is_empty() and it.char_count() <= 200, "must have 1 to 200 characters"

pub type Employers = List<OrganizationId> where it.size <= 10, "can't have more than 10 employers"

pub data Organization { name: Name }

// Someone who isn't available can't attend a ceremony or be given a piece. No field has a default,
// so that leaving one out of a request can't end a job by accident.
pub data Person is Json { name: Name, employers: Employers, is_available: Bool }
