// Finds what a request names, or fails with the HTTP error for it.
import error
import ./generation { Generation }
import ./parties { Custodian, OrganizationId }
import ./state { State }

// Fails with 404 unless the key has a generation with this number.
pub fn generation(state: State, key: Str, number: Int) -> Generation {
  error.found(state.generations.get((key, number)))
}

// Returns where the piece with this number is in the generation's list, or fails with 404.
pub fn position(generation: Generation, piece: Int) -> Size {
  if not 1 <= piece <= generation.pieces.size { fail error.not_found() }
  piece - 1
}

// Call this before anything else that can fail with 409.
pub fn check_open(state: State, key: Str) {
  if state.is_closed(key) {
    fail error.conflict("That key is closed.", code: "key_closed")
  }
}

// Fails with 400 unless an id in a request's body is a person's.
pub fn custodian(state: State, id: Str) -> Custodian {
  person = state.people.get(id)
    else fail error.bad_request("There's no such person.", code: "unknown_person")
  Custodian { id, employers: person.employers }
}

// Returns someone who may be given a piece.
pub fn available_custodian(state: State, id: Str) -> Custodian {
  found = custodian(state, id)
  if not state.is_available(id) {
    fail error.conflict("That person isn't available.", code: "unavailable")
  }

  found
}

// Fails with 400 unless an id in a request's body is an organization's.
pub fn check_organization(state: State, id: Str) {
  error.check(
    state.organizations.has(id),
    "There's no such organization.",
    code: "unknown_organization",
  )
}

// Fails with 409 if any of the organizations has been merged away. Call this after the other
// checks.
pub fn check_unmerged(state: State, ids: [OrganizationId]) {
  if ids.any(id => state.merged_into(id) is not none) {
    fail error.conflict("That organization has been merged away.", code: "organization_merged")
  }
}
