// Judges a key as a whole. Each of its generations is still counted by itself.
import json { Json }
import ./advice
import ./generation { Generation }
import ./parties { PersonId }
import ./risk
import ./state { State }

// How many of the generation's pieces are in the hands of people who are available.
pub spec fn usable_count(state: State, generation: Generation) -> Int {
  generation.pieces.count(
    piece => piece.whereabouts is :held and state.people.row(piece.holder.id)?.is_available == true
  )
}

pub spec fn is_usable(state: State, key: Str, number: Int) -> Bool {
  state.generations.row((key, number)) is some(it) and usable_count(state, it) >= it.threshold
}

// Whether `usable` is the newest generation with a quorum available, or none if there's no such.
pub spec fn is_newest_usable(state: State, key: Str, usable: Int?) -> Bool {
  last = state.generations.count_under(key)
  (usable is not some(number) or (1 <= number <= last and is_usable(state, key, number)))
    and every later in (usable else 0) + 1..=last { not is_usable(state, key, later) }
}

pub spec fn are_available_ids(state: State, available: Set<PersonId>) -> Bool {
  every id: Text {
    available.has(id) == (state.people.row(id)?.is_available == true)
  }
}

pub fn usable_generation(state: State, key: Str, available: Set<PersonId>) -> Int? {
  proved require are_available_ids(state, available)
  claim is_newest_usable(state, key, result)

  for number in reverse 1..state.current_number(key) + 1 {
    has_quorum = state.generations.read(
      (key, number),
      it => risk.available_count(it, available) >= it.threshold,
    )
    if has_quorum == true { return number }
  }

  none
}

// A key has the first of these that applies.
pub type Status =
  | compromised   // Someone may have seen a quorum of some generation.
  | closing       // It's closed, and some piece is still held.
  | ended         // It's closed.
  | unusable      // No generation has a quorum available.
  | needs_action  // Something is recommended, or an old piece is still held.
  | sound

pub Status is Json

spec fn has_known_quorum(state: State, key: Str) -> Bool {
  any number in 1..=state.generations.count_under(key) {
    state.generations.row((key, number)) is some(it) and risk.may_be_known(it)
  }
}

// Whether a piece is held in any generation up to `last`.
spec fn has_held_piece(state: State, key: Str, last: Int) -> Bool {
  any number in 1..=last {
    state.generations.row((key, number)) is some(it)
      and it.pieces.any(piece => piece.whereabouts is :held)
  }
}

// `is_all_well` says that nothing is recommended for the current generation.
pub spec fn status_by_rule(state: State, key: Str, is_all_well: Bool) -> Status {
  last = state.generations.count_under(key)
  if has_known_quorum(state, key) { return :compromised }
  if state.is_closed(key) {
    return if has_held_piece(state, key, last) { :closing } else { :ended }
  }

  if every number in 1..=last { not is_usable(state, key, number) } { return :unusable }
  if not is_all_well or has_held_piece(state, key, last - 1) { :needs_action } else { :sound }
}

// This doesn't search for repairs, which would be too slow for a list of keys.
pub fn status(state: State, key: Str, available: Set<PersonId>) -> Status {
  proved require are_available_ids(state, available)
  claim if state.generations.row((key, state.generations.count_under(key))) is some(current) {
    result == status_by_rule(state, key, advice.is_all_well(current, available))
  }

  // A sound key can be used, and nobody could have a quorum of any of its generations.
  claim if result is :sound {
    is_usable(state, key, state.generations.count_under(key))
      and every number in 1..=state.generations.count_under(key) {
        state.generations.row((key, number)) is not some(it) or not risk.could_be_used(it)
      }
  }

  last = state.current_number(key)
  if is_compromised(state, key) { return :compromised }
  if state.is_closed(key) {
    return if holds_any(state, key, last) { :closing } else { :ended }
  }

  if usable_generation(state, key, available) is none { return :unusable }
  is_all_well = state.generations.read((key, last), it => advice.is_all_well(it, available)) == true
  prove every number in 1..=last {
    state.generations.row((key, number)) is not some(it)
      or it.pieces.any(piece => piece.whereabouts is :held)
      or not risk.could_be_used(it)
  } by {
    if state.generations.row((key, number)) is some(it) { spent_pieces_add_nothing(it) }
  }

  if not is_all_well or holds_any(state, key, last - 1) { :needs_action } else { :sound }
}

fn is_compromised(state: State, key: Str) -> Bool {
  claim result == has_known_quorum(state, key)

  any_generation(state, key, state.current_number(key), it => risk.is_compromised(it))
}

// Nobody has access to a destroyed piece, and a lost one already counts against everyone.
proof fn spent_pieces_add_nothing(generation: Generation) {
  claim risk.may_be_known(generation)
    or generation.pieces.any(it => it.whereabouts is :held)
    or not risk.could_be_used(generation)
}

fn holds_any(state: State, key: Str, last: Int) -> Bool {
  claim result == has_held_piece(state, key, last)

  any_generation(state, key, last, it => risk.held_count(it) > 0)
}

// Whether any of the key's generations up to `last` passes the test.
fn any_generation(state: State, key: Str, last: Int, passes: fn(Generation) -> Bool) -> Bool {
  any number in 1..=last {
    state.generations.read((key, number), it => passes(it)) == true
  }
}
