// Judges a key as a whole. Each of its generations is still counted by itself.
import ./generation { Generation }
import ./parties { PersonId }
import ./risk
import ./state { State }

// How many of the generation's pieces are in the hands of people who are available.
pub spec fn usable_count(state: State, generation: Generation) -> Int {
  generation.pieces.count(
    piece => piece.whereabouts is :held and state.people.row(piece.holder.id)?.is_available == true
  )
}

pub spec fn is_usable(state: State, key: Str, number: Int) -> Bool {
  state.generations.row((key, number)) is some(it) and usable_count(state, it) >= it.threshold
}

// Whether `usable` is the newest generation with a quorum available, or none if there's no such.
pub spec fn is_newest_usable(state: State, key: Str, usable: Int?) -> Bool {
  last = state.generations.count_under(key)
  (usable is not some(number) or (1 <= number <= last and is_usable(state, key, number)))
    and every later in (usable else 0) + 1..=last { not is_usable(state, key, later) }
}

pub spec fn is_everyone_available(state: State, available: Set<PersonId>) -> Bool {
  every id: Text {
    available.has(id) == (state.people.row(id)?.is_available == true)
  }
}

pub fn usable_generation(state: State, key: Str, available: Set<PersonId>) -> Int? {
  proved require is_everyone_available(state, available)
  claim is_newest_usable(state, key, result)

  for number in reverse 1..state.current_number(key) + 1 {
    has_quorum = state.generations.read(
      (key, number),
      it => risk.available_count(it, available) >= it.threshold,
    )
    if has_quorum == true { return number }
  }

  none
}
