// Searches for pieces that a ceremony could open without completing anyone's quorum.
import ./generation { Generation }
import ./parties { Party }
import ./risk

// People with several employers make this a packing problem, so the search needs a limit. This
// one lets it try every subset of 12 pieces.
const max_retries = 4_096

// `shows_to` has only those who have to be kept short of a quorum.
data Candidate { at: Size, shows_to: List<Party> }

data Search {
  needed: Int,
  room: Map<Party, Int>,  // How many more pieces each party may be shown.
  kept: List<Size> = [],
  retries: Int = 0,
}

// Returns at least a quorum of the `usable` pieces, and it's safe to open any of those together.
pub fn find(generation: Generation, usable: [Size]) -> List<Size>? {
  var room = Map<Party, Int>()
  for party in risk.involved(generation) {
    spare = generation.threshold - 1 - risk.known_count(generation, party)
    if 0 <= spare < usable.count(at => is_shown(generation, at, party)) { room[party] = spare }
  }

  candidates = usable.map(at => Candidate {
    at,
    shows_to: generation.pieces[at].holder.parties()
      .filter(party => room.has(party) and is_shown(generation, at, party)),
  })

  var search = Search { needed: generation.threshold, room }
  if search.keep_enough_of(candidates) { search.kept } else { none }
}

fn is_shown(generation: Generation, at: Size, party: Party) -> Bool {
  piece = generation.pieces[at]
  piece.holder.includes(party) and not piece.known_to.has(party)
}

// Keeps each piece that there's room for, and leaves it out again if too few could follow it.
fn Search.keep_enough_of(edit self, candidates: [Candidate]) -> Bool {
  if @kept.size + candidates.size < @needed { return false }
  first = candidates.first() else return true
  if first.shows_to.all(party => @room[party] > 0) {
    @kept.push(first.at)
    for party in first.shows_to { @room[party] -= 1 }
    if @keep_enough_of(candidates[1..]) { return true }

    _ = @kept.pop()
    for party in first.shows_to { @room[party] += 1 }
    if first.shows_to.is_empty() or @retries == max_retries { return false }
    @retries += 1
  }

  @keep_enough_of(candidates[1..])
}
