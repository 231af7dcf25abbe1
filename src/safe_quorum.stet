// Searches for pieces that a ceremony could open without completing anyone's quorum.
import ./generation { Generation }
import ./parties { Party }
import ./piece { Piece }
import ./risk

// People with several employers make this a packing problem, so the search needs a limit. This
// one lets it try every subset of 12 pieces.
const max_retries = 4_096

// `shows_to` has only those who have to be kept short of a quorum.
data Candidate { at: Size, shows_to: List<Party> }

data Search {
  needed: Int,
  room: Map<Party, Int>,  // How many more pieces each party may be shown.
  kept: List<Size> = [],
  retries: Int = 0,
}

// Returns at least a quorum of the `usable` pieces, and it's safe to open any of those together. If
// possible, it's safe even for someone who also has the lost and leaked pieces.
pub fn find(generation: Generation, usable: [Size]) -> List<Size>? {
  if not risk.is_compromised(generation) {
    cautious =
      search(generation, usable, (piece, party) => piece.known_to.has(party) or piece.is_at_large())
    if cautious is not none { return cautious }
  }

  search(generation, usable, (piece, party) => piece.known_to.has(party))
}

// `has` says whether a piece already counts against a party. Someone who already has a quorum is
// ignored, since no choice can help that.
fn search(generation: Generation, usable: [Size], has: fn(Piece, Party) -> Bool) -> List<Size>? {
  var candidates = usable.map(at => {
    piece = generation.pieces[at]
    Candidate { at, shows_to: piece.holder.parties().filter(party => not has(piece, party)) }
  })

  var room = Map<Party, Int>()
  for party in Set.of(candidates.flat_map(it => it.shows_to)) {
    spare = generation.threshold - 1 - generation.pieces.count(piece => has(piece, party))
    if 0 <= spare < candidates.count(it => it.shows_to.has(party)) { room[party] = spare }
  }

  for edit it in candidates { it.shows_to.retain(party => room.has(party)) }
  var state = Search { needed: generation.threshold, room }
  if state.keep_enough_of(candidates) { state.kept } else { none }
}

// Keeps each piece that there's room for, and leaves it out again if too few could follow it.
// allow(deep-input): it goes one level deeper for each piece, and there are at most 50.
fn Search.keep_enough_of(edit self, candidates: [Candidate]) -> Bool {
  claim terminates

  if @kept.size + candidates.size < @needed { return false }
  first = candidates.first() else return true
  if first.shows_to.all(party => @room[party] > 0) {
    @kept.push(first.at)
    for party in first.shows_to { @room[party] -= 1 }
    if @keep_enough_of(candidates[1..]) { return true }

    _ = @kept.pop()
    for party in first.shows_to { @room[party] += 1 }
    if first.shows_to.is_empty() or @retries == max_retries { return false }
    @retries += 1
  }

  @keep_enough_of(candidates[1..])
}
