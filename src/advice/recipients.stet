// Chooses who should take a piece.
import ../generation { Generation }
import ../parties { Custodian, Party, PersonId }
import ../piece { Piece }

// How well someone suits as a piece's recipient. Less is better, and the first number decides:
// - the most pieces that they or one of their employers could then have
// - how many pieces they hold, counting a lost or destroyed one for its last holder
type Rank = (Int, Int)

// Returns whoever the handover is already planned for, if they're safe. Otherwise it's the safe
// candidate with the best rank, and a tie goes to the first.
pub fn best_recipient(generation: Generation, at: Size, candidates: [Custodian]) -> Custodian? {
  require at < generation.pieces.size
  claim if result is some(to) {
    candidates.has(to) and is_safe_recipient(generation, at, to)
  } else {
    every to in candidates { not is_safe_recipient(generation, at, to) }
  }

  piece = generation.pieces[at]
  unsafe: Rank = (generation.threshold, 0)  // Everyone who's safe ranks better than this.
  var tally = Tally(generation)
  if piece.planned_for is some(plan)
      and candidates.first_where(it => it.id == plan.id) is some(planned)
      and tally.rank_if_better(generation, at, planned, than: unsafe) is not none {
    return planned
  }

  var best: Custodian? = none, best_rank = unsafe
  for done, candidate in candidates {
    invariant tally.is_right(generation, at) and best_rank <= unsafe
    invariant if best is some(to) {
      candidates.has(to) and is_safe_recipient(generation, at, to)
    } else {
      best_rank == unsafe
        and every to in candidates[..done] { not is_safe_recipient(generation, at, to) }
    }

    if candidate.id == piece.holder.id { continue }
    best_rank = tally.rank_if_better(generation, at, candidate, than: best_rank) else continue
    best = candidate
  }

  best
}

// What the ranks for one piece are made of. Counting is the slow part, so `counts` keeps how many
// pieces a party could have with this one, from when that's first needed.
data Tally { holdings: Map<PersonId, Size>, counts: Map<Party, Int> = Map() }

fn Tally.new(generation: Generation) -> Tally {
  var holdings = Map<PersonId, Size>()
  for piece in generation.pieces { holdings.get_or_insert(piece.holder.id, 0) += 1 }
  Tally { holdings }
}

// Returns the person's rank, or none as soon as it can't be better `than` the other.
fn Tally.rank_if_better(
  edit self,
  generation: Generation,
  at: Size,
  person: Custodian,
  than: Rank,
) -> Rank? {
  require at < generation.pieces.size
  proved require @is_right(generation, at)
  claim @is_right(generation, at)
  claim if result is some(rank) {
    rank < than and rank.1 >= 0 and every party: Party {
      not person.includes(party) or count_with_piece(generation, at, party) <= rank.0
    }
  } else {
    any party: Party {
      person.includes(party) and count_with_piece(generation, at, party) >= than.0
    }
  }

  before = generation.pieces[..at]
  after = generation.pieces[at + 1..]
  var rank: Rank = (0, @holdings.get(person.id) else 0)
  parties = person.parties()
  for done, party in parties {
    invariant @is_right(generation, at) and rank.1 >= 0
    invariant if done == 0 { rank.0 == 0 } else { rank < than }
    invariant parties[..done].all(it => count_with_piece(generation, at, it) <= rank.0)

    count = @counts.get_or_insert_by(
      party,
      () => 1 + count_against(before, party) + count_against(after, party),
    )
    rank.0 = max(rank.0, count)
    if rank >= than { return none }
  }

  rank
}

// How many of the pieces the party could have, once every planned handover to it is done.
fn count_against(pieces: [Piece], party: Party) -> Int {
  pieces.count(piece => piece.will_reach(party) or piece.is_at_large())
}

spec fn Tally.is_right(self, generation: Generation, at: Size) -> Bool {
  every party, count in @counts { count == count_with_piece(generation, at, party) }
}

// How many pieces the party could have if it were given this one, with those planned for it and
// those at large.
spec fn count_with_piece(generation: Generation, at: Size, party: Party) -> Int {
  piece = generation.pieces[at]
  generation.pieces.count(it => it.will_reach(party) or it.is_at_large())
    + Int(not (piece.will_reach(party) or piece.is_at_large()))
}

pub spec fn is_safe_recipient(generation: Generation, at: Size, to: Custodian) -> Bool {
  to.id != generation.pieces[at].holder.id and every party: Party {
    not to.includes(party) or count_with_piece(generation, at, party) < generation.threshold
  }
}
