// The route that proposes who gets a key's next pieces. It saves nothing.
import error
import json { Json }
import server/http { Request }
import server/verbs { Verbs }
import ./access { Auditor }
import ./generation { max_pieces, Threshold }
import ./holders
import ./lookups
import ./parties { Party, PersonId }
import ./state { database, State }
import ./views { PartyView }

pub fn add_routes(edit router: http.Router<Text>) { router.read("GET /keys/:key/reissue", show) }

type PieceCount = Int where 2 <= it <= max_pieces

// `without` has people's ids, separated by commas.
data Wanted is http.Query { threshold: Threshold?, pieces: PieceCount?, without: Text? }

data Proposal { threshold: Int, holders: List<PartyView>?, largest_share: Int? }
Proposal is Json { writes_null = true }

fn show(_: Auditor, request: Request, key: Str, wanted: Wanted) -> Proposal {
  without = wanted.without.map(ids => ids.split(',').map(id => "{id}")) else []
  database.read(request, state => proposal(state, key, wanted.threshold, wanted.pieces, without))
}

spec fn share_of(state: State, people: [PartyView], party: Party) -> Int {
  people.count(it => state.stands_for(it.id, party))
}

fn proposal(
  state: State,
  key: Str,
  wanted_threshold: Threshold?,
  wanted_pieces: PieceCount?,
  without: [PersonId],
) -> Proposal {
  claim if succeeds { (result.holders is none) == (result.largest_share is none) }

  // This is all that an issue asks of its holders.
  claim if succeeds and result.holders is some(chosen) and result.largest_share is some(largest) {
    not state.is_closed(key)
      and result.threshold <= chosen.size
      and chosen.all(it => state.available_row(it.id) is not none and not without.has(it.id))
      and largest < result.threshold
      and (every party: Party { share_of(state, chosen, party) <= largest })
      and any party: Party { share_of(state, chosen, party) == largest }
  }

  current = lookups.generation(state, key, state.current_number(key))
  lookups.check_open(state, key)
  threshold = wanted_threshold else current.threshold
  count = wanted_pieces else current.pieces.size
  error.check(threshold <= count, "The threshold can't be more than the number of pieces.")
  for id in without { _ = lookups.custodian(state, id) }

  people = state.available_custodians().filter(it => not without.has(it.id))
  unleaked = current.pieces.filter(it => it.whereabouts is :held and not it.is_leaked)
  choice = holders.choose(threshold, count, people, Set.of(unleaked.map(it => it.holder.id)))
    else return Proposal { threshold, holders: none, largest_share: none }
  chosen = choice.holders.map(it => views.of_person(state, it.id))
  prove every party: Party {
    share_of(state, chosen, party) == holders.share_of(choice.holders, party)
  }

  Proposal { threshold, holders: chosen, largest_share: choice.largest_share }
}
