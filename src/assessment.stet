// The route that says how safe a key is, and what to do about it.
import json { Json }
import server/http { Request }
import server/verbs { Verbs }
import ./access { Auditor }
import ./advice
import ./advice/repairs { ReplacementReason }
import ./generation { Generation }
import ./lookups
import ./parties { Party }
import ./risk { ReissueReason }
import ./state { database, State }
import ./verdict { Status, usable_count }
import ./views { PartyView }

pub fn add_routes(edit router: http.Router<Text>) {
  router.read("GET /keys/:key/assessment", assess)
}

// Each count includes the one before it.
data Exposure { party: PartyView, known: Int, within_reach: Int, worst_case: Int }

// A planned handover that has become impossible or unsafe, and so can't be completed.
data BlockedHandover { piece: Int, to: PartyView }

data EarlierGeneration { generation: Int, pieces_to_destroy: List<Int>, is_exposed: Bool }

type Action = no_action | inspect_seals | replace_custodian | reissue | key_closed
data Replacement { piece: Int, from: PartyView, to: PartyView, reason: ReplacementReason }

data Recommendation {
  action: Action,
  reasons: List<ReissueReason> = [],
  plans_to_cancel: List<Int> = [],
  seals_to_inspect: List<Int> = [],
  replacements: List<Replacement> = [],
}

data Assessment {
  generation: Int,
  threshold: Int,
  pieces_issued: Int,
  pieces_held: Int,
  pieces_available: Int,
  pieces_at_large: Int,
  has_quorum_available: Bool,
  is_exposed: Bool,
  recommendation: Recommendation,
  blocked_handovers: List<BlockedHandover>,
  exposure: List<Exposure>,
  earlier_generations: List<EarlierGeneration>,
  usable_generation: Int?,
  is_closed: Bool,
  status: Status,
  pieces_to_destroy: List<Int>,
}

Assessment is Json { writes_null = true }

fn assess(_: Auditor, request: Request, key: Str) -> Assessment {
  database.read(request, state => assessment_of(state, key))
}

// Whether a quorum is still held, and nobody may have seen one.
spec fn is_worth_keeping(generation: Generation) -> Bool {
  generation.pieces.count(piece => piece.whereabouts is :held) >= generation.threshold
    and every party: Party {
      generation.pieces.count(
        piece => piece.known_to.has(party) or piece.is_leaked or piece.whereabouts is :lost
      ) < generation.threshold
    }
}

fn assessment_of(state: State, key: Str) -> Assessment {
  spec last = state.generations.count_under(key)
  claim succeeds
    == (last >= 1 and every number in 1..=last { state.generations.row((key, number)) is not none })

  // The verdict is that of the key's last generation, whatever any other one has in it.
  claim if succeeds {
    result.generation == last
      and state.generations.row((key, last)) is some(current)
      and result.is_exposed == risk.could_be_used(current)
      and result.has_quorum_available == (usable_count(state, current) >= current.threshold)
      and every number: Int {
        result.blocked_handovers.any(it => it.piece == number) == is_blocked(state, current, number)
      }
  }

  claim if succeeds and result.recommendation.action is :no_action {
    result.has_quorum_available and not result.is_exposed
  }

  claim if succeeds and result.recommendation.action is not :reissue and not result.is_closed {
    state.generations.row((key, last)) is some(current) and is_worth_keeping(current)
  }

  // The current pieces are to be destroyed just if the key is closed, and nothing else is advised.
  claim if succeeds {
    result.is_closed == state.is_closed(key)
      and (result.recommendation.action is :key_closed) == result.is_closed
      and state.generations.row((key, last)) is some(current)
      and lists_held(result.pieces_to_destroy, current, result.is_closed)
  }

  // Each earlier one is listed, and is judged by itself too.
  claim if succeeds {
    result.earlier_generations.size == last - 1 and every i, it in result.earlier_generations {
      it.generation == i + 1
        and state.generations.row((key, i + 1)) is some(row)
        and it.describes(row, result.is_closed or (result.usable_generation else 0) > i + 1)
    }
  }

  claim if succeeds {
    verdict.is_newest_usable(state, key, result.usable_generation)
  }

  claim if succeeds {
    result.status == verdict.status_by_rule(state, key, result.recommendation.action is :no_action)
  }

  // If an open key can be used, then that's so of a generation which has nothing listed to destroy.
  claim if succeeds
      and not state.is_closed(key)
      and any number in 1..=last { verdict.is_usable(state, key, number) } {
    result.usable_generation is some(kept)
      and verdict.is_usable(state, key, kept)
      and result.pieces_to_destroy.is_empty()
      and every it in result.earlier_generations {
        it.generation != kept or it.pieces_to_destroy.is_empty()
      }
  }

  number = state.current_number(key)
  generation = lookups.generation(state, key, number)
  is_closed = state.is_closed(key)
  available = state.available_ids()
  pieces_available = risk.available_count(generation, available)
  usable_generation = verdict.usable_generation(state, key, available)
  Assessment {
    generation: number,
    threshold: generation.threshold,
    pieces_issued: generation.pieces.size,
    pieces_held: risk.held_count(generation),
    pieces_available,
    pieces_at_large: risk.at_large_count(generation),
    has_quorum_available: pieces_available >= generation.threshold,
    is_exposed: risk.is_exposed(generation),
    recommendation: if is_closed {
      Recommendation { action: :key_closed }
    } else {
      recommendation(state, generation)
    },
    blocked_handovers: blocked_handovers(state, generation),
    exposure: exposure(state, generation),
    earlier_generations: List.filled_by(
      number - 1,
      i => earlier(
        i + 1,
        lookups.generation(state, key, i + 1),
        is_closed or (usable_generation else 0) > i + 1,
      ),
    ),
    usable_generation,
    is_closed,
    status: verdict.status(state, key, available),
    pieces_to_destroy: pieces_to_destroy(generation, is_closed),
  }
}

fn recommendation(state: State, generation: Generation) -> Recommendation {
  claim result.action is not :key_closed
  claim (result.action is :no_action) == advice.is_all_well(generation, state.available_ids())
  claim result.action is :reissue or is_worth_keeping(generation)
  claim if result.action is :no_action {
    usable_count(state, generation) >= generation.threshold and not risk.could_be_used(generation)
  }

  match advice.advise(generation, state.available_custodians()) {
    :all_is_well => Recommendation { action: :no_action }
    :reissue(reasons) => Recommendation { action: :reissue, reasons }
    :repair(repairs) => Recommendation {
      action: if repairs.replacements.is_empty() { :inspect_seals } else { :replace_custodian },
      plans_to_cancel: repairs.cancellations.map(at => at + 1),
      seals_to_inspect: repairs.inspections.map(at => at + 1),
      replacements: repairs.replacements.map(it => Replacement {
        piece: it.at + 1,
        from: views.of_person(state, generation.pieces[it.at].holder.id),
        to: views.of_person(state, it.to.id),
        reason: it.reason,
      }),
    }
  }
}

// Lists the parties that are nearest to a quorum first.
fn exposure(state: State, generation: Generation) -> List<Exposure> {
  rows = risk.involved(generation).map(party => Exposure {
    party: views.of_party(state, party),
    known: risk.known_count(generation, party),
    within_reach: generation.reach(party),
    worst_case: risk.worst_case(generation, party),
  })

  rows.sorted_by(row => (-row.worst_case, -row.known))
}

// Whether the piece has a plan that would be refused if it were completed now.
spec fn is_blocked(state: State, generation: Generation, piece: Int) -> Bool {
  generation.pieces.get(piece - 1)?.planned_for is some(to)
    and (state.available_row(to.id) is none or not generation.allows_handover(piece - 1, to))
}

fn blocked_handovers(state: State, generation: Generation) -> List<BlockedHandover> {
  claim every number: Int {
    result.any(it => it.piece == number) == is_blocked(state, generation, number)
  }

  available = state.available_ids()
  var blocked = List<BlockedHandover>()
  for at, piece in generation.pieces {
    invariant every number: Int {
      blocked.any(it => it.piece == number)
        == (number <= at and is_blocked(state, generation, number))
    }

    to = piece.planned_for else continue
    if risk.is_plan_blocked(generation, at, available) {
      blocked.push(BlockedHandover { piece: at + 1, to: views.of_person(state, to.id) })
    }
  }

  blocked
}

// Whether the list has the numbers of all the held pieces if `can_go`, and otherwise is empty.
spec fn lists_held(numbers: [Int], generation: Generation, can_go: Bool) -> Bool {
  (can_go or numbers.is_empty()) and every number: Int {
    numbers.has(number) == (can_go and generation.pieces.get(number - 1)?.whereabouts == :held)
  }
}

fn pieces_to_destroy(generation: Generation, can_go: Bool) -> List<Int> {
  claim lists_held(result, generation, can_go)

  if not can_go { return [] }
  var numbers = List<Int>()
  for at, piece in generation.pieces {
    if piece.whereabouts is :held { numbers.push(at + 1) }
  }

  numbers
}

spec fn EarlierGeneration.describes(self, generation: Generation, can_go: Bool) -> Bool {
  @is_exposed == risk.could_be_used(generation)
    and lists_held(@pieces_to_destroy, generation, can_go)
}

// `can_go` says that the key no longer needs this generation.
fn earlier(number: Int, generation: Generation, can_go: Bool) -> EarlierGeneration {
  claim result.generation == number and result.describes(generation, can_go)

  EarlierGeneration {
    generation: number,
    pieces_to_destroy: pieces_to_destroy(generation, can_go),
    is_exposed: risk.is_exposed(generation),
  }
}
