import random
import ./generation { Use, custodian, issued, opening, sealing }
import ./parties { Custodian }
import ./piece { SealCheck, Sighting }

fn ids(names: Str) -> Set<PersonId> { Set.of(names.words().map(name => "{name}")) }

test "attendees come from different organizations where they can" {
  generation = issued(3, "a@ria b@ria c@bank d@bank e@court")
  expect propose(generation, ids("a b c d e")) == Proposal { chosen: [0, 2, 4], reserves: [1, 3] }
  expect propose(generation, ids("a b c d")) == Proposal { chosen: [0, 2, 1], reserves: [3] }
  expect propose(generation, ids("a b")) is none
}

test "pieces that their holders have seen are used again, so that the rest stay sealed" {
  var generation = issued(2, "a b c d")
  for at in [1, 3] {
    for fact in [opening, sealing] { generation.record(at, fact) }
  }

  expect propose(generation, ids("a b c d"))?.chosen == [1, 3]
  generation.record(3, :lost)
  expect propose(generation, ids("a b c d"))?.chosen == [1, 0]
}

test "an envelope that would complete someone's quorum is opened only as a last resort" {
  var generation = issued(2, "a@ria b@bank c@court d@post")
  generation.record(3, opening)
  generation.update_employers(custodian("d@ria"))
  expect propose(generation, ids("a b c"))?.chosen == [1, 2]
  expect would_know_quorum(generation, [1, 2]) == []
  expect propose(generation, ids("a b"))?.chosen == [1, 0]
  expect would_know_quorum(generation, [1, 0]) == [:organization("ria")]
}

test "an attendee with two employers is left out, if that keeps both short of a quorum" {
  var generation = issued(3, "a b c d e")
  generation.record(4, :seen(Sighting { by: [:organization("ria"), :organization("bank")] }))
  for job in ["a@ria@bank", "b@ria", "c@bank"] { generation.update_employers(custodian(job)) }
  expect propose(generation, ids("a b c d"))?.chosen.sorted() == [1, 2, 3]
}

test "pieces that are to be handed over are reserves, unless there's no quorum without them" {
  generation = issued(3, "a b c@ria d@ria e@bank f@court")
  expect propose(generation, ids("a b c d e f"), [0, 1])
    == Proposal { chosen: [2, 4, 5], reserves: [0, 1, 3] }
  expect propose(generation, ids("a b c d e"), [0, 1])?.chosen == [2, 4, 3]
  expect propose(generation, ids("a b c d"), [0, 1]) == propose(generation, ids("a b c d"))
}

const offices: List<Text> = ["ria", "bank", "court"]

// Up to seven pieces, whose holders have drifted into three offices since the issue. The offices
// have seen some of the pieces, and some are lost or leaked.
fn crowded_generation(edit rng: random.Rng) -> Generation {
  threshold = 2 + rng.below(3)
  names = List.filled_by(threshold + 1 + rng.below(3), i => "p{i}")
  var generation = issued(threshold, names.join(" "))
  for at, id in names {
    generation.update_employers(Custodian { id, employers: offices.filter(_ => rng.below(2) == 0) })
    by = offices.filter(_ => rng.below(6) == 0).map(office => Party.organization(office))
    generation.record(at, :seen(Sighting { by }))
    match rng.below(16) {
      0 | 1 => generation.record(at, opening)
      2 => generation.record(at, :lost)
      3 => generation.record(at, :inspected(SealCheck { seal_intact: false }))
      else => {}
    }
  }

  generation
}

// Every way to choose `count` of the positions.
fn choices(positions: [Size], count: Int) -> List<List<Size>> {
  if count == 0 { return [[]] }
  first = positions.first() else return []
  choices(positions[1..], count - 1).map(rest => rest + [first]) + choices(positions[1..], count)
}

fn after_ceremony(generation: Generation, chosen: [Size]) -> Generation {
  var after = copy generation
  after.hold_ceremony(
    chosen.map(at => Use { at, holder: none, seal_intact: true, new_envelope: none }),
    Map(),
    Set(),
  )
  after
}

fn quorum_knowers(generation: Generation) -> Set<Party> {
  risk.involved(generation).filter(party => {
    generation.pieces.count(piece => piece.known_to.has(party)) >= generation.threshold
  })
}

// Checks that if any quorum that can come would leave things `is_fine`, the proposed one does.
fn check_proposals(seed: Int, is_fine: fn(Generation, Generation) -> Bool) {
  var rng = random.new(seed)
  for _ in 0..20 {
    before = crowded_generation(edit rng)
    can_come = Set.of(before.pieces.map(it => it.holder.id).filter(_ => rng.below(6) > 0))
    proposal = propose(before, can_come) else continue
    quorums = choices(proposal.chosen + proposal.reserves, before.threshold)
    if quorums.any(other => is_fine(before, after_ceremony(before, other))) {
      expect is_fine(before, after_ceremony(before, proposal.chosen))
    }
  }
}

test "a proposal completes nobody's quorum, unless every choice of attendees would" (seed: Int) {
  check_proposals(seed, (before, after) => quorum_knowers(after) == quorum_knowers(before))
}

test "a proposal doesn't lead to a reissue that other attendees would avoid" (seed: Int) {
  check_proposals(seed, (_, after) => risk.reissue_reasons(after).is_empty())
}

test "a ceremony never leads to a reissue without a warning" (seed: Int) {
  var rng = random.new(seed)
  for _ in 0..20 {
    before = crowded_generation(edit rng)
    if risk.is_compromised(before) { continue }
    chosen = propose(before, Set.of(before.pieces.map(it => it.holder.id)))?.chosen else continue
    expect would_expose(before, chosen).is_empty()
      == not risk.is_compromised(after_ceremony(before, chosen))
  }
}

test "a search that can't succeed ends, and there's still a proposal" {
  names = List.filled_by(50, i => "p{i}")
  var generation = issued(25, names.join(" "))
  for id in names { generation.update_employers(custodian("{id}@ria")) }
  expect propose(generation, Set.of(names))?.chosen.size == 25
}

test "an envelope stays shut if it would make a quorum with a lost piece" {
  var generation = issued(3, "a@ria b c d e f")
  generation.record(4, :seen(Sighting { by: [:organization("ria")] }))
  generation.record(5, :lost)
  expect propose(generation, ids("a b c d e"))?.chosen == [1, 2, 3]
}
