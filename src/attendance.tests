import ./generation { custodian, issued, opening, sealing }
import ./piece { Sighting }

fn ids(names: Str) -> Set<PersonId> { Set.of(names.words().map(name => "{name}")) }

test "attendees come from different organizations where they can" {
  generation = issued(3, "a@ria b@ria c@bank d@bank e@court")
  expect propose(generation, ids("a b c d e")) == Proposal { chosen: [0, 2, 4], reserves: [1, 3] }
  expect propose(generation, ids("a b c d")) == Proposal { chosen: [0, 2, 1], reserves: [3] }
  expect propose(generation, ids("a b")) is none
}

test "pieces that their holders have seen are used again, so that the rest stay sealed" {
  var generation = issued(2, "a b c d")
  for at in [1, 3] {
    for fact in [opening, sealing] { generation.record(at, fact) }
  }

  expect propose(generation, ids("a b c d"))?.chosen == [1, 3]
  generation.record(3, :lost)
  expect propose(generation, ids("a b c d"))?.chosen == [1, 0]
}

test "an envelope that would complete someone's quorum is opened only as a last resort" {
  var generation = issued(2, "a@ria b@bank c@court d@post")
  generation.record(3, opening)
  generation.update_employers(custodian("d@ria"))
  expect propose(generation, ids("a b c"))?.chosen == [1, 2]
  expect would_know_quorum(generation, [1, 2]) == []
  expect propose(generation, ids("a b"))?.chosen == [1, 0]
  expect would_know_quorum(generation, [1, 0]) == [:organization("ria")]
}

test "an attendee with two employers is left out, if that keeps both short of a quorum" {
  var generation = issued(3, "a b c d e")
  generation.record(4, :seen(Sighting { by: [:organization("ria"), :organization("bank")] }))
  for job in ["a@ria@bank", "b@ria", "c@bank"] { generation.update_employers(custodian(job)) }
  expect propose(generation, ids("a b c d"))?.chosen.sorted() == [1, 2, 3]
}
