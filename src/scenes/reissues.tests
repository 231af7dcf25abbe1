// The holders that are proposed for a reissue.
import server/scenarios { Reply }
import ../main { with_server }
import ./world {
  World, destroyed, is_bad_request, lost, new_member, new_world, opened, own_offices,
}

with scenarios

// The positions of the proposed people.
fn World.proposed_holders(self, proposal: Reply) -> List<Int> {
  List
    .filled_by(proposal.int_at("holders.size"), i => {
      @people.find(proposal.text_at("holders.{i}.id")) else panic("that's a stranger")
    })
    .sorted()
}

// Persons 0 to 4 hold a 3-of-5 key. Persons 0 and 1 are colleagues, and so are Persons 2 and 6.
fn world_with_colleagues() -> World {
  world = new_world(own_offices(7)).with_key(3, [0, 1, 2, 3, 4])
  for who in [3, 4, 5] { world.employ(who, []) }
  world.employ(1, [0])
  world.employ(6, [2])
  world
}

test "a reissue's proposal spreads the pieces, keeps whom it can, and is accepted" {
  with_server(() => {
    world = world_with_colleagues()
    history = world.client.get("{world.key}/history").body
    proposal = world.propose_reissue()
    expect proposal.int_at("threshold") == 3 and proposal.int_at("largest_share") == 1
    chosen = world.proposed_holders(proposal)
    expect chosen is [0 | 1, 2, 3, 4, 5]
    expect world.client.get("{world.key}/history").body == history
    expect world.reissue(3, chosen).status() == 201 and world.action() == "no_action"
  })
}

test "a reissue's proposal can leave people out, and have other numbers" {
  with_server(() => {
    world = world_with_colleagues()
    proposal = world.propose_reissue("without={world.people[3]}")
    expect world.proposed_holders(proposal) is [0, 1, 2, 4, 5 | 6]
    expect proposal.int_at("largest_share") == 2
    expect world.propose_reissue("without={world.people[3]}&threshold=2").body
      == `{"threshold":2,"holders":null,"largest_share":null}`
    fewer = world.propose_reissue("without={world.people[..3].join(",")}&threshold=2&pieces=2")
    expect world.proposed_holders(fewer) == [3, 4]
    expect world.propose_reissue("without=").body == world.propose_reissue().body
    expect world.propose_reissue("pieces=50").json_at("holders") == "null"

    for query in ["pieces=2", "pieces=51", "pieces=x", "threshold=1", "threshold=6"] {
      expect world.propose_reissue(query).status() == 400
    }

    expect world.propose_reissue("without={world.people[0]}&without={world.people[1]}").status()
      == 400
    expect is_bad_request(world.propose_reissue("without={world.people[0]},x"), "unknown_person")
    expect world.client.get("/keys/none/reissue").status() == 404
  })
}

test "an auditor can read a proposal, which passes over a holder with two employers" {
  with_server(() => {
    world = new_world(own_offices(5)).with_key(2, [0, 1, 2])
    world.employ(0, [3, 4])
    world.employ(1, [])
    world.employ(2, [], is_available: false)
    proposal = new_member("ann", "auditor").get("{world.key}/reissue")
    expect world.proposed_holders(proposal) == [1, 3, 4]
  })
}

test "a proposal doesn't favor someone whose piece is leaked, lost or destroyed" {
  with_server(() => {
    world = new_world(own_offices(3)).with_key(2, [0, 1, 2])
    fact = each(`{"type":"inspected","seal_intact":false}`, lost, destroyed)
    expect world.record(1, fact).status() == 200 and world.record(2, opened).status() == 200
    expect world.proposed_holders(world.propose_reissue("pieces=2")) == [1, 2]
    expect world.proposed_holders(world.propose_reissue()) == [0, 1, 2]
  })
}
