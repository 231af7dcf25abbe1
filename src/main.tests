// These tests run the real server on a simulated network, disk and clock.
import json
import server/access_test { Customer }
import server/request_search
import server/scenarios { Reply, as_user }
import ./scenes/world {
  UsedPiece, World, add_account, add_organization, destroyed, inspected, is_bad_request,
  is_conflict, log_in, lost, new_member, new_world, opened, own_offices, person, post_merge,
  shown_to, with_broken_seal,
}

with scenarios

pub fn with_server(scene: fn()) {
  scenarios.run(main, settings: ["ADMIN_NAME=root", "ADMIN_PASSWORD=root password"], scene)
}

test "the assessment counts the pieces that are left, and who is nearest to a quorum" {
  with_server(() => {
    world = new_world(own_offices(7)).with_key(4, [0, 1, 2, 3, 4, 5])
    world.employ(2, [2], is_available: false)
    world.employ(3, [4])
    expect world.record(1, lost).status() == 200 and world.record(5, opened).status() == 200

    report = world.assessment()
    expect report.body.starts_with(
      `{"generation":1,"threshold":4,"pieces_issued":6,"pieces_held":5,"pieces_available":4,`
    )
    expect report.contains(`"pieces_at_large":1,"has_quorum_available":true,"is_exposed":false`)
    expect report.json_at("exposure.0")
      .ends_with(`"name":"Office 4"},"known":1,"within_reach":2,"worst_case":3}`)

    world.employ(1, [1], is_available: false)
    expect world.assessment().json_at("has_quorum_available") == "false"
    expect world.client.get("/keys/none/assessment").status() == 404
  })
}

test "pieces from two generations don't add up, and an old generation is still watched" {
  with_server(() => {
    world = new_world(own_offices(3)).with_key(2, [0, 1, 2])
    expect world.record(1, opened).status() == 200
    expect world.reissue(2, [1, 0, 2]).status() == 201
    expect world.record(2, opened, generation: 2).status() == 200
    expect not world.assessment().contains(`"is_exposed":true`)

    expect world.record(2, world.seen_by(0)).status() == 200
    expect world.record(3, destroyed).status() == 200
    report = world.assessment()
    expect report.json_at("is_exposed") == "false"
    expect report.json_at("earlier_generations")
      == `[{"generation":1,"pieces_to_destroy":[1,2],"is_exposed":true}]`
  })
}

// A 2-of-3 key that Persons 0 to 2 held has been reissued to Persons 3 to 5.
fn reissued_world() -> World {
  world = new_world(own_offices(6)).with_key(2, [0, 1, 2])
  expect world.reissue(2, [3, 4, 5]).status() == 201
  world
}

fn World.old_pieces_to_destroy(self) -> Text {
  @assessment().json_at("earlier_generations.0.pieces_to_destroy")
}

test "a reissued key is sound once its old pieces are destroyed, unless they've been seen" {
  with_server(() => {
    world = new_world(own_offices(6)).with_key(2, [0, 1, 2])
    expect world.status() == "sound"
    expect world.reissue(2, [3, 4, 5]).status() == 201
    expect world.status() == "needs_action" and world.action() == "no_action"
    for piece in 1..=3 { expect world.record(piece, destroyed).status() == 200 }
    expect world.status() == "sound"
    for piece in [1, 2] { expect world.record(piece, world.seen_by(0)).status() == 200 }
    expect world.status() == "compromised" and world.action() == "no_action"
  })
}

test "old pieces are listed to destroy only while a later generation can be used" {
  with_server(() => {
    world = reissued_world()
    expect world.assessment().int_at("usable_generation") == 2
    expect world.old_pieces_to_destroy() == "[1,2,3]"

    for who in [3, 4] { world.employ(who, [who], is_available: false) }
    expect world.assessment().int_at("usable_generation") == 1
    expect world.old_pieces_to_destroy() == "[]" and world.status() == "needs_action"

    for who in [0, 1] { world.employ(who, [who], is_available: false) }
    expect world.assessment().json_at("usable_generation") == "null"
    expect world.old_pieces_to_destroy() == "[]" and world.status() == "unusable"
  })
}

test "the assessment warns of a planned handover that a new job has made unsafe" {
  with_server(() => {
    world = new_world(own_offices(4)).with_key(2, [0, 1, 2])
    expect world.plan(1, 3).status() == 200
    expect world.assessment().json_at("blocked_handovers") == "[]"
    world.employ(3, [1])
    expect world.assessment().text_at("blocked_handovers.0.to.name") == "Person 3"
  })
}

test "a holder who leaves is replaced, and a key that's been seen is reissued" {
  with_server(() => {
    world = new_world(own_offices(4)).with_key(2, [0, 1, 2])
    expect world.action() == "no_action"
    world.employ(1, [1], is_available: false)
    report = world.assessment()
    expect report.text_at("recommendation.action") == "replace_custodian"
    expect report.int_at("recommendation.replacements.0.piece") == 2
    expect report.text_at("recommendation.replacements.0.from.name") == "Person 1"
    expect report.text_at("recommendation.replacements.0.to.name") == "Person 3"
    expect world.plan(2, 3).status() == 200 and world.complete(2, 3).status() == 200
    expect world.action() == "no_action"

    for job in [0, 2] { world.employ(2, [job]) }
    expect world.action() == "inspect_seals"
    expect world.assessment().json_at("recommendation.seals_to_inspect") == "[3]"
    for piece in [1, 2] { expect world.record(piece, world.seen_by(1)).status() == 200 }
    expect world.action() == "reissue"
    expect world.assessment().json_at("recommendation.reasons") == `["quorum_seen"]`
    expect world.reissue(2, [0, 2, 3]).status() == 201 and world.action() == "no_action"
  })
}

// Person 3 and Person 4 are colleagues. Piece 2 is planned for Person 3, who then leaves, as does
// the holder of piece 1.
fn world_with_stale_plan(people: Int) -> World {
  world = new_world(own_offices(people)).with_key(2, [0, 1, 2])
  world.employ(4, [3])
  expect world.plan(2, 3).status() == 200
  for who in [3, 0] { world.employ(who, [who], is_available: false) }
  world
}

test "a plan that's in the way is canceled, and the key isn't reissued" {
  with_server(() => {
    world = world_with_stale_plan(5)
    report = world.assessment()
    expect report.text_at("recommendation.action") == "replace_custodian"
    expect report.json_at("recommendation.plans_to_cancel") == "[2]"
    expect report.int_at("recommendation.replacements.size") == 1
    expect report.int_at("recommendation.replacements.0.piece") == 1
    expect report.text_at("recommendation.replacements.0.to.name") == "Person 4"

    expect is_conflict(world.plan(1, 4), "would_act_alone")
    expect world.client.delete("{world.piece(2)}/handover").status() == 204
    expect world.plan(1, 4).status() == 200 and world.complete(1, 4).status() == 200
    expect world.action() == "no_action"
  })
}

test "a plan is left alone if someone else can take the piece" {
  with_server(() => {
    report = world_with_stale_plan(6).assessment()
    expect report.json_at("recommendation.plans_to_cancel") == "[]"
    expect report.text_at("recommendation.replacements.0.to.name") == "Person 5"
  })
}

// The positions of the proposed people.
fn World.proposed_holders(self, proposal: Reply) -> List<Int> {
  List
    .filled_by(proposal.int_at("holders.size"), i => {
      @people.find(proposal.text_at("holders.{i}.id")) else panic("that's a stranger")
    })
    .sorted()
}

// Persons 0 to 4 hold a 3-of-5 key. Persons 0 and 1 are colleagues, and so are Persons 2 and 6.
fn world_with_colleagues() -> World {
  world = new_world(own_offices(7)).with_key(3, [0, 1, 2, 3, 4])
  for who in [3, 4, 5] { world.employ(who, []) }
  world.employ(1, [0])
  world.employ(6, [2])
  world
}

test "a reissue's proposal spreads the pieces, keeps whom it can, and is accepted" {
  with_server(() => {
    world = world_with_colleagues()
    history = world.client.get("{world.key}/history").body
    proposal = world.propose_reissue()
    expect proposal.int_at("threshold") == 3 and proposal.int_at("largest_share") == 1
    chosen = world.proposed_holders(proposal)
    expect chosen is [0 | 1, 2, 3, 4, 5]
    expect world.client.get("{world.key}/history").body == history
    expect world.reissue(3, chosen).status() == 201 and world.action() == "no_action"
  })
}

test "a reissue's proposal can leave people out, and have other numbers" {
  with_server(() => {
    world = world_with_colleagues()
    proposal = world.propose_reissue("without={world.people[3]}")
    expect world.proposed_holders(proposal) is [0, 1, 2, 4, 5 | 6]
    expect proposal.int_at("largest_share") == 2
    expect world.propose_reissue("without={world.people[3]}&threshold=2").body
      == `{"threshold":2,"holders":null,"largest_share":null}`
    fewer = world.propose_reissue("without={world.people[..3].join(",")}&threshold=2&pieces=2")
    expect world.proposed_holders(fewer) == [3, 4]
    expect world.propose_reissue("without=").body == world.propose_reissue().body
    expect world.propose_reissue("pieces=50").json_at("holders") == "null"

    for query in ["pieces=2", "pieces=51", "pieces=x", "threshold=1", "threshold=6"] {
      expect world.propose_reissue(query).status() == 400
    }

    expect world.propose_reissue("without={world.people[0]}&without={world.people[1]}").status()
      == 400
    expect is_bad_request(world.propose_reissue("without={world.people[0]},x"), "unknown_person")
    expect world.client.get("/keys/none/reissue").status() == 404
  })
}

test "an auditor can read a proposal, which passes over a holder with two employers" {
  with_server(() => {
    world = new_world(own_offices(5)).with_key(2, [0, 1, 2])
    world.employ(0, [3, 4])
    world.employ(1, [])
    world.employ(2, [], is_available: false)
    proposal = new_member("ann", "auditor").get("{world.key}/reissue")
    expect world.proposed_holders(proposal) == [1, 3, 4]
  })
}

test "a proposal doesn't favor someone whose piece is leaked, lost or destroyed" {
  with_server(() => {
    world = new_world(own_offices(3)).with_key(2, [0, 1, 2])
    fact = each(`{"type":"inspected","seal_intact":false}`, lost, destroyed)
    expect world.record(1, fact).status() == 200 and world.record(2, opened).status() == 200
    expect world.proposed_holders(world.propose_reissue("pieces=2")) == [1, 2]
    expect world.proposed_holders(world.propose_reissue()) == [0, 1, 2]
  })
}

test "someone who has no piece is recommended before a custodian, unless there's a plan" {
  with_server(() => {
    world = new_world(own_offices(5)).with_key(3, [0, 1, 2, 3])
    world.employ(4, [0])
    world.employ(3, [3], is_available: false)
    expect world.replacements() == ["4 to Person 4"]
    expect world.plan(4, 0).status() == 200 and world.replacements() == ["4 to Person 0"]
  })
}

test "a custodian whose piece is leaked or lost isn't recommended before someone who has none" {
  with_server(() => {
    world = new_world([[], [], [], [], [], []]).with_key(3, [0, 1, 2, 3, 4])
    fact: Text = each(with_broken_seal(inspected), lost)
    expect world.record(2, fact).status() == 200
    world.employ(4, [], is_available: false)
    expect world.replacements() == ["5 to Person 5"]
  })
}

// Gives the next two tests someone in each role, and a request that works for each route.
fn set_up_team(name: Str) -> Customer {
  admin = new_member("{name}-admin", "admin")
  recorder = new_member("{name}-recorder", "recorder")
  auditor = new_member("{name}-auditor", "auditor")
  world =
    new_world(own_offices(4), recorder, prefix: name).with_key(2, [0, 1, 2], "{name}Riigikogu 2027")
  for fact in [opened, world.opening(0), world.handed_to(3), world.seen_by(1), lost] {
    _ = world.record(1, fact)
  }

  _ = world.plan(2, 3)  // This is refused.
  _ = world.record(1, inspected)
  _ = (world.plan(1, 0), world.client.delete("{world.piece(1)}/handover"))
  _ = (world.plan(1, 0), world.complete(1, 0), world.plan(1, 3))
  _ = world.send_minutes(world.add_ceremony(), world.opened_by(3, none))
  _ = (world.propose_reissue(), world.reissue(3, [0, 1, 2]))
  _ = recorder.put(world.add_ceremony(), world.ceremony_plan([3]))
  _ = (world.add_ceremony(), world.hold(world.add_ceremony(), [1, 2, 3], generation: 2))
  tampered = [1, 2, 3].map(piece => UsedPiece { piece, seal_intact: false, new_envelope: "E-new" })
  minutes = json.object().put("generation", 2).put("pieces", tampered).put("note", "Torn")
  _ = recorder.post("{world.add_ceremony()}/minutes", minutes.finish())

  _ = world.with_key(2, [0, 1], "Spent").close("Spent")

  twin = add_organization(recorder, "{name} twin")
  _ = world.record(1, shown_to([twin]))
  _ = recorder.post("/people", person("{name} clerk", [twin]))
  _ = post_merge(recorder, twin, world.offices[0])

  leaver_id = add_account("{name}-leaver", "recorder")
  passwords =
    json.object().put("password", "{name}-leaver password").put("new_password", "a new one")
  leaver = as_user("{name}-leaver")
    .with_login(log_in("{name}-leaver").post("/password", passwords.finish()))
  _ = admin.post("/accounts/{leaver_id}/disable", "")
  Customer {
    people: [admin, recorder, auditor],
    refused: [
      (recorder, "POST /accounts/*"),
      (auditor, "POST PUT DELETE /* except /login /logout /password"),
      (leaver, "/* except /login /healthz"),
    ],
  }
}

test "each route refuses the roles that it isn't for" {
  set_time_limit(5m)
  access_test.run(with_server, set_up_team, [:shared("/*")])
}

test "no sequence of requests breaks a rule" (seed: request_search.Seed) {
  set_time_limit(5m)
  request_search.run(with_server, seed, set_up_team)
}
