// These tests run the real server on a simulated network, disk and clock.
import json
import tasks
import server/access_test { Customer }
import server/request_search
import server/scenarios { Reply, as_user }
import ./scenes/world {
  UsedPiece, World, add_account, add_organization, destroyed, inspected, is_bad_request,
  is_conflict, log_in, lost, names_at, new_member, new_world, numbered, opened, own_offices, person,
  post_merge, proposed_attendees, sealed_in, shown_to, with_broken_seal,
}

with scenarios

pub fn with_server(scene: fn()) {
  scenarios.run(main, settings: ["ADMIN_NAME=root", "ADMIN_PASSWORD=root password"], scene)
}

test "the assessment counts the pieces that are left, and who is nearest to a quorum" {
  with_server(() => {
    world = new_world(own_offices(7)).with_key(4, [0, 1, 2, 3, 4, 5])
    world.employ(2, [2], is_available: false)
    world.employ(3, [4])
    expect world.record(1, lost).status() == 200 and world.record(5, opened).status() == 200

    report = world.assessment()
    expect report.body.starts_with(
      `{"generation":1,"threshold":4,"pieces_issued":6,"pieces_held":5,"pieces_available":4,`
    )
    expect report.contains(`"pieces_at_large":1,"has_quorum_available":true,"is_exposed":false`)
    expect report.json_at("exposure.0")
      .ends_with(`"name":"Office 4"},"known":1,"within_reach":2,"worst_case":3}`)

    world.employ(1, [1], is_available: false)
    expect world.assessment().json_at("has_quorum_available") == "false"
    expect world.client.get("/keys/none/assessment").status() == 404
  })
}

test "pieces from two generations don't add up, and an old generation is still watched" {
  with_server(() => {
    world = new_world(own_offices(3)).with_key(2, [0, 1, 2])
    expect world.record(1, opened).status() == 200
    expect world.reissue(2, [1, 0, 2]).status() == 201
    expect world.record(2, opened, generation: 2).status() == 200
    expect not world.assessment().contains(`"is_exposed":true`)

    expect world.record(2, world.seen_by(0)).status() == 200
    expect world.record(3, destroyed).status() == 200
    report = world.assessment()
    expect report.json_at("is_exposed") == "false"
    expect report.json_at("earlier_generations")
      == `[{"generation":1,"pieces_to_destroy":[1,2],"is_exposed":true}]`
  })
}

// A 2-of-3 key that Persons 0 to 2 held has been reissued to Persons 3 to 5.
fn reissued_world() -> World {
  world = new_world(own_offices(6)).with_key(2, [0, 1, 2])
  expect world.reissue(2, [3, 4, 5]).status() == 201
  world
}

fn World.old_pieces_to_destroy(self) -> Text {
  @assessment().json_at("earlier_generations.0.pieces_to_destroy")
}

test "a reissued key is sound once its old pieces are destroyed, unless they've been seen" {
  with_server(() => {
    world = new_world(own_offices(6)).with_key(2, [0, 1, 2])
    expect world.status() == "sound"
    expect world.reissue(2, [3, 4, 5]).status() == 201
    expect world.status() == "needs_action" and world.action() == "no_action"
    for piece in 1..=3 { expect world.record(piece, destroyed).status() == 200 }
    expect world.status() == "sound"
    for piece in [1, 2] { expect world.record(piece, world.seen_by(0)).status() == 200 }
    expect world.status() == "compromised" and world.action() == "no_action"
  })
}

test "old pieces are listed to destroy only while a later generation can be used" {
  with_server(() => {
    world = reissued_world()
    expect world.assessment().int_at("usable_generation") == 2
    expect world.old_pieces_to_destroy() == "[1,2,3]"

    for who in [3, 4] { world.employ(who, [who], is_available: false) }
    expect world.assessment().int_at("usable_generation") == 1
    expect world.old_pieces_to_destroy() == "[]" and world.status() == "needs_action"

    for who in [0, 1] { world.employ(who, [who], is_available: false) }
    expect world.assessment().json_at("usable_generation") == "null"
    expect world.old_pieces_to_destroy() == "[]" and world.status() == "unusable"
  })
}

test "the assessment warns of a planned handover that a new job has made unsafe" {
  with_server(() => {
    world = new_world(own_offices(4)).with_key(2, [0, 1, 2])
    expect world.plan(1, 3).status() == 200
    expect world.assessment().json_at("blocked_handovers") == "[]"
    world.employ(3, [1])
    expect world.assessment().text_at("blocked_handovers.0.to.name") == "Person 3"
  })
}

test "a holder who leaves is replaced, and a key that's been seen is reissued" {
  with_server(() => {
    world = new_world(own_offices(4)).with_key(2, [0, 1, 2])
    expect world.action() == "no_action"
    world.employ(1, [1], is_available: false)
    report = world.assessment()
    expect report.text_at("recommendation.action") == "replace_custodian"
    expect report.int_at("recommendation.replacements.0.piece") == 2
    expect report.text_at("recommendation.replacements.0.from.name") == "Person 1"
    expect report.text_at("recommendation.replacements.0.to.name") == "Person 3"
    expect world.plan(2, 3).status() == 200 and world.complete(2, 3).status() == 200
    expect world.action() == "no_action"

    for job in [0, 2] { world.employ(2, [job]) }
    expect world.action() == "inspect_seals"
    expect world.assessment().json_at("recommendation.seals_to_inspect") == "[3]"
    for piece in [1, 2] { expect world.record(piece, world.seen_by(1)).status() == 200 }
    expect world.action() == "reissue"
    expect world.assessment().json_at("recommendation.reasons") == `["quorum_seen"]`
    expect world.reissue(2, [0, 2, 3]).status() == 201 and world.action() == "no_action"
  })
}

// Person 3 and Person 4 are colleagues. Piece 2 is planned for Person 3, who then leaves, as does
// the holder of piece 1.
fn world_with_stale_plan(people: Int) -> World {
  world = new_world(own_offices(people)).with_key(2, [0, 1, 2])
  world.employ(4, [3])
  expect world.plan(2, 3).status() == 200
  for who in [3, 0] { world.employ(who, [who], is_available: false) }
  world
}

test "a plan that's in the way is canceled, and the key isn't reissued" {
  with_server(() => {
    world = world_with_stale_plan(5)
    report = world.assessment()
    expect report.text_at("recommendation.action") == "replace_custodian"
    expect report.json_at("recommendation.plans_to_cancel") == "[2]"
    expect report.int_at("recommendation.replacements.size") == 1
    expect report.int_at("recommendation.replacements.0.piece") == 1
    expect report.text_at("recommendation.replacements.0.to.name") == "Person 4"

    expect is_conflict(world.plan(1, 4), "would_act_alone")
    expect world.client.delete("{world.piece(2)}/handover").status() == 204
    expect world.plan(1, 4).status() == 200 and world.complete(1, 4).status() == 200
    expect world.action() == "no_action"
  })
}

test "a plan is left alone if someone else can take the piece" {
  with_server(() => {
    report = world_with_stale_plan(6).assessment()
    expect report.json_at("recommendation.plans_to_cancel") == "[]"
    expect report.text_at("recommendation.replacements.0.to.name") == "Person 5"
  })
}

// The positions of the proposed people.
fn World.proposed_holders(self, proposal: Reply) -> List<Int> {
  List
    .filled_by(proposal.int_at("holders.size"), i => {
      @people.find(proposal.text_at("holders.{i}.id")) else panic("that's a stranger")
    })
    .sorted()
}

// Persons 0 to 4 hold a 3-of-5 key. Persons 0 and 1 are colleagues, and so are Persons 2 and 6.
fn world_with_colleagues() -> World {
  world = new_world(own_offices(7)).with_key(3, [0, 1, 2, 3, 4])
  for who in [3, 4, 5] { world.employ(who, []) }
  world.employ(1, [0])
  world.employ(6, [2])
  world
}

test "a reissue's proposal spreads the pieces, keeps whom it can, and is accepted" {
  with_server(() => {
    world = world_with_colleagues()
    history = world.client.get("{world.key}/history").body
    proposal = world.propose_reissue()
    expect proposal.int_at("threshold") == 3 and proposal.int_at("largest_share") == 1
    chosen = world.proposed_holders(proposal)
    expect chosen is [0 | 1, 2, 3, 4, 5]
    expect world.client.get("{world.key}/history").body == history
    expect world.reissue(3, chosen).status() == 201 and world.action() == "no_action"
  })
}

test "a reissue's proposal can leave people out, and have other numbers" {
  with_server(() => {
    world = world_with_colleagues()
    proposal = world.propose_reissue("without={world.people[3]}")
    expect world.proposed_holders(proposal) is [0, 1, 2, 4, 5 | 6]
    expect proposal.int_at("largest_share") == 2
    expect world.propose_reissue("without={world.people[3]}&threshold=2").body
      == `{"threshold":2,"holders":null,"largest_share":null}`
    fewer = world.propose_reissue("without={world.people[..3].join(",")}&threshold=2&pieces=2")
    expect world.proposed_holders(fewer) == [3, 4]
    expect world.propose_reissue("without=").body == world.propose_reissue().body
    expect world.propose_reissue("pieces=50").json_at("holders") == "null"

    for query in ["pieces=2", "pieces=51", "pieces=x", "threshold=1", "threshold=6"] {
      expect world.propose_reissue(query).status() == 400
    }

    expect world.propose_reissue("without={world.people[0]}&without={world.people[1]}").status()
      == 400
    expect is_bad_request(world.propose_reissue("without={world.people[0]},x"), "unknown_person")
    expect world.client.get("/keys/none/reissue").status() == 404
  })
}

test "an auditor can read a proposal, which passes over a holder with two employers" {
  with_server(() => {
    world = new_world(own_offices(5)).with_key(2, [0, 1, 2])
    world.employ(0, [3, 4])
    world.employ(1, [])
    world.employ(2, [], is_available: false)
    proposal = new_member("ann", "auditor").get("{world.key}/reissue")
    expect world.proposed_holders(proposal) == [1, 3, 4]
  })
}

test "a proposal doesn't favor someone whose piece is leaked, lost or destroyed" {
  with_server(() => {
    world = new_world(own_offices(3)).with_key(2, [0, 1, 2])
    fact = each(`{"type":"inspected","seal_intact":false}`, lost, destroyed)
    expect world.record(1, fact).status() == 200 and world.record(2, opened).status() == 200
    expect world.proposed_holders(world.propose_reissue("pieces=2")) == [1, 2]
    expect world.proposed_holders(world.propose_reissue()) == [0, 1, 2]
  })
}

test "the proposed attendees follow absences, losses and a reissue" {
  with_server(() => {
    world = new_world(own_offices(5)).with_key(2, [0, 1, 2, 3, 4])
    path = world.add_ceremony()
    expect proposed_attendees(world.client.get(path)) == ["Person 0", "Person 1"]
    expect proposed_attendees(world.client.put(path, world.ceremony_plan([0])))
      == ["Person 1", "Person 2"]
    world.employ(1, [1], is_available: false)
    expect world.record(3, lost).status() == 200
    expect proposed_attendees(world.client.get(path)) == ["Person 3", "Person 4"]

    // Person 3 still has an old piece, which doesn't make up the numbers.
    expect world.reissue(2, [0, 4]).status() == 201
    expect world.client.get(path).json_at("proposal") == "null"
    expect world.client.get("{world.key}/ceremonies").text_at("ceremonies.0.date") == "2027-03-07"
  })
}

test "a proposal warns of an employer that could have a quorum with a lost piece" {
  with_server(() => {
    world = new_world(own_offices(5)).with_key(3, [0, 1, 2, 3, 4])
    world.employ(1, [0])
    expect world.record(5, lost).status() == 200
    shown = world.client.post("{world.key}/ceremonies", world.ceremony_plan([3]))
    expect proposed_attendees(shown) == ["Person 0", "Person 1", "Person 2"]
    expect shown.json_at("proposal.would_know_quorum") == "[]"
    expect shown.int_at("proposal.would_expose.size") == 1
    expect shown.text_at("proposal.would_expose.0.name") == "Office 0"
  })
}

test "the pieces used at a ceremony are known to their holders, and its minutes are final" {
  with_server(() => {
    world = new_world(own_offices(3)).with_key(2, [0, 1, 2])
    path = world.add_ceremony()
    held = world.hold(path, [3, 2])
    expect held.text_at("minutes.pieces.0.holder") == world.people[2]
      and held.json_at("proposal") == "null"
    generation = world.generation()
    expect [0, 1, 2].map(i => generation.int_at("pieces.{i}.known_to.size")) == [0, 2, 2]
    expect generation.text_at("pieces.1.envelope") == "E-new"

    expect is_conflict(world.hold(path, [1, 2]), "already_held")
    expect is_conflict(world.client.put(path, world.ceremony_plan([])), "already_held")
    expect proposed_attendees(world.client.get(world.add_ceremony())) == ["Person 1", "Person 2"]
  })
}

test "minutes without a quorum of pieces in hand are refused, and open nothing" {
  with_server(() => {
    world = new_world(own_offices(3)).with_key(2, [0, 1, 2])
    path = world.add_ceremony()
    expect world.record(3, lost).status() == 200
    expect is_conflict(world.hold(path, [1]), "no_quorum")
    expect world.hold(path, [1, 1]).status() == 400
    expect is_conflict(world.hold(path, [1, 3]), "piece_lost")
    expect world.hold(path, [1, 4]).status() == 404
    expect world.generation().int_at("pieces.0.known_to.size") == 0
  })
}

test "minutes don't guess who opened a piece that has changed hands" {
  with_server(() => {
    world = new_world(own_offices(4)).with_key(2, [0, 1, 2])
    path = world.add_ceremony()
    expect world.record(1, world.handed_to(3)).status() == 200
    before = world.snapshot(path)
    for refused in [world.hold(path, [1, 2]), world.record(1, opened)] {
      expect is_conflict(refused, "holder_needed")
    }

    expect world.snapshot(path) == before
  })
}

test "minutes can only name someone who has held the piece, and an opening only today's holder" {
  with_server(() => {
    world = new_world(own_offices(4)).with_key(2, [0, 1, 2])
    path = world.add_ceremony()
    expect world.record(1, world.handed_to(3)).status() == 200
    before = world.snapshot(path)
    for refused in [
      world.send_minutes(path, world.opened_by(2, "E-9")),
      world.record(1, world.opening(0)),
      world.record(2, `{"type":"opened","holder":"x","seal_intact":true}`),
    ] {
      expect is_conflict(refused, "not_holder")
    }

    expect world.snapshot(path) == before
    expect world.record(1, world.opening(3)).text_at("known_to.1.name") == "Person 3"
  })
}

test "who opened a piece is asked only if nothing else is wrong" {
  with_server(() => {
    world = new_world(own_offices(4)).with_key(2, [0, 1, 2])
    path = world.add_ceremony()
    for piece in [1, 2] {
      expect world.record(piece, world.handed_to(3)).status() == 200
    }

    expect world.record(2, destroyed).status() == 200
    expect world.record(3, lost).status() == 200
    expect is_conflict(world.hold(path, [1]), "no_quorum")
    expect is_conflict(world.hold(path, [1, 2]), "piece_destroyed")
    expect is_conflict(world.hold(path, [1, 3]), "piece_lost")
    expect world.hold(path, [1, 4]).status() == 404
    expect is_conflict(world.record(2, opened), "piece_destroyed")
  })
}

test "late minutes show the former holder, and everyone since if the piece was left open" {
  with_server(() => {
    world = new_world([[], [], [], []]).with_key(2, [0, 1, 2])
    expect world.record(1, world.handed_to(3)).status() == 200
    envelope: Text? = each(some("E-9"), none)
    held = world.send_minutes(world.add_ceremony(), world.opened_by(0, envelope))
    expect [0, 1].map(i => held.text_at("minutes.pieces.{i}.holder")) == world.people[..2]

    shown = world.generation()
    expect shown.text_at("pieces.0.holder.name") == "Person 3"
    expect shown.json_at("pieces.0.envelope") == json.encode(envelope)
    expect shown.json_at("pieces.0.is_leaked") == "false"
    expect names_at(shown, "pieces.0.known_to").keys()
      == if envelope is none { ["Person 0", "Person 3"] } else { ["Person 0"] }
    expect is_conflict(world.plan(3, 0), "would_act_alone")
  })
}

test "minutes may use a destroyed piece, but not a lost one, if they name who opened it" {
  with_server(() => {
    world = new_world([[], [], [], []]).with_key(2, [0, 1, 2])
    path = world.add_ceremony()
    for fact in [world.handed_to(3), destroyed] { expect world.record(1, fact).status() == 200 }
    expect world.record(3, lost).status() == 200
    (opener, envelope, knowers): (Int, Text?, List<Text>) = each(
      (0, some("E-9"), ["Person 0"]),
      (0, none, ["Person 0", "Person 3"]),
      (3, some("E-9"), ["Person 3"]),
      (3, none, ["Person 3"]),
    )

    used = world.opened_by(opener, envelope)
    third = UsedPiece { piece: 3, holder: world.people[2], new_envelope: none }
    expect is_conflict(world.send_minutes(path, used + [third]), "piece_lost")
    expect is_conflict(world.record(1, world.opening(3)), "piece_destroyed")
    expect world.send_minutes(path, used).text_at("minutes.pieces.0.holder") == world.people[opener]

    shown = world.generation()
    expect shown.text_at("pieces.0.whereabouts") == "destroyed"
    expect shown.json_at("pieces.0.could_open") == "[]"
    expect names_at(shown, "pieces.0.known_to").keys() == knowers
  })
}

type Carrier = Int where 0 <= it < 4

type Carriers = List<Carrier> where it.size <= 3

// Hands piece 1 to each of them in turn, unless they have it.
fn World.pass_along(self, carriers: [Carrier], generation: Int) {
  for who in carriers {
    reply = @record(1, @handed_to(who), generation)
    expect reply.status() == 200 or is_conflict(reply, "already_holder")
  }
}

// The same things happen to two generations, but the second one's minutes are entered last.
test "an opening counts against whoever made it, however late it's entered" (
  earlier: Carriers,
  later: Carriers,
  is_named: Bool,
  seal_intact: Bool,
  is_resealed: Bool,
) {
  with_server(() => {
    world = new_world(own_offices(5)).with_key(2, [0, 1])
    opener = earlier.last() else 0
    first = UsedPiece {
      piece: 1,
      holder: if is_named { world.people[opener] } else { none },
      seal_intact,
      new_envelope: if is_resealed { "E-9" } else { none },
    }

    used = [first, UsedPiece { piece: 2, new_envelope: none }]
    for generation in [2, 3] {
      expect world.reissue(2, [0, 4], numbered("G{generation}", 2)).status() == 201
      world.pass_along(earlier, generation)
    }

    _ = world.send_minutes(world.add_ceremony(), used, 2)
    for generation in [2, 3] { world.pass_along(later, generation) }
    late = world.send_minutes(world.add_ceremony(), used, 3)
    if not is_named and (earlier + later).any(who => who != 0) {
      expect is_conflict(late, "holder_needed")
      return
    }

    expect late.text_at("minutes.pieces.0.holder") == world.people[opener]
    expect is_conflict(world.plan(2, opener, 3), "would_act_alone")
    (on_time, entered_late) = (world.generation(2), world.generation(3))
    known_to = names_at(entered_late, "pieces.0.known_to")
    expect known_to.has("Person {opener}") and known_to.has("Office {opener}")
    expect entered_late.json_at("pieces.0.is_leaked") == on_time.json_at("pieces.0.is_leaked")

    // Minutes that name today's holder are taken to be of today.
    if later.last() != opener {
      expect known_to.has_all(names_at(on_time, "pieces.0.known_to"))
    }
  })
}

test "a broken seal on a piece that's open on record waits for the missing resealing" {
  with_server(() => {
    world = new_world(own_offices(4)).with_key(2, [0, 1, 2])
    path = world.add_ceremony()
    expect world.record(1, opened).status() == 200 and world.plan(1, 3).status() == 200
    before = world.snapshot(path)
    torn = [
      UsedPiece { piece: 1, seal_intact: false, new_envelope: none },
      UsedPiece { piece: 2, new_envelope: "E-8" },
    ]

    expect is_conflict(world.send_minutes(path, torn), "not_sealed")
    for fact in [inspected, opened, destroyed, world.handed_to(3)] {
      expect is_conflict(world.record(1, with_broken_seal(fact)), "not_sealed")
    }

    expect is_conflict(world.complete(1, 3, seal_intact: false), "not_sealed")
    expect world.snapshot(path) == before

    expect world.record(1, sealed_in("E-9")).status() == 200
    expect world.send_minutes(path, torn).status() == 200
    shown = world.generation()
    expect shown.json_at("pieces.0.envelope") == "null"
      and shown.json_at("pieces.0.is_leaked") == "true"
    expect world.status() == "compromised"
    expect world.record(1, with_broken_seal(world.handed_to(3))).status() == 200
  })
}

test "not_sealed comes after every other refusal, and isn't given for a former holder's minutes" {
  with_server(() => {
    world = new_world(own_offices(5)).with_key(2, [0, 1, 2])
    path = world.add_ceremony()
    for (piece, fact) in [(1, opened), (1, world.handed_to(3)), (2, world.handed_to(4))] {
      expect world.record(piece, fact).status() == 200
    }

    torn = UsedPiece { piece: 1, holder: world.people[3], seal_intact: false, new_envelope: none }
    unnamed = UsedPiece { piece: 2, new_envelope: none }
    expect is_conflict(world.send_minutes(path, [torn]), "no_quorum")
    expect is_conflict(world.send_minutes(path, [torn, unnamed]), "holder_needed")
    expect is_conflict(world.record(1, with_broken_seal(opened)), "holder_needed")
    expect is_conflict(world.record(1, with_broken_seal(world.handed_to(3))), "already_holder")
    expect world.plan(1, 0).status() == 200
    world.employ(0, [4])
    expect is_conflict(world.complete(1, 0, seal_intact: false), "would_act_alone")

    is_destroyed = each(true, false)
    if is_destroyed { expect world.record(1, destroyed).status() == 200 }
    late = UsedPiece { ..torn, holder: world.people[if is_destroyed { 3 } else { 0 }] }
    expect world.send_minutes(path, [late, UsedPiece { ..unnamed, piece: 3 }]).status() == 200
    expect world.generation().json_at("pieces.0.is_leaked") == "true"
  })
}

// Person 0 holds piece 1 of a 2-of-3 key, and has moved from Office 0 to Office 2. Person 3 works
// at Office 0.
fn world_after_move() -> World {
  world = new_world([[0], [], [], [0]]).with_key(2, [0, 1, 2])
  world.employ(0, [2])
  world
}

test "an opening waits until a former employer is recorded as having seen the piece, or cleared" {
  with_server(() => {
    world = world_after_move()
    path = world.add_ceremony()
    before = world.snapshot(path)
    for refused in [world.hold(path, [1, 2]), world.hold(path, [2, 1]), world.record(1, opened)] {
      expect is_conflict(refused, "former_employer")
        and refused.text_at("message").contains("Office 0")
    }

    expect world.snapshot(path) == before
    was_seen = each(true, false)
    fact: Text = if was_seen { shown_to([world.offices[0]]) } else { inspected }
    expect world.record(1, fact).status() == 200 and world.hold(path, [1, 2]).status() == 200
    if was_seen {
      expect world.knowers(1) == ["Office 0", "Office 2", "Person 0"]
      expect is_conflict(world.plan(3, 3), "would_act_alone")
    } else {
      expect world.knowers(1) == ["Office 2", "Person 0"] and world.plan(3, 3).status() == 200
    }
  })
}

test "an employer that's been merged away doesn't hold up minutes" {
  with_server(() => {
    world = new_world([[1], [], []]).with_key(2, [0, 1, 2])
    expect world.merge(1, 0).status() == 200
    expect world.hold(world.add_ceremony(), [1, 2]).status() == 200
    expect world.knowers(1) == ["Office 0", "Person 0"]
  })
}

test "a former employer that's merged away is waited for under the name that was kept" {
  with_server(() => {
    world = world_after_move()
    expect world.merge(0, 1).status() == 200
    expect world.record(1, opened).text_at("party.name") == "Office 1"
    expect world.record(1, shown_to([world.offices[1]])).status() == 200
    expect world.record(1, opened).status() == 200
  })
}

test "former_employer comes after every other refusal, and isn't given for a broken seal" {
  with_server(() => {
    world = world_after_move()
    path = world.add_ceremony()
    for (piece, fact) in [(2, world.handed_to(3)), (3, lost)] {
      expect world.record(piece, fact).status() == 200
    }

    expect is_conflict(world.hold(path, [1]), "no_quorum")
    expect is_conflict(world.hold(path, [1, 2]), "holder_needed")
    expect is_conflict(world.hold(path, [1, 3]), "piece_lost")
    expect is_conflict(world.record(1, world.opening(1)), "not_holder")
    expect world.record(1, `{"type":"opened","seal_intact":false}`).status() == 200
    expect world.knowers(1) == ["Office 0", "Office 2", "Person 0"]
  })
}

// The numbers of a proposal's "attendees" or "reserves".
fn proposed_pieces(ceremony: Reply, list: Str) -> List<Int> {
  List.filled_by(
    ceremony.int_at("proposal.{list}.size"),
    i => ceremony.int_at("proposal.{list}.{i}.piece"),
  )
}

test "a proposal leaves out a piece that's to be handed over, if a quorum can come without it" {
  with_server(() => {
    world = new_world([[0], [], [], [], []]).with_key(2, [0, 1, 2, 3])
    expect world.record(1, world.seen_by(4)).status() == 200
    world.employ(1, [0])
    expect world.replacements() == ["1 to Person 4"]

    path = world.add_ceremony()
    forced = world.client.put(path, world.ceremony_plan([2, 3]))
    expect proposed_pieces(forced, "attendees") == [1, 2]
    expect names_at(forced, "proposal.would_know_quorum").keys() == ["Office 0"]

    shown = world.client.put(path, world.ceremony_plan([]))
    chosen = proposed_pieces(shown, "attendees")
    expect chosen == [2, 3] and proposed_pieces(shown, "reserves") == [1, 4]
    expect world.hold(path, chosen).status() == 200 and world.replacements() == ["1 to Person 4"]
    expect world.plan(1, 4).status() == 200 and world.complete(1, 4).status() == 200
    expect world.status() == "sound"
  })
}

test "a ceremony that's planned at the moment of a move gets the proposal for whichever came first" {
  with_server(() => {
    world = new_world([[0], [], [], [], []]).with_key(2, [0, 1, 2, 3])
    replies = simulate(only: [], () => tasks.map_index(2, i => match i {
      0 => world.client.post("{world.key}/ceremonies", world.ceremony_plan([]))
      else => world.client.put("/people/{world.people[1]}", person("Person 1", [world.offices[0]]))
    }))

    first = world.client.get("{world.key}/history").text_at("entries.1.event.type")
    expected: List<Int> = if first == "employers_changed" { [2, 3] } else { [1, 2] }
    expect proposed_pieces(replies[0], "attendees") == expected and replies[1].status() == 200
  })
}

test "someone who has no piece is recommended before a custodian, unless there's a plan" {
  with_server(() => {
    world = new_world(own_offices(5)).with_key(3, [0, 1, 2, 3])
    world.employ(4, [0])
    world.employ(3, [3], is_available: false)
    expect world.replacements() == ["4 to Person 4"]
    expect world.plan(4, 0).status() == 200 and world.replacements() == ["4 to Person 0"]
  })
}

test "a custodian whose piece is leaked or lost isn't recommended before someone who has none" {
  with_server(() => {
    world = new_world([[], [], [], [], [], []]).with_key(3, [0, 1, 2, 3, 4])
    fact: Text = each(with_broken_seal(inspected), lost)
    expect world.record(2, fact).status() == 200
    world.employ(4, [], is_available: false)
    expect world.replacements() == ["5 to Person 5"]
  })
}

// Gives the next two tests someone in each role, and a request that works for each route.
fn set_up_team(name: Str) -> Customer {
  admin = new_member("{name}-admin", "admin")
  recorder = new_member("{name}-recorder", "recorder")
  auditor = new_member("{name}-auditor", "auditor")
  world =
    new_world(own_offices(4), recorder, prefix: name).with_key(2, [0, 1, 2], "{name}Riigikogu 2027")
  for fact in [opened, world.opening(0), world.handed_to(3), world.seen_by(1), lost] {
    _ = world.record(1, fact)
  }

  _ = world.plan(2, 3)  // This is refused.
  _ = world.record(1, inspected)
  _ = (world.plan(1, 0), world.client.delete("{world.piece(1)}/handover"))
  _ = (world.plan(1, 0), world.complete(1, 0), world.plan(1, 3))
  _ = world.send_minutes(world.add_ceremony(), world.opened_by(3, none))
  _ = (world.propose_reissue(), world.reissue(3, [0, 1, 2]))
  _ = recorder.put(world.add_ceremony(), world.ceremony_plan([3]))
  _ = (world.add_ceremony(), world.hold(world.add_ceremony(), [1, 2, 3], generation: 2))
  tampered = [1, 2, 3].map(piece => UsedPiece { piece, seal_intact: false, new_envelope: "E-new" })
  minutes = json.object().put("generation", 2).put("pieces", tampered).put("note", "Torn")
  _ = recorder.post("{world.add_ceremony()}/minutes", minutes.finish())

  _ = world.with_key(2, [0, 1], "Spent").close("Spent")

  twin = add_organization(recorder, "{name} twin")
  _ = world.record(1, shown_to([twin]))
  _ = recorder.post("/people", person("{name} clerk", [twin]))
  _ = post_merge(recorder, twin, world.offices[0])

  leaver_id = add_account("{name}-leaver", "recorder")
  passwords =
    json.object().put("password", "{name}-leaver password").put("new_password", "a new one")
  leaver = as_user("{name}-leaver")
    .with_login(log_in("{name}-leaver").post("/password", passwords.finish()))
  _ = admin.post("/accounts/{leaver_id}/disable", "")
  Customer {
    people: [admin, recorder, auditor],
    refused: [
      (recorder, "POST /accounts/*"),
      (auditor, "POST PUT DELETE /* except /login /logout /password"),
      (leaver, "/* except /login /healthz"),
    ],
  }
}

test "each route refuses the roles that it isn't for" {
  set_time_limit(5m)
  access_test.run(with_server, set_up_team, [:shared("/*")])
}

test "no sequence of requests breaks a rule" (seed: request_search.Seed) {
  set_time_limit(5m)
  request_search.run(with_server, seed, set_up_team)
}
