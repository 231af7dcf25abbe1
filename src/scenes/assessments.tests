// An assessment's counts, its status and the pieces that it lists to destroy.
import server/scenarios
import ../main { with_server }
import ./world { World, destroyed, is_conflict, lost, new_world, opened, own_offices }

with scenarios

// A 2-of-3 key that Persons 0 to 2 held has been reissued to Persons 3 to 5.
fn reissued_world() -> World {
  world = new_world(own_offices(6)).with_key(2, [0, 1, 2])
  expect world.reissue(2, [3, 4, 5]).status() == 201
  world
}

fn World.old_pieces_to_destroy(self) -> Text {
  @assessment().json_at("earlier_generations.0.pieces_to_destroy")
}

test "the assessment counts the pieces that are left, and who is nearest to a quorum" {
  with_server(() => {
    world = new_world(own_offices(7)).with_key(4, [0, 1, 2, 3, 4, 5])
    world.employ(2, [2], is_available: false)
    world.employ(3, [4])
    expect world.record(1, lost).status() == 200 and world.record(5, opened).status() == 200

    report = world.assessment()
    expect report.body.starts_with(
      `{"generation":1,"threshold":4,"pieces_issued":6,"pieces_held":5,"pieces_available":4,`
    )
    expect report.contains(`"pieces_at_large":1,"has_quorum_available":true,"is_exposed":false`)
    expect report.json_at("exposure.0")
      .ends_with(`"name":"Office 4"},"known":1,"within_reach":2,"worst_case":3}`)

    world.employ(1, [1], is_available: false)
    expect world.assessment().json_at("has_quorum_available") == "false"
    expect world.client.get("/keys/none/assessment").status() == 404
  })
}

test "pieces from two generations don't add up, and an old generation is still watched" {
  with_server(() => {
    world = new_world(own_offices(3)).with_key(2, [0, 1, 2])
    expect world.record(1, opened).status() == 200
    expect world.reissue(2, [1, 0, 2]).status() == 201
    expect world.record(2, opened, generation: 2).status() == 200
    expect not world.assessment().contains(`"is_exposed":true`)

    expect world.record(2, world.seen_by(0)).status() == 200
    expect world.record(3, destroyed).status() == 200
    report = world.assessment()
    expect report.json_at("is_exposed") == "false"
    expect report.json_at("earlier_generations")
      == `[{"generation":1,"pieces_to_destroy":[1,2],"is_exposed":true}]`
  })
}

test "a reissued key is sound once its old pieces are destroyed, unless they've been seen" {
  with_server(() => {
    world = new_world(own_offices(6)).with_key(2, [0, 1, 2])
    expect world.status() == "sound"
    expect world.reissue(2, [3, 4, 5]).status() == 201
    expect world.status() == "needs_action" and world.action() == "no_action"
    for piece in 1..=3 { expect world.record(piece, destroyed).status() == 200 }
    expect world.status() == "sound"
    for piece in [1, 2] { expect world.record(piece, world.seen_by(0)).status() == 200 }
    expect world.status() == "compromised" and world.action() == "no_action"
  })
}

test "old pieces are listed to destroy only while a later generation can be used" {
  with_server(() => {
    world = reissued_world()
    expect world.assessment().int_at("usable_generation") == 2
    expect world.old_pieces_to_destroy() == "[1,2,3]"

    for who in [3, 4] { world.employ(who, [who], is_available: false) }
    expect world.assessment().int_at("usable_generation") == 1
    expect world.old_pieces_to_destroy() == "[]" and world.status() == "needs_action"

    for who in [0, 1] { world.employ(who, [who], is_available: false) }
    expect world.assessment().json_at("usable_generation") == "null"
    expect world.old_pieces_to_destroy() == "[]" and world.status() == "unusable"
  })
}

test "the assessment warns of a planned handover that a new job has made unsafe" {
  with_server(() => {
    world = new_world(own_offices(4)).with_key(2, [0, 1, 2])
    expect world.plan(1, 3).status() == 200
    expect world.assessment().json_at("blocked_handovers") == "[]"
    world.employ(3, [1])
    expect world.assessment().text_at("blocked_handovers.0.to.name") == "Person 3"
  })
}

test "a blocked handover is no longer listed after a reissue, though it's still refused" {
  with_server(() => {
    world = new_world([[], [], [], []]).with_key(2, [0, 1, 2])
    expect world.plan(1, 3).status() == 200
    world.employ(3, [], is_available: false)
    report = world.assessment()
    expect report.int_at("blocked_handovers.size") == 1
    expect report.int_at("blocked_handovers.0.piece") == 1

    expect world.reissue(2, [0, 1, 2]).status() == 201
    expect world.assessment().json_at("blocked_handovers") == "[]"
    expect is_conflict(world.complete(1, 3), "unavailable")
  })
}
