// What an assessment recommends. src/advice.tests has the finer cases.
import server/scenarios
import ../main { with_server }
import ./world { World, inspected, is_conflict, lost, new_world, own_offices, with_broken_seal }

with scenarios

// Person 3 and Person 4 are colleagues. Piece 2 is planned for Person 3, who then leaves, as does
// the holder of piece 1.
fn world_with_stale_plan(people: Int) -> World {
  world = new_world(own_offices(people)).with_key(2, [0, 1, 2])
  world.employ(4, [3])
  expect world.plan(2, 3).status() == 200
  for who in [3, 0] { world.employ(who, [who], is_available: false) }
  world
}

test "a holder who leaves is replaced, and a key that's been seen is reissued" {
  with_server(() => {
    world = new_world(own_offices(4)).with_key(2, [0, 1, 2])
    expect world.action() == "no_action"
    world.employ(1, [1], is_available: false)
    report = world.assessment()
    expect report.text_at("recommendation.action") == "replace_custodian"
    expect report.int_at("recommendation.replacements.0.piece") == 2
    expect report.text_at("recommendation.replacements.0.from.name") == "Person 1"
    expect report.text_at("recommendation.replacements.0.to.name") == "Person 3"
    expect world.plan(2, 3).status() == 200 and world.complete(2, 3).status() == 200
    expect world.action() == "no_action"

    for job in [0, 2] { world.employ(2, [job]) }
    expect world.action() == "inspect_seals"
    expect world.assessment().json_at("recommendation.seals_to_inspect") == "[3]"
    for piece in [1, 2] { expect world.record(piece, world.seen_by(1)).status() == 200 }
    expect world.action() == "reissue"
    expect world.assessment().json_at("recommendation.reasons") == `["quorum_seen"]`
    expect world.reissue(2, [0, 2, 3]).status() == 201 and world.action() == "no_action"
  })
}

test "a plan that's in the way is canceled, and the key isn't reissued" {
  with_server(() => {
    world = world_with_stale_plan(5)
    report = world.assessment()
    expect report.text_at("recommendation.action") == "replace_custodian"
    expect report.json_at("recommendation.plans_to_cancel") == "[2]"
    expect report.int_at("recommendation.replacements.size") == 1
    expect report.int_at("recommendation.replacements.0.piece") == 1
    expect report.text_at("recommendation.replacements.0.to.name") == "Person 4"

    expect is_conflict(world.plan(1, 4), "would_act_alone")
    expect world.client.delete("{world.piece(2)}/handover").status() == 204
    expect world.plan(1, 4).status() == 200 and world.complete(1, 4).status() == 200
    expect world.action() == "no_action"
  })
}

test "a plan is left alone if someone else can take the piece" {
  with_server(() => {
    report = world_with_stale_plan(6).assessment()
    expect report.json_at("recommendation.plans_to_cancel") == "[]"
    expect report.text_at("recommendation.replacements.0.to.name") == "Person 5"
  })
}

test "someone who has no piece is recommended before a custodian, unless there's a plan" {
  with_server(() => {
    world = new_world(own_offices(5)).with_key(3, [0, 1, 2, 3])
    world.employ(4, [0])
    world.employ(3, [3], is_available: false)
    expect world.replacements() == ["4 to Person 4"]
    expect world.plan(4, 0).status() == 200 and world.replacements() == ["4 to Person 0"]
  })
}

test "a custodian whose piece is leaked or lost isn't recommended before someone who has none" {
  with_server(() => {
    world = new_world([[], [], [], [], [], []]).with_key(3, [0, 1, 2, 3, 4])
    fact: Text = each(with_broken_seal(inspected), lost)
    expect world.record(2, fact).status() == 200
    world.employ(4, [], is_available: false)
    expect world.replacements() == ["5 to Person 5"]
  })
}
