// Planning, canceling and completing a handover.
import tasks
import server/scenarios
import ../main { with_server }
import ./world { is_conflict, lost, names_at, new_world, opened, own_offices }

with scenarios

test "a handover is planned, and then canceled or completed" {
  with_server(() => {
    world = new_world(own_offices(5)).with_key(2, [0, 1, 2])
    expect world.plan(1, 3).text_at("planned_for.name") == "Person 3"
    expect world.client.delete("{world.piece(1)}/handover").status() == 204
    expect is_conflict(world.complete(1, 3), "not_planned")

    expect world.plan(1, 4).text_at("holder.name") == "Person 0"
    expect is_conflict(world.complete(1, 3), "not_planned")
    done = world.complete(1, 4)
    expect done.text_at("holder.name") == "Person 4" and done.json_at("planned_for") == "null"
    expect world.client.get("{world.key}/history").text_at("entries.4.event.type")
      == "handover_completed"
  })
}

test "a handover that would give an organization a quorum is refused, but can be recorded as a fact" {
  with_server(() => {
    world = new_world(own_offices(4)).with_key(2, [0, 1, 2])
    world.employ(3, [0])
    refused = world.plan(2, 3)
    expect is_conflict(refused, "would_act_alone")
    expect refused.text_at("party.name") == "Office 0"
    expect world.record(2, world.handed_to(3)).text_at("holder.name") == "Person 3"
  })
}

test "a plan that would make a quorum with a lost piece is accepted, with a warning" {
  with_server(() => {
    world = new_world(own_offices(7)).with_key(3, [0, 1, 2])
    world.employ(6, [0])
    expect world.reissue(3, [0, 1, 2, 3, 4], "- - - - -").status() == 201
    expect world.record(5, lost, generation: 2).status() == 200

    safe = world.plan(2, 5, generation: 2)
    expect safe.json_at("would_expose") == "[]"
    expect safe.int_at("piece") == 2 and safe.json_at("envelope") == "null"
    risky = world.plan(2, 6, generation: 2)
    expect risky.text_at("planned_for.name") == "Person 6"
    expect names_at(risky, "would_expose").keys() == ["Office 0"]
  })
}

test "a handover is checked again when it's completed" {
  with_server(() => {
    world = new_world(own_offices(4)).with_key(2, [0, 1, 2])
    expect world.plan(1, 3).status() == 200
    world.employ(3, [1])
    expect is_conflict(world.complete(1, 3), "would_act_alone")
    world.employ(3, [3], is_available: false)
    expect is_conflict(world.complete(1, 3), "unavailable")
  })
}

test "what someone knows of an old generation doesn't count against a handover in the new one" {
  with_server(() => {
    world = new_world(own_offices(4)).with_key(2, [0, 1, 2])
    expect world.record(1, opened).status() == 200
    expect world.reissue(2, [1, 2, 3]).status() == 201
    expect world.plan(2, 0, generation: 2).status() == 200
    expect is_conflict(world.plan(2, 0, generation: 1), "would_act_alone")
  })
}

test "of two plans that are only safe apart and are sent together, one is refused" {
  with_server(() => {
    world = new_world(own_offices(4)).with_key(2, [0, 1, 2])
    replies = simulate(only: [], () => tasks.map_index(2, i => world.plan(i + 1, 3)))
    expect replies.count(reply => reply.status() == 200) == 1
    expect replies.count(reply => is_conflict(reply, "would_act_alone")) == 1
  })
}
