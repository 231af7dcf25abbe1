// Issuing and reissuing a key's pieces, and the numbers of their envelopes.
import tasks
import server/scenarios { kill, start }
import ../main { with_server }
import ./world { World, destroyed, is_conflict, lost, new_world, opened, own_offices, sealed_in }

with scenarios

test "a reissue starts a new generation, and the old one stays on record" {
  with_server(() => {
    world = new_world(own_offices(4)).with_key(2, [0, 1, 2])
    expect world.reissue(3, [3, 2, 1, 0]).int_at("generation") == 2
    expect world.client.get("/keys").int_at("keys.0.current_generation") == 2
    expect world.generation(1).text_at("pieces.0.holder.name") == "Person 0"
    expect world.generation(2).text_at("pieces.0.holder.name") == "Person 3"
    expect world.generation(3).status() == 404
    expect world.client.get("{world.key}/history").int_at("entries.1.event.threshold") == 3
  })
}

test "an issue is refused if it's unsafe or can't be used" {
  with_server(() => {
    world = new_world(own_offices(4)).with_key(2, [0, 1])
    world.employ(2, [2, 0])
    world.employ(3, [3], is_available: false)
    refused = world.reissue(2, [0, 1, 2])
    expect is_conflict(refused, "would_act_alone") and refused.text_at("party.name") == "Office 0"
    expect is_conflict(world.reissue(2, [0, 3]), "unavailable")
    for threshold in [1, 3] { expect world.reissue(threshold, [0, 1]).status() == 400 }
    expect world.generation(2).status() == 404
  })
}

test "a reissue that's sent twice is refused, as is any issue with an envelope number that's taken" {
  with_server(() => {
    world = new_world(own_offices(3)).with_key(2, [0, 1, 2])
    expect world.reissue(2, [0, 1, 2], "F-1 F-2 F-3").status() == 201
    expect is_conflict(world.reissue(2, [0, 1, 2], "F-1 F-2 F-3"), "envelope_taken")

    kill()
    start([])
    for refused in [
      world.reissue(2, [0, 1, 2], "F-1 F-2 F-3"),
      world.reissue(2, [0, 1, 2], "G-1 G-1 G-3"),
      world.post_key("Another", 2, [0, 1, 2], "G-1 G-1 G-3"),
      world.reissue(2, [0, 1, 2], "E-1 G-2 G-3"),
    ] {
      expect is_conflict(refused, "envelope_taken")
    }

    expect world.generation(3).status() == 404
      and world.client.get("/keys").int_at("keys.size") == 1
    expect world.post_key("Another", 2, [0, 1, 2], "F-1 F-2 F-3").status() == 201
    expect world.record(1, destroyed).status() == 200
    expect world.reissue(2, [0, 1, 2], "E-1 G-2 G-3").int_at("generation") == 3
  })
}

test "only the exact number that a piece has today is taken, even if it's lost or resealed" {
  with_server(() => {
    world = new_world(own_offices(3)).with_key(2, [0, 1, 2])
    for fact in [opened, sealed_in("E-9")] { expect world.record(1, fact).status() == 200 }
    expect world.record(2, lost).status() == 200 and world.record(3, opened).status() == 200
    for taken in ["E-9 -", "- E-2"] {
      expect is_conflict(world.reissue(2, [0, 1], taken), "envelope_taken")
    }

    for free in ["E-1 E-3 e-2", "- - -", "- - -"] {
      expect world.reissue(2, [0, 1, 2], free).status() == 201
    }

    expect world.record(3, sealed_in("E-9")).status() == 200
  })
}

test "envelope_taken comes after every other refusal" {
  with_server(() => {
    world = new_world(own_offices(3)).with_key(2, [0, 1, 2])
    world.employ(2, [2], is_available: false)
    expect world.reissue(3, [0, 1], "E-1 E-2").status() == 400
    expect is_conflict(world.reissue(2, [0, 2], "E-1 E-2"), "unavailable")
    expect is_conflict(world.reissue(2, [0, 0], "E-1 E-2"), "would_act_alone")
    expect world.close().status() == 200
    expect is_conflict(world.reissue(2, [0, 1], "E-1 E-2"), "key_closed")
  })
}

test "of two copies of a reissue that are sent together, one is refused" {
  with_server(() => {
    world = new_world(own_offices(3)).with_key(2, [0, 1, 2])
    replies =
      simulate(only: [], () => tasks.map_index(2, _ => world.reissue(2, [0, 1, 2], "F-1 F-2 F-3")))
    expect replies.count(reply => reply.status() == 201) == 1
    expect replies.count(reply => is_conflict(reply, "envelope_taken")) == 1
  })
}

test "a reissue without envelopes isn't repeated if it has an idempotency-key" {
  with_server(() => {
    world = new_world(own_offices(3)).with_key(2, [0, 1, 2])
    careful = World { ..world, client: world.client.with_header("idempotency-key", "reissue") }
    for _ in 0..2 {
      expect careful.reissue(2, [0, 1, 2], "- - -").int_at("generation") == 2
    }

    expect world.generation(3).status() == 404
  })
}
