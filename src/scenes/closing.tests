// Closing a key, and following it until its pieces are gone.
import tasks
import server/scenarios { kill, start }
import ../main { with_server }
import ./world {
  UsedPiece, World, destroyed, inspected, is_conflict, lost, names_at, new_member, new_world,
  own_offices,
}

with scenarios

test "a recorder closes a key for good, by its exact name" {
  with_server(() => {
    world = new_world(own_offices(4)).with_key(2, [0, 1, 2])
    path = world.add_ceremony()
    expect world.plan(1, 3).status() == 200
    before = world.snapshot(path)
    expect World { ..world, client: new_member("ann", "auditor") }.close().status() == 403
    expect World { ..world, key: "/keys/none" }.close().status() == 404
    for name in ["Riigikogu", "riigikogu 2027", "Riigikogu 2027 ", ""] {
      expect is_conflict(world.close(name), "wrong_name")
    }

    expect world.snapshot(path) == before
    expect world.client.get("/keys").json_at("keys.0.is_closed") == "false"
    closed = world.close()
    expect closed.status() == 200 and closed.json_at("is_closed") == "true"

    kill()
    start([])
    expect world.client.get("/keys").json_at("keys.0") == closed.body
    expect world.generation().json_at("pieces.0.planned_for") == "null"
    expect world.client.get(path).json_at("proposal") == "null"
    history = world.client.get("{world.key}/history")
    expect history.text_at("entries.3.event.type") == "handover_canceled"
    expect history.json_at("entries.4.event") == `{"type":"key_closed","note":"Counted"}`
    for refused in [
      world.close(),
      world.reissue(2, [0, 1, 2]),
      world.propose_reissue(),
      world.plan(1, 3),
      world.client.post("{world.key}/ceremonies", world.ceremony_plan([])),
      world.client.put(path, world.ceremony_plan([])),
    ] {
      expect is_conflict(refused, "key_closed")
    }
  })
}

test "a closed key takes facts and minutes, and key_closed comes before any other conflict" {
  with_server(() => {
    world = new_world(own_offices(4)).with_key(2, [0, 1, 2])
    path = world.add_ceremony()
    expect world.close().status() == 200
    expect world.hold(path, [1, 2]).status() == 200 and world.record(3, lost).status() == 200
    world.employ(0, [3], is_available: false)
    expect names_at(world.generation(), "pieces.0.known_to").has("Office 3")
    for refused in [
      world.close("Riigikogu"),
      world.reissue(2, [0, 1]),
      world.reissue(2, [1, 1]),
      world.plan(2, 0),
      world.plan(2, 1),
      world.plan(2, 3),
      world.plan(3, 3),
      world.client.put(path, world.ceremony_plan([])),
    ] {
      expect is_conflict(refused, "key_closed")
    }

    expect world.plan(4, 3).status() == 404
    expect world.client.put("{world.key}/ceremonies/none", world.ceremony_plan([])).status() == 404
  })
}

test "a closed key ends when no piece is held, and late minutes and finds still count" {
  with_server(() => {
    world = new_world(own_offices(3)).with_key(2, [0, 1, 2])
    for who in 0..3 { world.employ(who, []) }
    path = world.add_ceremony()
    expect world.assessment().json_at("pieces_to_destroy") == "[]"
    expect world.close().text_at("status") == "closing"
    expect world.status() == "closing" and world.action() == "key_closed"
    expect world.assessment().json_at("pieces_to_destroy") == "[1,2,3]"

    for piece in [1, 2] { expect world.record(piece, destroyed).status() == 200 }
    expect world.record(3, lost).status() == 200 and world.status() == "ended"
    by_jaan = UsedPiece { piece: 2, holder: world.people[1], new_envelope: none }
    by_kati = UsedPiece { piece: 1, holder: world.people[2], new_envelope: none }
    by_mari = UsedPiece { ..by_kati, holder: world.people[0] }
    expect is_conflict(world.hold(path, [1, 2]), "piece_destroyed")
    expect is_conflict(world.send_minutes(path, [by_kati, by_jaan]), "not_holder")
    expect world.send_minutes(path, [by_mari, by_jaan]).status() == 200
    shown = world.generation()
    for i in [0, 1] {
      expect shown.text_at("pieces.{i}.whereabouts") == "destroyed"
      expect names_at(shown, "pieces.{i}.known_to").keys() == ["Person {i}"]
    }

    expect world.status() == "compromised"

    expect world.record(3, inspected).status() == 200
    expect world.status() == "closing" and world.assessment().json_at("pieces_to_destroy") == "[3]"
    expect world.record(3, destroyed).status() == 200 and world.status() == "ended"
  })
}

test "a plan or a reissue that races with the closing either comes first or is refused" {
  with_server(() => {
    world = new_world(own_offices(4)).with_key(2, [0, 1, 2])
    replies = simulate(only: [], () => tasks.map_index(4, i => match i {
      0 => world.plan(1, 3)
      1 => world.reissue(2, [0, 1])
      else => world.close()
    }))

    expect replies.all(reply => reply.status() < 300 or is_conflict(reply, "key_closed"))
    expect replies[2..].count(reply => reply.status() == 200) == 1
    expect world.generation().json_at("pieces.0.planned_for") == "null"
    history = world.client.get("{world.key}/history")
    expect history.text_at("entries.{history.int_at("entries.size") - 1}.event.type")
      == "key_closed"
  })
}
