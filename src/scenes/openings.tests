// When an opening is refused, as a fact or in minutes: for whom it names, for a former employer, or
// for a broken seal on an open piece.
import server/scenarios
import ../main { with_server }
import ./world {
  UsedPiece, World, destroyed, inspected, is_conflict, lost, new_world, opened, own_offices,
  sealed_in, shown_to, with_broken_seal,
}

with scenarios

// Person 0 holds piece 1 of a 2-of-3 key, and has moved from Office 0 to Office 2. Person 3 works
// at Office 0.
fn world_after_move() -> World {
  world = new_world([[0], [], [], [0]]).with_key(2, [0, 1, 2])
  world.employ(0, [2])
  world
}

test "minutes don't guess who opened a piece that has changed hands" {
  with_server(() => {
    world = new_world(own_offices(4)).with_key(2, [0, 1, 2])
    path = world.add_ceremony()
    expect world.record(1, world.handed_to(3)).status() == 200
    before = world.snapshot(path)
    for refused in [world.hold(path, [1, 2]), world.record(1, opened)] {
      expect is_conflict(refused, "holder_needed")
    }

    expect world.snapshot(path) == before
  })
}

test "minutes can only name someone who has held the piece, and an opening only today's holder" {
  with_server(() => {
    world = new_world(own_offices(4)).with_key(2, [0, 1, 2])
    path = world.add_ceremony()
    expect world.record(1, world.handed_to(3)).status() == 200
    before = world.snapshot(path)
    for refused in [
      world.send_minutes(path, world.opened_by(2, "E-9")),
      world.record(1, world.opening(0)),
      world.record(2, `{"type":"opened","holder":"x","seal_intact":true}`),
    ] {
      expect is_conflict(refused, "not_holder")
    }

    expect world.snapshot(path) == before
    expect world.record(1, world.opening(3)).text_at("known_to.1.name") == "Person 3"
  })
}

test "who opened a piece is asked only if nothing else is wrong" {
  with_server(() => {
    world = new_world(own_offices(4)).with_key(2, [0, 1, 2])
    path = world.add_ceremony()
    for piece in [1, 2] {
      expect world.record(piece, world.handed_to(3)).status() == 200
    }

    expect world.record(2, destroyed).status() == 200
    expect world.record(3, lost).status() == 200
    expect is_conflict(world.hold(path, [1]), "no_quorum")
    expect is_conflict(world.hold(path, [1, 2]), "piece_destroyed")
    expect is_conflict(world.hold(path, [1, 3]), "piece_lost")
    expect world.hold(path, [1, 4]).status() == 404
    expect is_conflict(world.record(2, opened), "piece_destroyed")
  })
}

test "an opening waits until a former employer is recorded as having seen the piece, or cleared" {
  with_server(() => {
    world = world_after_move()
    path = world.add_ceremony()
    before = world.snapshot(path)
    for refused in [world.hold(path, [1, 2]), world.hold(path, [2, 1]), world.record(1, opened)] {
      expect is_conflict(refused, "former_employer")
        and refused.text_at("message").contains("Office 0")
    }

    expect world.snapshot(path) == before
    was_seen = each(true, false)
    fact: Text = if was_seen { shown_to([world.offices[0]]) } else { inspected }
    expect world.record(1, fact).status() == 200 and world.hold(path, [1, 2]).status() == 200
    if was_seen {
      expect world.knowers(1) == ["Office 0", "Office 2", "Person 0"]
      expect is_conflict(world.plan(3, 3), "would_act_alone")
    } else {
      expect world.knowers(1) == ["Office 2", "Person 0"] and world.plan(3, 3).status() == 200
    }
  })
}

test "an employer that's been merged away doesn't hold up minutes" {
  with_server(() => {
    world = new_world([[1], [], []]).with_key(2, [0, 1, 2])
    expect world.merge(1, 0).status() == 200
    expect world.hold(world.add_ceremony(), [1, 2]).status() == 200
    expect world.knowers(1) == ["Office 0", "Person 0"]
  })
}

test "a former employer that's merged away is waited for under the name that was kept" {
  with_server(() => {
    world = world_after_move()
    expect world.merge(0, 1).status() == 200
    expect world.record(1, opened).text_at("party.name") == "Office 1"
    expect world.record(1, shown_to([world.offices[1]])).status() == 200
    expect world.record(1, opened).status() == 200
  })
}

test "former_employer comes after every other refusal, and isn't given for a broken seal" {
  with_server(() => {
    world = world_after_move()
    path = world.add_ceremony()
    for (piece, fact) in [(2, world.handed_to(3)), (3, lost)] {
      expect world.record(piece, fact).status() == 200
    }

    expect is_conflict(world.hold(path, [1]), "no_quorum")
    expect is_conflict(world.hold(path, [1, 2]), "holder_needed")
    expect is_conflict(world.hold(path, [1, 3]), "piece_lost")
    expect is_conflict(world.record(1, world.opening(1)), "not_holder")
    expect world.record(1, `{"type":"opened","seal_intact":false}`).status() == 200
    expect world.knowers(1) == ["Office 0", "Office 2", "Person 0"]
  })
}

test "a broken seal on a piece that's open on record waits for the missing resealing" {
  with_server(() => {
    world = new_world(own_offices(4)).with_key(2, [0, 1, 2])
    path = world.add_ceremony()
    expect world.record(1, opened).status() == 200 and world.plan(1, 3).status() == 200
    before = world.snapshot(path)
    torn = [
      UsedPiece { piece: 1, seal_intact: false, new_envelope: none },
      UsedPiece { piece: 2, new_envelope: "E-8" },
    ]

    expect is_conflict(world.send_minutes(path, torn), "not_sealed")
    for fact in [inspected, opened, destroyed, world.handed_to(3)] {
      expect is_conflict(world.record(1, with_broken_seal(fact)), "not_sealed")
    }

    expect is_conflict(world.complete(1, 3, seal_intact: false), "not_sealed")
    expect world.snapshot(path) == before

    expect world.record(1, sealed_in("E-9")).status() == 200
    expect world.send_minutes(path, torn).status() == 200
    shown = world.generation()
    expect shown.json_at("pieces.0.envelope") == "null"
      and shown.json_at("pieces.0.is_leaked") == "true"
    expect world.status() == "compromised"
    expect world.record(1, with_broken_seal(world.handed_to(3))).status() == 200
  })
}

test "not_sealed comes after every other refusal, and isn't given for a former holder's minutes" {
  with_server(() => {
    world = new_world(own_offices(5)).with_key(2, [0, 1, 2])
    path = world.add_ceremony()
    for (piece, fact) in [(1, opened), (1, world.handed_to(3)), (2, world.handed_to(4))] {
      expect world.record(piece, fact).status() == 200
    }

    torn = UsedPiece { piece: 1, holder: world.people[3], seal_intact: false, new_envelope: none }
    unnamed = UsedPiece { piece: 2, new_envelope: none }
    expect is_conflict(world.send_minutes(path, [torn]), "no_quorum")
    expect is_conflict(world.send_minutes(path, [torn, unnamed]), "holder_needed")
    expect is_conflict(world.record(1, with_broken_seal(opened)), "holder_needed")
    expect is_conflict(world.record(1, with_broken_seal(world.handed_to(3))), "already_holder")
    expect world.plan(1, 0).status() == 200
    world.employ(0, [4])
    expect is_conflict(world.complete(1, 0, seal_intact: false), "would_act_alone")

    is_destroyed = each(true, false)
    if is_destroyed { expect world.record(1, destroyed).status() == 200 }
    late = UsedPiece { ..torn, holder: world.people[if is_destroyed { 3 } else { 0 }] }
    expect world.send_minutes(path, [late, UsedPiece { ..unnamed, piece: 3 }]).status() == 200
    expect world.generation().json_at("pieces.0.is_leaked") == "true"
  })
}

test "an opening finds a lost piece, though minutes can't use one" {
  with_server(() => {
    world = new_world([[], [], [], []]).with_key(2, [0, 1, 2])
    expect world.record(1, lost).status() == 200
    expect is_conflict(world.hold(world.add_ceremony(), [1, 2]), "piece_lost")
    expect world.assessment().int_at("pieces_at_large") == 1

    found = world.record(1, opened)
    expect found.status() == 200 and found.text_at("whereabouts") == "held"
    expect found.json_at("envelope") == "null" and found.json_at("is_leaked") == "false"
    expect world.knowers(1) == ["Person 0"]
    expect world.assessment().int_at("pieces_at_large") == 0 and world.status() == "sound"
  })
}

test "minutes get former_employer or not_sealed, for whichever piece they list first" {
  with_server(() => {
    world = new_world([[0], [], [], []]).with_key(2, [0, 1, 2])
    expect world.record(2, opened).status() == 200
    world.employ(0, [2])
    path = world.add_ceremony()
    moved = UsedPiece { piece: 1, holder: world.people[0], new_envelope: "E-8" }
    torn = UsedPiece { piece: 2, holder: world.people[1], seal_intact: false, new_envelope: "E-9" }
    expect is_conflict(world.send_minutes(path, [moved, torn]), "former_employer")
    expect is_conflict(world.send_minutes(path, [torn, moved]), "not_sealed")
    expect world.generation().text_at("pieces.0.envelope") == "E-1" and world.knowers(1).is_empty()
  })
}
