// Facts about a piece, and who knows it as people change jobs.
import json
import tasks
import server/scenarios { Reply }
import ../main { with_server }
import ./world {
  World, is_bad_request, is_conflict, lost, new_world, opened, own_offices, person, shown_to,
}

with scenarios

fn World.open_with_key(self, piece: Int) -> Reply {
  @client.with_header("idempotency-key", "open-{piece}").post("{@piece(piece)}/facts", opened)
}

test "a fact goes in the history with its note, unless it's refused" {
  with_server(() => {
    world = new_world(own_offices(3)).with_key(2, [0, 1, 2])
    expect world.record(3, `{"type":"lost","note":"Left on a tram"}`).status() == 200
    expect is_conflict(world.record(3, lost), "piece_lost")
    expect world.record(1, `{"type":"opened"}`).status() == 400
    for piece in [0, 4] { expect world.record(piece, lost).status() == 404 }

    history = world.client.get("{world.key}/history")
    expect history.int_at("entries.size") == 2
    expect history.json_at("entries.1.event")
      == `{"type":"fact_recorded","generation":1,"piece":3,"fact":{"type":"lost"},"note":"Left on a tram"}`
  })
}

test "whoever opened a piece knows it after they hand it on, but not in the next generation" {
  with_server(() => {
    world = new_world(own_offices(4)).with_key(2, [0, 1, 2])
    expect world.record(1, opened).json_at("envelope") == "null"
    expect world.record(1, `{"type":"sealed","envelope":"E-9"}`).text_at("envelope") == "E-9"
    piece = world.record(1, world.handed_to(3))
    expect piece.text_at("holder.name") == "Person 3"
    expect piece.text_at("former_holders.0.name") == "Person 0"
    expect piece.int_at("known_to.size") == 2 and piece.text_at("known_to.0.name") == "Office 0"
    expect world.reissue(2, [0, 1]).int_at("pieces.0.known_to.size") == 0

    pieces = world.client.get("/people/{world.people[0]}/pieces")
    expect pieces.int_at("pieces.size") == 2
    expect pieces.json_at("pieces.0")
      .ends_with(`"is_holder":false,"has_ever_held":true,"knows":true}`)
    expect pieces.json_at("pieces.1")
      .ends_with(`"is_holder":true,"has_ever_held":true,"knows":false}`)
  })
}

test "a witness and their employer know the piece that they saw" {
  with_server(() => {
    world = new_world(own_offices(4)).with_key(2, [0, 1, 2])
    piece = world.record(2, world.seen_by(3))
    expect piece.text_at("known_to.0.name") == "Office 3"
    expect piece.text_at("known_to.1.name") == "Person 3"
    expect world.record(2, `{"type":"seen"}`).status() == 400
    expect is_bad_request(world.record(2, `{"type":"seen","people":["x"]}`), "unknown_person")
    expect is_bad_request(
      world.record(2, `{"type":"seen","organizations":["x"]}`),
      "unknown_organization",
    )
  })
}

test "a new employer knows what its employee saw, in old generations too" {
  with_server(() => {
    world = new_world(own_offices(5)).with_key(2, [0, 1, 2])
    expect world.record(1, world.seen_by(3)).status() == 200
    expect world.reissue(2, [0, 1]).status() == 201
    world.employ(3, [4])
    world.employ(3, [])
    expect world.generation(1).text_at("pieces.0.known_to.2.name") == "Office 4"
    expect world.generation(2).int_at("pieces.0.known_to.size") == 0
    expect world.plan(2, 4).text_at("party.name") == "Office 4"
    expect world.client.get("{world.key}/history").text_at("entries.3.event.type")
      == "employers_changed"
  })
}

test "a new employer learns a piece that's opened at the moment of the move" {
  with_server(() => {
    world = new_world(own_offices(4)).with_key(2, [0, 1, 2])
    replies = simulate(only: [], () => tasks.map_index(2, i => match i {
      0 => world.client.put("/people/{world.people[0]}", person("Person 0", [world.offices[3]]))
      else => world.record(1, opened)
    }))

    expect replies[0].status() == 200
    if replies[1].status() != 200 {
      // The move came first.
      expect is_conflict(replies[1], "former_employer") and world.knowers(1).is_empty()
      for fact in [shown_to([world.offices[0]]), opened] {
        expect world.record(1, fact).status() == 200
      }
    }

    expect world.knowers(1) == ["Office 0", "Office 3", "Person 0"]
  })
}

// This runs many times, with a crash, a power loss or a bad disk at each write and sync in turn.
test "whatever fails, an acknowledged opening is kept, and a retry doesn't record it twice" {
  set_time_limit(5m)
  with_server(() => {
    world = new_world(own_offices(3)).with_key(2, [0, 1, 2])
    replies = simulate(() => tasks.map_index(2, i => world.open_with_key(i + 1)))
    saved = world.generation()
    for i, reply in replies {
      if reply.end is :status(200) { expect saved.int_at("pieces.{i}.known_to.size") == 2 }
    }

    for piece in [1, 2] { expect world.open_with_key(piece).status() == 200 }
    expect world.client.get("{world.key}/history").int_at("entries.size") == 3
  })
}

test "a person's list has a piece that they've only seen, and one that they've lost" {
  with_server(() => {
    world = new_world([[], [], [], []]).with_key(2, [0, 1, 2])
    expect world.record(2, world.seen_by(3)).status() == 200
    expect world.record(1, lost).status() == 200
    for (who, ending) in [
      (3, `"piece":2,"is_holder":false,"has_ever_held":false,"knows":true}`),
      (0, `"piece":1,"is_holder":false,"has_ever_held":true,"knows":false}`),
    ] {
      listed = world.client.get("/people/{world.people[who]}/pieces")
      expect listed.int_at("pieces.size") == 1 and listed.json_at("pieces.0").ends_with(ending)
    }
  })
}

test "a note may have 2,000 characters" {
  with_server(() => {
    world = new_world([[], [], [], []]).with_key(2, [0, 1, 2])
    for (length, status) in [(2_000, 200), (2_001, 400)] {
      fact = json.object().put("type", "inspected").put("seal_intact", true)
      expect world.record(1, fact.put("note", "õ".repeat(length)).finish()).status() == status
    }
  })
}
