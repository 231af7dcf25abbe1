// The minutes of a ceremony, whether they're entered on time or late.
import json
import server/scenarios
import ../main { with_server }
import ./world {
  UsedPiece, World, destroyed, is_conflict, lost, names_at, new_world, numbered, own_offices,
  proposed_attendees, sealed_in,
}

with scenarios

type Carrier = Int where 0 <= it < 4

type Carriers = List<Carrier> where it.size <= 3

// Hands piece 1 to each of them in turn, unless they have it.
fn World.pass_along(self, carriers: [Carrier], generation: Int) {
  for who in carriers {
    reply = @record(1, @handed_to(who), generation)
    expect reply.status() == 200 or is_conflict(reply, "already_holder")
  }
}

test "the pieces used at a ceremony are known to their holders, and its minutes are final" {
  with_server(() => {
    world = new_world(own_offices(3)).with_key(2, [0, 1, 2])
    path = world.add_ceremony()
    held = world.hold(path, [3, 2])
    expect held.text_at("minutes.pieces.0.holder") == world.people[2]
      and held.json_at("proposal") == "null"
    generation = world.generation()
    expect [0, 1, 2].map(i => generation.int_at("pieces.{i}.known_to.size")) == [0, 2, 2]
    expect generation.text_at("pieces.1.envelope") == "E-new"

    expect is_conflict(world.hold(path, [1, 2]), "already_held")
    expect is_conflict(world.client.put(path, world.ceremony_plan([])), "already_held")
    expect proposed_attendees(world.client.get(world.add_ceremony())) == ["Person 1", "Person 2"]
  })
}

test "minutes without a quorum of pieces in hand are refused, and open nothing" {
  with_server(() => {
    world = new_world(own_offices(3)).with_key(2, [0, 1, 2])
    path = world.add_ceremony()
    expect world.record(3, lost).status() == 200
    expect is_conflict(world.hold(path, [1]), "no_quorum")
    expect world.hold(path, [1, 1]).status() == 400
    expect is_conflict(world.hold(path, [1, 3]), "piece_lost")
    expect world.hold(path, [1, 4]).status() == 404
    expect world.generation().int_at("pieces.0.known_to.size") == 0
  })
}

test "late minutes show the former holder, and everyone since if the piece was left open" {
  with_server(() => {
    world = new_world([[], [], [], []]).with_key(2, [0, 1, 2])
    expect world.record(1, world.handed_to(3)).status() == 200
    envelope: Text? = each(some("E-9"), none)
    held = world.send_minutes(world.add_ceremony(), world.opened_by(0, envelope))
    expect [0, 1].map(i => held.text_at("minutes.pieces.{i}.holder")) == world.people[..2]

    shown = world.generation()
    expect shown.text_at("pieces.0.holder.name") == "Person 3"
    expect shown.json_at("pieces.0.envelope") == json.encode(envelope)
    expect shown.json_at("pieces.0.is_leaked") == "false"
    expect names_at(shown, "pieces.0.known_to").keys()
      == if envelope is none { ["Person 0", "Person 3"] } else { ["Person 0"] }
    expect is_conflict(world.plan(3, 0), "would_act_alone")
  })
}

test "minutes may use a destroyed piece, but not a lost one, if they name who opened it" {
  with_server(() => {
    world = new_world([[], [], [], []]).with_key(2, [0, 1, 2])
    path = world.add_ceremony()
    for fact in [world.handed_to(3), destroyed] { expect world.record(1, fact).status() == 200 }
    expect world.record(3, lost).status() == 200
    (opener, envelope, knowers): (Int, Text?, List<Text>) = each(
      (0, some("E-9"), ["Person 0"]),
      (0, none, ["Person 0", "Person 3"]),
      (3, some("E-9"), ["Person 3"]),
      (3, none, ["Person 3"]),
    )

    used = world.opened_by(opener, envelope)
    third = UsedPiece { piece: 3, holder: world.people[2], new_envelope: none }
    expect is_conflict(world.send_minutes(path, used + [third]), "piece_lost")
    expect is_conflict(world.record(1, world.opening(3)), "piece_destroyed")
    expect world.send_minutes(path, used).text_at("minutes.pieces.0.holder") == world.people[opener]

    shown = world.generation()
    expect shown.text_at("pieces.0.whereabouts") == "destroyed"
    expect shown.json_at("pieces.0.could_open") == "[]"
    expect names_at(shown, "pieces.0.known_to").keys() == knowers
  })
}

// The same things happen to two generations, but the second one's minutes are entered last.
test "an opening counts against whoever made it, however late it's entered" (
  earlier: Carriers,
  later: Carriers,
  is_named: Bool,
  seal_intact: Bool,
  is_resealed: Bool,
) {
  with_server(() => {
    world = new_world(own_offices(5)).with_key(2, [0, 1])
    opener = earlier.last() else 0
    first = UsedPiece {
      piece: 1,
      holder: if is_named { world.people[opener] } else { none },
      seal_intact,
      new_envelope: if is_resealed { "E-9" } else { none },
    }

    used = [first, UsedPiece { piece: 2, new_envelope: none }]
    for generation in [2, 3] {
      expect world.reissue(2, [0, 4], numbered("G{generation}", 2)).status() == 201
      world.pass_along(earlier, generation)
    }

    _ = world.send_minutes(world.add_ceremony(), used, 2)
    for generation in [2, 3] { world.pass_along(later, generation) }
    late = world.send_minutes(world.add_ceremony(), used, 3)
    if not is_named and (earlier + later).any(who => who != 0) {
      expect is_conflict(late, "holder_needed")
      return
    }

    expect late.text_at("minutes.pieces.0.holder") == world.people[opener]
    expect is_conflict(world.plan(2, opener, 3), "would_act_alone")
    (on_time, entered_late) = (world.generation(2), world.generation(3))
    known_to = names_at(entered_late, "pieces.0.known_to")
    expect known_to.has("Person {opener}") and known_to.has("Office {opener}")
    expect entered_late.json_at("pieces.0.is_leaked") == on_time.json_at("pieces.0.is_leaked")

    // Minutes that name today's holder are taken to be of today.
    if later.last() != opener {
      expect known_to.has_all(names_at(on_time, "pieces.0.known_to"))
    }
  })
}

test "late minutes overwrite a newer envelope number, but not who could open the piece" {
  with_server(() => {
    world = new_world([[], [], [], []]).with_key(2, [0, 1, 2])
    for fact in [world.handed_to(3), world.opening(3), sealed_in("E-10")] {
      expect world.record(1, fact).status() == 200
    }

    used = [
      UsedPiece { piece: 1, holder: world.people[0], new_envelope: "E-9" },
      UsedPiece { piece: 2, holder: world.people[1], new_envelope: "E-8" },
    ]

    expect world.send_minutes(world.add_ceremony(), used).status() == 200
    shown = world.generation()
    expect shown.text_at("pieces.0.envelope") == "E-9"
    expect world.knowers(1) == ["Person 0", "Person 3"]
    expect names_at(shown, "pieces.0.could_open").keys() == ["Person 3"]
  })
}
