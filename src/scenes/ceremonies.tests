// Planning a ceremony, and the attendees that are proposed for it.
import tasks
import server/scenarios { Reply }
import ../main { with_server }
import ./world {
  is_bad_request, lost, names_at, new_world, own_offices, person, proposed_attendees,
}

with scenarios

// The numbers of a proposal's "attendees" or "reserves".
fn proposed_pieces(ceremony: Reply, list: Str) -> List<Int> {
  List.filled_by(
    ceremony.int_at("proposal.{list}.size"),
    i => ceremony.int_at("proposal.{list}.{i}.piece"),
  )
}

test "the proposed attendees follow absences, losses and a reissue" {
  with_server(() => {
    world = new_world(own_offices(5)).with_key(2, [0, 1, 2, 3, 4])
    path = world.add_ceremony()
    expect proposed_attendees(world.client.get(path)) == ["Person 0", "Person 1"]
    expect proposed_attendees(world.client.put(path, world.ceremony_plan([0])))
      == ["Person 1", "Person 2"]
    world.employ(1, [1], is_available: false)
    expect world.record(3, lost).status() == 200
    expect proposed_attendees(world.client.get(path)) == ["Person 3", "Person 4"]

    // Person 3 still has an old piece, which doesn't make up the numbers.
    expect world.reissue(2, [0, 4]).status() == 201
    expect world.client.get(path).json_at("proposal") == "null"
    expect world.client.get("{world.key}/ceremonies").text_at("ceremonies.0.date") == "2027-03-07"
  })
}

test "a proposal warns of an employer that could have a quorum with a lost piece" {
  with_server(() => {
    world = new_world(own_offices(5)).with_key(3, [0, 1, 2, 3, 4])
    world.employ(1, [0])
    expect world.record(5, lost).status() == 200
    shown = world.client.post("{world.key}/ceremonies", world.ceremony_plan([3]))
    expect proposed_attendees(shown) == ["Person 0", "Person 1", "Person 2"]
    expect shown.json_at("proposal.would_know_quorum") == "[]"
    expect shown.int_at("proposal.would_expose.size") == 1
    expect shown.text_at("proposal.would_expose.0.name") == "Office 0"
  })
}

test "a proposal leaves out a piece that's to be handed over, if a quorum can come without it" {
  with_server(() => {
    world = new_world([[0], [], [], [], []]).with_key(2, [0, 1, 2, 3])
    expect world.record(1, world.seen_by(4)).status() == 200
    world.employ(1, [0])
    expect world.replacements() == ["1 to Person 4"]

    path = world.add_ceremony()
    forced = world.client.put(path, world.ceremony_plan([2, 3]))
    expect proposed_pieces(forced, "attendees") == [1, 2]
    expect names_at(forced, "proposal.would_know_quorum").keys() == ["Office 0"]

    shown = world.client.put(path, world.ceremony_plan([]))
    chosen = proposed_pieces(shown, "attendees")
    expect chosen == [2, 3] and proposed_pieces(shown, "reserves") == [1, 4]
    expect world.hold(path, chosen).status() == 200 and world.replacements() == ["1 to Person 4"]
    expect world.plan(1, 4).status() == 200 and world.complete(1, 4).status() == 200
    expect world.status() == "sound"
  })
}

test "a ceremony that's planned at the moment of a move gets the proposal for whichever came first" {
  with_server(() => {
    world = new_world([[0], [], [], [], []]).with_key(2, [0, 1, 2, 3])
    replies = simulate(only: [], () => tasks.map_index(2, i => match i {
      0 => world.client.post("{world.key}/ceremonies", world.ceremony_plan([]))
      else => world.client.put("/people/{world.people[1]}", person("Person 1", [world.offices[0]]))
    }))

    first = world.client.get("{world.key}/history").text_at("entries.1.event.type")
    expected: List<Int> = if first == "employers_changed" { [2, 3] } else { [1, 2] }
    expect proposed_pieces(replies[0], "attendees") == expected and replies[1].status() == 200
  })
}

test "a ceremony needs a real date and known absentees, and the list comes in pages" {
  with_server(() => {
    world = new_world([[], [], [], []]).with_key(2, [0, 1, 2])
    (held, planned) = (world.add_ceremony(), world.add_ceremony())
    expect world.hold(held, [1, 2]).status() == 200
    list = "{world.key}/ceremonies"
    expect world.client.post(list, `{"purpose":"Count","date":"2027-02-30"}`).status() == 400
    stranger = `{"purpose":"Count","date":"2027-03-07","absent":["x"]}`
    expect is_bad_request(world.client.post(list, stranger), "unknown_person")

    first = world.client.get("{list}?limit=1")
    second = world.client.get("{list}?limit=1&from={first.text_at("next")}")
    for (page, path, is_held) in [(first, held, "true"), (second, planned, "false")] {
      expect page.int_at("ceremonies.size") == 1
      expect "{list}/{page.text_at("ceremonies.0.id")}" == path
      expect page.json_at("ceremonies.0.is_held") == is_held
    }

    expect second.json_at("next") == "null"
  })
}
