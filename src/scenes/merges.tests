// Merging an organization that was entered twice.
import json
import tasks
import server/scenarios { kill, start }
import ../main { with_server }
import ./world {
  World, is_bad_request, is_conflict, names_at, new_member, new_world, opened, person, post_merge,
  post_organization, shown_to,
}

with scenarios

// The offices in the tests of merges.
const kept = 0
const duplicate = 1
const other = 2

data Staff is json.Json { employers: List<Text> }

fn World.jobs(self) -> List<List<Int>> {
  @people.map(id => {
    json.decode<Staff>(@client.get("/people/{id}").body).employers
      .map(it => Int(@offices.find(it) else panic("that's no organization")))
  })
}

fn World.entry_counts(self) -> List<Int> {
  @people.map(id => @client.get("/people/{id}/history").int_at("entries.size"))
}

// Each organization's `merged_into`, as a position.
fn World.merges(self) -> List<Int?> {
  listed = @client.get("/organizations")
  List.filled_by(listed.int_at("organizations.size"), i => {
    path = "organizations.{i}.merged_into"
    if listed.json_at(path) == "null" { return none }
    Int(@offices.find(listed.text_at(path)) else panic("that's no organization"))
  })
}

test "a merge moves all of the duplicate's staff, and the duplicate can't be used again" {
  with_server(() => {
    world = new_world([[kept], [duplicate, other], [duplicate, other, kept], [other], [duplicate]])
    world.employ(4, [duplicate], is_available: false)
    expect world.entry_counts() == [1, 1, 1, 1, 2]
    merged = world.merge(duplicate, kept)
    expect merged.status() == 200
    expect merged.body
      == json.object()
        .put("id", world.offices[duplicate])
        .put("name", "Office 1")
        .put("merged_into", world.offices[kept])
        .finish()

    kill()
    start([])
    expect world.merges() == [none, kept, none]
    expect is_conflict(post_organization(world.client, "office 1"), "name_taken")
    gone = world.offices[duplicate]
    for refused in [
      world.client.post("/people", person("Ott", [gone])),
      world.client.put("/people/{world.people[3]}", person("Person 3", [gone])),
      world.merge(duplicate, other),
      world.merge(other, duplicate),
    ] {
      expect is_conflict(refused, "organization_merged")
    }

    expect world.jobs() == [[kept], [kept, other], [other, kept], [other], [kept]]
    expect world.entry_counts() == [1, 2, 2, 1, 3]
    expect world.client.get("/people/{world.people[4]}").json_at("is_available") == "false"
    entry = world.client.get("/people/{world.people[1]}/history")
    expect entry.text_at("entries.1.event.type") == "person_recorded"
    expect entry.text_at("entries.1.event.employers.0") == world.offices[kept]
  })
}

test "a merge needs a recorder and two different organizations" {
  with_server(() => {
    world = new_world([[duplicate]])
    auditor = World { ..world, client: new_member("ann", "auditor") }
    expect auditor.merge(duplicate, kept).status() == 403
    expect world.merge(duplicate, duplicate).status() == 400
    unknown = post_merge(world.client, world.offices[duplicate], "x")
    expect is_bad_request(unknown, "unknown_organization")
    for into in [world.offices[kept], "x", "y"] {
      expect post_merge(world.client, "x", into).status() == 404
    }

    expect world.jobs() == [[duplicate]] and world.merges() == [none, none, none]
    expect post_organization(world.client, "Court").json_at("merged_into") == "null"
  })
}

test "an organization without staff is merged once, and every other refusal comes first" {
  with_server(() => {
    world = new_world([[], []]).with_key(2, [0, 1])
    expect world.merge(duplicate, kept).status() == 200
    expect is_conflict(world.merge(duplicate, kept), "organization_merged")
    expect world.client.get("{world.key}/history").int_at("entries.size") == 1

    gone = world.offices[duplicate]
    expect post_merge(world.client, "x", gone).status() == 404
    for refused in [
      world.merge(duplicate, duplicate),
      post_merge(world.client, gone, "x"),
      world.client.post("/people", person("Ott", [gone, "x"])),
      world.client.post("/people", person("Ott", [gone, gone])),
      world.record(1, shown_to([gone, "x"])),
    ] {
      expect refused.status() == 400
    }

    expect is_conflict(world.client.post("/people", person("Person 0", [gone])), "name_taken")
  })
}

test "the kept organization can be merged in its turn" {
  with_server(() => {
    world = new_world([[duplicate]])
    expect world.merge(duplicate, kept).status() == 200
    expect world.merge(kept, other).status() == 200
    expect world.jobs() == [[other]] and world.merges() == [other, kept, none]
  })
}

test "the pieces that the duplicate's staff hold count for the kept organization" {
  with_server(() => {
    world = new_world([[kept], [duplicate], [], [], [], [kept]]).with_key(3, [0, 1, 2, 3, 4])
    expect world.merge(duplicate, kept).status() == 200
    report = world.assessment()
    expect report.text_at("exposure.0.party.name") == "Office 0"
    expect report.int_at("exposure.0.within_reach") == 2 and world.status() == "sound"
    refused = world.plan(3, 5)
    expect is_conflict(refused, "would_act_alone") and refused.text_at("party.name") == "Office 0"
    expect is_conflict(world.record(3, shown_to([world.offices[duplicate]])), "organization_merged")
    expect world.client.get("{world.key}/history").json_at("entries.1.event")
      == json.object()
        .put("type", "organization_merged")
        .put("generation", 1)
        .put("duplicate", world.offices[duplicate])
        .put("into", world.offices[kept])
        .finish()
  })
}

test "what a duplicate saw without its present staff adds up, even in a closed key's old generation" {
  with_server(() => {
    world = new_world([[duplicate], [], []]).with_key(2, [0, 1, 2])
    fact = each(opened, shown_to([world.offices[duplicate]]))
    expect world.record(1, fact).status() == 200
    world.employ(0, [])
    expect world.record(2, shown_to([world.offices[other]])).status() == 200
    expect world.reissue(2, [1, 2]).status() == 201 and world.close().status() == 200

    expect world.merge(duplicate, kept).status() == 200 and world.status() == "closing"
    expect world.merge(kept, other).status() == 200 and world.status() == "compromised"
  })
}

test "of two opposite merges and a new job that are sent together, none leaves staff behind" {
  with_server(() => {
    world = new_world([[kept], [duplicate], []])
    hiring = person("Person 2", [world.offices[duplicate]])
    replies = simulate(only: [], () => tasks.map_index(3, i => match i {
      0 => world.merge(duplicate, kept)
      1 => world.merge(kept, duplicate)
      else => world.client.put("/people/{world.people[2]}", hiring)
    }))

    expect replies.all(reply => reply.status() == 200 or is_conflict(reply, "organization_merged"))
    expect replies[..2].count(reply => reply.status() == 200) == 1
    winner = if replies[0].status() == 200 { kept } else { duplicate }
    hired: List<Int> = if replies[2].status() == 200 { [winner] } else { [] }
    expect world.jobs() == [[winner], [winner], hired]
  })
}

test "whatever fails, a merge is saved whole or not at all" {
  set_time_limit(5m)
  with_server(() => {
    world = new_world([[duplicate], [duplicate], []]).with_key(2, [0, 2])
    reply = simulate(() => world.merge(duplicate, kept))
    is_saved = world.merges()[duplicate] is not none
    expect is_saved or reply.end is not :status(200)
    employer = if is_saved { kept } else { duplicate }
    expect world.jobs() == [[employer], [employer], []]
    expect world.entry_counts() == if is_saved { [2, 2, 1] } else { [1, 1, 1] }
    expect names_at(world.generation(), "pieces.0.could_open").has("Office 0") == is_saved
  })
}
