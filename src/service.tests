// Runs generated requests against the real server, and compares every reply with one model for each
// generation of each key. Those models share nothing but news of jobs, so pieces that were added up
// across generations, or a change that reached the wrong one, would show as a difference.
import json { Json }
import server/scenarios { Reply, TestClient, kill, start }
import ./main { add_organization, log_in, person, with_server }
import ./model { Issue, Model, Step, Who, all_parties, first_jobs, offices }
import ./parties { Party }

with scenarios

type Key = Int where 0 <= it < 2
type Age = Int where 0 <= it < 3  // 0 is the current generation. It wraps around.

type Action = act(Key, Age, Step) | reissue(Key, Issue) | set_available(Who, Bool) | crash
type Actions = List<Action> where it.size <= 30

// `ceremony` is the path of one that's never held, and `events` has the type of each history entry.
data KeyModel { path: Text, ceremony: Text, generations: List<Model>, events: List<Text> }

data Service {
  client: TestClient,
  offices: List<Text>,
  people: List<Text>,
  jobs: List<List<Int>>,
  here: List<Int>,  // the people who are available
  keys: List<KeyModel> = [],
}

// The person who is absent from each key's ceremony.
const absentee = 2

data NewPiece is Json { holder: Text, envelope: Text? }
data UsedPiece is Json { piece: Int, seal_intact: Bool, new_envelope: Text? }

fn Service.issue_body(self, issue: Issue) -> json.Writer {
  holders = issue.holders()
  pieces = List.filled_by(holders.size, at => NewPiece {
    holder: @people[holders[at]],
    envelope: issue.envelope(at),
  })

  json.object().put("threshold", issue.quorum).put("pieces", pieces)
}

fn Service.add_ceremony(self, key: Str) -> Text {
  plan = json.object()
    .put("purpose", "Count")
    .put("date", "2027-03-07")
    .put("absent", [@people[absentee]])
  "{key}/ceremonies/{@client.post("{key}/ceremonies", plan.finish()).text_at("id")}"
}

fn Service.add_key(edit self, issue: Issue) {
  body = @issue_body(issue).put("name", "Key {@keys.size}").finish()
  path = "/keys/{@client.post("/keys", body).text_at("id")}"
  first = Model.issued(issue, @jobs) else panic("that issue is safe")
  @keys.push(KeyModel {
    path,
    ceremony: @add_ceremony(path),
    generations: [first],
    events: ["generation_issued", "ceremony_planned"],
  })
}

// The first key has had a reissue. People and offices have the names that the model uses as ids.
fn new_service() -> Service {
  client = log_in("root")
  ids = List.filled_by(5, i => add_organization(client, "o{i}"))
  people = List.filled_by(7, i => {
    client.post("/people", person("p{i}", first_jobs[i].map(office => ids[office]))).text_at("id")
  })

  var service = Service {
    client,
    offices: ids,
    people,
    jobs: first_jobs,
    here: List.filled_by(7, who => who),
  }

  service.add_key(Issue { quorum: 3, spares: 2 })
  service.add_key(Issue { quorum: 2, spares: 1, first: 2 })
  service.reissue(0, Issue { quorum: 2, spares: 2, first: 1 })
  service
}

fn error_of(reply: Reply) -> Text? {
  if reply.status() < 300 { return none }
  expect reply.status() == 409
  reply.text_at("error")
}

fn Service.reissue(edit self, key: Key, issue: Issue) {
  refusal = error_of(@client.post("{@keys[key].path}/generations", @issue_body(issue).finish()))
  if not issue.holders().all(who => @here.has(who)) {
    expect refusal == "unavailable"
  } else if Model.issued(issue, @jobs) is some(next) {
    expect refusal is none
    @keys[key].generations.push(next)
    @keys[key].events.push("generation_issued")
  } else {
    expect refusal == "would_act_alone"
  }
}

fn Service.save_person(self, who: Who) {
  body = person("p{who}", @jobs[who].map(office => @offices[office]), @here.has(who))
  expect @client.put("/people/{@people[who]}", body).status() == 200
}

fn fact(kind: Str) -> json.Writer { json.object().put("type", kind) }

// Sends a step about one generation, and returns the type of the entry that it should add.
fn Service.send(self, key: Key, number: Int, step: Step) -> (Reply, Text) {
  model = @keys[key].generations[number - 1]
  if step is :meet(meeting) {
    pieces = model.used_at(meeting).map(at => UsedPiece {
      piece: at + 1,
      seal_intact: meeting.broken != at,
      new_envelope: if meeting.left_open == at { none } else { "E" },
    })

    minutes = json.object().put("generation", number).put("pieces", pieces).finish()
    return (@client.post("{@add_ceremony(@keys[key].path)}/minutes", minutes), "ceremony_held")
  }

  at = model.at(step.slot() else panic("only a job or a ceremony isn't about one piece"))
  path = "{@keys[key].path}/generations/{number}/pieces/{at + 1}"
  body = match step {
    :plan(_, to) => return (
      @client.put("{path}/handover", json.object().put("to", @people[to]).finish()),
      "handover_planned",
    )
    :cancel(_) => return (@client.delete("{path}/handover"), "handover_canceled")
    :complete(_, is_intact) => {
      sent = json.object()
        .put("to", @people[model.pieces[at].planned else 0])
        .put("seal_intact", is_intact)
      return (@client.post("{path}/handover/complete", sent.finish()), "handover_completed")
    }
    :open(_, is_intact) => fact("opened").put("seal_intact", is_intact)
    :seal(_) => fact("sealed").put("envelope", "E")
    :inspect(_, is_intact) => fact("inspected").put("seal_intact", is_intact)
    :lose(_) => fact("lost")
    :destroy(_, is_intact) => fact("destroyed").put("seal_intact", is_intact)
    :see(_, who) => fact("seen").put("people", [@people[who]])
    :show_to_office(_, office) => fact("seen").put("organizations", [@offices[office]])
    :hand_over_unplanned(_, to, is_intact) =>
      fact("handed_over").put("to", @people[to]).put("seal_intact", is_intact)
    :change_jobs(_, _, _) | :meet(_) => panic("those aren't about one piece")
  }

  (@client.post("{path}/facts", body.finish()), "fact_recorded")
}

fn Service.take_step(edit self, key: Key, age: Age, step: Step) {
  if step is :change_jobs(who, first, second) {
    @jobs[who] = offices(first, second)
    @save_person(who)
    for edit each_key in @keys {
      for edit model in each_key.generations { model.apply(step) }
    }

    return
  }

  count = @keys[key].generations.size
  number = count - age % count
  (reply, event) = @send(key, number, step)
  if step is :meet(_) { @keys[key].events.push("ceremony_planned") }

  model = @keys[key].generations[number - 1]
  recipient: Int? = match step {
    :plan(_, to) => to
    :complete(slot, _) => model.pieces[model.at(slot)].planned
    else => none
  }

  refusal: Text? = if recipient is some(to) and not @here.has(to) {
    "unavailable"
  } else {
    model.refusal(step)
  }

  expect error_of(reply) == refusal
  if refusal is none {
    @keys[key].generations[number - 1].apply(step)
    @keys[key].events.push(event)
  }
}

fn Service.perform(edit self, action: Action) {
  match action {
    :act(key, age, step) => @take_step(key, age, step)
    :reissue(key, issue) => @reissue(key, issue)
    :set_available(who, is_available) => {
      @here.retain(other => other != who)
      if is_available { @here.push(who) }
      @save_person(who)
    }
    :crash => {
      kill()
      start([])
    }
  }
}

data Named is Json { kind: Text, name: Text }

fn Named.party(self) -> Party {
  if @kind == "person" { :person(@name) } else { :organization(@name) }
}

fn parties_of(names: [Named]) -> Set<Party> { Set.of(names.map(it => it.party())) }

data SeenPiece {
  holder: Named,
  former_holders: List<Named>,
  whereabouts: Text,
  envelope: Text?,
  known_to: List<Named>,
  could_open: List<Named>,
  is_leaked: Bool,
  planned_for: Named?,
}

data SeenGeneration is Json { threshold: Int, pieces: List<SeenPiece> }

fn check_generation(seen: SeenGeneration, model: Model) {
  expect seen.threshold == model.quorum and seen.pieces.size == model.pieces.size
  for at, piece in model.pieces {
    shown = seen.pieces[at]
    expect shown.holder.name == "p{piece.holder}"
    expect shown.former_holders.map(it => it.name) == piece.former_holders.map(who => "p{who}")
    expect shown.planned_for?.name == piece.planned.map(who => "p{who}")
    expect (shown.whereabouts == "lost", shown.whereabouts == "destroyed")
      == (piece.is_lost, piece.is_destroyed)
    expect (shown.envelope is not none, shown.is_leaked) == (piece.is_sealed, piece.is_leaked)
    expect parties_of(shown.known_to)
      == Set.of(all_parties().filter(party => model.knows(piece, party)))
    expect parties_of(shown.could_open)
      == Set.of(all_parties().filter(party => model.could_open(piece, party)))
  }
}

fn Service.read<T: Json + Owned>(self, path: Str) -> T { json.decode<T>(@client.get(path).body) }

data SeenEvent { type: Text }
data SeenEntry { event: SeenEvent }
data SeenHistory is Json { entries: List<SeenEntry> }

fn Service.check(self) {
  for key in @keys {
    for i, model in key.generations {
      check_generation(@read<SeenGeneration>("{key.path}/generations/{i + 1}"), model)
    }

    entries = @read<SeenHistory>("{key.path}/history?limit=200").entries
    expect entries.map(it => it.event.type).filter(it => it != "employers_changed") == key.events
  }
}

fn play(actions: [Action]) {
  with_server(() => {
    var service = new_service()
    for action in actions {
      service.perform(action)
      service.check()
    }
  })
}

test "the server agrees with a separate model of each generation" (actions: Actions) {
  set_time_limit(5m)
  play(actions)
}
