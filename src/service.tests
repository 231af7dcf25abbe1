// Runs generated requests against the real server, and compares every reply with one model for each
// generation of each key. Those models share nothing but news of jobs and merges, so pieces that
// were added up across generations, or a change that reached the wrong one, would show as a
// difference.
import json { Json }
import random
import server/scenarios { Reply, TestClient, kill, start }
import ./main { with_server }
import ./model { Issue, Meeting, Model, Remedy, Step, Twins, Who, all_parties, first_jobs, offices }
import ./parties { Party }
import ./scenes/world { add_organization, log_in, person, post_merge }

with scenarios

type Key = Int where 0 <= it < 2
type Age = Int where 0 <= it < 3  // 0 is the current generation. It wraps around.

type Action =
  | act(Key, Age, Step)
  | reissue(Key, Issue)
  | close(Key)
  | set_available(Who, Bool)
  | crash

type Actions = List<Action> where it.size <= 30

// `ceremony` is the path of one that's never held, and `events` has the type of each history entry.
// `spare_ceremonies` were planned just before the key was closed, for any minutes that come after.
data KeyModel {
  path: Text,
  ceremony: Text,
  generations: List<Model>,
  events: List<Text>,
  is_closed: Bool = false,
  spare_ceremonies: List<Text> = [],
}

data Service {
  client: TestClient,
  offices: List<Text>,
  people: List<Text>,
  jobs: List<List<Int>>,
  here: List<Int>,  // the people who are available
  keys: List<KeyModel> = [],
  merged_into: Map<Int, Int> = Map(),  // offices
}

// The person who is absent from each key's ceremony.
const absentee = 2

data NewPiece is Json { holder: Text, envelope: Text? }
data UsedPiece is Json { piece: Int, holder: Text?, seal_intact: Bool, new_envelope: Text? }

fn Service.issue_body(self, issue: Issue, generation: Int = 1) -> json.Writer {
  holders = issue.holders()
  pieces = List.filled_by(holders.size, at => NewPiece {
    holder: @people[holders[at]],
    envelope: issue.envelope(at, generation),
  })

  json.object().put("threshold", issue.quorum).put("pieces", pieces)
}

fn Service.add_ceremony(self, key: Str) -> Text {
  plan = json.object()
    .put("purpose", "Count")
    .put("date", "2027-03-07")
    .put("absent", [@people[absentee]])
  "{key}/ceremonies/{@client.post("{key}/ceremonies", plan.finish()).text_at("id")}"
}

fn Service.add_key(edit self, issue: Issue) {
  body = @issue_body(issue).put("name", "Key {@keys.size}").finish()
  path = "/keys/{@client.post("/keys", body).text_at("id")}"
  first = Model.issued(issue, @jobs) else panic("that issue is safe")
  @keys.push(KeyModel {
    path,
    ceremony: @add_ceremony(path),
    generations: [first],
    events: ["generation_issued", "ceremony_planned"],
  })
}

// The first key has had a reissue. People and offices have the names that the model uses as ids.
fn new_service() -> Service {
  client = log_in("root")
  ids = List.filled_by(5, i => add_organization(client, "o{i}"))
  people = List.filled_by(7, i => {
    client.post("/people", person("p{i}", first_jobs[i].map(office => ids[office]))).text_at("id")
  })

  var service = Service {
    client,
    offices: ids,
    people,
    jobs: first_jobs,
    here: List.filled_by(7, who => who),
  }

  service.add_key(Issue { quorum: 3, spares: 2 })
  service.add_key(Issue { quorum: 2, spares: 1, first: 2 })
  service.reissue(0, Issue { quorum: 2, spares: 2, first: 1 })
  service
}

fn error_of(reply: Reply) -> Text? {
  if reply.status() < 300 { return none }
  expect reply.status() == 409
  reply.text_at("error")
}

fn Service.reissue(edit self, key: Key, issue: Issue) {
  body = @issue_body(issue, @keys[key].generations.size + 1).finish()
  refusal = error_of(@client.post("{@keys[key].path}/generations", body))
  if @keys[key].is_closed {
    expect refusal == "key_closed"
  } else if not issue.holders().all(who => @here.has(who)) {
    expect refusal == "unavailable"
  } else if Model.issued(issue, @jobs) is some(next) {
    expect refusal is none
    @keys[key].generations.push(next)
    @keys[key].events.push("generation_issued")
  } else {
    expect refusal == "would_act_alone"
  }
}

// `meetings` is how many more there may be.
fn Service.close(edit self, key: Key, meetings: Int) {
  path = @keys[key].path
  body = json.object().put("name", "Key {key}").finish()
  if @keys[key].is_closed {
    expect error_of(@client.post("{path}/close", body)) == "key_closed"
    return
  }

  spares = List.filled_by(meetings, _ => @add_ceremony(path))
  expect error_of(@client.post("{path}/close", body)) is none
  edit closed = @keys[key]
  for _ in spares { closed.events.push("ceremony_planned") }
  for edit model in closed.generations {
    for edit piece in model.pieces {
      if piece.planned.take() is not none { closed.events.push("handover_canceled") }
    }
  }

  closed.events.push("key_closed")
  closed.is_closed = true
  closed.spare_ceremonies = spares
}

fn Service.ceremony_to_hold(edit self, key: Key) -> Text {
  if @keys[key].spare_ceremonies.pop() is some(path) { return path }
  @keys[key].events.push("ceremony_planned")
  @add_ceremony(@keys[key].path)
}

fn Service.merge_refusal(self, named: [Int]) -> Text? {
  if named.any(office => @merged_into.has(office)) { "organization_merged" } else { none }
}

// Returns whether it was accepted.
fn Service.save_person(edit self, who: Who, employers: List<Int>) -> Bool {
  body = person("p{who}", employers.map(office => @offices[office]), @here.has(who))
  reply = @client.put("/people/{@people[who]}", body)
  expect error_of(reply) == @merge_refusal(employers)
  if reply.status() == 409 { return false }
  expect reply.status() == 200
  @jobs[who] = employers
  true
}

// Whether the merge would change what's recorded of any piece.
fn is_touched(model: Model, twins: Twins) -> Bool {
  duplicate = Party.organization("o{twins.duplicate}")
  kept = Party.organization("o{twins.kept}")
  model.pieces.any(piece => {
    model.stands_for(piece.holder, duplicate)
      or (piece.planned is some(who) and model.stands_for(who, duplicate))
      or (model.knows(piece, duplicate) and not model.knows(piece, kept))
      or (model.could_open(piece, duplicate) and not model.could_open(piece, kept))
  })
}

fn Service.merge(edit self, twins: Twins) {
  refusal = @merge_refusal([twins.duplicate, twins.kept])
  expect error_of(post_merge(@client, @offices[twins.duplicate], @offices[twins.kept])) == refusal
  if refusal is not none { return }

  @merged_into[twins.duplicate] = twins.kept
  @jobs = twins.new_jobs(@jobs)
  for edit key in @keys {
    for edit model in key.generations {
      if is_touched(model, twins) { key.events.push("organization_merged") }
      model.apply(:merge(twins))
    }
  }

  expect @read<SeenPeople>("/people").people.map(it => it.employers)
    == @jobs.map(employers => employers.map(office => @offices[office]))
}

fn fact(kind: Str) -> json.Writer { json.object().put("type", kind) }

// Sends a step about one generation, and returns the type of the entry that it should add.
fn Service.send(edit self, key: Key, number: Int, step: Step) -> (Reply, Text) {
  model = @keys[key].generations[number - 1]
  if step is :meet(meeting) {
    pieces = model.used_at(meeting).map(at => UsedPiece {
      piece: at + 1,
      holder: model.named_at(meeting, at).map(who => @people[who]),
      seal_intact: meeting.broken != at,
      new_envelope: if meeting.left_open == at { none } else { "E" },
    })

    minutes = json.object().put("generation", number).put("pieces", pieces).finish()
    ceremony = @ceremony_to_hold(key)
    return (@client.post("{ceremony}/minutes", minutes), "ceremony_held")
  }

  at = model.at(step.slot() else panic("only a job, a merge or a ceremony isn't about one piece"))
  path = "{@keys[key].path}/generations/{number}/pieces/{at + 1}"
  body = match step {
    :plan(_, to) => return (
      @client.put("{path}/handover", json.object().put("to", @people[to]).finish()),
      "handover_planned",
    )
    :cancel(_) => return (@client.delete("{path}/handover"), "handover_canceled")
    :complete(_, is_intact) => {
      sent = json.object()
        .put("to", @people[model.pieces[at].planned else 0])
        .put("seal_intact", is_intact)
      return (@client.post("{path}/handover/complete", sent.finish()), "handover_completed")
    }
    :open(_, is_intact) =>
      fact("opened").put("holder", @people[model.pieces[at].holder]).put("seal_intact", is_intact)
    :open_naming(_, naming) => {
      unnamed = fact("opened").put("seal_intact", true)
      if model.pieces[at].named(naming) is some(who) {
        unnamed.put("holder", @people[who])
      } else {
        unnamed
      }
    }
    :seal(_) => fact("sealed").put("envelope", "E")
    :inspect(_, is_intact) => fact("inspected").put("seal_intact", is_intact)
    :lose(_) => fact("lost")
    :destroy(_, is_intact) => fact("destroyed").put("seal_intact", is_intact)
    :see(_, who) => fact("seen").put("people", [@people[who]])
    :show_to_office(_, office) => fact("seen").put("organizations", [@offices[office]])
    :hand_over_unplanned(_, to, is_intact) =>
      fact("handed_over").put("to", @people[to]).put("seal_intact", is_intact)
    :change_jobs(_, _, _) | :merge(_) | :meet(_) => panic("those aren't about one piece")
  }

  (@client.post("{path}/facts", body.finish()), "fact_recorded")
}

fn Service.take_step(edit self, key: Key, age: Age, step: Step) {
  if step is :merge(twins) { return @merge(twins) }
  if step is :change_jobs(who, first, second) {
    if not @save_person(who, offices(first, second)) { return }
    for edit each_key in @keys {
      for edit model in each_key.generations { model.apply(step) }
    }

    return
  }

  count = @keys[key].generations.size
  number = count - age % count
  (reply, event) = @send(key, number, step)

  model = @keys[key].generations[number - 1]
  recipient: Int? = match step {
    :plan(_, to) => to
    :complete(slot, _) => model.pieces[model.at(slot)].planned
    else => none
  }

  refusal: Text? = if step is :plan(_, _) and @keys[key].is_closed {
    "key_closed"
  } else if recipient is some(to) and not @here.has(to) {
    "unavailable"
  } else if step is :show_to_office(_, office) {
    @merge_refusal([office])
  } else {
    model.refusal(step)
  }

  expect error_of(reply) == refusal
  if refusal is none {
    if step is :plan(slot, to) {
      warned = json.decode<SeenPlan>(reply.body).would_expose
      expect parties_of(warned)
        == Set.of(model.at_quorum(model.at(slot), to, it => it.is_at_large()))
    }

    @keys[key].generations[number - 1].apply(step)
    @keys[key].events.push(event)
  }
}

fn Service.perform(edit self, action: Action, later: [Action]) {
  match action {
    :act(key, age, step) => @take_step(key, age, step)
    :reissue(key, issue) => @reissue(key, issue)
    :close(key) => @close(key, later.count(it => it is :act(_, _, :meet(_))))
    :set_available(who, is_available) => {
      @here.retain(other => other != who)
      if is_available { @here.push(who) }
      expect @save_person(who, @jobs[who])
    }
    :crash => {
      kill()
      start([])
    }
  }
}

data Named is Json { kind: Text, name: Text }

fn Named.party(self) -> Party {
  if @kind == "person" { :person(@name) } else { :organization(@name) }
}

fn Named.who(self) -> Int {
  @name.trim_prefix("p").to_int() else panic("that isn't a person")
}

fn parties_of(names: [Named]) -> Set<Party> { Set.of(names.map(it => it.party())) }

data SeenPiece {
  holder: Named,
  former_holders: List<Named>,
  whereabouts: Text,
  envelope: Text?,
  known_to: List<Named>,
  could_open: List<Named>,
  is_leaked: Bool,
  planned_for: Named?,
}

data SeenPerson { employers: List<Text> }
data SeenPeople is Json { people: List<SeenPerson> }
data SeenPlan is Json { would_expose: List<Named> }
data SeenGeneration is Json { threshold: Int, pieces: List<SeenPiece> }

fn check_generation(seen: SeenGeneration, model: Model) {
  expect seen.threshold == model.quorum and seen.pieces.size == model.pieces.size
  for at, piece in model.pieces {
    shown = seen.pieces[at]
    expect shown.holder.name == "p{piece.holder}"
    expect shown.former_holders.map(it => it.name) == piece.former_holders.map(who => "p{who}")
    expect shown.planned_for?.name == piece.planned.map(who => "p{who}")
    expect (shown.whereabouts == "lost", shown.whereabouts == "destroyed")
      == (piece.is_lost, piece.is_destroyed)
    expect (shown.envelope is not none, shown.is_leaked) == (piece.is_sealed, piece.is_leaked)
    expect parties_of(shown.known_to)
      == Set.of(all_parties().filter(party => model.knows(piece, party)))
    expect parties_of(shown.could_open)
      == Set.of(all_parties().filter(party => model.could_open(piece, party)))
  }
}

fn Service.read<T: Json + Owned>(self, path: Str) -> T { json.decode<T>(@client.get(path).body) }

data SeenExposure { party: Named, known: Int, within_reach: Int, worst_case: Int }
data SeenBlock { piece: Int, to: Named }
data SeenEarlier { generation: Int, pieces_to_destroy: List<Int>, is_exposed: Bool }
data SeenReplacement { piece: Int, from: Named, to: Named }

data SeenAdvice {
  action: Text,
  reasons: List<Text>,
  plans_to_cancel: List<Int>,
  seals_to_inspect: List<Int>,
  replacements: List<SeenReplacement>,
}

data SeenAssessment is Json {
  generation: Int,
  pieces_held: Int,
  pieces_available: Int,
  pieces_at_large: Int,
  has_quorum_available: Bool,
  is_exposed: Bool,
  recommendation: SeenAdvice,
  blocked_handovers: List<SeenBlock>,
  exposure: List<SeenExposure>,
  earlier_generations: List<SeenEarlier>,
  usable_generation: Int?,
  is_closed: Bool,
  status: Text,
  pieces_to_destroy: List<Int>,
}

// The numbers of the pieces that pass the test, which is given each one's position.
fn numbers_where(model: Model, passes: fn(Int) -> Bool) -> List<Int> {
  List.filled_by(model.pieces.size, at => at).filter(at => passes(at)).map(at => at + 1)
}

fn can_be_used(model: Model, here: [Int]) -> Bool {
  model.pieces.count(piece => piece.is_in_hand() and here.has(piece.holder)) >= model.quorum
}

fn KeyModel.status(self, here: [Int]) -> Text {
  current = @generations[@generations.size - 1]
  oldest_held = @generations.find_where(it => it.pieces.any(piece => piece.is_in_hand()))
  if @generations.any(it => it.reissue_reasons().has("quorum_seen")) { return "compromised" }
  if @is_closed {
    return if oldest_held is none { "ended" } else { "closing" }
  }

  if not @generations.any(it => can_be_used(it, here)) { return "unusable" }
  is_all_well = current.reissue_reasons().is_empty() and current.is_sound(here)
  if is_all_well and oldest_held == @generations.size - 1 { "sound" } else { "needs_action" }
}

fn check_assessment(seen: SeenAssessment, key: KeyModel, here: [Int]) {
  generations = key.generations
  model = generations[generations.size - 1]
  available = model.pieces.count(piece => piece.is_in_hand() and here.has(piece.holder))
  expect seen.generation == generations.size and seen.is_exposed == model.is_exposed()
  expect seen.pieces_held == model.pieces.count(piece => piece.is_in_hand())
  expect seen.pieces_at_large == model.pieces.count(piece => piece.is_at_large())
  expect (seen.pieces_available, seen.has_quorum_available)
    == (available, available >= model.quorum)

  involved = all_parties().filter(party => model.within_reach(party) > 0)
  expect Set.of(seen.exposure.map(it => it.party.party())) == Set.of(involved)
  for it in seen.exposure {
    party = it.party.party()
    expect it.known == model.pieces.count(piece => model.knows(piece, party))
    expect (it.within_reach, it.worst_case) == (model.within_reach(party), model.worst_case(party))
  }

  expect seen.blocked_handovers.map(it => it.piece)
    == numbers_where(model, at => model.is_blocked(at, here))

  expect seen.blocked_handovers.all(it => model.pieces[it.piece - 1].planned == it.to.who())
  expect seen.usable_generation
    == generations.find_last_where(it => can_be_used(it, here)).map(i => i + 1)
  expect seen.earlier_generations == List.filled_by(generations.size - 1, i => SeenEarlier {
    generation: i + 1,
    pieces_to_destroy: numbers_where(generations[i], at => {
      generations[i].pieces[at].is_in_hand()
        and (key.is_closed or generations[i + 1..].any(it => can_be_used(it, here)))
    }),
    is_exposed: generations[i].is_exposed(),
  })

  expect seen.is_closed == key.is_closed and seen.status == key.status(here)
  expect seen.status != "sound" or not generations.any(it => it.is_exposed())
  expect seen.pieces_to_destroy
    == numbers_where(model, at => key.is_closed and model.pieces[at].is_in_hand())
  if key.is_closed {
    expect seen.recommendation == SeenAdvice {
      action: "key_closed",
      reasons: [],
      plans_to_cancel: [],
      seals_to_inspect: [],
      replacements: [],
    }
  } else {
    check_advice(seen.recommendation, model, here)
  }
}

fn check_advice(seen: SeenAdvice, model: Model, here: [Int]) {
  reasons = model.reissue_reasons()
  expect seen.action == "replace_custodian" or seen.plans_to_cancel.is_empty()
  if not reasons.is_empty() {
    expect seen.action == "reissue" and seen.reasons == reasons
  } else if seen.action == "reissue" {
    expect seen.reasons == ["no_safe_replacement"] and not model.handovers_would_do(here)
  } else {
    repair = if seen.replacements.is_empty() { "inspect_seals" } else { "replace_custodian" }
    expect seen.action == if model.is_sound(here) { "no_action" } else { repair }

    remedy = Remedy {
      cancellations: seen.plans_to_cancel.map(piece => piece - 1),
      inspections: seen.seals_to_inspect.map(piece => piece - 1),
      moves: seen.replacements.map(it => (it.piece - 1, it.to.who())),
    }

    model.check_cancellations(remedy, here)
    model.check_recipients(remedy, here)
    check_following(seen, model, here)
  }
}

fn check_following(seen: SeenAdvice, model: Model, here: [Int]) {
  var repaired = copy model
  for piece in seen.plans_to_cancel { repaired.apply(:cancel(piece - 1)) }
  for piece in seen.seals_to_inspect { repaired.apply(:inspect(piece - 1, true)) }
  for it in seen.replacements {
    expect repaired.pieces[it.piece - 1].holder == it.from.who()
    expect repaired.handover_refusal(it.piece - 1, it.to.who()) is none
    repaired.apply(:hand_over_unplanned(it.piece - 1, it.to.who(), true))
  }

  expect repaired.is_sound(here)
}

data SeenAttendee { piece: Int, holder: Named }

data SeenProposal {
  generation: Int,
  attendees: List<SeenAttendee>,
  reserves: List<SeenAttendee>,
  would_know_quorum: List<Named>,
  would_expose: List<Named>,
}

data SeenCeremony is Json { proposal: SeenProposal? }

fn check_proposal(seen: SeenProposal?, advised: SeenAdvice, key: KeyModel, here: [Int]) {
  generations = key.generations
  model = generations[generations.size - 1]
  usable = numbers_where(model, at => {
    piece = model.pieces[at]
    piece.is_in_hand() and here.has(piece.holder) and piece.holder != absentee
  })

  expect (seen is none) == (key.is_closed or usable.size < model.quorum)
  proposal = seen else return
  listed = proposal.attendees + proposal.reserves
  expect proposal.generation == generations.size and proposal.attendees.size == model.quorum
  expect listed.map(it => it.piece).sorted() == usable
  expect listed.all(it => model.pieces[it.piece - 1].holder == it.holder.who())
  expect parties_of(proposal.would_know_quorum)
    == Set.of(model.quorum_knowers(proposal.attendees.map(it => it.piece - 1)))
  expect parties_of(proposal.would_expose)
    == Set.of(model.exposed_attendees(proposal.attendees.map(it => it.piece - 1)))

  // If a quorum can come without the pieces that are to be handed over, those stay shut. The advice
  // can then be followed after the ceremony, and still puts everything right.
  moving = advised.replacements.map(it => it.piece)
  if moving.is_empty() or usable.count(piece => not moving.has(piece)) < model.quorum { return }
  expect proposal.attendees.all(it => not moving.has(it.piece))
  var after = copy model
  for it in proposal.attendees { after.apply(:open(it.piece - 1, true)) }
  check_following(advised, after, here)
}

data SeenReissue is Json { threshold: Int, holders: List<Named>?, largest_share: Int? }

// The largest share, and how many of the people hold no unleaked piece. Less is better.
fn cost_of_reissue(model: Model, people: [Int]) -> (Int, Int) {
  shares = all_parties().map(party => people.count(who => model.stands_for(who, party)))
  unleaked = model.pieces.filter(piece => piece.is_in_hand() and not piece.is_leaked)
  (shares.max() else 0, people.count(who => not unleaked.any(piece => piece.holder == who)))
}

fn check_reissue(reply: Reply, key: KeyModel, here: [Int]) {
  expect error_of(reply) == if key.is_closed { some("key_closed") } else { none }
  if key.is_closed { return }

  model = key.generations[key.generations.size - 1]
  var subsets: List<List<Int>> = [[]]
  for who in here { subsets += subsets.map(subset => subset + [who]) }
  lowest = subsets
    .filter(it => it.size == model.pieces.size)
    .map(it => cost_of_reissue(model, it))
    .filter(cost => cost.0 < model.quorum)
    .min()

  seen = json.decode<SeenReissue>(reply.body)
  chosen = seen.holders.map(holders => holders.map(it => it.who()))
  expect seen.threshold == model.quorum and seen.largest_share == lowest.map(cost => cost.0)
  expect chosen.map(it => cost_of_reissue(model, it)) == lowest
  if chosen is some(people) {
    expect Set.of(people).size == model.pieces.size and people.all(who => here.has(who))
  }
}

data SeenEvent { type: Text }
data SeenEntry { event: SeenEvent }
data SeenHistory is Json { entries: List<SeenEntry> }

data SeenKey { is_closed: Bool, status: Text }
data SeenKeys is Json { keys: List<SeenKey> }

fn Service.check(self) {
  expect @read<SeenKeys>("/keys").keys
    == @keys.map(key => SeenKey { is_closed: key.is_closed, status: key.status(@here) })
  for key in @keys {
    for i, model in key.generations {
      check_generation(@read<SeenGeneration>("{key.path}/generations/{i + 1}"), model)
    }

    assessment = @read<SeenAssessment>("{key.path}/assessment")
    check_assessment(assessment, key, @here)
    check_proposal(
      @read<SeenCeremony>(key.ceremony).proposal,
      assessment.recommendation,
      key,
      @here,
    )
    check_reissue(@client.get("{key.path}/reissue"), key, @here)
    entries = @read<SeenHistory>("{key.path}/history?limit=200").entries
    expect entries.map(it => it.event.type).filter(it => it != "employers_changed") == key.events
  }
}

fn play(actions: [Action]) {
  with_server(() => {
    var service = new_service()
    for at, action in actions {
      service.perform(action, actions[at + 1..])
      service.check()
    }
  })
}

test "the server agrees with a separate model of each generation" (actions: Actions) {
  set_time_limit(5m)
  play(actions)
}

// Generated actions seldom crowd the holders into one office while handovers could still mend that.
test "the server agrees with the models while holders become colleagues" (seed: Int) {
  set_time_limit(5m)
  var rng = random.new(seed)
  play(List.filled_by(6, _ => Action.act(0, 0, match rng.below(6) {
    0 => :see(rng.below(7), rng.below(7))
    1 => :plan(rng.below(7), rng.below(7))
    else => :change_jobs(rng.below(7), rng.below(3), none)
  })))
}

// Generated actions seldom get as far as this.
test "the server agrees with the models while handovers are planned, blocked and completed" {
  play([
    :act(0, 0, :plan(0, 6)),
    :act(0, 1, :plan(2, 6)),
    :act(1, 0, :plan(1, 6)),
    :set_available(6, false),
    :act(0, 0, :complete(0, true)),
    :set_available(6, true),
    :act(0, 0, :change_jobs(6, 2, none)),
    :act(0, 0, :complete(0, true)),
    :act(1, 0, :complete(1, true)),
    :act(0, 1, :complete(2, false)),
    :act(0, 0, :change_jobs(6, none, none)),
    :act(0, 0, :cancel(0)),
    :act(0, 1, :meet(Meeting { left_out: [2], broken: 0, left_open: 1 })),
    :crash,
    :set_available(1, false),
    :act(0, 0, :change_jobs(3, 3, none)),
    :act(0, 0, :change_jobs(3, none, none)),
    :act(0, 0, :meet(Meeting { left_out: [0], broken: none, left_open: none })),
    :act(0, 0, :inspect(2, true)),
    :act(0, 0, :meet(Meeting { left_out: [0], broken: none, left_open: none })),
    :reissue(0, Issue { quorum: 3, spares: 1, first: 2, unsealed: 0 }),
  ])
}

test "the server agrees with the models while minutes are entered late" {
  late = Meeting { left_out: [2, 3], broken: none, left_open: none, named: [:past_holder(1)] }
  play([
    :act(0, 0, :hand_over_unplanned(0, 5, true)),
    :act(0, 0, :hand_over_unplanned(0, 0, true)),
    :act(0, 0, :hand_over_unplanned(0, 6, true)),
    :act(0, 0, :plan(0, 1)),
    :act(0, 0, :change_jobs(6, 2, none)),
    :act(0, 0, :change_jobs(5, 3, none)),
    :act(0, 0, :open_naming(0, :nobody)),
    :act(0, 0, :open_naming(0, :past_holder(0))),
    :act(0, 0, :meet(Meeting { ..late, named: [:nobody] })),
    :act(0, 0, :meet(Meeting { ..late, named: [:past_holder(1), :person(5)] })),
    :act(0, 0, :meet(late)),
    :act(0, 0, :meet(Meeting { ..late, left_open: 0 })),
    :crash,
    :act(0, 0, :meet(Meeting { ..late, broken: 0 })),
    :act(0, 0, :change_jobs(0, 1, none)),
  ])
}

test "the server agrees with the models while minutes use destroyed pieces" {
  late = Meeting { left_out: [2, 3], broken: none, left_open: none }
  play([
    :act(0, 0, :hand_over_unplanned(0, 5, true)),
    :act(0, 0, :hand_over_unplanned(0, 1, true)),
    :act(0, 0, :destroy(0, true)),
    :act(0, 0, :destroy(1, true)),
    :act(0, 0, :change_jobs(1, 4, none)),
    :act(0, 0, :meet(Meeting { ..late, named: [:past_holder(0), :nobody] })),
    :act(0, 0, :meet(Meeting { ..late, named: [:person(6)] })),
    :act(0, 0, :meet(late)),
    :act(0, 0, :meet(Meeting { ..late, left_open: 0, broken: 1 })),
    :crash,
    :act(0, 0, :change_jobs(5, 3, none)),
  ])
}

test "the server agrees with the models while one generation after another becomes unusable" {
  play([
    :reissue(0, Issue { quorum: 2, spares: 0, first: 5 }),
    :set_available(6, false),
    :act(0, 1, :lose(0)),
    :act(0, 1, :destroy(1, true)),
    :set_available(3, false),
    :set_available(0, false),
    :set_available(1, false),
    :set_available(6, true),
  ])
}

test "the server agrees with the models while a key with plans in two generations is closed" {
  play([
    :act(0, 0, :plan(0, 6)),
    :act(0, 1, :plan(2, 6)),
    :act(0, 1, :plan(3, 5)),
    :act(1, 0, :plan(1, 6)),
    :set_available(1, false),
    :close(0),
    :act(0, 1, :complete(2, true)),
    :act(0, 0, :plan(0, 6)),
    :act(1, 0, :complete(1, true)),
    :reissue(0, Issue { quorum: 2, spares: 0, first: 5 }),
    :act(0, 0, :hand_over_unplanned(0, 6, true)),
    :act(0, 0, :destroy(1, true)),
    :act(0, 0, :meet(Meeting { left_out: [], broken: none, left_open: 1 })),
    :crash,
    :close(0),
  ])
}

test "the server agrees with the models while offices are merged" {
  play([
    :act(0, 1, :show_to_office(3, 4)),
    :act(0, 0, :plan(0, 6)),
    :act(1, 0, :change_jobs(4, none, none)),
    :act(1, 0, :change_jobs(3, 4, 1)),
    :act(0, 0, :merge(Twins { duplicate: 4, kept: 1 })),
    :act(0, 0, :complete(0, true)),
    :act(0, 0, :change_jobs(0, 0, 4)),
    :act(0, 1, :show_to_office(0, 4)),
    :close(1),
    :act(0, 0, :merge(Twins { duplicate: 3, kept: 0 })),
    :crash,
    :act(0, 0, :inspect(3, true)),
    :act(0, 1, :inspect(4, false)),
    :act(0, 0, :merge(Twins { duplicate: 0, kept: 4 })),
    :act(0, 0, :merge(Twins { duplicate: 1, kept: 0 })),
  ])
}
