// These tests break each rule in `State.rules` on purpose. The routes never do, so nothing else
// would notice if a rule were weakened or removed.

import ./generation { custodian, issued }
import ./history { FactRecord, HandoverRecord }
import ./piece { Fact, Handover, SealCheck, Sighting }

const ann = Person { name: "Ann", employers: [], is_available: true }

const inspection = Fact.inspected(SealCheck { seal_intact: true })

fn log(edit state: State, subject: Str, event: Event = :person_recorded(ann)) {
  state.add_to_history(saved_state.fake_tx("bo", Moment.epoch()), subject, event)
}

fn fact_entry(piece: Int, fact: Fact, generation: Int = 1) -> Event {
  :fact_recorded(FactRecord { generation, piece, fact, note: none })
}

fn add_person(edit state: State, id: Str) {
  state.people.put(id, Person { ..ann, name: id })
  log(edit state, id)
}

fn put_generation(edit state: State, number: Int, generation: Generation) {
  state.generations.put(("key", number), generation)
  log(edit state, "key")
}

// Edits the key's first generation, and logs `event`, whether or not that's what was done.
fn edit_generation(edit state: State, event: Event, make_edit: fn(edit Generation)) {
  var generation = state.generation("key", 1)
  make_edit(edit generation)
  state.generations.put(("key", 1), generation)
  log(edit state, "key", event)
}

fn record(edit state: State, piece: Int, fact: Fact) {
  edit_generation(edit state, fact_entry(piece, fact), it => it.record(piece - 1, fact))
}

// A key that's split between Ann and Bo, and has had one ceremony.
fn split_key() -> State {
  var before = State {}
  for id in ["ann", "bo"] { add_person(edit before, id) }
  put_generation(edit before, 1, issued(2, "ann bo"))
  date = Date { year: 2027, month: 3, day: 7 }
  minutes = Minutes { generation: 1, pieces: [], note: none }
  before.ceremonies.put(("key", "count"), Ceremony {
    purpose: "Count",
    date,
    absent: Set(),
    minutes,
  })

  before
}

// Returns the rule that this edit breaks.
fn broken_rule(make_edit: fn(edit State), role: Role = :recorder, start: State? = none) -> Text? {
  before = start else split_key()
  var after = copy before, tx = saved_state.fake_tx("bo", Moment.epoch(), role.rank)
  make_edit(edit after)
  saved_state.run_rules(before, after, edit tx)
  tx.broken_rule.map(rule => "{rule.text()}")
}

fn add_organizations(edit state: State, count: Int) {
  for i in 0..count {
    state.organizations.put("o{i}", Organization { name: "Office {i}" })
  }
}

test "only a recorder changes the records" {
  rule = "only a recorder changes the records"
  expect broken_rule(state => add_organizations(edit state, 1)) is none
  expect broken_rule(state => add_organizations(edit state, 1), :auditor) == rule
  expect broken_rule(state => log(edit state, "ann"), :auditor) == rule
}

test "the history is never rewritten" {
  rule = "the history is never rewritten"
  expect broken_rule(state => state.ceremonies.remove(("key", "count"))) == rule
  expect broken_rule(state => state.history.remove(("ann", 0))) == rule
  expect broken_rule(state => {
    _ = state.history.update(("ann", 0), entry => { entry.recorded_by = "cy" })
  }) == rule
}

test "who has held or seen a piece is never forgotten" {
  rule = "who has held or seen a piece is never forgotten"
  expect broken_rule(state => put_generation(edit state, 2, issued(2, "bo ann"))) is none
  expect broken_rule(state => put_generation(edit state, 1, issued(2, "bo ann"))) == rule
  expect broken_rule(state => state.generations.remove(("key", 1))) == rule
}

test "a destroyed piece stays destroyed" {
  var before = split_key()
  record(edit before, 1, :destroyed(SealCheck { seal_intact: true }))
  expect broken_rule(state => {
    edit_generation(edit state, fact_entry(1, inspection), it => it = issued(2, "ann bo"))
  }, start: before) == "who has held or seen a piece is never forgotten"
}

test "only a seal check ends access to a piece, or its loss" {
  var before = split_key()
  if each(true, false) {
    record(edit before, 1, :lost)
  } else {
    edit_generation(edit before, fact_entry(1, inspection), it => {
      for job in ["ann@ria", "ann"] { it.update_employers(custodian(job)) }
    })
  }

  expect broken_rule(state => record(edit state, 1, inspection), start: copy before) is none

  // An old check doesn't count, and nor does one of another piece.
  log(edit before, "key", fact_entry(1, inspection))
  excuse = each(fact_entry(1, :lost), fact_entry(2, inspection), fact_entry(1, inspection, 2))
  expect broken_rule(
    state => edit_generation(edit state, excuse, it => it.record(0, inspection)),
    start: before,
  ) == "only a seal check ends access to a piece, or its loss"
}

fn unplanned_handover(to: Str) -> Fact {
  :handed_over(Handover { to: custodian(to), seal_intact: true })
}

test "no issue gives anyone a quorum" {
  var generation = issued(2, "ann bo")
  generation.record(0, unplanned_handover("bo"))
  expect broken_rule(state => put_generation(edit state, 2, generation))
    == "no issue gives anyone a quorum"
}

test "no plan gives anyone a quorum" {
  var before = split_key()
  add_person(edit before, "cy")
  plan = Event.handover_planned(HandoverRecord { generation: 1, piece: 1, to: custodian("cy") })
  expect broken_rule(
    state => edit_generation(edit state, plan, it => it.plan_handover(0, custodian("cy"))),
    start: copy before,
  ) is none

  // A Generation refuses an unsafe plan, so this one is made first and Cy is shown a piece after.
  expect broken_rule(
    state => edit_generation(edit state, plan, it => {
      it.plan_handover(0, custodian("cy"))
      it.record(1, :seen(Sighting { by: [:person("cy")] }))
    }),
    start: before,
  ) == "no plan gives anyone a quorum"
}

test "only a handover that's recorded as unplanned gives anyone a quorum" {
  fact = unplanned_handover("bo")
  expect broken_rule(state => record(edit state, 1, fact)) is none

  done = HandoverRecord { generation: 1, piece: 1, to: custodian("bo"), seal_intact: true }
  excuse = each(Event.handover_completed(done), fact_entry(1, inspection))
  expect broken_rule(state => edit_generation(edit state, excuse, it => it.record(0, fact)))
    == "only a handover that's recorded as unplanned gives anyone a quorum"
}

test "what a person knows or holds counts for their employers" {
  rule = "what a person knows or holds counts for their employers"
  expect broken_rule(state => state.people.put("ann", Person { ..ann, employers: ["ria"] })) == rule
  expect broken_rule(state => put_generation(edit state, 2, issued(2, "ann@ria bo"))) == rule
}

test "each change is in the history" {
  expect broken_rule(state => state.generations.put(("key", 2), issued(2, "ann bo")))
    == "each change is in the history"
  expect broken_rule(state => add_person(edit state, "cy")) is none
  expect broken_rule(state => state.people.put("ann", ann)) == "each change is in the history"
}

test "there are at most 1,000 organizations and 1,000 people" {
  expect broken_rule(state => add_organizations(edit state, 1_000)) is none
  expect broken_rule(state => add_organizations(edit state, 1_001)) is not none
  expect broken_rule(state => for i in 2..1_000 { add_person(edit state, "p{i}") }) is none
  expect broken_rule(state => for i in 2..1_001 { add_person(edit state, "p{i}") }) is not none
}

test "there are at most 500 generations" {
  generation = issued(2, "ann bo")
  expect broken_rule(state => for i in 2..=500 { put_generation(edit state, i, generation) })
    is none
  expect broken_rule(state => for i in 2..=501 { put_generation(edit state, i, generation) })
    is not none
}
