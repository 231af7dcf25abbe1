// These tests break each rule in `State.rules` on purpose. The routes never do, so nothing else
// would notice if a rule were weakened or removed.

import ./generation { Allotment, Use, custodian, issued, opening }
import ./history {
  CeremonyPlan, CeremonyRecord, Closing, FactRecord, HandoverRecord, Issue, MergeRecord, UsedPiece,
}
import ./lookups
import ./parties { Employers }
import ./piece { Handover, SealCheck, Sighting }

const ann = Person { name: "Ann", employers: [], is_available: true }

const inspection = Fact.inspected(SealCheck { seal_intact: true })

fn log(edit state: State, subject: Str, event: Event = :person_recorded(ann)) {
  state.add_to_history(saved_state.fake_tx("bo", Moment.epoch()), subject, event)
}

fn fact_entry(piece: Int, fact: Fact, generation: Int = 1) -> Event {
  :fact_recorded(FactRecord { generation, piece, fact, note: none })
}

fn add_person(edit state: State, id: Str) {
  person = Person { ..ann, name: id }
  state.people.put(id, person)
  log(edit state, id, :person_recorded(person))
}

fn put_generation(edit state: State, number: Int, generation: Generation) {
  state.generations.put(("key", number), generation)
  pieces = generation.pieces.map(it => Allotment { holder: it.holder, envelope: it.envelope })
  issue = Issue { generation: number, threshold: generation.threshold, pieces }
  log(edit state, "key", :generation_issued(issue))
}

// Edits the key's first generation, and logs `event`, whether or not that's what was done.
fn edit_generation(edit state: State, event: Event, make_edit: fn(edit Generation)) {
  var generation = lookups.generation(state, "key", 1)
  make_edit(edit generation)
  state.generations.put(("key", 1), generation)
  log(edit state, "key", event)
}

fn record(edit state: State, piece: Int, fact: Fact) {
  edit_generation(edit state, fact_entry(piece, fact), it => it.record(piece - 1, fact))
}

// A key that's split between Ann and Bo, and has had one ceremony.
pub fn split_key() -> State {
  var before = State {}
  for id in ["ann", "bo"] { add_person(edit before, id) }
  put_generation(edit before, 1, issued(2, "ann bo"))
  date = Date { year: 2027, month: 3, day: 7 }
  minutes = Minutes { generation: 1, pieces: [], note: none }
  before.ceremonies.put(("key", "count"), Ceremony {
    purpose: "Count",
    date,
    absent: Set(),
    minutes,
  })

  before
}

// Returns the rule that this edit breaks.
pub fn broken_rule(
  make_edit: fn(edit State),
  role: Role = :recorder,
  start: State? = none,
) -> Text? {
  before = start else split_key()
  var after = copy before, tx = saved_state.fake_tx("bo", Moment.epoch(), role.rank)
  make_edit(edit after)
  saved_state.run_rules(before, after, edit tx)
  tx.broken_rule.map(rule => "{rule.text()}")
}

fn add_organizations(edit state: State, count: Int) {
  for i in 0..count {
    state.organizations.put("o{i}", Organization { name: "Office {i}" })
  }
}

test "only a recorder changes the records" {
  rule = "only a recorder changes the records"
  expect broken_rule(state => add_organizations(edit state, 1)) is none
  expect broken_rule(state => add_organizations(edit state, 1), :auditor) == rule
  expect broken_rule(state => log(edit state, "ann"), :auditor) == rule
}

test "the history is never rewritten" {
  rule = "the history is never rewritten"
  expect broken_rule(state => state.ceremonies.remove(("key", "count"))) == rule
  expect broken_rule(state => state.history.remove(("ann", 0))) == rule
  expect broken_rule(state => {
    _ = state.history.update(("ann", 0), entry => { entry.recorded_by = "cy" })
  }) == rule
}

test "nothing is ever deleted" {
  rule = "nothing is ever deleted"
  var before = split_key()
  add_organizations(edit before, 1)
  before.keys.put("key", Key { name: "Key" })
  _ = before.ceremonies.update(("key", "count"), ceremony => { ceremony.minutes = none })
  expect broken_rule(state => state.organizations.remove("o0"), start: copy before) == rule
  expect broken_rule(state => state.people.remove("ann"), start: copy before) == rule
  expect broken_rule(state => state.keys.remove("key"), start: copy before) == rule
  expect broken_rule(state => state.ceremonies.remove(("key", "count")), start: before) == rule
}

test "who has held or seen a piece is never forgotten" {
  rule = "who has held or seen a piece is never forgotten"
  expect broken_rule(state => put_generation(edit state, 2, issued(2, "bo ann", "F"))) is none
  expect broken_rule(state => put_generation(edit state, 1, issued(2, "bo ann"))) == rule
  expect broken_rule(state => state.generations.remove(("key", 1))) == rule
}

test "a destroyed piece stays destroyed" {
  var before = split_key()
  record(edit before, 1, :destroyed(SealCheck { seal_intact: true }))
  expect broken_rule(state => {
    edit_generation(edit state, fact_entry(1, inspection), it => it = issued(2, "ann bo"))
  }, start: before) == "who has held or seen a piece is never forgotten"
}

test "only a seal check ends access to a piece, or its loss" {
  var before = split_key()
  if each(true, false) {
    record(edit before, 1, :lost)
  } else {
    edit_generation(edit before, fact_entry(1, inspection), it => {
      for job in ["ann@ria", "ann"] { it.update_employers(custodian(job)) }
    })
  }

  expect broken_rule(state => record(edit state, 1, inspection), start: copy before) is none

  // An old check doesn't count, and nor does one of another piece.
  log(edit before, "key", fact_entry(1, inspection))
  excuse = each(fact_entry(1, :lost), fact_entry(2, inspection), fact_entry(1, inspection, 2))
  expect broken_rule(
    state => edit_generation(edit state, excuse, it => it.record(0, inspection)),
    start: before,
  ) == "who has held or seen a piece is never forgotten"
}

test "minutes that name a former holder are no check of today's seal" {
  var before = split_key()
  add_person(edit before, "cy")
  record(edit before, 1, unplanned_handover("cy"))
  edit_generation(edit before, fact_entry(1, inspection), it => {
    for job in ["cy@ria", "cy"] { it.update_employers(custodian(job)) }
  })

  late = UsedPiece { piece: 1, holder: "ann", seal_intact: true, new_envelope: "E" }
  minutes = Minutes { generation: 1, pieces: [late], note: none }
  excuse = Event.ceremony_held(CeremonyRecord { ceremony: "count", minutes })
  expect broken_rule(
    state => edit_generation(edit state, excuse, it => it.record(0, inspection)),
    start: before,
  ) == "who has held or seen a piece is never forgotten"
}

test "an opening clears no organization, unless it's been merged away" {
  var before = with_offices()
  edit_generation(edit before, fact_entry(1, inspection), it => {
    for job in ["ann@o0", "ann"] { it.update_employers(custodian(job)) }
  })

  rule = "who has held or seen a piece is never forgotten"
  used = UsedPiece { piece: 1, holder: "ann", seal_intact: true, new_envelope: none }
  minutes = Minutes { generation: 1, pieces: [used], note: none }
  for excuse in [
    fact_entry(1, opening),
    :ceremony_held(CeremonyRecord { ceremony: "count", minutes }),
  ] {
    expect broken_rule(
      state => edit_generation(edit state, excuse, it => it.record(0, opening)),
      start: copy before,
    ) == rule
  }

  if each(true, false) {
    set_merged_into(edit before, "o1")
  } else {
    record(edit before, 1, :seen(Sighting { by: [:organization("o0")] }))
  }

  expect broken_rule(state => record(edit state, 1, opening), start: before) is none
}

const quorum_rule = "no issue or planned handover gives anyone a quorum"

fn unplanned_handover(to: Str) -> Fact {
  :handed_over(Handover { to: custodian(to), seal_intact: true })
}

test "no issue gives anyone a quorum" {
  var generation = issued(2, "ann bo")
  generation.record(0, unplanned_handover("bo"))
  expect broken_rule(state => put_generation(edit state, 2, generation)) == quorum_rule
}

test "no plan gives anyone a quorum" {
  var before = split_key()
  add_person(edit before, "cy")
  plan = Event.handover_planned(HandoverRecord { generation: 1, piece: 1, to: custodian("cy") })
  expect broken_rule(
    state => edit_generation(edit state, plan, it => it.plan_handover(0, custodian("cy"))),
    start: copy before,
  ) is none

  // A Generation refuses an unsafe plan, so this one is made first and Cy is shown a piece after.
  expect broken_rule(
    state => edit_generation(edit state, plan, it => {
      it.plan_handover(0, custodian("cy"))
      it.record(1, :seen(Sighting { by: [:person("cy")] }))
    }),
    start: before,
  ) == quorum_rule
}

test "only a handover that's recorded as unplanned gives anyone a quorum" {
  fact = unplanned_handover("bo")
  expect broken_rule(state => record(edit state, 1, fact)) is none

  done = HandoverRecord { generation: 1, piece: 1, to: custodian("bo"), seal_intact: true }
  excuse = each(Event.handover_completed(done), fact_entry(1, inspection))
  expect broken_rule(state => edit_generation(edit state, excuse, it => it.record(0, fact)))
    == quorum_rule
}

fn in_envelopes(first: Text?, second: Text?) -> Generation {
  Generation(2, [
    Allotment { holder: custodian("ann"), envelope: first },
    Allotment { holder: custodian("bo"), envelope: second },
  ])
}

test "no issue gives a piece the envelope number of another undestroyed one" {
  var before = split_key()
  record(edit before, 1, :lost)
  record(edit before, 2, :destroyed(SealCheck { seal_intact: true }))
  put_generation(edit before, 2, issued(2, "ann bo", "F"))
  for fine in [in_envelopes("E-2", "G-2"), in_envelopes(none, none)] {
    expect broken_rule(state => put_generation(edit state, 3, fine), start: copy before) is none
  }

  taken: Text = each("E-1", "F-2", "G-2")
  expect broken_rule(
    state => put_generation(edit state, 3, in_envelopes(taken, "G-2")),
    start: before,
  ) == "no issue gives a piece the envelope number of another undestroyed one"
}

test "generations that were saved with the same envelope numbers still take facts and a reissue" {
  var before = split_key()
  put_generation(edit before, 2, in_envelopes("E-1", "E-1"))
  expect broken_rule(state => record(edit state, 1, inspection), start: copy before) is none
  expect broken_rule(
    state => put_generation(edit state, 3, issued(2, "ann bo", "F")),
    start: before,
  ) is none
}

const closing = Event.key_closed(Closing { note: none })

fn close(edit state: State) {
  state.keys.put("key", Key { name: "Key", is_closed: true })
  log(edit state, "key", closing)
}

fn plan_for_cy(edit state: State) {
  add_person(edit state, "cy")
  plan = HandoverRecord { generation: 1, piece: 1, to: custodian("cy") }
  edit_generation(edit state, :handover_planned(plan), it => it.plan_handover(0, plan.to))
}

test "a closed key stays closed, with no new pieces or plans" {
  rule = "a closed key stays closed, with no new pieces or plans"
  var before = split_key()
  close(edit before)
  expect broken_rule(state => record(edit state, 1, :lost), start: copy before) is none
  expect broken_rule(state => state.keys.put("key", Key { name: "Key" }), start: copy before)
    == rule
  expect broken_rule(
    state => put_generation(edit state, 2, issued(2, "ann bo", "F")),
    start: copy before,
  ) == rule
  expect broken_rule(state => plan_for_cy(edit state), start: before) == rule
}

test "closing a key cancels its plans" {
  var before = split_key()
  plan_for_cy(edit before)
  put_generation(edit before, 2, issued(2, "ann bo", "F"))
  expect broken_rule(state => close(edit state), start: before) == "closing a key cancels its plans"
}

test "the history says when a key is closed, and only then" {
  rule = "each change is in the history"
  closed = Key { name: "Key", is_closed: true }
  expect broken_rule(state => close(edit state)) is none
  expect broken_rule(state => state.keys.put("key", closed)) == rule
  expect broken_rule(state => log(edit state, "key", closing)) == rule
}

fn employ_cy(edit state: State, employers: Employers) {
  person = Person { ..ann, name: "Cy", employers }
  state.people.put("cy", person)
  log(edit state, "cy", :person_recorded(person))
}

fn set_merged_into(edit state: State, into: Text?) {
  _ = state.organizations.update("o0", it => { it.merged_into = into })
}

fn with_offices() -> State {
  var state = split_key()
  add_organizations(edit state, 3)
  state
}

// Counts the first office's pieces for another.
fn merge_pieces(edit state: State, into: Str) {
  entry = Event.organization_merged(MergeRecord { generation: 1, duplicate: "o0", into })
  edit_generation(edit state, entry, it => it.merge_organizations(Merge { duplicate: "o0", into }))
}

test "a merge is never undone" {
  var before = with_offices()
  set_merged_into(edit before, "o1")
  into: Text? = each(none, some("o2"))
  expect broken_rule(state => set_merged_into(edit state, into), start: before)
    == "a merge is never undone"
}

test "nobody works for an organization that's been merged away" {
  rule = "nobody works for an organization that's been merged away"
  var merged = with_offices(), staffed = with_offices()
  set_merged_into(edit merged, "o1")
  expect broken_rule(state => employ_cy(edit state, ["o1"]), start: copy merged) is none
  expect broken_rule(state => employ_cy(edit state, ["o1", "o0"]), start: merged) == rule
  employ_cy(edit staffed, ["o1", "o0"])
  expect broken_rule(state => set_merged_into(edit state, "o1"), start: staffed) == rule
}

const merge_rule = "a merge moves all of the duplicate's staff and pieces"

test "a merge moves all of the duplicate's staff and pieces" {
  var before = with_offices()
  employ_cy(edit before, ["o0"])
  record(edit before, 1, :seen(Sighting { by: [:organization("o0")] }))
  (employer, moves_pieces) = (each("o1", "o2"), each(true, false))
  expect broken_rule(state => {
    set_merged_into(edit state, "o1")
    employ_cy(edit state, [employer])
    if moves_pieces { merge_pieces(edit state, "o1") }
  }, start: before) == if employer == "o1" and moves_pieces { none } else { some(merge_rule) }
}

test "a merge is into another organization, which is still in use" {
  var before = with_offices()
  _ = before.organizations.update("o2", it => { it.merged_into = "o1" })
  into: Text = each("o0", "o2", "nowhere")
  expect broken_rule(state => set_merged_into(edit state, into), start: before) == merge_rule
}

test "a key's history only has a merge that was made" {
  expect broken_rule(state => merge_pieces(edit state, "o1"), start: with_offices())
    == "each change is in the history"
}

test "what a person knows or holds counts for their employers" {
  rule = "what a person knows or holds counts for their employers"
  expect broken_rule(state => state.people.put("ann", Person { ..ann, employers: ["ria"] })) == rule
  expect broken_rule(state => put_generation(edit state, 2, issued(2, "ann@ria bo", "F"))) == rule
}

test "employers count even if many people change at once" {
  expect broken_rule(state => {
    for i in 0..100 { add_person(edit state, "p{i}") }
    state.people.put("ann", Person { ..ann, employers: ["ria"] })
  }) == "what a person knows or holds counts for their employers"
}

test "no new name looks like another" {
  rule = "no new name looks like another"
  var before = split_key()
  add_organizations(edit before, 1)
  twin = Organization { name: "Office\u{a0}0" }
  expect broken_rule(state => state.organizations.put("twin", twin), start: before) == rule
  expect broken_rule(state => add_person(edit state, "Ann\u{200b}")) == rule
  expect broken_rule(state => state.people.put("bo", ann)) == rule
}

test "each change is in the history" {
  expect broken_rule(state => state.generations.put(("key", 2), issued(2, "ann bo", "F")))
    == "each change is in the history"
  expect broken_rule(state => add_person(edit state, "cy")) is none
  expect broken_rule(state => state.people.put("ann", ann)) == "each change is in the history"
}

test "an entry has to say just what was done" {
  rule = "each change is in the history"
  var before = split_key()
  put_generation(edit before, 2, issued(2, "ann bo", "F"))
  expect broken_rule(state => record(edit state, 1, :lost), start: copy before) is none

  // It names another fact, piece or generation.
  untrue = each(
    fact_entry(1, inspection),
    fact_entry(2, :lost),
    fact_entry(3, :lost),
    fact_entry(1, :lost, 2),
  )
  expect broken_rule(
    state => edit_generation(edit state, untrue, it => it.record(0, :lost)),
    start: before,
  ) == rule

  // It says more than was done, or less.
  expect broken_rule(state => log(edit state, "key", fact_entry(1, :lost))) == rule
  expect broken_rule(state => log(edit state, "bo", :person_recorded(ann))) == rule
  expect broken_rule(state => edit_generation(edit state, fact_entry(1, :lost), it => {
    for at in [0, 1] { it.record(at, :lost) }
  })) == rule
}

test "a handover is only entered as completed if it was planned" {
  var before = split_key()
  add_person(edit before, "cy")
  handover = HandoverRecord { generation: 1, piece: 1, to: custodian("cy"), seal_intact: true }
  is_planned = each(true, false)
  if is_planned {
    edit_generation(
      edit before,
      :handover_planned(handover),
      it => it.plan_handover(0, handover.to),
    )
  }

  expect broken_rule(
    state => edit_generation(
      edit state,
      :handover_completed(handover),
      it => it.hand_over(0, handover.to, true),
    ),
    start: before,
  ) == if is_planned { none } else { some("each change is in the history") }
}

// Adds a ceremony with the minutes `saved`, at which both pieces are opened, and logs `logged`.
fn hold_ceremony(edit state: State, saved: Minutes, logged: Minutes) {
  date = Date { year: 2027, month: 3, day: 8 }
  state.ceremonies.put(("key", "audit"), Ceremony {
    purpose: "Audit",
    date,
    absent: Set(),
    minutes: saved,
  })

  log(edit state, "key", :ceremony_planned(CeremonyPlan {
    ceremony: "audit",
    purpose: "Audit",
    date,
    absent: [],
  }))

  held = Event.ceremony_held(CeremonyRecord { ceremony: "audit", minutes: logged })
  used = List.filled_by(2, at => Use { at, holder: none, seal_intact: true, new_envelope: none })
  edit_generation(edit state, held, it => it.hold_ceremony(used, Map(), Set()))
}

test "minutes have to match their entry, and the pieces that were opened" {
  rule = "each change is in the history"
  first = UsedPiece { piece: 1, holder: "ann", seal_intact: true, new_envelope: none }
  second = UsedPiece { ..first, piece: 2, holder: "bo" }
  minutes = Minutes { generation: 1, pieces: [first, second], note: none }
  expect broken_rule(state => hold_ceremony(edit state, minutes, minutes)) is none
  expect broken_rule(
    state => hold_ceremony(edit state, Minutes { ..minutes, note: "Torn" }, minutes)
  ) == rule

  wrong = each(UsedPiece { ..second, holder: "ann" }, UsedPiece { ..second, seal_intact: false })
  untrue = Minutes { ..minutes, pieces: [first, wrong] }
  expect broken_rule(state => hold_ceremony(edit state, untrue, untrue)) == rule
}

test "an entry goes at the end of the history, with its time and author" {
  entry = Entry { at: Moment.epoch(), recorded_by: "bo", event: fact_entry(1, inspection) }
  expect broken_rule(state => state.history.put(("key", 1), entry)) is none
  (position, untrue) = each(
    (2, entry),
    (1, Entry { ..entry, recorded_by: "ann" }),
    (1, Entry { ..entry, at: entry.at - 1h }),
  )

  expect broken_rule(state => state.history.put(("key", position), untrue))
    == "an entry goes at the end of the history, with its time and author"
}

test "there are at most 1,000 organizations and 1,000 people" {
  expect broken_rule(state => add_organizations(edit state, 1_000)) is none
  expect broken_rule(state => add_organizations(edit state, 1_001)) is not none
  expect broken_rule(state => for i in 2..1_000 { add_person(edit state, "p{i}") }) is none
  expect broken_rule(state => for i in 2..1_001 { add_person(edit state, "p{i}") }) is not none
}

test "there are at most 500 generations" {
  last = each(500, 501)
  expect broken_rule(
    state => for i in 2..=last { put_generation(edit state, i, issued(2, "ann bo", "G{i}")) }
  ) == if last == 500 { none } else { some("there are at most 500 generations") }
}
