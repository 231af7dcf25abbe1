// These tests break each rule in `State.rules` on purpose. The routes never do, so nothing else
// would notice if a rule were weakened or removed.

fn is_allowed(role: Role, make_edit: fn(edit State)) -> Bool {
  before = State {}
  var after = copy before, tx = saved_state.fake_tx("ann", Moment.epoch(), role.rank)
  make_edit(edit after)
  saved_state.run_rules(before, after, edit tx)
  tx.broken_rule is none
}

fn add_organizations(edit state: State, count: Int) {
  for i in 0..count {
    state.organizations.put("o{i}", Organization { name: "Office {i}" })
  }
}

test "only a recorder changes the records" {
  expect is_allowed(:recorder, state => add_organizations(edit state, 1))
  expect not is_allowed(:auditor, state => add_organizations(edit state, 1))
}

test "there are at most 1,000 organizations" {
  expect is_allowed(:recorder, state => add_organizations(edit state, 1_000))
  expect not is_allowed(:recorder, state => add_organizations(edit state, 1_001))
}
