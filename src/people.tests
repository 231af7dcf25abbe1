import ./state { broken_rule, split_key }

fn named(name: Str, is_available: Bool = true) -> Person {
  Person { name, employers: [], is_available }
}

test "people who were saved with look-alike or invisible names can keep them, but not respell them" {
  saved = ["Mari", "Mari\u{200b}", "\u{200b}"]
  var state = split_key(), tx = saved_state.fake_tx("bo", Moment.epoch())
  for name in saved { state.people.put(name, named(name)) }
  for name in saved {
    expect broken_rule(
      it => save(edit it, tx, name, named(name, is_available: false)),
      start: copy state,
    ) is none
  }

  for name in ["Mari", "Mari\u{ad}"] {
    expect save(edit state, tx, saved[1], named(name)) fails error.Error { status: 409, .. }
  }

  expect save(edit state, tx, saved[1], named("Mari Tamm")) succeeds
  expect save(edit state, tx, saved[0], named("MARI")) succeeds
}
