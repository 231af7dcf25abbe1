// The rules that every change to the stored data has to follow. state.tests breaks each on purpose.
part of state

pub State is saved_state.Stored {
  keeps_members = true

  // Every rule is checked at every change. `stet prove` also shows that no route can break one that
  // has a `proved require`.
  fn rules(before: State, after: State, edit tx: Tx) {
    is_recorder = tx.role >= Role.recorder.rank
    tx.guard_rule("only a recorder changes the records", is_recorder or is_unchanged(before, after))

    kept_history = tx.keeps_rule("the history is never rewritten", history_is_fixed(before, after))
    proved require kept_history

    kept_rows = tx.keeps_rule("nothing is ever deleted", nothing_is_deleted(before, after))
    proved require kept_rows

    kept_knowledge = tx.keeps_rule(
      "who has held or seen a piece is never forgotten",
      nothing_is_forgotten(before, after),
    )
    proved require kept_knowledge

    kept_quorum = tx.keeps_rule(
      "no issue or planned handover gives anyone a quorum",
      nobody_gains_a_quorum(before, after),
    )
    proved require kept_quorum

    kept_envelopes = tx.keeps_rule(
      "no issue gives a piece the envelope number of another undestroyed one",
      envelopes_are_new(before, after),
    )
    proved require kept_envelopes

    kept_closed = tx.keeps_rule(
      "a closed key stays closed, with no new pieces or plans",
      closed_keys_gain_nothing(before, after),
    )
    proved require kept_closed

    tx.guard_rule("closing a key cancels its plans", closed_keys_have_no_plans(before, after))

    kept_merges = tx.keeps_rule("a merge is never undone", merges_are_final(before, after))
    proved require kept_merges

    kept_jobs = tx.keeps_rule(
      "nobody works for an organization that's been merged away",
      nobody_works_for_a_duplicate(before, after),
    )
    proved require kept_jobs

    kept_complete = tx.keeps_rule(
      "a merge moves all of the duplicate's staff and pieces",
      merges_are_complete(before, after),
    )
    proved require kept_complete

    tx.guard_rule(
      "what a person knows or holds counts for their employers",
      employers_count(before, after),
    )
    tx.guard_rule("no new name looks like another", new_names_are_unique(before, after))
    tx.guard_rule(
      "an entry goes at the end of the history, with its time and author",
      entries_are_appended(before, after, tx),
    )
    tx.guard_rule("each change is in the history", changes_are_in_history(before, after))
    tx.guard_rule(
      "there are at most 1,000 organizations and 1,000 people",
      after.organizations.size() <= 1_000 and after.people.size() <= 1_000,
      message: "There can be at most 1,000 organizations and 1,000 people.",
    )

    tx.guard_rule("there are at most 500 generations", after.generations.size() <= max_generations)
  }
}

fn is_unchanged(before: State, after: State) -> Bool {
  // A new table has to be listed here, and may need rules of its own.
  State { organizations, people, keys, generations, ceremonies, history: entries } = after

  organizations.all_changes(before.organizations, (_, _, _) => false)
    and people.all_changes(before.people, (_, _, _) => false)
    and keys.all_changes(before.keys, (_, _, _) => false)
    and generations.all_changes(before.generations, (_, _, _) => false)
    and ceremonies.all_changes(before.ceremonies, (_, _, _) => false)
    and entries.all_changes(before.history, (_, _, _) => false)
}

fn history_is_fixed(before: State, after: State) -> Bool {
  after.history.all_old_rows(before.history, _ => false)
    and after.ceremonies.all_old_rows(before.ceremonies, ceremony => ceremony.minutes is none)
}

fn nothing_is_deleted(before: State, after: State) -> Bool {
  after.organizations.all_changes(before.organizations, (_, _, now) => now is not none)
    and after.people.all_changes(before.people, (_, _, now) => now is not none)
    and after.keys.all_changes(before.keys, (_, _, now) => now is not none)
    and after.ceremonies.all_changes(before.ceremonies, (_, _, now) => now is not none)
}

// Each pass copies every generation that has changed, so related rules share one.
fn nothing_is_forgotten(before: State, after: State) -> Bool {
  after.generations.all_changes(before.generations, ((key, number), was, now) => {
    earlier = was else return true
    now is some(later)
      and later.remembers(earlier)
      and after.clears_only_by_a_check(earlier, later, number, after.new_event(before, key))
  })
}

// Whoever could have opened a piece still counts, and a lost piece is still lost, unless the event
// has a check of its seal. Even then, an opening clears no organization that's still in use.
pub fn State.clears_only_by_a_check(
  self,
  earlier: Generation,
  later: Generation,
  number: Int,
  event: Event?,
) -> Bool {
  every at, piece in later.pieces {
    (earlier.pieces.get(at) is some(previous) and piece.keeps_suspects(previous))
      or (event is some(it)
        and it.checks_seal(number, at + 1, piece.holder.id)
        and (not it.is_opening()
          or (earlier.pieces.get(at) is some(previous) and @keeps_organizations(previous, piece))))
  }
}

// Whether the piece still counts against every organization that could open it, apart from those
// that have been merged away.
fn State.keeps_organizations(self, previous: Piece, piece: Piece) -> Bool {
  previous.had_access.all(party => {
    party is not :organization(id) or piece.reaches(party) or @merged_into(id) is not none
  })
}

fn nobody_gains_a_quorum(before: State, after: State) -> Bool {
  after.generations.all_changes(before.generations, ((key, number), was, now) => {
    later = now else return true
    earlier = was else return is_safe_issue(later)
    has_safe_new_plans(earlier, later)
      and has_safe_new_holders(earlier, later, number, after.new_event(before, key))
  })
}

fn is_safe_issue(issued: Generation) -> Bool {
  issued.pieces.all(piece => piece.planned_for is none)
    and risk.involved(issued).all(party => issued.reach(party) < issued.threshold)
}

// Whether the piece at `at` wasn't yet planned for this person in the earlier generation.
fn is_new_plan(earlier: Generation, at: Int, to: Custodian) -> Bool {
  earlier.pieces.get(at) is not some(previous) or previous.planned_for?.id != to.id
}

// A plan that was safe when it was made can become unsafe, so this only looks at new ones.
fn has_safe_new_plans(earlier: Generation, later: Generation) -> Bool {
  every at, piece in later.pieces {
    piece.planned_for is not some(to) or not is_new_plan(earlier, at, to) or later.keeps_short(to)
  }
}

// A handover that has already happened is recorded however bad it is, but it has to say so.
fn has_safe_new_holders(
  earlier: Generation,
  later: Generation,
  number: Int,
  event: Event?,
) -> Bool {
  every at, piece in later.pieces {
    (earlier.pieces.get(at) is some(previous) and previous.holder.id == piece.holder.id)
      or later.keeps_short(piece.holder)
      or (event is some(it) and it.is_unplanned_handover(number, at + 1))
  }
}

fn envelopes_are_new(before: State, after: State) -> Bool {
  // Most changes add no generation, and are spared this pass.
  after.generations.size() == before.generations.size()
    or after.generations.all_changes(before.generations, ((key, number), was, now) => {
      was is not none or now is not some(issued) or after.has_own_envelopes(key, number, issued)
    })
}

// Whether each envelope of the key's generation `number` has a number that no other piece of it
// has, and nor does an undestroyed piece of an earlier one.
pub fn State.has_own_envelopes(self, key: Str, number: Int, issued: Generation) -> Bool {
  // An issue and the rule that checks it both call this, so it needs a claim of its own.
  claim result == every at, piece in issued.pieces {
    piece.envelope is not some(serial)
      or (not @has_envelope(key, number, serial)
        and every other in 0..at { issued.pieces[other].envelope != serial })
  }

  var serials = Set<Text>()
  for at, piece in issued.pieces {
    invariant every serial: Text {
      serials.has(serial) == any other in 0..at { issued.pieces[other].envelope == serial }
    }

    invariant every i in 0..at {
      issued.pieces[i].envelope is not some(serial)
        or every other in 0..i { issued.pieces[other].envelope != serial }
    }

    serial = piece.envelope else continue
    if serials.has(serial) { return false }
    serials.add(serial)
  }

  every earlier in 1..number {
    @generations.read((key, earlier), it => it.uses_any_envelope(serials)) != true
  }
}

// Whether an undestroyed piece has this envelope today, in a generation before `number`.
pub spec fn State.has_envelope(self, key: Str, number: Int, serial: Text) -> Bool {
  any earlier in 1..number {
    @generations.row((key, earlier)) is some(it)
      and it.pieces.any(piece => piece.whereabouts is not :destroyed and piece.envelope == serial)
  }
}

fn closed_keys_gain_nothing(before: State, after: State) -> Bool {
  after.keys.all_changes(
    before.keys,
    (_, was, now) => was?.is_closed != true or now?.is_closed == true,
  )
    and after.generations.all_changes(before.generations, ((key, _), was, now) => {
      not after.is_closed(key)
        or (was is some(earlier) and now is some(later) and has_no_new_plans(earlier, later))
    })
}

fn has_no_new_plans(earlier: Generation, later: Generation) -> Bool {
  every at, piece in later.pieces {
    piece.planned_for is not some(to) or not is_new_plan(earlier, at, to)
  }
}

fn closed_keys_have_no_plans(before: State, after: State) -> Bool {
  after.keys.all_changes(
    before.keys,
    (id, _, _) => not after.is_closed(id) or after.has_no_plans(id),
  )
}

fn State.has_no_plans(self, key: Str) -> Bool {
  @generations.all()
    .under(key)
    .keys()
    .all(row => @generations.read(row, it => it.has_plans()) == false)
}

fn merges_are_final(before: State, after: State) -> Bool {
  after.organizations.all_changes(
    before.organizations,
    (_, was, now) => was?.merged_into is not some(into) or now?.merged_into == into,
  )
}

// No job at a duplicate begins after its merge, and none outlasts it.
fn nobody_works_for_a_duplicate(before: State, after: State) -> Bool {
  after.people.all_changes(before.people, (_, was, now) => {
    person = now else return true
    person.employers.all(id => {
      after.merged_into(id) is none or (was is some(earlier) and earlier.employers.has(id))
    })
  })
    and after.organizations.all_changes(
      before.organizations,
      (id, _, now) => now?.merged_into is none or after.has_no_staff(id),
    )
}

fn State.has_no_staff(self, organization: Text) -> Bool {
  @people.all().values().all(person => not person.employers.has(organization))
}

fn merges_are_complete(before: State, after: State) -> Bool {
  after.organizations.all_changes(before.organizations, (id, was, now) => {
    into = now?.merged_into else return true
    was?.merged_into == into
      or (id != into and after.completes(before, Merge { duplicate: id, into }))
  })
}

// Whether the kept organization is still in use, and has the staff and the pieces that the
// duplicate had.
fn State.completes(self, before: State, merge: Merge) -> Bool {
  has_staff = before.people.all().to_list().all(((id, was)) => {
    not was.employers.has(merge.duplicate)
      or (@people.get(id) is some(now) and now.employers.has(merge.into))
  })

  @organizations.get(merge.into) is some(kept)
    and kept.merged_into is none
    and has_staff
    and @generations.all()
      .keys()
      .all(row => @generations.read(row, it => it.reflects(merge)) == true)
}

// A generation has its own copy of who works where, and either side of that can change.
fn employers_count(before: State, after: State) -> Bool {
  after.are_counted_everywhere(after.changed_people(before))
    and after.generations.all_changes(
      before.generations,
      (_, _, now) => now is some(generation) and after.counts_all_employers(generation),
    )
}

fn State.counts_employers(self, generation: Generation, id: Str) -> Bool {
  @people.get(id) is some(person)
    and generation.is_up_to_date(Custodian { id, employers: person.employers })
}

fn State.changed_people(self, before: State) -> List<PersonId> {
  var ids = List<PersonId>()
  _ = @people.all_changes(before.people, (id, _, _) => {
    ids.push(id)
    true
  })

  ids
}

fn State.are_counted_everywhere(self, ids: [PersonId]) -> Bool {
  ids.is_empty() or @generations.all().keys().all(row => {
    @generations.read(row, it => {
      // A merge can move far more people than a generation has.
      if ids.size > max_pieces { return @counts_all_employers(it) }
      ids.all(id => @counts_employers(it, id))
    }) == true
  })
}

fn State.counts_all_employers(self, generation: Generation) -> Bool {
  var ids = Set<PersonId>()
  for piece in generation.pieces {
    ids.add(piece.holder.id)
    if piece.planned_for is some(to) { ids.add(to.id) }
    for party in piece.known_to {
      if party is :person(id) { ids.add(id) }
    }
  }

  ids.all(id => @counts_employers(generation, id))
}

fn new_names_are_unique(before: State, after: State) -> Bool {
  after.organizations.all_new_values(
    before.organizations,
    it => it.name,
    name => after.organizations_named(name) == 1,
  )
    and after.people.all_new_values(
      before.people,
      it => it.name,
      name => after.people_named(name) == 1,
    )
}

fn entries_are_appended(before: State, after: State, tx: Tx) -> Bool {
  after.history.all_changes(before.history, ((subject, position), _, now) => {
    before.history.count_under(subject) <= position < after.history.count_under(subject)
      and now is some(entry)
      and entry.at == tx.now
      and entry.recorded_by == tx.user_id
  })
}

// Whether doing just what the new entries say would give these people, generations and ceremonies,
// and close these keys.
fn changes_are_in_history(before: State, after: State) -> Bool {
  events = after.new_events(before)
  names_each_changed_row = after.people.all_changes(
    before.people,
    (id, _, _) => events.people.has(id),
  )
    and after.generations.all_changes(
      before.generations,
      (row, _, _) => events.generations.has(row),
    )
    and after.ceremonies.all_changes(before.ceremonies, (row, _, _) => events.ceremonies.has(row))
    and after.keys.all_changes(
      before.keys,
      (id, _, _) => after.is_closed(id) == before.is_closed(id) or events.closed_keys.has(id),
    )

  names_each_changed_row
    and events.closed_keys.all(id => after.is_closed(id) and not before.is_closed(id))
    and events.people.all((id, person) => after.people.get(id) == person)
    and events.generations.all((row, steps) => {
      replay.generation(before.generations.get(row), steps, after) is some(replayed)
        and after.generations.read(row, saved => saved == replayed) == true
    })
    and events.ceremonies.all((row, steps) => {
      replay.ceremony(before.ceremonies.get(row), steps) is some(replayed)
        and after.ceremonies.get(row) is some(saved)
        and saved == replayed
    })
}

// What one change added to the history, by the row that each event is about.
data NewEvents {
  people: Map<PersonId, Person> = Map(),  // as they were last recorded
  generations: Map<(Text, Int), List<Event>> = Map(),
  ceremonies: Map<(Text, Text), List<Event>> = Map(),
  closed_keys: Set<Text> = Set(),
}

fn State.new_events(self, before: State) -> NewEvents {
  var added = List<(Text, Int)>(), events = NewEvents {}
  _ = @history.all_changes(before.history, (row, _, _) => {
    added.push(row)
    true
  })

  for (subject, position) in added.sorted() {
    event = @history.get((subject, position))?.event else continue
    if event is :person_recorded(person) { events.people[subject] = person }
    if event is :key_closed(_) { events.closed_keys.add(subject) }
    if event.generation() is some(number) {
      events.generations.get_or_insert((subject, number), []).push(event)
    }

    if event.ceremony() is some(id) {
      events.ceremonies.get_or_insert((subject, id), []).push(event)
    }
  }

  events
}

// The first event that this change added to the key's history.
fn State.new_event(self, before: State, key: Str) -> Event? {
  @history.get((key, before.history.count_under(key)))?.event
}

// The same, as a claim reads it.
pub spec fn State.new_event_row(self, before: State, key: Str) -> Event? {
  @history.row((key, before.history.count_under(key)))?.event
}
