// The stored data, and the rules that every change to it has to follow.
import error
import unicode
import server/saved_state { Tx }
import server/store
import ./access { Role }
import ./history { Entry, Event }
import ./parties { Organization, OrganizationId, Person, PersonId }

// Names are unique, because someone who was entered twice would have their pieces counted in two
// halves.
pub data OrganizationIndexes { name: store.Index<Text> }
pub data PersonIndexes { name: store.Index<Text> }

pub OrganizationIndexes is store.Indexes<OrganizationId, Organization> {
  fn add_keys(edit self, _id: OrganizationId, organization: Organization) {
    @name.add_unique(unicode.name_key(organization.name))
  }
}

pub PersonIndexes is store.Indexes<PersonId, Person> {
  fn add_keys(edit self, _id: PersonId, person: Person) {
    @name.add_unique(unicode.name_key(person.name))
  }
}

pub type State {
  pub organizations: store.Table<OrganizationId, Organization, store.InMemory, OrganizationIndexes> =
    store.Table(),
  pub people: store.Table<PersonId, Person, store.InMemory, PersonIndexes> = store.Table(),

  // By the id of the person or key that an entry is about, and its position among theirs.
  history: store.Table<(Text, Int), Entry> = store.Table(),
}

pub State is store.Tables

pub const database = saved_state.Database<State>.new()

pub State is saved_state.Stored {
  keeps_members = true

  fn rules(before: State, after: State, edit tx: Tx) {
    State { organizations, people, history: entries } = after  // A new table has to be listed here.

    is_unchanged = organizations.all_changes(before.organizations, (_, _, _) => false)
      and people.all_changes(before.people, (_, _, _) => false)
      and entries.all_changes(before.history, (_, _, _) => false)
    tx.guard_rule(
      "only a recorder changes the records",
      tx.role >= Role.recorder.rank or is_unchanged,
    )

    history_is_fixed = entries.all_old_rows(before.history, _ => false)
    kept_history = tx.keeps_rule("the history is never rewritten", history_is_fixed)
    proved require kept_history

    is_logged = people.all_changes(before.people, (id, _, _) => after.has_new_entry(before, id))
    tx.guard_rule("each change is in the history", is_logged)

    tx.guard_rule(
      "there are at most 1,000 organizations and 1,000 people",
      organizations.size() <= 1_000 and people.size() <= 1_000,
      message: "There can be at most 1,000 organizations and 1,000 people.",
    )
  }
}

fn State.has_new_entry(self, before: State, subject: Str) -> Bool {
  @history.count_under(subject) > before.history.count_under(subject)
}

// `subject` is the id of the person or key that the event is about.
pub fn State.add_to_history(edit self, tx: Tx, subject: Str, take event: Event) {
  entry = Entry { at: tx.now, recorded_by: tx.user_id, event }
  @history.insert((subject, @history.count_under(subject)), entry)
}

pub fn State.history_of(self, subject: Str, wanted: history.Wanted) -> history.Page {
  page = @history.all().under(subject).page<Entry>(wanted.from, wanted.limit, (_, entry) => entry)
  history.Page { entries: page.items, next: page.next }
}

// Fails with 400 unless an id in a request's body is an organization's.
pub fn State.check_organization(self, id: Str) {
  error.check(@organizations.has(id), "There's no such organization.", code: "unknown_organization")
}
