// The stored data, and the rules that every change to it has to follow.
import unicode
import server/saved_state { Tx }
import server/store
import ./access { Role }

pub const max_organizations = 1_000

pub type Name = Text
  where not unicode.trim(it).is_empty() and it.char_count() <= 200, "must have 1 to 200 characters"

pub data Organization { name: Name }

// Names are unique, because an organization that was entered twice would have its pieces counted in
// two halves.
pub data ByName { name: store.Index<Text> }

pub ByName is store.Indexes<Text, Organization> {
  fn add_keys(edit self, _id: Text, organization: Organization) {
    @name.add_unique(unicode.name_key(organization.name))
  }
}

pub type State {
  pub organizations: store.Table<Text, Organization, store.InMemory, ByName> = store.Table(),
}

pub State is store.Tables

pub const database = saved_state.Database<State>.new()

pub State is saved_state.Stored {
  keeps_members = true

  fn rules(before: State, after: State, edit tx: Tx) {
    State { organizations } = after  // A new table won't compile until it's listed here.

    is_unchanged = organizations.all_changes(before.organizations, (_, _, _) => false)
    tx.guard_rule(
      "only a recorder changes the records",
      tx.role >= Role.recorder.rank or is_unchanged,
    )

    tx.guard_rule(
      "there are at most 1,000 organizations",
      organizations.size() <= max_organizations,
      message: "There are too many organizations.",
    )
  }
}
