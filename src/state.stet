// The stored data, and ways to read it. rules.stet has what every change to it has to follow.
part rules

import time { Date }
import server/saved_state { Tx }
import server/store
import ./access { Role }
import ./generation { Generation, max_pieces }
import ./history { Entry, Event, Minutes }
import ./names
import ./piece { Fact, Piece }
import ./replay
import ./risk
import ./parties {
  Custodian, Jobs, Merge, Name, Organization, OrganizationId, Party, Person, PersonId,
}

// These aren't unique, since look-alikes may already be saved. A rule refuses any new one.
pub data OrganizationIndexes { name: store.Index<Text> }
pub data PersonIndexes { name: store.Index<Text> }

pub OrganizationIndexes is store.Indexes<OrganizationId, Organization> {
  fn add_keys(edit self, _id: OrganizationId, organization: Organization) {
    @name.add(names.key(organization.name))
  }
}

pub PersonIndexes is store.Indexes<PersonId, Person> {
  fn add_keys(edit self, _id: PersonId, person: Person) { @name.add(names.key(person.name)) }
}

pub const max_generations = 500

pub data Key { name: Name, is_closed: Bool = false }

// `absent` has the people who can't come on that date. It has minutes once it's been held.
pub data Ceremony { purpose: Name, date: Date, absent: Set<PersonId>, minutes: Minutes? = none }

pub type State {
  pub organizations: store.Table<OrganizationId, Organization, store.InMemory, OrganizationIndexes> =
    store.Table(),
  pub people: store.Table<PersonId, Person, store.InMemory, PersonIndexes> = store.Table(),
  pub keys: store.Table<Text, Key> = store.Table(),

  // By key, and then by number from 1. A key's last generation is its current one.
  pub generations: store.Table<(Text, Int), Generation> = store.Table(),
  pub ceremonies: store.Table<(Text, Text), Ceremony> = store.Table(),  // by key and id

  // By the id of the person or key that an entry is about, and its position among theirs.
  history: store.Table<(Text, Int), Entry> = store.Table(),
}

pub State is store.Tables

pub const database = saved_state.Database<State>.new()

// `subject` is the id of the person or key that the event is about.
pub fn State.add_to_history(edit self, tx: Tx, subject: Str, take event: Event) {
  entry = Entry { at: tx.now, recorded_by: tx.user_id, event }
  @history.insert((subject, @history.count_under(subject)), entry)
}

// This grows whenever a person, a generation or a ceremony changes, or a key is closed.
pub fn State.version(self) -> Int { @history.size() }

pub fn State.history_of(self, subject: Str, wanted: history.Wanted) -> history.Page {
  page = @history.all().under(subject).page<Entry>(wanted.from, wanted.limit, (_, entry) => entry)
  history.Page { entries: page.items, next: page.next }
}

// How many organizations have a name that looks like this one.
pub fn State.organizations_named(self, name: Str) -> Int {
  @organizations.count_by(it => it.name, names.key(name))
}

// How many people do.
pub fn State.people_named(self, name: Str) -> Int {
  @people.count_by(it => it.name, names.key(name))
}

pub fn State.merged_into(self, id: Str) -> OrganizationId? { @organizations.get(id)?.merged_into }

pub fn State.merged_ids(self) -> Set<OrganizationId> {
  claim every id: Text {
    result.has(id) == (@organizations.row(id)?.merged_into is not none)
  }

  Set.of(@organizations.all().keys().filter(id => @merged_into(id) is not none))
}

// Whether it's an organization that hasn't been merged away.
pub spec fn State.is_in_use(self, id: Text) -> Bool {
  @organizations.row(id) is some(it) and it.merged_into is none
}

pub fn State.jobs_of_former_holders(self, generation: Generation) -> Jobs {
  claim every id, employers in result { @people.row(id)?.employers == employers }

  var jobs = Jobs()
  for piece in generation.pieces {
    for id in piece.former_holders {
      if not jobs.has(id) {
        jobs[id] = @people.get(id)?.employers else panic("a person is never removed")
      }
    }
  }

  jobs
}

pub fn State.is_available(self, id: Str) -> Bool { @people.get(id)?.is_available == true }

pub fn State.available_ids(self) -> Set<PersonId> {
  claim every id: Text { result.has(id) == (@people.row(id)?.is_available == true) }

  Set.of(@people.all().keys().filter(id => @is_available(id)))
}

pub fn State.available_custodians(self) -> List<Custodian> {
  claim every it in result { @available_row(it.id) == it }
  claim every id: Text { result.any(it => it.id == id) or @available_row(id) is none }

  @people.all().to_list().filter_map(((id, person)) => {
    if person.is_available { Custodian { id, employers: person.employers } } else { none }
  })
}

// The person with their present employers, as a claim reads them.
pub spec fn State.custodian_row(self, id: Text) -> Custodian? {
  person = try @people.row(id)
  Custodian { id, employers: person.employers }
}

// The same, if they may be given a piece.
pub spec fn State.available_row(self, id: Text) -> Custodian? {
  if @people.row(id)?.is_available == true { @custodian_row(id) } else { none }
}

// Whether the party is this person, or employs them.
pub spec fn State.stands_for(self, id: Text, party: Party) -> Bool {
  @people.row(id) is some(person) and match party {
    :person(other) => other == id
    :organization(employer) => person.employers.has(employer)
  }
}

pub fn State.is_closed(self, key: Str) -> Bool {
  claim result == (@keys.row(key)?.is_closed == true)

  @keys.get(key)?.is_closed == true
}

pub fn State.current_number(self, key: Str) -> Int { @generations.count_under(key) }

// Whether the only piece that differs, in any generation of any key, is this one.
pub spec fn State.changes_one_piece(self, before: State, row: (Text, Int), piece: Int) -> Bool {
  @generations.differs_only_at(before.generations, row)
    and before.generations.row(row) is some(was)
    and @generations.row(row) is some(now)
    and now.differs_only_at(was, piece - 1)
}

// The same, and it differs by just what the fact says. If that has a broken seal, the piece is
// leaked.
pub spec fn State.records_fact(
  self,
  before: State,
  row: (Text, Int),
  piece: Int,
  fact: Fact,
) -> Bool {
  @changes_one_piece(before, row, piece)
    and before.generations.row(row)?.pieces.get(piece - 1) is some(was)
    and @generations.row(row)?.pieces.get(piece - 1) is some(now)
    and now.results_from(was, fact)
    and (now.is_leaked or fact.seal_intact() != false)
}
