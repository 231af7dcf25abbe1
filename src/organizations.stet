// The routes for the organizations that employ custodians.
import error
import json { Json }
import server/http { Created, Reply, Request, Response }
import server/saved_state { Tx }
import server/verbs { Verbs }
import ./access { Auditor, Recorder }
import ./history { MergeRecord }
import ./lookups
import ./names
import ./parties { Merge, Name, Organization, OrganizationId, Person }
import ./state { database, State }

pub fn add_routes(edit router: http.Router<Text>) {
  router.read("GET /organizations", list)
  router.write("POST /organizations", create)
  router.write("POST /organizations/:id/merge", merge_away)
}

data NewOrganization is Json { name: Name }
data OrganizationView { id: Text, name: Text, merged_into: Text? }
OrganizationView is Json { writes_null = true }
data Organizations is Json { organizations: List<OrganizationView> }

fn view(id: Str, organization: Organization) -> OrganizationView {
  OrganizationView { id, name: organization.name, merged_into: organization.merged_into }
}

fn list(_: Auditor, request: Request) -> Organizations {
  database.read(request, state => {
    rows = state.organizations.all().to_list()
    Organizations { organizations: rows.map(((id, row)) => view(id, row)) }
  })
}

fn create(by: Recorder, request: Request, new: NewOrganization) -> Response {
  database.write(request, by.caller, (state, tx) => {
    names.check_visible(new.name)
    if state.organizations_named(new.name) > 0 {
      fail error.conflict("Another organization has that name.", code: "name_taken")
    }

    (id, organization) = (tx.new_id(), Organization { name: new.name })
    state.organizations.insert(id, organization)
    Created(view(id, organization)).respond()
  })
}

data SentMerge is Json { into: OrganizationId }

fn merge_away(by: Recorder, request: Request, id: Str, sent: SentMerge) -> Response {
  database.write(request, by.caller, (state, tx) => {
    http.json_of(200, view(id, save_merge(edit state, tx, id, sent.into)))
  })
}

// Whether the person is as they were, except that any job at the duplicate is now at the kept one.
spec fn is_moved(now: Person?, earlier: Person?, merge: Merge) -> Bool {
  was = earlier else return now is none
  now is some(it)
    and it.name == was.name
    and it.is_available == was.is_available
    and every id: Text {
      it.employers.has(id)
        == (id != merge.duplicate
          and (was.employers.has(id) or (id == merge.into and was.employers.has(merge.duplicate))))
    }
}

// Returns the duplicate.
fn save_merge(edit state: State, tx: Tx, id: Str, into: Str) -> Organization {
  claim succeeds == (id != into and (old state).is_in_use(id) and (old state).is_in_use(into))
  claim if succeeds {
    state.organizations.differs_only_at(old state.organizations, id)
      and state.organizations.row(id) == result
      and result.merged_into == into
      and result.name == (old state).organizations.row(id)?.name
  }

  claim if succeeds {
    every person: Text {
      is_moved(state.people.row(person), (old state).people.row(person), Merge {
        duplicate: id,
        into,
      })
    }
  }

  var duplicate = error.found(state.organizations.get(id))
  lookups.check_organization(state, into)
  error.check(id != into, "An organization can't be merged into itself.")
  merge = Merge { duplicate: id, into }
  lookups.check_unmerged(state, [merge.duplicate, merge.into])

  move_staff(edit state, tx, merge)
  move_pieces(edit state, tx, merge)
  duplicate.merged_into = merge.into
  state.organizations.put(id, duplicate)
  duplicate
}

fn move_staff(edit state: State, tx: Tx, merge: Merge) {
  claim every id: Text {
    is_moved(state.people.row(id), (old state).people.row(id), merge)
  }

  ids = state.people.all().keys()
  for done, id in ids {
    invariant every other: Text {
      if ids[..done].has(other) {
        is_moved(state.people.row(other), (old state).people.row(other), merge)
      } else {
        state.people.row(other) == (old state).people.row(other)
      }
    }

    person = state.people.get(id) else panic("a person is never removed")
    if not person.employers.has(merge.duplicate) { continue }
    moved = Person { ..person, employers: merge.applied_to(person.employers) }
    state.people.put(id, moved)
    state.add_to_history(tx, id, :person_recorded(moved))
  }
}

// Old generations and closed keys too, since a quorum of their pieces still opens the key.
fn move_pieces(edit state: State, tx: Tx, merge: Merge) {
  rows = state.generations.all().keys()
  for done, (key, number) in rows {
    invariant every row: (Text, Int) {
      if state.generations.row(row) is some(now) {
        (old state).generations.row(row) is some(was) and now.only_adds_to(was)
      }
    }

    invariant every row in rows[..done] {
      state.generations.row(row) is some(now) and now.reflects(merge)
    }

    if state.generations.read((key, number), it => it.reflects(merge)) == true { continue }
    var generation =
      state.generations.get((key, number)) else panic("a generation is never removed")
    generation.merge_organizations(merge)
    state.generations.put((key, number), generation)

    entry = MergeRecord { generation: number, duplicate: merge.duplicate, into: merge.into }
    state.add_to_history(tx, key, :organization_merged(entry))
  }
}
