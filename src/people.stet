// The routes for people who hold pieces, might hold them or might see them.
import error
import format { Flat }
import json { Json }
import server/http { Created, Reply, Request, Response }
import server/saved_state { Tx }
import server/verbs { Verbs }
import ./access { Auditor, Recorder }
import ./history { EmployerChange }
import ./lookups
import ./names
import ./parties { Custodian, Person }
import ./state { database, State }

pub fn add_routes(edit router: http.Router<Text>) {
  router.read("GET /people", list)

  // allow(mass-assignment): a recorder sets all of a person's fields.
  router.write("POST /people", create)
  router.read("GET /people/:id", show)

  // allow(mass-assignment): a recorder sets all of a person's fields.
  router.write("PUT /people/:id", update)
  router.read("GET /people/:id/history", show_history)
}

data PersonView is Json { id: Text, person: Flat<Person> }
data People is Json { people: List<PersonView> }

fn view(id: Str, person: Person) -> PersonView { PersonView { id, person: Flat(person) } }

fn list(_: Auditor, request: Request) -> People {
  database.read(request, state => {
    People { people: state.people.all().to_list().map(((id, person)) => view(id, person)) }
  })
}

fn show(_: Auditor, id: Str) -> PersonView {
  view(id, error.found(database.state().people.get(id)))
}

fn show_history(_: Auditor, request: Request, id: Str, wanted: history.Wanted) -> history.Page {
  database.read(request, state => {
    _ = error.found(state.people.get(id))
    state.history_of(id, wanted)
  })
}

fn create(by: Recorder, request: Request, person: Person) -> Response {
  database.write(request, by.caller, (state, tx) => {
    id = tx.new_id()
    save(edit state, tx, id, person)
    Created(view(id, person)).respond()
  })
}

fn update(by: Recorder, request: Request, id: Str, person: Person) -> Response {
  database.write(request, by.caller, (state, tx) => {
    _ = error.found(state.people.get(id))
    save(edit state, tx, id, person)
    http.json_of(200, view(id, person))
  })
}

// Anyone may keep the name that's saved for them, even one that would be refused today.
fn check_name(state: State, id: Str, name: Str) {
  saved = state.people.get(id)?.name
  if saved == name { return }
  names.check_visible(name)
  is_respelled = saved is some(own) and names.key(own) == names.key(name)
  if state.people_named(name) > Int(is_respelled) {
    fail error.conflict("Another person has that name.", code: "name_taken")
  }
}

fn save(edit state: State, tx: Tx, id: Str, person: Person) {
  for employer in person.employers { lookups.check_organization(state, employer) }
  error.check(
    Set.of(person.employers).size == person.employers.size,
    "An employer is listed twice.",
  )
  check_name(state, id, person.name)
  lookups.check_unmerged(state, person.employers)

  state.people.put(id, person)
  state.add_to_history(tx, id, :person_recorded(person))

  // Old generations too, since a quorum of their pieces still opens the key.
  custodian = Custodian { id, employers: person.employers }
  for (key, number) in state.generations.all().keys() {
    invariant every row: (Text, Int) {
      if state.generations.row(row) is some(now) {
        (old state).generations.row(row) is some(was) and now.only_adds_to(was)
      }
    }

    var generation = lookups.generation(state, key, number)
    if generation.is_up_to_date(custodian) { continue }
    generation.update_employers(custodian)
    state.generations.put((key, number), generation)
    state.add_to_history(tx, key, :employers_changed(EmployerChange {
      generation: number,
      person: custodian,
    }))
  }
}
