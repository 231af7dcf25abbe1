// The routes for the organizations that employ custodians.
import error
import json { Json }
import server/http { Created, Reply, Request, Response }
import server/verbs { Verbs }
import ./access { Auditor, Recorder }
import ./names
import ./parties { Name, Organization }
import ./state { database }

pub fn add_routes(edit router: http.Router<Text>) {
  router.read("GET /organizations", list)
  router.write("POST /organizations", create)
}

data NewOrganization is Json { name: Name }
data OrganizationView is Json { id: Text, name: Text }
data Organizations is Json { organizations: List<OrganizationView> }

fn list(_: Auditor, request: Request) -> Organizations {
  database.read(request, state => {
    rows = state.organizations.all().to_list()
    Organizations {
      organizations: rows.map(((id, row)) => OrganizationView { id, name: row.name }),
    }
  })
}

fn create(by: Recorder, request: Request, new: NewOrganization) -> Response {
  database.write(request, by.caller, (state, tx) => {
    names.check_visible(new.name)
    if state.organizations_named(new.name) > 0 {
      fail error.conflict("Another organization has that name.", code: "name_taken")
    }

    id = tx.new_id()
    state.organizations.insert(id, Organization { name: new.name })
    Created(OrganizationView { id, name: new.name }).respond()
  })
}
