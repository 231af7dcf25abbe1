// The accounts of the oversight team. Custodians don't need one, and nobody signs up by themselves.
import error
import json { Json }
import server/account
import server/http { Anyone, Created, NoLimit, Reply, Request, Response }
import server/members
import server/verbs { Verbs }
import ./access { Admin, Auditor, Role }
import ./state { database }

pub fn add_routes(edit router: http.Router<Text>) {
  router.write("POST /logout", log_out)
  router.read("GET /accounts", list)
  router.write("POST /accounts/:id/disable", disable)

  // Hashing a password needs a longer time limit.
  router.with(members.slow, group => {
    group.write("POST /login", log_in)
    group.write("POST /accounts", create)
    group.write("POST /password", change_password)
  })
}

// server/members limits the rate of logins itself.
fn log_in(_: Anyone<NoLimit>, request: Request) -> Response {
  members.log_in_by_name(request, database)
}

fn log_out(caller: Auditor, request: Request) -> Response {
  members.log_out(request, caller, database)
}

data AccountView is Json { id: Text, name: Text, role: Role, is_disabled: Bool = false }
data Accounts is Json { accounts: List<AccountView> }

fn list(_: Auditor) -> Accounts {
  accounts = database.members().list().items.map(member => {
    role = Role.all.first_where(role => role.rank == member.role) else panic("a rank has a role")
    AccountView { id: member.id, name: member.name, role, is_disabled: member.disabled }
  })

  Accounts { accounts }
}

data NewAccount is Json { name: Text, password: Text, role: Role }

fn create(admin: Admin, request: Request, new: NewAccount) -> Response {
  password = members.hash_password(new.password, database)
  database.write(request, admin, (_, tx) => {
    member = members.add_account(edit tx, new.name, password, database)
    members.set_role(edit tx, member.id, new.role.rank, members.as_staff(admin), database)
    Created(AccountView { id: member.id, name: member.name, role: new.role }).respond()
  })
}

// An account is never removed, so that the history can always say who recorded something. An admin
// may disable another admin, but not themselves, so one is always left.
fn disable(admin: Admin, request: Request, id: Str) -> Response {
  database.write(request, admin, (_, tx) => {
    _ = error.found(tx.members.get(id))
    if id == tx.user_id {
      fail error.conflict("Ask another admin.", code: "own_account")
    }

    members.disable(edit tx, id, members.allowed_by_app(), database)
    http.empty(204)
  })
}

data NewPassword is Json { password: account.Password, new_password: account.Password }

// This ends the caller's sessions, and the response has the token of a new one.
fn change_password(caller: Auditor, request: Request, new: NewPassword) -> Response {
  members.new_password(request, caller, new.password, new.new_password, database, (_, _) => {
    http.json(200, json.object().finish())
  })
}
