// Accounts, their roles and their sessions.
import server/scenarios { anonymous, as_user }
import ../main { with_server }
import ./world { is_conflict, log_in, new_member }

with scenarios

test "an auditor reads, a recorder also writes, and only an admin adds accounts" {
  with_server(() => {
    (auditor, recorder) = (new_member("ann", "auditor"), new_member("bo", "recorder"))
    expect auditor.post("/organizations", `{"name":"RIA"}`).status() == 403
    expect recorder.post("/organizations", `{"name":"RIA"}`).status() == 201
    expect auditor.get("/organizations").int_at("organizations.size") == 1

    account = `{"name":"cy","password":"a long password","role":"auditor"}`
    expect recorder.post("/accounts", account).status() == 403
    expect auditor.get("/accounts").int_at("accounts.size") == 3
  })
}

test "an admin can disable any account but their own" {
  with_server(() => {
    root = log_in("root")
    root_id = root.get("/accounts").text_at("accounts.0.id")
    expect is_conflict(root.post("/accounts/{root_id}/disable", ""), "own_account")
    expect new_member("ann", "admin").post("/accounts/{root_id}/disable", "").status() == 204
    expect root.get("/organizations").status() == 401
  })
}

test "a new password ends the old one and its sessions" {
  with_server(() => {
    ann = new_member("ann", "auditor")
    changed = ann.post("/password", `{"password":"ann password","new_password":"only I know it"}`)
    expect as_user("ann").with_login(changed).get("/organizations").status() == 200
    expect ann.get("/organizations").status() == 401
    expect anonymous().post("/login", `{"name":"ann","password":"ann password"}`).status() == 401
    expect anonymous().post("/login", `{"name":"ann","password":"only I know it"}`).status() == 200
  })
}

test "logging out ends just that session" {
  with_server(() => {
    (first, second) = (log_in("root"), log_in("root"))
    expect first.post("/logout", "").status() == 204
    expect first.get("/keys").status() == 401 and second.get("/keys").status() == 200
  })
}
