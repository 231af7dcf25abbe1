// These tests run the real server on a simulated network, disk and clock.
import json
import server/access_test { Customer }
import server/request_search
import server/scenarios { TestClient, anonymous, as_user, kill, start }

with scenarios

fn with_server(scene: fn()) {
  scenarios.run(main, settings: ["ADMIN_NAME=root", "ADMIN_PASSWORD=root password"], scene)
}

fn log_in(name: Str) -> TestClient {
  login = json.object().put("name", name).put("password", "{name} password").finish()
  as_user(name).with_login(anonymous().post("/login", login))
}

// Has the admin add an account, and returns its id.
fn add_account(name: Str, role: Str) -> Text {
  body = json.object().put("name", name).put("password", "{name} password").put("role", role)
  log_in("root").post("/accounts", body.finish()).text_at("id")
}

fn new_member(name: Str, role: Str) -> TestClient {
  _ = add_account(name, role)
  log_in(name)
}

fn add_organization(client: TestClient, name: Str) -> Text {
  client.post("/organizations", json.object().put("name", name).finish()).text_at("id")
}

fn person(name: Str, employers: List<Text>, is_available: Bool = true) -> Text {
  json.object()
    .put("name", name)
    .put("employers", employers)
    .put("is_available", is_available)
    .finish()
}

test "an organization survives a crash, and can't be entered twice" {
  with_server(() => {
    root = log_in("root")
    expect root.post("/organizations", `{"name":"Tartu Ülikool"}`).status() == 201

    kill()
    start([])
    expect root.get("/organizations").text_at("organizations.0.name") == "Tartu Ülikool"
    expect root.post("/organizations", `{"name":" TARTU ÜLIKOOL"}`).text_at("error") == "name_taken"
    expect root.post("/organizations", `{"name":" "}`).status() == 400
    expect anonymous().get("/organizations").status() == 401
  })
}

test "an auditor reads, a recorder also writes, and only an admin adds accounts" {
  with_server(() => {
    (auditor, recorder) = (new_member("ann", "auditor"), new_member("bo", "recorder"))
    expect auditor.post("/organizations", `{"name":"RIA"}`).status() == 403
    expect recorder.post("/organizations", `{"name":"RIA"}`).status() == 201
    expect auditor.get("/organizations").int_at("organizations.size") == 1

    account = `{"name":"cy","password":"a long password","role":"auditor"}`
    expect recorder.post("/accounts", account).status() == 403
    expect auditor.get("/accounts").int_at("accounts.size") == 3
  })
}

test "an admin can disable any account but their own" {
  with_server(() => {
    root = log_in("root")
    root_id = root.get("/accounts").text_at("accounts.0.id")
    expect root.post("/accounts/{root_id}/disable", "").text_at("error") == "own_account"
    expect new_member("ann", "admin").post("/accounts/{root_id}/disable", "").status() == 204
    expect root.get("/organizations").status() == 401
  })
}

test "a new password ends the old one and its sessions" {
  with_server(() => {
    ann = new_member("ann", "auditor")
    changed = ann.post("/password", `{"password":"ann password","new_password":"only I know it"}`)
    expect as_user("ann").with_login(changed).get("/organizations").status() == 200
    expect ann.get("/organizations").status() == 401
    expect anonymous().post("/login", `{"name":"ann","password":"ann password"}`).status() == 401
    expect anonymous().post("/login", `{"name":"ann","password":"only I know it"}`).status() == 200
  })
}

test "a person's history has each of their jobs" {
  with_server(() => {
    root = log_in("root")
    (ria, bank) = (add_organization(root, "RIA"), add_organization(root, "Eesti Pank"))
    mari = root.post("/people", person("Mari", [ria])).text_at("id")
    expect root.put("/people/{mari}", person("Mari", [bank])).status() == 200
    expect root.get("/people/{mari}").text_at("employers.0") == bank

    first = root.get("/people/{mari}/history?limit=1")
    expect first.text_at("entries.0.event.employers.0") == ria
    expect first.text_at("entries.0.recorded_by") == root.get("/accounts").text_at("accounts.0.id")
    second = root.get("/people/{mari}/history?from={first.text_at("next")}")
    expect second.text_at("entries.0.event.employers.0") == bank
      and second.json_at("next") == "null"
  })
}

test "a person needs a name of their own, and employers that exist" {
  with_server(() => {
    root = log_in("root")
    ria = add_organization(root, "RIA")
    expect root.post("/people", person("Mari", [])).status() == 201
    expect root.post("/people", person("mari", [])).text_at("error") == "name_taken"
    expect root.post("/people", person("Jaan", ["RIA"])).text_at("error") == "unknown_organization"
    expect root.post("/people", person("Jaan", [ria, ria])).status() == 400
    expect root.put("/people/nobody", person("Jaan", [])).status() == 404
    expect root.get("/people").int_at("people.size") == 1
  })
}

// Gives the next two tests someone in each role, and a request that works for each route.
fn set_up_team(name: Str) -> Customer {
  admin = new_member("{name}-admin", "admin")
  recorder = new_member("{name}-recorder", "recorder")
  auditor = new_member("{name}-auditor", "auditor")
  office = add_organization(recorder, "{name} office")
  _ = recorder.post("/people", person("{name} clerk", [office]))

  leaver_id = add_account("{name}-leaver", "recorder")
  passwords =
    json.object().put("password", "{name}-leaver password").put("new_password", "a new one")
  leaver = as_user("{name}-leaver")
    .with_login(log_in("{name}-leaver").post("/password", passwords.finish()))
  _ = admin.post("/accounts/{leaver_id}/disable", "")
  Customer {
    people: [admin, recorder, auditor],
    refused: [
      (recorder, "POST /accounts/*"),
      (auditor, "POST PUT DELETE /* except /login /logout /password"),
      (leaver, "/* except /login /healthz"),
    ],
  }
}

test "each route refuses the roles that it isn't for" {
  set_time_limit(5m)
  access_test.run(with_server, set_up_team, [:shared("/*")])
}

test "no sequence of requests breaks a rule" (seed: request_search.Seed) {
  set_time_limit(5m)
  request_search.run(with_server, seed, set_up_team)
}
