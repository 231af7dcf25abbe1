// These tests run the real server on a simulated network, disk and clock.
import json
import server/scenarios { TestClient, anonymous, as_user, kill, start }

with scenarios

fn with_server(scene: fn()) {
  scenarios.run(main, settings: ["ADMIN_NAME=root", "ADMIN_PASSWORD=root password"], scene)
}

fn log_in(name: Str) -> TestClient {
  login = json.object().put("name", name).put("password", "{name} password").finish()
  as_user(name).with_login(anonymous().post("/login", login))
}

test "an organization survives a crash, and can't be entered twice" {
  with_server(() => {
    root = log_in("root")
    expect root.post("/organizations", `{"name":"Tartu Ülikool"}`).status() == 201

    kill()
    start([])
    expect root.get("/organizations").text_at("organizations.0.name") == "Tartu Ülikool"
    expect root.post("/organizations", `{"name":" TARTU ÜLIKOOL"}`).text_at("error") == "name_taken"
    expect root.post("/organizations", `{"name":" "}`).status() == 400
    expect anonymous().get("/organizations").status() == 401
  })
}
