// People, organizations and their names. src/names.tests tries many more spellings.
import server/scenarios { anonymous, kill, start }
import ../main { with_server }
import ./world { add_organization, is_bad_request, is_conflict, log_in, person, post_organization }

with scenarios

test "an organization survives a crash, and can't be entered twice" {
  with_server(() => {
    root = log_in("root")
    expect root.post("/organizations", `{"name":"Tartu Ülikool"}`).status() == 201

    kill()
    start([])
    expect root.get("/organizations").text_at("organizations.0.name") == "Tartu Ülikool"
    expect is_conflict(root.post("/organizations", `{"name":" TARTU ÜLIKOOL"}`), "name_taken")
    expect root.post("/organizations", `{"name":" "}`).status() == 400
    expect anonymous().get("/organizations").status() == 401
  })
}

test "a person needs a name of their own, and employers that exist" {
  with_server(() => {
    root = log_in("root")
    ria = add_organization(root, "RIA")
    expect root.post("/people", person("Mari", [])).status() == 201
    expect is_conflict(root.post("/people", person("mari", [])), "name_taken")
    expect is_bad_request(root.post("/people", person("Jaan", ["RIA"])), "unknown_organization")
    expect root.post("/people", person("Jaan", [ria, ria])).status() == 400
    expect root.put("/people/nobody", person("Jaan", [])).status() == 404
    expect root.get("/people").int_at("people.size") == 1
  })
}

test "a person's history has each of their jobs" {
  with_server(() => {
    root = log_in("root")
    (ria, bank) = (add_organization(root, "RIA"), add_organization(root, "Eesti Pank"))
    mari = root.post("/people", person("Mari", [ria])).text_at("id")
    expect root.put("/people/{mari}", person("Mari", [bank])).status() == 200
    expect root.get("/people/{mari}").text_at("employers.0") == bank

    first = root.get("/people/{mari}/history?limit=1")
    expect first.text_at("entries.0.event.employers.0") == ria
    expect first.text_at("entries.0.recorded_by") == root.get("/accounts").text_at("accounts.0.id")
    second = root.get("/people/{mari}/history?from={first.text_at("next")}")
    expect second.text_at("entries.0.event.employers.0") == bank
      and second.json_at("next") == "null"
  })
}

test "a name that looks like another is taken, and one that shows nothing is refused" {
  with_server(() => {
    root = log_in("root")
    _ = add_organization(root, "Eesti Pank")
    for name in ["Eesti\u{a0}Pank", "Eesti  Pank", "Eesti\tPank", "Ees\u{ad}ti Pank"] {
      refused = post_organization(root, name)
      expect is_conflict(refused, "name_taken")
    }

    expect post_organization(root, "EestiPank").status() == 201
    expect post_organization(root, "\u{200b}").status() == 400
    expect root.post("/people", person("\u{200b}", [])).status() == 400
    expect root.post("/people", person("Mari", [])).status() == 201
    expect is_conflict(root.post("/people", person("Mari\u{200b}", [])), "name_taken")
  })
}

test "a person may have a name of 200 characters, and 10 employers" {
  with_server(() => {
    root = log_in("root")
    expect root.post("/people", person("õ".repeat(200), [])).status() == 201
    expect root.post("/people", person("õ".repeat(201), [])).status() == 400
    offices = List.filled_by(11, i => add_organization(root, "Office {i}"))
    expect root.post("/people", person("Mari", offices[..10])).status() == 201
    expect root.post("/people", person("Jaan", offices)).status() == 400
  })
}
