// Runs the real server on a simulated network, disk and clock. The two tests here call every route,
// and src/scenes/ has a file of tests for each subject.
import json
import server/access_test { Customer }
import server/request_search
import server/scenarios { as_user }
import ./scenes/world {
  UsedPiece, add_account, add_organization, inspected, log_in, lost, new_member, new_world, opened,
  own_offices, person, post_merge, shown_to,
}

with scenarios

pub fn with_server(scene: fn()) {
  scenarios.run(main, settings: ["ADMIN_NAME=root", "ADMIN_PASSWORD=root password"], scene)
}

// Gives the next two tests someone in each role, and a request that works for each route.
fn set_up_team(name: Str) -> Customer {
  admin = new_member("{name}-admin", "admin")
  recorder = new_member("{name}-recorder", "recorder")
  auditor = new_member("{name}-auditor", "auditor")
  world =
    new_world(own_offices(4), recorder, prefix: name).with_key(2, [0, 1, 2], "{name}Riigikogu 2027")
  for fact in [opened, world.opening(0), world.handed_to(3), world.seen_by(1), lost] {
    _ = world.record(1, fact)
  }

  _ = world.plan(2, 3)  // This is refused.
  _ = world.record(1, inspected)
  _ = (world.plan(1, 0), world.client.delete("{world.piece(1)}/handover"))
  _ = (world.plan(1, 0), world.complete(1, 0), world.plan(1, 3))
  _ = world.send_minutes(world.add_ceremony(), world.opened_by(3, none))
  _ = (world.propose_reissue(), world.reissue(3, [0, 1, 2]))
  _ = recorder.put(world.add_ceremony(), world.ceremony_plan([3]))
  _ = (world.add_ceremony(), world.hold(world.add_ceremony(), [1, 2, 3], generation: 2))
  tampered = [1, 2, 3].map(piece => UsedPiece { piece, seal_intact: false, new_envelope: "E-new" })
  minutes = json.object().put("generation", 2).put("pieces", tampered).put("note", "Torn")
  _ = recorder.post("{world.add_ceremony()}/minutes", minutes.finish())

  _ = world.with_key(2, [0, 1], "Spent").close("Spent")

  twin = add_organization(recorder, "{name} twin")
  _ = world.record(1, shown_to([twin]))
  _ = recorder.post("/people", person("{name} clerk", [twin]))
  _ = post_merge(recorder, twin, world.offices[0])

  leaver_id = add_account("{name}-leaver", "recorder")
  passwords =
    json.object().put("password", "{name}-leaver password").put("new_password", "a new one")
  leaver = as_user("{name}-leaver")
    .with_login(log_in("{name}-leaver").post("/password", passwords.finish()))
  _ = admin.post("/accounts/{leaver_id}/disable", "")
  Customer {
    people: [admin, recorder, auditor],
    refused: [
      (recorder, "POST /accounts/*"),
      (auditor, "POST PUT DELETE /* except /login /logout /password"),
      (leaver, "/* except /login /healthz"),
    ],
  }
}

test "each route refuses the roles that it isn't for" {
  set_time_limit(5m)
  access_test.run(with_server, set_up_team, [:shared("/*")])
}

test "no sequence of requests breaks a rule" (seed: request_search.Seed) {
  set_time_limit(5m)
  request_search.run(with_server, seed, set_up_team)
}
