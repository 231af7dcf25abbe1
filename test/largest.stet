// Fills the built server to its limits, tries each kind of request there, and then kills it to see
// that the data is really on the disk. PROGRAM is the server's path, and URL its address.
import exec
import json { Json }
import settings
import web

data Login is Json { name: Text = "root", password: Text = "a long password" }
data Session is Json { token: Text }
data Saved is Json { id: Text }
data Person is Json { name: Text, employers: List<Text>, is_available: Bool }
data NewPiece is Json { holder: Text, envelope: Text }
data UsedPiece is Json { piece: Int, seal_intact: Bool = true }

const most_people = 1_000
const most_employers = 10
const most_pieces = 50
const most_generations = 500

fn start(folder: Str = "data") -> exec.Child {
  program = settings.program("PROGRAM") else panic("PROGRAM isn't set")
  options = exec.Start {
    output: :pipe,
    env: [
      exec.Variable { name: "DATA", value: folder },
      exec.Variable { name: "ADMIN_NAME", value: Login {}.name },
      exec.Variable { name: "ADMIN_PASSWORD", value: Login {}.password },
    ],
    overrides: exec.any_environment(),
  }

  :started(server) = exec.start(program, options) else panic("the server didn't start")
  if Exec.stream(server, :output)?.next() is none { panic("the server didn't start") }
  server
}

// Fails unless the server responds with a 2xx.
fn send(api: web.Client, method: Str, path: Url, body: Str) {
  _ = api.request(path, web.Request { method, body: :bytes("application/json", body.bytes) })
}

fn long_name(number: Int) -> Text { "{number}".pad_end(200, '.') }

// A hundred people in a row have no employer in common.
fn person(organizations: [Text], number: Int, is_available: Bool = true) -> Person {
  first = number % 100 * most_employers
  Person {
    name: long_name(number),
    employers: organizations[first..first + most_employers],
    is_available,
  }
}

fn expect_reissue(api: web.Client, key: Str) {
  verdict = json.parse(api.get("/keys/{key}/assessment").body)
  if verdict.at("recommendation").at("reasons").item(0).text() != "no_safe_replacement" {
    panic("a reissue isn't advised")
  }
}

fn log_in() -> web.Client {
  url = settings.url("URL") else panic("URL isn't set")
  var api = web.Client { site: web.site(url) }
  api.auth =
    web.bearer_from_secret(api.post_json<Session>("/login", json.encode(Login {})).token, url)
  api
}

fn add_organizations(api: web.Client) -> List<Text> {
  List.filled_by(1_000, i => {
    api.post_json<Saved>("/organizations", json.object().put("name", long_name(i)).finish()).id
  })
}

fn add_people(api: web.Client, organizations: [Text]) -> List<Text> {
  List.filled_by(
    most_people,
    i => api.post_json<Saved>("/people", json.encode(person(organizations, i))).id,
  )
}

// The first people hold the pieces, in every generation.
fn issue(people: [Text], generation: Int, threshold: Int = most_pieces) -> json.Writer {
  json.object().put("threshold", threshold).put("pieces", List.filled_by(most_pieces, i => {
    NewPiece { holder: people[i], envelope: long_name(generation * most_pieces + i) }
  }))
}

// Returns the key's id.
fn add_key(api: web.Client, people: [Text]) -> Text {
  key = api.post_json<Saved>("/keys", issue(people, 1).put("name", "Largest").finish()).id
  for generation in 2..=most_generations {
    send(api, "POST", "/keys/{key}/generations", issue(people, generation).finish())
  }

  key
}

// Everyone works for the duplicate but one holder, who works for the kept organization.
fn merge_everyone() {
  var server = start("merged")
  api = log_in()
  organizations = add_organizations(api)
  (kept, duplicate) = (organizations[0], organizations[999])
  people = List.filled_by(most_people, i => {
    var new = person(organizations, i)
    if i > 0 and not new.employers.has(duplicate) { new.employers[0] = duplicate }
    api.post_json<Saved>("/people", json.encode(new)).id
  })

  key = add_key(api, people)
  send(api, "POST", "/organizations/{duplicate}/merge", json.object().put("into", kept).finish())
  if api.get("/people").body.contains(duplicate) { panic("someone was left behind") }
  if not json.parse(api.get("/keys/{key}/assessment").body).at("is_exposed").bool() {
    panic("the kept organization doesn't have every piece")
  }

  if exec.stop(server, :term, 10s) is not :exited(0) { panic("the server didn't stop cleanly") }
}

// A ceremony's proposal needs the recommendation. Here 26 pieces have to move and there's room for
// 24, so that search runs to its limit.
fn plan_crowded_ceremony() {
  var server = start("crowded")
  api = log_in()
  organizations = add_organizations(api)
  people = add_people(api, organizations)
  key = api.post_json<Saved>(
    "/keys",
    issue(people, 1, threshold: 25).put("name", "Crowded").finish(),
  ).id
  for piece in 1..25 {
    witnesses = if piece < 24 { people[..] } else { people[..76] }
    sighting = json.object().put("type", "seen").put("people", witnesses).finish()
    send(api, "POST", "/keys/{key}/generations/1/pieces/{piece}/facts", sighting)
  }

  expect_reissue(api, key)
  send(api, "POST", "/keys/{key}/ceremonies", `{"purpose":"Count","date":"2027-03-07"}`)
  if exec.stop(server, :term, 10s) is not :exited(0) { panic("the server didn't stop cleanly") }
}

fn main() {
  merge_everyone()
  plan_crowded_ceremony()

  var server = start()
  api = log_in()
  organizations = add_organizations(api)
  people = add_people(api, organizations)
  key = add_key(api, people)

  // The limit on generations is given as the reason, though these envelopes are taken too.
  repeat = web.Request {
    method: "POST",
    body: :bytes("application/json", issue(people, 1).finish().bytes),
  }

  :response(refused) = api.send("/keys/{key}/generations", repeat) else panic("there's no reply")
  if refused.status != 409 or not refused.body.contains("at most 500 generations") {
    panic("the limit isn't named")
  }

  // A change of jobs that touches every generation.
  send(api, "PUT", "/people/{people[0]}", json.encode(Person {
    ..person(organizations, 60),
    name: long_name(0),
  }))

  plan = `{"purpose":"Count","date":"2027-03-07"}`
  ceremony = api.post_json<Saved>("/keys/{key}/ceremonies", plan).id
  used = List.filled_by(most_pieces, i => UsedPiece { piece: i + 1 })
  minutes = json.object().put("generation", most_generations).put("pieces", used).finish()

  // This clears the employers that were left.
  inspection = `{"type":"inspected","seal_intact":true}`
  send(api, "POST", "/keys/{key}/generations/{most_generations}/pieces/1/facts", inspection)
  send(api, "POST", "/keys/{key}/ceremonies/{ceremony}/minutes", minutes)

  // Everyone sees half of the pieces, and then every holder has to be replaced.
  sighting = json.object().put("type", "seen").put("people", people).finish()
  for piece in 1..=most_pieces / 2 {
    send(api, "POST", "/keys/{key}/generations/{most_generations}/pieces/{piece}/facts", sighting)
  }

  for i in 0..most_pieces {
    send(
      api,
      "PUT",
      "/people/{people[i]}",
      json.encode(person(organizations, i, is_available: false)),
    )
  }

  assessment = api.get("/keys/{key}/assessment").body
  replacements = json.parse(assessment).at("recommendation").at("replacements").items().count()
  if replacements != most_pieces { panic("not every holder is replaced") }
  _ = (api.get("/people"), api.get("/organizations"), api.get("/keys"))
  _ = api.get("/people/{people[0]}/pieces")
  proposal = json.parse(api.get("/keys/{key}/reissue?without={people[..900].join(",")}").body)
  if proposal.at("largest_share").int() != 1 { panic("the new pieces aren't spread out") }
  _ = api.get("/keys/{key}/history?limit=200")
  _ = api.get("/keys/{key}/generations/{most_generations}")

  _ = exec.stop(server, :kill, 0s)
  server = start()
  if api.get("/keys/{key}/assessment").body != assessment {
    panic("a restart changed the assessment")
  }

  // Now nobody can take the last piece, so the search for replacements runs to its limit.
  var witnesses = List<Text>()
  for i, id in people {
    if i % 100 == most_pieces - 1 {
      send(api, "PUT", "/people/{id}", json.encode(person(organizations, i, is_available: false)))
    } else {
      witnesses.push(id)
    }
  }

  late_sighting = json.object().put("type", "seen").put("people", witnesses).finish()
  for piece in most_pieces / 2 + 1..most_pieces {
    send(
      api,
      "POST",
      "/keys/{key}/generations/{most_generations}/pieces/{piece}/facts",
      late_sighting,
    )
  }

  expect_reissue(api, key)

  // Canceling plans doesn't help, though there are some of each kind to try: blocked or not, and
  // for a piece that has to move or not.
  for piece in 1..most_pieces {
    to = json.object().put("to", people[200 + piece - 1]).finish()
    send(api, "PUT", "/keys/{key}/generations/{most_generations}/pieces/{piece}/handover", to)
  }

  for (i, is_available) in [(1, true), (2, true), (201, false), (203, false)] {
    send(api, "PUT", "/people/{people[i]}", json.encode(person(organizations, i, is_available)))
  }

  expect_reissue(api, key)

  // Closing cancels those plans, and one in each earlier generation.
  for number in 1..most_generations {
    to = json.object().put("to", people[60]).finish()
    send(api, "PUT", "/keys/{key}/generations/{number}/pieces/1/handover", to)
  }

  send(api, "POST", "/keys/{key}/close", `{"name":"Largest"}`)
  if json.parse(api.get("/keys/{key}/assessment").body).at("status").text() != "closing" {
    panic("the key isn't closing")
  }

  if exec.stop(server, :term, 10s) is not :exited(0) { panic("the server didn't stop cleanly") }
}
