// Fills the built server to its limits, tries each kind of request there, and then kills it to see
// that the data is really on the disk. PROGRAM is the server's path, and URL its address.
import exec
import json { Json }
import settings
import web

data Login is Json { name: Text = "root", password: Text = "a long password" }
data Session is Json { token: Text }
data Saved is Json { id: Text }
data Person is Json { name: Text, employers: List<Text>, is_available: Bool }
data NewPiece is Json { holder: Text, envelope: Text }
data UsedPiece is Json { piece: Int, seal_intact: Bool = true }

const most_organizations = 1_000
const most_people = 1_000
const most_employers = 10
const most_pieces = 50
const most_generations = 500
const longest_name = 200

// People take turns joining these teams. A team shares all of its employers, and none with another.
const teams = most_organizations / most_employers

// The first people hold the pieces, so this person's team has none.
const outsider = most_pieces + 10

const ceremony_plan = `{"purpose":"Count","date":"2027-03-07"}`

// A running server, and the ids of what it's been filled with. It has one key.
data Server {
  process: exec.Child,
  folder: Text,
  api: web.Client,
  organizations: List<Text> = [],
  people: List<Text> = [],
  key: Text = "",
}

fn start(folder: Str) -> exec.Child {
  program = settings.program("PROGRAM") else panic("PROGRAM isn't set")
  options = exec.Start {
    output: :pipe,
    env: [
      exec.Variable { name: "DATA", value: folder },
      exec.Variable { name: "ADMIN_NAME", value: Login {}.name },
      exec.Variable { name: "ADMIN_PASSWORD", value: Login {}.password },
    ],
    overrides: exec.any_environment(),
  }

  :started(server) = exec.start(program, options) else panic("the server didn't start")
  if Exec.stream(server, :output)?.next() is none { panic("the server didn't start") }
  server
}

fn log_in() -> web.Client {
  url = settings.url("URL") else panic("URL isn't set")
  var api = web.Client { site: web.site(url) }
  api.auth =
    web.bearer_from_secret(api.post_json<Session>("/login", json.encode(Login {})).token, url)
  api
}

// Starts a server in a new folder, fills it with organizations and people, and stops it after the
// scenes. `hire` gives the record of the person with each number.
fn with_full_server<E>(
  folder: Str,
  hire: fn(Server, Int) -> Person,
  scenes: fn(edit Server) fails E,
) {
  process = start(folder)
  var server = Server { process, folder, api: log_in() }
  for number in 0..most_organizations {
    body = json.object().put("name", long_name(number)).finish()
    server.organizations.push(server.add("/organizations", body))
  }

  for number in 0..most_people {
    server.people.push(server.add("/people", json.encode(hire(server, number))))
  }

  scenes(edit server)
  if exec.stop(server.process, :term, 10s) is not :exited(0) {
    panic("the server didn't stop cleanly")
  }
}

fn long_name(number: Int) -> Text { "{number}".pad_end(longest_name, '.') }

// Fails unless the server responds with a 2xx.
fn Server.send(self, method: Str, path: Url, body: Str) {
  _ = @api.request(path, with_json(method, body))
}

// Returns the new id.
fn Server.add(self, path: Url, body: Str) -> Text { @api.post_json<Saved>(path, body).id }

fn with_json(method: Str, body: Str) -> web.Request {
  web.Request { method, body: :bytes("application/json", body.bytes) }
}

fn Server.person(self, number: Int, is_available: Bool = true) -> Person {
  first = number % teams * most_employers
  Person {
    name: long_name(number),
    employers: @organizations[first..first + most_employers],
    is_available,
  }
}

fn Server.set_available(self, number: Int, is_available: Bool) {
  @send("PUT", "/people/{@people[number]}", json.encode(@person(number, is_available)))
}

// The first people hold the pieces, in every generation.
fn Server.issue(self, generation: Int, threshold: Int = most_pieces) -> json.Writer {
  json.object().put("threshold", threshold).put("pieces", List.filled_by(most_pieces, i => {
    NewPiece { holder: @people[i], envelope: long_name(generation * most_pieces + i) }
  }))
}

fn Server.add_key(edit self, generations: Int, threshold: Int = most_pieces) {
  @key = @add("/keys", @issue(1, threshold).put("name", "Largest").finish())
  for generation in 2..=generations {
    @send("POST", "/keys/{@key}/generations", @issue(generation, threshold).finish())
  }
}

fn Server.record(self, generation: Int, piece: Int, fact: Str) {
  @send("POST", "/keys/{@key}/generations/{generation}/pieces/{piece}/facts", fact)
}

fn seen_by(people: [Text]) -> Text {
  json.object().put("type", "seen").put("people", people).finish()
}

fn Server.plan(self, generation: Int, piece: Int, to: Int) {
  body = json.object().put("to", @people[to]).finish()
  @send("PUT", "/keys/{@key}/generations/{generation}/pieces/{piece}/handover", body)
}

fn Server.assessment(self) -> json.Doc { json.parse(@api.get("/keys/{@key}/assessment").body) }

fn Server.expect_reissue(self) {
  if @assessment().at("recommendation").at("reasons").item(0).text() != "no_safe_replacement" {
    panic("a reissue isn't advised")
  }
}

fn main() {
  with_full_server(
    "merged",
    (server, number) => hire_for_merge(server, number),
    server => {
      server.add_key(most_generations)
      merge_everyone(server)
    },
  )

  with_full_server(
    "crowded",
    (server, number) => server.person(number),
    server => {
      server.add_key(generations: 1, threshold: most_pieces / 2)
      plan_crowded_ceremony(server)
    },
  )

  // Each of these scenes goes on from the one before.
  with_full_server(
    "data",
    (server, number) => server.person(number),
    server => {
      server.add_key(most_generations)
      refuse_another_generation(server)
      change_jobs_in_every_generation(server)
      hold_largest_ceremony(server)
      replace_every_holder(server)
      read_everything(server)
      survive_a_kill(edit server)
      leave_nobody_for_the_last_piece(server)
      try_canceling_each_kind_of_plan(server)
      close_with_plans_in_every_generation(server)
    },
  )
}

// Everyone works for the last organization but the first holder, who works for the first.
fn hire_for_merge(server: Server, number: Int) -> Person {
  duplicate = server.organizations[most_organizations - 1]
  var person = server.person(number)
  if number > 0 and not person.employers.has(duplicate) { person.employers[0] = duplicate }
  person
}

fn merge_everyone(server: Server) {
  (kept, duplicate) = (server.organizations[0], server.organizations[most_organizations - 1])
  server.send("POST", "/organizations/{duplicate}/merge", json.object().put("into", kept).finish())
  if server.api.get("/people").body.contains(duplicate) { panic("someone was left behind") }
  if not server.assessment().at("is_exposed").bool() {
    panic("the kept organization doesn't have every piece")
  }
}

// A ceremony's proposal needs the recommendation. Here every holder has seen one piece short of a
// quorum, so the other 26 have to move. Only 24 teams have room for one, so that search runs to its
// limit.
fn plan_crowded_ceremony(server: Server) {
  pieces_seen = most_pieces / 2 - 1
  teams_with_room = 24
  for piece in 1..pieces_seen { server.record(1, piece, seen_by(server.people)) }
  server.record(1, pieces_seen, seen_by(server.people[..teams - teams_with_room]))
  server.expect_reissue()
  server.send("POST", "/keys/{server.key}/ceremonies", ceremony_plan)
}

// The limit on generations is given as the reason, though these envelopes are taken too.
fn refuse_another_generation(server: Server) {
  repeat = with_json("POST", server.issue(1).finish())
  :response(refused) =
    server.api.send("/keys/{server.key}/generations", repeat) else panic("there's no reply")
  if refused.status != 409 or not refused.body.contains("at most 500 generations") {
    panic("the limit isn't named")
  }
}

// The first holder joins the outsider's team.
fn change_jobs_in_every_generation(server: Server) {
  moved = Person { ..server.person(outsider), name: long_name(0) }
  server.send("PUT", "/people/{server.people[0]}", json.encode(moved))
}

fn hold_largest_ceremony(server: Server) {
  ceremony = server.add("/keys/{server.key}/ceremonies", ceremony_plan)

  // This clears the employers that the first holder has left.
  server.record(most_generations, 1, `{"type":"inspected","seal_intact":true}`)

  used = List.filled_by(most_pieces, i => UsedPiece { piece: i + 1 })
  minutes = json.object().put("generation", most_generations).put("pieces", used).finish()
  server.send("POST", "/keys/{server.key}/ceremonies/{ceremony}/minutes", minutes)
}

// Everyone sees half of the pieces, and then all of the holders leave.
fn replace_every_holder(server: Server) {
  for piece in 1..=most_pieces / 2 {
    server.record(most_generations, piece, seen_by(server.people))
  }

  for holder in 0..most_pieces { server.set_available(holder, false) }
  replacements = server.assessment().at("recommendation").at("replacements").items().count()
  if replacements != most_pieces { panic("not every holder is replaced") }
}

fn read_everything(server: Server) {
  (api, key) = (server.api, server.key)
  _ = (api.get("/people"), api.get("/organizations"), api.get("/keys"))
  _ = api.get("/people/{server.people[0]}/pieces")
  _ = api.get("/keys/{key}/history?limit=200")
  _ = api.get("/keys/{key}/generations/{most_generations}")

  // This leaves one person from each team.
  without = server.people[..most_people - teams].join(",")
  proposal = json.parse(api.get("/keys/{key}/reissue?without={without}").body)
  if proposal.at("largest_share").int() != 1 { panic("the new pieces aren't spread out") }
}

fn survive_a_kill(edit server: Server) {
  before = server.api.get("/keys/{server.key}/assessment").body
  _ = exec.stop(server.process, :kill, 0s)
  server.process = start(server.folder)
  if server.api.get("/keys/{server.key}/assessment").body != before {
    panic("a restart changed the assessment")
  }
}

// The last holder's team leaves, and everyone else sees all of the other pieces. So the search for
// replacements runs to its limit.
fn leave_nobody_for_the_last_piece(server: Server) {
  var witnesses = List<Text>()
  for number, id in server.people {
    if number % teams == most_pieces - 1 {
      server.set_available(number, false)
    } else {
      witnesses.push(id)
    }
  }

  for piece in most_pieces / 2 + 1..most_pieces {
    server.record(most_generations, piece, seen_by(witnesses))
  }

  server.expect_reissue()
}

fn holder_of(piece: Int) -> Int { piece - 1 }

// Someone else in the team of the piece's holder.
fn teammate_for(piece: Int) -> Int { holder_of(piece) + 2 * teams }

// Canceling plans doesn't help, though there are some of each kind to try: blocked or not, and for
// a piece that has to move or not.
fn try_canceling_each_kind_of_plan(server: Server) {
  for piece in 1..most_pieces {
    server.plan(most_generations, piece, to: teammate_for(piece))
  }

  pieces_that_can_stay = [2, 3]
  pieces_with_blocked_plans = [2, 4]
  for piece in pieces_that_can_stay { server.set_available(holder_of(piece), true) }
  for piece in pieces_with_blocked_plans { server.set_available(teammate_for(piece), false) }
  server.expect_reissue()
}

// Closing cancels the last scene's plans, and one in each earlier generation.
fn close_with_plans_in_every_generation(server: Server) {
  for generation in 1..most_generations { server.plan(generation, 1, to: outsider) }
  server.send("POST", "/keys/{server.key}/close", `{"name":"Largest"}`)
  if server.assessment().at("status").text() != "closing" { panic("the key isn't closing") }
}
