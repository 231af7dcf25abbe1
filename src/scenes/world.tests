// What the scenes share: clients, a World to set up, and a helper for each kind of request.
import json
import server/scenarios { Reply, TestClient, anonymous, as_user }

// --- Clients and replies

pub fn log_in(name: Str) -> TestClient {
  login = json.object().put("name", name).put("password", "{name} password").finish()
  as_user(name).with_login(anonymous().post("/login", login))
}

// Has the admin add an account, and returns its id.
pub fn add_account(name: Str, role: Str) -> Text {
  body = json.object().put("name", name).put("password", "{name} password").put("role", role)
  log_in("root").post("/accounts", body.finish()).text_at("id")
}

pub fn new_member(name: Str, role: Str) -> TestClient {
  _ = add_account(name, role)
  log_in(name)
}

pub fn is_conflict(reply: Reply, code: Str) -> Bool {
  reply.status() == 409 and reply.text_at("error") == code
}

pub fn is_bad_request(reply: Reply, code: Str) -> Bool {
  reply.status() == 400 and reply.text_at("error") == code
}

// The names in one of a piece's lists, such as "pieces.0.known_to".
pub fn names_at(reply: Reply, path: Str) -> Set<Text> {
  Set.of(List.filled_by(reply.int_at("{path}.size"), i => reply.text_at("{path}.{i}.name")))
}

// --- People and organizations

pub fn person(name: Str, employers: List<Text>, is_available: Bool = true) -> Text {
  json.object()
    .put("name", name)
    .put("employers", employers)
    .put("is_available", is_available)
    .finish()
}

pub fn post_organization(client: TestClient, name: Str) -> Reply {
  client.post("/organizations", json.object().put("name", name).finish())
}

pub fn add_organization(client: TestClient, name: Str) -> Text {
  post_organization(client, name).text_at("id")
}

pub fn post_merge(client: TestClient, id: Str, into: Str) -> Reply {
  client.post("/organizations/{id}/merge", json.object().put("into", into).finish())
}

// The ids of a server's people and organizations, and the path of one key. Tests refer to people
// and offices by position, so person 3 is named "Person 3" and office 0 is "Office 0".
pub data World { client: TestClient, people: List<Text>, offices: List<Text>, key: Text = "" }

// Adds a person for each list of offices, and at least three offices. The admin does that, unless
// there's a `client`. A second world on one server needs a `prefix` for its names.
pub fn new_world(jobs: [List<Int>], client: TestClient? = none, prefix: Str = "") -> World {
  by = client else log_in("root")
  last_office = (jobs.flat_map(it => it) + [2]).max() else panic("that list isn't empty")
  offices = List.filled_by(last_office + 1, i => add_organization(by, "{prefix}Office {i}"))
  people = List.filled_by(jobs.size, who => {
    body = person("{prefix}Person {who}", jobs[who].map(i => offices[i]))
    by.post("/people", body).text_at("id")
  })

  World { client: by, people, offices }
}

// The jobs of people who each work at the office with their own number.
pub fn own_offices(people: Int) -> List<List<Int>> { List.filled_by(people, who => [who]) }

// Replaces the person's jobs with those at these offices.
pub fn World.employ(self, who: Int, at: [Int], is_available: Bool = true) {
  body = person("Person {who}", at.map(i => @offices[i]), is_available)
  expect @client.put("/people/{@people[who]}", body).status() == 200
}

pub fn World.merge(self, office: Int, into: Int) -> Reply {
  post_merge(@client, @offices[office], @offices[into])
}

// --- Keys

data SentPiece is json.Json { holder: Text, envelope: Text? }

// The body of an issue. `envelopes` has a word for each holder, where "-" is no envelope.
fn World.issue(self, threshold: Int, holders: [Int], envelopes: Str) -> json.Writer {
  serials = envelopes.words().list()
  pieces = List.filled_by(holders.size, at => SentPiece {
    holder: @people[holders[at]],
    envelope: if serials[at] == "-" { none } else { serials[at] },
  })

  json.object().put("threshold", threshold).put("pieces", pieces)
}

// Envelope numbers, such as "E-1 E-2 E-3".
pub fn numbered(series: Str, count: Int) -> Text {
  List.filled_by(count, at => "{series}-{at + 1}").join(" ")
}

pub fn World.post_key(self, name: Str, threshold: Int, holders: [Int], envelopes: Str) -> Reply {
  @client.post("/keys", @issue(threshold, holders, envelopes).put("name", name).finish())
}

// Adds a key, whose envelopes are numbered from E-1.
pub fn World.with_key(self, threshold: Int, holders: [Int], name: Str = "Riigikogu 2027") -> World {
  added = @post_key(name, threshold, holders, numbered("E", holders.size))
  World { ..self, key: "/keys/{added.text_at("id")}" }
}

// The envelopes are numbered from F-1, unless they're given.
pub fn World.reissue(self, threshold: Int, holders: [Int], envelopes: Text? = none) -> Reply {
  body = @issue(threshold, holders, envelopes else numbered("F", holders.size))
  @client.post("{@key}/generations", body.finish())
}

pub fn World.propose_reissue(self, query: Str = "") -> Reply {
  @client.get("{@key}/reissue?{query}")
}

pub fn World.close(self, name: Str = "Riigikogu 2027") -> Reply {
  @client.post("{@key}/close", json.object().put("name", name).put("note", "Counted").finish())
}

pub fn World.generation(self, number: Int = 1) -> Reply {
  @client.get("{@key}/generations/{number}")
}

// The sorted names of those who know a piece of the first generation.
pub fn World.knowers(self, piece: Int) -> List<Text> {
  names_at(@generation(), "pieces.{piece - 1}.known_to").keys().sorted()
}

pub fn World.assessment(self) -> Reply { @client.get("{@key}/assessment") }

// The assessment and the list of keys have to agree.
pub fn World.status(self) -> Text {
  status = @assessment().text_at("status")
  expect @client.get("/keys").text_at("keys.0.status") == status
  status
}

pub fn World.action(self) -> Text { @assessment().text_at("recommendation.action") }

// The recommended handovers, such as "1 to Person 4".
pub fn World.replacements(self) -> List<Text> {
  report = @assessment()
  List.filled_by(report.int_at("recommendation.replacements.size"), i => {
    path = "recommendation.replacements.{i}"
    "{report.int_at("{path}.piece")} to {report.text_at("{path}.to.name")}"
  })
}

// --- Facts and handovers

pub const opened = `{"type":"opened","seal_intact":true}`
pub const inspected = `{"type":"inspected","seal_intact":true}`
pub const lost = `{"type":"lost"}`
pub const destroyed = `{"type":"destroyed","seal_intact":true}`

pub fn sealed_in(envelope: Str) -> Text {
  json.object().put("type", "sealed").put("envelope", envelope).finish()
}

pub fn World.opening(self, who: Int) -> Text {
  json.object().put("type", "opened").put("holder", @people[who]).put("seal_intact", true).finish()
}

pub fn World.handed_to(self, who: Int) -> Text {
  json.object().put("type", "handed_over").put("to", @people[who]).put("seal_intact", true).finish()
}

pub fn World.seen_by(self, who: Int) -> Text {
  json.object().put("type", "seen").put("people", [@people[who]]).finish()
}

pub fn shown_to(organizations: List<Text>) -> Text {
  json.object().put("type", "seen").put("organizations", organizations).finish()
}

pub fn with_broken_seal(fact: Str) -> Text {
  fact.replace(`"seal_intact":true`, `"seal_intact":false`)
}

pub fn World.piece(self, piece: Int, generation: Int = 1) -> Text {
  "{@key}/generations/{generation}/pieces/{piece}"
}

pub fn World.record(self, piece: Int, fact: Str, generation: Int = 1) -> Reply {
  @client.post("{@piece(piece, generation)}/facts", fact)
}

pub fn World.plan(self, piece: Int, to: Int, generation: Int = 1) -> Reply {
  @client.put("{@piece(piece, generation)}/handover", json.object().put("to", @people[to]).finish())
}

pub fn World.complete(self, piece: Int, to: Int, seal_intact: Bool = true) -> Reply {
  body = json.object().put("to", @people[to]).put("seal_intact", seal_intact)
  @client.post("{@piece(piece)}/handover/complete", body.finish())
}

// --- Ceremonies

pub fn World.ceremony_plan(self, absent: [Int]) -> Text {
  json.object()
    .put("purpose", "Count the votes")
    .put("date", "2027-03-07")
    .put("absent", absent.map(i => @people[i]))
    .finish()
}

// Returns the ceremony's path.
pub fn World.add_ceremony(self) -> Text {
  "{@key}/ceremonies/{@client.post("{@key}/ceremonies", @ceremony_plan([])).text_at("id")}"
}

pub fn proposed_attendees(ceremony: Reply) -> List<Text> {
  List.filled_by(
    ceremony.int_at("proposal.attendees.size"),
    i => ceremony.text_at("proposal.attendees.{i}.holder.name"),
  )
}

pub data UsedPiece is json.Json {
  piece: Int,
  holder: Text? = none,
  seal_intact: Bool = true,
  new_envelope: Text?,
}

pub fn World.send_minutes(
  self,
  ceremony: Str,
  pieces: List<UsedPiece>,
  generation: Int = 1,
) -> Reply {
  body = json.object().put("generation", generation).put("pieces", pieces)
  @client.post("{ceremony}/minutes", body.finish())
}

// Sends minutes that name nobody. Each seal was intact, and each piece was sealed again.
pub fn World.hold(self, ceremony: Str, pieces: [Int], generation: Int = 1) -> Reply {
  @send_minutes(
    ceremony,
    pieces.map(piece => UsedPiece { piece, new_envelope: "E-new" }),
    generation,
  )
}

// Person `who` opened piece 1, and the holder of piece 2 isn't named.
pub fn World.opened_by(self, who: Int, new_envelope: Text?) -> List<UsedPiece> {
  [
    UsedPiece { piece: 1, holder: @people[who], new_envelope },
    UsedPiece { piece: 2, new_envelope: none },
  ]
}

// What a refused request has to leave as it was.
pub fn World.snapshot(self, ceremony: Str) -> List<Text> {
  [ceremony, "{@key}/generations/1", "{@key}/history"].map(path => @client.get(path).body)
}
