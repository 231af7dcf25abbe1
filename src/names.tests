// Spells a few names in many ways that look alike, and sends them to each route that takes the name
// of a person or an organization.
import random
import tasks
import unicode
import server/scenarios { Reply }
import ./main { with_server }
import ./scenes/world { is_conflict, log_in, person, post_organization }

with scenarios

// No two of these look alike. The first has no words, so it shows nothing.
const names: List<Text> = ["", "Õie Pank", "ÕiePank", "Oie Pank", "Õie Pan k"]

const spaces =
  " \t\n\r\u{b}\u{c}\u{85}\u{a0}\u{1680}\u{2000}\u{2009}\u{2028}\u{202f}\u{205f}\u{3000}"

const controls = "\u{0}\u{1f}\u{7f}\u{9f}"
const invisibles = "\u{ad}\u{200b}\u{200c}\u{200d}\u{200e}\u{200f}\u{202e}\u{2060}\u{fe0f}\u{feff}"

// Up to two of the characters.
fn some_of(edit rng: random.Rng, characters: Str) -> Text {
  var text = ""
  for _ in 0..rng.below(3) { text.push_char(one_of(edit rng, characters)) }
  text
}

fn one_of(edit rng: random.Rng, characters: Str) -> Char {
  rng.choice(characters.char_list()) else panic("there are some")
}

fn spelling(edit rng: random.Rng, name: Str) -> Text {
  hidden = "{controls}{invisibles}"
  blank = "{spaces}{hidden}"
  cased = if rng.below(2) == 0 { unicode.upper(name) } else { "{name}" }
  letters = if rng.below(2) == 0 { unicode.nfd(cased) } else { cased }
  var text = some_of(edit rng, blank)
  for c in letters.chars {
    if c == ' ' {
      text.add("{one_of(edit rng, spaces)}{some_of(edit rng, blank)}")
    } else {
      text.add("{c}{some_of(edit rng, hidden)}")
    }
  }

  text + some_of(edit rng, blank)
}

// Returns whether the name was accepted. `taken` has what the other records' names look like.
fn is_accepted(reply: Reply, name: Str, typed: Str, taken: [Text]) -> Bool {
  if name == "" {
    expect reply.status() == 400
  } else if taken.has(name) {
    expect is_conflict(reply, "name_taken")
  } else {
    expect reply.text_at("name") == typed
  }

  reply.status() < 300
}

test "however a name is spelled, just one record gets it, and keeps it as typed" (seed: Int) {
  with_server(() => {
    root = log_in("root")
    renamed = root.post("/people", person("Mari", [])).text_at("id")
    var rng = random.new(seed), organizations = List<Text>(), people = List<Text>(), own = "Mari"
    for _ in 0..20 {
      name = rng.choice(names) else panic("there are some")
      typed = spelling(edit rng, name)
      if is_accepted(post_organization(root, typed), name, typed, organizations) {
        organizations.push(name)
      }

      body = person(typed, [])
      if rng.below(2) == 0 {
        if is_accepted(root.put("/people/{renamed}", body), name, typed, people) { own = name }
      } else if is_accepted(root.post("/people", body), name, typed, people + [own]) {
        people.push(name)
      }
    }
  })
}

test "of two look-alikes that are sent together, one is refused" {
  with_server(() => {
    root = log_in("root")
    twins: List<Text> = ["Eesti Pank", "Eesti\u{a0}Pank"]
    replies = simulate(only: [], () => tasks.map_index(2, i => post_organization(root, twins[i])))
    expect replies.count(reply => reply.status() == 201) == 1
    expect replies.count(reply => is_conflict(reply, "name_taken")) == 1
  })
}
