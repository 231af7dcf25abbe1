// "mari@ria" is Mari, who works for RIA.
pub fn custodian(name: Str) -> Custodian {
  words = name.split('@').list()
  Custodian { id: words[0], employers: words[1..].map(word => "{word}") }
}

// Issues a sealed piece to each of the custodians, who are separated by spaces.
pub fn issued(threshold: Threshold, names: Str) -> Generation {
  Generation(threshold, names.words()
    .map(name => Allotment { holder: custodian(name), envelope: "E" }))
}

test "an issue may leave an organization one piece short of a quorum, but no nearer" {
  expect issued(3, "mari@ria jaan@ria kati@bank").reach(:organization("ria")) == 2
  expect issued(3, "mari@ria jaan@ria kati@bank@ria") fails WouldActAlone {
    party: :organization("ria"),
  }
}

test "an issue can't give a quorum to one person who has no employer" {
  expect issued(2, "mari mari jaan") fails WouldActAlone { party: :person("mari") }
}
