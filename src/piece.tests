const mari = Custodian { id: "mari", employers: ["ria"] }
const jaan = Custodian { id: "jaan", employers: ["bank"] }
const intact = SealCheck { seal_intact: true }

fn after(facts: [Fact]) -> Piece {
  var piece = Piece(mari, "E-1")
  for fact in facts { piece.record(fact) }
  piece
}

fn to_jaan(seal_intact: Bool) -> Fact { :handed_over(Handover { to: jaan, seal_intact }) }

test "a sealed piece that's handed on intact is known to nobody" {
  piece = after([to_jaan(true)])
  expect piece.known_to.is_empty() and piece.had_access == Set.of(jaan.parties())
  expect piece.holder == jaan and piece.former_holders == ["mari"]
}

test "an opened piece stays known after it's sealed again and handed on" {
  piece = after([:opened(intact), :sealed(Sealing { envelope: "E-2" }), to_jaan(true)])
  expect piece.known_to == Set.of(mari.parties()) and piece.envelope == "E-2"
  expect not piece.is_at_large()
}

test "an open piece is known to whoever is handed it" {
  piece = after([:opened(intact), to_jaan(true)])
  expect piece.known_to == Set.of(mari.parties() + jaan.parties()) and not piece.is_leaked
}

test "an open piece can't have a broken seal, unless it's leaked already" {
  expect after([:opened(intact), to_jaan(false)]) fails :not_sealed
  piece = after([:opened(intact), :lost, to_jaan(false)])
  expect piece.known_to == Set.of(mari.parties() + jaan.parties()) and piece.is_leaked
}

test "a seal that's found broken exposes the piece to its holders, and to anyone" {
  piece = after([to_jaan(false)])
  expect piece.known_to == Set.of(mari.parties() + jaan.parties())
  expect piece.is_leaked and piece.envelope is none
}

test "a lost piece is at large unless it's found with its seal intact" {
  expect after([:lost]).is_at_large()
  expect not after([:lost, :inspected(intact)]).is_at_large()
  expect after([:lost, :inspected(SealCheck { seal_intact: false })]).is_at_large()
  expect after([:opened(intact), :lost, :inspected(intact)]).is_at_large()
}

test "destroying a piece ends access to it, but not knowledge of it" {
  expect not after([:destroyed(intact)]).reaches(:person("mari"))
  expect after([:opened(intact), :destroyed(intact)]).reaches(:organization("ria"))
  expect after([:destroyed(intact), :seen(Sighting { by: jaan.parties() })])
    .reaches(:person("jaan"))
}

test "a fact that contradicts the record is refused" {
  sealed = Fact.sealed(Sealing { envelope: "E-2" })
  expect after([
    :destroyed(intact),
    each(sealed, :lost, :opened(intact), to_jaan(true)),
  ]) fails :piece_destroyed
  expect after([:lost, each(sealed, :lost)]) fails :piece_lost
  expect after([sealed]) fails :already_sealed
  expect after([to_jaan(true), to_jaan(true)]) fails :already_holder
}

test "what someone knows goes with them to a new employer, even after they've handed it on" {
  var piece = after([:opened(intact), to_jaan(true)])
  piece.update_employers(Custodian { id: "mari", employers: ["court"] })
  expect piece.known_to.has(:organization("court")) and piece.known_to.has(:organization("ria"))
}

test "an employer that the holder has left is cleared by an intact seal, but not by a broken one" {
  var piece = after([])
  piece.update_employers(Custodian { id: "mari", employers: ["court"] })
  expect piece.reaches(:organization("ria")) and piece.reaches(:organization("court"))

  seal_intact = each(true, false)
  piece.record(:inspected(SealCheck { seal_intact }))
  expect piece.reaches(:organization("ria")) == not seal_intact
}

const ria_into_court = Merge { duplicate: "ria", into: "court" }

test "what a duplicate has seen is known to the kept organization, even of a destroyed piece" {
  var piece = after([to_jaan(true), :seen(Sighting { by: [:organization("ria")] })])
  if each(true, false) { piece.record(:destroyed(intact)) }
  expect not piece.reflects(ria_into_court)
  piece.merge_organizations(ria_into_court)
  expect piece.known_to.keys() == [:organization("ria"), :organization("court")]
  expect not piece.had_access.has(:organization("court")) and piece.reflects(ria_into_court)
}

test "what a duplicate could have opened counts for the kept organization until a seal check" {
  var piece = after([])
  piece.update_employers(Custodian { id: "mari", employers: [] })
  piece.merge_organizations(ria_into_court)
  expect piece.reaches(:organization("court")) and piece.known_to.is_empty()

  seal_intact = each(true, false)
  piece.record(:inspected(SealCheck { seal_intact }))
  expect piece.reaches(:organization("court")) == not seal_intact
}
