import ./piece { Contradiction, SealCheck, Sealing }

pub const opening = Fact.opened(SealCheck { seal_intact: true })
pub const sealing = Fact.sealed(Sealing { envelope: "E" })

// "mari@ria" is Mari, who works for RIA.
pub fn custodian(name: Str) -> Custodian {
  words = name.split('@').list()
  Custodian { id: words[0], employers: words[1..].map(word => "{word}") }
}

// Issues a sealed piece to each of the custodians, who are separated by spaces. The envelopes are
// numbered from E-1, or in another series.
pub fn issued(threshold: Threshold, names: Str, series: Str = "E") -> Generation {
  holders = names.words().map(name => custodian(name))
  Generation(threshold, List.filled_by(holders.size, at => Allotment {
    holder: holders[at],
    envelope: "{series}-{at + 1}",
  }))
}

test "an issue may leave an organization one piece short of a quorum, but no nearer" {
  expect issued(3, "mari@ria jaan@ria kati@bank").reach(:organization("ria")) == 2
  expect issued(3, "mari@ria jaan@ria kati@bank@ria") fails WouldActAlone {
    party: :organization("ria"),
  }
}

test "an issue can't give a quorum to one person who has no employer" {
  expect issued(2, "mari mari jaan") fails WouldActAlone { party: :person("mari") }
}

test "a piece that an organization once opened counts against a handover to it" {
  var generation = issued(2, "mari@ria jaan@bank kati@court")
  was_opened = each(true, false)
  if was_opened {
    for fact in [opening, sealing] { generation.record(0, fact) }
  }

  generation.hand_over(0, custodian("peeter@school"), true)
  if was_opened {
    expect generation.plan_handover(1, custodian("liis@ria")) fails WouldActAlone {
      party: :organization("ria"),
    }

    // It has nothing more to learn from this one.
    generation.plan_handover(0, custodian("liis@ria"))
  } else {
    generation.plan_handover(1, custodian("liis@ria"))
  }
}

test "planned handovers count together, until one is canceled or its piece is lost" {
  var generation = issued(3, "mari@ria jaan@bank kati@court")
  generation.plan_handover(1, custodian("liis@ria"))
  expect generation.plan_handover(2, custodian("peeter@ria")) fails WouldActAlone {
    party: :organization("ria"),
  }

  if each(true, false) { generation.cancel_handover(1) } else { generation.record(1, :lost) }
  generation.plan_handover(2, custodian("peeter@ria"))
}

test "a piece that's due to leave an organization still counts against it" {
  var generation = issued(2, "mari@ria jaan@bank")
  generation.plan_handover(0, custodian("kati@court"))
  expect generation.plan_handover(1, custodian("liis@ria")) fails WouldActAlone {
    party: :organization("ria"),
  }
}

test "a handover needs a piece that's in hand, and a new holder" {
  var generation = issued(2, "mari jaan kati")
  expect generation.plan_handover(0, custodian("mari")) fails Contradiction.already_holder
  generation.record(0, :lost)
  expect generation.plan_handover(0, custodian("liis")) fails Contradiction.piece_lost
}

test "after a merge, what's held by or planned for the duplicate counts against a handover" {
  var generation = issued(3, "mari@amet@bank jaan kati")
  generation.plan_handover(1, custodian("liis@amet@court@ria"))
  generation.merge_organizations(Merge { duplicate: "amet", into: "ria" })
  expect generation.pieces[0].holder == custodian("mari@ria@bank")
  expect generation.pieces[1].planned_for == custodian("liis@court@ria")
  expect generation.plan_handover(2, custodian("ott@ria")) fails WouldActAlone {
    party: :organization("ria"),
  }
}
