import ./generation { custodian, issued, opening }
import ./piece { SealCheck }

const nine = "a b c d e f g h i"

test "losses first use up the spare pieces, and then the quorum" {
  var generation = issued(7, nine)
  generation.record(0, :lost)
  expect reissue_reasons(generation) == []
  generation.record(1, :destroyed(SealCheck { seal_intact: true }))
  expect reissue_reasons(generation) == [:no_spare_piece]
  generation.record(2, :lost)
  expect reissue_reasons(generation) == [:quorum_lost]
}

test "a generation that was issued without a spare piece is left alone" {
  expect reissue_reasons(issued(2, "a b")) == []
}

test "pieces at large may have come to someone who knows the rest of a quorum" {
  var generation = issued(3, nine)
  for at in [0, 1] { generation.record(at, :lost) }
  expect is_exposed(generation) and not is_compromised(generation)
  generation.record(2, opening)
  expect reissue_reasons(generation) == [:quorum_seen]
}

test "sealed pieces that meet at one employer expose the key, and opening them compromises it" {
  var generation = issued(2, "mari@ria jaan@bank kati@court")
  expect not is_exposed(generation)
  generation.update_employers(custodian("jaan@ria"))
  generation.record(0, opening)
  expect is_exposed(generation) and not is_compromised(generation)
  generation.record(1, opening)
  expect is_compromised(generation)
}
