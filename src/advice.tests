import ./generation { custodian, issued, opening }
import ./piece { SealCheck }

// Describes the advice when these people are available. Pieces are named by position.
fn advice(generation: Generation, available: Str) -> Text {
  match advise(generation, available.words().map(name => custodian(name))) {
    :all_is_well => "all is well"
    :reissue(reasons) => "reissue: {reasons.map(reason => "{reason.name}").join(", ")}"
    :repair(Repairs { cancellations, inspections, replacements }) => {
      moves = replacements.map(it => "{it.at} to {it.to.id} for {it.reason.name}")
      (cancellations.map(at => "cancel {at}") + inspections.map(at => "inspect {at}") + moves).join(
        ", "
      )
    }
  }
}

test "an unavailable holder is replaced by whoever is furthest from a quorum" {
  generation = issued(3, "mari@ria jaan@bank kati@court")
  expect advice(generation, "mari@ria jaan@bank kati@court") == "all is well"
  expect advice(generation, "jaan@bank kati@court liis@bank peeter@school")
    == "0 to peeter for holder_unavailable"
}

test "a safe handover that's already planned is the one recommended" {
  var generation = issued(3, "mari@ria jaan@bank kati@court")
  generation.plan_handover(0, custodian("liis@bank"))
  expect advice(generation, "jaan@bank kati@court peeter@school liis@bank")
    == "0 to liis for holder_unavailable"
}

test "a candidate is judged by the employer that's nearest to a quorum" {
  generation = issued(4, "mari@ria jaan@bank kati@bank anu@court")
  holders = "jaan@bank kati@bank anu@court"
  expect advice(generation, "{holders} liis@bank") == "0 to anu for holder_unavailable"
  expect advice(generation, "{holders} liis@school@bank ott@post peeter@port")
    == "0 to ott for holder_unavailable"
  expect advice(generation, "liis@court@bank ott@school@court {holders}")
    == "0 to ott for holder_unavailable"
}

test "a tie goes to whoever holds the fewest pieces at that step, and then to the first" {
  generation = issued(4, "mari@ria jaan@bank kati@bank anu@court")
  expect advice(generation, "jaan@bank kati@bank anu@court liis@court ott@court")
    == "0 to liis for holder_unavailable"
  expect advice(
    issued(4, "mari jaan kati@bank anu@bank"),
    "kati@bank anu@bank liis@school ott@school",
  ) == "0 to liis for holder_unavailable, 1 to ott for holder_unavailable"
}

test "a destroyed piece counts for its last holder, and not for one who handed it on" {
  var generation = issued(3, "mari jaan kati anu ott")
  generation.hand_over(1, custodian("liis"), true)
  generation.record(1, :destroyed(SealCheck { seal_intact: true }))
  expect advice(generation, "liis jaan kati anu ott") == "0 to jaan for holder_unavailable"
}

test "two replacements don't meet at one organization" {
  generation = issued(2, "mari@ria jaan@bank kati@court")
  expect advice(generation, "kati@court liis@school peeter@school")
    == "reissue: no_safe_replacement"
  expect advice(generation, "kati@court liis@school peeter@school anu@post")
    == "0 to liis for holder_unavailable, 1 to anu for holder_unavailable"
}

test "when two holders become colleagues, the piece that's still sealed is moved" {
  var generation = issued(2, "mari@ria jaan@bank kati@court")
  generation.update_employers(custodian("jaan@ria"))
  generation.record(0, opening)
  everyone = "mari@ria jaan@ria kati@court liis@school"
  expect advice(generation, everyone) == "1 to liis for too_many_pieces"
  generation.record(1, opening)
  expect advice(generation, everyone) == "reissue: quorum_seen"
}

test "an employer that a holder has left is cleared by inspecting the seal" {
  var generation = issued(2, "mari@ria jaan@bank kati@court")
  for job in ["jaan@ria", "jaan@school"] { generation.update_employers(custodian(job)) }
  expect advice(generation, "mari@ria jaan@school kati@court") == "inspect 1"
}

test "a replacement has to stay short of a quorum even with a lost piece" {
  var generation = issued(3, "mari@ria jaan@bank kati@court anu@post ott@port")
  generation.record(4, :lost)
  expect advice(generation, "jaan@bank kati@court anu@post liis@bank")
    == "reissue: no_safe_replacement"
  expect advice(generation, "jaan@bank kati@court anu@post liis@ria")
    == "0 to liis for holder_unavailable"
}

test "with nobody available, the advice is a reissue" {
  expect advice(issued(2, "mari jaan"), "") == "reissue: no_safe_replacement"
}

test "a seal is inspected if that frees someone to be the replacement" {
  var generation = issued(2, "mari@ria jaan@bank kati@court")
  generation.update_employers(custodian("jaan@school"))
  expect advice(generation, "jaan@school kati@court liis@bank")
    == "inspect 1, 0 to liis for holder_unavailable"
}

test "an inspection can also free someone to take a piece from a crowded organization" {
  var generation = issued(2, "mari@ria jaan@bank kati@court")
  for job in ["jaan@school", "kati@ria"] { generation.update_employers(custodian(job)) }
  expect advice(generation, "mari@ria jaan@school kati@ria liis@bank")
    == "inspect 1, inspect 2, 0 to liis for too_many_pieces"
}

test "someone who could take either of two pieces is kept for the one that only they can take" {
  var generation = issued(2, "mari@ria jaan kati")
  generation.record(0, opening)
  expect advice(generation, "kati ott liis@ria")
    == "0 to liis for holder_unavailable, 1 to ott for holder_unavailable"
}

test "a search that can't succeed ends, and the advice is a reissue" {
  generation = issued(2, List.filled_by(50, i => "leaver{i}").join(" "))
  expect advice(generation, List.filled_by(49, i => "spare{i}").join(" "))
    == "reissue: no_safe_replacement"
}

test "a plan is canceled only if nobody else can take the piece" {
  var generation = issued(2, "mari jaan kati")
  generation.plan_handover(1, custodian("liis@school"))
  expect advice(generation, "jaan kati peeter@school")
    == "cancel 1, 0 to peeter for holder_unavailable"
  expect advice(generation, "jaan kati peeter@school ott") == "0 to ott for holder_unavailable"
}

test "a blocked plan is canceled before one that could be completed" {
  var generation = issued(2, "mari jaan kati")
  generation.plan_handover(1, custodian("ott"))
  generation.plan_handover(2, custodian("liis@school"))
  expect advice(generation, "jaan kati ott peeter@school")
    == "cancel 2, 0 to peeter for holder_unavailable"
  expect advice(generation, "jaan kati ott") == "cancel 1, 0 to ott for holder_unavailable"
}

test "a plan that's part of the repairs is followed, while another is canceled" {
  var generation = issued(2, "mari jaan kati")
  generation.plan_handover(1, custodian("liis"))
  generation.plan_handover(2, custodian("ott"))
  expect advice(generation, "kati liis ott")
    == "cancel 2, 0 to ott for holder_unavailable, 1 to liis for holder_unavailable"
}

test "a plan that needn't be canceled is followed, though one of its kind has to be" {
  var generation = issued(2, "mari jaan kati")
  for at, name in ["liis", "peeter", "ott"] { generation.plan_handover(at, custodian(name)) }
  for job in ["liis@school", "peeter@school"] { generation.update_employers(custodian(job)) }
  expect advice(generation, "kati peeter@school liis@school ott")
    == "cancel 1, cancel 2, 0 to liis for holder_unavailable, 1 to ott for holder_unavailable"
}

test "a plan is in the way if it would make a quorum with the new piece and a lost one" {
  var generation = issued(3, "mari jaan kati anu ott")
  generation.record(4, :lost)
  generation.plan_handover(1, custodian("liis@school"))
  expect advice(generation, "jaan kati anu peeter@school")
    == "cancel 1, 0 to peeter for holder_unavailable"
}
