// The replies for whatever a piece or a generation refuses. Each is a 409.
import error
import json { Json }
import server/http { Response }
import ./generation { WouldActAlone }
import ./piece { Contradiction, FormerEmployer }
import ./state { State }
import ./views { PartyView }

pub fn contradiction(reason: Contradiction) -> error.Error {
  match reason {
    :piece_destroyed => error.conflict("That piece was destroyed.", code: "piece_destroyed")
    :piece_lost => error.conflict("That piece is lost.", code: "piece_lost")
    :already_sealed => error.conflict("That piece is already sealed.", code: "already_sealed")
    :already_holder => error.conflict("They already hold that piece.", code: "already_holder")
    :holder_needed =>
      error.conflict("That piece has changed hands, so say who opened it.", code: "holder_needed")
    :not_holder => error.conflict("That person isn't the piece's holder.", code: "not_holder")
    :not_sealed => error.conflict(
      "A broken seal is reported for a piece that's open on record. First record `sealed`, or send true if it had no envelope.",
      code: "not_sealed",
    )
  }
}

pub fn no_quorum() -> error.Error {
  error.conflict("Those pieces aren't a quorum.", code: "no_quorum")
}

// This has the form of any other error, and also names the party that it's about. An `error.Error`
// has no room for that, so these two are responses for the route to return.
data Refusal is Json { error: Text, message: Text, party: PartyView }

pub fn would_act_alone(state: State, reason: WouldActAlone) -> Response {
  party = views.of_party(state, reason.party)
  message = "{party.name} would have enough pieces to act alone."
  http.json(409, json.encode(Refusal { error: "would_act_alone", message, party }))
}

pub fn former_employer(state: State, reason: FormerEmployer) -> Response {
  party = views.of_party(state, :organization(reason.employer))
  message =
    "{views.of_person(state, reason.holder).name} has left {party.name}, which could have opened "
      + "their piece. First record `seen` for it if the opening came before they left, or else `inspected`."
  http.json(409, json.encode(Refusal { error: "former_employer", message, party }))
}
