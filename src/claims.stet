// A reporter claims a precinct, so that nobody else is sent there.
import error
import json { Json }
import server/http { Request, Response, SignedIn }
import server/members { Members }
import server/saved_state { Tx }
import server/verbs { Verbs }
import ./accounts
import ./state { Claim, database, editor_role, State }

const claim_lifetime = 30m

pub fn add_routes(edit router: http.Router<Text>) {
  router.write("POST /precincts/:id/claim", claim_precinct)
  router.write("DELETE /precincts/:id/claim", release_precinct)
}

pub data ClaimView is Json { reporter: Text, expires: Moment }

pub fn view(current: Claim, people: Members) -> ClaimView {
  ClaimView { reporter: accounts.name_of(people, current.reporter), expires: current.expires }
}

// Gives the precinct to the caller, or gives them more time if they already have it.
pub fn grant(edit state: State, tx: Tx, precinct_id: Str) -> Claim {
  if state.live_claim(precinct_id, tx.now) is some(current) and current.reporter != tx.user_id {
    fail error.conflict("Someone else has claimed this precinct.", code: "claimed")
  }

  granted = Claim { reporter: tx.user_id, expires: tx.now + claim_lifetime }
  state.claims.put(precinct_id, granted)
  granted
}

// An expired claim still counts here, since late news is welcome if nobody else has been sent.
pub fn is_claimant(state: State, tx: Tx, precinct_id: Str) -> Bool {
  state.claims.get(precinct_id) is some(current) and current.reporter == tx.user_id
}

pub fn not_claimed() -> error.Error {
  error.conflict("Claim the precinct first.", code: "not_claimed")
}

fn claim_precinct(caller: SignedIn<Text>, request: Request, id: Str) -> Response {
  database.write(request, caller, (state, tx) => {
    if not state.precincts.has(id) { fail error.not_found() }
    granted = grant(edit state, tx, id)
    http.json_of(200, view(granted, tx.members))
  })
}

fn release_precinct(caller: SignedIn<Text>, request: Request, id: Str) -> Response {
  database.write(request, caller, (state, tx) => {
    current = error.found(state.live_claim(id, tx.now))
    if current.reporter != tx.user_id and tx.role < editor_role {
      fail error.forbidden("Someone else has claimed this precinct.", code: "claimed")
    }

    state.claims.remove(id)
    http.empty(204)
  })
}
