// A precinct that has nothing more to post can be given a wait, so that nobody is sent straight
// back.
import error
import json { Json }
import server/http { Request, Response, SignedIn }
import server/saved_state { Tx }
import server/verbs { Verbs }
import ./claims
import ./state { database, editor_role, State }

pub fn add_routes(edit router: http.Router<Text>) {
  router.write("PUT /precincts/:id/wait", put_wait)
}

type Minutes = Int where 0 <= it <= 180
data WaitForm is Json { minutes: Minutes }

fn put_wait(caller: SignedIn<Text>, request: Request, id: Str, form: WaitForm) -> Response {
  database.write(request, caller, (state, tx) => {
    set_wait(edit state, tx, id, form.minutes)
    http.empty(204)
  })
}

fn set_wait(edit state: State, tx: Tx, precinct_id: Str, minutes: Minutes) {
  if not state.precincts.has(precinct_id) { fail error.not_found() }
  if claims.is_claimant(state, tx, precinct_id) {
    state.claims.remove(precinct_id)
  } else if tx.role < editor_role {
    fail claims.not_claimed()
  }

  if minutes == 0 {
    state.waits.remove(precinct_id)
  } else {
    state.waits.put(precinct_id, tx.now + 1m * minutes)
  }
}
