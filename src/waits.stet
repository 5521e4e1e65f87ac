// A precinct that has nothing more to post can be given a wait, so that nobody is sent straight
// back.
import error
import json { Json }
import server/http { Request, Response, SignedIn }
import server/saved_state { Tx }
import server/verbs { Verbs }
import ./claims
import ./state { database, editor_role, State }

pub fn add_routes(edit router: http.Router<Text>) {
  router.write("PUT /precincts/:id/wait", put_wait)
}

type Minutes = Int where 0 <= it <= 180
data WaitForm is Json { minutes: Minutes }

fn put_wait(caller: SignedIn<Text>, request: Request, id: Str, form: WaitForm) -> Response {
  database.write(request, caller, (state, tx) => {
    set_wait(edit state, tx, id, form.minutes)
    http.empty(204)
  })
}

fn set_wait(edit state: State, tx: Tx, precinct_id: Str, minutes: Minutes) {
  claim succeeds
    == ((old state).precincts.row(precinct_id) is not none
      and (tx.role >= editor_role or (old state).claims.row(precinct_id)?.reporter == tx.user_id))

  claim state.waits.differs_only_at(old state.waits, precinct_id)
  claim if succeeds {
    end = state.waits.row(precinct_id)
    if minutes == 0 { end is none } else { end == tx.now + 60s * minutes }
  }

  // It ends its sender's own claim there, and changes no other.
  claim every id: Text {
    (was, now) = ((old state).claims.row(id), state.claims.row(id))
    if succeeds and id == precinct_id and was?.reporter == tx.user_id {
      now is none
    } else {
      now == was
    }
  }

  // The harm would be a wait that changes what the totals, marks and jobs are worked out from.
  claim identical(state, State { ..old state, claims: state.claims, waits: state.waits })

  if not state.precincts.has(precinct_id) { fail error.not_found() }
  if claims.is_claimant(state, tx, precinct_id) {
    state.claims.remove(precinct_id)
  } else if tx.role < editor_role {
    fail claims.not_claimed()
  }

  if minutes == 0 {
    state.waits.remove(precinct_id)
  } else {
    state.waits.put(precinct_id, tx.now + 1m * minutes)
  }
}
