// The routes by which the editor describes the election.
import error
import json { Json }
import server/http { Request, Response, Staff }
import server/verbs { Verbs }
import ./state { Ballots, database, Id, Name, Precinct }

pub fn add_routes(edit router: http.Router<Text>) {
  router.write("PUT /precincts/:id", put_precinct)
}

data PrecinctForm is Json { name: Name, max_ballots: Ballots }

fn put_precinct(editor: Staff<Text>, request: Request, id: Str, form: PrecinctForm) -> Response {
  check_id(id)
  database.write(request, editor, (state, _) => {
    status: u16 = if state.precincts.has(id) { 200 } else { 201 }
    state.precincts.put(id, Precinct { name: form.name, max_ballots: form.max_ballots })
    http.json_of(status, form)
  })
}

fn check_id(id: Str) {
  if Id.of(id) is none {
    fail error.bad_request(
      "An id is 1 to 40 lower-case letters, digits or hyphens.",
      code: "bad_id",
    )
  }
}
