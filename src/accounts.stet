// The editor adds and dismisses reporters, and sets their passwords. Nobody can sign up by
// themselves.
import error
import json { Json }
import server/http { Anyone, NoLimit, Request, Response, SignedIn, Staff }
import server/members { Members }
import server/verbs { Verbs }
import ./state { database, editor_role }

pub fn add_routes(edit router: http.Router<Text>) {
  // A reporter who could add or take over an account could confirm their own figures with it.
  claim before http.Router.adds(_, route, _) {
    route.entry is :staff or route.text is "POST /login" | "POST /logout"
  }

  router.write("POST /logout", log_out)
  router.read("GET /reporters", list_reporters)
  router.write("DELETE /reporters/:id", dismiss_reporter)

  // Hashing a password needs a longer time limit.
  router.with(members.slow, group => {
    group.write("POST /login", log_in)
    group.write("POST /reporters", add_reporter)
    group.write("PUT /reporters/:id/password", set_password)
  })
}

// server/members limits guessing itself.
fn log_in(_: Anyone<NoLimit>, request: Request) -> Response {
  members.log_in_by_name(request, database)
}

fn log_out(caller: SignedIn<Text>, request: Request) -> Response {
  members.log_out(request, caller, database)
}

data NewReporter is Json { name: Text, password: Text }
data ReporterView is Json { id: Text, name: Text, dismissed: Bool = false }
data ReporterList is Json { reporters: List<ReporterView> }

fn add_reporter(editor: Staff<Text>, request: Request, form: NewReporter) -> Response {
  password = members.hash_password(form.password, database)
  database.write(request, editor, (_, tx) => {
    member = members.add_account(edit tx, form.name, password, database)
    http.json_of(201, ReporterView { id: member.id, name: member.name })
  })
}

fn list_reporters(_: Staff<Text>) -> ReporterList {
  reporters = database.members().list().items.filter(member => member.role < editor_role)
  ReporterList {
    reporters: reporters.map(it => ReporterView {
      id: it.id,
      name: it.name,
      dismissed: it.disabled,
    }),
  }
}

// The account is disabled and not removed, so that the desk can still see who reported a figure.
fn dismiss_reporter(editor: Staff<Text>, request: Request, id: Str) -> Response {
  database.write(request, editor, (state, tx) => {
    members.disable(edit tx, id, members.as_staff(editor), database)
    for precinct_id in state.claims.all().keys() {
      if state.claims.get(precinct_id) is some(current) and current.reporter == id {
        state.claims.remove(precinct_id)
      }
    }

    http.empty(204)
  })
}

data NewPassword is Json { password: Text }

// The account keeps its id, so its owner still can't confirm their own figures.
fn set_password(editor: Staff<Text>, request: Request, id: Str, form: NewPassword) -> Response {
  password = members.hash_password(form.password, database)
  database.write(request, editor, (_, tx) => {
    member = error.found(tx.members.get(id))
    if member.role >= editor_role { fail error.not_found() }
    if member.disabled {
      fail error.conflict("This reporter has been dismissed.", code: "dismissed")
    }

    members.set_password(edit tx, id, password, members.as_staff(editor), database)
    http.empty(204)
  })
}

pub fn name_of(people: Members, id: Str) -> Text {
  member = people.get(id) else panic("accounts are never removed")
  member.name
}
