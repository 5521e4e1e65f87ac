// Sends election night reporters after the precinct counts that matter most. NOTES.md lists what
// must always hold.

import cores
import settings
import system
import server/auth
import server/config
import server/http
import server/members
import server/saved_state { Database }
import ./accounts
import ./claims
import ./desk
import ./jobs
import ./refusals
import ./reports
import ./setup
import ./state { database, editor_role }
import ./waits

// A request reads the data once. A reply that mixed two reads could show what was never so.
claim before Database.state(_) inside http.run_route {
  not Database.state called and not Database.read called
}

claim before Database.read(_, _, _) inside http.run_route {
  not Database.state called and not Database.read called
}

fn add_routes(edit router: http.Router<Text>) {
  // Strangers can only log in, and ask whether the server is up.
  claim before http.Router.adds(_, route, _) {
    route.entry is :credential | :staff or route.text is "POST /login" | "GET /healthz"
  }

  accounts.add_routes(edit router)
  claims.add_routes(edit router)
  waits.add_routes(edit router)

  // These add up every race, which at the largest size comes near the usual limit of 250 ms.
  router.with(http.Options { cpu: 2s }, group => {
    desk.add_routes(edit group)
    jobs.add_routes(edit group)
  })

  // A race lists all of its precincts, and a report may name every candidate in every race.
  router.with(http.Options { max_body: 2 << 20 }, group => {
    setup.add_routes(edit group)
    reports.add_routes(edit group)
  })

  router.health("/healthz", () => true)
}

fn sign_in(request: http.SignInRequest) -> auth.SignIn<Text> {
  members.identify_caller(request, database.members())
}

fn main() {
  system.private_file_modes()  // so that this machine's other users can't read what it saves
  host = settings.host("HOST") else "127.0.0.1"
  port = settings.port("PORT") else 8080
  http_config = http.Config { max_body: 65_536, staff_role: editor_role, logged_params: ["id"] }

  // Check the settings first, since opening the data may upgrade it, and that can't be undone.
  http_config.validate(host)
  with saved_state.Store = database.open() {
    members.add_admin_from_env("EDITOR_NAME", "EDITOR_PASSWORD", database, role: editor_role)
    cores.each(config.core_count(port), _ => {
      http.serve(
        host,
        port,
        http_config,
        sign_in,
        refusals.respond,
        add_routes,
        store: database.upkeep(),
      )
    })
  }
}
