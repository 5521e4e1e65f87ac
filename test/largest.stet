// Runs the built server through the largest night that its limits allow: 100 races of 30
// candidates, each in all of 1,000 precincts. It prints how long each part takes. Banking every
// figure takes about a minute, so that's left to slow/banked.sh.
import exec
import json { Json }
import settings
import tasks
import web

data Login is Json { name: Text, password: Text }
data Session is Json { token: Text }
data Precinct is Json { name: Text, max_ballots: Int, drop_ballots: Bool = false }

data Race is Json {
  name: Text,
  candidates: List<Text>,
  precincts: List<Text>,
  drop_ballots: Bool = false,
}

data Report is Json { counts: Map<Text, Map<Text, Int>>, uncounted: Int }
data Claim { reporter: Text }
data Job { precinct: Text, claimed: Claim? }
data JobList is Json { total: Int, jobs: List<Job> }

const max_ballots = 10_000_000
const editor = Login { name: "eve", password: "a long password" }

// Starts the server, and waits until it says that it's ready.
fn start() -> exec.Child {
  program = settings.program("PROGRAM") else panic("PROGRAM isn't set")
  options = exec.Start {
    output: :pipe,
    env: [
      exec.Variable { name: "EDITOR_NAME", value: editor.name },
      exec.Variable { name: "EDITOR_PASSWORD", value: editor.password },
    ],
    overrides: exec.any_environment(),
  }

  :started(server) = exec.start(program, options) else panic("the server didn't start")
  if Exec.stream(server, :output)?.next() is none { panic("the server didn't start") }
  server
}

// This fails unless the reply is a 2xx.
fn send(api: web.Client, method: Str, path: Url, body: Str = "") -> json.Doc {
  request = web.Request {
    method,
    body: if body.is_empty() { :empty } else { :bytes("application/json", copy body.bytes) },
  }

  json.parse(api.request(path, request).body)
}

// The same for a PUT whose reply has no body.
fn put(api: web.Client, path: Url, body: Str) {
  _ = api.request(path, web.Request {
    method: "PUT",
    body: :bytes("application/json", copy body.bytes),
  })
}

fn log_in(edit api: web.Client, url: Url, login: Login) {
  session = api.post_json<Session>("/login", json.encode(login))
  api.auth = web.bearer_from_secret(copy session.token, url)
}

fn timed<E>(what: Str, work: fn() fails E) {
  started = Clock.monotonic()
  work()
  Console.print("{what}: {Clock.monotonic() - started}")
}

fn ensure(holds: Bool, what: Str) {
  if not holds { panic("wrong: {what}") }
}

fn ids(count: Size) -> List<Text> { List.filled_by(count, i => i.zero_pad(40)) }

fn candidates(name_size: Size) -> List<Text> { List.filled_by(30, i => i.zero_pad(name_size)) }

fn put_races(api: web.Client, names: List<Text>) {
  race = json.encode(Race { name: "r".repeat(200), candidates: names, precincts: ids(1_000) })
  for id in ids(100) { _ = send(api, "PUT", "/races/{id}", race) }
}

// The first candidate gets `first_votes` in every race, and each of the others gets 300,000.
fn report(names: List<Text>, first_votes: Int, uncounted: Int = 0) -> Text {
  votes = Map.of(names, name => (name, if name == names[0] { first_votes } else { 300_000 }))
  json.encode(Report { counts: Map.of(ids(100), id => (id, votes)), uncounted })
}

fn report_everywhere(api: web.Client, first_votes: Int, uncounted: Int = 0) {
  body = report(candidates(2), first_votes, uncounted)
  for id in ids(1_000) { _ = send(api, "POST", "/precincts/{id}/reports", body) }
}

fn check_desk(api: web.Client, unknown: Int) {
  desk = send(api, "GET", "/races")
  ensure(desk.at("races").item(99).at("lead").int() == 1_000 * 100_000, "the lead")
  ensure(desk.at("races").item(99).at("unknown_ballots").int() == unknown, "the unknown")
}

// Only a long ranking lets another request in, so a scene can't test this.
fn list_jobs_during_report(api: web.Client, claimed_id: Str) {
  body = report(candidates(2), 400_000)
  replies = tasks.map_index(2, i => {
    if i == 0 { return send(api, "GET", "/jobs") }
    _ = tasks.sleep(20ms)
    send(api, "POST", "/precincts/{claimed_id}/reports", body)
  })

  list = replies[0].root().decode<JobList>()
  was_before = list.total == 1_000 and list.jobs[0].claimed is not none
  was_after = list.total == 999 and list.jobs[0].precinct != claimed_id
  ensure(was_before or was_after, "a finished job is listed as free")
}

// A figure with a bank is about twice as large, and three times if it was taken over as well. `api`
// starts and ends as Ann's.
fn bank_everything(edit api: web.Client, url: Url, ann: Login, edit server: exec.Child) {
  (first, last) = (0.zero_pad(40), 999.zero_pad(40))
  timed("bank every figure", () => {
    for id in ids(1_000) { _ = send(api, "POST", "/precincts/{id}/claim") }
    report_everywhere(api, 350_000, uncounted: 70_000)
    log_in(edit api, url, editor)
    report_everywhere(api, 350_000, uncounted: 70_000)
    report_everywhere(api, 400_000, uncounted: 20_000)
  })

  timed("put a wait on all but the last", () => {
    for id in ids(999) { put(api, "/precincts/{id}/wait", `{"minutes":180}`) }
  })

  timed("restart with banks and waits", () => {
    _ = exec.stop(server, :kill, 0s)
    server = start()
  })

  timed("show the banked races", () => check_desk(api, unknown: 1_000 * 70_000))
  timed("show a banked precinct", () => { _ = send(api, "GET", "/precincts/{first}") })
  timed("list the waiting jobs", () => {
    ensure(send(api, "GET", "/jobs?limit=1000").at("total").int() == 1_000, "the waiting jobs")
  })

  // Ann still holds each precinct, since its figures are partial.
  _ = api.request("/precincts/{last}/claim", web.Request { method: "DELETE" })
  timed("claim the job with no wait", () => {
    ensure(send(api, "POST", "/jobs/next").at("precinct").text() == last, "the free job")
  })

  _ = api.request("/precincts/{last}/claim", web.Request { method: "DELETE" })
  log_in(edit api, url, ann)
  _ = send(api, "POST", "/precincts/{last}/claim")

  // Only a figure with nothing uncounted is compared with its bank.
  timed("take over every last batch", () => report_everywhere(api, 400_000))
  timed("list the jobs, with every batch to compare", () => {
    jobs = send(api, "GET", "/jobs?limit=1000").root().json()
    ensure(jobs.count("needed_to_call") == 100 * 1_000, "the last batches")
  })
}

// All but the leader are level, so they can change places, which checks every figure and bank.
fn mend_every_name(api: web.Client) {
  jobs = send(api, "GET", "/jobs?limit=1000").root().json()
  names = candidates(200)
  timed("mend every name", () => put_races(api, names))
  timed("move all names but the leader's", () => put_races(api, names[..1] + names[1..].reversed()))

  race = send(api, "GET", "/races/{99.zero_pad(40)}")
  ensure(race.at("leader").text() == names[0], "the mended name")
  ensure(race.at("lead").int() == 1_000 * 100_000, "the lead after a mend")
  ensure(send(api, "GET", "/jobs?limit=1000").root().json() == jobs, "the jobs after a mend")
}

fn is_refused(api: web.Client, method: Str, path: Url, body: Str) -> Bool {
  _ = send(api, method, path, body) catch _ { return true }
  false
}

// Each change is sent twice, and taken only when it insists.
fn drop_ballots_everywhere(api: web.Client) {
  last = 999.zero_pad(40)
  timed(
    "lower every maximum",
    () => for id in ids(1_000) {
      for drop_ballots in [false, true] {
        body = json.encode(Precinct { name: "p", max_ballots: max_ballots - 1, drop_ballots })
        ensure(is_refused(api, "PUT", "/precincts/{id}", body) != drop_ballots, "a lower maximum")
      }
    },
  )

  timed(
    "leave a precinct out of every race",
    () => for id in ids(100) {
      _ = api.request("/precincts/{last}/reports/{id}", web.Request { method: "DELETE" })
      for drop_ballots in [false, true] {
        race = Race { name: "r", candidates: candidates(200), precincts: ids(999), drop_ballots }
        ensure(is_refused(api, "PUT", "/races/{id}", json.encode(race)) != drop_ballots, "a drop")
      }
    },
  )
}

fn main() {
  url = settings.url("URL") else panic("URL isn't set")
  var api = web.Client { site: web.site(url) }, server = start()
  log_in(edit api, url, editor)
  first = 0.zero_pad(40)

  timed("enter the election", () => {
    precinct = json.encode(Precinct { name: "p".repeat(200), max_ballots })
    for id in ids(1_000) { _ = send(api, "PUT", "/precincts/{id}", precinct) }
    put_races(api, candidates(200))
  })

  timed("send the longest report", () => {
    _ = send(
      api,
      "POST",
      "/precincts/{first}/reports",
      report(candidates(200), 1_000_000_000, max_ballots),
    )
  })

  timed("claim a job, with nearly all missing", () => { _ = send(api, "POST", "/jobs/next") })

  // Shorter names save sending 600 MB, and the figures that are stored are just as large.
  for id in ids(100) {
    _ = api.request("/precincts/{first}/reports/{id}", web.Request { method: "DELETE" })
  }

  put_races(api, candidates(2))
  timed("report every precinct", () => report_everywhere(api, 400_000))

  timed("show the races", () => check_desk(api, unknown: 1_000 * max_ballots))
  timed("list the jobs", () => {
    ensure(send(api, "GET", "/jobs?limit=1000").at("total").int() == 1_000, "the jobs")
  })

  var ann = Login { name: "ann", password: "another long password" }
  hired = send(api, "POST", "/reporters", json.encode(ann))
  ann.password = "the longest password".pad_end(4_096, '!')
  timed("set the longest password", () => {
    body = json.object().put("password", ann.password).finish()
    put(api, "/reporters/{hired.at("id").text()}/password", body)
  })

  log_in(edit api, url, ann)
  timed("claim a job, with all to confirm", () => {
    ensure(send(api, "POST", "/jobs/next").at("kind").text() == "confirm", "the job")
  })

  timed("list the jobs during a report", () => list_jobs_during_report(api, first))

  timed("show one race", () => { _ = send(api, "GET", "/races/{first}") })
  timed("show the precincts", () => {
    _ = send(api, "GET", "/precincts/{first}")
    _ = send(api, "GET", "/precincts")
  })

  timed("restart after a kill", () => {
    _ = exec.stop(server, :kill, 0s)
    server = start()
    check_desk(api, unknown: 999 * max_ballots)
  })

  if Env.args().any(it => it == "--banked") { bank_everything(edit api, url, ann, edit server) }

  log_in(edit api, url, editor)
  mend_every_name(api)
  drop_ballots_everywhere(api)
  ensure(exec.stop(server, :term, 10s) is :exited(0), "how the server stopped")
}
