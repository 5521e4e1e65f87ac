// Runs the built server through the largest night that its limits allow: 100 races of 30
// candidates, each in all of 1,000 precincts. It prints how long each part takes. Banking every
// figure takes about a minute, so that's left to slow/banked.sh.
import exec
import json { Json }
import settings
import tasks
import web

data Login is Json { name: Text, password: Text }
data Session is Json { token: Text }
data Precinct is Json { name: Text, max_ballots: Int, drop_ballots: Bool = false }

data Race is Json {
  name: Text,
  candidates: List<Text>,
  precincts: List<Text>,
  drop_ballots: Bool = false,
}

data Report is Json { counts: Map<Text, Map<Text, Int>>, uncounted: Int }
data Claim { reporter: Text }
data Job is Json { precinct: Text, kind: Text, claimed: Claim? }
data JobList is Json { total: Int, jobs: List<Job> }

const max_ballots = 10_000_000
const first_precinct = 0.zero_pad(40)
const last_precinct = 999.zero_pad(40)
const editor = Login { name: "eve", password: "a long password" }
const reporter = Login { name: "ann", password: "the longest password".pad_end(4_096, '!') }

// Each step goes on from the night that the one before it left.
fn main() {
  var server = start()
  eve = log_in(editor)
  enter_election(eve)
  send_longest_report(eve)
  report_every_precinct(eve)

  ann = hire_reporter(eve)
  confirm_first_precinct(ann)
  show_details(ann)
  timed("restart after a kill", () => {
    restart(edit server)
    check_desk(ann, unknown: 999 * max_ballots)
  })

  if Env.args().any(it => it == "--banked") {
    bank_every_figure(eve, ann)
    put_waits(eve)
    timed("restart with banks and waits", () => restart(edit server))
    show_banks_and_waits(eve)
    claim_free_job(eve, ann)
    take_over_every_figure(ann)
  }

  mend_every_name(eve)
  timed("lower every maximum", () => lower_every_maximum(eve))
  timed("leave a precinct out of every race", () => leave_out_last_precinct(eve))
  ensure(exec.stop(server, :term, 10s) is :exited(0), "how the server stopped")
}

fn enter_election(eve: web.Client) {
  timed("enter the election", () => {
    precinct = json.encode(Precinct { name: "p".repeat(200), max_ballots })
    for id in ids(1_000) { _ = send(eve, "PUT", "/precincts/{id}", precinct) }
    put_races(eve, candidates(200))
  })
}

// The report is withdrawn again afterward.
fn send_longest_report(eve: web.Client) {
  timed("send the longest report", () => {
    body = report(candidates(200), 1_000_000_000, max_ballots)
    _ = send(eve, "POST", "/precincts/{first_precinct}/reports", body)
  })

  timed("claim a job, with nearly all missing", () => { _ = send(eve, "POST", "/jobs/next") })
  for id in ids(100) {
    _ = send(eve, "DELETE", "/precincts/{first_precinct}/reports/{id}")
  }
}

fn report_every_precinct(eve: web.Client) {
  // Shorter names save sending 600 MB, and the figures that are stored are just as large.
  put_races(eve, candidates(2))
  timed("report every precinct", () => report_everywhere(eve, 400_000))
  timed("show the races", () => check_desk(eve, unknown: 1_000 * max_ballots))
  timed("list the jobs", () => check_job_everywhere(eve))
}

fn hire_reporter(eve: web.Client) -> web.Client {
  first_login = Login { ..reporter, password: "another long password" }
  id = json.parse(send(eve, "POST", "/reporters", json.encode(first_login))).at("id").text()
  timed("set the longest password", () => {
    body = json.object().put("password", reporter.password).finish()
    _ = send(eve, "PUT", "/reporters/{id}/password", body)
  })

  log_in(reporter)
}

fn confirm_first_precinct(ann: web.Client) {
  timed(
    "claim a job, with all to confirm",
    () => ensure(next_job(ann).kind == "confirm", "the job"),
  )
  timed("list the jobs during a report", () => list_jobs_during_report(ann))
}

// Only a long ranking lets another request in, so a scene can't test this.
fn list_jobs_during_report(ann: web.Client) {
  body = report(candidates(2), 400_000)
  replies = tasks.map_index(2, i => {
    if i == 0 { return send(ann, "GET", "/jobs") }
    _ = tasks.sleep(20ms)
    send(ann, "POST", "/precincts/{first_precinct}/reports", body)
  })

  list = json.decode<JobList>(replies[0])
  was_before = list.total == 1_000 and list.jobs[0].claimed is not none
  was_after = list.total == 999 and list.jobs[0].precinct != first_precinct
  ensure(was_before or was_after, "a finished job is listed as free")
}

fn show_details(api: web.Client) {
  timed("show one race", () => { _ = send(api, "GET", "/races/{0.zero_pad(40)}") })
  timed("show the precincts", () => {
    _ = send(api, "GET", "/precincts/{first_precinct}")
    _ = send(api, "GET", "/precincts")
  })
}

// Ann ends up holding every precinct, since its figures are partial.
fn bank_every_figure(eve: web.Client, ann: web.Client) {
  timed("bank every figure", () => {
    for id in ids(1_000) { _ = send(ann, "POST", "/precincts/{id}/claim") }
    report_everywhere(ann, 350_000, uncounted: 70_000)
    report_everywhere(eve, 350_000, uncounted: 70_000)
    report_everywhere(eve, 400_000, uncounted: 20_000)
  })
}

fn put_waits(eve: web.Client) {
  timed("put a wait on all but the last", () => {
    for id in ids(999) {
      _ = send(eve, "PUT", "/precincts/{id}/wait", `{"minutes":180}`)
    }
  })
}

fn show_banks_and_waits(eve: web.Client) {
  timed("show the banked races", () => check_desk(eve, unknown: 1_000 * 70_000))
  timed("show a banked precinct", () => { _ = send(eve, "GET", "/precincts/{first_precinct}") })
  timed("list the waiting jobs", () => check_job_everywhere(eve))
}

// Eve takes the last precinct from Ann, and then gives it back.
fn claim_free_job(eve: web.Client, ann: web.Client) {
  path: Url = "/precincts/{last_precinct}/claim"
  _ = send(eve, "DELETE", path)
  timed("claim the job with no wait", () => {
    ensure(next_job(eve).precinct == last_precinct, "the free job")
  })

  _ = send(eve, "DELETE", path)
  _ = send(ann, "POST", path)
}

// A figure with a bank is about twice as large, and three times if it was taken over as well.
fn take_over_every_figure(ann: web.Client) {
  // Only a figure with nothing uncounted is compared with its bank.
  timed("take over every last batch", () => report_everywhere(ann, 400_000))
  timed("list the jobs, with every batch to compare", () => {
    ensure(all_jobs(ann).count("needed_to_call") == 100 * 1_000, "the last batches")
  })
}

// All but the leader are level, so they can change places, which checks every figure and bank.
fn mend_every_name(eve: web.Client) {
  jobs = all_jobs(eve)
  names = candidates(200)
  timed("mend every name", () => put_races(eve, names))
  timed("move all names but the leader's", () => put_races(eve, names[..1] + names[1..].reversed()))

  race = json.parse(send(eve, "GET", "/races/{99.zero_pad(40)}"))
  ensure(race.at("leader").text() == names[0], "the mended name")
  ensure(race.at("lead").int() == 1_000 * 100_000, "the lead after a mend")
  ensure(all_jobs(eve) == jobs, "the jobs after a mend")
}

// Here and below, each change is sent twice, and taken only when it insists.
fn lower_every_maximum(eve: web.Client) {
  for id in ids(1_000) {
    for drop_ballots in [false, true] {
      body = json.encode(Precinct { name: "p", max_ballots: max_ballots - 1, drop_ballots })
      ensure(is_taken(eve, "PUT", "/precincts/{id}", body) == drop_ballots, "a lower maximum")
    }
  }
}

fn leave_out_last_precinct(eve: web.Client) {
  for id in ids(100) {
    _ = send(eve, "DELETE", "/precincts/{last_precinct}/reports/{id}")
    for drop_ballots in [false, true] {
      race = Race { name: "r", candidates: candidates(200), precincts: ids(999), drop_ballots }
      ensure(is_taken(eve, "PUT", "/races/{id}", json.encode(race)) == drop_ballots, "a drop")
    }
  }
}

// The rest is what the steps share.

fn ids(count: Size) -> List<Text> { List.filled_by(count, i => i.zero_pad(40)) }

fn candidates(name_size: Size) -> List<Text> { List.filled_by(30, i => i.zero_pad(name_size)) }

fn put_races(api: web.Client, names: List<Text>) {
  race = json.encode(Race { name: "r".repeat(200), candidates: names, precincts: ids(1_000) })
  for id in ids(100) { _ = send(api, "PUT", "/races/{id}", race) }
}

// The first candidate gets `first_votes` in every race, and each of the others gets 300,000.
fn report(names: List<Text>, first_votes: Int, uncounted: Int = 0) -> Text {
  votes = Map.of(names, name => (name, if name == names[0] { first_votes } else { 300_000 }))
  json.encode(Report { counts: Map.of(ids(100), id => (id, votes)), uncounted })
}

fn report_everywhere(api: web.Client, first_votes: Int, uncounted: Int = 0) {
  body = report(candidates(2), first_votes, uncounted)
  for id in ids(1_000) { _ = send(api, "POST", "/precincts/{id}/reports", body) }
}

fn check_desk(api: web.Client, unknown: Int) {
  desk = json.parse(send(api, "GET", "/races"))
  ensure(desk.at("races").item(99).at("lead").int() == 1_000 * 100_000, "the lead")
  ensure(desk.at("races").item(99).at("unknown_ballots").int() == unknown, "the unknown")
}

fn all_jobs(api: web.Client) -> Text { send(api, "GET", "/jobs?limit=1000") }

fn check_job_everywhere(api: web.Client) {
  ensure(json.decode<JobList>(all_jobs(api)).total == 1_000, "the number of jobs")
}

fn next_job(api: web.Client) -> Job { json.decode<Job>(send(api, "POST", "/jobs/next")) }

fn log_in(login: Login) -> web.Client {
  url = settings.url("URL") else panic("URL isn't set")
  var api = web.Client { site: web.site(url) }
  session = json.decode<Session>(send(api, "POST", "/login", json.encode(login)))
  api.auth = web.bearer_from_secret(copy session.token, url)
  api
}

// Returns the reply's body, and fails unless it's a 2xx.
fn send(api: web.Client, method: Str, path: Url, body: Str = "") -> Text {
  request = web.Request {
    method,
    body: if body.is_empty() { :empty } else { :bytes("application/json", copy body.bytes) },
  }

  api.request(path, request).body.into_text() else panic("a reply isn't UTF-8")
}

fn is_taken(api: web.Client, method: Str, path: Url, body: Str) -> Bool {
  _ = send(api, method, path, body) catch _ { return false }
  true
}

// Starts the server, and waits until it says that it's ready.
fn start() -> exec.Child {
  program = settings.program("PROGRAM") else panic("PROGRAM isn't set")
  options = exec.Start {
    output: :pipe,
    env: [
      exec.Variable { name: "EDITOR_NAME", value: editor.name },
      exec.Variable { name: "EDITOR_PASSWORD", value: editor.password },
    ],
    overrides: exec.any_environment(),
  }

  :started(server) = exec.start(program, options) else panic("the server didn't start")
  if Exec.stream(server, :output)?.next() is none { panic("the server didn't start") }
  server
}

fn restart(edit server: exec.Child) {
  _ = exec.stop(server, :kill, 0s)
  server = start()
}

fn timed<E>(what: Str, work: fn() fails E) {
  started = Clock.monotonic()
  work()
  Console.print("{what}: {Clock.monotonic() - started}")
}

fn ensure(holds: Bool, what: Str) {
  if not holds { panic("wrong: {what}") }
}
