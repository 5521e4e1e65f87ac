// Reads replies and the desk into short texts that a scene can compare.
import json
import server/scenarios { Reply, TestClient }
import ../model { Place, ShownJob }

// Returns a refusal's status and code, such as "409 claimed".
pub fn outcome(reply: Reply) -> Text { "{reply.status()} {reply.text_at("error")}" }

// Returns a race between two candidates in a line, as the desk would read it out.
pub fn board(client: TestClient, race_id: Str = "mayor") -> Text {
  race = client.get("/races/{race_id}")
  (first, second) = (race.int_at("candidates.0.votes"), race.int_at("candidates.1.votes"))
  mark = if race.json_at("unbeatable") == "true" { ", unbeatable" } else { "" }
  "{first}-{second}, {race.int_at("unknown_ballots")} unknown{mark}"
}

pub fn confirmed_votes(client: TestClient) -> Text {
  race = client.get("/races/mayor")
  "{race.int_at("candidates.0.confirmed_votes")}-{race.int_at("candidates.1.confirmed_votes")}"
}

pub fn last_confirmed(client: TestClient, id: Str) -> Text {
  precinct = client.get("/precincts/{id}")
  if precinct.contains("last_confirmed") {
    precinct.json_at("races.mayor.last_confirmed")
  } else {
    "none"
  }
}

// Returns all that the desk can see of the race for mayor.
pub fn whole_desk(client: TestClient) -> Text {
  paths = ["/races", "/races/mayor", "/precincts/north", "/precincts/west", "/jobs"]
  paths.map(path => client.get(path).body).join("\n")
}

// Returns each job's precinct, kind and score.
pub fn queue(client: TestClient) -> List<Text> {
  reply = client.get("/jobs")
  List.filled_by(reply.int_at("jobs.size"), i => {
    at = "jobs.{i}"
    "{reply.text_at("{at}.precinct")} {reply.text_at("{at}.kind")} {reply.int_at("{at}.score")}"
  })
}

pub fn job_in(client: TestClient, place: Place) -> Text {
  jobs = fetch<ShownJobs>(client, "/jobs").jobs
  job = jobs.first_where(it => it.precinct == place) else return "none"
  "{job.kind} for {job.needs[0].reason}, {job.score}"
}

pub data ShownJobs is json.Json { total: Int, jobs: List<ShownJob> }

pub fn fetch<T: json.Json + Owned>(client: TestClient, path: Str) -> T {
  json.decode<T>(client.get(path).body)
}
