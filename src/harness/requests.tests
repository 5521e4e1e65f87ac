// One helper for each request that the scenes send.
import json
import server/scenarios { anonymous, as_user, Reply, TestClient }

pub fn try_password(name: Str, password: Str) -> Reply {
  anonymous().post("/login", json.object().put("name", name).put("password", password).finish())
}

pub fn log_in(name: Str) -> TestClient {
  as_user(name)
    .with_login(anonymous().post("/login", "name={name}&password={name}+password", :form))
}

pub fn account_id(name: Str) -> Text { try_password(name, "{name} password").text_at("id") }

pub fn add_reporter(editor: TestClient, name: Str) -> Reply {
  editor.post(
    "/reporters",
    json.object().put("name", name).put("password", "{name} password").finish(),
  )
}

pub fn hire(editor: TestClient, name: Str) -> TestClient {
  expect add_reporter(editor, name).status() == 201
  log_in(name)
}

pub fn dismiss(editor: TestClient, id: Str) -> Reply { editor.delete("/reporters/{id}") }

pub const new_password = "a new password"

pub fn set_password(client: TestClient, id: Str, password: Str = new_password) -> Reply {
  client.put("/reporters/{id}/password", json.object().put("password", password).finish())
}

pub fn put_precinct(
  editor: TestClient,
  id: Str,
  max_ballots: Int,
  drop_ballots: Bool? = none,
) -> Reply {
  var precinct = json.object().put("name", id).put("max_ballots", max_ballots)
  if drop_ballots is some(it) { precinct = precinct.put("drop_ballots", it) }
  editor.put("/precincts/{id}", precinct.finish())
}

// Enters a race between Ada and Ben, unless it's given other candidates.
pub fn put_race(
  editor: TestClient,
  id: Str,
  precincts: List<Text>,
  candidates: List<Text> = ["Ada", "Ben"],
  drop_ballots: Bool? = none,
) -> Reply {
  var race = json.object().put("name", id).put("candidates", candidates).put("precincts", precincts)
  if drop_ballots is some(it) { race = race.put("drop_ballots", it) }
  editor.put("/races/{id}", race.finish())
}

pub fn name_candidates(client: TestClient, names: List<Text>) -> Reply {
  put_race(client, "mayor", ["north", "west"], names)
}

pub fn claim_precinct(client: TestClient, id: Str) -> Reply {
  client.post("/precincts/{id}/claim", "")
}

pub fn release(client: TestClient, id: Str) -> Reply { client.delete("/precincts/{id}/claim") }

pub fn next_job(client: TestClient) -> Reply { client.post("/jobs/next", "") }

pub fn put_wait(client: TestClient, id: Str, minutes: Int) -> Reply {
  client.put("/precincts/{id}/wait", json.object().put("minutes", minutes).finish())
}

// A race, and how a report spells its candidates.
pub data Ballot { race: Text, names: List<Text> = ["Ada", "Ben"] }

pub const mayor = Ballot { race: "mayor" }
pub const judge = Ballot { race: "judge" }
pub const levy = Ballot { race: "levy", names: ["Yes", "No"] }

pub fn mayor_as(names: List<Text>) -> Ballot { Ballot { ..mayor, names } }

// Sends counts by race and then by candidate. The body has an `uncounted` only if it's given.
pub fn send_report(
  client: TestClient,
  id: Str,
  counts: Map<Text, Map<Text, Int>>,
  uncounted: Int?,
) -> Reply {
  var body = json.object().put("counts", counts)
  if uncounted is some(it) { body = body.put("uncounted", it) }
  client.post("/precincts/{id}/reports", body.finish())
}

// Reports one race, with its votes in the ballot's order.
pub fn send_counts(
  client: TestClient,
  id: Str,
  votes: [Int],
  uncounted: Int? = none,
  ballot: Ballot = mayor,
) -> Reply {
  by_name = Map.of_pairs(List.filled_by(votes.size, i => (copy ballot.names[i], votes[i])))
  send_report(client, id, Map.of_pairs([(copy ballot.race, by_name)]), uncounted)
}

// Claims a precinct, reports its counts for mayor, and returns their status.
pub fn report(client: TestClient, id: Str, ada: Int, ben: Int) -> Text {
  expect claim_precinct(client, id).status() == 200
  send_counts(client, id, [ada, ben]).text_at("statuses.mayor")
}

pub fn withdraw(editor: TestClient, id: Str, race: Str = "mayor") -> Reply {
  editor.delete("/precincts/{id}/reports/{race}")
}
