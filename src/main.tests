// These tests run the real server on a simulated network, disk and clock.
import json
import server/scenarios { Reply, TestClient, anonymous, as_user, kill, start }

const editor_settings: List<Text> = ["EDITOR_NAME=eve", "EDITOR_PASSWORD=eve password"]

fn with_server(scene: fn()) { scenarios.run(main, settings: editor_settings, scene) }

fn log_in(name: Str) -> TestClient {
  as_user(name)
    .with_login(anonymous().post("/login", "name={name}&password={name}+password", :form))
}

fn put_precinct(editor: TestClient, id: Str, max_ballots: Int) -> Reply {
  editor.put(
    "/precincts/{id}",
    json.object().put("name", id).put("max_ballots", max_ballots).finish(),
  )
}

test "the editor enters a precinct, and it survives a crash" with scenarios {
  with_server(() => {
    eve = log_in("eve")
    expect put_precinct(anonymous(), "north", 100).status() == 401
    expect put_precinct(eve, "north", 100).status() == 201

    kill()
    start([])
    expect put_precinct(eve, "north", 120).status() == 200
  })
}

test "a precinct needs a plain id and a maximum in range" with scenarios {
  with_server(() => {
    eve = log_in("eve")
    expect put_precinct(eve, "North", 100).text_at("error") == "bad_id"
    for bad in [-1, 0, 10_000_001] { expect put_precinct(eve, "north", bad).status() == 400 }
    expect put_precinct(eve, "north", 10_000_000).status() == 201
  })
}
