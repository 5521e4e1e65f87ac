// These two tests find every route by themselves. The tests of each subject are in scenes/.
import server/access_test { Customer }
import server/request_search
import server/scenarios
import ./harness/nights { with_server }
import ./harness/requests {
  add_reporter, claim_precinct, dismiss, hire, log_in, put_precinct, put_race, put_wait,
  send_report, set_password, withdraw,
}

// Both tests start from the requests that this sends.
fn set_up_newsroom(name: Str) -> Customer {
  editor = log_in("eve")
  reporter = hire(editor, name)
  spare_id = add_reporter(editor, "{name}-spare").text_at("id")
  _ = set_password(editor, spare_id, "{name}-spare password")
  spare = log_in("{name}-spare")
  _ = dismiss(editor, spare_id)
  (north, south) = ("{name}-north", "{name}-south")
  for id in [north, south, "{name}-unused"] {
    _ = put_precinct(editor, id, 100, drop_ballots: true)
  }

  _ = put_race(editor, "{name}-mayor", [north, south], drop_ballots: true)
  _ = put_race(editor, "{name}-judge", [south], drop_ballots: false)
  _ = put_wait(editor, north, 20)
  for id in [north, south] { _ = claim_precinct(reporter, id) }
  votes = Map<Text, Int>.of_pairs([("Ada", 60), ("Ben", 30)])
  both_races = Map.of(["mayor", "judge"], race => ("{name}-{race}", votes))
  for client in [reporter, editor] { _ = send_report(client, south, both_races, uncounted: 5) }

  _ = withdraw(editor, south, "{name}-judge")
  Customer {
    people: [editor, reporter],
    refused: [
      (reporter, "PUT DELETE /precincts/:id"),
      (reporter, "PUT DELETE /races/*"),
      (reporter, "DELETE /precincts/:id/reports/:race"),
      (reporter, "GET POST DELETE /reporters/*"),
      (spare, "/* except /login /healthz"),
    ],
  }
}

test "strangers see nothing, and reporters can't use the editor's routes" with scenarios {
  set_time_limit(5m)
  access_test.run(with_server, set_up_newsroom, [:shared("/*")])
}

test "no sequence of requests breaks a rule" (seed: request_search.Seed) with scenarios {
  request_search.run(with_server, seed, set_up_newsroom)
}
