// Saving, refusing and withdrawing reports.
import tasks
import server/scenarios
import ../harness/nights { Newsroom, with_newsroom, with_north_counting }
import ../harness/readings { board, outcome, queue }
import ../harness/requests { claim_precinct, put_race, report, send_counts, withdraw }

test "a report saves each of its races, under the candidates that it names" with scenarios {
  with_newsroom((Newsroom { eve, .. }) => {
    _ = put_race(eve, "judge", ["north"], ["Cy", "Ada", "Di"])
    body = `{"counts":{"mayor":{"Ben":2,"Ada":1},"judge":{"Ada":4,"Di":5,"Cy":3}}}`
    expect eve.post("/precincts/north/reports", body).status() == 200
    north = eve.get("/precincts/north")
    expect north.json_at("races.mayor.counts") == `{"Ada":1,"Ben":2}`
    expect north.json_at("races.judge.counts") == `{"Cy":3,"Ada":4,"Di":5}`
  })
}

test "a report with any bad part saves nothing" with scenarios {
  with_newsroom((Newsroom { eve, ann, .. }) => {
    _ = put_race(eve, "judge", ["south"])
    for (counts, refusal) in [
      (`{}`, "400 bad_counts"),
      (`{"mayor":{"Ada":5}}`, "400 bad_counts"),
      (`{"mayor":{"Ada":5,"Ben":-1}}`, "400 bad_request"),
      (`{"mayor":{"Ada":5,"Ben":1000000001}}`, "400 bad_request"),
      (`{"mayor":{"Ada":5,"Ben":3,"Cy":1}}`, "400 bad_counts"),
      (`{"mayor":{"Ada":9,"Ada":5,"Ben":3}}`, "400 bad_request"),
      (`{"mayor":{"Ada":5,"Ben":3},"judge":{"Ada":5,"Ben":3}}`, "400 unknown_race"),
    ] {
      expect outcome(eve.post("/precincts/north/reports", "\{\"counts\":{counts}}")) == refusal
    }

    expect report(ann, "north", 5, 3) == "unconfirmed"
  })
}

test "an `uncounted` that's out of range is refused, and changes nothing" with scenarios {
  with_north_counting((Newsroom { eve, ann, .. }) => {
    earlier = eve.get("/precincts/north").body
    for bad in [-1, 10_000_001] {
      expect outcome(send_counts(ann, "north", [510, 200], uncounted: bad)) == "400 bad_request"
    }

    expect eve.get("/precincts/north").body == earlier
    expect send_counts(ann, "north", [510, 200], uncounted: 10_000_000).text_at("statuses.mayor")
      == "held"
  })
}

test "the editor can withdraw a figure, which is then missing again" with scenarios {
  with_newsroom((Newsroom { eve, ann, bo }) => {
    for reporter in [ann, bo] { _ = report(reporter, "north", 700, 200) }
    expect outcome(withdraw(ann, "north")) == "403 forbidden"
    expect withdraw(eve, "north").status() == 204
    expect outcome(withdraw(eve, "north")) == "404 not_found"
    expect board(eve) == "0-0, 1400 unknown"
    expect queue(eve)[0] == "north collect 100000"
  })
}

test "a correction that races with a confirmation is never left confirmed" with scenarios {
  with_newsroom((Newsroom { eve, ann, bo }) => {
    _ = report(ann, "north", 700, 200)
    _ = claim_precinct(bo, "north")
    _ = simulate(only: [], () => tasks.map_index(2, i => {
      if i == 0 {
        send_counts(ann, "north", [200, 700])
      } else {
        send_counts(bo, "north", [700, 200])
      }
    }))

    expect ["200-700, 1400 unknown", "700-200, 1400 unknown"].has(board(eve))
  })
}

test "whatever fails, an acknowledged report is kept, and a retry counts it once" with scenarios {
  with_newsroom((Newsroom { eve, ann, .. }) => {
    ids = ["north", "south"]
    for id in ids { _ = claim_precinct(ann, id) }
    replies = simulate(() => tasks.map(ids, id => send_counts(ann, id, [40, 30])))
    for i, reply in replies {
      if reply.end is :status(200) {
        expect eve.get("/races/mayor").text_at("precincts.{ids[i]}") == "unconfirmed"
      }
    }

    for id in ids { expect send_counts(ann, id, [40, 30]).status() == 200 }
    expect board(eve) == "80-60, 1400 unknown"
  })
}
