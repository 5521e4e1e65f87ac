// Figures that are over a precinct's maximum, and the ballots that they make possible.
import server/scenarios
import ../harness/nights { Newsroom, with_newsroom, with_north_counting, with_two_races }
import ../harness/readings { board, queue }
import ../harness/requests { levy, put_precinct, put_race, report, send_counts, withdraw }

test "counts above the maximum are held out until they or the maximum are corrected"
    with scenarios {
  with_newsroom((Newsroom { eve, ann, bo }) => {
    expect report(ann, "west", 60, 40) == "unconfirmed"
    expect report(ann, "west", 60, 41) == "held"
    expect board(eve) == "0-0, 1401 unknown"
    expect report(bo, "west", 60, 41) == "held"
    expect board(eve) == "0-0, 1401 unknown"

    _ = put_precinct(eve, "west", 101)
    expect board(eve) == "60-41, 1300 unknown"
    _ = put_precinct(eve, "west", 90, drop_ballots: true)
    expect eve.get("/races/mayor").text_at("precincts.west") == "held"
    expect report(ann, "west", 6, 41) == "unconfirmed"
    expect board(eve) == "6-41, 1401 unknown"
    expect report(bo, "west", 6, 41) == "confirmed"
    expect board(eve) == "6-41, 1300 unknown"
  })
}

test "a race isn't called while a held count could still overturn it" with scenarios {
  with_newsroom((Newsroom { eve, ann, bo }) => {
    _ = put_race(eve, "mayor", ["north", "west"])
    for reporter in [ann, bo] { _ = report(reporter, "north", 500, 300) }
    for reporter in [ann, bo] {
      expect report(reporter, "west", 200, 600) == "held"
      expect eve.get("/races/mayor").json_at("unbeatable") == "false"
    }

    // It was the maximum that had lost a digit.
    _ = put_precinct(eve, "west", 1_000)
    expect board(eve) == "700-900, 0 unknown, unbeatable"
  })
}

test "a count that's held in one race holds up the mark in the precinct's others" with scenarios {
  with_two_races((Newsroom { eve, ann, .. }) => {
    expect report(ann, "west", 200, 600) == "held"
    for race in ["mayor", "levy"] { expect board(eve, race) == "500-300, 800 unknown" }
    expect queue(eve) == ["west collect 798"]
    expect eve.get("/jobs").int_at("jobs.0.max_ballots") == 100
  })
}

test "once nothing in a precinct is held, its maximum applies again" with scenarios {
  with_two_races((Newsroom { eve, ann, .. }) => {
    _ = report(ann, "west", 200, 600)
    _ = send_counts(ann, "west", [20, 60])
    expect board(eve) == "520-360, 100 unknown, unbeatable"
    expect board(eve, "levy") == "500-300, 100 unknown, unbeatable"

    expect report(ann, "west", 200, 600) == "held"
    _ = put_precinct(eve, "west", 1_000)
    expect board(eve, "levy") == "500-300, 1000 unknown"
  })
}

test "beside a held figure, another leaves as many ballots unknown until it's confirmed"
    with scenarios {
  with_two_races((Newsroom { eve, ann, .. }) => {
    _ = report(ann, "west", 200, 600)
    expect send_counts(ann, "west", [30, 40], ballot: levy).text_at("statuses.levy")
      == "unconfirmed"
    expect board(eve, "levy") == "530-340, 800 unknown"
    expect eve.get("/jobs").json_at("jobs.0.needs.0") == `{"race":"levy","reason":"needed_to_call"}`

    _ = send_counts(eve, "west", [30, 40], ballot: levy)
    expect board(eve, "levy") == "530-340, 0 unknown, unbeatable"
    expect board(eve) == "500-300, 800 unknown"
  })
}

test "a precinct's possible ballots are those of its largest held figure" with scenarios {
  with_two_races((Newsroom { eve, ann, .. }) => {
    _ = report(ann, "west", 200, 600)
    expect send_counts(ann, "west", [100, 50], ballot: levy).text_at("statuses.levy") == "held"
    for race in ["mayor", "levy"] { expect board(eve, race) == "500-300, 800 unknown" }

    _ = withdraw(eve, "west")
    for race in ["mayor", "levy"] {
      expect board(eve, race) == "500-300, 150 unknown, unbeatable"
    }
  })
}

test "a first figure that's held raises the unknown ballots, even beside a next batch"
    with scenarios {
  with_north_counting((Newsroom { eve, ann, .. }) => {
    _ = put_race(eve, "judge", ["north"])
    body = `{"counts":{"mayor":{"Ada":540,"Ben":230},"judge":{"Ada":700,"Ben":230}},"uncounted":80}`
    expect ann.post("/precincts/north/reports", body).text_at("statuses.judge") == "held"
    expect board(eve) == "540-230, 1110 unknown"
  })
}
