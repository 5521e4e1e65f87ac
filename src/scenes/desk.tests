// What the desk sees of a race and a precinct.
import server/scenarios { wait }
import ../harness/nights { Newsroom, with_newsroom, with_north_and_west }
import ../harness/readings { board, job_in, outcome }
import ../harness/requests { claim_precinct, name_candidates, put_race, report, send_counts }

test "a lead becomes unbeatable once it's confirmed, and a correction takes that back"
    with scenarios {
  with_newsroom((Newsroom { eve, ann, bo }) => {
    expect eve.get("/races").json_at("races.0.leader") == "null"
    _ = report(ann, "north", 150, 650)
    expect board(eve) == "150-650, 1400 unknown"
    _ = report(bo, "north", 150, 650)
    expect board(eve) == "150-650, 400 unknown, unbeatable"
    expect eve.get("/races").json_at("races.0")
      == `{"id":"mayor","name":"mayor","leader":"Ben",`
        + `"lead":500,"confirmed_lead":500,"unknown_ballots":400,"unbeatable":true,"candidates":[`
        + `{"name":"Ada","votes":150,"confirmed_votes":150},`
        + `{"name":"Ben","votes":650,"confirmed_votes":650}],`
        + `"precinct_counts":{"missing":2,"held":0,"unconfirmed":0,"confirmed":1},`
        + `"partial_precincts":0}`

    _ = send_counts(bo, "north", [510, 290])
    expect board(eve) == "510-290, 1400 unknown"
  })
}

test "the desk sees confirmed votes apart from the rest" with scenarios {
  with_newsroom((Newsroom { eve, ann, bo }) => {
    for reporter in [ann, bo] { _ = report(reporter, "west", 50, 30) }
    _ = report(ann, "north", 150, 650)
    race = eve.get("/races/mayor")
    expect race.text_at("leader") == "Ben"
    expect (race.int_at("lead"), race.int_at("confirmed_lead")) == (480, -20)
    expect race.json_at("candidates.0") == `{"name":"Ada","votes":200,"confirmed_votes":50}`
  })
}

test "in a tie, the confirmed lead is that of whoever is listed first" with scenarios {
  (first, second, confirmed_lead) = each(("Ada", "Ben", -50), ("Ben", "Ada", 50))
  with_north_and_west((Newsroom { eve, ann, bo }) => {
    expect name_candidates(eve, [first, second]).status() == 200
    for reporter in [ann, bo] { _ = report(reporter, "north", 200, 250) }
    _ = report(ann, "west", 70, 20)
    race = eve.get("/races/mayor")
    expect race.json_at("leader") == "null"
    expect (race.int_at("lead"), race.int_at("confirmed_lead")) == (0, confirmed_lead)
    expect board(eve) == "270-270, 100 unknown"
    expect job_in(eve, :west) == "confirm for swings_lead, 10000"
  })
}

test "a precinct shows who has claimed it, and where its figures came from" with scenarios {
  with_newsroom((Newsroom { eve, ann, bo }) => {
    for reporter in [ann, bo] { _ = report(reporter, "north", 5, 3) }
    _ = put_race(eve, "judge", ["north"])
    _ = claim_precinct(ann, "north")
    expect eve.get("/precincts").text_at("precincts.0.claimed.reporter") == "ann"
    expect eve.get("/precincts/north").json_at("races")
      == `{"judge":{"status":"missing"},"mayor":`
        + `{"status":"confirmed","counts":{"Ada":5,"Ben":3},"reported_by":"ann","confirmed_by":"bo"}}`

    wait(30m)
    expect not eve.get("/precincts").contains("claimed")
    for path in ["/precincts/east", "/races/clerk"] {
      expect outcome(eve.get(path)) == "404 not_found"
    }
  })
}
