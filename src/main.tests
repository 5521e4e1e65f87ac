// These tests run the real server on a simulated network, disk and clock.
import tasks
import server/access_test { Customer }
import server/request_search
import server/scenarios { wait }
import ./harness/nights {
  crash_and_restart, Newsroom, with_newsroom, with_north_banked, with_north_confirmed,
  with_north_counting, with_server, with_two_races, with_uncounted_forgotten,
}
import ./harness/readings { board, confirmed_votes, job_in, last_confirmed, outcome, queue }
import ./harness/requests {
  add_reporter, claim_precinct, dismiss, hire, levy, log_in, mayor_as, name_candidates, next_job,
  put_precinct, put_race, put_wait, release, report, send_counts, send_report, set_password,
  withdraw,
}

test "a report with any bad part saves nothing" with scenarios {
  with_newsroom((Newsroom { eve, ann, .. }) => {
    _ = put_race(eve, "judge", ["south"])
    for (counts, refusal) in [
      (`{}`, "400 bad_counts"),
      (`{"mayor":{"Ada":5}}`, "400 bad_counts"),
      (`{"mayor":{"Ada":5,"Ben":-1}}`, "400 bad_request"),
      (`{"mayor":{"Ada":5,"Ben":1000000001}}`, "400 bad_request"),
      (`{"mayor":{"Ada":5,"Ben":3,"Cy":1}}`, "400 bad_counts"),
      (`{"mayor":{"Ada":9,"Ada":5,"Ben":3}}`, "400 bad_request"),
      (`{"mayor":{"Ada":5,"Ben":3},"judge":{"Ada":5,"Ben":3}}`, "400 unknown_race"),
    ] {
      expect outcome(eve.post("/precincts/north/reports", "\{\"counts\":{counts}}")) == refusal
    }

    expect report(ann, "north", 5, 3) == "unconfirmed"
  })
}

test "a report saves each of its races, under the candidates that it names" with scenarios {
  with_newsroom((Newsroom { eve, .. }) => {
    _ = put_race(eve, "judge", ["north"], ["Cy", "Ada", "Di"])
    body = `{"counts":{"mayor":{"Ben":2,"Ada":1},"judge":{"Ada":4,"Di":5,"Cy":3}}}`
    expect eve.post("/precincts/north/reports", body).status() == 200
    north = eve.get("/precincts/north")
    expect north.json_at("races.mayor.counts") == `{"Ada":1,"Ben":2}`
    expect north.json_at("races.judge.counts") == `{"Cy":3,"Ada":4,"Di":5}`
  })
}

test "a lead becomes unbeatable once it's confirmed, and a correction takes that back"
    with scenarios {
  with_newsroom((Newsroom { eve, ann, bo }) => {
    expect eve.get("/races").json_at("races.0.leader") == "null"
    _ = report(ann, "north", 150, 650)
    expect board(eve) == "150-650, 1400 unknown"
    _ = report(bo, "north", 150, 650)
    expect board(eve) == "150-650, 400 unknown, unbeatable"
    expect eve.get("/races").json_at("races.0")
      == `{"id":"mayor","name":"mayor","leader":"Ben",`
        + `"lead":500,"confirmed_lead":500,"unknown_ballots":400,"unbeatable":true,"candidates":[`
        + `{"name":"Ada","votes":150,"confirmed_votes":150},`
        + `{"name":"Ben","votes":650,"confirmed_votes":650}],`
        + `"precinct_counts":{"missing":2,"held":0,"unconfirmed":0,"confirmed":1},`
        + `"partial_precincts":0}`

    _ = send_counts(bo, "north", [510, 290])
    expect board(eve) == "510-290, 1400 unknown"
  })
}

test "the desk sees confirmed votes apart from the rest" with scenarios {
  with_newsroom((Newsroom { eve, ann, bo }) => {
    for reporter in [ann, bo] { _ = report(reporter, "west", 50, 30) }
    _ = report(ann, "north", 150, 650)
    race = eve.get("/races/mayor")
    expect race.text_at("leader") == "Ben"
    expect (race.int_at("lead"), race.int_at("confirmed_lead")) == (480, -20)
    expect race.json_at("candidates.0") == `{"name":"Ada","votes":200,"confirmed_votes":50}`
  })
}

test "counts above the maximum are held out until they or the maximum are corrected"
    with scenarios {
  with_newsroom((Newsroom { eve, ann, bo }) => {
    expect report(ann, "west", 60, 40) == "unconfirmed"
    expect report(ann, "west", 60, 41) == "held"
    expect board(eve) == "0-0, 1401 unknown"
    expect report(bo, "west", 60, 41) == "held"
    expect board(eve) == "0-0, 1401 unknown"

    _ = put_precinct(eve, "west", 101)
    expect board(eve) == "60-41, 1300 unknown"
    _ = put_precinct(eve, "west", 90, drop_ballots: true)
    expect eve.get("/races/mayor").text_at("precincts.west") == "held"
    expect report(ann, "west", 6, 41) == "unconfirmed"
    expect board(eve) == "6-41, 1401 unknown"
    expect report(bo, "west", 6, 41) == "confirmed"
    expect board(eve) == "6-41, 1300 unknown"
  })
}

test "a race isn't called while a held count could still overturn it" with scenarios {
  with_newsroom((Newsroom { eve, ann, bo }) => {
    _ = put_race(eve, "mayor", ["north", "west"])
    for reporter in [ann, bo] { _ = report(reporter, "north", 500, 300) }
    for reporter in [ann, bo] {
      expect report(reporter, "west", 200, 600) == "held"
      expect eve.get("/races/mayor").json_at("unbeatable") == "false"
    }

    // It was the maximum that had lost a digit.
    _ = put_precinct(eve, "west", 1_000)
    expect board(eve) == "700-900, 0 unknown, unbeatable"
  })
}

test "a precinct shows who has claimed it, and where its figures came from" with scenarios {
  with_newsroom((Newsroom { eve, ann, bo }) => {
    for reporter in [ann, bo] { _ = report(reporter, "north", 5, 3) }
    _ = put_race(eve, "judge", ["north"])
    _ = claim_precinct(ann, "north")
    expect eve.get("/precincts").text_at("precincts.0.claimed.reporter") == "ann"
    expect eve.get("/precincts/north").json_at("races")
      == `{"judge":{"status":"missing"},"mayor":`
        + `{"status":"confirmed","counts":{"Ada":5,"Ben":3},"reported_by":"ann","confirmed_by":"bo"}}`

    wait(30m)
    expect not eve.get("/precincts").contains("claimed")
    for path in ["/precincts/east", "/races/clerk"] {
      expect outcome(eve.get(path)) == "404 not_found"
    }
  })
}

test "a disputed figure is a job until a second person agrees" with scenarios {
  with_newsroom((Newsroom { eve, ann, bo }) => {
    _ = report(ann, "west", 30, 40)
    expect queue(eve).size == 2
    _ = report(bo, "west", 31, 40)
    expect eve.get("/jobs").json_at("jobs.2.needs") == `[{"race":"mayor","reason":"disputed"}]`
    _ = report(ann, "west", 31, 40)
    expect queue(eve).size == 2
  })
}

test "a count that's held in one race holds up the mark in the precinct's others" with scenarios {
  with_two_races((Newsroom { eve, ann, .. }) => {
    expect report(ann, "west", 200, 600) == "held"
    for race in ["mayor", "levy"] { expect board(eve, race) == "500-300, 800 unknown" }
    expect queue(eve) == ["west collect 798"]
    expect eve.get("/jobs").int_at("jobs.0.max_ballots") == 100
  })
}

test "once nothing in a precinct is held, its maximum applies again" with scenarios {
  with_two_races((Newsroom { eve, ann, .. }) => {
    _ = report(ann, "west", 200, 600)
    _ = send_counts(ann, "west", [20, 60])
    expect board(eve) == "520-360, 100 unknown, unbeatable"
    expect board(eve, "levy") == "500-300, 100 unknown, unbeatable"

    expect report(ann, "west", 200, 600) == "held"
    _ = put_precinct(eve, "west", 1_000)
    expect board(eve, "levy") == "500-300, 1000 unknown"
  })
}

test "beside a held figure, another leaves as many ballots unknown until it's confirmed"
    with scenarios {
  with_two_races((Newsroom { eve, ann, .. }) => {
    _ = report(ann, "west", 200, 600)
    expect send_counts(ann, "west", [30, 40], ballot: levy).text_at("statuses.levy")
      == "unconfirmed"
    expect board(eve, "levy") == "530-340, 800 unknown"
    expect eve.get("/jobs").json_at("jobs.0.needs.0") == `{"race":"levy","reason":"needed_to_call"}`

    _ = send_counts(eve, "west", [30, 40], ballot: levy)
    expect board(eve, "levy") == "530-340, 0 unknown, unbeatable"
    expect board(eve) == "500-300, 800 unknown"
  })
}

test "a precinct's possible ballots are those of its largest held figure" with scenarios {
  with_two_races((Newsroom { eve, ann, .. }) => {
    _ = report(ann, "west", 200, 600)
    expect send_counts(ann, "west", [100, 50], ballot: levy).text_at("statuses.levy") == "held"
    for race in ["mayor", "levy"] { expect board(eve, race) == "500-300, 800 unknown" }

    _ = withdraw(eve, "west")
    for race in ["mayor", "levy"] {
      expect board(eve, race) == "500-300, 150 unknown, unbeatable"
    }
  })
}

test "the editor can withdraw a figure, which is then missing again" with scenarios {
  with_newsroom((Newsroom { eve, ann, bo }) => {
    for reporter in [ann, bo] { _ = report(reporter, "north", 700, 200) }
    expect outcome(withdraw(ann, "north")) == "403 forbidden"
    expect withdraw(eve, "north").status() == 204
    expect outcome(withdraw(eve, "north")) == "404 not_found"
    expect board(eve) == "0-0, 1400 unknown"
    expect queue(eve)[0] == "north collect 100000"
  })
}

test "a correction that races with a confirmation is never left confirmed" with scenarios {
  with_newsroom((Newsroom { eve, ann, bo }) => {
    _ = report(ann, "north", 700, 200)
    _ = claim_precinct(bo, "north")
    _ = simulate(only: [], () => tasks.map_index(2, i => {
      if i == 0 {
        send_counts(ann, "north", [200, 700])
      } else {
        send_counts(bo, "north", [700, 200])
      }
    }))

    expect ["200-700, 1400 unknown", "700-200, 1400 unknown"].has(board(eve))
  })
}

test "whatever fails, an acknowledged report is kept, and a retry counts it once" with scenarios {
  with_newsroom((Newsroom { eve, ann, .. }) => {
    ids = ["north", "south"]
    for id in ids { _ = claim_precinct(ann, id) }
    replies = simulate(() => tasks.map(ids, id => send_counts(ann, id, [40, 30])))
    for i, reply in replies {
      if reply.end is :status(200) {
        expect eve.get("/races/mayor").text_at("precincts.{ids[i]}") == "unconfirmed"
      }
    }

    for id in ids { expect send_counts(ann, id, [40, 30]).status() == 200 }
    expect board(eve) == "80-60, 1400 unknown"
  })
}

test "a confirmed partial figure leaves just its uncounted ballots unknown" with scenarios {
  with_north_counting((Newsroom { eve, .. }) => {
    expect board(eve) == "500-200, 1100 unknown"
    expect eve.get("/races/mayor").int_at("lead") == 300
    expect eve.get("/races/mayor").int_at("partial_precincts") == 1
    expect eve.get("/precincts/north").int_at("races.mayor.uncounted") == 150
    expect job_in(eve, :north) == "collect for partial, 333"

    expect send_counts(eve, "north", [500, 200], uncounted: 150).text_at("statuses.mayor")
      == "confirmed"
    expect board(eve) == "500-200, 250 unknown, unbeatable"
    expect job_in(eve, :north) == "collect for partial, 0"
  })
}

test "a confirmation has to match the uncounted ballots too" with scenarios {
  with_north_counting((Newsroom { eve, ann, .. }) => {
    expect send_counts(eve, "north", [500, 200], uncounted: 200).text_at("statuses.mayor")
      == "unconfirmed"
    expect job_in(eve, :north) == "confirm for disputed, 333"
    expect send_counts(ann, "north", [500, 200], uncounted: 200).text_at("statuses.mayor")
      == "confirmed"
    expect board(eve) == "500-200, 300 unknown"
    expect job_in(eve, :north) == "collect for partial, 67"

    expect release(ann, "north").status() == 204
    expect next_job(ann).text_at("precinct") == "north"
  })
}

test "a figure's size decides whether it's held, a high turnout or empty" with scenarios {
  with_north_counting((Newsroom { eve, ann, .. }) => {
    expect send_counts(ann, "north", [500, 200], uncounted: 301).text_at("statuses.mayor") == "held"
    expect board(eve) == "0-0, 1101 unknown"
    expect eve.get("/races").int_at("races.0.partial_precincts") == 1

    expect send_counts(ann, "north", [500, 200], uncounted: 300).text_at("statuses.mayor")
      == "unconfirmed"
    expect job_in(eve, :north) == "confirm for high_turnout, 333"

    _ = send_counts(ann, "north", [0, 0], uncounted: 850)
    expect job_in(eve, :north) == "collect for partial, 100000"
  })
}

test "an `uncounted` that's out of range is refused, and changes nothing" with scenarios {
  with_north_counting((Newsroom { eve, ann, .. }) => {
    earlier = eve.get("/precincts/north").body
    for bad in [-1, 10_000_001] {
      expect outcome(send_counts(ann, "north", [510, 200], uncounted: bad)) == "400 bad_request"
    }

    expect eve.get("/precincts/north").body == earlier
    expect send_counts(ann, "north", [510, 200], uncounted: 10_000_000).text_at("statuses.mayor")
      == "held"
  })
}

test "a confirmed figure is banked until the batch that continues it is confirmed" with scenarios {
  with_north_banked((Newsroom { eve, .. }) => {
    if each(false, true) { crash_and_restart() }

    north = eve.get("/precincts/north")
    expect north.json_at("races.mayor")
      == `{"status":"unconfirmed","counts":{"Ada":580,"Ben":260},"reported_by":"bo",`
        + `"banked":{"counts":{"Ada":500,"Ben":200},"uncounted":150}}`
    expect not north.contains("claimed") and job_in(eve, :north) == "none"
    expect board(eve) == "580-260, 250 unknown, unbeatable" and confirmed_votes(eve) == "500-200"
    expect eve.get("/races/mayor").int_at("partial_precincts") == 0

    _ = send_counts(eve, "north", [580, 260])
    expect board(eve) == "580-260, 100 unknown, unbeatable" and confirmed_votes(eve) == "580-260"
    expect not eve.get("/precincts/north").contains("banked")
  })
}

test "a bank ends for good at a report that doesn't continue it" with scenarios {
  with_north_banked((Newsroom { eve, bo, .. }) => {
    _ = send_counts(bo, "north", [570, 270])
    expect board(eve) == "570-270, 250 unknown, unbeatable" and confirmed_votes(eve) == "500-200"
    expect job_in(eve, :north) == "none"

    _ = send_counts(bo, "north", [499, 270])
    expect board(eve) == "499-270, 1100 unknown" and confirmed_votes(eve) == "0-0"
    expect job_in(eve, :north) == "confirm for disputed, 435"

    _ = send_counts(bo, "north", [570, 270])
    expect board(eve) == "570-270, 1100 unknown" and confirmed_votes(eve) == "0-0"
  })
}

test "a bank is ignored while it's over the maximum, and ends with a withdrawal" with scenarios {
  with_north_banked((Newsroom { eve, .. }) => {
    expect outcome(put_precinct(eve, "north", 845)) == "409 drops_ballots"
    expect put_precinct(eve, "north", 845, drop_ballots: true).status() == 200
    north = eve.get("/precincts/north")
    expect north.text_at("races.mayor.status") == "unconfirmed" and not north.contains("banked")
    expect board(eve) == "580-260, 950 unknown" and confirmed_votes(eve) == "0-0"
    expect last_confirmed(eve, "north") == `{"counts":{"Ada":500,"Ben":200},"uncounted":150}`
    expect job_in(eve, :north) == "confirm for over_maximum, 265"

    for maximum in [850, 1_000] {
      _ = put_precinct(eve, "north", maximum)
      expect eve.get("/precincts/north").int_at("races.mayor.banked.uncounted") == 150
      expect board(eve) == "580-260, 250 unknown, unbeatable"
    }

    _ = withdraw(eve, "north")
    _ = send_counts(eve, "north", [580, 260])
    expect board(eve) == "580-260, 1100 unknown" and confirmed_votes(eve) == "0-0"
  })
}

test "a held figure that two people agree on is banked, in case the maximum is raised"
    with scenarios {
  with_north_counting((Newsroom { eve, ann, .. }) => {
    for client in [ann, eve] { _ = send_counts(client, "north", [500, 200], uncounted: 301) }
    _ = send_counts(ann, "north", [580, 260])
    expect board(eve) == "580-260, 1101 unknown" and confirmed_votes(eve) == "0-0"

    _ = put_precinct(eve, "north", 1_001)
    expect board(eve) == "580-260, 401 unknown" and confirmed_votes(eve) == "500-200"
  })
}

test "a first figure that's held raises the unknown ballots, even beside a next batch"
    with scenarios {
  with_north_counting((Newsroom { eve, ann, .. }) => {
    _ = put_race(eve, "judge", ["north"])
    body = `{"counts":{"mayor":{"Ada":540,"Ben":230},"judge":{"Ada":700,"Ben":230}},"uncounted":80}`
    expect ann.post("/precincts/north/reports", body).text_at("statuses.judge") == "held"
    expect board(eve) == "540-230, 1110 unknown"
  })
}

test "a batch that races with a confirmation banks only what two people agreed on" with scenarios {
  with_north_counting((Newsroom { eve, ann, .. }) => {
    _ = simulate(only: [], () => tasks.map_index(2, i => {
      if i == 0 {
        send_counts(eve, "north", [500, 200], uncounted: 150)
      } else {
        send_counts(ann, "north", [580, 260], uncounted: 0)
      }
    }))

    expect [("580-260, 250 unknown, unbeatable", "500-200"), ("500-200, 1100 unknown", "0-0")].has(
      (board(eve), confirmed_votes(eve))
    )
  })
}

test "a confirmed figure that's contradicted stays in sight until two agree again" with scenarios {
  with_north_confirmed(1_000, 100, (500, 200), (Newsroom { eve, ann, bo }) => {
    cy = hire(eve, "cy")
    for (ada, ben, score) in [(200, 500, 333), (300, 300, 100_000)] {
      _ = report(cy, "north", ada, ben)
      expect job_in(eve, :north) == "confirm for disputed, {score}"
      expect last_confirmed(eve, "north") == `{"counts":{"Ada":500,"Ben":200},"uncounted":0}`
      expect board(eve) == "{ada}-{ben}, 1100 unknown" and confirmed_votes(eve) == "0-0"
    }

    crash_and_restart()
    expect outcome(name_candidates(eve, ["Ben", "Ada"])) == "409 has_figures"
    expect name_candidates(eve, ["Ada", "Benjamin"]).status() == 200
    expect last_confirmed(eve, "north") == `{"counts":{"Ada":500,"Benjamin":200},"uncounted":0}`

    mended = mayor_as(["Ada", "Benjamin"])
    _ = claim_precinct(ann, "north")
    expect send_counts(ann, "north", [500, 200], ballot: mended).text_at("statuses.mayor")
      == "unconfirmed"
    expect board(eve) == "500-200, 1100 unknown" and last_confirmed(eve, "north") != "none"

    _ = claim_precinct(bo, "north")
    expect send_counts(bo, "north", [500, 200], ballot: mended).text_at("statuses.mayor")
      == "confirmed"
    expect board(eve) == "500-200, 100 unknown, unbeatable"
    expect last_confirmed(eve, "north") == "none"
  })
}

test "one person can't drop ballots that two agreed on" with scenarios {
  with_uncounted_forgotten((Newsroom { eve, ann, bo }) => {
    expect last_confirmed(eve, "west") == `{"counts":{"Ada":150,"Ben":150},"uncounted":900}`
    expect board(eve) == "1060-460, 1200 unknown"
    expect job_in(eve, :west) == "confirm for over_maximum, 200"

    _ = send_counts(bo, "west", [140, 160])
    if each(false, true) { crash_and_restart() }

    expect board(eve) == "1040-460, 1200 unknown"
    expect job_in(eve, :west) == "confirm for over_maximum, 207"
    expect next_job(bo).status() == 204 and next_job(ann).text_at("precinct") == "west"

    _ = send_counts(ann, "west", [140, 160])
    expect board(eve) == "1040-460, 0 unknown, unbeatable"
    expect last_confirmed(eve, "west") == "none"
  })
}

test "a last confirmed figure's ballots stay possible in the precinct's other races"
    with scenarios {
  with_uncounted_forgotten((Newsroom { eve, ann, .. }) => {
    _ = put_race(eve, "levy", ["north", "west"], ["Yes", "No"])
    _ = claim_precinct(ann, "north")
    for client in [ann, eve] { _ = send_counts(client, "north", [900, 300], ballot: levy) }
    expect board(eve) == "1060-460, 1200 unknown" and board(eve, "levy") == "900-300, 1200 unknown"

    if each(false, true) {
      _ = withdraw(eve, "west")
      for race in ["mayor", "levy"] {
        expect board(eve, race) == "900-300, 500 unknown, unbeatable"
      }
    } else {
      _ = put_precinct(eve, "west", 1_200)
      expect board(eve) == "1060-460, 900 unknown" and board(eve, "levy") == "900-300, 1200 unknown"
      expect eve.get("/precincts/west").int_at("races.mayor.banked.uncounted") == 900
      expect last_confirmed(eve, "west") == "none"
    }
  })
}

test "continuing someone's figure doesn't let a reporter contradict it with no dispute"
    with scenarios {
  with_newsroom((Newsroom { eve, ann, bo }) => {
    _ = put_precinct(eve, "west", 5_000)
    _ = put_race(eve, "mayor", ["north", "west"])
    _ = claim_precinct(ann, "north")
    _ = send_counts(ann, "north", [300, 200], uncounted: 300)
    _ = release(ann, "north")

    (corrector, job) = each((bo, "confirm for disputed, 333"), (ann, "none"))
    _ = claim_precinct(corrector, "north")
    for (ada, uncounted) in [(310, 290), (305, 295)] {
      expect send_counts(corrector, "north", [ada, 200], uncounted).status() == 200
      expect job_in(eve, :north).starts_with("collect for partial")
    }

    crash_and_restart()
    expect send_counts(corrector, "north", [100, 400]).status() == 200
    expect job_in(eve, :north) == job and last_confirmed(eve, "north") == "none"
  })
}

// The next two tests find each route by themselves, and start from the requests that this sends.
fn set_up_newsroom(name: Str) -> Customer {
  editor = log_in("eve")
  reporter = hire(editor, name)
  spare_id = add_reporter(editor, "{name}-spare").text_at("id")
  _ = set_password(editor, spare_id, "{name}-spare password")
  spare = log_in("{name}-spare")
  _ = dismiss(editor, spare_id)
  (north, south) = ("{name}-north", "{name}-south")
  for id in [north, south, "{name}-unused"] {
    _ = put_precinct(editor, id, 100, drop_ballots: true)
  }

  _ = put_race(editor, "{name}-mayor", [north, south], drop_ballots: true)
  _ = put_race(editor, "{name}-judge", [south], drop_ballots: false)
  _ = put_wait(editor, north, 20)
  for id in [north, south] { _ = claim_precinct(reporter, id) }
  votes = Map<Text, Int>.of_pairs([("Ada", 60), ("Ben", 30)])
  both_races = Map.of(["mayor", "judge"], race => ("{name}-{race}", votes))
  for client in [reporter, editor] { _ = send_report(client, south, both_races, uncounted: 5) }

  _ = withdraw(editor, south, "{name}-judge")
  Customer {
    people: [editor, reporter],
    refused: [
      (reporter, "PUT DELETE /precincts/:id"),
      (reporter, "PUT DELETE /races/*"),
      (reporter, "DELETE /precincts/:id/reports/:race"),
      (reporter, "GET POST DELETE /reporters/*"),
      (spare, "/* except /login /healthz"),
    ],
  }
}

test "strangers see nothing, and reporters can't use the editor's routes" with scenarios {
  set_time_limit(5m)
  access_test.run(with_server, set_up_newsroom, [:shared("/*")])
}

test "no sequence of requests breaks a rule" (seed: request_search.Seed) with scenarios {
  request_search.run(with_server, seed, set_up_newsroom)
}
