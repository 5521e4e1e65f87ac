// These tests run the real server on a simulated network, disk and clock.
import json
import tasks
import server/access_test { Customer }
import server/request_search
import server/scenarios { wait }
import ./harness/nights {
  crash_and_restart, Newsroom, with_last_batch_due, with_newsroom, with_north_banked,
  with_north_confirmed, with_north_counting, with_server, with_two_races, with_uncounted_forgotten,
}
import ./harness/readings { board, confirmed_votes, job_in, last_confirmed, outcome, queue }
import ./harness/requests {
  account_id, add_reporter, claim_precinct, dismiss, hire, judge, levy, log_in, mayor, mayor_as,
  name_candidates, next_job, put_precinct, put_race, put_wait, release, report, send_counts,
  send_report, set_password, withdraw,
}

test "a claim keeps others out for 30 minutes from when it was last made" with scenarios {
  with_newsroom((Newsroom { ann, bo, .. }) => {
    expect outcome(claim_precinct(ann, "nowhere")) == "404 not_found"
    expect claim_precinct(ann, "north").text_at("reporter") == "ann"
    wait(20m)
    expect claim_precinct(ann, "north").status() == 200
    wait(29m)
    expect outcome(claim_precinct(bo, "north")) == "409 claimed"
    wait(1m)
    expect claim_precinct(bo, "north").text_at("reporter") == "bo"
  })
}

test "a claim ends when its holder or the editor releases it, or its holder is dismissed"
    with scenarios {
  with_newsroom((Newsroom { eve, ann, bo }) => {
    for releaser in [ann, eve] {
      expect claim_precinct(ann, "north").status() == 200
      expect outcome(release(bo, "north")) == "403 claimed"
      expect release(releaser, "north").status() == 204
      expect outcome(release(releaser, "north")) == "404 not_found"
    }

    _ = claim_precinct(ann, "north")
    _ = claim_precinct(bo, "south")
    _ = dismiss(eve, account_id("ann"))
    expect claim_precinct(eve, "north").status() == 200
    expect outcome(claim_precinct(eve, "south")) == "409 claimed"
  })
}

test "deleting a precinct ends its claim" with scenarios {
  with_newsroom((Newsroom { eve, ann, bo }) => {
    _ = put_precinct(eve, "east", 100)
    expect claim_precinct(ann, "east").status() == 200
    expect eve.delete("/precincts/east").status() == 204
    expect outcome(send_counts(ann, "east", [5, 3])) == "404 not_found"
    _ = put_precinct(eve, "east", 100)
    expect claim_precinct(bo, "east").status() == 200
  })
}

test "a claim that races with its holder's dismissal doesn't outlast it" with scenarios {
  with_newsroom((Newsroom { eve, ann, bo }) => {
    id = account_id("ann")
    _ = simulate(only: [], () => tasks.map_index(2, i => {
      if i == 0 { dismiss(eve, id) } else { claim_precinct(ann, "north") }
    }))

    expect claim_precinct(bo, "north").status() == 200
  })
}

test "of two reporters who claim a precinct at once, one gets it" with scenarios {
  with_newsroom((Newsroom { ann, bo, .. }) => {
    statuses =
      simulate(only: [], () => tasks.map([ann, bo], it => claim_precinct(it, "north").status()))
    expect statuses.sorted() == [200, 409]
  })
}

test "a report takes a claim, unless it's the editor's or corrects one's own" with scenarios {
  with_newsroom((Newsroom { eve, ann, bo }) => {
    expect outcome(send_counts(ann, "north", [5, 3])) == "409 not_claimed"
    expect report(ann, "north", 5, 3) == "unconfirmed"

    // Ann's claim ended with her report, and neither of these reports ends Bo's.
    expect claim_precinct(bo, "north").status() == 200
    expect send_counts(ann, "north", [6, 3]).text_at("statuses.mayor") == "unconfirmed"
    expect send_counts(eve, "north", [6, 3]).text_at("statuses.mayor") == "confirmed"
    expect outcome(claim_precinct(ann, "north")) == "409 claimed"
  })
}

test "a late report is taken, unless someone else has been sent" with scenarios {
  with_newsroom((Newsroom { ann, bo, .. }) => {
    for id in ["north", "south"] { _ = claim_precinct(ann, id) }
    wait(1h)
    _ = claim_precinct(bo, "south")
    expect send_counts(ann, "north", [5, 3]).status() == 200
    expect outcome(send_counts(ann, "south", [5, 3])) == "409 not_claimed"
  })
}

test "a report with any bad part saves nothing" with scenarios {
  with_newsroom((Newsroom { eve, ann, .. }) => {
    _ = put_race(eve, "judge", ["south"])
    for (counts, refusal) in [
      (`{}`, "400 bad_counts"),
      (`{"mayor":{"Ada":5}}`, "400 bad_counts"),
      (`{"mayor":{"Ada":5,"Ben":-1}}`, "400 bad_request"),
      (`{"mayor":{"Ada":5,"Ben":1000000001}}`, "400 bad_request"),
      (`{"mayor":{"Ada":5,"Ben":3,"Cy":1}}`, "400 bad_counts"),
      (`{"mayor":{"Ada":9,"Ada":5,"Ben":3}}`, "400 bad_request"),
      (`{"mayor":{"Ada":5,"Ben":3},"judge":{"Ada":5,"Ben":3}}`, "400 unknown_race"),
    ] {
      expect outcome(eve.post("/precincts/north/reports", "\{\"counts\":{counts}}")) == refusal
    }

    expect report(ann, "north", 5, 3) == "unconfirmed"
  })
}

test "a report saves each of its races, under the candidates that it names" with scenarios {
  with_newsroom((Newsroom { eve, .. }) => {
    _ = put_race(eve, "judge", ["north"], ["Cy", "Ada", "Di"])
    body = `{"counts":{"mayor":{"Ben":2,"Ada":1},"judge":{"Ada":4,"Di":5,"Cy":3}}}`
    expect eve.post("/precincts/north/reports", body).status() == 200
    north = eve.get("/precincts/north")
    expect north.json_at("races.mayor.counts") == `{"Ada":1,"Ben":2}`
    expect north.json_at("races.judge.counts") == `{"Cy":3,"Ada":4,"Di":5}`
  })
}

test "a lead becomes unbeatable once it's confirmed, and a correction takes that back"
    with scenarios {
  with_newsroom((Newsroom { eve, ann, bo }) => {
    expect eve.get("/races").json_at("races.0.leader") == "null"
    _ = report(ann, "north", 150, 650)
    expect board(eve) == "150-650, 1400 unknown"
    _ = report(bo, "north", 150, 650)
    expect board(eve) == "150-650, 400 unknown, unbeatable"
    expect eve.get("/races").json_at("races.0")
      == `{"id":"mayor","name":"mayor","leader":"Ben",`
        + `"lead":500,"confirmed_lead":500,"unknown_ballots":400,"unbeatable":true,"candidates":[`
        + `{"name":"Ada","votes":150,"confirmed_votes":150},`
        + `{"name":"Ben","votes":650,"confirmed_votes":650}],`
        + `"precinct_counts":{"missing":2,"held":0,"unconfirmed":0,"confirmed":1},`
        + `"partial_precincts":0}`

    _ = send_counts(bo, "north", [510, 290])
    expect board(eve) == "510-290, 1400 unknown"
  })
}

test "the desk sees confirmed votes apart from the rest" with scenarios {
  with_newsroom((Newsroom { eve, ann, bo }) => {
    for reporter in [ann, bo] { _ = report(reporter, "west", 50, 30) }
    _ = report(ann, "north", 150, 650)
    race = eve.get("/races/mayor")
    expect race.text_at("leader") == "Ben"
    expect (race.int_at("lead"), race.int_at("confirmed_lead")) == (480, -20)
    expect race.json_at("candidates.0") == `{"name":"Ada","votes":200,"confirmed_votes":50}`
  })
}

test "counts above the maximum are held out until they or the maximum are corrected"
    with scenarios {
  with_newsroom((Newsroom { eve, ann, bo }) => {
    expect report(ann, "west", 60, 40) == "unconfirmed"
    expect report(ann, "west", 60, 41) == "held"
    expect board(eve) == "0-0, 1401 unknown"
    expect report(bo, "west", 60, 41) == "held"
    expect board(eve) == "0-0, 1401 unknown"

    _ = put_precinct(eve, "west", 101)
    expect board(eve) == "60-41, 1300 unknown"
    _ = put_precinct(eve, "west", 90, drop_ballots: true)
    expect eve.get("/races/mayor").text_at("precincts.west") == "held"
    expect report(ann, "west", 6, 41) == "unconfirmed"
    expect board(eve) == "6-41, 1401 unknown"
    expect report(bo, "west", 6, 41) == "confirmed"
    expect board(eve) == "6-41, 1300 unknown"
  })
}

test "a race isn't called while a held count could still overturn it" with scenarios {
  with_newsroom((Newsroom { eve, ann, bo }) => {
    _ = put_race(eve, "mayor", ["north", "west"])
    for reporter in [ann, bo] { _ = report(reporter, "north", 500, 300) }
    for reporter in [ann, bo] {
      expect report(reporter, "west", 200, 600) == "held"
      expect eve.get("/races/mayor").json_at("unbeatable") == "false"
    }

    // It was the maximum that had lost a digit.
    _ = put_precinct(eve, "west", 1_000)
    expect board(eve) == "700-900, 0 unknown, unbeatable"
  })
}

test "a precinct shows who has claimed it, and where its figures came from" with scenarios {
  with_newsroom((Newsroom { eve, ann, bo }) => {
    for reporter in [ann, bo] { _ = report(reporter, "north", 5, 3) }
    _ = put_race(eve, "judge", ["north"])
    _ = claim_precinct(ann, "north")
    expect eve.get("/precincts").text_at("precincts.0.claimed.reporter") == "ann"
    expect eve.get("/precincts/north").json_at("races")
      == `{"judge":{"status":"missing"},"mayor":`
        + `{"status":"confirmed","counts":{"Ada":5,"Ben":3},"reported_by":"ann","confirmed_by":"bo"}}`

    wait(30m)
    expect not eve.get("/precincts").contains("claimed")
    for path in ["/precincts/east", "/races/clerk"] {
      expect outcome(eve.get(path)) == "404 not_found"
    }
  })
}

test "a small precinct in a close race outranks a larger one in a wide race" with scenarios {
  with_newsroom((Newsroom { eve, ann, bo }) => {
    expect queue(ann) == ["north collect 100000", "south collect 30000", "west collect 10000"]
    _ = put_precinct(eve, "east", 100)
    _ = put_race(eve, "judge", ["east", "west"])
    _ = send_counts(eve, "east", [41, 40], ballot: judge)
    _ = report(ann, "north", 549, 250)
    expect queue(ann) == ["west collect 5034", "south collect 100"]

    // With the mayor's race settled, South is still wanted, but last.
    for reporter in [ann, bo] { _ = report(reporter, "north", 700, 200) }
    expect queue(ann) == ["west collect 5000", "south collect 0"]
    expect ann.get("/jobs?limit=1").int_at("jobs.size") == 1
    expect ann.get("/jobs?limit=1").int_at("total") == 2
  })
}

test "of jobs with the same score, the larger precinct comes first" with scenarios {
  with_newsroom((Newsroom { eve, ann, bo }) => {
    _ = put_precinct(eve, "south", 99)
    for reporter in [ann, bo] { _ = report(reporter, "north", 700, 200) }
    expect queue(eve) == ["west collect 0", "south collect 0"]
  })
}

test "a decisive figure becomes a job for someone else, until it's confirmed" with scenarios {
  with_newsroom((Newsroom { eve, ann, bo }) => {
    expect next_job(ann).text_at("precinct") == "north"
    _ = send_counts(ann, "north", [700, 200])
    expect next_job(ann).text_at("precinct") == "south"

    job = next_job(bo)
    expect job.text_at("precinct") == "north" and job.text_at("kind") == "confirm"
    expect job.json_at("needs") == `[{"race":"mayor","reason":"needed_to_call"}]`
    expect eve.get("/jobs").text_at("jobs.0.claimed.reporter") == "bo"

    _ = send_counts(bo, "north", [700, 200])
    expect queue(eve) == ["south collect 0", "west collect 0"]
  })
}

test "a disputed figure is a job until a second person agrees" with scenarios {
  with_newsroom((Newsroom { eve, ann, bo }) => {
    _ = report(ann, "west", 30, 40)
    expect queue(eve).size == 2
    _ = report(bo, "west", 31, 40)
    expect eve.get("/jobs").json_at("jobs.2.needs") == `[{"race":"mayor","reason":"disputed"}]`
    _ = report(ann, "west", 31, 40)
    expect queue(eve).size == 2
  })
}

test "a job is to collect if any of its races is missing, whichever comes last" with scenarios {
  with_newsroom((Newsroom { eve, .. }) => {
    for race in ["judge", "mayor"] { _ = put_race(eve, race, ["west"]) }
    _ = send_counts(eve, "west", [0, 0], ballot: each(judge, mayor))
    expect queue(eve) == ["west collect 20000"]
  })
}

test "a held figure that two people agree on stays listed, but nobody is sent" with scenarios {
  with_newsroom((Newsroom { eve, ann, bo }) => {
    _ = put_race(eve, "mayor", ["west"])
    _ = report(ann, "west", 70, 50)
    expect next_job(ann).status() == 204
    expect next_job(bo).text_at("needs.0.reason") == "over_maximum"
    _ = send_counts(bo, "west", [70, 50])
    expect queue(eve) == ["west confirm 12000"]
    for client in [eve, ann, bo] { expect next_job(client).status() == 204 }

    _ = put_precinct(eve, "west", 150)
    expect queue(eve).is_empty()
  })
}

test "a count that's held in one race holds up the mark in the precinct's others" with scenarios {
  with_two_races((Newsroom { eve, ann, .. }) => {
    expect report(ann, "west", 200, 600) == "held"
    for race in ["mayor", "levy"] { expect board(eve, race) == "500-300, 800 unknown" }
    expect queue(eve) == ["west collect 798"]
    expect eve.get("/jobs").int_at("jobs.0.max_ballots") == 100
  })
}

test "once nothing in a precinct is held, its maximum applies again" with scenarios {
  with_two_races((Newsroom { eve, ann, .. }) => {
    _ = report(ann, "west", 200, 600)
    _ = send_counts(ann, "west", [20, 60])
    expect board(eve) == "520-360, 100 unknown, unbeatable"
    expect board(eve, "levy") == "500-300, 100 unknown, unbeatable"

    expect report(ann, "west", 200, 600) == "held"
    _ = put_precinct(eve, "west", 1_000)
    expect board(eve, "levy") == "500-300, 1000 unknown"
  })
}

test "beside a held figure, another leaves as many ballots unknown until it's confirmed"
    with scenarios {
  with_two_races((Newsroom { eve, ann, .. }) => {
    _ = report(ann, "west", 200, 600)
    expect send_counts(ann, "west", [30, 40], ballot: levy).text_at("statuses.levy")
      == "unconfirmed"
    expect board(eve, "levy") == "530-340, 800 unknown"
    expect eve.get("/jobs").json_at("jobs.0.needs.0") == `{"race":"levy","reason":"needed_to_call"}`

    _ = send_counts(eve, "west", [30, 40], ballot: levy)
    expect board(eve, "levy") == "530-340, 0 unknown, unbeatable"
    expect board(eve) == "500-300, 800 unknown"
  })
}

test "a precinct's possible ballots are those of its largest held figure" with scenarios {
  with_two_races((Newsroom { eve, ann, .. }) => {
    _ = report(ann, "west", 200, 600)
    expect send_counts(ann, "west", [100, 50], ballot: levy).text_at("statuses.levy") == "held"
    for race in ["mayor", "levy"] { expect board(eve, race) == "500-300, 800 unknown" }

    _ = withdraw(eve, "west")
    for race in ["mayor", "levy"] {
      expect board(eve, race) == "500-300, 150 unknown, unbeatable"
    }
  })
}

test "a claim stays as it was until a report leaves none of the precinct's races missing"
    with scenarios {
  with_two_races((Newsroom { eve, ann, bo }) => {
    granted = claim_precinct(ann, "west").body
    wait(10m)
    expect send_counts(ann, "west", [200, 600]).text_at("statuses.mayor") == "held"
    expect eve.get("/precincts/west").json_at("claimed") == granted
    expect outcome(claim_precinct(bo, "west")) == "409 claimed"
    expect next_job(bo).status() == 204

    expect send_counts(ann, "west", [30, 40], ballot: levy).status() == 200
    expect not eve.get("/precincts/west").contains("claimed")
  })
}

test "a claim that outlasts a report still expires, and can be renewed or released" with scenarios {
  with_two_races((Newsroom { ann, bo, .. }) => {
    _ = claim_precinct(ann, "west")
    wait(20m)
    expect send_counts(ann, "west", [20, 60]).status() == 200
    wait(10m)
    expect send_counts(ann, "west", [21, 60]).status() == 200
    expect report(bo, "west", 21, 60) == "confirmed"

    wait(20m)
    expect claim_precinct(bo, "west").status() == 200
    wait(20m)
    expect outcome(claim_precinct(ann, "west")) == "409 claimed"
    expect release(bo, "west").status() == 204
  })
}

test "someone else's report of the last missing race doesn't end a claim" with scenarios {
  with_two_races((Newsroom { eve, ann, .. }) => {
    _ = report(ann, "west", 20, 60)
    expect send_counts(eve, "west", [30, 40], ballot: levy).status() == 200
    expect eve.get("/precincts/west").text_at("claimed.reporter") == "ann"
  })
}

test "reporters who ask at once are sent to different precincts" with scenarios {
  with_newsroom((Newsroom { eve, ann, bo }) => {
    sent_to =
      simulate(only: [], () => tasks.map([eve, ann, bo], it => next_job(it).text_at("precinct")))
    expect sent_to.sorted() == ["north", "south", "west"]
    expect next_job(ann).status() == 204
    wait(30m)
    expect next_job(ann).text_at("precinct") == "north"
  })
}

test "the editor can withdraw a figure, which is then missing again" with scenarios {
  with_newsroom((Newsroom { eve, ann, bo }) => {
    for reporter in [ann, bo] { _ = report(reporter, "north", 700, 200) }
    expect outcome(withdraw(ann, "north")) == "403 forbidden"
    expect withdraw(eve, "north").status() == 204
    expect outcome(withdraw(eve, "north")) == "404 not_found"
    expect board(eve) == "0-0, 1400 unknown"
    expect queue(eve)[0] == "north collect 100000"
  })
}

test "a correction that races with a confirmation is never left confirmed" with scenarios {
  with_newsroom((Newsroom { eve, ann, bo }) => {
    _ = report(ann, "north", 700, 200)
    _ = claim_precinct(bo, "north")
    _ = simulate(only: [], () => tasks.map_index(2, i => {
      if i == 0 {
        send_counts(ann, "north", [200, 700])
      } else {
        send_counts(bo, "north", [700, 200])
      }
    }))

    expect ["200-700, 1400 unknown", "700-200, 1400 unknown"].has(board(eve))
  })
}

test "whatever fails, an acknowledged report is kept, and a retry counts it once" with scenarios {
  with_newsroom((Newsroom { eve, ann, .. }) => {
    ids = ["north", "south"]
    for id in ids { _ = claim_precinct(ann, id) }
    replies = simulate(() => tasks.map(ids, id => send_counts(ann, id, [40, 30])))
    for i, reply in replies {
      if reply.end is :status(200) {
        expect eve.get("/races/mayor").text_at("precincts.{ids[i]}") == "unconfirmed"
      }
    }

    for id in ids { expect send_counts(ann, id, [40, 30]).status() == 200 }
    expect board(eve) == "80-60, 1400 unknown"
  })
}

test "a confirmed partial figure leaves just its uncounted ballots unknown" with scenarios {
  with_north_counting((Newsroom { eve, .. }) => {
    expect board(eve) == "500-200, 1100 unknown"
    expect eve.get("/races/mayor").int_at("lead") == 300
    expect eve.get("/races/mayor").int_at("partial_precincts") == 1
    expect eve.get("/precincts/north").int_at("races.mayor.uncounted") == 150
    expect job_in(eve, :north) == "collect for partial, 333"

    expect send_counts(eve, "north", [500, 200], uncounted: 150).text_at("statuses.mayor")
      == "confirmed"
    expect board(eve) == "500-200, 250 unknown, unbeatable"
    expect job_in(eve, :north) == "collect for partial, 0"
  })
}

test "a confirmation has to match the uncounted ballots too" with scenarios {
  with_north_counting((Newsroom { eve, ann, .. }) => {
    expect send_counts(eve, "north", [500, 200], uncounted: 200).text_at("statuses.mayor")
      == "unconfirmed"
    expect job_in(eve, :north) == "confirm for disputed, 333"
    expect send_counts(ann, "north", [500, 200], uncounted: 200).text_at("statuses.mayor")
      == "confirmed"
    expect board(eve) == "500-200, 300 unknown"
    expect job_in(eve, :north) == "collect for partial, 67"

    expect release(ann, "north").status() == 204
    expect next_job(ann).text_at("precinct") == "north"
  })
}

test "a figure's size decides whether it's held, a high turnout or empty" with scenarios {
  with_north_counting((Newsroom { eve, ann, .. }) => {
    expect send_counts(ann, "north", [500, 200], uncounted: 301).text_at("statuses.mayor") == "held"
    expect board(eve) == "0-0, 1101 unknown"
    expect eve.get("/races").int_at("races.0.partial_precincts") == 1

    expect send_counts(ann, "north", [500, 200], uncounted: 300).text_at("statuses.mayor")
      == "unconfirmed"
    expect job_in(eve, :north) == "confirm for high_turnout, 333"

    _ = send_counts(ann, "north", [0, 0], uncounted: 850)
    expect job_in(eve, :north) == "collect for partial, 100000"
  })
}

test "an `uncounted` that's out of range is refused, and changes nothing" with scenarios {
  with_north_counting((Newsroom { eve, ann, .. }) => {
    earlier = eve.get("/precincts/north").body
    for bad in [-1, 10_000_001] {
      expect outcome(send_counts(ann, "north", [510, 200], uncounted: bad)) == "400 bad_request"
    }

    expect eve.get("/precincts/north").body == earlier
    expect send_counts(ann, "north", [510, 200], uncounted: 10_000_000).text_at("statuses.mayor")
      == "held"
  })
}

test "a claim stays as it was until a report leaves nothing uncounted" with scenarios {
  with_newsroom((Newsroom { eve, ann, .. }) => {
    granted = claim_precinct(ann, "north").body
    for uncounted in [150, 301, 1] {
      wait(5m)
      expect send_counts(ann, "north", [500, 200], uncounted).status() == 200
      expect eve.get("/precincts/north").json_at("claimed") == granted
    }

    _ = send_counts(ann, "north", [501, 200])
    expect not eve.get("/precincts/north").contains("claimed")
  })
}

test "a reporter is sent back to her own partial figure, unless it's held" with scenarios {
  with_north_counting((Newsroom { ann, .. }) => {
    (uncounted, place) = each((150, "north"), (300, "north"), (301, "west"))
    _ = send_counts(ann, "north", [500, 200], uncounted)
    expect release(ann, "north").status() == 204
    expect next_job(ann).text_at("precinct") == place
  })
}

test "a confirmed figure is banked until the batch that continues it is confirmed" with scenarios {
  with_north_banked((Newsroom { eve, .. }) => {
    if each(false, true) { crash_and_restart() }

    north = eve.get("/precincts/north")
    expect north.json_at("races.mayor")
      == `{"status":"unconfirmed","counts":{"Ada":580,"Ben":260},"reported_by":"bo",`
        + `"banked":{"counts":{"Ada":500,"Ben":200},"uncounted":150}}`
    expect not north.contains("claimed") and job_in(eve, :north) == "none"
    expect board(eve) == "580-260, 250 unknown, unbeatable" and confirmed_votes(eve) == "500-200"
    expect eve.get("/races/mayor").int_at("partial_precincts") == 0

    _ = send_counts(eve, "north", [580, 260])
    expect board(eve) == "580-260, 100 unknown, unbeatable" and confirmed_votes(eve) == "580-260"
    expect not eve.get("/precincts/north").contains("banked")
  })
}

test "a bank ends for good at a report that doesn't continue it" with scenarios {
  with_north_banked((Newsroom { eve, bo, .. }) => {
    _ = send_counts(bo, "north", [570, 270])
    expect board(eve) == "570-270, 250 unknown, unbeatable" and confirmed_votes(eve) == "500-200"
    expect job_in(eve, :north) == "none"

    _ = send_counts(bo, "north", [499, 270])
    expect board(eve) == "499-270, 1100 unknown" and confirmed_votes(eve) == "0-0"
    expect job_in(eve, :north) == "confirm for disputed, 435"

    _ = send_counts(bo, "north", [570, 270])
    expect board(eve) == "570-270, 1100 unknown" and confirmed_votes(eve) == "0-0"
  })
}

test "a bank is ignored while it's over the maximum, and ends with a withdrawal" with scenarios {
  with_north_banked((Newsroom { eve, .. }) => {
    expect outcome(put_precinct(eve, "north", 845)) == "409 drops_ballots"
    expect put_precinct(eve, "north", 845, drop_ballots: true).status() == 200
    north = eve.get("/precincts/north")
    expect north.text_at("races.mayor.status") == "unconfirmed" and not north.contains("banked")
    expect board(eve) == "580-260, 950 unknown" and confirmed_votes(eve) == "0-0"
    expect last_confirmed(eve, "north") == `{"counts":{"Ada":500,"Ben":200},"uncounted":150}`
    expect job_in(eve, :north) == "confirm for over_maximum, 265"

    for maximum in [850, 1_000] {
      _ = put_precinct(eve, "north", maximum)
      expect eve.get("/precincts/north").int_at("races.mayor.banked.uncounted") == 150
      expect board(eve) == "580-260, 250 unknown, unbeatable"
    }

    _ = withdraw(eve, "north")
    _ = send_counts(eve, "north", [580, 260])
    expect board(eve) == "580-260, 1100 unknown" and confirmed_votes(eve) == "0-0"
  })
}

test "a held figure that two people agree on is banked, in case the maximum is raised"
    with scenarios {
  with_north_counting((Newsroom { eve, ann, .. }) => {
    for client in [ann, eve] { _ = send_counts(client, "north", [500, 200], uncounted: 301) }
    _ = send_counts(ann, "north", [580, 260])
    expect board(eve) == "580-260, 1101 unknown" and confirmed_votes(eve) == "0-0"

    _ = put_precinct(eve, "north", 1_001)
    expect board(eve) == "580-260, 401 unknown" and confirmed_votes(eve) == "500-200"
  })
}

test "a first figure that's held raises the unknown ballots, even beside a next batch"
    with scenarios {
  with_north_counting((Newsroom { eve, ann, .. }) => {
    _ = put_race(eve, "judge", ["north"])
    body = `{"counts":{"mayor":{"Ada":540,"Ben":230},"judge":{"Ada":700,"Ben":230}},"uncounted":80}`
    expect ann.post("/precincts/north/reports", body).text_at("statuses.judge") == "held"
    expect board(eve) == "540-230, 1110 unknown"
  })
}

test "a batch that races with a confirmation banks only what two people agreed on" with scenarios {
  with_north_counting((Newsroom { eve, ann, .. }) => {
    _ = simulate(only: [], () => tasks.map_index(2, i => {
      if i == 0 {
        send_counts(eve, "north", [500, 200], uncounted: 150)
      } else {
        send_counts(ann, "north", [580, 260], uncounted: 0)
      }
    }))

    expect [("580-260, 250 unknown, unbeatable", "500-200"), ("500-200, 1100 unknown", "0-0")].has(
      (board(eve), confirmed_votes(eve))
    )
  })
}

test "a last batch that changes the leader is a job until it's confirmed" with scenarios {
  with_last_batch_due(350, (Newsroom { eve, ann, .. }) => {
    expect board(eve) == "600-550, 1500 unknown"
    _ = send_counts(ann, "north", [600, 400])
    expect board(eve) == "700-750, 1500 unknown"
    expect job_in(eve, :north) == "confirm for swings_lead, 589"

    _ = send_counts(eve, "north", [600, 400])
    expect job_in(eve, :north) == "none"
  })
}

test "a last batch that breaks a tie is a job, and one that widens a lead isn't" with scenarios {
  (ben, lead, job) = each((400, 100, "confirm for swings_lead, 298"), (450, 150, "none"))
  with_last_batch_due(ben, (Newsroom { eve, ann, .. }) => {
    _ = send_counts(ann, "north", [600, 400])
    race = eve.get("/races/mayor")
    expect race.text_at("leader") == "Ben" and race.int_at("lead") == lead
    expect job_in(eve, :north) == job
  })
}

test "a wait keeps a job listed, but nobody is sent until it ends" with scenarios {
  with_north_counting((Newsroom { eve, ann, bo }) => {
    asked = Clock.now()
    expect put_wait(ann, "north", 20).status() == 204
    if each(false, true) { crash_and_restart() }

    north = eve.get("/precincts/north")
    expect not north.contains("claimed")
    expect 20m - 1s < json.decode<Moment>(north.json_at("waiting_until")) - asked < 20m + 1s
    expect queue(eve) == ["north collect 333", "west collect 34"]
    expect eve.get("/jobs").text_at("jobs.0.waiting_until") == north.text_at("waiting_until")
    expect next_job(bo).text_at("precinct") == "west"
    wait(19m)
    expect next_job(ann).status() == 204

    if each(false, true) { wait(1m) } else { expect put_wait(eve, "north", 0).status() == 204 }
    for path in ["/precincts/north", "/jobs"] { expect not eve.get(path).contains("waiting_until") }
    expect next_job(ann).text_at("precinct") == "north"
  })
}

test "a wait leaves others' claims alone, and outlasts them until a report" with scenarios {
  with_north_counting((Newsroom { eve, ann, bo }) => {
    expect put_wait(eve, "north", 60).status() == 204
    earlier = eve.get("/precincts/north")
    expect earlier.text_at("claimed.reporter") == "ann"
    expect release(ann, "north").status() == 204
    expect claim_precinct(bo, "north").status() == 200
    expect outcome(send_counts(bo, "north", [5, 3], ballot: judge)) == "400 unknown_race"
    expect eve.get("/precincts/north").text_at("waiting_until") == earlier.text_at("waiting_until")

    expect send_counts(bo, "north", [540, 230], uncounted: 80).status() == 200
    north = eve.get("/precincts/north")
    expect not north.contains("waiting_until") and not north.contains("banked")
    expect north.text_at("claimed.reporter") == "bo"
    expect job_in(eve, :north) == "collect for partial, 322"
  })
}

test "a refused wait changes nothing" with scenarios {
  with_north_counting((Newsroom { eve, ann, bo }) => {
    expect put_wait(eve, "north", 180).status() == 204
    earlier = eve.get("/precincts/north").body
    expect outcome(put_wait(bo, "north", each(0, 20))) == "409 not_claimed"
    for bad in [-1, 181] {
      expect outcome(put_wait(ann, "north", bad)) == "400 bad_request"
    }

    for bad in [`{}`, `{"minutes":1.5}`] {
      expect outcome(ann.put("/precincts/north/wait", bad)) == "400 bad_request"
    }

    for client in [eve, ann] {
      expect outcome(put_wait(client, "east", 20)) == "404 not_found"
    }

    expect outcome(put_wait(ann, "east", 181)) == "400 bad_request"
    expect eve.get("/precincts/north").body == earlier
  })
}

test "a wait on an expired claim is taken once, unless someone else has been sent" with scenarios {
  with_newsroom((Newsroom { ann, bo, .. }) => {
    for id in ["north", "south"] { _ = claim_precinct(ann, id) }
    wait(1h)
    _ = claim_precinct(bo, "south")
    expect put_wait(ann, "north", 20).status() == 204
    for id in ["north", "south"] { expect outcome(put_wait(ann, id, 20)) == "409 not_claimed" }
  })
}

test "a shorter wait replaces a longer one, and deleting a precinct ends its wait" with scenarios {
  with_newsroom((Newsroom { eve, .. }) => {
    _ = put_precinct(eve, "east", 100)
    for id in ["north", "east"] { expect put_wait(eve, id, 60).status() == 204 }
    _ = put_wait(eve, "north", 5)
    _ = eve.delete("/precincts/east")
    expect put_precinct(eve, "east", 100).status() == 201
    wait(5m)
    expect not eve.get("/precincts").contains("waiting_until")
  })
}

test "nobody is sent to a precinct between its claim's end and its wait's start" with scenarios {
  with_north_counting((Newsroom { ann, bo, .. }) => {
    replies = simulate(only: [], () => tasks.map_index(2, i => {
      if i == 0 { put_wait(ann, "north", 20) } else { next_job(bo) }
    }))

    expect replies[0].status() == 204 and replies[1].text_at("precinct") == "west"
  })
}

test "a confirmed figure that's contradicted stays in sight until two agree again" with scenarios {
  with_north_confirmed(1_000, 100, (500, 200), (Newsroom { eve, ann, bo }) => {
    cy = hire(eve, "cy")
    for (ada, ben, score) in [(200, 500, 333), (300, 300, 100_000)] {
      _ = report(cy, "north", ada, ben)
      expect job_in(eve, :north) == "confirm for disputed, {score}"
      expect last_confirmed(eve, "north") == `{"counts":{"Ada":500,"Ben":200},"uncounted":0}`
      expect board(eve) == "{ada}-{ben}, 1100 unknown" and confirmed_votes(eve) == "0-0"
    }

    crash_and_restart()
    expect outcome(name_candidates(eve, ["Ben", "Ada"])) == "409 has_figures"
    expect name_candidates(eve, ["Ada", "Benjamin"]).status() == 200
    expect last_confirmed(eve, "north") == `{"counts":{"Ada":500,"Benjamin":200},"uncounted":0}`

    mended = mayor_as(["Ada", "Benjamin"])
    _ = claim_precinct(ann, "north")
    expect send_counts(ann, "north", [500, 200], ballot: mended).text_at("statuses.mayor")
      == "unconfirmed"
    expect board(eve) == "500-200, 1100 unknown" and last_confirmed(eve, "north") != "none"

    _ = claim_precinct(bo, "north")
    expect send_counts(bo, "north", [500, 200], ballot: mended).text_at("statuses.mayor")
      == "confirmed"
    expect board(eve) == "500-200, 100 unknown, unbeatable"
    expect last_confirmed(eve, "north") == "none"
  })
}

test "one person can't drop ballots that two agreed on" with scenarios {
  with_uncounted_forgotten((Newsroom { eve, ann, bo }) => {
    expect last_confirmed(eve, "west") == `{"counts":{"Ada":150,"Ben":150},"uncounted":900}`
    expect board(eve) == "1060-460, 1200 unknown"
    expect job_in(eve, :west) == "confirm for over_maximum, 200"

    _ = send_counts(bo, "west", [140, 160])
    if each(false, true) { crash_and_restart() }

    expect board(eve) == "1040-460, 1200 unknown"
    expect job_in(eve, :west) == "confirm for over_maximum, 207"
    expect next_job(bo).status() == 204 and next_job(ann).text_at("precinct") == "west"

    _ = send_counts(ann, "west", [140, 160])
    expect board(eve) == "1040-460, 0 unknown, unbeatable"
    expect last_confirmed(eve, "west") == "none"
  })
}

test "a last confirmed figure's ballots stay possible in the precinct's other races"
    with scenarios {
  with_uncounted_forgotten((Newsroom { eve, ann, .. }) => {
    _ = put_race(eve, "levy", ["north", "west"], ["Yes", "No"])
    _ = claim_precinct(ann, "north")
    for client in [ann, eve] { _ = send_counts(client, "north", [900, 300], ballot: levy) }
    expect board(eve) == "1060-460, 1200 unknown" and board(eve, "levy") == "900-300, 1200 unknown"

    if each(false, true) {
      _ = withdraw(eve, "west")
      for race in ["mayor", "levy"] {
        expect board(eve, race) == "900-300, 500 unknown, unbeatable"
      }
    } else {
      _ = put_precinct(eve, "west", 1_200)
      expect board(eve) == "1060-460, 900 unknown" and board(eve, "levy") == "900-300, 1200 unknown"
      expect eve.get("/precincts/west").int_at("races.mayor.banked.uncounted") == 900
      expect last_confirmed(eve, "west") == "none"
    }
  })
}

test "continuing someone's figure doesn't let a reporter contradict it with no dispute"
    with scenarios {
  with_newsroom((Newsroom { eve, ann, bo }) => {
    _ = put_precinct(eve, "west", 5_000)
    _ = put_race(eve, "mayor", ["north", "west"])
    _ = claim_precinct(ann, "north")
    _ = send_counts(ann, "north", [300, 200], uncounted: 300)
    _ = release(ann, "north")

    (corrector, job) = each((bo, "confirm for disputed, 333"), (ann, "none"))
    _ = claim_precinct(corrector, "north")
    for (ada, uncounted) in [(310, 290), (305, 295)] {
      expect send_counts(corrector, "north", [ada, 200], uncounted).status() == 200
      expect job_in(eve, :north).starts_with("collect for partial")
    }

    crash_and_restart()
    expect send_counts(corrector, "north", [100, 400]).status() == 200
    expect job_in(eve, :north) == job and last_confirmed(eve, "north") == "none"
  })
}

// The next two tests find each route by themselves, and start from the requests that this sends.
fn set_up_newsroom(name: Str) -> Customer {
  editor = log_in("eve")
  reporter = hire(editor, name)
  spare_id = add_reporter(editor, "{name}-spare").text_at("id")
  _ = set_password(editor, spare_id, "{name}-spare password")
  spare = log_in("{name}-spare")
  _ = dismiss(editor, spare_id)
  (north, south) = ("{name}-north", "{name}-south")
  for id in [north, south, "{name}-unused"] {
    _ = put_precinct(editor, id, 100, drop_ballots: true)
  }

  _ = put_race(editor, "{name}-mayor", [north, south], drop_ballots: true)
  _ = put_race(editor, "{name}-judge", [south], drop_ballots: false)
  _ = put_wait(editor, north, 20)
  for id in [north, south] { _ = claim_precinct(reporter, id) }
  votes = Map<Text, Int>.of_pairs([("Ada", 60), ("Ben", 30)])
  both_races = Map.of(["mayor", "judge"], race => ("{name}-{race}", votes))
  for client in [reporter, editor] { _ = send_report(client, south, both_races, uncounted: 5) }

  _ = withdraw(editor, south, "{name}-judge")
  Customer {
    people: [editor, reporter],
    refused: [
      (reporter, "PUT DELETE /precincts/:id"),
      (reporter, "PUT DELETE /races/*"),
      (reporter, "DELETE /precincts/:id/reports/:race"),
      (reporter, "GET POST DELETE /reporters/*"),
      (spare, "/* except /login /healthz"),
    ],
  }
}

test "strangers see nothing, and reporters can't use the editor's routes" with scenarios {
  set_time_limit(5m)
  access_test.run(with_server, set_up_newsroom, [:shared("/*")])
}

test "no sequence of requests breaks a rule" (seed: request_search.Seed) with scenarios {
  request_search.run(with_server, seed, set_up_newsroom)
}
