// Reports that take back what someone else said: disputes, and last confirmed figures.
import server/scenarios
import ../harness/nights {
  crash_and_restart, Newsroom, with_newsroom, with_north_and_west, with_north_confirmed,
  with_uncounted_forgotten,
}
import ../harness/readings { board, confirmed_votes, job_in, last_confirmed, outcome, queue }
import ../harness/requests {
  claim_precinct, hire, levy, mayor_as, name_candidates, next_job, put_precinct, put_race, release,
  report, send_counts, withdraw,
}

test "a disputed figure is a job until a second person agrees" with scenarios {
  with_newsroom((Newsroom { eve, ann, bo }) => {
    _ = report(ann, "west", 30, 40)
    expect queue(eve).size == 2
    _ = report(bo, "west", 31, 40)
    expect eve.get("/jobs").json_at("jobs.2.needs") == `[{"race":"mayor","reason":"disputed"}]`
    _ = report(ann, "west", 31, 40)
    expect queue(eve).size == 2
  })
}

test "a withdrawal ends a dispute" with scenarios {
  with_north_and_west((Newsroom { eve, ann, bo }) => {
    _ = report(ann, "north", 300, 200)
    _ = report(bo, "north", 200, 300)
    expect job_in(eve, :north) == "confirm for disputed, 991"

    expect withdraw(eve, "north").status() == 204
    expect report(bo, "north", 200, 300) == "unconfirmed"
    expect queue(eve) == ["west collect 100"]
  })
}

test "continuing someone's figure doesn't let a reporter contradict it with no dispute"
    with scenarios {
  with_newsroom((Newsroom { eve, ann, bo }) => {
    _ = put_precinct(eve, "west", 5_000)
    _ = put_race(eve, "mayor", ["north", "west"])
    _ = claim_precinct(ann, "north")
    _ = send_counts(ann, "north", [300, 200], uncounted: 300)
    _ = release(ann, "north")

    (corrector, job) = each((bo, "confirm for disputed, 333"), (ann, "none"))
    _ = claim_precinct(corrector, "north")
    for (ada, uncounted) in [(310, 290), (305, 295)] {
      expect send_counts(corrector, "north", [ada, 200], uncounted).status() == 200
      expect job_in(eve, :north).starts_with("collect for partial")
    }

    crash_and_restart()
    expect send_counts(corrector, "north", [100, 400]).status() == 200
    expect job_in(eve, :north) == job and last_confirmed(eve, "north") == "none"
  })
}

test "a confirmed figure that's contradicted stays in sight until two agree again" with scenarios {
  with_north_confirmed(1_000, 100, (500, 200), (Newsroom { eve, ann, bo }) => {
    cy = hire(eve, "cy")
    for (ada, ben, score) in [(200, 500, 333), (300, 300, 100_000)] {
      _ = report(cy, "north", ada, ben)
      expect job_in(eve, :north) == "confirm for disputed, {score}"
      expect last_confirmed(eve, "north") == `{"counts":{"Ada":500,"Ben":200},"uncounted":0}`
      expect board(eve) == "{ada}-{ben}, 1100 unknown" and confirmed_votes(eve) == "0-0"
    }

    crash_and_restart()
    expect outcome(name_candidates(eve, ["Ben", "Ada"])) == "409 has_figures"
    expect name_candidates(eve, ["Ada", "Benjamin"]).status() == 200
    expect last_confirmed(eve, "north") == `{"counts":{"Ada":500,"Benjamin":200},"uncounted":0}`

    mended = mayor_as(["Ada", "Benjamin"])
    _ = claim_precinct(ann, "north")
    expect send_counts(ann, "north", [500, 200], ballot: mended).text_at("statuses.mayor")
      == "unconfirmed"
    expect board(eve) == "500-200, 1100 unknown" and last_confirmed(eve, "north") != "none"

    _ = claim_precinct(bo, "north")
    expect send_counts(bo, "north", [500, 200], ballot: mended).text_at("statuses.mayor")
      == "confirmed"
    expect board(eve) == "500-200, 100 unknown, unbeatable"
    expect last_confirmed(eve, "north") == "none"
  })
}

test "one person can't drop ballots that two agreed on" with scenarios {
  with_uncounted_forgotten((Newsroom { eve, ann, bo }) => {
    expect last_confirmed(eve, "west") == `{"counts":{"Ada":150,"Ben":150},"uncounted":900}`
    expect board(eve) == "1060-460, 1200 unknown"
    expect job_in(eve, :west) == "confirm for over_maximum, 200"

    _ = send_counts(bo, "west", [140, 160])
    if each(false, true) { crash_and_restart() }

    expect board(eve) == "1040-460, 1200 unknown"
    expect job_in(eve, :west) == "confirm for over_maximum, 207"
    expect next_job(bo).status() == 204 and next_job(ann).text_at("precinct") == "west"

    _ = send_counts(ann, "west", [140, 160])
    expect board(eve) == "1040-460, 0 unknown, unbeatable"
    expect last_confirmed(eve, "west") == "none"
  })
}

test "a last confirmed figure's ballots stay possible in the precinct's other races"
    with scenarios {
  with_uncounted_forgotten((Newsroom { eve, ann, .. }) => {
    _ = put_race(eve, "levy", ["north", "west"], ["Yes", "No"])
    _ = claim_precinct(ann, "north")
    for client in [ann, eve] { _ = send_counts(client, "north", [900, 300], ballot: levy) }
    expect board(eve) == "1060-460, 1200 unknown" and board(eve, "levy") == "900-300, 1200 unknown"

    if each(false, true) {
      _ = withdraw(eve, "west")
      for race in ["mayor", "levy"] {
        expect board(eve, race) == "900-300, 500 unknown, unbeatable"
      }
    } else {
      _ = put_precinct(eve, "west", 1_200)
      expect board(eve) == "1060-460, 900 unknown" and board(eve, "levy") == "900-300, 1200 unknown"
      expect eve.get("/precincts/west").int_at("races.mayor.banked.uncounted") == 900
      expect last_confirmed(eve, "west") == "none"
    }
  })
}
