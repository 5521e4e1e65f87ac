// Which figures are jobs, how the jobs rank, and who is sent to them.
import tasks
import server/scenarios { wait }
import ../harness/nights {
  Newsroom, with_last_batch_due, with_newsroom, with_north_and_west, with_north_counting,
  with_server,
}
import ../harness/readings { board, job_in, outcome, queue }
import ../harness/requests {
  judge, levy, log_in, mayor, next_job, put_precinct, put_race, release, report, send_counts,
}

test "a small precinct in a close race outranks a larger one in a wide race" with scenarios {
  with_newsroom((Newsroom { eve, ann, bo }) => {
    expect queue(ann) == ["north collect 100000", "south collect 30000", "west collect 10000"]
    _ = put_precinct(eve, "east", 100)
    _ = put_race(eve, "judge", ["east", "west"])
    _ = send_counts(eve, "east", [41, 40], ballot: judge)
    _ = report(ann, "north", 549, 250)
    expect queue(ann) == ["west collect 5034", "south collect 100"]

    // With the mayor's race settled, South is still wanted, but last.
    for reporter in [ann, bo] { _ = report(reporter, "north", 700, 200) }
    expect queue(ann) == ["west collect 5000", "south collect 0"]
    expect ann.get("/jobs?limit=1").int_at("jobs.size") == 1
    expect ann.get("/jobs?limit=1").int_at("total") == 2
  })
}

test "of jobs with the same score, the larger precinct comes first" with scenarios {
  with_newsroom((Newsroom { eve, ann, bo }) => {
    _ = put_precinct(eve, "south", 99)
    for reporter in [ann, bo] { _ = report(reporter, "north", 700, 200) }
    expect queue(eve) == ["west collect 0", "south collect 0"]
  })
}

test "jobs that tie go by precinct id, and 50 are listed unless a limit says otherwise"
    with scenarios {
  with_server(() => {
    eve = log_in("eve")
    ids = List.filled_by(60, i => "p{(i + 1).zero_pad(2)}")
    for id in reverse ids { _ = put_precinct(eve, id, 100) }
    _ = put_race(eve, "mayor", ids.reversed())
    for (path, count) in [("/jobs", 50), ("/jobs?limit=1000", 60)] {
      page = eve.get(path)
      listed = List.filled_by(page.int_at("jobs.size"), i => page.text_at("jobs.{i}.precinct"))
      expect page.int_at("total") == 60 and listed == ids[..count]
    }

    for bad in ["0", "1001", "all"] {
      expect outcome(eve.get("/jobs?limit={bad}")) == "400 bad_request"
    }
  })
}

test "a job is to collect if any of its races is missing, whichever comes last" with scenarios {
  with_newsroom((Newsroom { eve, .. }) => {
    for race in ["judge", "mayor"] { _ = put_race(eve, race, ["west"]) }
    _ = send_counts(eve, "west", [0, 0], ballot: each(judge, mayor))
    expect queue(eve) == ["west collect 20000"]
  })
}

test "a decisive figure becomes a job for someone else, until it's confirmed" with scenarios {
  with_newsroom((Newsroom { eve, ann, bo }) => {
    expect next_job(ann).text_at("precinct") == "north"
    _ = send_counts(ann, "north", [700, 200])
    expect next_job(ann).text_at("precinct") == "south"

    job = next_job(bo)
    expect job.text_at("precinct") == "north" and job.text_at("kind") == "confirm"
    expect job.json_at("needs") == `[{"race":"mayor","reason":"needed_to_call"}]`
    expect eve.get("/jobs").text_at("jobs.0.claimed.reporter") == "bo"

    _ = send_counts(bo, "north", [700, 200])
    expect queue(eve) == ["south collect 0", "west collect 0"]
  })
}

test "a last batch that changes the leader is a job until it's confirmed" with scenarios {
  with_last_batch_due(350, (Newsroom { eve, ann, .. }) => {
    expect board(eve) == "600-550, 1500 unknown"
    _ = send_counts(ann, "north", [600, 400])
    expect board(eve) == "700-750, 1500 unknown"
    expect job_in(eve, :north) == "confirm for swings_lead, 589"

    _ = send_counts(eve, "north", [600, 400])
    expect job_in(eve, :north) == "none"
  })
}

test "a last batch that breaks a tie is a job, and one that widens a lead isn't" with scenarios {
  (ben, lead, job) = each((400, 100, "confirm for swings_lead, 298"), (450, 150, "none"))
  with_last_batch_due(ben, (Newsroom { eve, ann, .. }) => {
    _ = send_counts(ann, "north", [600, 400])
    race = eve.get("/races/mayor")
    expect race.text_at("leader") == "Ben" and race.int_at("lead") == lead
    expect job_in(eve, :north) == job
  })
}

test "the next job has only the races that its caller can help with" with scenarios {
  with_north_and_west((Newsroom { eve, ann, .. }) => {
    _ = put_race(eve, "levy", ["north", "west"], levy.names)
    _ = report(ann, "north", 0, 0)
    expect release(ann, "north").status() == 204
    expect queue(eve)[0] == "north collect 200000"
    expect eve.get("/jobs").json_at("jobs.0.needs")
      == `[{"race":"levy","reason":"missing"},{"race":"mayor","reason":"no_votes"}]`

    job = next_job(ann)
    expect job.text_at("precinct") == "north" and job.int_at("score") == 100_000
    expect job.json_at("needs") == `[{"race":"levy","reason":"missing"}]`
  })
}

test "a held figure that two people agree on stays listed, but nobody is sent" with scenarios {
  with_newsroom((Newsroom { eve, ann, bo }) => {
    _ = put_race(eve, "mayor", ["west"])
    _ = report(ann, "west", 70, 50)
    expect next_job(ann).status() == 204
    expect next_job(bo).text_at("needs.0.reason") == "over_maximum"
    _ = send_counts(bo, "west", [70, 50])
    expect queue(eve) == ["west confirm 12000"]
    for client in [eve, ann, bo] { expect next_job(client).status() == 204 }

    _ = put_precinct(eve, "west", 150)
    expect queue(eve).is_empty()
  })
}

test "a reporter is sent back to her own partial figure, unless it's held" with scenarios {
  with_north_counting((Newsroom { ann, .. }) => {
    (uncounted, place) = each((150, "north"), (300, "north"), (301, "west"))
    _ = send_counts(ann, "north", [500, 200], uncounted)
    expect release(ann, "north").status() == 204
    expect next_job(ann).text_at("precinct") == place
  })
}

test "reporters who ask at once are sent to different precincts" with scenarios {
  with_newsroom((Newsroom { eve, ann, bo }) => {
    sent_to =
      simulate(only: [], () => tasks.map([eve, ann, bo], it => next_job(it).text_at("precinct")))
    expect sent_to.sorted() == ["north", "south", "west"]
    expect next_job(ann).status() == 204
    wait(30m)
    expect next_job(ann).text_at("precinct") == "north"
  })
}
