// Waits, which keep reporters from being sent to a precinct.
import json
import tasks
import server/scenarios { wait }
import ../harness/nights {
  crash_and_restart, Newsroom, with_newsroom, with_north_and_west, with_north_counting,
}
import ../harness/readings { job_in, outcome, queue }
import ../harness/requests {
  account_id, claim_precinct, dismiss, judge, next_job, put_precinct, put_wait, release,
  send_counts, withdraw,
}

test "a wait keeps a job listed, but nobody is sent until it ends" with scenarios {
  with_north_counting((Newsroom { eve, ann, bo }) => {
    asked = Clock.now()
    expect put_wait(ann, "north", 20).status() == 204
    if each(false, true) { crash_and_restart() }

    north = eve.get("/precincts/north")
    expect not north.contains("claimed")
    expect 20m - 1s < json.decode<Moment>(north.json_at("waiting_until")) - asked < 20m + 1s
    expect queue(eve) == ["north collect 333", "west collect 34"]
    expect eve.get("/jobs").text_at("jobs.0.waiting_until") == north.text_at("waiting_until")
    expect next_job(bo).text_at("precinct") == "west"
    wait(19m)
    expect next_job(ann).status() == 204

    if each(false, true) { wait(1m) } else { expect put_wait(eve, "north", 0).status() == 204 }
    for path in ["/precincts/north", "/jobs"] { expect not eve.get(path).contains("waiting_until") }
    expect next_job(ann).text_at("precinct") == "north"
  })
}

test "a wait leaves others' claims alone, and outlasts them until a report" with scenarios {
  with_north_counting((Newsroom { eve, ann, bo }) => {
    expect put_wait(eve, "north", 60).status() == 204
    earlier = eve.get("/precincts/north")
    expect earlier.text_at("claimed.reporter") == "ann"
    expect release(ann, "north").status() == 204
    expect claim_precinct(bo, "north").status() == 200
    expect outcome(send_counts(bo, "north", [5, 3], ballot: judge)) == "400 unknown_race"
    expect eve.get("/precincts/north").text_at("waiting_until") == earlier.text_at("waiting_until")

    expect send_counts(bo, "north", [540, 230], uncounted: 80).status() == 200
    north = eve.get("/precincts/north")
    expect not north.contains("waiting_until") and not north.contains("banked")
    expect north.text_at("claimed.reporter") == "bo"
    expect job_in(eve, :north) == "collect for partial, 322"
  })
}

test "a wait outlasts a withdrawal and a dismissal, and one of 0 minutes still ends a claim"
    with scenarios {
  with_north_and_west((Newsroom { eve, ann, bo }) => {
    _ = claim_precinct(ann, "north")
    _ = send_counts(ann, "north", [300, 200], uncounted: 100)
    _ = put_wait(ann, "north", 60)
    until = eve.get("/precincts/north").text_at("waiting_until")
    expect withdraw(eve, "north").status() == 204
    expect dismiss(eve, account_id("ann")).status() == 204
    expect eve.get("/precincts/north").text_at("waiting_until") == until
    expect job_in(eve, :north) == "collect for missing, 100000"

    expect next_job(bo).text_at("precinct") == "west"
    expect next_job(bo).status() == 204
    expect put_wait(bo, "west", 0).status() == 204
    west = eve.get("/precincts/west")
    expect not west.contains("claimed") and not west.contains("waiting_until")
  })
}

test "a refused wait changes nothing" with scenarios {
  with_north_counting((Newsroom { eve, ann, bo }) => {
    expect put_wait(eve, "north", 180).status() == 204
    earlier = eve.get("/precincts/north").body
    expect outcome(put_wait(bo, "north", each(0, 20))) == "409 not_claimed"
    for bad in [-1, 181] {
      expect outcome(put_wait(ann, "north", bad)) == "400 bad_request"
    }

    for bad in [`{}`, `{"minutes":1.5}`] {
      expect outcome(ann.put("/precincts/north/wait", bad)) == "400 bad_request"
    }

    for client in [eve, ann] {
      expect outcome(put_wait(client, "east", 20)) == "404 not_found"
    }

    expect outcome(put_wait(ann, "east", 181)) == "400 bad_request"
    expect eve.get("/precincts/north").body == earlier
  })
}

test "a wait on an expired claim is taken once, unless someone else has been sent" with scenarios {
  with_newsroom((Newsroom { ann, bo, .. }) => {
    for id in ["north", "south"] { _ = claim_precinct(ann, id) }
    wait(1h)
    _ = claim_precinct(bo, "south")
    expect put_wait(ann, "north", 20).status() == 204
    for id in ["north", "south"] { expect outcome(put_wait(ann, id, 20)) == "409 not_claimed" }
  })
}

test "a shorter wait replaces a longer one, and deleting a precinct ends its wait" with scenarios {
  with_newsroom((Newsroom { eve, .. }) => {
    _ = put_precinct(eve, "east", 100)
    for id in ["north", "east"] { expect put_wait(eve, id, 60).status() == 204 }
    _ = put_wait(eve, "north", 5)
    _ = eve.delete("/precincts/east")
    expect put_precinct(eve, "east", 100).status() == 201
    wait(5m)
    expect not eve.get("/precincts").contains("waiting_until")
  })
}

test "nobody is sent to a precinct between its claim's end and its wait's start" with scenarios {
  with_north_counting((Newsroom { ann, bo, .. }) => {
    replies = simulate(only: [], () => tasks.map_index(2, i => {
      if i == 0 { put_wait(ann, "north", 20) } else { next_job(bo) }
    }))

    expect replies[0].status() == 204 and replies[1].text_at("precinct") == "west"
  })
}
