// Claiming a precinct, what a claim allows, and when it ends.
import tasks
import server/scenarios { wait }
import ../harness/nights { Newsroom, with_newsroom, with_two_races }
import ../harness/readings { outcome }
import ../harness/requests {
  account_id, claim_precinct, dismiss, levy, next_job, put_precinct, release, report, send_counts,
}

test "a claim keeps others out for 30 minutes from when it was last made" with scenarios {
  with_newsroom((Newsroom { ann, bo, .. }) => {
    expect outcome(claim_precinct(ann, "nowhere")) == "404 not_found"
    expect claim_precinct(ann, "north").text_at("reporter") == "ann"
    wait(20m)
    expect claim_precinct(ann, "north").status() == 200
    wait(29m)
    expect outcome(claim_precinct(bo, "north")) == "409 claimed"
    wait(1m)
    expect claim_precinct(bo, "north").text_at("reporter") == "bo"
  })
}

test "a claim ends when its holder or the editor releases it, or its holder is dismissed"
    with scenarios {
  with_newsroom((Newsroom { eve, ann, bo }) => {
    for releaser in [ann, eve] {
      expect claim_precinct(ann, "north").status() == 200
      expect outcome(release(bo, "north")) == "403 claimed"
      expect release(releaser, "north").status() == 204
      expect outcome(release(releaser, "north")) == "404 not_found"
    }

    _ = claim_precinct(ann, "north")
    _ = claim_precinct(bo, "south")
    _ = dismiss(eve, account_id("ann"))
    expect claim_precinct(eve, "north").status() == 200
    expect outcome(claim_precinct(eve, "south")) == "409 claimed"
  })
}

test "deleting a precinct ends its claim" with scenarios {
  with_newsroom((Newsroom { eve, ann, bo }) => {
    _ = put_precinct(eve, "east", 100)
    expect claim_precinct(ann, "east").status() == 200
    expect eve.delete("/precincts/east").status() == 204
    expect outcome(send_counts(ann, "east", [5, 3])) == "404 not_found"
    _ = put_precinct(eve, "east", 100)
    expect claim_precinct(bo, "east").status() == 200
  })
}

test "a report takes a claim, unless it's the editor's or corrects one's own" with scenarios {
  with_newsroom((Newsroom { eve, ann, bo }) => {
    expect outcome(send_counts(ann, "north", [5, 3])) == "409 not_claimed"
    expect report(ann, "north", 5, 3) == "unconfirmed"

    // Ann's claim ended with her report, and neither of these reports ends Bo's.
    expect claim_precinct(bo, "north").status() == 200
    expect send_counts(ann, "north", [6, 3]).text_at("statuses.mayor") == "unconfirmed"
    expect send_counts(eve, "north", [6, 3]).text_at("statuses.mayor") == "confirmed"
    expect outcome(claim_precinct(ann, "north")) == "409 claimed"
  })
}

test "a late report is taken, unless someone else has been sent" with scenarios {
  with_newsroom((Newsroom { ann, bo, .. }) => {
    for id in ["north", "south"] { _ = claim_precinct(ann, id) }
    wait(1h)
    _ = claim_precinct(bo, "south")
    expect send_counts(ann, "north", [5, 3]).status() == 200
    expect outcome(send_counts(ann, "south", [5, 3])) == "409 not_claimed"
  })
}

test "a claim stays as it was until a report leaves none of the precinct's races missing"
    with scenarios {
  with_two_races((Newsroom { eve, ann, bo }) => {
    granted = claim_precinct(ann, "west").body
    wait(10m)
    expect send_counts(ann, "west", [200, 600]).text_at("statuses.mayor") == "held"
    expect eve.get("/precincts/west").json_at("claimed") == granted
    expect outcome(claim_precinct(bo, "west")) == "409 claimed"
    expect next_job(bo).status() == 204

    expect send_counts(ann, "west", [30, 40], ballot: levy).status() == 200
    expect not eve.get("/precincts/west").contains("claimed")
  })
}

test "a claim stays as it was until a report leaves nothing uncounted" with scenarios {
  with_newsroom((Newsroom { eve, ann, .. }) => {
    granted = claim_precinct(ann, "north").body
    for uncounted in [150, 301, 1] {
      wait(5m)
      expect send_counts(ann, "north", [500, 200], uncounted).status() == 200
      expect eve.get("/precincts/north").json_at("claimed") == granted
    }

    _ = send_counts(ann, "north", [501, 200])
    expect not eve.get("/precincts/north").contains("claimed")
  })
}

test "a claim that outlasts a report still expires, and can be renewed or released" with scenarios {
  with_two_races((Newsroom { ann, bo, .. }) => {
    _ = claim_precinct(ann, "west")
    wait(20m)
    expect send_counts(ann, "west", [20, 60]).status() == 200
    wait(10m)
    expect send_counts(ann, "west", [21, 60]).status() == 200
    expect report(bo, "west", 21, 60) == "confirmed"

    wait(20m)
    expect claim_precinct(bo, "west").status() == 200
    wait(20m)
    expect outcome(claim_precinct(ann, "west")) == "409 claimed"
    expect release(bo, "west").status() == 204
  })
}

test "someone else's report of the last missing race doesn't end a claim" with scenarios {
  with_two_races((Newsroom { eve, ann, .. }) => {
    _ = report(ann, "west", 20, 60)
    expect send_counts(eve, "west", [30, 40], ballot: levy).status() == 200
    expect eve.get("/precincts/west").text_at("claimed.reporter") == "ann"
  })
}

test "a claim that races with its holder's dismissal doesn't outlast it" with scenarios {
  with_newsroom((Newsroom { eve, ann, bo }) => {
    id = account_id("ann")
    _ = simulate(only: [], () => tasks.map_index(2, i => {
      if i == 0 { dismiss(eve, id) } else { claim_precinct(ann, "north") }
    }))

    expect claim_precinct(bo, "north").status() == 200
  })
}

test "of two reporters who claim a precinct at once, one gets it" with scenarios {
  with_newsroom((Newsroom { ann, bo, .. }) => {
    statuses =
      simulate(only: [], () => tasks.map([ann, bo], it => claim_precinct(it, "north").status()))
    expect statuses.sorted() == [200, 409]
  })
}
