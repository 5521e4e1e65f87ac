// Precincts that report in batches: partial figures, and their banks.
import tasks
import server/scenarios
import ../harness/nights { crash_and_restart, Newsroom, with_north_banked, with_north_counting }
import ../harness/readings { board, confirmed_votes, job_in, last_confirmed, outcome }
import ../harness/requests { next_job, put_precinct, release, send_counts, withdraw }

test "a confirmed partial figure leaves just its uncounted ballots unknown" with scenarios {
  with_north_counting((Newsroom { eve, .. }) => {
    expect board(eve) == "500-200, 1100 unknown"
    expect eve.get("/races/mayor").int_at("lead") == 300
    expect eve.get("/races/mayor").int_at("partial_precincts") == 1
    expect eve.get("/precincts/north").int_at("races.mayor.uncounted") == 150
    expect job_in(eve, :north) == "collect for partial, 333"

    expect send_counts(eve, "north", [500, 200], uncounted: 150).text_at("statuses.mayor")
      == "confirmed"
    expect board(eve) == "500-200, 250 unknown, unbeatable"
    expect job_in(eve, :north) == "collect for partial, 0"
  })
}

test "a confirmation has to match the uncounted ballots too" with scenarios {
  with_north_counting((Newsroom { eve, ann, .. }) => {
    expect send_counts(eve, "north", [500, 200], uncounted: 200).text_at("statuses.mayor")
      == "unconfirmed"
    expect job_in(eve, :north) == "confirm for disputed, 333"
    expect send_counts(ann, "north", [500, 200], uncounted: 200).text_at("statuses.mayor")
      == "confirmed"
    expect board(eve) == "500-200, 300 unknown"
    expect job_in(eve, :north) == "collect for partial, 67"

    expect release(ann, "north").status() == 204
    expect next_job(ann).text_at("precinct") == "north"
  })
}

test "a figure's size decides whether it's held, a high turnout or empty" with scenarios {
  with_north_counting((Newsroom { eve, ann, .. }) => {
    expect send_counts(ann, "north", [500, 200], uncounted: 301).text_at("statuses.mayor") == "held"
    expect board(eve) == "0-0, 1101 unknown"
    expect eve.get("/races").int_at("races.0.partial_precincts") == 1

    expect send_counts(ann, "north", [500, 200], uncounted: 300).text_at("statuses.mayor")
      == "unconfirmed"
    expect job_in(eve, :north) == "confirm for high_turnout, 333"

    _ = send_counts(ann, "north", [0, 0], uncounted: 850)
    expect job_in(eve, :north) == "collect for partial, 100000"
  })
}

test "a confirmed figure is banked until the batch that continues it is confirmed" with scenarios {
  with_north_banked((Newsroom { eve, .. }) => {
    if each(false, true) { crash_and_restart() }

    north = eve.get("/precincts/north")
    expect north.json_at("races.mayor")
      == `{"status":"unconfirmed","counts":{"Ada":580,"Ben":260},"reported_by":"bo",`
        + `"banked":{"counts":{"Ada":500,"Ben":200},"uncounted":150}}`
    expect not north.contains("claimed") and job_in(eve, :north) == "none"
    expect board(eve) == "580-260, 250 unknown, unbeatable" and confirmed_votes(eve) == "500-200"
    expect eve.get("/races/mayor").int_at("partial_precincts") == 0

    _ = send_counts(eve, "north", [580, 260])
    expect board(eve) == "580-260, 100 unknown, unbeatable" and confirmed_votes(eve) == "580-260"
    expect not eve.get("/precincts/north").contains("banked")
  })
}

test "a bank ends for good at a report that doesn't continue it" with scenarios {
  with_north_banked((Newsroom { eve, bo, .. }) => {
    _ = send_counts(bo, "north", [570, 270])
    expect board(eve) == "570-270, 250 unknown, unbeatable" and confirmed_votes(eve) == "500-200"
    expect job_in(eve, :north) == "none"

    _ = send_counts(bo, "north", [499, 270])
    expect board(eve) == "499-270, 1100 unknown" and confirmed_votes(eve) == "0-0"
    expect job_in(eve, :north) == "confirm for disputed, 435"

    _ = send_counts(bo, "north", [570, 270])
    expect board(eve) == "570-270, 1100 unknown" and confirmed_votes(eve) == "0-0"
  })
}

test "a bank is ignored while it's over the maximum, and ends with a withdrawal" with scenarios {
  with_north_banked((Newsroom { eve, .. }) => {
    expect outcome(put_precinct(eve, "north", 845)) == "409 drops_ballots"
    expect put_precinct(eve, "north", 845, drop_ballots: true).status() == 200
    north = eve.get("/precincts/north")
    expect north.text_at("races.mayor.status") == "unconfirmed" and not north.contains("banked")
    expect board(eve) == "580-260, 950 unknown" and confirmed_votes(eve) == "0-0"
    expect last_confirmed(eve, "north") == `{"counts":{"Ada":500,"Ben":200},"uncounted":150}`
    expect job_in(eve, :north) == "confirm for over_maximum, 265"

    for maximum in [850, 1_000] {
      _ = put_precinct(eve, "north", maximum)
      expect eve.get("/precincts/north").int_at("races.mayor.banked.uncounted") == 150
      expect board(eve) == "580-260, 250 unknown, unbeatable"
    }

    _ = withdraw(eve, "north")
    _ = send_counts(eve, "north", [580, 260])
    expect board(eve) == "580-260, 1100 unknown" and confirmed_votes(eve) == "0-0"
  })
}

test "a held figure that two people agree on is banked, in case the maximum is raised"
    with scenarios {
  with_north_counting((Newsroom { eve, ann, .. }) => {
    for client in [ann, eve] { _ = send_counts(client, "north", [500, 200], uncounted: 301) }
    _ = send_counts(ann, "north", [580, 260])
    expect board(eve) == "580-260, 1101 unknown" and confirmed_votes(eve) == "0-0"

    _ = put_precinct(eve, "north", 1_001)
    expect board(eve) == "580-260, 401 unknown" and confirmed_votes(eve) == "500-200"
  })
}

test "a batch that races with a confirmation banks only what two people agreed on" with scenarios {
  with_north_counting((Newsroom { eve, ann, .. }) => {
    _ = simulate(only: [], () => tasks.map_index(2, i => {
      if i == 0 {
        send_counts(eve, "north", [500, 200], uncounted: 150)
      } else {
        send_counts(ann, "north", [580, 260], uncounted: 0)
      }
    }))

    expect [("580-260, 250 unknown, unbeatable", "500-200"), ("500-200, 1100 unknown", "0-0")].has(
      (board(eve), confirmed_votes(eve))
    )
  })
}
