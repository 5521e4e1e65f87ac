// Entering, changing and deleting precincts and races. Mends are in names.tests.
import tasks
import server/scenarios { anonymous }
import ../harness/nights {
  crash_and_restart, Newsroom, with_newsroom, with_north_confirmed, with_server,
}
import ../harness/readings { board, outcome, whole_desk }
import ../harness/requests {
  claim_precinct, log_in, put_precinct, put_race, report, send_counts, withdraw,
}

test "the editor enters a precinct, and it survives a crash" with scenarios {
  with_server(() => {
    eve = log_in("eve")
    expect outcome(put_precinct(anonymous(), "north", 100)) == "401 bad_key"
    expect put_precinct(eve, "north", 100).status() == 201

    crash_and_restart()
    expect put_precinct(eve, "north", 120).status() == 200
  })
}

test "a precinct needs a plain id and a maximum in range" with scenarios {
  with_server(() => {
    eve = log_in("eve")
    expect outcome(put_precinct(eve, "North", 100)) == "400 bad_id"
    for bad in [-1, 0, 10_000_001] {
      expect outcome(put_precinct(eve, "north", bad)) == "400 bad_request"
    }

    expect put_precinct(eve, "north", 10_000_000).status() == 201
  })
}

test "a race has two candidates or more, and known precincts, each listed once" with scenarios {
  with_server(() => {
    eve = log_in("eve")
    _ = put_precinct(eve, "north", 100)
    expect put_race(eve, "mayor", ["north"], ["Ada"]).text_at("field") == "candidates"
    expect outcome(put_race(eve, "mayor", ["north"], ["Ada", " ada"])) == "400 repeated"
    expect outcome(put_race(eve, "mayor", ["north", "north"])) == "400 repeated"
    expect outcome(put_race(eve, "mayor", [])) == "400 no_precincts"
    expect put_race(eve, "mayor", ["north", "south"]).text_at("field") == "precincts.south"
    expect put_race(eve, "mayor", ["north"]).status() == 201
    expect put_race(eve, "mayor", ["north"], ["Ada", "Ben", "Cy"]).status() == 200
  })
}

test "a precinct can be deleted once it's in no race" with scenarios {
  with_server(() => {
    eve = log_in("eve")
    _ = put_precinct(eve, "north", 100)
    _ = put_race(eve, "mayor", ["north"])
    expect outcome(eve.delete("/precincts/north")) == "409 in_a_race"
    for path in ["/races/mayor", "/precincts/north"] {
      expect eve.delete(path).status() == 204
      expect outcome(eve.delete(path)) == "404 not_found"
    }
  })
}

test "a race can't change in a way that would misplace reported counts" with scenarios {
  with_newsroom((Newsroom { eve, ann, .. }) => {
    _ = report(ann, "north", 5, 3)
    expect outcome(put_race(eve, "mayor", ["north"], ["Ben", "Ada"])) == "409 has_figures"
    expect outcome(put_race(eve, "mayor", ["south"])) == "409 has_figures"
    expect outcome(eve.delete("/races/mayor")) == "409 has_figures"
    expect put_race(eve, "mayor", ["north", "south"], drop_ballots: true).status() == 200
  })
}

test "a slip in the setup can't drop ballots from a race that has a figure" with scenarios {
  with_north_confirmed(1_000, 5_000, (300, 200), (Newsroom { eve, .. }) => {
    earlier = whole_desk(eve)
    drop_ballots: Bool? = each(none, false)
    for refusal in [
      put_race(eve, "mayor", ["north"], ["Ada", "Benjamin"], drop_ballots),
      put_race(eve, "mayor", ["north", "south"], ["Ada", "Ben"], drop_ballots),
      put_precinct(eve, "west", 4_999, drop_ballots),
      put_precinct(eve, "north", 999, drop_ballots),
    ] {
      expect outcome(refusal) == "409 drops_ballots"
      expect refusal.text_at("message").contains(`"drop_ballots":true`)
    }

    expect whole_desk(eve) == earlier and board(eve) == "300-200, 5000 unknown"
    expect eve.put("/precincts/west", `{"name":"West Hall","max_ballots":5000}`).status() == 200
    expect put_precinct(eve, "west", 6_000).status() == 200
  })
}

test "the editor can insist on dropping ballots, and that does nothing else" with scenarios {
  with_north_confirmed(1_000, 5_000, (300, 200), (Newsroom { eve, ann, .. }) => {
    for drop_ballots in [false, true] {
      for (id, first, second, refusal) in [
        ("west", "Ada", "Ben", "409 has_figures"),
        ("north", "Ben", "Ada", "409 has_figures"),
        ("east", "Ada", "Ben", "400 unknown_precinct"),
        ("north", "Ada", "ada", "400 repeated"),
      ] {
        expect outcome(put_race(eve, "mayor", [id], [first, second], drop_ballots)) == refusal
      }

      expect outcome(put_precinct(eve, "west", 0, drop_ballots)) == "400 bad_request"
      expect outcome(put_precinct(ann, "west", 50, drop_ballots)) == "403 forbidden"
    }

    expect put_precinct(eve, "west", 50, true).body == `{"name":"west","max_ballots":50}`
    expect board(eve) == "300-200, 50 unknown, unbeatable"
    expect put_race(eve, "mayor", ["north"], drop_ballots: true).body
      == `{"name":"mayor","candidates":["Ada","Ben"],"precincts":["north"]}`
    expect board(eve) == "300-200, 0 unknown, unbeatable"
  })
}

test "a race with no figure can lose ballots freely, even beside one that has some" with scenarios {
  with_north_confirmed(1_000, 5_000, (300, 200), (Newsroom { eve, .. }) => {
    _ = put_race(eve, "judge", ["north", "south", "west"])
    expect put_precinct(eve, "south", 50).status() == 200
    expect put_race(eve, "judge", ["south"]).status() == 200

    _ = withdraw(eve, "north")
    expect put_precinct(eve, "west", 50).status() == 200
    expect put_race(eve, "mayor", ["north"]).status() == 200
  })
}

test "a slip in the setup that races with a first report is refused, unless it came first"
    with scenarios {
  with_newsroom((Newsroom { eve, ann, .. }) => {
    _ = claim_precinct(ann, "north")
    replies = simulate(only: [], () => tasks.map_index(2, i => {
      if i == 0 { put_precinct(eve, "north", 100) } else { send_counts(ann, "north", [300, 200]) }
    }))

    expect [(200, "held"), (409, "unconfirmed")].has(
      (replies[0].status(), replies[1].text_at("statuses.mayor"))
    )
  })
}
