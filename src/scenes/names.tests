// Candidates' names: which are the same, mending them, and misspelling them in a report.
import tasks
import server/scenarios
import ../harness/nights {
  crash_and_restart, misspelled, Newsroom, with_full_names, with_misspelling, with_newsroom,
  with_north_counting, with_server,
}
import ../harness/readings { board, confirmed_votes, job_in, outcome, whole_desk }
import ../harness/requests {
  Ballot, claim_precinct, log_in, mayor_as, name_candidates, put_precinct, put_race, put_wait,
  send_counts,
}

test "names that look the same are repeated, but a space still tells two apart" with scenarios {
  with_newsroom((Newsroom { eve, .. }) => {
    expect outcome(put_race(eve, "judge", ["north"], ["Ada", "A\u{ad}da"])) == "400 repeated"
    expect put_race(eve, "judge", ["north"], ["Jo Ann", "Joann"]).status() == 201
  })
}

test "a mended name keeps its counts, its sources and its mark" with scenarios {
  with_misspelling((Newsroom { eve, .. }) => {
    earlier = whole_desk(eve)
    expect name_candidates(eve, ["Ada", "Ben"]).status() == 200
    if each(false, true) { crash_and_restart() }

    expect eve.get("/races/mayor").text_at("leader") == "Ada"
    expect board(eve) == "500-200, 250 unknown, unbeatable" and confirmed_votes(eve) == "500-200"
    north = eve.get("/precincts/north")
    expect north.json_at("races.mayor")
      == `{"status":"confirmed","counts":{"Ada":500,"Ben":200},"uncounted":150,`
        + `"reported_by":"ann","confirmed_by":"eve"}`
    expect north.text_at("claimed.reporter") == "ann"
    expect whole_desk(eve) == earlier.replace("Adda", "Ada")
  })
}

test "mended names show in a bank, and don't let anyone confirm their own figure" with scenarios {
  with_misspelling((Newsroom { eve, ann, .. }) => {
    _ = send_counts(ann, "north", [580, 260], ballot: misspelled)
    expect name_candidates(eve, ["Ada", "Benjamin"]).status() == 200
    north = eve.get("/precincts/north")
    expect north.json_at("races.mayor.counts") == `{"Ada":580,"Benjamin":260}`
    expect north.json_at("races.mayor.banked.counts") == `{"Ada":500,"Benjamin":200}`
    expect board(eve) == "580-260, 250 unknown, unbeatable"

    mended = mayor_as(["Ada", "Benjamin"])
    expect send_counts(ann, "north", [580, 260], ballot: mended).text_at("statuses.mayor")
      == "unconfirmed"
    expect send_counts(eve, "north", [580, 260], ballot: mended).text_at("statuses.mayor")
      == "confirmed"
    expect board(eve) == "580-260, 100 unknown, unbeatable"
  })
}

test "a mend leaves other races alone, and the old spelling is then refused" with scenarios {
  with_misspelling((Newsroom { eve, ann, .. }) => {
    council = Ballot { race: "council", names: ["Adda", "Cy"] }
    _ = put_race(eve, council.race, ["north"], council.names)
    _ = send_counts(ann, "north", [400, 300], ballot: council)
    expect name_candidates(eve, ["Ada", "Ben"]).status() == 200
    expect eve.get("/races/council").json_at("candidates.0")
      == `{"name":"Adda","votes":400,"confirmed_votes":0}`

    earlier = whole_desk(eve)
    expect outcome(send_counts(ann, "north", [580, 260], ballot: misspelled)) == "400 bad_counts"
    expect whole_desk(eve) == earlier
  })
}

test "a mend leaves a held figure, a wait and the jobs as they were" with scenarios {
  with_misspelling((Newsroom { eve, .. }) => {
    _ = send_counts(eve, "west", [90, 20], ballot: misspelled)
    _ = put_wait(eve, "west", 20)
    earlier = eve.get("/jobs").body
    expect name_candidates(eve, ["Ada", "Ben"]).status() == 200
    expect eve.get("/precincts/west").json_at("races.mayor")
      == `{"status":"held","counts":{"Ada":90,"Ben":20},"reported_by":"eve"}`
    expect board(eve) == "500-200, 260 unknown, unbeatable"
    expect eve.get("/jobs").body == earlier and earlier.contains("waiting_until")
  })
}

test "a refused mend leaves the race as it was" with scenarios {
  with_misspelling((Newsroom { eve, ann, .. }) => {
    earlier = whole_desk(eve)
    expect outcome(name_candidates(eve, ["Ada", "Ben", "Cy"])) == "409 has_figures"
    expect outcome(put_race(eve, "mayor", ["west"], ["Ada", "Ben"])) == "409 has_figures"
    expect outcome(put_race(eve, "mayor", ["north", "east"])) == "400 unknown_precinct"
    expect outcome(name_candidates(eve, ["Ada", "Ada"])) == "400 repeated"
    expect outcome(name_candidates(eve, ["Ada", "Ben", " ada"])) == "400 repeated"
    for bad in ["", " ", "a".repeat(201)] {
      expect outcome(name_candidates(eve, [bad, "Ben"])) == "400 bad_request"
    }

    expect outcome(name_candidates(ann, ["Ada", "Ben"])) == "403 forbidden"
    expect eve.get("/races/mayor").text_at("leader") == "Adda" and whole_desk(eve) == earlier
  })
}

test "a mend can't hand one candidate's counts to another who is on the list" with scenarios {
  with_misspelling((Newsroom { eve, .. }) => {
    earlier = whole_desk(eve)
    (first, second) = each(("Ben", "Adda"), ("Ben", "Ada"), ("Cy", "Adda"), (" BEN", "Ada"))
    expect outcome(name_candidates(eve, [first, second])) == "409 has_figures"
    expect whole_desk(eve) == earlier
    expect name_candidates(eve, ["ADDA", "ben"]).status() == 200
  })
}

test "a name that looks the same can't take another's votes, and is told to keep the order"
    with scenarios {
  with_full_names((Newsroom { eve, .. }) => {
    earlier = whole_desk(eve)
    (first, second) = each(
      ("Ben  Ho", "Ada  Lee"),
      ("Ben\u{a0}Ho", "Cy"),
      ("Ben Ho\u{200b}", "Cy"),
      ("Ben Ho", "Cy"),
    )
    refusal = name_candidates(eve, [first, second])
    expect outcome(refusal) == "409 has_figures"
    message = refusal.text_at("message").lower_ascii()
    expect message.contains("keep the order") and not message.contains("withdraw")
    expect whole_desk(eve) == earlier and board(eve) == "500-200, 100 unknown, unbeatable"

    expect name_candidates(eve, [first, second, "Di"]).text_at("message").contains("Withdraw")
    expect name_candidates(eve, ["Ada  Lee", "Ben Ho"]).status() == 200
    expect eve.get("/races/mayor").text_at("leader") == "Ada  Lee"
  })
}

test "names can change places only while they're level in every figure and bank" with scenarios {
  with_newsroom((Newsroom { eve, ann, .. }) => {
    three = mayor_as(["Ada", "Ben", "Cy"])
    _ = name_candidates(eve, three.names)
    _ = claim_precinct(ann, "north")
    for client in [ann, eve] {
      _ = send_counts(client, "north", [50, 20, 20], uncounted: 10, ballot: three)
    }

    expect outcome(name_candidates(eve, ["Ada", "Ben"])) == "409 has_figures"
    expect name_candidates(eve, ["Ada", "Cy", "Ben"]).status() == 200

    for client in [ann, eve] {
      _ = send_counts(client, "north", [50, 25, 20], uncounted: 5, ballot: three)
    }

    _ = send_counts(ann, "north", [50, 25, 25], ballot: three)
    expect outcome(name_candidates(eve, ["Ada", "Ben", "Cy"])) == "409 has_figures"
    _ = send_counts(eve, "north", [50, 25, 25], ballot: three)
    expect name_candidates(eve, ["Ada", "Ben", "Cy"]).status() == 200
  })
}

test "moving names can't hide a disagreement with a figure that was taken over" with scenarios {
  with_north_counting((Newsroom { eve, ann, .. }) => {
    // After a swap, Ada 250 and Ben 300 would seem to continue Ann's Ada 300 and Ben 200.
    _ = send_counts(ann, "north", [300, 200], uncounted: 300)
    _ = send_counts(eve, "north", [300, 300], uncounted: 200)
    expect outcome(name_candidates(eve, ["Ben", "Ada"])) == "409 has_figures"
    _ = send_counts(eve, "north", [250, 300], uncounted: 200)
    expect job_in(eve, :north).starts_with("confirm for disputed")

    // Once there's a dispute, Ann's figure no longer matters.
    _ = send_counts(eve, "north", [300, 300], uncounted: 200)
    expect name_candidates(eve, ["Ben", "Ada"]).status() == 200
  })
}

test "a report that misspells a candidate is told how the name was entered" with scenarios {
  with_full_names((Newsroom { eve, .. }) => {
    expect name_candidates(eve, ["Ada  Lee", "Ben Ho"]).status() == 200
    refusal = send_counts(eve, "north", [500, 200], ballot: mayor_as(["Ada Lee", "Ben Ho"]))
    expect outcome(refusal) == "400 bad_counts"
    expect refusal.text_at("message").contains(`"Ada  Lee"`)
    expect refusal.text_at("field") == "counts.mayor"
  })
}

type ShortText = Text where it.size <= 197

test "a refused report quotes the first candidate with no count, whatever the name" (
  drawn: ShortText,
  has_count: [Bool; 3],
) with scenarios {
  with_server(() => {
    eve = log_in("eve")
    _ = put_precinct(eve, "north", 100)
    odd_names: List<Text> = ["Ada ", `"Al" \ {name}`, "A\u{200b}\n\u{202e}da", "é".repeat(100)]
    for name in odd_names + ["Ada{drawn}"] {
      names: List<Text> = ["first of three", name, "last of three"]
      expect put_race(eve, "mayor", ["north"], names).status() < 300
      given = [0, 1, 2].filter(i => has_count[i]).map(i => copy names[i])
      wrong = mayor_as(given + ["nobody of the three"])
      refusal = send_counts(eve, "north", wrong.names.map(_ => 1), ballot: wrong)
      hint = if has_count.find(false) is some(i) { " There's none for \"{names[i]}\"." } else { "" }
      expect outcome(refusal) == "400 bad_counts"
      expect refusal.text_at("message")
        == "counts.mayor: Give a count for each candidate, and no other.{hint}"
    }
  })
}

test "a report that races with a reordering of the candidates keeps each one's votes"
    with scenarios {
  with_newsroom((Newsroom { eve, ann, .. }) => {
    _ = claim_precinct(ann, "north")
    replies = simulate(only: [], () => tasks.map_index(2, i => {
      if i == 0 { return send_counts(ann, "north", [700, 200]) }
      put_race(eve, "mayor", ["north"], ["Ben", "Ada"])
    }))

    expect replies[0].status() == 200
    race = eve.get("/races/mayor")
    expect race.text_at("leader") == "Ada" and race.int_at("lead") == 500
    expect replies[1].status() == if race.text_at("candidates.0.name") == "Ben" { 200 } else { 409 }
  })
}

test "a report that races with a mend is saved under the new name, or refused" with scenarios {
  with_misspelling((Newsroom { eve, ann, .. }) => {
    replies = simulate(only: [], () => tasks.map_index(2, i => {
      if i == 0 { return name_candidates(eve, ["Ada", "Ben"]) }
      send_counts(ann, "north", [580, 260], ballot: misspelled)
    }))

    counts = eve.get("/precincts/north").json_at("races.mayor.counts")
    expect replies[0].status() == 200
    expect [(200, `{"Ada":580,"Ben":260}`), (400, `{"Ada":500,"Ben":200}`)].has(
      (replies[1].status(), counts)
    )
  })
}
