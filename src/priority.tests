import ./harness/precincts { confirmed, missing, precinct_with, reported }

// Returns the reason to visit the first of a race's precincts.
fn first_reason(race: [PrecinctCount]) -> Reason? {
  reason_to_visit(race[0], tally.standing(2, race))
}

// The same for a precinct of 100 ballots, early in a long night.
fn early_reason(counts: Counts) -> Reason? { first_reason([reported(100, counts), missing(9_000)]) }

test "a figure is implausible only past each threshold" {
  expect early_reason([0, 0]) == :no_votes and early_reason([1, 0]) is none
  expect early_reason([50, 46]) == :high_turnout and early_reason([50, 45]) is none
  expect early_reason([4, 46]) == :lopsided and early_reason([5, 45]) is none
  expect early_reason([50, 0]) == :lopsided and early_reason([49, 0]) is none
  expect early_reason([50, 51]) == :over_maximum
}

test "the maximum decides what's held or a high turnout, even when more ballots are possible" {
  expect first_reason([PrecinctCount { ..reported(100, [50, 46]), possible_ballots: 800 }])
    == :high_turnout
  expect first_reason([PrecinctCount { ..reported(100, [50, 51]), possible_ballots: 800 }])
    == :over_maximum
}

test "a disputed figure needs a visit, however ordinary it looks and however wide the lead" {
  figure = Figure { counts: [30, 40], reported_by: "bo", is_disputed: true }
  for other in [missing(9_000), confirmed(9_000, [5_000, 1_000])] {
    expect first_reason([precinct_with(100, figure), other]) == :disputed
  }
}

test "a figure is decisive if someone else would lead without it" {
  others = [reported(100, [30, 40]), missing(9_000)]
  expect first_reason([reported(100, [41, 30])] + others) == :swings_lead
  expect first_reason([reported(100, [40, 30])] + others) == :swings_lead
  expect first_reason([reported(100, [39, 30])] + others) is none
}

test "a figure is decisive if it breaks a tie, or takes someone past two who are level" {
  level = [confirmed(1_000, [300, 300]), missing(9_000)]
  expect first_reason([reported(1_000, [400, 100])] + level) == :swings_lead
  expect first_reason([reported(1_000, [100, 100])] + level) is none

  from_third = [reported(1_000, [400, 100, 100]), confirmed(1_000, [50, 200, 200]), missing(9_000)]
  expect reason_to_visit(from_third[0], tally.standing(3, from_third)) == :swings_lead
}

// A precinct of 1,000 ballots, whose last batch followed a confirmed figure of size 900.
fn finished(counts: Counts, bank: Counts) -> PrecinctCount {
  saved_last_confirmed = figures.SavedPosting { counts: bank, uncounted: 900 - bank.sum() }
  precinct_with(1_000, Figure { counts, reported_by: "ann", saved_last_confirmed })
}

test "a last batch is decisive if it changes who leads, or makes or breaks a tie" {
  others = [confirmed(1_000, [100, 350]), missing(9_000)]
  expect first_reason([finished([500, 251], [500, 200])] + others) == :swings_lead
  expect first_reason([finished([500, 300], [500, 250])] + others) == :swings_lead
  expect first_reason([finished([500, 300], [500, 251])] + others) is none

  level = [confirmed(1_000, [100, 100]), missing(9_000)]
  expect first_reason([finished([300, 300], [300, 299])] + level) == :swings_lead
  expect first_reason([finished([300, 300], [299, 299])] + level) is none
}

test "a figure with a bank is still decisive if someone else would lead without all of it" {
  others = [confirmed(1_000, [100, 350]), missing(9_000)]
  expect first_reason([finished([510, 200], [500, 200])] + others) == :swings_lead
}

test "a batch in a race's only figure can swing the lead, unless it has all of the votes" {
  expect first_reason([finished([300, 400], [1, 0]), missing(9_000)]) == :swings_lead
  expect first_reason([finished([300, 400], [0, 1]), missing(9_000)]) is none
  expect first_reason([finished([300, 400], [0, 0]), missing(9_000)]) is none
}

test "a batch is compared with a bank that's in force, and a larger bank is over the maximum" {
  swung = finished([300, 400], [300, 200])
  expect first_reason([PrecinctCount { ..swung, max_ballots: 900 }, missing(9_000)]) == :swings_lead
  expect first_reason([PrecinctCount { ..swung, max_ballots: 899 }, missing(9_000)])
    == :over_maximum
}

test "a batch isn't compared with a bank that has ended" {
  ended = Figure {
    counts: [300, 400],
    reported_by: "ann",
    saved_last_confirmed: figures.SavedPosting { counts: [300, 200], uncounted: 400 },
    bank_has_ended: true,
  }

  expect first_reason([precinct_with(1_000, ended), missing(9_000)]) is none
}

test "a batch that swings the lead shows that after being implausible, and before being needed" {
  expect first_reason([finished([60, 600], [60, 0])]) == :lopsided
  expect first_reason([finished([300, 400], [300, 200])]) == :swings_lead
  expect first_reason([finished([300, 400], [200, 300])]) == :needed_to_call
}

test "a figure is decisive once only confirmations stand in the way of a result" {
  expect first_reason([reported(100, [50, 30]), missing(20)]) is none
  expect first_reason([reported(100, [50, 30]), missing(19)]) == :needed_to_call
  expect first_reason([reported(100, [30, 30])]) == :needed_to_call

  held_elsewhere = PrecinctCount { ..missing(19), possible_ballots: 20 }
  expect first_reason([reported(100, [50, 30]), held_elsewhere]) is none
}

test "a partial figure is implausible first, and only partial once it's confirmed" {
  expect first_reason([reported(100, [4, 46], uncounted: 30)]) == :lopsided
  expect first_reason([reported(100, [49, 0], uncounted: 30)]) == :partial
  expect first_reason([confirmed(100, [4, 46], uncounted: 50)]) == :partial
  expect first_reason([confirmed(100, [4, 46], uncounted: 51)]) == :over_maximum
}

test "a figure isn't needed for a call that uncounted ballots would still hold up" {
  (uncounted, reason) = each((20, none), (19, some(Reason.needed_to_call)))
  for counting in [reported(100, [0, 0], uncounted), confirmed(100, [0, 0], uncounted)] {
    expect first_reason([reported(100, [50, 30]), counting]) == reason
  }
}

test "in an unbeatable race, only an implausible figure needs confirming" {
  landslide = confirmed(9_000, [5_000, 1_000])
  expect first_reason([reported(100, [30, 40]), landslide]) is none
  expect first_reason([reported(100, [0, 0]), landslide]) == :no_votes
}

test "a precinct that could just overturn the lead scores 100" {
  race = tally.standing(2, [reported(1_000, [349, 300]), missing(50)])
  expect [score(25, race), score(50, race), score(500, race)] == [50, 100, 1_000]
}
