import ./harness/precincts { confirmed, missing, reported }

test "a lead has to exceed the unknown ballots, since matching them could end in a tie" {
  expect not standing(2, [confirmed(500, [200, 100]), missing(100)]).is_unbeatable
  expect standing(2, [confirmed(500, [201, 100]), missing(100)]).is_unbeatable
}

test "a tie is never unbeatable, even when everything is confirmed" {
  expect standing(3, [confirmed(500, [7, 90, 90])])
    is Standing { lead: 0, is_unbeatable: false, .. }
  expect not standing(2, []).is_unbeatable
}

test "an unconfirmed figure can't prop up the lead that it might overturn" {
  race = standing(2, [confirmed(500, [101, 100]), reported(100, [100, 0])])
  expect race is Standing { lead: 101, confirmed_lead: 1, unknown_ballots: 100, .. }
  expect not race.is_unbeatable
}

test "the lead that the desk sees has to exceed the unknown ballots too" {
  race = standing(2, [confirmed(500, [201, 100]), reported(100, [0, 100])])
  expect race is Standing { lead: 1, confirmed_lead: 101, is_unbeatable: false, .. }
}

test "a candidate who looks third can stand in the way" {
  race = standing(3, [confirmed(500, [150, 10, 60]), reported(100, [40, 60, 0])])
  expect race
    is Standing { front_runner: 0, lead: 120, confirmed_lead: 90, is_unbeatable: false, .. }
}

test "held counts are in no total, and leave their precinct unknown" {
  race = standing(2, [confirmed(100, [90, 11]), reported(50, [20, 30])])
  expect race.votes == [20, 30] and race.confirmed_votes == [0, 0]
  expect race.unknown_if_confirmed == 101 and race.unknown_ballots == 151
}
