fn after_reports(reports: [(Str, Votes)]) -> Figure {
  var figure: Figure? = none
  for (reporter, votes) in reports {
    figure = after_report(figure, Posting { counts: [votes, 0], uncounted: 0 }, reporter)
  }

  figure else panic("there's no report")
}

test "it takes a second person to confirm a figure" {
  expect after_reports([("ann", 5), ("ann", 5)]).confirmed_by is none
  expect after_reports([("ann", 5), ("bo", 5)]).confirmed_by is some("bo")
  expect after_reports([("ann", 5), ("bo", 5), ("cy", 5), ("ann", 5)]).confirmed_by is some("bo")
}

test "a correction has to be confirmed again" {
  corrected = after_reports([("ann", 5), ("bo", 5), ("ann", 6)])
  expect corrected == Figure { counts: [6, 0], reported_by: "ann", is_disputed: true }
}

test "a figure is disputed from when it contradicts someone else until it's confirmed" {
  expect not after_reports([("ann", 5), ("ann", 6)]).is_disputed
  expect after_reports([("ann", 5), ("bo", 6)]).is_disputed
  expect after_reports([("ann", 5), ("bo", 6), ("bo", 7)]).is_disputed
  expect not after_reports([("ann", 5), ("bo", 6), ("ann", 6)]).is_disputed
}

test "counts are held when they add up to more than the maximum, even if two people agree" {
  figure = Figure { counts: [60, 40], reported_by: "ann", confirmed_by: "bo" }
  expect status_of(figure, 100) == :confirmed
  expect status_of(figure, 99) == :held
}
