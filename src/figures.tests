// Each report has its sender, the first candidate's votes and the uncounted ballots.
fn after_batches(reports: [(Str, Votes, Uncounted)]) -> Figure {
  var figure: Figure? = none
  for (reporter, votes, uncounted) in reports {
    figure = after_report(figure, Posting { counts: [votes, 0], uncounted }, reporter)
  }

  figure else panic("there's no report")
}

fn after_reports(reports: [(Str, Votes)]) -> Figure {
  after_batches(reports.map(((reporter, votes)) => (reporter, votes, Uncounted(0))))
}

test "it takes a second person to confirm a figure" {
  expect after_reports([("ann", 5), ("ann", 5)]).confirmed_by is none
  expect after_reports([("ann", 5), ("bo", 5)]).confirmed_by is some("bo")
  expect after_reports([("ann", 5), ("bo", 5), ("cy", 5), ("ann", 5)]).confirmed_by is some("bo")
}

test "a correction has to be confirmed again" {
  corrected = after_reports([("ann", 5), ("bo", 5), ("ann", 6)])
  expect corrected == Figure {
    counts: [6, 0],
    reported_by: "ann",
    is_disputed: true,
    saved_last_confirmed: SavedPosting { counts: [5, 0], uncounted: 0 },
    bank_has_ended: true,
  }
}

test "a figure is disputed from when it contradicts someone else until it's confirmed" {
  expect not after_reports([("ann", 5), ("ann", 6)]).is_disputed
  expect after_reports([("ann", 5), ("bo", 6)]).is_disputed
  expect after_reports([("ann", 5), ("bo", 6), ("bo", 7)]).is_disputed
  expect not after_reports([("ann", 5), ("bo", 6), ("ann", 6)]).is_disputed
}

test "counts are held when they add up to more than the maximum, even if two people agree" {
  figure = Figure { counts: [60, 40], reported_by: "ann", confirmed_by: "bo" }
  expect status_of(figure, 100) == :confirmed
  expect status_of(figure, 99) == :held
}

test "a report that continues a figure starts no dispute, and ends none" {
  expect not after_batches([("ann", 5, 3), ("bo", 6, 2)]).is_disputed
  expect not after_batches([("ann", 5, 3), ("bo", 5, 0)]).is_disputed
  expect after_batches([("ann", 5, 3), ("bo", 6, 3)]).is_disputed
  expect after_batches([("ann", 5, 3), ("bo", 4, 3), ("cy", 7, 0)]).is_disputed
}

test "a bank outlasts later batches and repeats, until one is confirmed" {
  batches: List<(Str, Votes, Uncounted)> = [
    ("ann", 5, 3),
    ("bo", 5, 3),
    ("ann", 6, 2),
    ("cy", 7, 1),
    ("cy", 7, 1),
  ]
  expect after_batches(batches).bank() == Posting { counts: [5, 0], uncounted: 3 }
  expect after_batches(batches + [("bo", 7, 1)]).bank() is none
  expect after_batches(batches + [("bo", 7, 1), ("bo", 8, 0)]).bank()
    == Posting { counts: [7, 0], uncounted: 1 }
}

test "a dispute over a batch leaves the bank, if both sides continue it" {
  figure = after_batches([("ann", 5, 3), ("bo", 5, 3), ("ann", 7, 0), ("bo", 6, 0)])
  expect figure.is_disputed and figure.bank() == Posting { counts: [5, 0], uncounted: 3 }
}

type Reporter = ann | bo | cy
type Few = Int where 0 <= it <= 3

// Each report has its sender, the first candidate's votes, and how far its size is below 6.
test "a change is disputed just if it contradicts someone else's latest report, or already was" (
  reports: List<(Reporter, Few, Few)>,
) {
  var figure: Figure? = none, sent = List<(Reporter, SavedPosting)>()
  for (reporter, votes, short) in reports {
    posting = Posting { counts: [votes, 0], uncounted: 6 - votes - short }
    next = after_report(figure, posting, reporter.name)
    if figure is some(was) and was.latest() != posting {
      other = sent.last_where(it => it.0 != reporter)
      contradicts = other is some((_, theirs)) and not posting.continues(theirs.posting())
      expect next.is_disputed == (was.is_disputed or contradicts)
    }

    sent.push((reporter, posting.to_saved()))
    figure = next
  }
}
