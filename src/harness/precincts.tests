// Precincts for the tests of tally.stet and priority.stet, which need no server.
import ../figures { Ballots, Counts, Figure, PrecinctCount, Uncounted }

pub fn missing(max_ballots: Ballots) -> PrecinctCount {
  PrecinctCount { max_ballots, possible_ballots: max_ballots, figure: none }
}

pub fn reported(max_ballots: Ballots, counts: Counts, uncounted: Uncounted = 0) -> PrecinctCount {
  precinct_with(max_ballots, Figure { counts, uncounted, reported_by: "ann" })
}

pub fn confirmed(max_ballots: Ballots, counts: Counts, uncounted: Uncounted = 0) -> PrecinctCount {
  precinct_with(max_ballots, Figure { counts, uncounted, reported_by: "ann", confirmed_by: "bo" })
}

pub fn precinct_with(max_ballots: Ballots, figure: Figure) -> PrecinctCount {
  PrecinctCount { max_ballots, possible_ballots: max(max_ballots, figure.largest_size()), figure }
}
