// Proves that a report which continues the figures it replaces never sets the desk back.
part of reports

// A first figure that's held is left out, since it has to raise its precinct's possible ballots.
spec fn only_continues(before: State, after: State) -> Bool {
  every race_id: Text, precinct_id: Text {
    if after.figures.row((race_id, precinct_id)) is some(figure) {
      if before.figures.row((race_id, precinct_id)) is some(was) {
        figure.latest().continues(was.latest())
      } else {
        figure.latest().size() <= before.stored_count(race_id, precinct_id).max_ballots
      }
    }
  }
}

// The harm would be a next batch that sets the desk back, in its own race or any other.
pub proof fn continuing_report_loses_nothing(
  reporter: Str,
  before: State,
  after: State,
  race_id: Text,
  race: Race,
  candidate: Size,
) {
  require before.is_valid(), is_reported_by(reporter, before, after), only_continues(before, after)
  claim after.stored_counts(race_id, race).sum(it => tally.confirmed_in(it, candidate))
    >= before.stored_counts(race_id, race).sum(it => tally.confirmed_in(it, candidate))
  claim after.stored_counts(race_id, race).sum(it => tally.unknown_in(it))
    <= before.stored_counts(race_id, race).sum(it => tally.unknown_in(it))

  (was, now) = (before.stored_counts(race_id, race), after.stored_counts(race_id, race))
  prove every i in 0..was.size { loses_nothing(was[i], now[i], candidate) } by {
    precinct_loses_nothing(reporter, before, after, race_id, race.precincts.keys()[i], candidate)
  }
}

spec fn loses_nothing(was: PrecinctCount, now: PrecinctCount, candidate: Int) -> Bool {
  tally.confirmed_in(now, candidate) >= tally.confirmed_in(was, candidate)
    and tally.unknown_in(now) <= tally.unknown_in(was)
}

proof fn precinct_loses_nothing(
  reporter: Str,
  before: State,
  after: State,
  race_id: Text,
  id: Text,
  candidate: Size,
) {
  require before.is_valid(), is_reported_by(reporter, before, after), only_continues(before, after)
  claim loses_nothing(before.stored_count(race_id, id), after.stored_count(race_id, id), candidate)

  (was, now) = (before.stored_count(race_id, id), after.stored_count(race_id, id))

  // No figure there has grown, in any race.
  prove now.possible_ballots <= was.possible_ballots
  if now.figure != was.figure and was.figure is not none {
    batch_loses_nothing(reporter, was, now, candidate)
  }
}

proof fn batch_loses_nothing(
  reporter: Str,
  was: PrecinctCount,
  now: PrecinctCount,
  candidate: Size,
) {
  require now.max_ballots == was.max_ballots and now.possible_ballots <= was.possible_ballots
  require was.figure is some(earlier)
    and now.figure is some(later)
    and earlier.continues_its_bank()
    and later.latest().continues(earlier.latest())
    and later == figures.after_report(earlier, later.latest(), reporter)
  claim loses_nothing(was, now, candidate)
}
