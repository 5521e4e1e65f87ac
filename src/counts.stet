// Looks up what's known of each precinct in a race. A precinct's possible ballots depend on its
// figures in every other race too, so this searches for the largest of them.
part of state

// This finds a precinct's largest figure without reading its others.
pub data FigureIndexes { precinct_and_turnout: store.Index<(Text, Int)> }

pub FigureIndexes is store.Indexes<(Text, Text), Figure> {
  fn add_keys(edit self, key: (Text, Text), figure: Figure) {
    @precinct_and_turnout.add((key.1, figure.turnout()))
  }
}

// The size of each precinct's largest figure in any race, counting last confirmed ones. A request
// looks these up once, and not again for each race.
pub type Turnouts { by_precinct: Map<Text, Int> }

pub fn State.turnouts(self) -> Turnouts {
  claim result.are_those_of(self)

  var by_precinct = Map<Text, Int>()
  for id in @precincts.all().keys() { by_precinct[id] = @turnout(id) }

  Turnouts { by_precinct }
}

fn State.turnout(self, precinct_id: Str) -> Int {
  claim @is_turnout(result, precinct_id)

  by_turnout = @figures.all_by(it => it.precinct_and_turnout).under(precinct_id)
  [largest] = by_turnout.reversed().limit(1).values() else return 0
  largest.turnout()
}

// Returns a count for each of a race's precincts, in the race's order.
pub fn State.counts(self, race_id: Str, race: Race, turnouts: Turnouts) -> List<PrecinctCount> {
  proved require turnouts.are_those_of(self)
  claim result == @stored_counts(race_id, race)

  race.precincts.map(precinct_id => @count(race_id, precinct_id, turnouts))
}

fn State.count(self, race_id: Str, precinct_id: Str, turnouts: Turnouts) -> PrecinctCount {
  proved require turnouts.are_those_of(self)
  claim result == @stored_count(race_id, precinct_id)

  max_ballots = @max_ballots(precinct_id)
  turnout = turnouts.by_precinct.get(precinct_id) else panic("each precinct has a turnout")
  PrecinctCount {
    max_ballots,
    possible_ballots: max(max_ballots, turnout),
    figure: @figures.get((race_id, precinct_id)),
  }
}

// The terms that claims use. They read the stored rows themselves.

spec fn State.stored_size(self, race_id: Str, precinct_id: Str) -> Int {
  figure = @figures.row((race_id, precinct_id)) else return 0
  latest = figure.counts.sum() + figure.uncounted
  agreed = figure.last_confirmed else return latest
  max(latest, agreed.counts.sum() + agreed.uncounted)
}

spec fn State.is_turnout(self, ballots: Int, precinct_id: Str) -> Bool {
  (every race_id: Text { @stored_size(race_id, precinct_id) <= ballots })
    and (ballots == 0 or any race_id: Text { @stored_size(race_id, precinct_id) == ballots })
}

spec fn State.stored_turnout(self, precinct_id: Str) -> Int {
  opaque

  claim 0 <= result <= Int.max_value() and @is_turnout(result, precinct_id)

  largest_size(@figures.entries(), precinct_id)
}

spec fn largest_size(rows: [((Text, Text), Figure)], precinct_id: Str) -> Int {
  claim 0 <= result <= Int.max_value()
  claim every ((_, place), figure) in rows { place != precinct_id or figure.turnout() <= result }
  claim result == 0
    or any ((_, place), figure) in rows { place == precinct_id and figure.turnout() == result }

  ((_, place), figure) = rows.first() else return 0
  largest_other = largest_size(rows[1..], precinct_id)
  if place == precinct_id { max(figure.turnout(), largest_other) } else { largest_other }
}

pub spec fn Turnouts.are_those_of(self, state: State) -> Bool {
  every precinct_id: Text {
    state.precincts.row(precinct_id) is none
      or @by_precinct.get(precinct_id) == state.stored_turnout(precinct_id)
  }
}

// In a valid state a race's precincts all exist, so the `else` never applies to them.
pub spec fn State.stored_count(self, race_id: Str, precinct_id: Str) -> PrecinctCount {
  max_ballots = @precincts.row(precinct_id)?.max_ballots else 1
  PrecinctCount {
    max_ballots,
    possible_ballots: max(max_ballots, @stored_turnout(precinct_id)),
    figure: @figures.row((race_id, precinct_id)),
  }
}

pub spec fn State.stored_counts(self, race_id: Str, race: Race) -> [PrecinctCount] {
  race.precincts.keys().map(precinct_id => @stored_count(race_id, precinct_id))
}
