// Looks up what's known of each precinct in a race. A precinct's possible ballots depend on its
// figures in every other race too, so this searches for the largest of them.
part of state

// This finds a precinct's largest figure without reading its others.
pub data FigureIndexes { precinct_and_largest_size: store.Index<(Text, Int)> }

pub FigureIndexes is store.Indexes<(Text, Text), Figure> {
  fn add_keys(edit self, key: (Text, Text), figure: Figure) {
    @precinct_and_largest_size.add((key.1, figure.largest_size()))
  }
}

// The size of each precinct's largest figure in any race, counting last confirmed ones. A request
// looks these up once, and not again for each race.
pub type LargestSizes { by_precinct: Map<Text, Int> }

pub fn State.largest_sizes(self) -> LargestSizes {
  claim result.are_those_of(self)

  var by_precinct = Map<Text, Int>()
  for id in @precincts.all().keys() { by_precinct[id] = @largest_size_in(id) }

  LargestSizes { by_precinct }
}

fn State.largest_size_in(self, precinct_id: Str) -> Int {
  claim @is_largest_size_in(result, precinct_id)

  by_size = @figures.all_by(it => it.precinct_and_largest_size).under(precinct_id)
  [largest] = by_size.reversed().limit(1).values() else return 0
  largest.largest_size()
}

// Returns a count for each of a race's precincts, in the race's order.
pub fn State.counts(self, race_id: Str, race: Race, sizes: LargestSizes) -> List<PrecinctCount> {
  proved require sizes.are_those_of(self)
  claim result == @stored_counts(race_id, race)

  race.precincts.map(precinct_id => @count(race_id, precinct_id, sizes))
}

fn State.count(self, race_id: Str, precinct_id: Str, sizes: LargestSizes) -> PrecinctCount {
  proved require sizes.are_those_of(self)
  claim result == @stored_count(race_id, precinct_id)

  max_ballots = @max_ballots(precinct_id)
  largest_size = sizes.by_precinct.get(precinct_id) else panic("each precinct has a size")
  PrecinctCount {
    max_ballots,
    possible_ballots: max(max_ballots, largest_size),
    figure: @figures.get((race_id, precinct_id)),
  }
}

// The terms that claims use. They read the stored rows themselves.

spec fn State.stored_largest_in_figure(self, race_id: Str, precinct_id: Str) -> Int {
  figure = @figures.row((race_id, precinct_id)) else return 0
  latest = figure.counts.sum() + figure.uncounted
  agreed = figure.saved_last_confirmed else return latest
  max(latest, agreed.counts.sum() + agreed.uncounted)
}

spec fn State.is_largest_size_in(self, ballots: Int, precinct_id: Str) -> Bool {
  (every race_id: Text { @stored_largest_in_figure(race_id, precinct_id) <= ballots })
    and (ballots == 0
      or any race_id: Text { @stored_largest_in_figure(race_id, precinct_id) == ballots })
}

spec fn State.stored_largest_in_precinct(self, precinct_id: Str) -> Int {
  opaque

  claim 0 <= result <= Int.max_value() and @is_largest_size_in(result, precinct_id)

  largest_size_among(@figures.entries(), precinct_id)
}

spec fn largest_size_among(rows: [((Text, Text), Figure)], precinct_id: Str) -> Int {
  claim 0 <= result <= Int.max_value()
  claim every ((_, place), figure) in rows {
    place != precinct_id or figure.largest_size() <= result
  }

  claim result == 0
    or any ((_, place), figure) in rows { place == precinct_id and figure.largest_size() == result }

  ((_, place), figure) = rows.first() else return 0
  largest_other = largest_size_among(rows[1..], precinct_id)
  if place == precinct_id { max(figure.largest_size(), largest_other) } else { largest_other }
}

pub spec fn LargestSizes.are_those_of(self, state: State) -> Bool {
  every precinct_id: Text {
    state.precincts.row(precinct_id) is none
      or @by_precinct.get(precinct_id) == state.stored_largest_in_precinct(precinct_id)
  }
}

// In a valid state a race's precincts all exist, so the `else` never applies to them.
pub spec fn State.stored_count(self, race_id: Str, precinct_id: Str) -> PrecinctCount {
  max_ballots = @precincts.row(precinct_id)?.max_ballots else 1
  PrecinctCount {
    max_ballots,
    possible_ballots: max(max_ballots, @stored_largest_in_precinct(precinct_id)),
    figure: @figures.row((race_id, precinct_id)),
  }
}

pub spec fn State.stored_counts(self, race_id: Str, race: Race) -> [PrecinctCount] {
  race.precincts.keys().map(precinct_id => @stored_count(race_id, precinct_id))
}
