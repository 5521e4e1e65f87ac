// The stored data of one election night. rules.stet has the rules that every change has to pass.
part rules

import server/saved_state { Tx }
import server/store
import ./figures { Ballots, Figure, PrecinctCount, Status }
import ./mends

pub const editor_role = 1

pub const max_precincts = 1_000
pub const max_races = 100

// The editor chooses each id, such as "ward-3", so that it's easy to read out over the phone.
pub type Id = Text where is_id(it), "must be 1 to 40 lower-case letters, digits or hyphens"

fn is_id(text: Str) -> Bool {
  1 <= text.size <= 40 and text.bytes.all(byte => byte is 'a'..='z' | '0'..='9' | '-')
}

pub type Name = Text where not it.is_blank() and it.size <= 200, "must be 1 to 200 bytes of text"

pub data Precinct { name: Name, max_ballots: Ballots }

pub type Candidates = List<Name> where 2 <= it.size <= 30, "must have 2 to 30 names"

// A race for one seat, in which a ballot is a vote for at most one candidate. Its precincts are a
// set, so that none can be counted twice.
pub data Race { name: Name, candidates: Candidates, precincts: Set<Text> }

// A claim that has expired stays in its table until someone else takes the precinct.
pub data Claim { reporter: Text, expires: Moment }

// This finds a precinct's largest figure without reading its others.
pub data FigureIndexes { precinct_and_turnout: store.Index<(Text, Int)> }

pub FigureIndexes is store.Indexes<(Text, Text), Figure> {
  fn add_keys(edit self, key: (Text, Text), figure: Figure) {
    @precinct_and_turnout.add((key.1, figure.turnout()))
  }
}

pub type State {
  pub precincts: store.Table<Text, Precinct> = store.Table(),
  pub races: store.Table<Text, Race> = store.Table(),
  pub claims: store.Table<Text, Claim> = store.Table(),  // by precinct

  // When each precinct's wait ends. One that has run out stays until a report or another wait.
  pub waits: store.Table<Text, Moment> = store.Table(),

  // By race and precinct. Only the latest figure is kept, with what it remembers of earlier ones.
  // No total is stored, so there's nothing that a correction could miss.
  pub figures: store.Table<(Text, Text), Figure, store.InMemory, FigureIndexes> = store.Table(),
}

pub State is store.Tables

pub const database = saved_state.Database<State>.new()

// Returns the races on a precinct's ballot.
pub fn State.races_in(self, precinct_id: Str) -> List<Text> {
  claim every race_id: Text { result.has(race_id) == @is_on_ballot(race_id, precinct_id) }

  var ids = List<Text>()
  for row in @races.all() {
    if row.value().precincts.has(precinct_id) { ids.push(row.key()) }
  }

  ids
}

pub fn State.has_figures(self, race_id: Str) -> Bool {
  claim result == @has_any_figure(race_id)

  @figures.count_under(race_id) > 0
}

// The precinct has to exist, as those of a race do.
pub fn State.max_ballots(self, precinct_id: Str) -> Ballots {
  @precincts.get(precinct_id)?.max_ballots else panic("the precinct doesn't exist")
}

pub fn State.status(self, race_id: Str, precinct_id: Str) -> Status {
  figures.status_of(@figures.get((race_id, precinct_id)), @max_ballots(precinct_id))
}

// The size of each precinct's largest figure in any race, counting last confirmed ones. A request
// looks these up once, and not again for each race.
pub type Turnouts { by_precinct: Map<Text, Int> }

pub fn State.turnouts(self) -> Turnouts {
  claim result.are_those_of(self)

  var by_precinct = Map<Text, Int>()
  for id in @precincts.all().keys() { by_precinct[id] = @turnout(id) }

  Turnouts { by_precinct }
}

fn State.turnout(self, precinct_id: Str) -> Int {
  claim @is_turnout(result, precinct_id)

  by_turnout = @figures.all_by(it => it.precinct_and_turnout).under(precinct_id)
  [largest] = by_turnout.reversed().limit(1).values() else return 0
  largest.turnout()
}

// Returns a count for each of a race's precincts, in the race's order.
pub fn State.counts(self, race_id: Str, race: Race, turnouts: Turnouts) -> List<PrecinctCount> {
  proved require turnouts.are_those_of(self)
  claim result == @stored_counts(race_id, race)

  race.precincts.map(precinct_id => @count(race_id, precinct_id, turnouts))
}

fn State.count(self, race_id: Str, precinct_id: Str, turnouts: Turnouts) -> PrecinctCount {
  proved require turnouts.are_those_of(self)
  claim result == @stored_count(race_id, precinct_id)

  max_ballots = @max_ballots(precinct_id)
  turnout = turnouts.by_precinct.get(precinct_id) else panic("each precinct has a turnout")
  PrecinctCount {
    max_ballots,
    possible_ballots: max(max_ballots, turnout),
    figure: @figures.get((race_id, precinct_id)),
  }
}

// The terms that claims use for what's stored. They read the rows themselves.

pub spec fn State.is_on_ballot(self, race_id: Str, precinct_id: Str) -> Bool {
  @races.row(race_id) is some(race) and race.precincts.has(precinct_id)
}

pub spec fn State.has_any_figure(self, race_id: Str) -> Bool {
  any precinct_id: Text { @figures.row((race_id, precinct_id)) is not none }
}

spec fn State.stored_size(self, race_id: Str, precinct_id: Str) -> Int {
  figure = @figures.row((race_id, precinct_id)) else return 0
  latest = figure.counts.sum() + figure.uncounted
  agreed = figure.last_confirmed else return latest
  max(latest, agreed.counts.sum() + agreed.uncounted)
}

spec fn State.is_turnout(self, ballots: Int, precinct_id: Str) -> Bool {
  (every race_id: Text { @stored_size(race_id, precinct_id) <= ballots })
    and (ballots == 0 or any race_id: Text { @stored_size(race_id, precinct_id) == ballots })
}

spec fn State.stored_turnout(self, precinct_id: Str) -> Int {
  opaque

  claim 0 <= result <= Int.max_value() and @is_turnout(result, precinct_id)

  largest_size(@figures.entries(), precinct_id)
}

spec fn largest_size(rows: [((Text, Text), Figure)], precinct_id: Str) -> Int {
  claim 0 <= result <= Int.max_value()
  claim every ((_, place), figure) in rows { place != precinct_id or figure.turnout() <= result }
  claim result == 0
    or any ((_, place), figure) in rows { place == precinct_id and figure.turnout() == result }

  ((_, place), figure) = rows.first() else return 0
  largest_other = largest_size(rows[1..], precinct_id)
  if place == precinct_id { max(figure.turnout(), largest_other) } else { largest_other }
}

pub spec fn Turnouts.are_those_of(self, state: State) -> Bool {
  every precinct_id: Text {
    state.precincts.row(precinct_id) is none
      or @by_precinct.get(precinct_id) == state.stored_turnout(precinct_id)
  }
}

// In a valid state a race's precincts all exist, so the `else` never applies to them.
pub spec fn State.stored_count(self, race_id: Str, precinct_id: Str) -> PrecinctCount {
  max_ballots = @precincts.row(precinct_id)?.max_ballots else 1
  PrecinctCount {
    max_ballots,
    possible_ballots: max(max_ballots, @stored_turnout(precinct_id)),
    figure: @figures.row((race_id, precinct_id)),
  }
}

pub spec fn State.stored_counts(self, race_id: Str, race: Race) -> [PrecinctCount] {
  race.precincts.keys().map(precinct_id => @stored_count(race_id, precinct_id))
}

pub fn State.live_claim(self, precinct_id: Str, now: Moment) -> Claim? {
  current = try @claims.get(precinct_id)
  if now < current.expires { current } else { none }
}

pub fn State.waiting_until(self, precinct_id: Str, now: Moment) -> Moment? {
  end = try @waits.get(precinct_id)
  if now < end { end } else { none }
}
