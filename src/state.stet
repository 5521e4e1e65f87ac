// The stored data of one election night. rules.stet has the rules that every change has to pass.
part counts, rules

import server/saved_state { Tx }
import server/store
import ./figures { Ballots, Figure, PrecinctCount, Status }
import ./mends

pub const editor_role = 1

pub const max_precincts = 1_000
pub const max_races = 100

// The editor chooses each id, such as "ward-3", so that it's easy to read out over the phone.
pub type Id = Text where is_id(it), "must be 1 to 40 lower-case letters, digits or hyphens"

fn is_id(text: Str) -> Bool {
  1 <= text.size <= 40 and text.bytes.all(byte => byte is 'a'..='z' | '0'..='9' | '-')
}

pub type Name = Text where not it.is_blank() and it.size <= 200, "must be 1 to 200 bytes of text"

pub data Precinct { name: Name, max_ballots: Ballots }

pub type Candidates = List<Name> where 2 <= it.size <= 30, "must have 2 to 30 names"

// A race for one seat, in which a ballot is a vote for at most one candidate. Its precincts are a
// set, so that none can be counted twice.
pub data Race { name: Name, candidates: Candidates, precincts: Set<Text> }

// A claim that has expired stays in its table until someone else takes the precinct.
pub data Claim { reporter: Text, expires: Moment }

pub type State {
  pub precincts: store.Table<Text, Precinct> = store.Table(),
  pub races: store.Table<Text, Race> = store.Table(),
  pub claims: store.Table<Text, Claim> = store.Table(),  // by precinct

  // When each precinct's wait ends. One that has run out stays until a report or another wait.
  pub waits: store.Table<Text, Moment> = store.Table(),

  // By race and precinct. Only the latest figure is kept, with what it remembers of earlier ones.
  // No total is stored, so there's nothing that a correction could miss.
  pub figures: store.Table<(Text, Text), Figure, store.InMemory, FigureIndexes> = store.Table(),
}

pub State is store.Tables

pub const database = saved_state.Database<State>.new()

// Returns the races on a precinct's ballot.
pub fn State.races_in(self, precinct_id: Str) -> List<Text> {
  claim every race_id: Text { result.has(race_id) == @is_on_ballot(race_id, precinct_id) }

  var ids = List<Text>()
  for row in @races.all() {
    if row.value().precincts.has(precinct_id) { ids.push(row.key()) }
  }

  ids
}

pub fn State.has_figures(self, race_id: Str) -> Bool {
  claim result == @has_any_figure(race_id)

  @figures.count_under(race_id) > 0
}

// The precinct has to exist, as those of a race do.
pub fn State.max_ballots(self, precinct_id: Str) -> Ballots {
  @precincts.get(precinct_id)?.max_ballots else panic("the precinct doesn't exist")
}

pub fn State.status(self, race_id: Str, precinct_id: Str) -> Status {
  figures.status_of(@figures.get((race_id, precinct_id)), @max_ballots(precinct_id))
}

pub fn State.live_claim(self, precinct_id: Str, now: Moment) -> Claim? {
  current = try @claims.get(precinct_id)
  if now < current.expires { current } else { none }
}

pub fn State.waiting_until(self, precinct_id: Str, now: Moment) -> Moment? {
  end = try @waits.get(precinct_id)
  if now < end { end } else { none }
}

// The terms that claims use for what's stored. They read the rows themselves.

pub spec fn State.is_on_ballot(self, race_id: Str, precinct_id: Str) -> Bool {
  @races.row(race_id) is some(race) and race.precincts.has(precinct_id)
}

pub spec fn State.has_any_figure(self, race_id: Str) -> Bool {
  any precinct_id: Text { @figures.row((race_id, precinct_id)) is not none }
}
