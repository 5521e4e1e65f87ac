// The stored data of one election night, and the rules that every change to it has to pass.
import server/saved_state { Tx }
import server/store
import ./figures { Ballots, Figure, PrecinctCount, Status }
import ./mends

pub const editor_role = 1

pub const max_precincts = 1_000
pub const max_races = 100

// The editor chooses each id, such as "ward-3", so that it's easy to read out over the phone.
pub type Id = Text where is_id(it), "must be 1 to 40 lower-case letters, digits or hyphens"

fn is_id(text: Str) -> Bool {
  1 <= text.size <= 40 and text.bytes.all(byte => byte is 'a'..='z' | '0'..='9' | '-')
}

pub type Name = Text where not it.is_blank() and it.size <= 200, "must be 1 to 200 bytes of text"

pub data Precinct { name: Name, max_ballots: Ballots }

pub type Candidates = List<Name> where 2 <= it.size <= 30, "must have 2 to 30 names"

// A race for one seat, in which a ballot is a vote for at most one candidate. Its precincts are a
// set, so that none can be counted twice.
pub data Race { name: Name, candidates: Candidates, precincts: Set<Text> }

// A claim that has expired stays in its table until someone else takes the precinct.
pub data Claim { reporter: Text, expires: Moment }

// This finds a precinct's largest figure without reading its others.
pub data FigureIndexes { precinct_and_turnout: store.Index<(Text, Int)> }

pub FigureIndexes is store.Indexes<(Text, Text), Figure> {
  fn add_keys(edit self, key: (Text, Text), figure: Figure) {
    @precinct_and_turnout.add((key.1, figure.turnout()))
  }
}

pub type State {
  pub precincts: store.Table<Text, Precinct> = store.Table(),
  pub races: store.Table<Text, Race> = store.Table(),
  pub claims: store.Table<Text, Claim> = store.Table(),  // by precinct

  // When each precinct's wait ends. One that has run out stays until a report or another wait.
  pub waits: store.Table<Text, Moment> = store.Table(),

  // By race and precinct. Only the latest figure is kept, with what it remembers of earlier ones.
  // No total is stored, so there's nothing that a correction could miss.
  pub figures: store.Table<(Text, Text), Figure, store.InMemory, FigureIndexes> = store.Table(),
}

pub State is store.Tables

pub const database = saved_state.Database<State>.new()

// Returns the races on a precinct's ballot.
pub fn State.races_in(self, precinct_id: Str) -> List<Text> {
  claim every race_id: Text { result.has(race_id) == @is_on_ballot(race_id, precinct_id) }

  var ids = List<Text>()
  for row in @races.all() {
    if row.value().precincts.has(precinct_id) { ids.push(row.key()) }
  }

  ids
}

pub fn State.has_figures(self, race_id: Str) -> Bool {
  claim result == @has_any_figure(race_id)

  @figures.count_under(race_id) > 0
}

// The precinct has to exist, as those of a race do.
pub fn State.max_ballots(self, precinct_id: Str) -> Ballots {
  @precincts.get(precinct_id)?.max_ballots else panic("the precinct doesn't exist")
}

pub fn State.status(self, race_id: Str, precinct_id: Str) -> Status {
  figures.status_of(@figures.get((race_id, precinct_id)), @max_ballots(precinct_id))
}

// The size of each precinct's largest figure in any race, counting last confirmed ones. A request
// looks these up once, and not again for each race.
pub type Turnouts { by_precinct: Map<Text, Int> }

pub fn State.turnouts(self) -> Turnouts {
  claim result.are_those_of(self)

  var by_precinct = Map<Text, Int>()
  for id in @precincts.all().keys() { by_precinct[id] = @turnout(id) }

  Turnouts { by_precinct }
}

fn State.turnout(self, precinct_id: Str) -> Int {
  claim @is_turnout(result, precinct_id)

  by_turnout = @figures.all_by(it => it.precinct_and_turnout).under(precinct_id)
  [largest] = by_turnout.reversed().limit(1).values() else return 0
  largest.turnout()
}

// Returns a count for each of a race's precincts, in the race's order.
pub fn State.counts(self, race_id: Str, race: Race, turnouts: Turnouts) -> List<PrecinctCount> {
  proved require turnouts.are_those_of(self)
  claim result == @stored_counts(race_id, race)

  race.precincts.map(precinct_id => @count(race_id, precinct_id, turnouts))
}

fn State.count(self, race_id: Str, precinct_id: Str, turnouts: Turnouts) -> PrecinctCount {
  proved require turnouts.are_those_of(self)
  claim result == @stored_count(race_id, precinct_id)

  max_ballots = @max_ballots(precinct_id)
  turnout = turnouts.by_precinct.get(precinct_id) else panic("each precinct has a turnout")
  PrecinctCount {
    max_ballots,
    possible_ballots: max(max_ballots, turnout),
    figure: @figures.get((race_id, precinct_id)),
  }
}

// The terms that claims use for what's stored. They read the rows themselves.

pub spec fn State.is_on_ballot(self, race_id: Str, precinct_id: Str) -> Bool {
  @races.row(race_id) is some(race) and race.precincts.has(precinct_id)
}

pub spec fn State.has_any_figure(self, race_id: Str) -> Bool {
  any precinct_id: Text { @figures.row((race_id, precinct_id)) is not none }
}

spec fn State.stored_size(self, race_id: Str, precinct_id: Str) -> Int {
  figure = @figures.row((race_id, precinct_id)) else return 0
  latest = figure.counts.sum() + figure.uncounted
  agreed = figure.last_confirmed else return latest
  max(latest, agreed.counts.sum() + agreed.uncounted)
}

spec fn State.is_turnout(self, ballots: Int, precinct_id: Str) -> Bool {
  (every race_id: Text { @stored_size(race_id, precinct_id) <= ballots })
    and (ballots == 0 or any race_id: Text { @stored_size(race_id, precinct_id) == ballots })
}

spec fn State.stored_turnout(self, precinct_id: Str) -> Int {
  opaque

  claim 0 <= result <= Int.max_value() and @is_turnout(result, precinct_id)

  largest_size(@figures.entries(), precinct_id)
}

spec fn largest_size(rows: [((Text, Text), Figure)], precinct_id: Str) -> Int {
  claim 0 <= result <= Int.max_value()
  claim every ((_, place), figure) in rows { place != precinct_id or figure.turnout() <= result }
  claim result == 0
    or any ((_, place), figure) in rows { place == precinct_id and figure.turnout() == result }

  ((_, place), figure) = rows.first() else return 0
  largest_other = largest_size(rows[1..], precinct_id)
  if place == precinct_id { max(figure.turnout(), largest_other) } else { largest_other }
}

pub spec fn Turnouts.are_those_of(self, state: State) -> Bool {
  every precinct_id: Text {
    state.precincts.row(precinct_id) is none
      or @by_precinct.get(precinct_id) == state.stored_turnout(precinct_id)
  }
}

// In a valid state a race's precincts all exist, so the `else` never applies to them.
pub spec fn State.stored_count(self, race_id: Str, precinct_id: Str) -> PrecinctCount {
  max_ballots = @precincts.row(precinct_id)?.max_ballots else 1
  PrecinctCount {
    max_ballots,
    possible_ballots: max(max_ballots, @stored_turnout(precinct_id)),
    figure: @figures.row((race_id, precinct_id)),
  }
}

pub spec fn State.stored_counts(self, race_id: Str, race: Race) -> [PrecinctCount] {
  race.precincts.keys().map(precinct_id => @stored_count(race_id, precinct_id))
}

// Each of a race's precincts exists, and each figure has a count for every candidate in its race
// and continues any bank.
pub spec fn State.is_valid(self) -> Bool {
  every race_id: Text, precinct_id: Text {
    figure = @figures.row((race_id, precinct_id))
    if @races.row(race_id) is some(race) and race.precincts.has(precinct_id) {
      @precincts.row(precinct_id) is not none
        and if figure is some(it) {
          it.counts.size == race.candidates.size and it.continues_its_bank()
        }
    } else {
      figure is none
    }
  }
}

pub proof fn new_state_is_valid() { claim State {}.is_valid() }

pub fn State.live_claim(self, precinct_id: Str, now: Moment) -> Claim? {
  current = try @claims.get(precinct_id)
  if now < current.expires { current } else { none }
}

pub fn State.waiting_until(self, precinct_id: Str, now: Moment) -> Moment? {
  end = try @waits.get(precinct_id)
  if now < end { end } else { none }
}

// Returns whether `user_id` can take a figure from `earlier` to `later`: by reporting it, or by
// confirming it just as it was. A Figure's own `where` keeps its two sources apart.
fn is_work_of(user_id: Str, earlier: Figure?, later: Figure) -> Bool {
  second = later.confirmed_by else return later.reported_by == user_id
  second == user_id
    and earlier is some(was)
    and was.counts == later.counts
    and was.uncounted == later.uncounted
    and was.reported_by == later.reported_by
}

// Returns whether any bank that `later` has was confirmed or banked before, and is continued by it.
fn is_rightly_banked(earlier: Figure?, later: Figure) -> Bool {
  bank = later.bank() else return true
  later.confirmed_by is none
    and later.posting().continues(bank)
    and earlier is some(was)
    and if was.confirmed_by is none { was.bank() == bank } else { was.posting() == bank }
}

// Returns whether `later` keeps just what two people last agreed on, until it's confirmed itself.
fn keeps_last_confirmed(earlier: Figure?, later: Figure) -> Bool {
  kept = later.last_confirmed
  if later.confirmed_by is not none { return kept is none }
  was = earlier else return kept is none
  if was.confirmed_by is none { kept == was.last_confirmed } else { kept == was.posting() }
}

pub State is saved_state.Stored {
  keeps_members = true

  fn rules(before: State, after: State, edit tx: Tx) {
    // A new table won't compile until it's listed here.
    State { precincts, races, claims, waits, figures: _ } = after

    is_editor = tx.role >= editor_role
    only_editor = precincts.all_changes(before.precincts, (_, _, _) => is_editor)
      and races.all_changes(before.races, (_, _, _) => is_editor)
    kept_only_editor = tx.keeps_rule("only the editor changes precincts and races", only_editor)
    proved require kept_only_editor

    precincts_exist = races.all_new_values(
      before.races,
      race => race.precincts,
      ids => ids.all(id => precincts.has(id)),
    )
      and precincts.all_changes(before.precincts, (id, _, kept) => {
        kept is not none or after.races_in(id).is_empty()
      })

    kept_precincts_exist = tx.keeps_rule("a race's precincts exist", precincts_exist)
    proved require kept_precincts_exist

    nobody_displaced = claims.all_changes(before.claims, (_, earlier, later) => {
      match (earlier, later) {
        (some(was), some(now)) => now.reporter == was.reporter or was.expires <= tx.now
        else => true
      }
    })

    kept_nobody_displaced = tx.keeps_rule("a live claim is never taken over", nobody_displaced)
    proved require kept_nobody_displaced

    own_claims = claims.all_changes(before.claims, (_, _, later) => {
      made = later else return true
      made.reporter == tx.user_id
    })
      and claims.all_old_rows(before.claims, was => {
        was.reporter == tx.user_id or was.expires <= tx.now or is_editor
      })

    kept_own_claims = tx.keeps_rule("reporters make and end only their own claims", own_claims)
    proved require kept_own_claims

    waits_allowed = waits.all_changes(before.waits, (id, _, later) => {
      later is none or is_editor or before.claims.get(id)?.reporter == tx.user_id
    })

    kept_waits_allowed =
      tx.keeps_rule("only a claim's holder or the editor sets a wait", waits_allowed)
    proved require kept_waits_allowed

    figures_fit = after.figures.all_changes(before.figures, ((race_id, precinct_id), _, later) => {
      figure = later else return true
      races.get(race_id) is some(race)
        and race.precincts.has(precinct_id)
        and figure.counts.size == race.candidates.size
    })
      and races.all_changes(before.races, (id, earlier, later) => {
        mends.obstacle(after, id, earlier else return true, later) is none
      })

    kept_figures_fit = tx.keeps_rule("a figure fits its race", figures_fit)
    proved require kept_figures_fit

    honestly_sourced = after.figures.all_changes(before.figures, (_, earlier, later) => {
      is_work_of(tx.user_id, earlier, later else return is_editor)
    })

    kept_honestly_sourced =
      tx.keeps_rule("a figure is confirmed only by a second person's own report", honestly_sourced)
    proved require kept_honestly_sourced

    rightly_banked = after.figures.all_changes(before.figures, (_, earlier, later) => {
      is_rightly_banked(earlier, later else return true)
    })

    kept_rightly_banked =
      tx.keeps_rule("only a confirmed figure that's continued is banked", rightly_banked)
    proved require kept_rightly_banked

    agreement_stays = after.figures.all_changes(before.figures, (_, earlier, later) => {
      keeps_last_confirmed(earlier, later else return true)
    })

    kept_agreement_stays =
      tx.keeps_rule("a figure that two agreed on is kept until two agree again", agreement_stays)
    proved require kept_agreement_stays

    // A change with no caller has the user "", who would otherwise pass for a second person.
    has_author = after.figures.all_changes(before.figures, (_, _, _) => tx.user_id != "")
    tx.guard_rule("only someone who is signed in changes a figure", has_author)

    tx.guard_rule(
      "there are at most 1,000 precincts",
      precincts.size() <= max_precincts,
      message: "There can be at most 1,000 precincts.",
    )

    tx.guard_rule(
      "there are at most 100 races",
      races.size() <= max_races,
      message: "There can be at most 100 races.",
    )

    // The rules above look only at the rows that changed. This shows that they miss none.
    if not tx.skips_proof {
      proved require if before.is_valid() { after.is_valid() }
    }
  }
}
