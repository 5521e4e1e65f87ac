// A plain model of the whole service, written from README.md and NOTES.md. It keeps every report,
// and imports none of the server's code. scenes/model_comparison.tests compares the two.
import json { Json }

// These are in the order of their ids, as the server lists them.
pub type Place = north | south | west
pub type Contest = clerk | judge | mayor

pub type Person = ann | bo | cy | eve  // Eve is the editor.

// These are the names at the start of the night.
pub fn Contest.candidates(self) -> List<Text> {
  match self {
    :clerk => ["Ben", "Ada"]
    :judge => ["Flo", "Ada", "Di"]
    :mayor => ["Ada", "Ben"]
  }
}

pub data Entry { contest: Contest, votes: List<Int>, uncounted: Int }

pub fn Entry.size(self) -> Int { @votes.sum() + @uncounted }

fn Entry.continues(self, earlier: Entry) -> Bool {
  gains = List.filled_by(@votes.size, i => @votes[i] - earlier.votes[i])
  gains.all(it => it >= 0) and gains.sum() <= earlier.uncounted - @uncounted
}

fn Entry.by_name(self, names: [Text]) -> Map<Text, Int> {
  Map.of_pairs(List.filled_by(@votes.size, i => (copy names[i], @votes[i])))
}

// One request to the server.
pub type Action =
  | claim_place(Person, Place)
  | next_job(Person)
  | release(Person, Place)
  | report(Person, Place, List<Entry>)  // Its entries all have the same `uncounted`.
  | set_wait(Person, Place, Int)
  | withdraw(Contest, Place)
  | set_maximum(Place, Int, Bool)  // The Bool is `drop_ballots`, here and below.
  | set_places(Contest, List<Place>, Bool)
  | set_names(Contest, List<Text>)  // It has as many as before.

data Sent { by: Person, place: Place, entry: Entry }
data Hold { by: Person, ends: Duration }

pub data Night {
  maximums: List<Int> = [100, 20, 5],                                               // by place
  places: List<List<Place>> = [[:west], [:west, :south], [:north, :south, :west]],  // by contest
  names: List<List<Text>> = Contest.all.map(it => it.candidates()),                 // by contest
  sent: List<Sent> = [],
  holds: List<Hold?> = [none, none, none],   // by place
  waits_end: List<Duration> = [0s, 0s, 0s],  // by place
  elapsed: Duration = 0s,
}

pub fn Night.by_name(self, entry: Entry) -> Map<Text, Int> {
  entry.by_name(@names[Int(entry.contest)])
}

fn Night.history(self, contest: Contest, place: Place) -> List<Sent> {
  @sent.filter(it => it.entry.contest == contest and it.place == place)
}

pub fn Night.latest(self, contest: Contest, place: Place) -> Entry? {
  @history(contest, place).last()?.entry
}

// Returns the first two people who sent the latest counts, with no other counts since.
fn sources_in(history: [Sent]) -> List<Person> {
  since = history.find_last_where(it => it.entry != history.last()?.entry) else -1
  var people = List<Person>()
  for sent in history[since + 1..] {
    if people.size < 2 { people.push_unique(sent.by) }
  }

  people
}

fn Night.sources(self, contest: Contest, place: Place) -> List<Person> {
  sources_in(@history(contest, place))
}

// Returns where in a figure's history it last stood confirmed.
fn last_agreed(history: [Sent]) -> Size? {
  for at in reverse 0..history.size {
    if sources_in(history[..at + 1]).size == 2 { return at }
  }

  none
}

pub fn Night.last_confirmed(self, contest: Contest, place: Place) -> Entry? {
  history = @history(contest, place)
  at = try last_agreed(history)
  if at == history.size - 1 { none } else { history[at].entry }
}

// Returns a figure's bank, if it's in force.
pub fn Night.bank(self, contest: Contest, place: Place) -> Entry? {
  history = @history(contest, place)
  at = try last_agreed(history)
  (agreed, since) = (history[at].entry, history[at + 1..])
  if since.is_empty() or agreed.size() > @maximums[Int(place)] { return none }
  if since.all(it => it.entry.continues(agreed)) { agreed } else { none }
}

fn Night.is_disputed(self, contest: Contest, place: Place) -> Bool {
  history = @history(contest, place)
  agreed = last_agreed(history)
  for at in (agreed else 0) + 1..history.size {
    sent = history[at]
    if agreed is some(it) and not sent.entry.continues(history[it].entry) { return true }
    other = history[..at].last_where(it => it.by != sent.by) else continue
    if not sent.entry.continues(other.entry) { return true }
  }

  false
}

// Returns the figure that a correction would have to continue, to stay out of a dispute.
fn Night.latest_from_others(self, contest: Contest, place: Place) -> Entry? {
  history = @history(contest, place)
  if @is_disputed(contest, place) { return none }
  history.last_where(it => it.by != history.last()?.by)?.entry
}

pub type Status = missing | held | unconfirmed | confirmed

pub fn Night.status(self, contest: Contest, place: Place) -> Status {
  entry = @latest(contest, place) else return :missing
  if entry.size() > @maximums[Int(place)] { return :held }
  if @sources(contest, place).size == 2 { :confirmed } else { :unconfirmed }
}

fn Night.holder(self, place: Place) -> Person? {
  hold = try @holds[Int(place)]
  if @elapsed < hold.ends { hold.by } else { none }
}

pub fn Night.is_waiting(self, place: Place) -> Bool { @elapsed < @waits_end[Int(place)] }

// Takes the action, and returns the HTTP status that it should get.
pub fn Night.apply(edit self, action: Action) -> Int {
  match action {
    :claim_place(by, place) => {
      if (@holder(place) else by) != by { return 409 }
      @holds[Int(place)] = Hold { by, ends: @elapsed + 30m }
      200
    }
    :next_job(by) => {
      job = @next_job(by) else return 204
      @apply(:claim_place(by, job.precinct))
    }
    :release(by, place) => {
      holder = @holder(place) else return 404
      if by != holder and by != :eve { return 403 }
      @holds[Int(place)] = none
      204
    }
    :report(by, place, entries) => @take_report(by, place, entries)
    :set_wait(by, place, minutes) => {
      if not (0 <= minutes <= 180) { return 400 }
      has_claim = @holds[Int(place)]?.by == by
      if not has_claim and by != :eve { return 409 }
      if has_claim { @holds[Int(place)] = none }
      @waits_end[Int(place)] = @elapsed + 1m * minutes
      204
    }
    :withdraw(contest, place) => {
      if @latest(contest, place) is none { return 404 }
      @sent.retain(it => it.entry.contest != contest or it.place != place)
      204
    }
    :set_maximum(place, maximum, is_meant) => {
      is_lower = maximum < @maximums[Int(place)]
      if is_lower and not is_meant and @ballot(place).any(it => @has_begun(it)) { return 409 }
      @maximums[Int(place)] = maximum
      200
    }
    :set_places(contest, places, is_meant) => {
      if places.is_empty() { return 400 }
      if @sent.any(it => it.entry.contest == contest and not places.has(it.place)) { return 409 }
      leaves_one_out = @places[Int(contest)].any(it => not places.has(it))
      if leaves_one_out and not is_meant and @has_begun(contest) { return 409 }
      @places[Int(contest)] = places
      200
    }
    :set_names(contest, names) => @take_names(contest, names)
  }
}

fn Night.has_begun(self, contest: Contest) -> Bool { @sent.any(it => it.entry.contest == contest) }

fn people_in(names: [Text]) -> List<Text> {
  shown = names.map(it => it.replace("\u{ad}", "").replace("\u{a0}", " ").lower_ascii())
  shown.map(it => it.words().list().join(" "))
}

fn Night.take_names(edit self, contest: Contest, names: List<Text>) -> Int {
  (were, are) = (people_in(@names[Int(contest)]), people_in(names))
  if Set.of(are).size < are.size { return 400 }
  entries = Place.all.filter_map(it => @latest(contest, it))
    + Place.all.filter_map(it => @last_confirmed(contest, it))
    + Place.all.filter_map(it => @latest_from_others(contest, it))
  for entry in entries {
    for person, votes in entry.by_name(were) {
      if (entry.by_name(are).get(person) else votes) != votes { return 409 }
    }
  }

  @names[Int(contest)] = names
  200
}

fn Night.take_report(edit self, by: Person, place: Place, entries: [Entry]) -> Int {
  if entries.is_empty() { return 400 }
  has_claim = @holds[Int(place)]?.by == by
  for entry in entries {
    if not @places[Int(entry.contest)].has(place) { return 400 }
    if not (by == :eve or has_claim or @sources(entry.contest, place).has(by)) { return 409 }
  }

  for entry in entries { @sent.push(Sent { by, place, entry }) }
  @waits_end[Int(place)] = @elapsed
  is_finished =
    @ballot(place).all(it => @status(it, place) != :missing and not @is_partial(it, place))
  if has_claim and is_finished { @holds[Int(place)] = none }
  200
}

fn Night.places_that_are(self, contest: Contest, statuses: [Status]) -> List<Place> {
  @places[Int(contest)].filter(place => statuses.has(@status(contest, place)))
}

fn Night.totals(self, contest: Contest, places: [Place]) -> List<Int> {
  add_up(contest, places.filter_map(place => @latest(contest, place)))
}

fn add_up(contest: Contest, entries: [Entry]) -> List<Int> {
  List.filled_by(contest.candidates().size, i => entries.sum(it => it.votes[i]))
}

fn Night.possible_ballots(self, places: [Place]) -> Int {
  places.sum(place => {
    held = Contest.all.filter(it => @status(it, place) == :held)
    usual = held.filter_map(it => @latest(it, place)?.size()).max() else @maximums[Int(place)]
    max(usual, Contest.all.filter_map(it => @last_confirmed(it, place)?.size()).max() else 0)
  })
}

fn Night.uncounted(self, contest: Contest, places: [Place]) -> Int {
  places.filter_map(place => @latest(contest, place)).sum(it => it.uncounted)
}

fn Night.is_partial(self, contest: Contest, place: Place) -> Bool {
  @uncounted(contest, [place]) > 0
}

fn Night.unknown(self, contest: Contest, place: Place) -> Int {
  if @status(contest, place) == :confirmed { return @uncounted(contest, [place]) }
  @bank(contest, place)?.uncounted else @possible_ballots([place])
}

fn lead_of(candidate: Size, totals: [Int]) -> Int {
  var rivals = copy totals
  rivals.remove(candidate)
  totals[candidate] - (rivals.max() else panic("there's no rival"))
}

fn first_of_highest(totals: [Int]) -> Size {
  totals.find_where(it => it == totals.max()) else panic("there's no candidate")
}

fn leader(totals: [Int]) -> Size? {
  first = first_of_highest(totals)
  if lead_of(first, totals) > 0 { first } else { none }
}

// The rest says what the server's replies should hold.

data ShownCandidate { name: Text, votes: Int, confirmed_votes: Int }

pub data ShownRace is Json {
  id: Contest,
  leader: Text?,
  lead: Int,
  confirmed_lead: Int,
  unknown_ballots: Int,
  unbeatable: Bool,
  candidates: List<ShownCandidate>,
  precinct_counts: Map<Text, Int>,
  partial_precincts: Int,
  precincts: Map<Text, Status>?,
}

pub fn Night.race(self, contest: Contest) -> ShownRace {
  names = @names[Int(contest)]
  votes = @totals(contest, @places_that_are(contest, [:unconfirmed, :confirmed]))
  confirmed = @places_that_are(contest, [:confirmed]).filter_map(it => @latest(contest, it))
  sure = add_up(contest, confirmed + Place.all.filter_map(it => @bank(contest, it)))
  unknown = @places[Int(contest)].sum(place => @unknown(contest, place))
  first = first_of_highest(votes)
  ShownRace {
    id: contest,
    leader: leader(votes).map(i => copy names[i]),
    lead: lead_of(first, votes),
    confirmed_lead: lead_of(first, sure),
    unknown_ballots: unknown,
    unbeatable: lead_of(first, votes) > unknown and lead_of(first, sure) > unknown,
    candidates: List.filled_by(names.size, i => ShownCandidate {
      name: names[i],
      votes: votes[i],
      confirmed_votes: sure[i],
    }),
    precinct_counts: Map.of(Status.all, it => (copy it.name, @places_that_are(contest, [it]).size)),
    partial_precincts: @places[Int(contest)].count(it => @is_partial(contest, it)),
    precincts: Map.of(@places[Int(contest)], it => (copy it.name, @status(contest, it))),
  }
}

data ShownClaim { reporter: Person }

data ShownEntry { counts: Map<Text, Int>, uncounted: Int }

pub data ShownFigure {
  status: Status,
  counts: Map<Text, Int>?,
  uncounted: Int?,
  reported_by: Person?,
  confirmed_by: Person?,
  banked: ShownEntry?,
  last_confirmed: ShownEntry?,
}

pub data ShownPrecinct is Json {
  max_ballots: Int,
  claimed: ShownClaim?,
  races: Map<Text, ShownFigure>,
}

pub fn Night.ballot(self, place: Place) -> List<Contest> {
  Contest.all.filter(contest => @places[Int(contest)].has(place))
}

pub fn Night.precinct(self, place: Place) -> ShownPrecinct {
  ShownPrecinct {
    max_ballots: @maximums[Int(place)],
    claimed: @holder(place).map(reporter => ShownClaim { reporter }),
    races: Map.of(@ballot(place), contest => (copy contest.name, @figure(contest, place))),
  }
}

fn Night.shown(self, entry: Entry) -> ShownEntry {
  ShownEntry { counts: @by_name(entry), uncounted: entry.uncounted }
}

fn Night.figure(self, contest: Contest, place: Place) -> ShownFigure {
  banked = @bank(contest, place).map(it => @shown(it))
  last_confirmed = @last_confirmed(contest, place).map(it => @shown(it))
  ShownFigure {
    status: @status(contest, place),
    counts: @latest(contest, place).map(entry => @by_name(entry)),
    uncounted: if @is_partial(contest, place) { @uncounted(contest, [place]) } else { none },
    reported_by: @sources(contest, place).get(0),
    confirmed_by: @sources(contest, place).get(1),
    banked,
    last_confirmed: if banked is none { last_confirmed } else { none },
  }
}

pub type Reason =
  | missing
  | over_maximum
  | disputed
  | no_votes
  | high_turnout
  | lopsided
  | partial
  | swings_lead
  | needed_to_call

// Returns the first reason in README.md's table that applies.
fn Night.reason(self, contest: Contest, place: Place) -> Reason? {
  entry = @latest(contest, place) else return :missing
  (total, maximum) = (entry.votes.sum(), @maximums[Int(place)])
  if entry.size() > maximum { return :over_maximum }
  if @last_confirmed(contest, place) is some(it) and it.size() > maximum { return :over_maximum }
  [_] = @sources(contest, place) else return if entry.uncounted > 0 { :partial } else { none }
  if @is_disputed(contest, place) { return :disputed }
  if entry.size() == 0 { return :no_votes }
  if 20 * (maximum - entry.size()) < maximum { return :high_turnout }
  if total >= 50 and entry.votes.any(it => 10 * (total - it) < total) { return :lopsided }
  if entry.uncounted > 0 { return :partial }

  race = @race(contest)
  if race.unbeatable { return none }
  counted = @places_that_are(contest, [:unconfirmed, :confirmed])
  others = counted.filter(it => it != place).filter_map(it => @latest(contest, it))
  with_bank = add_up(contest, others + [@bank(contest, place) else entry])
  for totals in [add_up(contest, others), with_bank] {
    if totals.sum() > 0 and leader(totals) != leader(@totals(contest, counted)) {
      return :swings_lead
    }
  }

  absent = @places_that_are(contest, [:missing, :held])
  left = @possible_ballots(absent) + @uncounted(contest, counted)
  if left == 0 or race.lead > left { :needed_to_call } else { none }
}

type Kind = collect | confirm
pub data ShownNeed { race: Contest, reason: Reason }

pub data ShownJob is Json {
  precinct: Place,
  kind: Kind,
  score: Int,
  max_ballots: Int,
  needs: List<ShownNeed>,
  claimed: ShownClaim?,
}

fn Night.score(self, contest: Contest, place: Place) -> Int {
  race = @race(contest)
  if race.unbeatable {
    0
  } else {
    (100 * @unknown(contest, place) + race.lead) / (race.lead + 1)
  }
}

// For an asker, a job leaves out the figures that their report couldn't confirm or add to.
fn Night.job(self, place: Place, asker: Person?) -> ShownJob? {
  needs = @ballot(place).filter_map(race => {
    sources = @sources(race, place)
    is_for_anyone = @is_partial(race, place) and @status(race, place) != :held
    if asker is some(by) and not is_for_anyone and (sources.has(by) or sources.size == 2) {
      return none
    }

    some(ShownNeed { race, reason: try @reason(race, place) })
  })

  if needs.is_empty() { return none }
  ShownJob {
    precinct: place,
    kind: if needs.any(it => it.reason is :missing | :partial) { :collect } else { :confirm },
    score: needs.sum(it => @score(it.race, place)),
    max_ballots: @maximums[Int(place)],
    needs,
    claimed: @holder(place).map(reporter => ShownClaim { reporter }),
  }
}

pub fn Night.jobs(self, asker: Person? = none) -> List<ShownJob> {
  Place.all.filter_map(place => @job(place, asker)).sorted_by(it => (-it.score, -it.max_ballots))
}

pub fn Night.next_job(self, asker: Person) -> ShownJob? {
  jobs = @jobs(asker)
  job = try jobs.first_where(it => it.claimed is none and not @is_waiting(it.precinct))
  ShownJob { ..job, claimed: ShownClaim { reporter: asker } }
}
