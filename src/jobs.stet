// Ranks the precincts that still need a reporter. Jobs aren't stored: they're worked out from the
// figures each time, so none is lost or left over when a figure, a race or a maximum changes.
import json { Json }
import server/http { Request, Response, SignedIn }
import server/verbs { Verbs }
import ./claims { ClaimView }
import ./figures { PrecinctCount }
import ./priority { Reason }
import ./state { Claim, database, LargestSizes, Race, State }
import ./tally

pub fn add_routes(edit router: http.Router<Text>) {
  router.read("GET /jobs", list_jobs)
  router.write("POST /jobs/next", claim_next_job)
}

type Kind = collect | confirm
data Need { race: Text, reason: Reason }

// One visit to a precinct serves all of its races.
data Job is Json {
  precinct: Text,
  kind: Kind = :confirm,
  score: Int = 0,
  max_ballots: Int,
  needs: List<Need> = [],
  claimed: ClaimView? = none,
  waiting_until: Moment? = none,
}

// Returns the jobs, most urgent first, from just the counts that `is_wanted` picks.
fn ranked_jobs(state: State, is_wanted: pure fn(PrecinctCount) -> Bool) -> List<Job> {
  // No stored race's need is left out.
  claim every race_id: Text, precinct: Text {
    if is_due(state, race_id, precinct) and is_wanted(state.stored_count(race_id, precinct)) {
      any job in result { job.precinct == precinct and job.serves(race_id) }
    }
  }

  claim every job in result { job.has_right_kind() }
  claim every i in 1..result.size { result[i - 1].score >= result[i].score }

  var by_precinct = Map<Text, Job>()
  sizes = state.largest_sizes()
  races = state.races.all().to_list()
  for done, (race_id, race) in races {
    invariant are_well_formed(by_precinct)
    invariant every i in 0..done {
      every precinct: Text {
        if is_due(state, races[i].0, precinct)
            and is_wanted(state.stored_count(races[i].0, precinct)) {
          has_need(by_precinct, races[i].0, precinct)
        }
      }
    }

    add_race(edit by_precinct, state, race_id, race, sizes, is_wanted)
  }

  prove every race_id: Text, precinct: Text {
    if is_due(state, race_id, precinct) and is_wanted(state.stored_count(race_id, precinct)) {
      has_need(by_precinct, race_id, precinct)
    }
  }

  by_precinct.values().sorted_by(job => (-job.score, -job.max_ballots, job.precinct[..]))
}

// Adds what one race needs to the jobs, which are kept by precinct.
fn add_race(
  edit jobs: Map<Text, Job>,
  state: State,
  race_id: Text,
  race: Race,
  sizes: LargestSizes,
  is_wanted: pure fn(PrecinctCount) -> Bool,
) {
  proved require state.races.row(race_id) is some(stored) and identical(stored, race)
  proved require sizes.are_those_of(state)
  claim extends(jobs, old jobs)
  claim every precinct: Text {
    if is_due(state, race_id, precinct) and is_wanted(state.stored_count(race_id, precinct)) {
      has_need(jobs, race_id, precinct)
    }
  }

  counts = state.counts(race_id, race, sizes)
  standing = tally.standing(race.candidates.size, counts)
  precincts = race.precincts.keys()
  for i, precinct in precincts {
    invariant every earlier in 0..i {
      if is_wanted(counts[earlier]) and priority.needs_visit(counts[earlier], standing) {
        has_need(jobs, race_id, precincts[earlier])
      }
    }

    count = counts[i]
    if not is_wanted(count) { continue }
    reason = priority.reason_to_visit(count, standing) else continue
    score = priority.score(count.unknown_ballots(), standing)
    add_need(edit jobs, precinct, count.max_ballots, Need { race: race_id, reason }, score)
  }
}

fn add_need(
  edit jobs: Map<Text, Job>,
  precinct: Text,
  max_ballots: Int,
  take need: Need,
  score: Int,
) {
  claim extends(jobs, old jobs) and has_need(jobs, (old need).race, precinct)

  edit job = jobs.get_or_insert_by(precinct, () => Job { precinct, max_ballots })
  if need.reason is :missing | :partial { job.kind = :collect }
  job.score += score
  job.needs.push(need)
}

// Whether a stored race needs someone to visit one of its precincts.
spec fn is_due(state: State, race_id: Text, precinct: Text) -> Bool {
  race = state.races.row(race_id) else return false
  standing = tally.standing(race.candidates.size, state.stored_counts(race_id, race))
  race.precincts.has(precinct)
    and priority.needs_visit(state.stored_count(race_id, precinct), standing)
}

spec fn Job.serves(self, race_id: Text) -> Bool {
  any need in @needs { need.race == race_id }
}

// A job is to collect counts if any of its reasons is that some are still to come.
spec fn Job.has_right_kind(self) -> Bool {
  (@kind == :collect) == any need in @needs { need.reason == :missing or need.reason == :partial }
}

spec fn has_need(jobs: Map<Text, Job>, race_id: Text, precinct: Text) -> Bool {
  jobs.get(precinct) is some(job) and job.serves(race_id)
}

spec fn are_well_formed(jobs: Map<Text, Job>) -> Bool {
  every precinct, job in jobs { job.precinct == precinct and job.has_right_kind() }
}

// Whether `later` is still well formed, and has lost none of the earlier needs.
spec fn extends(later: Map<Text, Job>, earlier: Map<Text, Job>) -> Bool {
  (if are_well_formed(earlier) { are_well_formed(later) }) and every race_id: Text, precinct: Text {
    if has_need(earlier, race_id, precinct) { has_need(later, race_id, precinct) }
  }
}

type PageSize = Int where 1 <= it <= 1_000
data Wanted is http.Query { limit: PageSize = 50 }
data JobList is Json { total: Int, jobs: List<Job> }

fn list_jobs(_: SignedIn<Text>, request: Request, wanted: Wanted) -> JobList {
  now = Clock.now()
  var page = database.read(request, state => first_page(state, wanted.limit, now))

  // The members are read after the state, so they include everyone that it names.
  people = database.members()
  for i, live in page.live_claims {
    page.jobs[i].claimed = live.map(it => claims.view(it, people))
  }

  JobList { total: page.total, jobs: take page.jobs }
}

// Each job's claim is kept at the same position, until its holder's name can be looked up.
data Page { total: Int, jobs: List<Job>, live_claims: List<Claim?> }

fn first_page(state: State, limit: PageSize, now: Moment) -> Page {
  var jobs = ranked_jobs(state, _ => true)
  total = jobs.size
  jobs.truncate(limit)
  for edit job in jobs { job.waiting_until = state.waiting_until(job.precinct, now) }

  live_claims = jobs.map(job => state.live_claim(job.precinct, now))
  Page { total, jobs, live_claims }
}

// This ranks and claims in one change, so reporters who ask at once are sent to different places.
fn claim_next_job(caller: SignedIn<Text>, request: Request) -> Response {
  claim before claims.grant(stored, change, precinct_id) {
    if stored.waits.row(precinct_id) is some(end) { end <= change.now }
  }

  database.write(request, caller, (state, tx) => {
    ranked = ranked_jobs(state, count => can_help(tx.user_id, count))
    job = ranked.first_where(it => is_free(state, it.precinct, tx.now)) else return http.empty(204)

    granted = claims.grant(edit state, tx, job.precinct)
    http.json_of(200, Job { ..job, claimed: claims.view(granted, tx.members) })
  })
}

fn is_free(state: State, precinct_id: Str, now: Moment) -> Bool {
  state.live_claim(precinct_id, now) is none and state.waiting_until(precinct_id, now) is none
}

// Anyone can collect the rest of a count, but nobody is sent to check their own figure. Nor is
// anyone sent to a held figure that two people agree on, since it's then for the editor to look at
// the maximum.
fn can_help(reporter: Str, count: PrecinctCount) -> Bool {
  figure = count.figure else return true
  if figure.is_partial() and count.status() != :held { return true }
  figure.reported_by != reporter and figure.confirmed_by is none
}
