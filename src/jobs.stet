// Ranks the precincts that still need a reporter. Jobs aren't stored: they're worked out from the
// figures each time, so none is lost or left over when a figure, a race or a maximum changes.
import json { Json }
import server/http { Request, Response, SignedIn }
import server/verbs { Verbs }
import ./claims { ClaimView }
import ./figures { PrecinctCount }
import ./priority { Reason }
import ./state { database, State }
import ./tally

pub fn add_routes(edit router: http.Router<Text>) {
  router.read("GET /jobs", list_jobs)
  router.write("POST /jobs/next", claim_next_job)
}

type Kind = collect | confirm
data Need { race: Text, reason: Reason }

// One visit to a precinct serves all of its races.
data Job is Json {
  precinct: Text,
  kind: Kind = :confirm,
  score: Int = 0,
  max_ballots: Int,
  needs: List<Need> = [],
  claimed: ClaimView? = none,
}

// Returns the jobs, most urgent first, from just the counts that `is_wanted` picks.
fn ranked_jobs(state: State, is_wanted: fn(PrecinctCount) -> Bool) -> List<Job> {
  var by_precinct = Map<Text, Job>()
  for (race_id, race) in state.races.all().to_list() {
    counts = state.counts(race_id, race)
    standing = tally.standing(race.candidates.size, counts)
    for i, precinct in race.precincts.keys() {
      count = counts[i]
      if not is_wanted(count) { continue }
      reason = priority.reason_to_visit(count, standing) else continue

      edit job = by_precinct.get_or_insert_by(precinct, () => Job {
        precinct,
        max_ballots: count.max_ballots,
      })

      job.needs.push(Need { race: race_id, reason })
      job.score += priority.score(count.max_ballots, standing)
      if reason is :missing { job.kind = :collect }
    }
  }

  by_precinct.values().sorted_by(job => (-job.score, -job.max_ballots, job.precinct[..]))
}

type PageSize = Int where 1 <= it <= 1_000
data Wanted is http.Query { limit: PageSize = 50 }
data JobList is Json { total: Int, jobs: List<Job> }

fn list_jobs(_: SignedIn<Text>, request: Request, wanted: Wanted) -> JobList {
  var list = database.read(request, state => {
    all_jobs = ranked_jobs(state, _ => true)
    JobList { total: all_jobs.size, jobs: copy all_jobs.first_items(wanted.limit) }
  })

  (state, people, now) = (database.state(), database.members(), Clock.now())
  for edit job in list.jobs { job.claimed = claims.view(state, people, job.precinct, now) }
  list
}

// This ranks and claims in one change, so reporters who ask at once are sent to different places.
fn claim_next_job(caller: SignedIn<Text>, request: Request) -> Response {
  database.write(request, caller, (state, tx) => {
    ranked = ranked_jobs(state, count => can_help(tx.user_id, count))
    job = ranked.first_where(it => state.live_claim(it.precinct, tx.now) is none)
      else return http.empty(204)

    claims.grant(edit state, tx, job.precinct)
    http.json_of(200, Job { ..job, claimed: claims.view(state, tx.members, job.precinct, tx.now) })
  })
}

// Nobody is sent to check their own figure. Nor is anyone sent to a held figure that two people
// agree on, since it's then for the editor to look at the maximum.
fn can_help(reporter: Str, count: PrecinctCount) -> Bool {
  figure = count.figure else return true
  figure.reported_by != reporter and figure.confirmed_by is none
}
