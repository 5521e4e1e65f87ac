// What the desk sees: each lead beside the ballots still unknown, and the figures behind them.
import error
import json { Json }
import server/http { Request, SignedIn }
import server/members { Members }
import server/verbs { Verbs }
import ./accounts
import ./claims { ClaimView }
import ./figures { Counts, Posting, Status, Votes }
import ./state { database, Race, State, LargestSizes }
import ./tally

pub fn add_routes(edit router: http.Router<Text>) {
  router.read("GET /races", list_races)
  router.read("GET /races/:id", show_race)
  router.read("GET /precincts", list_precincts)
  router.read("GET /precincts/:id", show_precinct)
}

data CandidateView { name: Text, votes: Int, confirmed_votes: Int }

data RaceView {
  id: Text,
  name: Text,
  leader: Text?,  // It's none in a tie.
  lead: Int,
  confirmed_lead: Int,
  unknown_ballots: Int,
  unbeatable: Bool,
  candidates: List<CandidateView>,
  precinct_counts: Map<Text, Int>,        // by status
  partial_precincts: Int,                 // of any status
  precincts: Map<Text, Status>?? = none,  // The list of races leaves this out.
}

RaceView is Json { writes_null = true }
data RaceList is Json { races: List<RaceView> }

fn list_races(_: SignedIn<Text>, request: Request) -> RaceList {
  claim if succeeds {
    any race_list(_) returned list { identical(result, list) }
  }

  database.read(request, state => race_list(state))
}

fn show_race(_: SignedIn<Text>, request: Request, id: Str) -> RaceView {
  claim if succeeds {
    any race_in_detail(_, asked) returned view { asked == id and identical(result, view) }
  }

  database.read(request, state => race_in_detail(state, id))
}

fn race_list(state: State) -> RaceList {
  claim result.races.size == state.races.entries().size
  claim every i, row in state.races.entries() { shows_race(result.races[i], state, row.0, row.1) }

  sizes = state.largest_sizes()
  races = state.races.all().to_list()
  RaceList { races: races.map(((id, race)) => race_view(state, id, race, sizes)) }
}

fn race_in_detail(state: State, id: Str) -> RaceView {
  claim if state.races.row(id) is some(stored) {
    succeeds and shows_race(result, state, id, stored)
  } else {
    fails
  }

  race = error.found(state.races.get(id))
  statuses = race.precincts.map(it => (it, state.status(id, it)))
  view = race_view(state, id, race, state.largest_sizes())
  RaceView { ..view, precincts: some(Map.of_pairs(statuses)) }
}

fn race_view(state: State, id: Str, race: Race, sizes: LargestSizes) -> RaceView {
  proved require sizes.are_those_of(state)
  claim shows_race(result, state, id, race)

  counts = state.counts(id, race, sizes)
  standing = tally.standing(race.candidates.size, counts)
  statuses = counts.map(count => count.status())
  RaceView {
    id,
    name: race.name,
    leader: if standing.lead > 0 { race.candidates[standing.front_runner] } else { none },
    lead: standing.lead,
    confirmed_lead: standing.confirmed_lead,
    unknown_ballots: standing.unknown_ballots,
    unbeatable: standing.is_unbeatable,
    candidates: List.filled_by(race.candidates.size, i => CandidateView {
      name: race.candidates[i],
      votes: standing.votes[i],
      confirmed_votes: standing.confirmed_votes[i],
    }),
    precinct_counts: Map.of(
      Status.all,
      status => (copy status.name, statuses.count(it => it == status)),
    ),
    partial_precincts: counts.count(it => it.is_partial()),
  }
}

// Says what a view's totals, leads and mark have to be, in terms of the stored rows.
spec fn shows_race(view: RaceView, state: State, id: Str, race: Race) -> Bool {
  counts = state.stored_counts(id, race)
  votes = view.candidates.map(it => it.votes)
  confirmed_votes = view.candidates.map(it => it.confirmed_votes)
  view.id == id
    and view.name == race.name
    and view.candidates.size == race.candidates.size
    and (every i, candidate in view.candidates {
      candidate.name == race.candidates[i]
        and candidate.votes == counts.sum(it => tally.counted_in(it, i))
        and candidate.confirmed_votes == counts.sum(it => tally.confirmed_in(it, i))
    })
    and view.unknown_ballots == counts.sum(it => tally.unknown_in(it))
    and view.partial_precincts
      == counts.count(it => it.figure is some(figure) and figure.uncounted > 0)
    and view.lead >= 0
    and (any first in 0..race.candidates.size {
      tally.is_margin(view.lead, votes, first)
        and tally.is_margin(view.confirmed_lead, confirmed_votes, first)
        and if view.lead > 0 { view.leader == race.candidates[first] } else { view.leader is none }
    })
    and view.unbeatable
      == (view.lead > view.unknown_ballots and view.confirmed_lead > view.unknown_ballots)
}

// The harm that must never happen is that the desk calls a race for someone who then doesn't win.
// `finals` is any way that the stored race's precincts could end.
pub proof fn marked_leader_wins(
  view: RaceView,
  state: State,
  id: Str,
  race: Race,
  finals: [Counts],
) {
  require shows_race(view, state, id, race) and view.unbeatable
  require race_could_end_as(state, id, race, finals)
  claim any winner in 0..race.candidates.size {
    view.leader == race.candidates[winner] and every rival in 0..race.candidates.size {
      rival == winner or tally.final_total(finals, winner) > tally.final_total(finals, rival)
    }
  }

  counts = state.stored_counts(id, race)
  prove every i in 0..race.candidates.size {
    0 <= tally.final_total(finals, i) - view.candidates[i].confirmed_votes <= view.unknown_ballots
  } by {
    tally.final_total_is_bounded(counts, finals, i)
  }
}

// A precinct with nothing confirmed or banked may have as many voters as anyone has said: the
// editor, by its maximum, or a reporter, by its latest or last confirmed figure in any race.
spec fn race_could_end_as(state: State, id: Str, race: Race, finals: [Counts]) -> Bool {
  finals.size == race.precincts.size and every i, precinct_id in race.precincts.keys() {
    count = state.stored_count(id, precinct_id)
    if tally.certain_part(count) is some(certain) {
      tally.could_grow_to(certain, finals[i])
    } else {
      finals[i].sum() <= count.max_ballots or any race_id: Text {
        state.figures.row((race_id, precinct_id)) is some(figure)
          and (finals[i].sum() <= figure.counts.sum() + figure.uncounted
            or (figure.saved_last_confirmed is some(agreed)
              and finals[i].sum() <= agreed.counts.sum() + agreed.uncounted))
      }
    }
  }
}

data PostingView { counts: Map<Text, Votes>, uncounted: Int }

data FigureView {
  status: Status,
  counts: Map<Text, Votes>? = none,
  uncounted: Int? = none,
  reported_by: Text? = none,
  confirmed_by: Text? = none,
  banked: PostingView? = none,
  last_confirmed: PostingView? = none,  // It's left out if it's shown as `banked`.
}

data PrecinctView is Json {
  id: Text,
  name: Text,
  max_ballots: Int,
  claimed: ClaimView?,
  waiting_until: Moment?,
  races: Map<Text, FigureView>? = none,  // The list of precincts leaves this out.
}

data PrecinctList is Json { precincts: List<PrecinctView> }

// These two read the state before the members, who then include everyone that it names.
fn list_precincts(_: SignedIn<Text>) -> PrecinctList {
  (state, people, now) = (database.state(), database.members(), Clock.now())
  PrecinctList {
    precincts: state.precincts.all().keys().map(id => precinct_view(state, people, id, now)),
  }
}

fn show_precinct(_: SignedIn<Text>, id: Str) -> PrecinctView {
  (state, people) = (database.state(), database.members())
  view = precinct_view(state, people, id, Clock.now())
  races = Map.of(state.races_in(id), race_id => (race_id, figure_view(state, people, race_id, id)))
  PrecinctView { ..view, races }
}

fn precinct_view(state: State, people: Members, id: Str, now: Moment) -> PrecinctView {
  precinct = error.found(state.precincts.get(id))
  claimed = state.live_claim(id, now).map(it => claims.view(it, people))
  PrecinctView {
    id,
    name: precinct.name,
    max_ballots: precinct.max_ballots,
    claimed,
    waiting_until: state.waiting_until(id, now),
  }
}

fn figure_view(state: State, people: Members, race_id: Str, precinct_id: Str) -> FigureView {
  race = state.races.get(race_id) else panic("the race doesn't exist")
  figure = state.figures.get((race_id, precinct_id)) else return FigureView { status: :missing }
  is_banked = figure.bank_in_force(state.max_ballots(precinct_id)) is not none
  latest = figure.latest()
  agreed = figure.last_confirmed().map(it => posting_view(race, it))
  FigureView {
    status: state.status(race_id, precinct_id),
    counts: by_candidate(race, latest.counts),
    uncounted: if figure.is_partial() { latest.uncounted } else { none },
    reported_by: accounts.name_of(people, figure.reported_by),
    confirmed_by: figure.confirmed_by.map(id => accounts.name_of(people, id)),
    banked: if is_banked { agreed } else { none },
    last_confirmed: if is_banked { none } else { agreed },
  }
}

fn posting_view(race: Race, posting: Posting) -> PostingView {
  PostingView { counts: by_candidate(race, posting.counts), uncounted: posting.uncounted }
}

fn by_candidate(race: Race, counts: Counts) -> Map<Text, Votes> {
  var by_name = Map<Text, Votes>()
  for i, name in race.candidates { by_name[name] = counts[i] }

  by_name
}
