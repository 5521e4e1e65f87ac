// The routes by which the editor describes the election.
import error
import json { Json }
import server/http { Request, Response, Staff }
import server/verbs { Verbs }
import ./figures { Ballots }
import ./mends { are_level, candidate_key, carries_over, Obstacle }
import ./state { Candidates, database, Id, Name, Precinct, Race, State }

pub fn add_routes(edit router: http.Router<Text>) {
  router.write("PUT /precincts/:id", put_precinct)
  router.write("DELETE /precincts/:id", delete_precinct)
  router.write("PUT /races/:id", put_race)
  router.write("DELETE /races/:id", delete_race)
}

// A reply repeats its form, without `drop_ballots`.
data PrecinctForm is Json { name: Name, max_ballots: Ballots, drop_ballots: Bool? = none }

fn put_precinct(editor: Staff<Text>, request: Request, id: Str, form: PrecinctForm) -> Response {
  check_id(id)
  database.write(request, editor, (state, _) => {
    status: u16 = if state.precincts.has(id) { 200 } else { 201 }
    precinct = Precinct { name: form.name, max_ballots: form.max_ballots }
    save_precinct(edit state, id, precinct, may_drop_ballots: form.drop_ballots == true)
    http.json_of(status, PrecinctForm { ..form, drop_ballots: none })
  })
}

fn save_precinct(edit state: State, id: Str, precinct: Precinct, may_drop_ballots: Bool) {
  claim fails
    == (not may_drop_ballots
      and (old state).precincts.row(id) is some(was)
      and precinct.max_ballots < was.max_ballots
      and any race_id: Text {
        (old state).is_on_ballot(race_id, id) and (old state).has_any_figure(race_id)
      })

  claim if succeeds { state.precincts.row(id) == precinct }
  claim if fails { identical(state, old state) }
  claim may_drop_ballots or keeps_ballots(old state, state)

  is_lower = state.precincts.get(id) is some(earlier) and precinct.max_ballots < earlier.max_ballots
  if is_lower and not may_drop_ballots and state.races_in(id).any(it => state.has_figures(it)) {
    fail drops_ballots()
  }

  state.precincts.put(id, precinct)
}

// The harm would be a race that's called because a slip took away ballots that were still to come.
spec fn keeps_ballots(before: State, after: State) -> Bool {
  every race_id: Text, precinct_id: Text {
    if before.has_any_figure(race_id) and before.is_on_ballot(race_id, precinct_id) {
      after.is_on_ballot(race_id, precinct_id)
        and if before.precincts.row(precinct_id) is some(was) {
          after.precincts.row(precinct_id) is some(now) and now.max_ballots >= was.max_ballots
        }
    }
  }
}

fn delete_precinct(editor: Staff<Text>, request: Request, id: Str) -> Response {
  database.write(request, editor, (state, _) => {
    if not state.precincts.has(id) { fail error.not_found() }
    if not state.races_in(id).is_empty() {
      fail error.conflict("Take the precinct out of its races first.", code: "in_a_race")
    }

    state.precincts.remove(id)
    state.claims.remove(id)
    state.waits.remove(id)
    http.empty(204)
  })
}

data RaceForm is Json {
  name: Name,
  candidates: Candidates,
  precincts: List<Id>,
  drop_ballots: Bool? = none,
}

fn put_race(editor: Staff<Text>, request: Request, id: Str, form: RaceForm) -> Response {
  check_id(id)
  race = form.to_race()
  database.write(request, editor, (state, _) => {
    status: u16 = if state.races.has(id) { 200 } else { 201 }
    save_race(edit state, id, race, may_drop_ballots: form.drop_ballots == true)
    http.json_of(status, RaceForm { ..form, drop_ballots: none })
  })
}

fn save_race(edit state: State, id: Str, race: Race, may_drop_ballots: Bool) {
  claim succeeds
    == (fits_precincts_and_figures(old state, id, race)
      and (may_drop_ballots or not leaves_out_a_precinct(old state, id, race)))

  claim if succeeds {
    state.races.row(id) is some(saved) and identical(saved, race)
  }

  claim if fails { identical(state, old state) }
  claim may_drop_ballots or keeps_ballots(old state, state)

  // One harm would be a mend that changes what the totals, marks and jobs are worked out from.
  claim identical(state, State { ..old state, races: state.races })
  claim state.races.differs_only_at(old state.races, id)
  claim every race_id: Text, precinct_id: Text {
    state.stored_count(race_id, precinct_id) == (old state).stored_count(race_id, precinct_id)
  }

  // Another would be a candidate who is shown with a rival's counts.
  claim every precinct_id: Text {
    if succeeds
        and (old state).races.row(id) is some(was)
        and state.races.row(id) is some(now)
        and state.figures.row((id, precinct_id)) is some(figure) {
      every from, old_name in was.candidates {
        every to, name in now.candidates {
          is_new_here = was.candidates.get(to) != name
          if is_new_here and candidate_key(name) == candidate_key(old_name) {
            are_level(figure, from, to)
          }
        }
      }
    }
  }

  for precinct_id in race.precincts {
    if not state.precincts.has(precinct_id) {
      unknown = error.bad_request("There's no such precinct.", code: "unknown_precinct")
      fail error.with_field(unknown, "precincts.{precinct_id}")
    }
  }

  if state.races.get(id) is some(earlier) {
    if mends.obstacle(state, id, earlier, race) is some(it) { fail refusal_for(it) }
    is_smaller = not race.precincts.has_all(earlier.precincts)
    if is_smaller and not may_drop_ballots and state.has_figures(id) { fail drops_ballots() }
  }

  state.races.put(id, race)
}

spec fn fits_precincts_and_figures(state: State, id: Str, race: Race) -> Bool {
  every precinct_id: Text {
    (if race.precincts.has(precinct_id) { state.precincts.row(precinct_id) is not none })
      and if state.races.row(id) is some(was)
          and state.figures.row((id, precinct_id)) is some(figure) {
            carries_over(figure, precinct_id, was, race)
          }
  }
}

spec fn leaves_out_a_precinct(state: State, id: Str, race: Race) -> Bool {
  state.has_any_figure(id) and any precinct_id: Text {
    state.is_on_ballot(id, precinct_id) and not race.precincts.has(precinct_id)
  }
}

fn RaceForm.to_race(self) -> Race {
  names = Set.of(@candidates.map(name => candidate_key(name)))
  error.check(names.size == @candidates.size, "A candidate is listed twice.", code: "repeated")

  var precincts = Set<Text>()
  for id in @precincts {
    error.check(precincts.add(id), "A precinct is listed twice.", code: "repeated")
  }

  error.check(not precincts.is_empty(), "A race needs a precinct.", code: "no_precincts")
  Race { name: @name, candidates: @candidates, precincts }
}

fn delete_race(editor: Staff<Text>, request: Request, id: Str) -> Response {
  database.write(request, editor, (state, _) => {
    race = error.found(state.races.get(id))
    if mends.obstacle(state, id, race, none) is some(it) { fail refusal_for(it) }
    state.races.remove(id)
    http.empty(204)
  })
}

fn refusal_for(obstacle: Obstacle) -> error.Error {
  advice: error.Sentence = match obstacle {
    :loses_counts => "Withdraw the counts that this would lose or misplace."
    :moves_a_name => "Counts go by position, so keep the order of the candidates, and leave the counts as they are."
  }

  error.conflict(advice, code: "has_figures")
}

fn drops_ballots() -> error.Error {
  error.conflict(
    "This drops ballots from a race that has figures. If that's meant, add \"drop_ballots\":true.",
    code: "drops_ballots",
  )
}

fn check_id(id: Str) {
  if Id.of(id) is none {
    fail error.bad_request(
      "An id is 1 to 40 lower-case letters, digits or hyphens.",
      code: "bad_id",
    )
  }
}
