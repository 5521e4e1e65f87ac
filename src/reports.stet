// Reporters return a precinct's counts. A first report, a correction and a confirmation are all the
// same request.
part continuing

import error
import json { Json }
import server/http { Request, Response, SignedIn, Staff }
import server/saved_state { Tx }
import server/verbs { Verbs }
import ./claims
import ./figures { Counts, Posting, PrecinctCount, Status, Uncounted, Votes }
import ./refusals
import ./state { database, editor_role, Race, State }
import ./tally

pub fn add_routes(edit router: http.Router<Text>) {
  router.write("POST /precincts/:id/reports", file_report)
  router.write("DELETE /precincts/:id/reports/:race", withdraw_figure)
}

data Report is Json {
  counts: Map<Text, Map<Text, Votes>>,  // by race, and then by candidate
  uncounted: Uncounted = 0,             // in each of those races
}

data Receipt is Json { statuses: Map<Text, Status> }  // by race

fn file_report(caller: SignedIn<Text>, request: Request, id: Str, report: Report) -> Response {
  error.check(not report.counts.is_empty(), "A report needs counts for a race.", code: "bad_counts")
  database.write(request, caller, (state, tx) => {
    if not state.precincts.has(id) { fail error.not_found() }
    receipt = apply_report(edit state, tx, id, report)
    http.json_of(200, receipt)
  })
}

// Saves a report, which ends any wait. It ends its sender's claim too, if the precinct has nothing
// left to collect.
fn apply_report(edit state: State, tx: Tx, precinct_id: Str, report: Report) -> Receipt {
  claim if succeeds and (old state).claims.row(precinct_id)?.reporter == tx.user_id {
    (state.claims.row(precinct_id) is none) == every race_id: Text {
      if state.is_on_ballot(race_id, precinct_id) {
        state.figures.row((race_id, precinct_id)) is some(figure) and figure.uncounted == 0
      }
    }
  }

  // The harm would be a precinct that's tied up for longer, or any other claim that's lost.
  claim every id: Text {
    (was, now) = ((old state).claims.row(id), state.claims.row(id))
    now == was or (now is none and id == precinct_id and was?.reporter == tx.user_id)
  }

  claim is_reported_by(tx.user_id, old state, state)
  claim if succeeds { state.waits.row(precinct_id) is none }
  claim state.waits.differs_only_at(old state.waits, precinct_id)

  receipt = update_each_race(edit state, tx, precinct_id, report)
  state.waits.remove(precinct_id)
  if claims.is_claimant(state, tx, precinct_id) and is_fully_counted(state, precinct_id) {
    state.claims.remove(precinct_id)
  }

  receipt
}

fn is_fully_counted(state: State, precinct_id: Str) -> Bool {
  state.races_in(precinct_id).all(race_id => {
    state.figures.get((race_id, precinct_id)) is some(figure) and not figure.is_partial()
  })
}

// Gives each race in a report its new figure. If this fails partway, the store discards the races
// that it had saved.
fn update_each_race(edit state: State, tx: Tx, precinct_id: Str, report: Report) -> Receipt {
  // A complete report is taken from anyone who may send it, and no other is.
  claim succeeds == every race_id, by_name in report.counts {
    is_complete_and_allowed(old state, tx, race_id, precinct_id, by_name)
  }

  // Each race that it names then has its counts, under the right candidates, and its `uncounted`.
  claim if succeeds {
    every race_id, by_name in report.counts {
      is_saved(state, race_id, precinct_id, by_name, report.uncounted)
    }
  }

  claim every race_id: Text, other: Text {
    if other != precinct_id or not report.counts.has(race_id) {
      state.figures.row((race_id, other)) == (old state).figures.row((race_id, other))
    }
  }

  claim is_reported_by(tx.user_id, old state, state)

  var statuses = Map<Text, Status>()
  for race_id, by_name in report.counts {
    invariant is_reported_by(tx.user_id, old state, state)
    invariant every other_race: Text, other: Text {
      if other != precinct_id or not report.counts.has(other_race) or _rest.has(other_race) {
        state.figures.row((other_race, other)) == (old state).figures.row((other_race, other))
      }
    }

    invariant every done, given in report.counts {
      _rest.has(done)
        or (is_complete_and_allowed(old state, tx, done, precinct_id, given)
          and is_saved(state, done, precinct_id, given, report.uncounted))
    }

    counts = counts_in_order(race_on_ballot(state, race_id, precinct_id), race_id, by_name)
    if not may_report(state, tx, race_id, precinct_id) { fail claims.not_claimed() }

    posting = Posting { counts, uncounted: report.uncounted }
    replace_figure(edit state, race_id, precinct_id, posting, tx.user_id)
    statuses[race_id] = state.status(race_id, precinct_id)
  }

  Receipt { statuses }
}

fn race_on_ballot(state: State, race_id: Str, precinct_id: Str) -> Race {
  if state.races.get(race_id) is some(race) and race.precincts.has(precinct_id) { return race }
  unknown = error.bad_request("That race isn't on this precinct's ballot.", code: "unknown_race")
  fail error.with_field(unknown, "counts.{race_id}")
}

// A candidate who is left out isn't taken to have no votes, since that could hide a slip.
fn counts_in_order(race: Race, race_id: Str, by_name: Map<Text, Votes>) -> Counts {
  claim succeeds == names_each_candidate(by_name, race)
  claim if succeeds { are_in_order(result, race, by_name) }

  counts = race.candidates.filter_map(name => by_name.get(name))
  if counts.size != race.candidates.size or by_name.size != counts.size {
    fail error.with_field(bad_counts(race, by_name), "counts.{race_id}")
  }

  counts
}

fn bad_counts(race: Race, by_name: Map<Text, Votes>) -> error.Error {
  wrong = error.bad_request("Give a count for each candidate, and no other.", code: "bad_counts")
  name = race.candidates.first_where(it => not by_name.has(it)) else return wrong
  refusals.with_hint(wrong, "There's none for \"{name}\".")
}

// A correction of one's own figure mustn't have to wait for someone else's claim.
fn may_report(state: State, tx: Tx, race_id: Str, precinct_id: Str) -> Bool {
  tx.role >= editor_role
    or claims.is_claimant(state, tx, precinct_id)
    or (state.figures.get((race_id, precinct_id)) is some(it) and it.is_vouched_for_by(tx.user_id))
}

fn replace_figure(
  edit state: State,
  race_id: Str,
  precinct_id: Str,
  posting: Posting,
  reporter: Str,
) {
  // The report's counts take the place of any earlier ones, and no other figure changes.
  claim state.figures.row((race_id, precinct_id)) is some(saved) and saved.latest() == posting
  claim state.figures.differs_only_at(old state.figures, (race_id, precinct_id))

  // It's confirmed or disputed according to the figure that was stored.
  claim state.figures.row((race_id, precinct_id))
    == figures.after_report((old state).figures.row((race_id, precinct_id)), posting, reporter)

  earlier = state.figures.get((race_id, precinct_id))
  state.figures.put((race_id, precinct_id), figures.after_report(earlier, posting, reporter))
}

// For counts that were filed under the wrong precinct, when the right ones aren't known yet.
fn withdraw_figure(editor: Staff<Text>, request: Request, id: Str, race: Str) -> Response {
  database.write(request, editor, (state, _) => {
    if not state.figures.has((race, id)) { fail error.not_found() }
    state.figures.remove((race, id))
    http.empty(204)
  })
}

// The terms that the claims use.

spec fn is_complete_and_allowed(
  state: State,
  tx: Tx,
  race_id: Str,
  precinct_id: Str,
  by_name: Map<Text, Votes>,
) -> Bool {
  state.races.row(race_id) is some(race)
    and race.precincts.has(precinct_id)
    and names_each_candidate(by_name, race)
    and (tx.role >= editor_role
      or state.claims.row(precinct_id)?.reporter == tx.user_id
      or (state.figures.row((race_id, precinct_id)) is some(figure)
        and (figure.reported_by == tx.user_id or figure.confirmed_by == tx.user_id)))
}

spec fn is_saved(
  state: State,
  race_id: Str,
  precinct_id: Str,
  by_name: Map<Text, Votes>,
  uncounted: Int,
) -> Bool {
  state.races.row(race_id) is some(race)
    and state.figures.row((race_id, precinct_id)) is some(figure)
    and are_in_order(figure.counts, race, by_name)
    and figure.uncounted == uncounted
}

spec fn names_each_candidate(by_name: Map<Text, Votes>, race: Race) -> Bool {
  by_name.size == race.candidates.size and every name in race.candidates { by_name.has(name) }
}

spec fn are_in_order(counts: Counts, race: Race, by_name: Map<Text, Votes>) -> Bool {
  counts.size == race.candidates.size
    and every i, name in race.candidates { by_name.get(name) == counts[i] }
}

// Whether all that has happened to the precincts and their figures is that some have had one
// report.
spec fn is_reported_by(reporter: Str, before: State, after: State) -> Bool {
  identical(after.precincts, before.precincts) and every race_id: Text, precinct_id: Text {
    (was, now) =
      (before.figures.row((race_id, precinct_id)), after.figures.row((race_id, precinct_id)))
    now == was
      or (now is some(figure) and figure == figures.after_report(was, figure.latest(), reporter))
  }
}
