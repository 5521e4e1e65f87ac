// Decides whether a precinct is worth a reporter's time in one race, and how much.
import ./figures { Ballots, Counts, Figure, PrecinctCount }
import ./tally { Standing }

pub type Reason =
  | missing
  // The figure is implausible.
  | over_maximum
  | disputed
  | no_votes
  | high_turnout
  | lopsided
  // The precinct is still counting.
  | partial
  // The figure is decisive.
  | swings_lead
  | needed_to_call

// Returns why someone should go to this precinct for this race, or none if nobody has to.
pub fn reason_to_visit(precinct: PrecinctCount, race: Standing) -> Reason? {
  claim match precinct.status() {
    :missing => result == :missing
    :held => result == :over_maximum
    :unconfirmed => if could_be_settled(race) { result is not none }
    :confirmed => if precinct.is_partial() { result == :partial } else { result is none }
  }

  claim (result is not none) == needs_visit(precinct, race)
  claim if precinct.status() == :unconfirmed and precinct.figure is some(it) {
    (result == :over_maximum) == was_agreed_to_exceed(it, precinct.max_ballots)
      and (result == :disputed) == (it.is_disputed and result != :over_maximum)
  }

  match precinct.status() {
    :missing => :missing
    :held => :over_maximum
    :confirmed => if precinct.is_partial() { :partial } else { none }
    :unconfirmed => {
      figure = precinct.figure else panic("an unconfirmed precinct has a figure")
      if why_implausible(figure, precinct.max_ballots) is some(reason) { return reason }
      if figure.is_partial() { :partial } else { why_decisive(figure, precinct.max_ballots, race) }
    }
  }
}

// A held figure doesn't get this far, so its latest size is within the maximum.
fn why_implausible(figure: Figure, max_ballots: Ballots) -> Reason? {
  if figure.last_confirmed() is some(it) and it.size() > max_ballots { return :over_maximum }
  if figure.is_disputed { return :disputed }

  latest = figure.latest()
  (total, size) = (latest.counts.sum(), latest.size())
  if size == 0 { return :no_votes }
  if size * 100 > max_ballots * 95 { return :high_turnout }

  // A handful of voters can easily all agree.
  if total >= 50 and latest.counts.any(votes => votes * 100 > total * 90) { return :lopsided }
  none
}

fn why_decisive(figure: Figure, max_ballots: Ballots, race: Standing) -> Reason? {
  if race.is_unbeatable { return none }
  latest = figure.latest()
  if swings_lead(latest.counts, race) { return :swings_lead }
  if figure.bank_in_force(max_ballots) is some(bank) {
    batch = List.filled_by(race.votes.size, i => latest.counts[i] - bank.counts[i])
    if swings_lead(batch, race) { return :swings_lead }
  }

  if could_be_settled(race) { :needed_to_call } else { none }
}

// Returns whether these counts change who leads, or make or break a tie. A race's first votes have
// no lead to swing.
fn swings_lead(counts: [Int], race: Standing) -> Bool {
  without = List.filled_by(race.votes.size, i => race.votes[i] - counts[i])
  if without.all(it => it == 0) { return false }
  if race.lead != 0 { return tally.margin(without, race.front_runner) <= 0 }

  first = without.find_max_by(it => it) else panic("a race has candidates")
  tally.margin(without, first) > 0
}

// Returns whether confirming what has been reported is all that it would take to know how an open
// race ends. That includes a tie with nothing left to count.
fn could_be_settled(race: Standing) -> Bool {
  not race.is_unbeatable
    and (race.lead > race.unknown_if_confirmed or race.unknown_if_confirmed == 0)
}

// README.md's table of reasons, for claims to use. It shares nothing with the code above.
pub spec fn needs_visit(precinct: PrecinctCount, race: Standing) -> Bool {
  figure = precinct.figure else return true
  figure.counts.sum() + figure.uncounted > precinct.max_ballots
    or figure.uncounted > 0
    or (figure.confirmed_by is none
      and (is_implausible(figure, precinct.max_ballots)
        or is_decisive(figure, precinct.max_ballots, race)))
}

spec fn is_implausible(figure: Figure, max_ballots: Int) -> Bool {
  total = figure.counts.sum()
  was_agreed_to_exceed(figure, max_ballots)
    or figure.is_disputed
    or total + figure.uncounted == 0
    or 20 * (total + figure.uncounted) > 19 * max_ballots
    or (total >= 50 and any votes in figure.counts { 10 * votes > 9 * total })
}

spec fn was_agreed_to_exceed(figure: Figure, max_ballots: Int) -> Bool {
  figure.saved_last_confirmed is some(agreed)
    and agreed.counts.sum() + agreed.uncounted > max_ballots
}

spec fn is_decisive(figure: Figure, max_ballots: Int, race: Standing) -> Bool {
  not race.is_unbeatable
    and (race.lead > race.unknown_if_confirmed
      or race.unknown_if_confirmed == 0
      or is_swung(race, figure.counts, [])
      or (figure.bank() is some(bank)
        and bank.counts.sum() + bank.uncounted <= max_ballots
        and is_swung(race, figure.counts, bank.counts)))
}

// Whether the race would stand differently with `stand_in` in place of `counts`. An empty list
// stands for no votes.
spec fn is_swung(race: Standing, counts: Counts, stand_in: Counts) -> Bool {
  not is_empty_with(race.votes, counts, stand_in) and any candidate in 0..race.votes.size {
    leads_with(race.votes, counts, stand_in, candidate)
      != (candidate == race.front_runner and race.lead != 0)
  }
}

spec fn leads_with(votes: [Int], counts: Counts, stand_in: Counts, candidate: Int) -> Bool {
  0 <= candidate < votes.size and every rival in 0..votes.size {
    rival == candidate
      or votes[candidate] - lost_with(counts, stand_in, candidate)
        > votes[rival] - lost_with(counts, stand_in, rival)
  }
}

spec fn is_empty_with(votes: [Int], counts: Counts, stand_in: Counts) -> Bool {
  every candidate in 0..votes.size { votes[candidate] == lost_with(counts, stand_in, candidate) }
}

spec fn lost_with(counts: Counts, stand_in: Counts, candidate: Int) -> Int {
  (counts.get(candidate) else 0) - (stand_in.get(candidate) else 0)
}

// The harm would be a race that stays open with nobody sent to settle it. That's left only to a tie
// with every figure confirmed.
pub proof fn open_race_has_a_visit(candidates: Size, precincts: [PrecinctCount]) {
  require candidates >= 2
  claim if tally.standing(candidates, precincts) returns race {
    race.is_unbeatable
      or (race.lead == 0 and race.unknown_ballots == 0)
      or any precinct in precincts { needs_visit(precinct, race) }
  }
}

// Another harm would be a leader who owes that place to one figure that nobody is sent to check.
// That's left only to a race's first votes, since they have to put someone ahead.
pub proof fn leader_rests_on_no_unchecked_figure(
  candidates: Size,
  precincts: [PrecinctCount],
  at: Size,
) {
  require candidates >= 2 and at < precincts.size
  claim if tally.standing(candidates, precincts) returns race {
    if race.lead > 0
        and not race.is_unbeatable
        and precincts[at].figure is some(figure)
        and figure.confirmed_by is none
        and not needs_visit(precincts[at], race) {
      leads_with(race.votes, figure.counts, [], race.front_runner)
        or is_empty_with(race.votes, figure.counts, [])
    }
  }
}

// The same goes for one batch, which is whatever a precinct adds to the votes beyond what it adds
// to the confirmed votes.
pub proof fn leader_rests_on_no_unchecked_batch(
  candidates: Size,
  precincts: [PrecinctCount],
  at: Size,
) {
  require candidates >= 2 and at < precincts.size
  claim if tally.standing(candidates, precincts) returns race {
    (precinct, leader) = (precincts[at], race.front_runner)
    if race.lead > 0 and not race.is_unbeatable and not needs_visit(precinct, race) {
      (every rival in 0..candidates {
        rival == leader
          or race.votes[leader] - batch_in(precinct, leader)
            > race.votes[rival] - batch_in(precinct, rival)
      }) or (every anyone in 0..candidates { race.votes[anyone] == batch_in(precinct, anyone) })
    }
  }
}

spec fn batch_in(precinct: PrecinctCount, candidate: Int) -> Int {
  tally.counted_in(precinct, candidate) - tally.confirmed_in(precinct, candidate)
}

// Returns a precinct's unknown ballots as a percentage of what it would take to overturn the lead,
// so that at 100 it could just do so alone. It's rounded up, to keep every open race ahead of a
// settled one.
pub fn score(ballots: Int, race: Standing) -> Int {
  require ballots >= 1 and race.lead >= 0
  claim result >= 0 and (result == 0) == race.is_unbeatable

  if race.is_unbeatable { 0 } else { (ballots * 100).ceil_div(race.lead + 1) }
}

pub proof fn larger_and_closer_never_scores_less(
  small: Int,
  large: Int,
  wide: Standing,
  close: Standing,
) {
  require 1 <= small <= large and 0 <= close.lead <= wide.lead and not close.is_unbeatable
  claim score(small, wide) <= score(large, close)
}
