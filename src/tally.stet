// Adds up a race, and decides whether its lead is unbeatable.
import ./figures { Counts, Posting, PrecinctCount }

// A candidate is a position in the race's list.
pub data Standing {
  votes: List<Int>,            // from confirmed and unconfirmed figures
  confirmed_votes: List<Int>,  // from confirmed and banked ones
  front_runner: Size,          // If the lead is 0, this is just the first of those who are level.
  lead: Int,
  confirmed_lead: Int,  // It's negative if the front-runner trails in confirmed votes.
  unknown_ballots: Int,
  unknown_if_confirmed: Int,  // what would stay unknown if every unconfirmed figure were confirmed
  is_unbeatable: Bool,
}

pub fn standing(candidates: Size, precincts: [PrecinctCount]) -> Standing {
  require candidates >= 2
  claim result.front_runner < candidates
  claim result.votes.size == candidates and result.confirmed_votes.size == candidates
  claim every candidate in 0..candidates {
    result.votes[candidate] == precincts.sum(it => counted_in(it, candidate))
      and result.confirmed_votes[candidate] == precincts.sum(it => confirmed_in(it, candidate))
  }

  claim result.unknown_if_confirmed == precincts.sum(it => unknown_if_confirmed_in(it))
  claim result.unknown_ballots == precincts.sum(it => unknown_in(it))
  claim result.lead >= 0 and is_margin(result.lead, result.votes, result.front_runner)
  claim is_margin(result.confirmed_lead, result.confirmed_votes, result.front_runner)
  claim result.is_unbeatable
    == (result.lead > result.unknown_ballots and result.confirmed_lead > result.unknown_ballots)

  var votes = List.filled(candidates, 0), confirmed_votes = List.filled(candidates, 0)
  var unknown_if_confirmed = 0, unknown_ballots = 0
  for done, precinct in precincts {
    // Each total covers just the precincts so far.
    invariant every candidate in 0..candidates {
      votes[candidate] == precincts[..done].sum(it => counted_in(it, candidate))
        and confirmed_votes[candidate] == precincts[..done].sum(it => confirmed_in(it, candidate))
    }

    invariant unknown_if_confirmed == precincts[..done].sum(it => unknown_if_confirmed_in(it))
    invariant unknown_ballots == precincts[..done].sum(it => unknown_in(it))

    unknown_ballots += precinct.unknown_ballots()
    status = precinct.status()
    if status is :missing | :held {
      unknown_if_confirmed += precinct.possible_ballots
      continue
    }

    figure = precinct.figure else panic("a counted precinct has a figure")
    latest = figure.latest()
    unknown_if_confirmed += latest.uncounted
    add_votes(edit votes, latest.counts)
    if status == :confirmed {
      add_votes(edit confirmed_votes, latest.counts)
    } else if figure.bank_in_force(precinct.max_ballots) is some(bank) {
      add_votes(edit confirmed_votes, bank.counts)
    }
  }

  front_runner = votes.find_max_by(it => it) else panic("a race has candidates")
  lead = margin(votes, front_runner)
  confirmed_lead = margin(confirmed_votes, front_runner)
  Standing {
    votes,
    confirmed_votes,
    front_runner,
    lead,
    confirmed_lead,
    unknown_if_confirmed,
    unknown_ballots,
    is_unbeatable: min(lead, confirmed_lead) > unknown_ballots,
  }
}

fn add_votes(edit totals: List<Int>, counts: Counts) {
  claim totals.size == (old totals).size
  claim every candidate in 0..totals.size {
    totals[candidate] == (old totals)[candidate] + (counts.get(candidate) else 0)
  }

  for candidate in 0..totals.size { totals[candidate] += counts[candidate] }
}

// Returns how far a candidate is ahead of their nearest rival, which is negative if they're behind.
pub fn margin(votes: [Int], candidate: Size) -> Int {
  require votes.size >= 2 and candidate < votes.size
  claim is_margin(result, votes, candidate)

  var nearest = if candidate == 0 { 1 } else { 0 }
  for rival in 0..votes.size {
    if rival != candidate and votes[rival] > votes[nearest] { nearest = rival }
  }

  votes[candidate] - votes[nearest]
}

// A candidate ends with their confirmed votes, and at most all of the unknown ballots. The proof
// against a wrong call, `desk.marked_leader_wins`, rests on this.
pub proof fn final_total_is_bounded(precincts: [PrecinctCount], finals: [Counts], candidate: Size) {
  require precincts_could_end_as(precincts, finals)
  claim 0
    <= final_total(finals, candidate) - precincts.sum(it => confirmed_in(it, candidate))
    <= precincts.sum(it => unknown_in(it))

  if precincts.size > 0 {
    last = precincts.size - 1
    final_total_is_bounded(precincts[..last], finals[..last], candidate)
  }
}

// The harm would be a batch that counts twice: among the confirmed votes and the unknown ballots,
// or in a bank and in the figure that continues it.
pub proof fn no_batch_counts_twice(precinct: PrecinctCount, candidate: Size) {
  require if precinct.figure is some(figure) { figure.continues_its_bank() }
  claim confirmed_in(precinct, candidate)
    <= counted_in(precinct, candidate)
    <= reported_in(precinct, candidate)
  claim if certain_part(precinct) is some(certain) {
    certain.counts.sum() + unknown_in(precinct) <= precinct.max_ballots
  }
}

spec fn precincts_could_end_as(precincts: [PrecinctCount], finals: [Counts]) -> Bool {
  finals.size == precincts.size and every i in 0..precincts.size {
    if certain_part(precincts[i]) is some(certain) {
      could_grow_to(certain, finals[i])
    } else {
      finals[i].sum() <= precincts[i].possible_ballots
    }
  }
}

// Each uncounted ballot goes to any one candidate, or to none.
pub spec fn could_grow_to(posting: Posting, final: Counts) -> Bool {
  final.size == posting.counts.size
    and (every i in 0..final.size { final[i] >= posting.counts[i] })
    and final.sum() <= posting.counts.sum() + posting.uncounted
}

pub spec fn final_total(finals: [Counts], candidate: Int) -> Int {
  finals.sum(counts => Int(counts.get(candidate) else 0))
}

// The terms that the claims use. They look at the figures themselves, and not at `status`, so that
// a slip there can't hide.

pub spec fn is_margin(amount: Int, votes: [Int], candidate: Int) -> Bool {
  0 <= candidate < votes.size
    and (every rival in 0..votes.size {
      rival == candidate or votes[candidate] - votes[rival] >= amount
    })
    and (any rival in 0..votes.size {
      rival != candidate and votes[candidate] - votes[rival] == amount
    })
}

spec fn is_within_maximum(precinct: PrecinctCount) -> Bool {
  precinct.figure is some(figure) and figure.counts.sum() + figure.uncounted <= precinct.max_ballots
}

// The confirmed or banked figure that a mark may rest on.
pub spec fn certain_part(precinct: PrecinctCount) -> Posting? {
  figure = precinct.figure else return none
  if not is_within_maximum(precinct) { return none }
  if figure.confirmed_by is not none {
    return Posting { counts: figure.counts, uncounted: figure.uncounted }
  }

  bank = figure.bank() else return none
  if bank.counts.sum() + bank.uncounted <= precinct.max_ballots { bank } else { none }
}

spec fn reported_in(precinct: PrecinctCount, candidate: Int) -> Int {
  if precinct.figure is some(figure) { figure.counts.get(candidate) else 0 } else { 0 }
}

pub spec fn counted_in(precinct: PrecinctCount, candidate: Int) -> Int {
  if is_within_maximum(precinct) { reported_in(precinct, candidate) } else { 0 }
}

pub spec fn confirmed_in(precinct: PrecinctCount, candidate: Int) -> Int {
  if certain_part(precinct) is some(certain) { certain.counts.get(candidate) else 0 } else { 0 }
}

pub spec fn unknown_if_confirmed_in(precinct: PrecinctCount) -> Int {
  if is_within_maximum(precinct) and precinct.figure is some(figure) {
    figure.uncounted
  } else {
    precinct.possible_ballots
  }
}

pub spec fn unknown_in(precinct: PrecinctCount) -> Int {
  if certain_part(precinct) is some(certain) {
    certain.uncounted
  } else {
    precinct.possible_ballots
  }
}
