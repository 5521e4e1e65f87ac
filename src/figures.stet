// A figure is one precinct's counts in one race. This says what a report does to it, and how far it
// can be trusted.
import server/store

pub type Ballots = Int where 1 <= it <= 10_000_000

// This goes well past any maximum, so that a count with extra digits is held and not refused.
pub type Votes = Int where 0 <= it <= 1_000_000_000

// The votes for each of a race's candidates, in the race's order.
pub type Counts = List<Votes> where it.size <= 30

pub type Uncounted = Int where 0 <= it <= 10_000_000

// What a precinct has posted in one race: its counts so far, and the ballots still to count. It
// borrows its counts from a report or a figure, so it costs nothing to make.
pub data Posting { counts: read Counts, uncounted: Uncounted }

pub fn Posting.size(self) -> Int { @counts.sum() + @uncounted }

// Returns whether this could be the same count, further on.
pub fn Posting.continues(self, earlier: Posting) -> Bool {
  @counts.size == earlier.counts.size
    and (every i in 0..@counts.size { @counts[i] >= earlier.counts[i] })
    and @size() <= earlier.size()
}

fn Posting.contradicts(self, earlier: Posting?) -> Bool {
  earlier is some(it) and not @continues(it)
}

// A figure's life:
// 1. A first report makes it, unconfirmed.
// 2. When a second person reports the same, it's confirmed, and keeps nothing from before.
// 3. Any other posting replaces it, unconfirmed again. If what that replaces is
//    - confirmed, it's kept as the last confirmed one, until step 2 comes again. That's a bank
//      until a report fails to continue it.
//    - unconfirmed and someone else's, it's kept as taken over, through all of the new reporter's
//      own corrections.
// 4. A report that fails to continue the bank, or what was taken over, starts a dispute, which only
//    step 2 ends. What was taken over is then dropped, since it was kept just to notice that.
//
// `is_consistent` says which mixes this leaves. The fields are laid out as they're stored, so code
// reads the counts as Postings instead, by `latest`, `last_confirmed`, `bank` and `taken_over`.
pub data Figure {
  counts: Counts,
  uncounted: Uncounted = 0,
  reported_by: Text,
  confirmed_by: Text? = none,
  is_disputed: Bool = false,
  saved_last_confirmed: SavedPosting? = none,
  bank_has_ended: Bool = false,
  saved_taken_over: SavedPosting? = none,
} where confirmed_by != some(reported_by)

// A figure is confirmed, disputed or neither. It's proved that reports make no other mix.
spec fn Figure.is_consistent(self) -> Bool {
  if @confirmed_by is not none {
    not @is_disputed
      and @saved_last_confirmed is none
      and not @bank_has_ended
      and @saved_taken_over is none
  } else if @is_disputed {
    // It may have a bank, or a last confirmed figure whose bank has ended.
    @saved_taken_over is none and if @bank_has_ended { @saved_last_confirmed is not none }
  } else {
    // It may have a bank, a figure that was taken over, or both.
    not @bank_has_ended
  }
}

// Older data has only banks, which are read as last confirmed figures.
pub Figure is store.Row {
  saved_last_confirmed as "banked"
  saved_taken_over as "taken_over"
}

pub data SavedPosting { counts: Counts, uncounted: Uncounted }

fn Posting.to_saved(self) -> SavedPosting {
  SavedPosting { counts: @counts, uncounted: @uncounted }
}

fn SavedPosting.posting(self) -> Posting { Posting { counts: @counts, uncounted: @uncounted } }

pub fn Figure.latest(self) -> Posting { Posting { counts: @counts, uncounted: @uncounted } }

pub fn Figure.last_confirmed(self) -> Posting? { @saved_last_confirmed?.posting() }

pub fn Figure.bank(self) -> Posting? {
  if @bank_has_ended { none } else { @last_confirmed() }
}

pub fn Figure.taken_over(self) -> Posting? { @saved_taken_over?.posting() }

// Returns the larger of the latest and last confirmed sizes. One person can't take back ballots
// that two agreed on.
pub fn Figure.largest_size(self) -> Int {
  size = @latest().size()
  if @last_confirmed() is some(agreed) { max(size, agreed.size()) } else { size }
}

pub fn Figure.is_partial(self) -> Bool { @uncounted > 0 }

pub spec fn Figure.continues_its_bank(self) -> Bool {
  if @bank() is some(bank) { @latest().continues(bank) }
}

pub fn Figure.is_vouched_for_by(self, reporter: Str) -> Bool {
  @reported_by == reporter or (@confirmed_by is some(second) and second == reporter)
}

// Returns the figure that stands after a report. There's no other way to confirm one than to report
// the same counts, so a confirmation can't land on counts that changed in the meantime.
pub fn after_report(earlier: Figure?, posting: Posting, reporter: Str) -> Figure {
  claim result.counts == posting.counts and result.uncounted == posting.uncounted
  claim (result.confirmed_by is not none)
    == (earlier is some(was)
      and was.counts == posting.counts
      and was.uncounted == posting.uncounted
      and (was.confirmed_by is not none or was.reported_by != reporter))

  claim result.is_consistent() or (earlier is some(was) and not was.is_consistent())

  // A dispute begins when a report contradicts someone else, and only a confirmation ends it.
  claim result.is_disputed
    == (earlier is some(was)
      and if was.latest() == posting {
        was.is_disputed and result.confirmed_by == was.confirmed_by
      } else if was.confirmed_by is not none {
        not posting.continues(was.latest())
      } else {
        was.is_disputed
          or (was.bank() is some(bank) and not posting.continues(bank))
          or (was.reported_by == reporter
            and was.taken_over() is some(theirs)
            and not posting.continues(theirs))
          or (was.reported_by != reporter and not posting.continues(was.latest()))
      })

  // Someone else's unconfirmed figure is remembered through all of this reporter's corrections.
  claim if earlier is some(was) and was.latest() != posting {
    if result.is_disputed or was.confirmed_by is not none {
      result.saved_taken_over is none
    } else if was.reported_by == reporter {
      result.saved_taken_over == was.saved_taken_over
    } else {
      result.taken_over() == was.latest()
    }
  } else {
    result.saved_taken_over is none or earlier == result
  }

  // A bank begins when a confirmed figure is continued, and lasts until a report doesn't continue
  // it, or confirms a later one.
  claim if earlier is some(was) and result != was and result.confirmed_by is none {
    if was.confirmed_by is not none and posting.continues(was.latest()) {
      result.bank() == was.latest()
    } else if was.confirmed_by is none and was.bank() is some(bank) and posting.continues(bank) {
      result.bank() == bank
    } else {
      result.bank() is none
    }
  } else {
    result.bank() is none or earlier == result
  }

  claim if earlier is some(was) and was.latest() == posting and was.reported_by == reporter {
    result == was
  }

  was = earlier else return first_report(posting, reporter)
  if posting == was.latest() { return after_repeat(was, reporter) }
  if was.confirmed_by is none {
    in_place_of_unconfirmed(was, posting, reporter)
  } else {
    in_place_of_confirmed(was, posting, reporter)
  }
}

fn first_report(posting: Posting, reporter: Str) -> Figure {
  Figure { counts: posting.counts, uncounted: posting.uncounted, reported_by: reporter }
}

fn after_repeat(was: Figure, reporter: Str) -> Figure {
  if was.confirmed_by is not none or was.reported_by == reporter { return was }
  Figure { ..first_report(was.latest(), was.reported_by), confirmed_by: reporter }
}

fn in_place_of_confirmed(was: Figure, posting: Posting, reporter: Str) -> Figure {
  ends_bank = not posting.continues(was.latest())
  Figure {
    ..first_report(posting, reporter),
    is_disputed: ends_bank,
    saved_last_confirmed: was.latest().to_saved(),
    bank_has_ended: ends_bank,
  }
}

// Two people agreed on a bank, so even a correction of one's own batch can start a dispute.
fn in_place_of_unconfirmed(was: Figure, posting: Posting, reporter: Str) -> Figure {
  ends_bank = posting.contradicts(was.bank())
  taken_over: Posting? = if was.reported_by == reporter { was.taken_over() } else { was.latest() }
  is_disputed = was.is_disputed or ends_bank or posting.contradicts(taken_over)
  Figure {
    ..first_report(posting, reporter),
    is_disputed,
    saved_last_confirmed: was.saved_last_confirmed,
    bank_has_ended: was.bank_has_ended or ends_bank,
    saved_taken_over: if is_disputed { none } else { taken_over?.to_saved() },
  }
}

pub type Status = missing | held | unconfirmed | confirmed

// A status isn't stored, so it follows any change to the precinct's maximum.
pub fn status_of(latest: Figure?, max_ballots: Ballots) -> Status {
  claim (result == :missing) == (latest is none)
  claim (result == :held) == (latest is some(it) and it.counts.sum() + it.uncounted > max_ballots)

  figure = latest else return :missing
  if figure.latest().size() > max_ballots { return :held }
  if figure.confirmed_by is none { :unconfirmed } else { :confirmed }
}

// A bank that's over the maximum is kept, since it may be the maximum that's wrong.
pub fn Figure.bank_in_force(self, max_ballots: Ballots) -> Posting? {
  if @bank() is some(bank) and bank.size() <= max_ballots { bank } else { none }
}

// What's known of one precinct in one race.
pub data PrecinctCount {
  max_ballots: Ballots,

  // The most ballots that the precinct could turn out to have. That's its maximum, unless a latest
  // or last confirmed figure in any race is larger, when it may be the maximum that's wrong.
  possible_ballots: Int,
  figure: Figure?,
} where possible_ballots >= max_ballots

pub fn PrecinctCount.status(self) -> Status { status_of(@figure, @max_ballots) }

pub fn PrecinctCount.is_partial(self) -> Bool { @figure is some(it) and it.is_partial() }

// Returns how many of the precinct's ballots could still go to anyone.
pub fn PrecinctCount.unknown_ballots(self) -> Int {
  figure = @figure else return @possible_ballots
  match @status() {
    :missing | :held => @possible_ballots
    :unconfirmed => if figure.bank_in_force(@max_ballots) is some(bank) {
      bank.uncounted
    } else {
      @possible_ballots
    }
    :confirmed => figure.uncounted
  }
}
