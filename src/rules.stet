// The rules that every change to the stored data has to pass. Each is checked at every change, and
// one with a `proved require` is also proved of every route.
part of state

pub State is saved_state.Stored {
  keeps_members = true

  fn rules(before: State, after: State, edit tx: Tx) {
    // A new table won't compile until it's listed here.
    State { precincts: _, races: _, claims: _, waits: _, figures: _ } = after

    check_setup(before, after, edit tx)
    check_claims(before, after, edit tx)
    check_waits(before, after, edit tx)
    check_figures_fit(before, after, edit tx)
    check_sources(before, after, edit tx)
    check_last_confirmed(before, after, edit tx)
    check_limits(after, edit tx)

    // The rules above look only at the rows that changed. This shows that they miss none.
    if not tx.skips_proof {
      proved require if before.is_valid() { after.is_valid() }
    }
  }
}

// Each of a race's precincts exists, and each figure has a count for every candidate in its race
// and continues any bank.
pub spec fn State.is_valid(self) -> Bool {
  every race_id: Text, precinct_id: Text {
    figure = @figures.row((race_id, precinct_id))
    if @races.row(race_id) is some(race) and race.precincts.has(precinct_id) {
      @precincts.row(precinct_id) is not none
        and if figure is some(it) {
          it.counts.size == race.candidates.size and it.continues_its_bank()
        }
    } else {
      figure is none
    }
  }
}

pub proof fn new_state_is_valid() { claim State {}.is_valid() }

inline fn check_setup(before: State, after: State, edit tx: Tx) {
  only_editor = after.precincts.all_changes(before.precincts, (_, _, _) => is_editor(tx))
    and after.races.all_changes(before.races, (_, _, _) => is_editor(tx))
  kept_only_editor = tx.keeps_rule("only the editor changes precincts and races", only_editor)
  proved require kept_only_editor

  precincts_exist = after.races.all_new_values(
    before.races,
    race => race.precincts,
    ids => ids.all(id => after.precincts.has(id)),
  )
    and after.precincts.all_changes(before.precincts, (id, _, kept) => {
      kept is not none or after.races_in(id).is_empty()
    })

  kept_precincts_exist = tx.keeps_rule("a race's precincts exist", precincts_exist)
  proved require kept_precincts_exist
}

fn is_editor(tx: Tx) -> Bool { tx.role >= editor_role }

inline fn check_claims(before: State, after: State, edit tx: Tx) {
  nobody_displaced = after.claims.all_changes(before.claims, (_, earlier, later) => {
    match (earlier, later) {
      (some(was), some(now)) => now.reporter == was.reporter or was.expires <= tx.now
      else => true
    }
  })

  kept_nobody_displaced = tx.keeps_rule("a live claim is never taken over", nobody_displaced)
  proved require kept_nobody_displaced

  own_claims = after.claims.all_changes(before.claims, (_, _, later) => {
    made = later else return true
    made.reporter == tx.user_id
  })
    and after.claims.all_old_rows(before.claims, was => {
      was.reporter == tx.user_id or was.expires <= tx.now or is_editor(tx)
    })

  kept_own_claims = tx.keeps_rule("reporters make and end only their own claims", own_claims)
  proved require kept_own_claims
}

inline fn check_waits(before: State, after: State, edit tx: Tx) {
  waits_allowed = after.waits.all_changes(before.waits, (id, _, later) => {
    later is none or is_editor(tx) or before.claims.get(id)?.reporter == tx.user_id
  })

  kept_waits_allowed =
    tx.keeps_rule("only a claim's holder or the editor sets a wait", waits_allowed)
  proved require kept_waits_allowed
}

// Either the figure or its race may be what changed.
inline fn check_figures_fit(before: State, after: State, edit tx: Tx) {
  figures_fit = after.figures.all_changes(before.figures, ((race_id, precinct_id), _, later) => {
    figure = later else return true
    after.races.get(race_id) is some(race)
      and race.precincts.has(precinct_id)
      and figure.latest().counts.size == race.candidates.size
  })
    and after.races.all_changes(before.races, (id, earlier, later) => {
      mends.obstacle(after, id, earlier else return true, later) is none
    })

  kept_figures_fit = tx.keeps_rule("a figure fits its race", figures_fit)
  proved require kept_figures_fit
}

inline fn check_sources(before: State, after: State, edit tx: Tx) {
  honestly_sourced = after.figures.all_changes(before.figures, (_, earlier, later) => {
    is_work_of(tx.user_id, earlier, later else return is_editor(tx))
  })

  kept_honestly_sourced =
    tx.keeps_rule("a figure is confirmed only by a second person's own report", honestly_sourced)
  proved require kept_honestly_sourced

  // A change with no caller has the user "", who would otherwise pass for a second person.
  has_author = after.figures.all_changes(before.figures, (_, _, _) => tx.user_id != "")
  tx.guard_rule("only someone who is signed in changes a figure", has_author)
}

// Returns whether `user_id` can take a figure from `earlier` to `later`: by reporting it, or by
// confirming it just as it was. A Figure's own `where` keeps its two sources apart.
fn is_work_of(user_id: Str, earlier: Figure?, later: Figure) -> Bool {
  second = later.confirmed_by else return later.reported_by == user_id
  second == user_id
    and earlier is some(was)
    and was.latest() == later.latest()
    and was.reported_by == later.reported_by
}

inline fn check_last_confirmed(before: State, after: State, edit tx: Tx) {
  rightly_banked = after.figures.all_changes(before.figures, (_, earlier, later) => {
    is_rightly_banked(earlier, later else return true)
  })

  kept_rightly_banked =
    tx.keeps_rule("only a confirmed figure that's continued is banked", rightly_banked)
  proved require kept_rightly_banked

  agreement_stays = after.figures.all_changes(before.figures, (_, earlier, later) => {
    keeps_last_confirmed(earlier, later else return true)
  })

  kept_agreement_stays =
    tx.keeps_rule("a figure that two agreed on is kept until two agree again", agreement_stays)
  proved require kept_agreement_stays
}

// Returns whether any bank that `later` has was confirmed or banked before, and is continued by it.
fn is_rightly_banked(earlier: Figure?, later: Figure) -> Bool {
  bank = later.bank() else return true
  later.confirmed_by is none
    and later.latest().continues(bank)
    and earlier is some(was)
    and if was.confirmed_by is none { was.bank() == bank } else { was.latest() == bank }
}

// Returns whether `later` keeps just what two people last agreed on, until it's confirmed itself.
fn keeps_last_confirmed(earlier: Figure?, later: Figure) -> Bool {
  kept = later.last_confirmed()
  if later.confirmed_by is not none { return kept is none }
  was = earlier else return kept is none
  if was.confirmed_by is none { kept == was.last_confirmed() } else { kept == was.latest() }
}

fn check_limits(after: State, edit tx: Tx) {
  tx.guard_rule(
    "there are at most 1,000 precincts",
    after.precincts.size() <= max_precincts,
    message: "There can be at most 1,000 precincts.",
  )

  tx.guard_rule(
    "there are at most 100 races",
    after.races.size() <= max_races,
    message: "There can be at most 100 races.",
  )
}
