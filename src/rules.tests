// These tests break each rule in `State.rules` on purpose. The routes never do, so nothing else
// would notice if a rule were weakened or removed.

const north = Precinct { name: "North", max_ballots: 100 }

fn race_in(precinct_id: Str) -> Race {
  Race { name: "Mayor", candidates: ["Ada", "Ben"], precincts: Set.of([copy precinct_id]) }
}

fn claim_by(reporter: Str) -> Claim { Claim { reporter, expires: Moment.epoch() + 30m } }

fn sample_state() -> State {
  var state = State {}
  state.precincts.put("north", north)
  state.races.put("mayor", race_in("north"))
  state.claims.put("north", claim_by("ann"))
  state.claims.put("west", Claim { reporter: "ann", expires: Moment.epoch() })
  state.figures.put(("mayor", "north"), Figure { counts: [5, 3], reported_by: "ann" })
  state
}

// Returns whether the rules let this user make this edit to the sample state.
fn is_allowed(user_id: Str, make_edit: fn(edit State)) -> Bool {
  before = sample_state()
  role = if user_id == "editor" { editor_role } else { 0 }
  var after = copy before, tx = saved_state.fake_tx(user_id, Moment.epoch(), role)
  make_edit(edit after)
  saved_state.run_rules(before, after, edit tx)
  tx.broken_rule is none
}

test "only the editor changes precincts and races" {
  expect is_allowed("editor", state => state.precincts.put("south", north))
  expect not is_allowed("ann", state => state.precincts.put("south", north))
  expect not is_allowed("ann", state => {
    state.precincts.put("north", Precinct { ..north, max_ballots: 8 })
  })

  expect not is_allowed("ann", state => state.races.put("judge", race_in("north")))
  expect is_allowed("editor", state => state.races.put("judge", race_in("north")))
}

test "a race's precincts exist" {
  expect not is_allowed("editor", state => state.races.put("judge", race_in("south")))
  expect not is_allowed("editor", state => state.precincts.remove("north"))
}

test "there are at most 100 races" {
  race = race_in("north")
  expect is_allowed("editor", state => for i in 0..99 { state.races.put("{i}", race) })
  expect not is_allowed("editor", state => for i in 0..100 { state.races.put("{i}", race) })
}

test "there are at most 1,000 precincts" {
  expect is_allowed("editor", state => for i in 0..999 { state.precincts.put("{i}", north) })
  expect not is_allowed("editor", state => for i in 0..1_000 { state.precincts.put("{i}", north) })
}

test "a live claim is never taken over" {
  for id in ["bo", "editor"] {
    expect not is_allowed(id, state => state.claims.put("north", claim_by(id)))
  }
}

test "reporters make and end only their own claims" {
  expect is_allowed("bo", state => state.claims.put("south", claim_by("bo")))
  expect not is_allowed("bo", state => state.claims.put("south", claim_by("ann")))
  expect not is_allowed("bo", state => state.claims.remove("north"))
  for id in ["ann", "editor"] { expect is_allowed(id, state => state.claims.remove("north")) }
}

test "only its holder renews a claim, even once it has expired" {
  (place, renewed) =
    (each("north", "west"), Claim { reporter: "ann", expires: Moment.epoch() + 1h })
  for id in ["ann", "bo", "editor"] {
    expect is_allowed(id, state => state.claims.put(place, renewed)) == (id == "ann")
  }
}

test "only a claim's holder or the editor sets a wait" {
  (id, place) = (each("ann", "bo", "editor"), each("north", "west"))
  expect is_allowed(id, state => state.waits.put(place, Moment.epoch() + 20m)) == (id != "bo")
}

fn may_save(user_id: Str, figure: Figure, precinct_id: Str = "north") -> Bool {
  is_allowed(user_id, state => state.figures.put(("mayor", precinct_id), figure))
}

test "a figure fits its race" {
  expect may_save("bo", Figure { counts: [1, 2], reported_by: "bo" })
  expect not may_save("bo", Figure { counts: [1, 2], reported_by: "bo" }, "south")
  expect not may_save("bo", Figure { counts: [1, 2, 3], reported_by: "bo" })

  swapped = Race { ..race_in("north"), candidates: ["Ben", "Ada"] }
  expect not is_allowed("editor", state => state.races.put("mayor", swapped))
  expect not is_allowed("editor", state => state.races.remove("mayor"))
}

fn may_rename(candidates: Candidates) -> Bool {
  is_allowed("editor", state => state.races.put("mayor", Race { ..race_in("north"), candidates }))
}

test "a race that has figures can have its names mended, but not added to or moved" {
  expect may_rename(["Adda", "Benjamin"])
  expect not may_rename(["Ada", "Ben", "Cy"])
  expect not may_rename(["Cy", "Ada"])
}

test "a figure is confirmed only by a second person's own report" {
  confirmed = Figure { counts: [5, 3], reported_by: "ann", confirmed_by: "bo" }
  expect may_save("bo", confirmed)
  expect not may_save("ann", confirmed)
  expect not may_save("editor", confirmed)
  expect not may_save("bo", Figure { ..confirmed, counts: [6, 3] })
  expect not may_save("bo", Figure { ..confirmed, uncounted: 1 })
  expect not may_save("bo", Figure { ..confirmed, reported_by: "cy" })
  expect not may_save("bo", Figure { counts: [6, 3], reported_by: "ann" })
  expect not is_allowed("ann", state => state.figures.remove(("mayor", "north")))
}

test "only someone who is signed in changes a figure" {
  expect not may_save("", Figure { counts: [5, 3], reported_by: "ann", confirmed_by: "" })
  expect not may_save("", Figure { counts: [6, 3], reported_by: "" })
}

test "only a confirmed figure that's continued is banked" {
  bank = figures.SavedPosting { counts: [5, 3], uncounted: 0 }
  later = Figure { counts: [5, 3], reported_by: "bo", saved_last_confirmed: bank }
  expect not may_save("bo", later)

  confirmed = Figure { counts: [5, 3], reported_by: "ann", confirmed_by: "cy" }
  expect not is_rightly_banked(Figure { ..later, bank_has_ended: true }, later)
  for earlier in [confirmed, later] {
    expect is_rightly_banked(earlier, later)
    expect not is_rightly_banked(earlier, Figure { ..later, counts: [4, 4] })
    expect not is_rightly_banked(earlier, Figure { ..later, confirmed_by: "ann" })
    expect not is_rightly_banked(earlier, Figure {
      ..later,
      saved_last_confirmed: figures.SavedPosting { ..bank, uncounted: 1 },
    })
  }
}

test "a figure that two agreed on is kept until two agree again" {
  confirmed = Figure { counts: [5, 3], reported_by: "ann", confirmed_by: "cy" }
  bare = Figure { counts: [3, 5], reported_by: "bo", bank_has_ended: true }
  agreed = figures.SavedPosting { counts: confirmed.counts, uncounted: 0 }
  later = Figure { ..bare, saved_last_confirmed: agreed }
  wrong = Figure {
    ..bare,
    saved_last_confirmed: figures.SavedPosting { ..agreed, counts: bare.counts },
  }

  expect may_save("bo", bare) and not may_save("bo", later)

  for earlier in [confirmed, later] {
    expect keeps_last_confirmed(earlier, later)
    expect not keeps_last_confirmed(earlier, bare)
    expect not keeps_last_confirmed(earlier, wrong)
    expect not keeps_last_confirmed(earlier, Figure { ..later, confirmed_by: "ann" })
  }
}
